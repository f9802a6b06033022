// The diary's words for each errand.
import ./art/backdrop { Place }
import ./art/sulker { Outcome }
import ./errands { Errand }

// `sound` is lettered across the picture.
pub data Line { caption: Text, sound: Text = "" }

pub data Story { place: Place, before: Text, won: Line, lost: Line }

pub fn Story.line(self, outcome: Outcome) -> Line {
  match outcome {
    :pending => Line { caption: @before }
    :won => @won
    :lost => @lost
  }
}

pub fn story_of(errand: Errand) -> Story {
  match errand {
    :interview => Story {
      place: :office,
      before: "They may ask why I am dripping.",
      won: line("HIRED!", "Named the cloud as my greatest weakness. They loved the honesty."),
      lost: line("NEXT!", "Rained on the contract, the interviewer and the good chair."),
    }
    :driving_test => Story {
      place: :street,
      before: "Mirror, signal, drizzle.",
      won: line("PASSED!", "Full marks for use of the wipers. The indoor ones, too."),
      lost: line("CRUNCH!", "Did an emergency stop, with some help from a lamppost."),
    }
    :first_date => Story {
      place: :hall,
      before: "Table for two, and one in the air.",
      won: line("SWOON!", "They like long walks in the rain. I can provide this."),
      lost: line("YAWN!", "Put out the candle four times. Talked mostly about damp."),
    }
    :speech => Story {
      place: :hall,
      before: "A few words on love, from under a low-pressure system.",
      won: line("CHEERS!", "Not a dry eye in the house, and only partly because of me."),
      lost: line("SKREEE!", "The ink ran. Toasted the happy couple, Smudge and Blot."),
    }
    :audition => Story {
      place: :hall,
      before: "Sixteen bars. I have emptied the trumpet twice.",
      won: line("BRAVO!", "Played the blues. They asked where I had trained."),
      lost: line("BLURP!", "The high note came out as a bubble."),
    }
    :cake_contest => Story {
      place: :park,
      before: "Three tiers, and no roof.",
      won: line("ROSETTE!", "First prize. The judges had never met a sponge so moist."),
      lost: line("SPLOT!", "Someone left the cake out in the rain. It was me."),
    }
    :dentist => Story {
      place: :office,
      before: "They will ask about flossing. I have prepared a lie.",
      won: line("GLEAM!", "No cavities. Apparently I rinse more than anyone."),
      lost: line("BZZZT!", "Two fillings, and a long talk about the floor."),
    }
    :haircut => Story {
      place: :street,
      before: "Just a trim. It comes pre-washed.",
      won: line("SNIP!", "It is magnificent. The hood is staying on."),
      lost: line("OOPS!", "Thunder, mid-snip. The hood is staying on."),
    }
    :parcel => Story {
      place: :street,
      before: "It says KEEP DRY on all six sides.",
      won: line("THUNK!", "Mailed it, and it was still a box at the time."),
      lost: line("SQUELCH!", "Mailed about a pint of cardboard."),
    }
    :bookcase => Story {
      place: :home,
      before: "Forty screws and a drawing of a smiling man.",
      won: line("TA-DA!", "It stands. I have only nine screws left over."),
      lost: line("CRASH!", "I have built a sort of ramp."),
    }
    :vet => Story {
      place: :office,
      before: "The cat knows. The cat always knows.",
      won: line("PURRR!", "The cat is in perfect health, and furious about it."),
      lost: line("HISSS!", "The cat is fine. The vet wants to see me again."),
    }
    :taxes => Story {
      place: :office,
      before: "Is a cloud a dependent?",
      won: line("KA-CHING!", "Claimed the cloud as a dependent. A refund is on its way."),
      lost: line("AUDIT!", "I owe eleven years of water bills."),
    }
    :toast => Story {
      place: :kitchen,
      before: "Nothing rides on this toast. That is the point of it.",
      won: line("DING!", "Golden. Ate it quickly, before it became soup."),
      lost: line("FOOMP!", "Burnt and soggy at once. Better the toast than me."),
    }
    :socks => Story {
      place: :home,
      before: "Somewhere in this pile, two must be related.",
      won: line("SNAP!", "A match! I hope they will be very happy."),
      lost: line("ODD!", "One red, one blue. They are seeing other socks."),
    }
    :fern => Story {
      place: :home,
      before: "At last, a job that I am built for.",
      won: line("SPROING!", "Stood near the fern. The fern is thriving."),
      lost: line("DROOP!", "Missed. I am a walking shower, and I missed."),
    }
    :tea => Story {
      place: :kitchen,
      before: "The cup that never empties.",
      won: line("AHHH!", "Strong, hot and briefly undiluted."),
      lost: line("GLUG!", "Have been drinking the same cup for an hour. It is clear now."),
    }
    :jar => Story {
      place: :kitchen,
      before: "Wet hands. Tight lid. An old story.",
      won: line("POP!", "Opened it. Nobody saw. Did not even want a pickle."),
      lost: line("HNNNG!", "Loosened it for whoever lives here next."),
    }
    :crossword => Story {
      place: :home,
      before: "One across: persistent gloom, two letters.",
      won: line("AHA!", "Finished it. “Persistent gloom, two letters” turned out to be ME."),
      lost: line("SCRIBBLE!", "Wrote DAMP in every space that would take it."),
    }
    :egg => Story {
      place: :kitchen,
      before: "Sunny side up. One can dream.",
      won: line("SIZZLE!", "The first sun that I have seen all week."),
      lost: line("SPLAT!", "Set out to fry it. Poached it."),
    }
    :cry => Story {
      place: :park,
      before: "Nobody can tell, in this weather.",
      won: line("WAAAH!", "Ten minutes, with hiccups. Feel wonderful."),
      lost: line("TSK!", "Rolled too well. Saw a nice dog and cheered up."),
    }
    :chess => Story {
      place: :park,
      before: "My niece is six, and I have promised to lose.",
      won: line("MATE!", "Lost in nine moves. She says that I am improving."),
      lost: line("UH-OH!", "Won by accident. Against a child. In public."),
    }
    :poem => Story {
      place: :home,
      before: "What rhymes with “moist”?",
      won: line("ALAS!", "Fourteen lines of pure gloom. The smudges really add something."),
      lost: line("TEE-HEE!", "It came out as a limerick, and quite a jolly one."),
    }
    :ducks => Story {
      place: :park,
      before: "Somebody ought to hear about all this.",
      won: line("QUACK!", "The duck heard me out, and agreed on every point."),
      lost: line("PFFT!", "The duck thinks that I have the best life it ever heard of."),
    }
    :record => Story {
      place: :home,
      before: "Side B, the one with the cello.",
      won: line("LA-LAAA!", "Looked out of the window like a person in a film."),
      lost: line("OOMPAH!", "Wrong speed. It is a polka now, and I tapped a foot."),
    }
    :sofa => Story {
      place: :home,
      before: "I have cleared my schedule for this.",
      won: line("SIIIGH!", "A deep, restoring mope. Left a dent in my shape."),
      lost: line("CLINK!", "Found some money down the back. Mood ruined."),
    }
  }
}

fn line(sound: Str, caption: Str) -> Line { Line { caption, sound } }
