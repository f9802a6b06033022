// The diary's words for each errand.
import ./art/backdrop { Place }
import ./art/sulker { Outcome }
import ./errands { Errand }

// `sound` is lettered across the picture.
pub data Line { caption: Text, sound: Text = "" }

// What can be said of one outcome. The captions are used in rotation.
pub data Lines { sound: Text, captions: List<Text> }

fn Lines.line(self, repeats: Int) -> Line {
  Line { caption: @captions[repeats % @captions.size], sound: @sound }
}

pub data Story { place: Place, before: Text, won: Lines, lost: Lines }

// `repeats` is how often the errand has already had this outcome in the week.
pub fn Story.line(self, outcome: Outcome, repeats: Int) -> Line {
  match outcome {
    :pending => Line { caption: @before }
    :won => @won.line(repeats)
    :lost => @lost.line(repeats)
  }
}

pub fn story_of(errand: Errand) -> Story {
  match errand {
    :interview => Story {
      place: :office,
      before: "They may ask why I am dripping.",
      won: lines("HIRED!", ["Named the cloud as my greatest weakness. They loved the honesty."]),
      lost: lines("NEXT!", ["Rained on the contract, the interviewer and the good chair."]),
    }
    :driving_test => Story {
      place: :street,
      before: "Mirror, signal, drizzle.",
      won: lines("PASSED!", ["Full marks for use of the wipers. The indoor ones, too."]),
      lost: lines("CRUNCH!", ["Did an emergency stop, with some help from a lamppost."]),
    }
    :first_date => Story {
      place: :hall,
      before: "Table for two, and one in the air.",
      won: lines("SWOON!", ["They like long walks in the rain. I can provide this."]),
      lost: lines("YAWN!", ["Put out the candle four times. Talked mostly about damp."]),
    }
    :speech => Story {
      place: :hall,
      before: "A few words on love, from under a low-pressure system.",
      won: lines("CHEERS!", ["Not a dry eye in the house, and only partly because of me."]),
      lost: lines("SKREEE!", ["The ink ran. Toasted the happy couple, Smudge and Blot."]),
    }
    :audition => Story {
      place: :hall,
      before: "Sixteen bars. I have emptied the trumpet twice.",
      won: lines("BRAVO!", ["Played the blues. They asked where I had trained."]),
      lost: lines("BLURP!", ["The high note came out as a bubble."]),
    }
    :cake_contest => Story {
      place: :park,
      before: "Three tiers, and no roof.",
      won: lines("ROSETTE!", ["First prize. The judges had never met a sponge so moist."]),
      lost: lines("SPLOT!", ["Someone left the cake out in the rain. It was me."]),
    }
    :dentist => Story {
      place: :office,
      before: "They will ask about flossing. I have prepared a lie.",
      won: lines("GLEAM!", ["No cavities. Apparently I rinse more than anyone."]),
      lost: lines("BZZZT!", ["Two fillings, and a long talk about the floor."]),
    }
    :haircut => Story {
      place: :street,
      before: "Just a trim. It comes pre-washed.",
      won: lines("SNIP!", ["It is magnificent. The hood is staying on."]),
      lost: lines("OOPS!", ["Thunder, mid-snip. The hood is staying on."]),
    }
    :parcel => Story {
      place: :street,
      before: "It says KEEP DRY on all six sides.",
      won: lines("THUNK!", ["Mailed it, and it was still a box at the time."]),
      lost: lines("SQUELCH!", ["Mailed about a pint of cardboard."]),
    }
    :bookcase => Story {
      place: :home,
      before: "Forty screws and a drawing of a smiling man.",
      won: lines("TA-DA!", ["It stands. I have only nine screws left over."]),
      lost: lines("CRASH!", ["I have built a sort of ramp."]),
    }
    :vet => Story {
      place: :office,
      before: "The cat knows. The cat always knows.",
      won: lines("PURRR!", ["The cat is in perfect health, and furious about it."]),
      lost: lines("HISSS!", ["The cat is fine. The vet wants to see me again."]),
    }
    :taxes => Story {
      place: :office,
      before: "Is a cloud a dependent?",
      won: lines("KA-CHING!", ["Claimed the cloud as a dependent. A refund is on its way."]),
      lost: lines("AUDIT!", ["I owe eleven years of water bills."]),
    }
    :toast => Story {
      place: :kitchen,
      before: "Nothing rides on this toast. That is the point of it.",
      won: lines("DING!", [
        "Golden. Ate it quickly, before it became soup.",
        "Both sides, evenly. I have peaked early.",
        "Dropped it, and it landed butter side up. Suspicious.",
      ]),
      lost: lines("FOOMP!", [
        "Burnt and soggy at once. Better the toast than me.",
        "The smoke alarm and the cloud are now in talks.",
        "Put bread in. Got warm, frightened bread out.",
      ]),
    }
    :socks => Story {
      place: :home,
      before: "Somewhere in this pile, two must be related.",
      won: lines("SNAP!", [
        "A match! I hope they will be very happy.",
        "Two grays of the same gray. I wept a little.",
        "Reunited a pair that had not spoken since March.",
      ]),
      lost: lines("ODD!", [
        "One red, one blue. They are seeing other socks.",
        "Eleven socks, and no two on speaking terms.",
        "Found a match, but it was a mitten.",
      ]),
    }
    :fern => Story {
      place: :home,
      before: "At last, a job that I am built for.",
      won: lines("SPROING!", [
        "Stood near the fern. The fern is thriving.",
        "A new frond! I have named it Gerald.",
        "Leaned over it and thought sad thoughts. Just enough.",
      ]),
      lost: lines("DROOP!", [
        "Missed. I am a walking shower, and I missed.",
        "Overdid it. The fern has asked for a snorkel.",
        "Gave it ten minutes. It was the plastic one.",
      ]),
    }
    :tea => Story {
      place: :kitchen,
      before: "The cup that never empties.",
      won: lines("AHHH!", [
        "Strong, hot and briefly undiluted.",
        "Held a saucer over the cup. Genius.",
        "The biscuit survived the dunk, and so did I.",
      ]),
      lost: lines("GLUG!", [
        "Have been drinking the same cup for an hour. It is clear now.",
        "Forgot the bag. Enjoyed a nice cup of weather.",
        "Let it steep while I brooded. It could tan leather.",
      ]),
    }
    :jar => Story {
      place: :kitchen,
      before: "Wet hands. Tight lid. An old story.",
      won: lines("POP!", [
        "Opened it. Nobody saw. Did not even want a pickle.",
        "It gave in on the third glare.",
        "One twist. I have been flexing at the kettle ever since.",
      ]),
      lost: lines("HNNNG!", [
        "Loosened it for whoever lives here next.",
        "The lid is fine. The wrist would like a word.",
        "Tried a towel. I do not own a dry one.",
      ]),
    }
    :crossword => Story {
      place: :home,
      before: "One across: persistent gloom, two letters.",
      won: lines("AHA!", [
        "Finished it. “Persistent gloom, two letters” turned out to be ME.",
        "Did it in pen, faster than the ink could run.",
        "Nine down was DRIZZLE. I have done the research.",
      ]),
      lost: lines("SCRIBBLE!", [
        "Wrote DAMP in every space that would take it.",
        "Made it all fit by drawing some extra squares.",
        "The clues dissolved. So, shortly after, did I.",
      ]),
    }
    :egg => Story {
      place: :kitchen,
      before: "Sunny side up. One can dream.",
      won: lines("SIZZLE!", [
        "The first sun that I have seen all week.",
        "Yolk intact. One of us had to be.",
        "Flipped it, caught it, and bowed to the fridge.",
      ]),
      lost: lines("SPLAT!", [
        "Set out to fry it. Poached it.",
        "Mostly shell. Crunchy, in a damp sort of way.",
        "It slid off the pan and left. I understand.",
      ]),
    }
    :cry => Story {
      place: :park,
      before: "Nobody can tell, in this weather.",
      won: lines("WAAAH!", [
        "Ten minutes, with hiccups. Feel wonderful.",
        "Outrained the cloud. It looked quite put out.",
        "A proper honking one. A pigeon stayed for all of it.",
      ]),
      lost: lines("TSK!", [
        "Rolled too well. Saw a nice dog and cheered up.",
        "Nothing came. The cloud had to do it for me.",
        "Got as far as the lip wobble, then smelled doughnuts.",
      ]),
    }
    :chess => Story {
      place: :park,
      before: "My niece is six, and I have promised to lose.",
      won: lines("MATE!", [
        "Lost in nine moves. She says that I am improving.",
        "Gave up my queen with a convincing gasp.",
        "She took my king and my biscuit. A fine defeat.",
      ]),
      lost: lines("UH-OH!", [
        "Won by accident. Against a child. In public.",
        "Tried every bad move. It seems that it was a gambit.",
        "Checkmated her with a pawn that I was only drying.",
      ]),
    }
    :poem => Story {
      place: :home,
      before: "What rhymes with “moist”?",
      won: lines("ALAS!", [
        "Fourteen lines of pure gloom. The smudges really add something.",
        "Rhymed “rain” with “again”, again. Devastating.",
        "Read it to the lamp, which flickered and went out.",
      ]),
      lost: lines("TEE-HEE!", [
        "It came out as a limerick, and quite a jolly one.",
        "A daffodil got into the second verse and spoiled it.",
        "So uplifting that a greeting card firm has called.",
      ]),
    }
    :ducks => Story {
      place: :park,
      before: "Somebody ought to hear about all this.",
      won: lines("QUACK!", [
        "The duck heard me out, and agreed on every point.",
        "Got through the whole list. The duck called in a colleague.",
        "The duck sighed. I did not know that they could.",
      ]),
      lost: lines("PFFT!", [
        "The duck thinks that I have the best life it ever heard of.",
        "It was all water off its back.",
        "A duckling sat on my boot. Forgot what was wrong.",
      ]),
    }
    :record => Story {
      place: :home,
      before: "Side B, the one with the cello.",
      won: lines("LA-LAAA!", [
        "Looked out of the window like a person in a film.",
        "The cello understood. Played it four more times.",
        "It stuck on the word “alone”. Could not have been better.",
      ]),
      lost: lines("OOMPAH!", [
        "Wrong speed. It is a polka now, and I tapped a foot.",
        "Wrong sleeve. Forty minutes of steel drums.",
        "There is a key change. Nobody warned me about the hope.",
      ]),
    }
    :sofa => Story {
      place: :home,
      before: "I have cleared my schedule for this.",
      won: lines("SIIIGH!", [
        "A deep, restoring mope. Left a dent in my shape.",
        "Face down for an hour. Some of my best work.",
        "Stared at the ceiling until it looked away.",
      ]),
      lost: lines("CLINK!", [
        "Found some money down the back. Mood ruined.",
        "Dozed off, and woke up refreshed. Disgraceful.",
        "A sunbeam got in and lay on my feet. No use now.",
      ]),
    }
  }
}

fn lines(sound: Str, take captions: List<Text>) -> Lines { Lines { sound, captions } }

test "a trifle or a sulk has three captions for each outcome, and no caption is used twice" {
  var all = List<Text>()
  for errand in Errand.all {
    story = story_of(errand)
    for outcome in [story.won, story.lost] {
      expect outcome.captions.size == if errand.kind is :trifle | :sulk { 3 } else { 1 }
      all.extend(outcome.captions)
    }
  }

  expect Set.of(all).size == all.size
}
