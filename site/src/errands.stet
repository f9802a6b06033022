// Everything that there is to do, and what's at stake.
import json { Json }
import ./odds { Goal }

// Success shrinks the cloud by `reward`, and failure grows it by `risk`. Both are in percent of its
// size on Monday morning. Big deals and chores have deadlines, and a sulk needs a low total.
pub table Kind | label: Str | reward: Int | risk: Int {
  big          | "Big deal" | 18          | 10
  chore        | "Chore"    | 6           | 4
  trifle       | "Trifle"   | 1           | 1
  sulk         | "Sulk"     | 2           | 1
}

pub table Errand | kind: Kind | goal: Goal    | title: Str                | short_title: Str {
  interview      | :big       | :at_least(13) | "Job interview"           | "Interview"
  driving_test   | :big       | :at_least(12) | "Driving test"            | "Driving"
  first_date     | :big       | :at_least(13) | "First date"              | "Date"
  speech         | :big       | :at_least(12) | "Wedding speech"          | "Speech"
  audition       | :big       | :at_least(12) | "Trumpet audition"        | "Audition"
  cake_contest   | :big       | :at_least(13) | "Cake contest"            | "Cake"
  dentist        | :chore     | :at_least(8)  | "See the dentist"         | "Dentist"
  haircut        | :chore     | :at_least(9)  | "Get a haircut"           | "Haircut"
  parcel         | :chore     | :at_least(7)  | "Mail a parcel"           | "Parcel"
  bookcase       | :chore     | :at_least(10) | "Build a bookcase"        | "Shelves"
  vet            | :chore     | :at_least(9)  | "Take the cat to the vet" | "Vet"
  taxes          | :chore     | :at_least(8)  | "File your taxes"         | "Taxes"
  toast          | :trifle    | :at_least(3)  | "Make toast"              | "Toast"
  socks          | :trifle    | :at_least(4)  | "Pair some socks"         | "Socks"
  fern           | :trifle    | :at_least(3)  | "Water the fern"          | "Fern"
  tea            | :trifle    | :at_least(4)  | "Brew some tea"           | "Tea"
  jar            | :trifle    | :at_least(6)  | "Open a jar"              | "Jar"
  crossword      | :trifle    | :at_least(6)  | "Try the crossword"       | "Crossword"
  egg            | :trifle    | :at_least(5)  | "Fry an egg"              | "Egg"
  cry            | :sulk      | :at_most(3)   | "Have a good cry"         | "Cry"
  chess          | :sulk      | :at_most(5)   | "Lose at chess"           | "Chess"
  poem           | :sulk      | :at_most(4)   | "Write a sad poem"        | "Poem"
  ducks          | :sulk      | :at_most(6)   | "Complain to a duck"      | "Duck"
  record         | :sulk      | :at_most(5)   | "Play a sad record"       | "Record"
  sofa           | :sulk      | :at_most(4)   | "Mope on the sofa"        | "Sofa"
}

pub Errand is Json

// No errand is hopeless, and none is a foregone conclusion.
claim every errand: Errand {
  (any total in 1..=18 { errand.goal.is_met(total) })
    and (any total in 1..=18 { not errand.goal.is_met(total) })
}

// Each kind of errand asks for the totals that README.md gives.
claim every errand: Errand {
  match errand.kind {
    :big => errand.goal is :at_least(12..=13)
    :chore => errand.goal is :at_least(7..=10)
    :trifle => errand.goal is :at_least(3..=6)
    :sulk => errand.goal is :at_most(3..=6)
  }
}
