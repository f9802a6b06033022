// Chooses what stands beside the hero for an errand.
import ../errands { Errand }
import ./big_deals
import ./chores
import ./furniture { Sparkles }
import ./sulker { Outcome }
import ./sulks
import ./trifles

pub view Prop(errand: Errand, outcome: Outcome) {
  if outcome == :won { <Sparkles/> }
  match errand {
    :interview => <big_deals.Interviewer outcome={outcome}/>
    :driving_test => <big_deals.Car outcome={outcome}/>
    :first_date => <big_deals.Date outcome={outcome}/>
    :speech => <big_deals.Microphone outcome={outcome}/>
    :audition => <big_deals.Trumpet outcome={outcome}/>
    :cake_contest => <big_deals.Cake outcome={outcome}/>
    :dentist => <chores.Tooth outcome={outcome}/>
    :haircut => <chores.Barber outcome={outcome}/>
    :parcel => <chores.Mailbox outcome={outcome}/>
    :bookcase => <chores.Bookcase outcome={outcome}/>
    :vet => <chores.Cat outcome={outcome}/>
    :taxes => <chores.Paperwork outcome={outcome}/>
    :toast => <trifles.Toaster outcome={outcome}/>
    :socks => <trifles.Socks outcome={outcome}/>
    :fern => <trifles.Fern outcome={outcome}/>
    :tea => <trifles.Teapot outcome={outcome}/>
    :jar => <trifles.Jar outcome={outcome}/>
    :crossword => <trifles.Crossword outcome={outcome}/>
    :egg => <trifles.FryingPan outcome={outcome}/>
    :cry => <sulks.Bench outcome={outcome}/>
    :chess => <sulks.Chessboard outcome={outcome}/>
    :poem => <sulks.Typewriter outcome={outcome}/>
    :ducks => <sulks.Duck outcome={outcome}/>
    :record => <sulks.Gramophone outcome={outcome}/>
    :sofa => <sulks.Sofa outcome={outcome}/>
  }
}
