// Chooses what stands beside the hero for an errand.
import ../errands { Errand }
import ./furniture { Sparkles }
import ./sulker { Outcome }
import ./sulks
import ./trifles

pub view Prop(errand: Errand, outcome: Outcome) {
  if outcome == :won { <Sparkles/> }
  match errand {
    :toast => <trifles.Toaster outcome={outcome}/>
    :socks => <trifles.Socks outcome={outcome}/>
    :fern => <trifles.Fern outcome={outcome}/>
    :tea => <trifles.Teapot outcome={outcome}/>
    :jar => <trifles.Jar outcome={outcome}/>
    :crossword => <trifles.Crossword outcome={outcome}/>
    :egg => <trifles.FryingPan outcome={outcome}/>
    :cry => <sulks.Bench outcome={outcome}/>
    :chess => <sulks.Chessboard outcome={outcome}/>
    :poem => <sulks.Typewriter outcome={outcome}/>
    :ducks => <sulks.Duck outcome={outcome}/>
    :record => <sulks.Gramophone outcome={outcome}/>
    :sofa => <sulks.Sofa outcome={outcome}/>
    else => {}
  }
}
