// The drill's screen, which follows the stage that the deck is at.
import ../library
import ./placing { Placing }
import ./study { Study }
import ./welcome { Welcome }

pub view Drill() {
  match library.deck.stage {
    :studying(round) => <Study round={round}/>
    :placing(round) => <Placing round={round}/>
    else => <Welcome/>
  }
}
