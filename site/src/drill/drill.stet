// The drill's screen, which follows the stage that the deck is at.
import ../library
import ./appraised { Appraised }
import ./appraising { Appraising }
import ./lesson { Lesson, Relearning }
import ./marked { Marked }
import ./placing { Placing }
import ./progress { Progress }
import ./study { Study }
import ./welcome { Welcome }

pub view Drill() {
  if library.deck.stage != :idle { <Progress/> }
  match library.deck.stage {
    :studying(round) if round.purpose is :rebuild(school) => <Lesson round={round} school={school}/>
    :studying(round) => <Study round={round}/>
    :placing(round) => <Placing round={round}/>
    :marked(round) => <Marked key={library.deck.rounds} round={round}/>
    :relearning(sheet) => <Relearning sheet={sheet}/>
    :appraising(sheet) => <Appraising sheet={sheet}/>
    :appraised(sheet) => <Appraised sheet={sheet}/>
    :idle => <Welcome/>
  }
}
