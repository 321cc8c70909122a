import icons { Icon }
import widgets/toasts
import ../library

// Starts an appraisal and tells `on.start`, or else says why it can't.
pub view AppraiseButton(on.start, ...button) {
  fn start() {
    if library.deck.can_appraise() {
      library.appraise()
      on.start()
    } else {
      toasts.show(
        "There's nothing to appraise yet, since you haven't tried a card. Play a row first."
      )
    }
  }

  <button on.click={start()} ...>
    <Icon name={icons.stamp}/>
    if library.deck.stage is :relearning(_) | :appraising(_) {
      "New appraisal"
    } else {
      "Appraise dates"
    }
  </button>
}
