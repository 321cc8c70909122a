// What she's shown before a round, with the dates face up.
import icons { Icon }
import ../library
import ../parts/face { Face }
import ../rules/card { by_date }
import ../rules/round { Round }

pub view Study(round: Round) {
  live strangers = by_date(round.hand.filter(card => card.is_new()))

  <header class="heading">
    <hgroup>
      <h1>"Meet {@strangers.size.with_noun("new card", "new cards")}"</h1>
      <p>"Read the dates and the stories. In a moment the dates will be hidden."</p>
    </hgroup>
    <button class="primary" autofocus on.click={library.hide_dates()}>
      <Icon name={icons.eye_off}/>"Hide the dates"
    </button>
  </header>
  <div class="wall">
    <ol class="hang large">
      for card in @strangers {
        <li><Face card={card} shows_date><p class="note">{card.note}</p></Face></li>
      }
    </ol>
  </div>
}
