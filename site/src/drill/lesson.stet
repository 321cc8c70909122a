// The first half of a rebuild: the school's cards in their true places, each tied to an anchor.
import icons { Icon }
import ../library
import ../parts/face { Face }
import ../rules/card { Card, by_date }
import ../rules/round { Round }
import ../rules/school_rounds

pub view Lesson(round: Round, school: Str) {
  <header class="heading">
    <hgroup>
      <h1>"Rebuild {school} around dates you know"</h1>
      <p>"This is the true order. Tie each card to its anchor, then hang them from memory."</p>
    </hgroup>
    <button class="primary" autofocus on.click={library.hide_dates()}>
      <Icon name={icons.eye_off}/>"Hide the dates"
    </button>
  </header>
  <div class="wall">
    <ol class="hang">
      for card in by_date(round.cards()) {
        <li><Face card={card} is_anchor={not round.hand.has(card)} shows_date/></li>
      }
    </ol>
  </div>
  <ol class="ties">
    for card in by_date(round.hand) {
      anchor = school_rounds.nearest_anchor(round, card) else continue
      <li>
        <p><strong>{card.title}</strong> " {tie(card, anchor)} " <b>{anchor.title}</b> "."</p>
        if not card.note.is_empty() { <small>{card.note}</small> }
      </li>
    }
  </ol>
}

fn tie(card: Card, anchor: Card) -> Text {
  years = card.span.distance_to(anchor.span).with_noun("year", "years")
  if card.span.is_before(anchor.span) { return "comes {years} before" }
  if anchor.span.is_before(card.span) { "comes {years} after" } else { "overlaps" }
}
