// The first half of a rebuild or a relearning: cards in their true places, each tied to an anchor.
import icons { Icon }
import ../library
import ../parts/face { Face }
import ../rules/card { Card, by_date }
import ../rules/dates
import ../rules/round { Round, max_cards }
import ../rules/sheet { Sheet }

pub view Lesson(round: Round, school: Str) {
  <Ties cards={round.hand} anchors={round.anchors()}>
    <h1>"Rebuild {school} around dates you know"</h1>
    <p>"This is the true order. Tie each card to its anchor, then hang them from memory."</p>
  </Ties>
}

pub view Relearning(sheet: Sheet) {
  cards = sheet.cards()
  first = cards.first() else return

  // A wider margin may have made anchors of these cards themselves.
  known = library.deck.cards.filter(card => card.is_anchor(library.margin) and not cards.has(card))
  anchors = Set.of(cards.filter_map(card => nearest_anchor(known, card))).keys()

  <Ties cards={cards} anchors={anchors}>
    <h1>"Relearn the dates of {first.school}"</h1>
    if anchors.is_empty() {
      <p>
        "These are the true dates. You have no anchor to tie them to, so learn them as they are."
      </p>
    } else {
      <p>
        "These are the true dates. Tie each card to its anchor, then appraise them from memory."
      </p>
    }
  </Ties>
}

// `children` is the heading.
view Ties(cards: [Card], anchors: [Card], children: view()) {
  <header class="heading">
    <hgroup>children()</hgroup>
    <button class="primary" autofocus on.click={library.hide_dates()}>
      <Icon name={icons.eye_off}/>"Hide the dates"
    </button>
  </header>
  <div class="wall">
    <ol class="hang" class.long={anchors.size + cards.size > max_cards}>
      for card in by_date(anchors + cards) {
        <li><Face card={card} is_anchor={not cards.has(card)} shows_date/></li>
      }
    </ol>
  </div>
  <ol class="ties">
    for card in by_date(cards) {
      <li>
        if nearest_anchor(anchors, card) is some(anchor) {
          <p><strong>{card.title}</strong> " {tie(card, anchor)} " <b>{anchor.title}</b> "."</p>
        } else {
          <p><strong>{card.title}</strong> " is dated {dates.write(card.span)}."</p>
        }
        if not card.note.is_empty() { <small>{card.note}</small> }
      </li>
    }
  </ol>
}

// The anchor that's closest to a card, for her to hang its date on.
fn nearest_anchor(anchors: [Card], card: Card) -> Card? {
  anchors.min_by(anchor => anchor.span.distance_to(card.span))
}

fn tie(card: Card, anchor: Card) -> Text {
  years = card.span.distance_to(anchor.span).with_noun("year", "years")
  if card.span.is_before(anchor.span) { return "comes {years} before" }
  if anchor.span.is_before(card.span) { "comes {years} after" } else { "overlaps" }
}
