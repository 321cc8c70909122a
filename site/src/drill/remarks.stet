// What there is to say about a marked row, card by card.
import ../library
import ../parts/findings
import ../rules/card { Card, Miss, Standing }
import ../rules/dates
import ../rules/held
import ../rules/marking { Mark }
import ../rules/shifts
import ./threads { tone }

pub view Remarks(marks: [Mark]) {
  live earned = marks.filter(has_become_anchor).map(mark => mark.piece.card.title)
  live barred = marks.filter(is_now_barred).map(mark => mark.piece.card.title)

  <ul class="remarks">
    for mark in marks key mark.piece.card.id {
      card = mark.piece.card
      if mark.answer is some(:missed(miss)) and mark.passed is some(passed) {
        school = shifts.school_named(library.deck.cards, card.school)
        <li data-tone={tone(mark)}>
          <p><strong>{card.title}</strong> " {describe_miss(miss, passed)}"</p>
          <span class="cause">{findings.describe_cause(school, miss.direction)}</span>
          if not card.note.is_empty() { <small>{card.note}</small> }
        </li>
      } else if mark.answer is some(:right) and standing_miss(card) is some(miss) {
        <li data-tone={miss.direction}>
          <p><strong>{card.title}</strong> " {describe_standing(card)}"</p>
        </li>
      } else if mark.must_move {
        <li data-tone="doubted">
          <p>
            <strong>{card.title}</strong>
            " is an anchor no longer. More than one card went past it, so moving it is the "
            "quickest fix, and it has to earn its pin again."
          </p>
        </li>
      }
    }
    for (first, second) in marking.swapped_overlaps(marks) key (first.id, second.id) {
      <li data-tone="right">
        <p>"“{first.title}” and “{second.title}” overlap, so either order is right."</p>
      </li>
    }
    if not @earned.is_empty() {
      <li data-tone="anchor">
        <p>
          <strong>"{@earned.size.with_noun("new anchor", "new anchors")}:"</strong>
          " {@earned.join(" · ")}"
        </p>
      </li>
    }
    if not @barred.is_empty() {
      <li data-tone="barred">
        <p><strong>"{Standing.barred.label}:"</strong> " {@barred.join(" · ")}"</p>
        <small>"A row can't lift that. It takes a right year in an appraisal."</small>
      </li>
    }
  </ul>
}

fn describe_miss(miss: Miss, passed: Card) -> Text {
  side = if miss.direction == :early { "after" } else { "before" }
  years = Int(miss.years).with_noun("year", "years")
  "comes {side} “{passed.title}” ({dates.write(passed.span)}), so you had it at least {years} too {miss.direction.name}."
}

// A card that was marked right only has a miss now if its answer wasn't recorded.
fn standing_miss(card: Card) -> Miss? {
  library.deck.cards.first_where(now => now.id == card.id)?.miss()
}

// The cards that it went past may have been changed or removed since the row was checked.
fn describe_standing(card: Card) -> Text {
  until = match held.nearest_tester(card, library.deck.cards) {
    some(tester) => "you have it right against a card such as “{tester.title}”"
    none => "it's asked again"
  }

  "is right in this row, but its miss stands until {until}."
}

// A mark's card is as it was before the row, and the deck's is as it is now.
fn has_become_anchor(mark: Mark) -> Bool {
  before = mark.piece.card
  not before.is_anchor(library.margin)
    and library.deck.cards.any(card => card.id == before.id and card.is_anchor(library.margin))
}

fn is_now_barred(mark: Mark) -> Bool {
  library.deck.cards.any(card => card.id == mark.piece.card.id and card.is_barred(library.margin))
}
