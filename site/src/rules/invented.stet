// The art of Orrevane, an island that never was. Each note ties its card to another, so that the
// order can be reasoned out and needn't just be memorized.
import ./card { Card }
import ./dates
import ./deck { Deck }

const catalogue: Str = embed "orrevane.txt"

pub fn orrevane() -> Deck {
  var cards = List<Card>()
  for id, line in catalogue.lines() {
    [title, written, school, note] =
      line.split(';').map(cell => cell.trim()) else panic("a line has four parts")
    span = dates.read(written) else panic("the dates can be read")
    cards.push(Card { id, title, span, school, note })
  }

  Deck(cards: cards, is_invented: true)
}
