// The art of Orrevane, an island that never was. Each note ties its card to another, so that the
// order can be reasoned out and needn't just be memorized.
import ./card_list
import ./deck { Deck }

const catalogue: Str = embed "orrevane.txt"

pub fn orrevane() -> Deck {
  items = card_list.read(catalogue) catch _ { panic("the catalogue can be read") }
  var deck = Deck(is_invented: true)
  problems = deck.add_all(items)
  if problems.any(problem => problem is not none) { panic("every line makes a card") }
  deck
}
