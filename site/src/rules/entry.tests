import json
import random { Rng }
import ./card_list { Item }
import ./deck { Deck, Removed }
import ./examples { known }

const true_schools: List<Text> = ["", "Fog", "High Fog", "HighFog", "Late High Fog", "École du Sel"]

// All that Unicode calls white space.
const spaces: List<Text> = [
  " ", "\t", "\n", "\u{b}", "\u{c}", "\r", "\u{85}", "\u{a0}", "\u{1680}", "\u{2000}", "\u{2001}",
  "\u{2002}", "\u{2003}", "\u{2004}", "\u{2005}", "\u{2006}", "\u{2007}", "\u{2008}", "\u{2009}",
  "\u{200a}", "\u{2028}", "\u{2029}", "\u{202f}", "\u{205f}", "\u{3000}",
]

fn draw_spaces(least: Int, edit rng: Rng) -> Text {
  List.filled_by(least + rng.below(3), _ => spaces[rng.below(spaces.size)]).join("")
}

// The name with any capitals, and any white space between its words and around them.
fn disguised(name: Str, edit rng: Rng) -> Text {
  var typed = draw_spaces(0, edit rng)
  for i, word in name.words().list() {
    if i > 0 { typed.add(draw_spaces(1, edit rng)) }
    typed.add([word, unicode.upper(word), unicode.lower(word)][rng.below(3)])
  }

  typed + draw_spaces(0, edit rng)
}

// Each card's note says which school and title were meant.
fn expect_one_spelling_each(deck: Deck) {
  for card in deck.cards {
    (school, _) = card.note.cut('/')
    expect unicode.lower(card.school) == unicode.lower(school)
    for other in deck.cards {
      expect (other.school == card.school) == other.note.starts_with("{school}/")
    }
  }
}

test "however a card gets into a deck, only its words decide its school and its title" (seed: u16) {
  var rng = random.new(seed), deck = Deck()
  for _ in 0..30 {
    (school, title) = (true_schools[rng.below(6)], "Night Watch {rng.below(12)}")
    typed = Entry {
      title: disguised(title, edit rng),
      dates: "1500",
      school: disguised(school, edit rng),
      note: "{school}/{title}",
    }

    older = Card { ..known(1500), title: typed.title, school: typed.school, note: typed.note }
    is_taken = deck.cards.any(card => card.note.ends_with("/{title}"))
    match rng.below(5) {
      0 => deck.add(typed) catch _ {}
      1 => _ = deck.add_all([Item { number: 1, content: :entry(typed) }])
      2 => deck.revise(rng.choice(deck.cards)?.id else 0, typed) catch _ {}
      3 => deck.restore(Removed(older, [])) catch _ {}
      else => if not is_taken {
        deck = Deck.from_saved(json.encode(Deck(cards: deck.cards + [older])))
          else panic("it can be read")
      }
    }

    expect deck.cards.count(card => card.note.ends_with("/{title}")) == 1
    expect_one_spelling_each(deck)
  }
}
