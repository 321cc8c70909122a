// A card as she types it, and the checks that it has to pass to join a deck.
import unicode
import ./card { Card }
import ./dates

// A longer title wouldn't fit on a card in a full row.
pub const longest_title = 80

pub data Entry { title: Text = "", dates: Text = "", school: Text = "", note: Text = "" }

pub table Problem | message: Str {
  no_title        | "The card needs a title."
  long_title      | "The title can have at most 80 characters."
  repeated_title  | "Another card has that title."
  bad_dates       | "Write the dates as 1520, 1520–45, c. 1520, 1520s, 16th century or 447–432 BC."
}

pub fn Entry.of(card: Card) -> Entry {
  Entry { title: card.title, dates: dates.write(card.span), school: card.school, note: card.note }
}

// Makes a card that has no answers. Its school takes the spelling that the `others` have for it, or
// a stray capital would split the school in two.
pub fn Entry.to_card(self, id: Int, others: [Card]) -> Card {
  claim if succeeds { result.id == id and result.is_new() }

  title = unicode.trim(@title)
  if title.is_empty() { fail Problem.no_title }
  if title.char_count() > longest_title { fail Problem.long_title }

  (title_key, school_key) = (unicode.name_key(title), unicode.name_key(@school))
  if others.any(other => unicode.name_key(other.title) == title_key) { fail Problem.repeated_title }

  span = dates.read(@dates) else fail Problem.bad_dates
  school = others.first_where(other => unicode.name_key(other.school) == school_key)?.school
  Card { id, title, span, school: school else unicode.trim(@school), note: unicode.trim(@note) }
}
