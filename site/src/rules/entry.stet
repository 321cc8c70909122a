// A card as she types it, and the checks that it has to pass to join a deck.
import unicode
import ./card { Card }
import ./dates

// A longer title wouldn't fit on a card in a full row.
pub const longest_title = 80

pub data Entry { title: Text = "", dates: Text = "", school: Text = "", note: Text = "" }

pub table Problem | message: Str {
  no_title        | "The card needs a title."
  long_title      | "The title can have at most 80 characters."
  repeated_title  | "Another card has that title."
  bad_dates       | "Write the dates as 1520, 1520–45, c. 1520, 1520s, 16th century or 447–432 BC."
  round_hundred   | "That may be a decade or a century. Write the decade as 1500–09, and the century as 16th century."
  comma_in_year   | "Write a year with no comma, as in 30000 BC. In a list, put a space before a school that starts with a number."
}

pub fn Entry.of(card: Card) -> Entry {
  Entry { title: card.title, dates: dates.write(card.span), school: card.school, note: card.note }
}

// Whether this names that school, whatever its capitals.
pub fn Entry.is_in_school(self, name: Str) -> Bool {
  unicode.name_key(@school) == unicode.name_key(name)
}

// Her changes to what a card `was`, made to what it is `now`, which another tab may have edited.
pub fn Entry.merged(self, was: Entry, now: Entry) -> Entry {
  claim if now == was { result == self }
  claim if self == was { result == now }

  Entry {
    title: if @title == was.title { now.title } else { @title },
    dates: if @dates == was.dates { now.dates } else { @dates },
    school: if @school == was.school { now.school } else { @school },
    note: if @note == was.note { now.note } else { @note },
  }
}

// The titles and schools that a deck already has, by keys that ignore capitals.
pub type Names { titles: Set<Text>, schools: Map<Text, Text> }

pub fn Names.new(cards: [Card]) -> Names {
  Names {
    titles: Set.of(cards.map(card => unicode.name_key(card.title))),
    schools: Map.of(cards, card => (unicode.name_key(card.school), card.school)),
  }
}

pub spec fn is_made_from(card: Card, entry: Entry) -> Bool {
  card.title == unicode.trim(entry.title)
    and dates.read(entry.dates) == some(card.span)
    and card.note == unicode.trim(entry.note)
}

// Makes a card that has no answers. Its school takes the spelling that's already in use, or a stray
// capital would split the school in two.
pub fn Names.admit(edit self, entry: Entry, id: Int) -> Card {
  claim if succeeds {
    result.id == id and result.is_new() and result.estimate is none and is_made_from(result, entry)
  }

  title = unicode.trim(entry.title)
  if title.is_empty() { fail Problem.no_title }
  if title.char_count() > longest_title { fail Problem.long_title }
  span = dates.read(entry.dates) else fail problem_with(entry.dates)
  if not @titles.add(unicode.name_key(title)) { fail Problem.repeated_title }

  school = @schools.get_or_insert(unicode.name_key(entry.school), unicode.trim(entry.school))
  Card { id, title, span, school, note: unicode.trim(entry.note) }
}

// Why these dates can't be read.
fn problem_with(typed: Str) -> Problem {
  if dates.has_round_hundred(typed) { return :round_hundred }
  if dates.has_comma_in_year(typed) { :comma_in_year } else { :bad_dates }
}
