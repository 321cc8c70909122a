// A card as she types it, and the checks that it has to pass to join a deck.
import unicode
import ./card { Card, Spellings }
import ./dates

// A longer title wouldn't fit on a card in a full row.
pub const longest_title = 80

pub data Entry { title: Text = "", dates: Text = "", school: Text = "", note: Text = "" }

pub table Problem | message: Str {
  no_title        | "The card needs a title."
  long_title      | "The title can have at most 80 characters."
  repeated_title  | "Another card has that title."
  bad_dates       | "Write the dates as 1520, 1520–45, c. 1520, 1520s, 16th century or 447–432 BC."
  round_hundred   | "That may be a decade or a century. Write the decade as 1500–09, and the century as 16th century."
  backward_end    | "That range would run backward. Write the end year in full, as in 1895–1905."
  ditto           | "A quotation mark has nothing after it. If it's a ditto, write out what it stands for."
  comma_in_year   | "Write a year with no comma, as in 30000 BC. In a list, put a space before a school that starts with a number."
}

pub fn Entry.of(card: Card) -> Entry {
  Entry { title: card.title, dates: dates.write(card.span), school: card.school, note: card.note }
}

// A title or a school with each run of white space as one plain space, and none at its ends.
pub fn tidy(name: Str) -> Text { unicode.words(name).join(" ") }

// Names that differ only in their capitals or their spaces have the same key.
pub fn key_of(name: Str) -> Text { unicode.name_key(tidy(name)) }

// Whether this names that school, whatever its capitals and spaces.
pub fn Entry.is_in_school(self, name: Str) -> Bool { key_of(@school) == key_of(name) }

// Her changes to what a card `was`, made to what it is `now`, which another tab may have edited.
pub fn Entry.merged(self, was: Entry, now: Entry) -> Entry {
  claim if now == was { result == self }
  claim if self == was { result == now }

  Entry {
    title: if @title == was.title { now.title } else { @title },
    dates: if @dates == was.dates { now.dates } else { @dates },
    school: if @school == was.school { now.school } else { @school },
    note: if @note == was.note { now.note } else { @note },
  }
}

// The titles and schools that a deck already has, by their keys.
pub type Names { titles: Set<Text>, schools: Map<Text, Text> }

// `own_title` is that of a card which is coming back to the deck, and may keep it.
pub fn Names.new(cards: [Card], own_title: Str? = none) -> Names {
  var titles = Set.of(cards.map(card => key_of(card.title)))
  if own_title is some(title) { _ = titles.swap_remove(key_of(title)) }
  Names { titles, schools: Map.of(cards, card => (key_of(card.school), card.school)) }
}

pub spec fn is_made_from(card: Card, entry: Entry) -> Bool {
  card.title == tidy(entry.title)
    and (dates.read(entry.dates) returns span and span == card.span)
    and card.note == unicode.trim(entry.note)
}

// Makes a card that has no answers. Its school takes the spelling that's already in use, or a stray
// capital would split the school in two.
pub fn Names.admit(edit self, entry: Entry, id: Int) -> Card {
  claim if succeeds {
    result.id == id and result.is_new() and result.estimate is none and is_made_from(result, entry)
  }

  title = tidy(entry.title)
  if title.is_empty() { fail Problem.no_title }
  if title.char_count() > longest_title { fail Problem.long_title }
  span = dates.read(entry.dates) catch refusal { fail problem_for(refusal) }
  if not @titles.add(key_of(title)) { fail Problem.repeated_title }

  school = @schools.get_or_insert(key_of(entry.school), tidy(entry.school))
  Card { id, title, span, school, note: unicode.trim(entry.note) }
}

// An older deck may have a school that's spelled in several ways. This gives the one spelling for
// each of them, which is the first card's.
pub fn spellings(cards: [Card]) -> Spellings {
  claim every card in cards {
    any mate in cards {
      key_of(mate.school) == key_of(card.school) and result.get(card.school) == tidy(mate.school)
    }
  }

  claim every card in cards {
    every other in cards {
      if key_of(other.school) == key_of(card.school) {
        result.get(other.school) == result.get(card.school)
      }
    }
  }

  var by_key = Map<Text, Text>(), spelled = Map<Text, Text>()
  for at, card in cards {
    invariant every done in cards[..at] { spelled.has(done.school) }
    invariant every school, spelling in spelled { by_key.get(key_of(school)) == spelling }
    invariant every name, spelling in by_key {
      any mate in cards {
        key_of(mate.school) == name and spelling == tidy(mate.school)
      }
    }

    if not spelled.has(card.school) {
      spelled[card.school] = by_key.get_or_insert(key_of(card.school), tidy(card.school))
    }
  }

  spelled
}

table problem_for(refusal: dates.Refusal) -> Problem {
  :backward_end  => :backward_end
  :round_hundred => :round_hundred
  :comma_in_year => :comma_in_year
  :not_dates     => :bad_dates
}
