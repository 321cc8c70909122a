// Reading and writing dates as a catalogue has them.
import unicode
import ./span { Span, Year }

// "c. 1520" is taken to mean this many years either way.
const circa_years = 5

pub fn write_year(year: Int) -> Text {
  if year > 0 { "{year}" } else { "{1 - year} BC" }
}

// `read` gives the same span back.
pub fn write(span: Span) -> Text {
  if span.from == span.to { return write_year(span.from) }
  if span.to <= 0 { return "{1 - span.from}–{write_year(span.to)}" }
  if span.from <= 0 { return "{write_year(span.from)}–AD {span.to}" }
  "{span.from}–{span.to}"
}

// Why some dates can't be read.
pub type Refusal =
  | backward_end   // Their short end would come first, as in "1895–05".
  | round_hundred  // They have a term such as "1500s", which may be a decade or a century.
  | comma_in_year  // They have a year such as "30,000".
  | not_dates

// Reads a year, a range, a decade or a century: "1520", "c. 1520", "1520–45", "1520s",
// "16th century" or "447–432 BC". It fails with a Refusal.
pub fn read(typed: Str) -> Span {
  (start, end) = read_terms(typed) else {
    fail if has_comma_in_year(typed) { Refusal.comma_in_year } else { :not_dates }
  }

  span_of(start, end) else fail refusal_of(start, end)
}

// Reads a single year, such as "1520" or "447 BC", and nothing else that `read` does.
pub fn read_year(typed: Str) -> Year? {
  (term, end) = try read_terms(typed)
  if end is not none or term.unit != :year or term.is_circa { return none }
  (try term.span(term.era else :ad)).from
}

// Whether a comma between these would look like the one in "30,000".
pub fn could_be_one_number(before: Str, after: Str) -> Bool {
  trailing = before.size - 1 - (before.bytes.find_last_where(byte => not byte.is_digit()) else -1)
  leading = after.bytes.find_where(byte => not byte.is_digit()) else after.size
  1 <= trailing <= 3 and leading == 3
}

fn has_comma_in_year(typed: Str) -> Bool {
  (before, some(after)) = typed.cut(',') else return false
  could_be_one_number(before, after)
}

fn read_terms(typed: Str) -> (Term, Term?)? {
  spaced = unicode.words(typed).join(" ")
  text = spaced.lower_ascii().replace("–", "-").replace("—", "-").replace(" to ", "-")
  (first, second) = text.cut('-')
  start = try read_term(first)
  end_text = second else return (start, none)
  (start, some(try read_term(end_text)))
}

fn span_of(start: Term, second: Term?) -> Span? {
  end = second else return start.span(start.era else :ad)
  if is_ambiguous(start, end) { return none }

  // The years that a circa adds mustn't hide that a range runs backward.
  _ = try range(Term { ..start, is_circa: false }, Term { ..end, is_circa: false })
  range(start, end)
}

// Why these terms make no span.
fn refusal_of(start: Term, second: Term?) -> Refusal {
  if second is some(end) {
    if is_short(end, start) and written_in_full(end, start).number < start.number {
      return :backward_end
    }

    if end.is_round_hundred() { return :round_hundred }
  }

  if start.is_round_hundred() { :round_hundred } else { :not_dates }
}

// "15–16th century" may start at a year or a century, and "27 BC–14" may end in either era.
fn is_ambiguous(start: Term, end: Term) -> Bool {
  (start.unit == :year and start.number < 100 and end.unit == :century)
    or (start.era == :bc and end.era is none and end.number < start.number)
}

fn range(start: Term, end: Term) -> Span? {
  // In "447–432 BC" the era at the end covers both years.
  end_era = end.era else :ad
  from = try start.span(start.era else end_era)
  to = try written_in_full(end, start).span(end_era)
  between(from.from, to.to)
}

type Era = ad | bc
type Unit = year | decade | century

// One side of a range. `digits` is how many the number was written with, so "05" has two.
data Term { number: Int, digits: Int, unit: Unit, era: Era?, is_circa: Bool }

const era_marks: List<(Str, Era)> = [("bce", :bc), ("bc", :bc), ("ce", :ad), ("ad", :ad)]
const circa_marks: List<Str> = ["circa", "about", "ca", "c"]

const unit_marks: List<(Str, Unit)> = [
  ("", :year), ("s", :decade), ("stcentury", :century), ("ndcentury", :century),
  ("rdcentury", :century), ("thcentury", :century),
]

fn read_term(text: Str) -> Term? {
  digits_from = try text.bytes.find_where(byte => byte.is_digit())
  digits_to = (try text.bytes.find_last_where(byte => byte.is_digit())) + 1
  number = try text[digits_from..digits_to].parse_digits(10)
  digits = digits_to - digits_from

  // "00" may be the short end of a range.
  if number > 99_999 or (number == 0 and digits != 2) { return none }

  // Some catalogues write the 16th century as "C16", which looks like a circa.
  if text[..digits_from].trim_start() == "c" and number <= 21 { return none }
  (before, era_before) = split_era(text[..digits_from])
  (after, era_after) = split_era(text[digits_to..])
  is_circa = circa_marks.has(before)
  if not (is_circa or before.is_empty()) { return none }

  (_, unit) = try unit_marks.first_where(((mark, _)) => mark == after)
  era = if era_after is none { era_before } else { era_after }
  Term { number, digits, unit, era, is_circa }
}

// Takes an era off the end of the words beside a number, and drops their spaces and dots.
fn split_era(words: Str) -> (Text, Era?) {
  packed = words.replace(" ", "").replace(".", "")
  for (mark, era) in era_marks {
    if packed.strip_suffix(mark) is some(rest) { return (rest, era) }
  }

  (packed, none)
}

fn is_short(end: Term, start: Term) -> Bool {
  (end.digits == 2 or (end.digits == 1 and start.number >= 100))
    and end.unit != :century
    and start.era != :bc
    and end.era != :bc
}

// In "1520–45", the end borrows the start's first digits.
fn written_in_full(end: Term, start: Term) -> Term {
  if not is_short(end, start) { return end }

  size = if end.digits == 1 { 10 } else { 100 }
  Term { ..end, number: start.number - start.number % size + end.number }
}

// "1500s" may be a decade or a century.
fn Term.is_round_hundred(self) -> Bool { @unit == :decade and @number % 100 == 0 }

fn Term.span(self, era: Era) -> Span? {
  if @number == 0 or (@unit == :decade and @number % 10 != 0) or @is_round_hundred() { return none }

  (low, high) = match @unit {
    :year => (@number, @number)
    :decade => (@number, @number + 9)
    :century => (@number * 100 - 99, @number * 100)
  }

  slack = if @is_circa { circa_years } else { 0 }
  match era {
    :ad => between(low - slack, high + slack)
    :bc => between(1 - high - slack, 1 - low + slack)
  }
}

fn between(from: Int, to: Int) -> Span? {
  if from > to { return none }
  Span { from: try Year.of(from), to: try Year.of(to) }
}
