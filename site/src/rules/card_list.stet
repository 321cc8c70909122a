// Cards as lines of text, to paste from a spreadsheet or keep in a file.
//
// A list is read in three steps. `read_by` gathers its lines into records of cells, once for each
// separator. `likeliest_reading` chooses among those, and `item_of` says what each record means.
import csv
import unicode
import ./card { Card }
import ./dates
import ./entry { Entry, Problem }

// One card's worth of a list. It starts on line `number`, and runs on over `breaks` more lines if a
// quoted cell does.
pub data Item { number: Int, breaks: Int = 0, content: Content }

pub type Content = entry(Entry) | refused(Problem)

// It fails with the item's Problem if it has one.
pub fn Item.entry(self) -> Entry {
  match @content {
    :entry(entry) => entry
    :refused(problem) => fail problem
  }
}

const headings: List<Text> = ["Title", "Dates", "School", "Note"]

// Reads a title, dates, school and note from each line. The last two may be left off.
pub fn read(text: Str) -> List<Item> {
  reading = likeliest_reading(with_plain_breaks(text))
  if reading.error is some(error) { fail error }
  reading.records.map(record => item_of(record, reading.separator))
}

// The text of each of the `items` that `read` gave, with any blank lines that follow it.
pub fn as_written(text: Str, items: [Item]) -> List<Text> {
  plain = with_plain_breaks(text)
  lines = plain.lines()
  starts = items.map(item => item.number - 1) + [lines.size]
  List.filled_by(items.size, i => lines[starts[i]..starts[i + 1]].join("\n"))
}

// A text box takes each of these for a line break, and so the lines' numbers do too.
fn with_plain_breaks(text: Str) -> Text { text.replace("\r\n", "\n").replace("\r", "\n") }

// What a list is by one separator. It has no records if it has an error.
data Reading { separator: csv.Separator, records: List<Record> = [], error: csv.ParseError? = none }

// A line, or several that a quoted cell joins, and its cells. A ditto isn't one of those.
data Record { number: Int, breaks: Int, written: Text, cells: List<Text>, ending: Ending }

type Ending =
  | closed
  | open   // A quoted cell runs on into the next line.
  | ditto  // A quotation mark opens the last cell, and nothing follows it.

fn Record.cell(self, at: Size) -> Text { csv.unescape_formula((@cells.get(at) else "").trim()) }

fn read_by(text: Str, separator: csv.Separator) -> Reading {
  // A file that has been saved twice may start with two byte-order marks, and `lines` drops one.
  lines = (text.strip_prefix("\u{feff}") else text).lines()
  var records = List<Record>(), first = 0
  for last, line in lines {
    ending = ending_of(line, last > first, separator)
    if ending == :open and last + 1 < lines.size { continue }

    written = lines[first..=last].join("\n")
    before_ditto = if ending == :ditto { written.cut_last('"').0 } else { written[..] }
    cells = cells_of(before_ditto, separator) catch error {
      return Reading { separator, error: csv.ParseError { ..error, line: first + error.line } }
    }

    record = Record { number: first + 1, breaks: last - first, written, cells, ending }
    if not is_skipped(record, records.is_empty()) { records.push(record) }
    first = last + 1
  }

  Reading { separator, records }
}

fn ending_of(line: Str, starts_in_quotes: Bool, separator: csv.Separator) -> Ending {
  if not line.has('"') {
    return if starts_in_quotes { :open } else { :closed }
  }

  // A line that carries on a quoted cell ends as it would if it opened that cell.
  alone = if starts_in_quotes { "\"{line}" } else { "{line}" }
  if ends_in_ditto(alone, separator) { return :ditto }
  if is_closed(alone, separator) { :closed } else { :open }
}

fn ends_in_ditto(line: Str, separator: csv.Separator) -> Bool {
  (before, some(after)) = line.cut_last('"') else return false
  last_cell = before.cut_last(separator).1 else before
  unicode.trim(after).is_empty()
    and unicode.trim(last_cell).is_empty()
    and is_closed(before, separator)
}

// Whether this can be read by itself, with no quoted cell left open.
fn is_closed(line: Str, separator: csv.Separator) -> Bool {
  _ = cells_of(line, separator) catch _ { return false }
  true
}

fn cells_of(record: Str, separator: csv.Separator) -> List<Text> {
  if not record.has('"') { return record.split(separator).list().map(cell => "{cell}") }

  // The blank line keeps a byte-order mark in mid-list from being taken for the start of a file.
  leniency = csv.Leniency { quotes: :allow_stray, trim_around_quotes: true }
  rows = csv.rows(csv.repair("\n{record}", separator, leniency: leniency), separator) catch error {
    fail csv.ParseError { ..error, line: error.line - 1 }
  }

  rows[0]
}

// Blank lines and headings are skipped without a word, so they mustn't take another line with them.
fn is_skipped(record: Record, is_first: Bool) -> Bool {
  if record.breaks > 0 or record.ending == :ditto { return false }

  (is_first and record.cell(1).lower_ascii() == "dates")
    or record.cells.all(cell => csv.unescape_formula(cell.trim()).is_empty())
}

// Titles and notes may have any of the separators, so this takes the one that gives the most
// records a date. A tie goes to one that the first line has.
fn likeliest_reading(text: Str) -> Reading {
  by_commas = read_by(text, ',')
  if is_download(text, by_commas) { return by_commas }

  // A tab is last, since it may only be there to line up the cells after another separator.
  readings = [read_by(text, ';'), by_commas, read_by(text, '\t')]
  first = text.lines().first_where(line => line.bytes.any(byte => byte is '\t' | ';' | ',')) else ""
  readings.max_by(it => (count_dated(it), first.bytes.has(it.separator)))
    else panic("there are three")
}

// A download's notes may run over lines that would pass for a longer list with another separator.
fn is_download(text: Str, by_commas: Reading) -> Bool {
  unicode.trim(text).starts_with("{headings.join(",")}\n")
    and by_commas.error is none
    and by_commas.records.all(is_dated)
}

// A title that has a tab in it is several of a spreadsheet's cells.
fn count_dated(reading: Reading) -> Int {
  reading.records.count(record => not record.cell(0).has('\t') and is_dated(record))
}

// "1500s", "1895–05" and "17,500 BC" are refused, but they still show where a line's dates are.
// After an earlier comma, "17,500" is likelier to be in the note of a line that commas separate.
fn is_dated(record: Record) -> Bool {
  _ = dates.read(record.cell(1)) catch refusal {
    return match refusal {
      :round_hundred | :backward_end => true
      :comma_in_year => not record.cell(0).has(',')
      :not_dates => false
    }
  }

  true
}

fn item_of(record: Record, separator: csv.Separator) -> Item {
  content = if record.ending == :ditto {
    Content.refused(:ditto)
  } else {
    :entry(entry_of(record, separator))
  }

  Item { number: record.number, breaks: record.breaks, content }
}

fn entry_of(record: Record, separator: csv.Separator) -> Entry {
  (title, second, third) = (record.cell(0), record.cell(1), record.cell(2))
  note = note_in(record.cells[min(3, record.cells.size)..], separator)

  // Between commas, "30,000 BC" is two cells. They're both its dates, which will be refused, unless
  // a space or a quotation mark shows that she meant a year and a school.
  is_one_year = separator == ','
    and dates.could_be_one_number(second, third)
    and record.written.contains("{second},{third[..3]}")
  if is_one_year { return Entry { title, dates: "{second},{third}", note } }

  Entry { title, dates: second, school: third, note }
}

// A note may have the separator in it, and so run on over several cells.
fn note_in(cells: [Text], separator: csv.Separator) -> Text {
  first = cells.find_where(cell => not cell.is_blank()) else return ""
  last = cells.find_last_where(cell => not cell.is_blank()) else panic("one isn't blank")
  csv.unescape_formula(cells[first..=last].join("{Char(separator)}").trim())
}

pub fn write(cards: [Card]) -> Text {
  var writer = csv.Writer.for_people(',')
  writer.write_row(headings)
  for card in cards {
    entry = Entry.of(card)

    // Without the space, "800,291 Gallery" would be refused when it's read back.
    gap = if dates.could_be_one_number(entry.dates, entry.school) { " " } else { "" }
    writer.write_row([entry.title, entry.dates, "{gap}{entry.school}", entry.note])
  }

  writer.take_text()
}
