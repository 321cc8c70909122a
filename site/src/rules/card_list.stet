// Cards as lines of text, to paste from a spreadsheet or keep in a file.
import csv
import unicode
import ./card { Card }
import ./dates
import ./entry { Entry }

// One card's worth of a list. It runs on over `breaks` more lines if a quoted cell does.
pub data Line { number: Int, entry: Entry, breaks: Int = 0, has_ditto: Bool = false }

const headings: List<Text> = ["Title", "Dates", "School", "Note"]

// A tab is last, since it may only be there to line up the cells after another separator.
const separators: List<csv.Separator> = [';', ',', '\t']

// A quoted cell that has just a quotation mark in it.
const quoted_mark = `""""`

// Reads a title, dates, school and note from each line. The last two may be left off.
pub fn read(text: Str) -> List<Line> {
  plain = with_plain_breaks(text)
  separator = separator_of(plain)
  lines = read_with(plain, separator)
  if separator != ',' { return lines }

  written = as_written(plain, lines)
  List.filled_by(lines.size, i => Line { ..lines[i], entry: rejoined(lines[i].entry, written[i]) })
}

// Commas cut "30,000 BC" into a year and a school. This puts it together again, to be refused,
// unless a space or a quotation mark shows that she meant two cells.
fn rejoined(entry: Entry, written: Str) -> Entry {
  is_split = dates.could_be_one_number(entry.dates, entry.school)
    and written.contains("{entry.dates},{entry.school[..3]}")
  if is_split {
    Entry { ..entry, dates: "{entry.dates},{entry.school}", school: "" }
  } else {
    entry
  }
}

// The text of each of the `lines` that `read` gave. A quoted cell may run on over line breaks.
pub fn as_written(text: Str, lines: [Line]) -> List<Text> {
  plain = with_plain_breaks(text)
  all = plain.lines()
  starts = lines.map(line => line.number - 1) + [all.size]
  List.filled_by(lines.size, i => all[starts[i]..starts[i + 1]].join("\n"))
}

// A text box takes each of these for a line break, and so the lines' numbers do too.
fn with_plain_breaks(text: Str) -> Text { text.replace("\r\n", "\n").replace("\r", "\n") }

fn repaired(text: Str, separator: csv.Separator) -> Text {
  csv.repair(text, separator, leniency: csv.Leniency {
    quotes: :allow_stray,
    trim_around_quotes: true,
  })
}

// Whether this can be read by itself, with no quoted cell left open.
fn is_closed(row: Str, separator: csv.Separator) -> Bool {
  if not row.has('"') { return true }
  _ = csv.rows(repaired(row, separator), separator) catch _ { return false }
  true
}

// Whether a quotation mark opens the row's last cell, and nothing follows it.
fn ends_in_ditto(row: Str, separator: csv.Separator) -> Bool {
  (before, some(after)) = row.cut_last('"') else return false
  last_cell = before.cut_last(separator).1 else before
  unicode.trim(after).is_empty()
    and unicode.trim(last_cell).is_empty()
    and is_closed(before, separator)
}

// Makes each ditto a cell of its own, so that it can't take in the next line. It also gives the
// numbers of their lines.
fn with_dittos_closed(text: Str, separator: csv.Separator) -> (Text, Set<Int>) {
  var closed = "", dittos = Set<Int>(), is_open = false
  for i, line in text.lines() {
    // A line that carries on a quoted cell reads as it would if it opened that cell.
    row = if is_open { "\"{line}" } else { "{line}" }
    if line.cut_last('"') is (before, some(_)) and ends_in_ditto(row, separator) {
      dittos.add(i + 1)
      closed.add("{before}{quoted_mark}\n")
      is_open = false
    } else {
      closed.add("{line}\n")
      is_open = not is_closed(row, separator)
    }
  }

  (closed, dittos)
}

fn read_with(text: Str, separator: csv.Separator) -> List<Line> {
  (closed, dittos) = with_dittos_closed(text, separator)
  strict = repaired(closed, separator)
  var reader = csv.reader(strict, separator), lines = List<Line>()
  while reader.next() {
    cells = reader.row.map(cell => csv.unescape_formula(cell.trim()))
    breaks = reader.row.sum(cell => cell.bytes.count(byte => byte == '\n'))
    has_ditto = dittos.has(reader.line + breaks)

    // Headings are skipped without a word, so they mustn't take another line with them.
    is_heading = lines.is_empty() and cells.get(1)?.lower_ascii() == "dates"
    if (is_heading or cells.all(cell => cell.is_empty())) and breaks == 0 and not has_ditto {
      continue
    }

    entry = Entry {
      title: cells[0],
      dates: cells.get(1) else "",
      school: cells.get(2) else "",
      note: note_in(reader.row[min(3, cells.size)..], separator),
    }

    lines.push(Line { number: reader.line, entry, breaks, has_ditto })
  }

  lines
}

// A note may have the separator in it, and so run on over several cells.
fn note_in(cells: [Text], separator: csv.Separator) -> Text {
  first = cells.find_where(cell => not cell.is_blank()) else return ""
  last = cells.find_last_where(cell => not cell.is_blank()) else panic("one isn't blank")
  csv.unescape_formula(cells[first..=last].join("{Char(separator)}").trim())
}

// Titles and notes may have any of the separators, so this takes the one that gives the most lines
// a date. A tie goes to one that the first line has.
fn separator_of(text: Str) -> csv.Separator {
  if is_download(text) { return ',' }

  first = text.lines().first_where(line => line.bytes.any(byte => byte is '\t' | ';' | ',')) else ""
  separators.max_by(it => (dated_lines(text, it), first.bytes.has(it)))
    else panic("there are three")
}

// A download's notes may run over lines that would pass for a longer list with another separator.
fn is_download(text: Str) -> Bool {
  if not unicode.trim(text).starts_with("{headings.join(",")}\n") { return false }
  lines = read_with(text, ',') catch _ { return false }
  lines.all(line => is_dated(line.entry))
}

fn dated_lines(text: Str, separator: csv.Separator) -> Int {
  lines = read_with(text, separator) catch _ { return 0 }

  // A title that has a tab in it is several of a spreadsheet's cells.
  lines.count(line => not line.entry.title.has('\t') and is_dated(line.entry))
}

// "1500s", "1895–05" and "17,500 BC" are refused, but they still show where a line's dates are.
// After an earlier comma, "17,500" is likelier to be in the note of a line that commas separate.
fn is_dated(entry: Entry) -> Bool {
  _ = dates.read(entry.dates) catch refusal {
    return match refusal {
      :round_hundred | :backward_end => true
      :comma_in_year => not entry.title.has(',')
      :not_dates => false
    }
  }

  true
}

pub fn write(cards: [Card]) -> Text {
  var writer = csv.Writer.for_people(',')
  writer.write_row(headings)
  for card in cards {
    entry = Entry.of(card)

    // Without the space, "800,291 Gallery" would be refused when it's read back.
    gap = if dates.could_be_one_number(entry.dates, entry.school) { " " } else { "" }
    writer.write_row([entry.title, entry.dates, "{gap}{entry.school}", entry.note])
  }

  writer.take_text()
}
