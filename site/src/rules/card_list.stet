// Cards as lines of text, to paste from a spreadsheet or keep in a file.
import csv
import ./card { Card }
import ./entry { Entry }

pub data Line { number: Int, entry: Entry }

const headings: List<Text> = ["Title", "Dates", "School", "Note"]

// Reads a title, dates, school and note from each line. The last two may be left off.
pub fn read(text: Str) -> List<Line> {
  separator = separator_of(text)
  repaired = csv.repair(text, separator, leniency: csv.Leniency {
    quotes: :allow_stray,
    trim_around_quotes: true,
  })

  var reader = csv.reader(repaired, separator), lines = List<Line>()
  while reader.next() {
    cells = reader.row.map(cell => csv.unescape_formula(cell.trim()))
    is_heading = lines.is_empty() and cells.get(1)?.lower_ascii() == "dates"
    if is_heading or cells.all(cell => cell.is_empty()) { continue }

    // A note may have the separator in it.
    note = cells[min(3, cells.size)..].filter(cell => cell != "").join("{Char(separator)} ")
    entry = Entry {
      title: cells[0],
      dates: cells.get(1) else "",
      school: cells.get(2) else "",
      note,
    }

    lines.push(Line { number: reader.line, entry })
  }

  lines
}

// Titles often have commas, so a comma only separates if the first line that has a
// separator has no other kind.
fn separator_of(text: Str) -> csv.Separator {
  first = text.lines().first_where(line => line.bytes.any(byte => byte is '\t' | ';' | ',')) else ""
  if first.has('\t') { '\t' } else if first.has(';') { ';' } else { ',' }
}

pub fn write(cards: [Card]) -> Text {
  var writer = csv.Writer.for_people(',')
  writer.write_row(headings)
  for card in cards {
    entry = Entry.of(card)
    writer.write_row([entry.title, entry.dates, entry.school, entry.note])
  }

  writer.take_text()
}
