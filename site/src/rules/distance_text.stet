// The table of distances as text, in the shapes that spreadsheets and ephemerides give it.
import time { Date }
import unicode
import ./distances { Au, Distance, Row, Table }

pub type Fault = bad_date | not_two_numbers | bad_distance | unclear_heading
pub data BadLine { number: Int, fault: Fault }

const heading = "date        earth   sun"
const earth_words: [Str] = ["earth", "delta", "δ", "∆", "geocentric", "地心距離"]
const sun_words: [Str] = ["sun", "r", "heliocentric", "日心距離"]

// A comment, or a line above the rows. Either may say which distance comes first. A comment is a
// remark, unless it's above the rows and begins as a heading does.
data Heading { number: Int, words: List<Text>, is_remark: Bool, is_above: Bool }

pub fn write(table: Table) -> Text {
  if table.rows.is_empty() { return "" }
  lines = table.rows.map(row => "{row.date}  {row.earth}  {row.sun}\n")
  "{heading}\n{lines.join("")}"
}

// Each line has a date and two distances. Earth's comes first, unless a heading says otherwise.
pub fn read(text: Str) -> Table {
  var rows = List<Row>(), headings = List<Heading>()

  // A Japanese keyboard types full-width digits, marks and spaces.
  plain = unicode.nfkc(text)
  for index, line in plain.lines() {
    cells = cells_of(line)
    if cells.is_empty() { continue }
    is_comment = cells[0].starts_with("#")
    is_above = rows.is_empty()
    if is_comment or (is_above and not line.chars.any(c => unicode.is_digit(c))) {
      is_remark = is_comment and not (is_above and begins_as_heading(line))
      words = if is_remark { words_of(with_names_apart(line)) } else { words_of(line) }
      headings.push(Heading { number: index + 1, words, is_remark, is_above })
    } else {
      rows.push(read_row(cells) catch fault { fail BadLine { number: index + 1, fault } })
    }
  }

  if not is_sun_first(headings) { return Table.of(rows) }
  Table.of(rows.map(row => Row { date: row.date, earth: row.sun, sun: row.earth }))
}

fn cells_of(line: Str) -> List<Text> {
  var spaced = unicode.lower(line)
  for mark in [",", ";", "\"", "\u{feff}"] { spaced = spaced.replace(mark, " ") }

  spaced.words().list().map(word => Text(word))
}

// The sign for an increment often stands for Δ, though it's no letter.
fn words_of(line: Str) -> List<Text> {
  parts = unicode.split_where(line, c => not unicode.is_letter(c) and c != '∆')
  parts.filter(part => not part.is_empty()).map(part => unicode.lower(part))
}

fn begins_as_heading(line: Str) -> Bool {
  parts = unicode.split_where(line, c => not unicode.is_letter(c) and not unicode.is_digit(c))
  first = unicode.lower(parts.first_where(part => not part.is_empty()) else return false)
  first is "date" | "ut" or first.starts_with("日付")
}

// A Japanese sentence has no spaces between its words.
fn with_names_apart(line: Str) -> Text {
  line.replace("地心距離", " 地心距離 ").replace("日心距離", " 日心距離 ")
}

// Exchanged distances would look just as possible. So this fails if two headings disagree, or if it
// understands none and a line above the rows leaves a doubt.
fn is_sun_first(headings: [Heading]) -> Bool {
  order = headings.filter_map(it => it.puts_sun_first()).first()
  unclear = if order is some(stated) {
    headings.first_where(it => it.puts_sun_first() == (not stated))?.number
  } else {
    headings.first_where(it => it.leaves_doubt())?.number
  }

  if unclear is some(number) { fail BadLine { number, fault: :unclear_heading } }

  order else false
}

fn Heading.leaves_doubt(self) -> Bool {
  if @is_remark { @is_above and @names_sun_first() == true } else { not @words.is_empty() }
}

// A remark sets no order, unless its first word is "date", as when a second table follows the
// first.
fn Heading.puts_sun_first(self) -> Bool? {
  if @is_remark and @words.first() != "date" { none } else { @names_sun_first() }
}

// Returns none unless it names both distances.
fn Heading.names_sun_first(self) -> Bool? {
  sun = try @words.find_where(word => sun_words.has(word))
  earth = try @words.find_where(word => earth_words.has(word))
  sun < earth
}

fn read_row(cells: [Text]) -> Row {
  // The date is one cell, or three as in "2027 01 08". A time of day may follow, and is ignored.
  date_cells = if cells[0].size == 4 { min(3, cells.size) } else { 1 }
  date = read_date(cells[..date_cells].join("-")) else fail Fault.bad_date
  [earth, sun] =
    cells[date_cells..].filter(cell => not cell.has(':')) else fail Fault.not_two_numbers
  Row {
    date,
    earth: read_distance(earth) else fail Fault.bad_distance,
    sun: read_distance(sun) else fail Fault.bad_distance,
  }
}

// The year has to come first, since 01/02/2027 could be either of two days.
fn read_date(text: Str) -> Date? {
  var dashed = Text(text)
  for (mark, plain) in [("/", "-"), ("年", "-"), ("月", "-"), ("日", "")] {
    dashed = dashed.replace(mark, plain)
  }

  [year, month, day] = dashed.split('-').list() else return none
  if year.size != 4 { return none }
  Date.of(try year.to_int(), try read_month(month), try day.to_int())
}

fn read_month(text: Str) -> Int? {
  if text.to_int() is some(number) { return number }
  1 + try time.month_names.find_where(name => name[..3].equals_no_case_ascii(text))
}

fn read_distance(text: Str) -> Distance? {
  Distance.of(try Au.from_float(try text.to_float(), :half_up))
}
