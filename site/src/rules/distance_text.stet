// The table of distances as text, in the shapes that spreadsheets and ephemerides give it.
import time { Date }
import unicode
import ./distances { Au, Distance, Row, Table }

pub type Fault = bad_date | not_two_numbers | bad_distance
pub data BadLine { number: Int, fault: Fault }

const heading = "date        earth   sun"
const earth_words: [Str] = ["earth", "delta", "δ"]
const sun_words: [Str] = ["sun", "r"]

pub fn write(table: Table) -> Text {
  if table.rows.is_empty() { return "" }
  lines = table.rows.map(row => "{row.date}  {row.earth}  {row.sun}\n")
  "{heading}\n{lines.join("")}"
}

// Each line has a date and two distances. Earth's comes first, unless a heading says otherwise.
pub fn read(text: Str) -> Table {
  var rows = List<Row>(), is_sun_first = false
  for index, line in text.lines() {
    cells = cells_of(line)
    if cells.is_empty() or cells[0].starts_with("#") { continue }
    if rows.is_empty() and not line.bytes.any(byte => byte.is_digit()) {
      is_sun_first = names_sun_first(cells)
      continue
    }

    row = read_row(cells) catch fault { fail BadLine { number: index + 1, fault } }
    rows.push(
      if is_sun_first { Row { date: row.date, earth: row.sun, sun: row.earth } } else { row }
    )
  }

  Table.of(rows)
}

fn cells_of(line: Str) -> List<Text> {
  var spaced = unicode.lower(line)
  for mark in [",", ";", "\"", "\u{feff}", "\u{a0}", "\u{3000}"] {
    spaced = spaced.replace(mark, " ")
  }

  spaced.words().list().map(word => Text(word))
}

fn names_sun_first(cells: [Text]) -> Bool {
  names = cells.map(cell => Text(cell.cut('(').0))
  sun = names.find_where(name => sun_words.has(name)) else return false
  earth = names.find_where(name => earth_words.has(name)) else return false
  sun < earth
}

fn read_row(cells: [Text]) -> Row {
  // The date is one cell, or three as in "2027 01 08". A time of day may follow, and is ignored.
  date_cells = if cells[0].size == 4 { min(3, cells.size) } else { 1 }
  date = read_date(cells[..date_cells].join("-")) else fail Fault.bad_date
  [earth, sun] =
    cells[date_cells..].filter(cell => not cell.has(':')) else fail Fault.not_two_numbers
  Row {
    date,
    earth: read_distance(earth) else fail Fault.bad_distance,
    sun: read_distance(sun) else fail Fault.bad_distance,
  }
}

// The year has to come first, since 01/02/2027 could be either of two days.
fn read_date(text: Str) -> Date? {
  var dashed = Text(text)
  for (mark, plain) in [("/", "-"), ("年", "-"), ("月", "-"), ("日", "")] {
    dashed = dashed.replace(mark, plain)
  }

  [year, month, day] = dashed.split('-').list() else return none
  if year.size != 4 { return none }
  Date.of(try year.to_int(), try read_month(month), try day.to_int())
}

fn read_month(text: Str) -> Int? {
  if text.to_int() is some(number) { return number }
  1 + try time.month_names.find_where(name => name[..3].equals_no_case_ascii(text))
}

fn read_distance(text: Str) -> Distance? {
  Distance.of(try Au.from_float(try text.to_float(), :half_up))
}
