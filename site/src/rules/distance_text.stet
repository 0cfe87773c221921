// The table of distances as text, in the shapes that spreadsheets and ephemerides give it.
import time { Date }
import unicode
import ./distances { Au, Distance, Row, Table }

pub type Fault = bad_date | not_two_numbers | bad_distance | unclear_heading
pub data BadLine { number: Int, fault: Fault }

const heading = "date        earth   sun"
const earth_words: [Str] = ["earth", "delta", "δ", "∆", "geocentric", "地心距離"]
const sun_words: [Str] = ["sun", "r", "heliocentric", "日心距離"]

type Order = earth_first | sun_first

// What a line that isn't a row is taken for. A `second_heading` may be that of another table, or
// only a remark, so it counts only if it names both distances.
type Role = heading | second_heading | remark_above_rows | remark_below_rows

// What such a line says of the distances' order, and the number of a line that says something.
type Saying = states(Order) | leaves_doubt
data Hint { number: Int, saying: Saying }

pub fn write(table: Table) -> Text {
  if table.rows.is_empty() { return "" }
  lines = table.rows.map(row => "{row.date}  {row.earth}  {row.sun}\n")
  "{heading}\n{lines.join("")}"
}

// Each line has a date and two distances. Earth's comes first, unless a heading says otherwise.
pub fn read(text: Str) -> Table {
  var rows = List<Row>(), hints = List<Hint>()

  // A Japanese keyboard types full-width digits, marks and spaces.
  plain = unicode.nfkc(text)
  for index, line in plain.lines() {
    cells = cells_of(line)
    if cells.is_empty() { continue }
    if role_of(line, cells[0].starts_with("#"), rows.is_empty()) is some(role) {
      hints.push(Hint { number: index + 1, saying: saying_of(line, role) else continue })
    } else {
      rows.push(read_row(cells) catch fault { fail BadLine { number: index + 1, fault } })
    }
  }

  if settled_order(hints) == :earth_first { return Table.of(rows) }
  Table.of(rows.map(row => Row { date: row.date, earth: row.sun, sun: row.earth }))
}

fn cells_of(line: Str) -> List<Text> {
  var spaced = unicode.lower(line)
  for mark in [",", ";", "\"", "\u{feff}"] { spaced = spaced.replace(mark, " ") }

  spaced.words().list().map(word => Text(word))
}

// The sign for an increment often stands for Δ, though it's no letter.
fn words_of(line: Str) -> List<Text> {
  parts = unicode.split_where(line, c => not unicode.is_letter(c) and c != '∆')
  parts.filter(part => not part.is_empty()).map(part => unicode.lower(part))
}

// A Japanese sentence has no spaces between its words.
fn sentence_words(line: Str) -> List<Text> {
  words_of(line.replace("地心距離", " 地心距離 ").replace("日心距離", " 日心距離 "))
}

// Returns none for a line that has to be a row.
fn role_of(line: Str, is_comment: Bool, is_above_rows: Bool) -> Role? {
  if is_comment { return role_of_comment(line, is_above_rows) }
  if is_above_rows and not line.chars.any(c => unicode.is_digit(c)) { :heading } else { none }
}

// A comment is known by how it begins. To be a heading, it has to open with the date's name, so
// "# 12:00 UT" isn't one. A second heading may have a number before its "date".
fn role_of_comment(line: Str, is_above_rows: Bool) -> Role {
  parts = unicode.split_where(line, c => not unicode.is_letter(c) and not unicode.is_digit(c))
  opening = unicode.lower(parts.first_where(part => not part.is_empty()) else "")
  if is_above_rows and (opening is "date" | "ut" or opening.starts_with("日付")) { return :heading }
  if sentence_words(line).first() == "date" { return :second_heading }
  if is_above_rows { :remark_above_rows } else { :remark_below_rows }
}

// Returns none for a line that's passed over, as a heading's underline is.
fn saying_of(line: Str, role: Role) -> Saying? {
  words = if role == :heading { words_of(line) } else { sentence_words(line) }
  match (role, order_named(words)) {
    (:heading | :second_heading, some(order)) => :states(order)
    (:heading, none) if not words.is_empty() => :leaves_doubt
    (:remark_above_rows, some(:sun_first)) => :leaves_doubt
    else => none
  }
}

// Returns none unless they name both distances.
fn order_named(words: [Text]) -> Order? {
  sun = try words.find_where(word => sun_words.has(word))
  earth = try words.find_where(word => earth_words.has(word))
  if sun < earth { :sun_first } else { :earth_first }
}

// Exchanged distances would look just as possible. So this fails if two lines state different
// orders, or if none states one and some line leaves a doubt.
fn settled_order(hints: [Hint]) -> Order {
  stated =
    hints.filter_map(it => if it.saying is :states(order) { some(order) } else { none }).first()
  unclear = hints.first_where(it => match it.saying {
    :states(order) => order != stated
    :leaves_doubt => stated is none
  })

  if unclear is some(hint) {
    fail BadLine { number: hint.number, fault: :unclear_heading }
  }

  stated else :earth_first
}

fn read_row(cells: [Text]) -> Row {
  // The date is one cell, or three as in "2027 01 08". A time of day may follow, and is ignored.
  date_cells = if cells[0].size == 4 { min(3, cells.size) } else { 1 }
  date = read_date(cells[..date_cells].join("-")) else fail Fault.bad_date
  [earth, sun] =
    cells[date_cells..].filter(cell => not cell.has(':')) else fail Fault.not_two_numbers
  Row {
    date,
    earth: read_distance(earth) else fail Fault.bad_distance,
    sun: read_distance(sun) else fail Fault.bad_distance,
  }
}

// The year has to come first, since 01/02/2027 could be either of two days.
fn read_date(text: Str) -> Date? {
  var dashed = Text(text)
  for (mark, plain) in [("/", "-"), ("年", "-"), ("月", "-"), ("日", "")] {
    dashed = dashed.replace(mark, plain)
  }

  [year, month, day] = dashed.split('-').list() else return none
  if year.size != 4 { return none }
  Date.of(try year.to_int(), try read_month(month), try day.to_int())
}

fn read_month(text: Str) -> Int? {
  if text.to_int() is some(number) { return number }
  1 + try time.month_names.find_where(name => name[..3].equals_no_case_ascii(text))
}

fn read_distance(text: Str) -> Distance? {
  Distance.of(try Au.from_float(try text.to_float(), :half_up))
}
