import ./distances { RepeatedDate }
import ./fixtures { night }

test "a row can be written in several ways" {
  text = each(
    "2020-01-08 1.25 2",
    "2020/1/8,1.25,2.0",
    "2020 01 08\t1.25\t2",
    "2020年1月8日　1.25　2",
    " 2020-Jan-08 00:00   1.24999871 2.00000312",
    "\u{feff}Date,Earth,Sun\r\n\"2020-01-08\",1.25,2\r\n",
    "# From the circular of 2019\n\nDate  r(au)  Δ(au)\n2020-01-08  2  1.25",
    "date; Sun; Earth\n2020-01-08; 2; 1.25",
  )
  expect read(text).rows == [Row { date: night(7), earth: 1.25, sun: 2 }]
}

test "a heading that puts the Sun first is followed, though it's underlined or has units" {
  heading = each(
    "date sun earth\n--------------",
    "Date r Delta\n(UT) (au) (au)",
    " Date__(UT)__HR:MN  r  delta\n*******\n$$SOE",
    "date,sun_au,earth_au",
    "# date r[au] delta[au]",
    "日付　日心距離　地心距離",
  )
  expect read("{heading}\n2020-01-08 2 1.25").rows == [Row { date: night(7), earth: 1.25, sun: 2 }]
}

test "a remark changes nothing, unless it puts the Sun first above rows that have no heading" {
  (remark, is_sun_first) = each(
    ("# r is from the Sun, and Δ from Earth", true),
    ("# 彗星の日心距離と地心距離", true),
    ("# As seen from Earth, not the Sun", false),
    ("# Utrecht, dated 2019", false),
    ("# 12:00 UT", false),
  )
  (own, at) = (each("", "-----", "date earth sun", "date sun earth"), each(0..=2))
  var lines: List<Text> = [own, "2020-01-08 1.25 2"]
  plain = read(lines.join("\n"))
  lines.insert(at, remark)
  if is_sun_first and at < 2 and not own.starts_with("date") {
    expect read(lines.join("\n")) fails BadLine { fault: :unclear_heading, .. }
  } else {
    expect read(lines.join("\n")) == plain
  }
}

// The last two are names that the reader can't be expected to know.
table Naming | earth: Str   | sun: Str       | is_known: Bool {
  plain      | "Earth"      | "Sun"          | true
  symbols    | "Δ(au)"      | "r(au)"        | true
  increment  | "∆[au]"      | "r[au]"        | true
  columns    | "earth_au"   | "sun_au"       | true
  centered   | "geocentric" | "heliocentric" | true
  japanese   | "地心距離"   | "日心距離"     | true
  german     | "Erde"       | "Sonne"        | false
  half_known | "distance"   | "r"            | false
}

// What an ephemeris may have around its heading. The last looks like a heading itself.
table Clutter | line: Str                       | may_mislead: Bool {
  blank       | ""                              | false
  underline   | "-----  -----"                  | false
  units       | "(UT) (au) (au)"                | false
  marker      | "$$SOE"                         | false
  title       | "Comet Hoshino"                 | false
  remark      | "# From the circular of 2019"   | false
  earth_note  | "# As seen from Earth, not Sun" | false
  sun_title   | "Distances from Sun and Earth"  | true
}

// What a heading may call its first column.
table Opening | word: Str    | is_date: Bool {
  english     | "date"       | true
  horizons    | "Date__(UT)" | true
  universal   | "UT"         | true
  japanese    | "日付"       | true
  julian      | "JD"         | false
}

test "the two distances are never exchanged, whatever is around their heading" (
  opening: Opening,
  naming: Naming,
  is_sun_first: Bool,
  is_comment: Bool,
  above: List<Clutter>,
  below: List<Clutter>,
) {
  (names, row) = if is_sun_first {
    ("{naming.sun} {naming.earth}", "2020-01-08 2 1.25")
  } else {
    ("{naming.earth} {naming.sun}", "2020-01-08 1.25 2")
  }

  // Nothing can tell a remark in unknown words from any other, or a title from a heading in them.
  is_remark = is_comment and not opening.is_date
  may_mislead = (above + below).any(it => it.may_mislead)
  if not naming.is_known and (is_remark or may_mislead) { return }

  // A title is a heading, and outranks a remark.
  if is_remark and may_mislead { return }

  own = "{if is_comment { "# " } else { "" }}{opening.word} {names}"
  lines = above.map(it => Text(it.line)) + [own] + below.map(it => Text(it.line)) + [Text(row)]
  table = read(lines.join("\n")) catch _ {
    expect not naming.is_known or may_mislead or is_remark
    return
  }

  expect table.rows == [Row { date: night(7), earth: 1.25, sun: 2 }]
}

test "a line that begins with the date is read the same with or without a # before it" (
  opening: Opening,
  naming: Naming,
  is_sun_first: Bool,
  above: List<Clutter>,
) {
  if not opening.is_date { return }
  names = if is_sun_first { "{naming.sun} {naming.earth}" } else { "{naming.earth} {naming.sun}" }
  [plain, marked] = ["", each("#", "# ", "## ", "＃　")].map(mark => {
    lines = above.map(it => Text(it.line)) + ["{mark}{opening.word} {names}", "2020-01-08 1.25 2"]
    table = read(lines.join("\n")) catch _ { return none }
    some(table)
  }) else panic("there are two")

  expect marked == plain
}

test "a line that can't be read is never skipped" {
  (line, fault) = each(
    ("2020-02-30 1 2", Fault.bad_date),
    ("01/02/2020 1 2", Fault.bad_date),
    ("20-01-02 1 2", Fault.bad_date),
    ("later", Fault.bad_date),
    ("2020", Fault.bad_date),
    ("2020-01-02 1", Fault.not_two_numbers),
    ("2020-01-02 1,5 2,5", Fault.not_two_numbers),
    ("2020-01-02 0 2", Fault.bad_distance),
    ("2020-01-02 1 -2", Fault.bad_distance),
    ("2020-01-02 1e99 2", Fault.bad_distance),
  )
  _ = read("2020-01-01 1 2\n\n{line}") catch BadLine(bad) {
    expect bad == BadLine { number: 3, fault }
    return
  }

  panic("it was read")
}

test "a row that's typed in full-width digits is read" {
  heading = each("", "date earth sun\n")
  expect read("{heading}２０２０年１月８日　１．２５　２").rows
    == [Row { date: night(7), earth: 1.25, sun: 2 }]
}

table Digits | zero: Int | is_readable: Bool {
  ascii      | 0x30      | true
  full_width | 0xff10    | true
  arabic     | 0x660     | false
  devanagari | 0x966     | false
}

fn Digits.spell(self, line: Str) -> Text {
  var spelled = ""
  for c in line.chars {
    spelled.push_char(if c.to_digit(10) is some(value) { Char(@zero + value) } else { c })
  }

  spelled
}

test "a table that's accepted has every row, whatever digits each was typed in" (
  has_heading: Bool,
  typed: List<Digits>,
) {
  rows = List.filled_by(typed.size, i => Row { date: night(i), earth: 1.25, sun: 2 })
  lines = List.filled_by(typed.size, i => typed[i].spell("{night(i)} 1.25 2"))
  table = read("{if has_heading { heading } else { "" }}\n{lines.join("\n")}") catch _ {
    expect typed.any(digits => not digits.is_readable)
    return
  }

  expect table.rows == rows
}

expect read("2020-01-01 1 2\n2020/1/1 1 2") fails RepeatedDate { .. }
expect read("Jan 8 2020 1 2") fails BadLine { number: 1, fault: :bad_date }

test "a table reads back as it was written" (rows: List<Row>) {
  table = Table.of(rows) catch _ { return }
  expect read(write(table)) == table
}

test "no text makes the reader panic" (text: Text) {
  _ = read(text) catch _ { return }
}

test "a comment is a heading by its very first word, and a second one by the first that has letters" {
  row = "2020-01-08 2 1.25"
  for text in ["# 1. date r delta\n{row}", "{row}\n# date r delta", "{row}\n# 2. date r delta"] {
    expect read(text).rows == [Row { date: night(7), earth: 1.25, sun: 2 }]
  }

  for text in ["# 1. date Sonne Erde\n{row}", "{row}\n# date Sonne Erde", "{row}\n# UT r delta"] {
    expect read(text) == read(row)
  }

  expect read("date delta r\n{row}\n# date r delta") fails BadLine {
    number: 3,
    fault: :unclear_heading,
  }
}
