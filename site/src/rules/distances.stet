// The table of the comet's distances, and what it says about any one night.
import json { Json }
import time { Date }

pub type Au = Decimal(4)

// A distance in astronomical units. It's never zero, so it always has a logarithm.
pub type Distance = Au where 0.0001 <= it <= 1000

pub data Row is Json { date: Date, earth: Distance, sun: Distance }

pub type Table { pub readonly rows: List<Row> = [] }
  claim every i in 1..@rows.size { @rows[i - 1].day() < @rows[i].day() }

pub Table is Json

pub data RepeatedDate { date: Date }

fn Row.day(self) -> Int { @date.day_number() }

pub fn Table.empty() -> Table { Table {} }

// The rows may come in any order.
pub fn Table.of(rows: [Row]) -> Table {
  claim if succeeds { is_permutation(result.rows, rows) }

  sorted = rows.sorted_by(row => row.day())
  for i in 1..sorted.size {
    if sorted[i - 1].day() == sorted[i].day() { fail RepeatedDate { date: sorted[i].date } }
  }

  Table { rows: sorted }
}

pub spec fn Table.covers(self, night: Date) -> Bool {
  not @rows.is_empty() and @rows[0].day() <= night.day_number() <= @rows[@rows.size - 1].day()
}

// Returns the distances on a night, along a straight line between the rows on each side of it.
pub fn Table.at(self, night: Date) -> Row? {
  spec day = night.day_number()

  // Nothing is guessed before the table starts or after it ends, and no night inside it is missed.
  claim (result is none)
    == (@rows.is_empty() or day < @rows[0].day() or day > @rows[@rows.size - 1].day())
  claim if result is some(found) { found.day() == day }
  claim every row in @rows { row.day() != day or result == row }
  claim every i in 1..@rows.size {
    if @rows[i - 1].day() < day < @rows[i].day() {
      result is some(found) and lies_between(found, @rows[i - 1], @rows[i])
    }
  }

  proof dates_only_rise(@rows)
  next = try @rows.find_where(row => row.day() >= night.day_number())
  after = @rows[next]
  if after.day() == night.day_number() { return after }
  if next == 0 { return none }

  before = @rows[next - 1]
  (elapsed, span) = (night.day_number() - before.day(), after.day() - before.day())
  Row {
    date: night,
    earth: blend(before.earth, after.earth, elapsed, span),
    sun: blend(before.sun, after.sun, elapsed, span),
  }
}

proof fn dates_only_rise(rows: [Row]) {
  require every i in 1..rows.size { rows[i - 1].day() < rows[i].day() }
  claim every later in 0..rows.size {
    every earlier in 0..later { rows[earlier].day() < rows[later].day() }
  }

  if rows.size > 0 { dates_only_rise(rows[..rows.size - 1]) }
}

spec fn lies_between(row: Row, a: Row, b: Row) -> Bool {
  min(a.earth, b.earth) <= row.earth <= max(a.earth, b.earth)
    and min(a.sun, b.sun) <= row.sun <= max(a.sun, b.sun)
}

fn blend(from: Distance, to: Distance, elapsed: Int, span: Int) -> Distance {
  require 0 < elapsed < span
  claim min(from, to) <= result <= max(from, to)

  Au.units((from.units * (span - elapsed) + to.units * elapsed) / span)
}

// Returns the date of the first row that's nearest the Sun. At either end of the table, the comet
// may well be nearer still beyond it.
pub fn Table.perihelion(self) -> Date? {
  claim every at in 0..@rows.size {
    not is_first_nearest(@rows, at)
      or result == if 0 < at < @rows.size - 1 { some(@rows[at].date) } else { none }
  }

  nearest = try @rows.map(row => row.sun).min()
  at = try @rows.find_where(row => row.sun == nearest)
  if 0 < at < @rows.size - 1 { @rows[at].date } else { none }
}

spec fn is_first_nearest(rows: [Row], at: Int) -> Bool {
  0 <= at < rows.size and every other, row in rows {
    rows[at].sun < row.sun or (rows[at].sun == row.sun and at <= other)
  }
}

// Returns the most days between one row and the next.
pub fn Table.longest_gap(self) -> Int {
  var longest = 0
  for i in 1..@rows.size { longest = max(longest, @rows[i].day() - @rows[i - 1].day()) }
  longest
}

// Earth is within 2% of 1 au from the Sun all year, so the two distances are two sides of a
// triangle whose third is known. A row that makes no such triangle has a mistake in it.
pub fn Row.is_possible(self) -> Bool { (@earth - @sun).abs() <= 1.02 and @earth + @sun >= 0.98 }

// Returns the angle in the sky between the comet and the Sun, in degrees, from that same triangle.
pub fn Row.elongation(self) -> F64? {
  if not @is_possible() { return none }
  (earth, sun, radius) = (F64(@earth), F64(@sun), earth_to_sun(@date))
  cosine = (radius * radius + earth * earth - sun * sun) / (2.0 * radius * earth)
  cosine.clamp(-1.0, 1.0).acos().to_degrees()
}

// This is the almanacs' short formula, in au. Taking it as 1 would misplace a nearby comet by tens
// of degrees.
fn earth_to_sun(date: Date) -> F64 {
  days = time.days_between(Date { year: 2000, month: 1, day: 1 }, date)
  anomaly = (357.529 + 0.98560028 * F64(days)).to_radians()
  1.00014 - 0.01671 * anomaly.cos() - 0.00014 * (2.0 * anomaly).cos()
}
