import ./fixtures { night }

fn row(number: Int, earth: Distance, sun: Distance) -> Row {
  Row { date: night(number), earth, sun }
}

test "a night between two rows gets its share of each" {
  table = Table.of([row(10, 2, 1.5), row(0, 1, 2), row(30, 3, 2.5)])
  expect table.at(night(2)) == row(2, 1.2, 1.9)
  expect table.at(night(10)) == row(10, 2, 1.5)
  expect table.at(night(25)) == row(25, 2.75, 2.25)
}

test "nothing is guessed outside the table" {
  table = Table.of([row(0, 1, 2), row(10, 2, 1.5)])
  expect table.at(night(-1)) is none
  expect table.at(night(11)) is none
  expect Table.empty().at(night(0)) is none
}

test "a date can't have two rows" {
  expect Table.of([row(3, 1, 2), row(0, 1, 1), row(3, 1, 1)]) fails RepeatedDate { .. }
}

test "the two distances give the angle from the Sun" {
  // Night 94 is 4 April, when Earth is 1 au from the Sun.
  expect row(94, 1, 1).elongation()?.round() == 60.0
  expect row(94, 0.75, 1.25).elongation()?.round() == 90.0
  expect row(0, 1, 2).elongation()?.round() == 180.0
  expect row(0, 2, 1).elongation()?.round() == 0.0
  expect row(0, 1, 3).elongation() is none
  expect row(0, 0.3, 0.3).elongation() is none
}

test "a comet that's near Earth has its true angle from the Sun, in January and in July" {
  // Earth is 0.9833 au from the Sun on 4 January, and 1.0167 au on 4 July.
  expect row(3, 0.1, 0.9066).elongation()?.round() == 38.0
  expect row(185, 0.05, 0.9685).elongation()?.round() == 15.0
}

// Earth's distance from the Sun on some days of 2020, which is much the same in any year.
table Season | number: Int | radius: F64 {
  january    | 4           | 0.9833
  february   | 31          | 0.9853
  april      | 94          | 1.0002
  may        | 121         | 1.0076
  july       | 185         | 1.0167
  september  | 244         | 1.0092
  november   | 305         | 0.9925
}

type Angle = Int where 15 <= it <= 165
type Range = Au where 0.05 <= it <= 10
type Leaps = Int where -5 <= it <= 10

test "a comet that's put at any angle from the Sun is found there, at any time of year" (
  season: Season,
  leaps: Leaps,
  angle: Angle,
  range: Range,
) {
  // Earth is at the origin, and the Sun is along the first axis.
  (x, y) = (F64(range) * F64(angle).to_radians().cos(), F64(range) * F64(angle).to_radians().sin())
  sun = Au.from_float((x - season.radius).hypot(y), :half_up) else panic("it's finite")
  found = row(season.number + 1461 * leaps, range, sun).elongation() else panic("it's possible")
  expect found.is_near(F64(angle), 1.5)
}

test "perihelion is the first row that's nearest the Sun, unless that's at an end of the table" {
  (suns, at) = each<(List<Distance>, Int?)>(
    ([3, 2, 1, 2], 2),
    ([3, 1, 1, 2], 1),
    ([3, 1, 2, 1], 1),
    ([1, 1, 2], none),
    ([3, 2, 1], none),
    ([1], none),
    ([], none),
  )
  rows = List.filled_by(suns.size, i => Row { date: night(i), earth: 1, sun: suns[i] })
  expect Table.of(rows).perihelion() == at.map(night)
}
