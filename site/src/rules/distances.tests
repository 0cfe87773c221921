import ./fixtures { night }

fn row(number: Int, earth: Distance, sun: Distance) -> Row {
  Row { date: night(number), earth, sun }
}

test "a night between two rows gets its share of each" {
  table = Table.of([row(10, 2, 1.5), row(0, 1, 2), row(30, 3, 2.5)])
  expect table.at(night(2)) == row(2, 1.2, 1.9)
  expect table.at(night(10)) == row(10, 2, 1.5)
  expect table.at(night(25)) == row(25, 2.75, 2.25)
}

test "nothing is guessed outside the table" {
  table = Table.of([row(0, 1, 2), row(10, 2, 1.5)])
  expect table.at(night(-1)) is none
  expect table.at(night(11)) is none
  expect Table.empty().at(night(0)) is none
}

test "a date can't have two rows" {
  expect Table.of([row(3, 1, 2), row(0, 1, 1), row(3, 1, 1)]) fails RepeatedDate { .. }
}

test "the two distances give the angle from the Sun" {
  expect row(0, 1, 1).elongation()?.round() == 60.0
  expect row(0, 0.75, 1.25).elongation()?.round() == 90.0
  expect row(0, 1, 2).elongation()?.round() == 180.0
  expect row(0, 2, 1).elongation()?.round() == 0.0
  expect row(0, 1, 3).elongation() is none
  expect row(0, 0.3, 0.3).elongation() is none
}

test "a comet that's near Earth has its true angle from the Sun, in January and in July" {
  // Earth is 0.9833 au from the Sun on 4 January, and 1.0167 au on 4 July.
  expect row(3, 0.1, 0.9066).elongation()?.round() == 38.0
  expect row(185, 0.05, 0.9685).elongation()?.round() == 15.0
}
