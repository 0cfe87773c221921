import ./fixtures { night }

test "from 15:00 to the next 15:00, the latest night that has come is the same one" {
  hours = each(15..39)
  now = LocalTime { date: night(hours / 24), hour: hours % 24 }
  expect now.tonight() == night(0)
  expect now.has_reached(night(-1)) and now.has_reached(night(0)) and not now.has_reached(night(1))
}
