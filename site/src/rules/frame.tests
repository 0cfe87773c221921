import ./fixtures { night }

fn frame(days: Int, magnitudes: [F64]) -> Frame {
  Frame.around(night(0).day_number(), night(days).day_number(), magnitudes)
}

test "brighter is higher, and later is further right" {
  chart = frame(40, [7.0, 8.0])
  expect (chart.y(7.0), chart.y(8.0), chart.x(night(10))) == (25.0, 75.0, 25.0)
  expect chart.magnitude_ticks() == [6.5, 7.0, 7.5, 8.0, 8.5]
}

test "a short chart is marked in days, and a long one in months" {
  expect frame(20, []).date_ticks() == [night(1), night(8), night(15)]
  expect frame(100, []).date_ticks() == [night(31), night(60), night(91)]
}

test "a chart of any length has a few dates" (days: u16) {
  expect 1 <= frame(Int(days) + 2, []).date_ticks().size <= 8
}
