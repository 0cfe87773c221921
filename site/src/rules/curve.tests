import ./fixtures { night }

// Forty nights of a comet with H = 6, on its way from 2.5 au to 1 au from the Sun.
fn approach(activity: F64) -> List<Point> {
  List.filled_by(40, i => {
    term = 1.0 - F64(i) / 39.0
    Point { sun_term: term, level: 6.0 + activity * term, weight: 1.0 }
  })
}

fn law_of(points: [Point]) -> Law { fit(points)?.law else panic("there's no curve") }

test "the law adds five logs of one distance and 2.5 n logs of the other" {
  law = Law { absolute: 6.0, activity: 3.0 }
  expect law.magnitude(Row { date: night(0), earth: 1, sun: 1 }) == 6.0
  expect law.magnitude(Row { date: night(0), earth: 10, sun: 1 }).is_near(11.0, 0.001)
  expect law.magnitude(Row { date: night(0), earth: 1, sun: 10 }).is_near(13.5, 0.001)
}

test "the fit finds a comet's law" {
  activity = each(1.0, 2.7, 4.0, 9.3)
  law = law_of(approach(activity))
  expect law.absolute.is_near(6.0, 0.01) and law.activity.is_near(activity, 0.01)
}

test "an outburst doesn't bend the curve, wherever it comes" {
  start = each(0, 7, 14, 21, 28)
  var points = approach(3.0)
  for i in start..start + 12 { points[i].level -= 2.0 - 0.1 * F64(i - start) }
  law = law_of(points)
  expect law.absolute.is_near(6.0, 0.01) and law.activity.is_near(3.0, 0.01)
}

test "the quiet level wins even when an outburst has more nights" {
  levels = List.filled(5, 8.0) + List.filled(7, 6.0)
  expect law_of(levels.map(level => Point { sun_term: 0.0, level, weight: 1.0 })).absolute == 8.0
}

test "with no range of distance, n is only assumed" {
  curve =
    fit(List.filled(9, Point { sun_term: 0.5, level: 8.0, weight: 1.0 })) else panic("no curve")
  expect curve.law.activity.is_near(4.0, 0.001) and not curve.is_activity_measured()
  expect fit(approach(3.0))?.is_activity_measured() == true
}

test "a night under a poor sky counts for less" {
  points = [(8.0, 1.0), (8.0, 1.0), (8.3, 0.5), (8.3, 0.5)]
  law = law_of(points.map(((level, weight)) => Point { sun_term: 0.0, level, weight }))
  expect law.absolute.is_near(8.1, 0.001)
}

test "a scattered diary needs a larger departure to be unusual" {
  var points = approach(4.0)
  expect fit(points)?.threshold() == 0.5
  for i in 0..points.size { points[i].level += [0.3, 0.0, -0.3, 0.0][i % 4] }
  threshold = fit(points)?.threshold() else panic("no curve")

  // Twenty nights are 0.3 off, and the fit leaves 38 degrees of freedom.
  expect threshold.is_near(3.0 * (20.0 * 0.09 / 38.0).sqrt(), 0.01)
}

test "a few scattered nights need a larger jump still, but a few that agree don't" {
  // Four nights that are each this far off have a scatter of 1.414 times as much.
  (error, threshold) = each((0.05, 0.5), (0.08, 0.764), (0.15, 0.9), (0.22, 0.933))
  points = [error, -error, error, -error].map(it => Point { sun_term: 0.0, level: it, weight: 1.0 })
  expect fit(points)?.jump_threshold().is_near(threshold, 0.001) == true
}

test "two nights make no curve" { expect fit(approach(4.0)[..2]) is none }

test "any three nights make a finite curve" (nights: [(i8, i8); 3]) {
  law = law_of(nights.map(((x, y)) => Point {
    sun_term: F64(x) / 16.0,
    level: F64(y) / 4.0,
    weight: 0.5,
  }))

  expect law.absolute.is_finite() and law.activity.is_finite()
}

test "n is low just when it shows as low, even where its rounding is nearly a tie" {
  activity = each(-0.05, 0.0, 1.95.nextafter(0.0), 1.95, 1.95.nextafter(2.0), 10.0)
  var curve = fit(approach(3.0)) else panic("there's no curve")
  curve.law.activity = activity
  expect curve.is_activity_low() == (activity.to_fixed(1)[..2] is "0." | "1.")
}

test "no curve rests on one or two nights while three others agree" (
  halves: u8,
  errors: [i8; 3],
  others: List<i8>,
) {
  // Three nights are within 0.4 of a law, and the rest are anywhere within 8 magnitudes of it.
  var points = approach(F64(halves % 25) / 2.0)[..min(40, 3 + others.size)].list()
  for i, edit point in points {
    point.level += if i < 3 { F64(errors[i]) / 320.0 } else { F64(others[i - 3]) / 16.0 }
  }

  fitted = fit(points) else panic("there's no curve")
  is_on = points.map(point => fitted.law.excess(point).abs() <= fitted.threshold())
  expect is_on.count(it => it) >= 3 or is_on[..3].has(true)
}
