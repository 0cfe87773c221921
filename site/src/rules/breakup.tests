import ./fixtures

// Every fifth night of a receding comet with H = 6, each this far above its true curve.
fn season(activity: F64, excesses: [F64]) -> List<GoodNight> {
  List.filled_by(excesses.size, i => {
    sun_term = 0.3 + 0.04 * F64(i)
    level = 6.0 + activity * sun_term - excesses[i]
    GoodNight { date: fixtures.night(5 * i), point: Point { sun_term, level, weight: 1.0 } }
  })
}

fn quiet(nights: Int) -> List<F64> { List.filled(nights, 0.0) }

test "a steep law, an outburst and one slip are no break-up" {
  expect curve_before(season(F64(each(0..=8)), quiet(each(0, 3, 40)))) is none
  expect curve_before(season(4.0, quiet(4) + [2.0, 1.5, 1.0, 0.5] + quiet(4))) is none
  expect curve_before(season(4.0, quiet(4) + [-2.0] + quiet(4))) is none
}

test "the curve before a break-up has none of its nights, though the comet flares later" {
  later = each<List<F64>>([-1.0], [-0.3, -0.9, -1.5], [-2.0, -2.0, 0.0])
  law = curve_before(season(4.0, quiet(6) + later))?.law else panic("it broke up")
  expect law.absolute.is_near(6.0, 0.001) and law.activity.is_near(4.0, 0.001)
}

test "a flare has risen though it's far below the curve, and a break-up that levels off hasn't" {
  nights = season(4.0, quiet(6) + [-1.0, -2.0, -3.0, -3.0, -3.0, -2.0])
  before = curve_before(nights) else panic("it broke up")
  expect nights.map(it => has_risen(before, nights, it.date, it.point))
    == List.filled(11, false) + [true]
}
