import ./fixtures { quiet, season }

test "a steep law, an outburst and one slip are no break-up" {
  expect curve_before(season(F64(each(0..=8)), quiet(each(0, 3, 40)), is_receding: true)) is none
  expect curve_before(season(4.0, quiet(4) + [2.0, 1.5, 1.0, 0.5] + quiet(4), is_receding: true))
    is none
  expect curve_before(season(4.0, quiet(4) + [-2.0] + quiet(4), is_receding: true)) is none
}

test "the curve before a break-up has none of its nights, though the comet flares later" {
  later = each<List<F64>>([-1.0], [-0.3, -0.9, -1.5], [-2.0, -2.0, 0.0])
  law = curve_before(season(4.0, quiet(6) + later, is_receding: true))?.law
    else panic("it broke up")
  expect law.absolute.is_near(6.0, 0.001) and law.activity.is_near(4.0, 0.001)
}

test "a flare has risen though it's far below the curve, and a break-up that levels off hasn't" {
  nights = season(4.0, quiet(6) + [-1.0, -2.0, -3.0, -3.0, -3.0, -2.0], is_receding: true)
  before = curve_before(nights) else panic("it broke up")
  expect nights.map(it => has_risen(before, nights, it.date, it.point))
    == List.filled(11, false) + [true]
}
