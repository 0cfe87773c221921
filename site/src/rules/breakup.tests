import ./analysis { Analysis, Standing }
import ./diary { Instrument }
import ./fixtures { Desk, night, quiet, season }
import ./readings
import ./watches { Watch }

test "a steep law, an outburst and one slip are no break-up" {
  expect curve_before(season(F64(each(0..=8)), quiet(each(0, 3, 40)), is_receding: true)) is none
  expect curve_before(season(4.0, quiet(4) + [2.0, 1.5, 1.0, 0.5] + quiet(4), is_receding: true))
    is none
  expect curve_before(season(4.0, quiet(4) + [-2.0] + quiet(4), is_receding: true)) is none
}

test "the curve before a break-up has none of its nights, though the comet flares later" {
  later = each<List<F64>>([-1.0], [-0.3, -0.9, -1.5], [-2.0, -2.0, 0.0])
  law = curve_before(season(4.0, quiet(6) + later, is_receding: true))?.law
    else panic("it broke up")
  expect law.absolute.is_near(6.0, 0.001) and law.activity.is_near(4.0, 0.001)
}

test "a flare has risen though it's far below the curve, and a break-up that levels off hasn't" {
  nights = season(4.0, quiet(6) + [-1.0, -2.0, -3.0, -3.0, -3.0, -2.0], is_receding: true)
  before = curve_before(nights) else panic("it broke up")
  expect nights.map(it => has_risen(before, nights, it.date, it.point))
    == List.filled(11, false) + [true]
}

test "however a comet breaks up, at least three nights are on its curve" {
  set_time_limit(120s)
  var watch = Watch.at_random(each(0..300), each(0.0, 0.15))
  for desk in watch.break_up() {
    analysis = Analysis.of(desk.diary)
    standings = readings.measurements(desk.diary).map(it => analysis.standing(it))
    expect standings.count(it => it == Standing.ordinary) >= 3
  }
}

test "a comet that keeps to its curve and then breaks up has no outburst, confirmed or not" {
  set_time_limit(120s)
  var watch = Watch.at_random(each(0..600), each(0.0, 0.05))
  for desk in watch.break_up() { expect Analysis.of(desk.diary).episodes() == [] }
}

test "a break-up makes no outburst of a night on the curve that was set aside" {
  set_time_limit(120s)
  var watch = Watch.at_random(each(0..300), 0.0)
  other = watch.desk.diary.add_instrument(Instrument { name: "Other", reach: 12 })
  is_hazy = each(true, false)
  if not is_hazy { watch.instrument = other }
  watch.judge_and_wait(0.0, sky: if is_hazy { :hazy } else { :clear })
  watch.instrument = none
  for desk in watch.break_up() { expect Analysis.of(desk.diary).episodes() == [] }
}

test "a big outburst stays confirmed, however the comet breaks up after it" {
  set_time_limit(120s)
  var watch = Watch.at_random(each(0..300), each(0.0, 0.05))
  start = watch.day
  for i, excess in [3.5, 3.2, 2.0, 1.0] {
    watch.day = start + 3 * i
    watch.judge_and_wait(excess)
  }

  was_confirmed = is_confirmed_on(watch.desk, start)
  for desk in watch.break_up() { expect is_confirmed_on(desk, start) or not was_confirmed }
}

fn is_confirmed_on(desk: Desk, day: Int) -> Bool {
  Analysis.of(desk.diary).episodes().any(it => it.is_confirmed() and it.first().date == night(day))
}
