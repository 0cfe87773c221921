import ./analysis { Analysis, Standing }
import ./breaks { Activity, HeldActivity }
import ./diary { Diary, Instrument, Sky }
import ./fixtures {
  Desk, day_of, every_fifth_night, long_outburst, new_level, night, night_of, receding_magnitude,
  six_quiet_nights, slow_fader,
}
import ./forecast { Forecast }
import ./readings
import ./warnings { Warnings }

// Each stretch's good nights, and its H and n as they're shown.
fn laws(desk: Desk) -> List<Text> {
  Analysis.of(desk.diary).stretches.map(stretch => {
    law = stretch.curve?.law else return "{stretch.good_nights} nights"
    "{stretch.good_nights} nights, H {law.absolute.to_fixed(1)}, n {law.activity.to_fixed(1)}"
  })
}

// Each episode's dates and verdict.
fn listed(desk: Desk) -> List<Text> {
  Analysis.of(desk.diary).stretches.flat_map(stretch => {
    stretch.episodes.map(it => "{it.first().date} {it.last().date} {stretch.verdict(it).name}")
  })
}

fn visible_until(desk: Desk) -> Text? {
  "{(try Forecast.of(desk.diary, Analysis.of(desk.diary))?.last_window()).1.last}"
}

fn broken_after_quiet(magnitudes: [F64], date: Str) -> Desk {
  every_fifth_night(six_quiet_nights + magnitudes).with_break(date)
}

test "a break at perihelion gives a slow fading its own law, in place of an outburst" {
  expect listed(slow_fader()) == ["2025-05-31 2025-07-30 confirmed"]
  expect visible_until(slow_fader()) is none

  desk = slow_fader().with_break("2025-05-01")
  expect laws(desk) == ["12 nights, H 5.4, n 6.1", "10 nights, H 6.4, n 2.5"]
  expect listed(desk) == [] and visible_until(desk) == "2025-10-31"

  magnitudes = forecast.row_magnitudes(desk.diary, Analysis.of(desk.diary))
  expect magnitudes[0]?.is_near(11.5, 0.05) == true and magnitudes[1]?.to_fixed(2) == "7.52"
}

test "a break withdraws a step, and the new stretch can have an outburst of its own" {
  expect listed(every_fifth_night(six_quiet_nights + new_level)).size == 1
  desk = broken_after_quiet(new_level, "2025-01-31")
  expect laws(desk) == ["6 nights, H 6.1, n 3.9", "6 nights, H 5.4, n 3.4"]
  expect listed(desk) == [] and visible_until(desk) == "2025-10-24"

  flared = broken_after_quiet(new_level + [6.3, 6.3], "2025-01-31")
  analysis = Analysis.of(flared.diary)
  expect listed(flared) == ["2025-03-02 2025-03-07 confirmed"]
  expect F64(analysis.episodes()[0].peak().excess).to_fixed(1) == "2.0"
  expect analysis.latest().outburst_in_progress()?.date == night_of("2025-03-07")
  expect analysis.stretches[0] == Analysis.of(desk.diary).stretches[0]
}

test "there's no forecast until the last stretch has three good nights" {
  var desk = broken_after_quiet([8.9, 8.8], "2025-01-31")
  desk.log(day_of("2025-02-07"), :missed(desk.a))
  desk.judge(day_of("2025-02-08"), 8.8, sky: :hazy)
  expect laws(desk) == ["6 nights, H 6.1, n 3.9", "2 nights"]

  analysis = Analysis.of(desk.diary)
  expect Forecast.of(desk.diary, analysis) is none
  expect readings.measurements(desk.diary).map(it => analysis.excess(it) is none)
    == List.filled(6, false) + List.filled(3, true)
  expect forecast.row_magnitudes(desk.diary, analysis).map(it => it is none) == [false, true, true]

  desk.judge(day_of("2025-02-10"), 8.7)
  expect laws(desk)[1] == "3 nights, H 5.1, n 3.9" and visible_until(desk) == "2025-10-12"
}

test "an outburst stays before a break, but no night after it confirms one" {
  bright: List<F64> = [6.9, 6.9, 6.8, 6.7, 6.6]
  desk = broken_after_quiet(bright, "2025-02-10")
  analysis = Analysis.of(desk.diary)
  expect listed(desk) == ["2025-01-31 2025-02-05 confirmed"]
  expect analysis.latest().outburst_in_progress() is none and laws(desk)[1].contains("H 3.3")
  expect readings.measurements(desk.diary)[5..9].map(it => analysis.standing(it))
    == [Standing.ordinary, :outburst, :outburst, :ordinary]

  expect listed(broken_after_quiet(bright, "2025-02-05")) == ["2025-01-31 2025-01-31 unconfirmed"]
}

test "an offset is shared by the stretches, but has no pair across a break" {
  var desk = every_fifth_night(six_quiet_nights)
  second = desk.diary.add_instrument(Instrument { name: "Second", reach: 12 })
  for (date, magnitude) in [("2025-01-01", 10.9), ("2025-01-06", 10.8), ("2025-01-28", 10.4)] {
    desk.judge(day_of(date), magnitude, instrument: second)
  }

  expect Analysis.of(desk.with_break("2025-01-29").diary).offsets[second] is :learned(amount, 3)
    and amount.to_fixed(2) == "0.40"

  parted = Analysis.of(desk.with_break("2025-01-27").diary)
  expect parted.offsets[second] == :unknown(2)
  expect readings.measurements(desk.diary)[6..].all(it => parted.standing(it) == :unmatched)
}

test "an outburst before a break keeps its instrument as the reference" {
  var desk = broken_after_quiet([6.9, 6.9], "2025-02-10")
  eye = desk.diary.add_instrument(Instrument { name: "Eye", reach: 7 })
  desk.judge_from("2025-02-10", 5, List.filled(12, 6.8), instrument: eye)
  expect listed(desk) == ["2025-01-31 2025-02-05 confirmed"]
}

test "a break before the first night changes no curve, outburst or date" {
  desk = slow_fader().with_break("2025-05-01")
  earlier = desk.with_break("2024-12-01")
  expect laws(earlier) == ["0 nights"] + laws(desk)
  expect Forecast.of(earlier.diary, Analysis.of(earlier.diary))
    == Forecast.of(desk.diary, Analysis.of(desk.diary))
  expect listed(slow_fader().with_break("2024-12-01")) == listed(slow_fader())
}

test "with n held, only H is fitted" {
  desk = every_fifth_night(six_quiet_nights)
  expect laws(desk.with_held(3)) == ["6 nights, H 6.7, n 3.0"]

  // On the 14th it's at its reach to within 0.00001, so the table's rounding decides that night.
  expect visible_until(desk.with_held(3)) is some("2025-09-13" | "2025-09-14")
  expect laws(desk.with_held(1.5)) == ["6 nights, H 7.8, n 1.5"]
  expect visible_until(desk.with_held(1.5)) == "2025-10-22"
}

test "a held n still takes three good nights, but takes the Sun out of fewer" {
  desk = every_fifth_night(six_quiet_nights[..2]).with_held(3)
  expect laws(desk) == ["2 nights"] and visible_until(desk) is none

  // On the first night both distances are 2 au, which makes 5 log 2 + 7.5 log 2, or 3.76.
  expect workings(desk.diary)[0].2?.is_near(10.5 - 3.76, 0.005) == true
}

test "at any held n, H is the quiet nights' mean, however long an outburst lasts" {
  held = Activity.units(10 * each(0..=12))
  quiet = every_fifth_night(six_quiet_nights).with_held(held)
  fitted = Analysis.of(quiet.diary).latest().curve else panic("no curve")
  levels = List.filled_by(6, i => {
    (earth, sun) = (2.0 - 0.8 * F64(i) / 24.0, 2.0 - 0.7 * F64(i) / 24.0)
    six_quiet_nights[i] - 5.0 * earth.log10() - 2.5 * F64(held) * sun.log10()
  })

  expect fitted.law.absolute.is_near(levels.sum() / 6.0, 0.001)

  flared = every_fifth_night(six_quiet_nights + long_outburst[..each(2, 8)]).with_held(held)
  analysis = Analysis.of(flared.diary)
  expect analysis.latest().curve == fitted
  expect analysis.episodes().map(it => (it.first().date, it.is_confirmed()))
    == [(night_of("2025-01-31"), true)]
}

test "with n held, a forecast's doubt doesn't grow with the distance from the Sun" {
  desk = every_fifth_night(six_quiet_nights).with_held(4)
  fitted = Analysis.of(desk.diary).latest().curve else panic("no curve")
  expect desk.diary.distances.rows.all(row => fitted.margin(row).is_near(0.2 / 6.0.sqrt(), 0.001))
}

type Few = Int where 0 <= it <= 5

// What's logged on some night: how many days after the last, and now and then a break.
data Step { days: Few, error: i8, is_bright: Bool, sky: Sky, break_in: Few, held: HeldActivity? }

fn Step.log(self, edit desk: Desk, number: Int) {
  excess = F64(@error) / 400.0 + (if @is_bright { 1.5 } else { 0.0 })
  desk.judge(number, receding_magnitude(number) - excess, sky: @sky)
}

test "each stretch gives just what a diary of its nights alone would" (steps: List<Step>) {
  var whole = Desk.receding(), parts: List<Desk> = [Desk.receding()], number = 0
  for step in steps {
    number += step.days
    if step.days > 0 and step.break_in == 5 {
      whole.diary.breaks.add(night(number), "")
      parts.push(Desk.receding())
      whole.diary.breaks.hold(night(number), step.held)
      parts[parts.size - 1].diary.breaks.hold(none, step.held)
    }

    step.log(edit whole, number)
    step.log(edit parts[parts.size - 1], number)
  }

  analysis = Analysis.of(whole.diary)
  alone = parts.map(part => Analysis.of(part.diary))
  expect analysis.stretches.map(it => (it.good_nights, it.curve, it.nights, it.episodes))
    == alone.map(it => it.latest()).map(it => (it.good_nights, it.curve, it.nights, it.episodes))
  expect workings(whole.diary) == parts.flat_map(part => workings(part.diary))

  (last, last_alone) = (parts[parts.size - 1].diary, alone[parts.size - 1])
  ahead = Forecast.of(whole.diary, analysis)
  expect ahead == Forecast.of(last, last_alone)
  expect Warnings.of(whole.diary, analysis, ahead) == Warnings.of(last, last_alone, ahead)
}

// How each estimate counts, its height, and its magnitude with both distances out.
fn workings(diary: Diary) -> List<(Standing, F64?, F64?)> {
  analysis = Analysis.of(diary)
  readings.measurements(diary).map(it => {
    (
      analysis.standing(it),
      analysis.excess(it),
      analysis.reduce(it.entry, it.magnitude, :without_sun),
    )
  })
}
