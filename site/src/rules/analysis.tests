import random
import time { Date }
import ./diary { Instrument, Sky }
import ./fixtures {
  Desk, Reflector, after_short_outburst, day_of, every_fifth_night, followed, long_outburst, night,
  night_of, receding_magnitude, six_quiet_nights,
}
import ./forecast { Forecast }
import ./ut { UtTime }
import ./watches { Watch }

fn quiet_season() -> Desk {
  followed(80, 4, reflector: Reflector { step: 8, fainter_by: 0.6 })
}

fn confirmed(desk: Desk) -> List<List<Date>> {
  found = Analysis.of(desk.diary).latest().episodes.filter(episode => episode.is_confirmed())
  found.map(episode => episode.nights.map(it => it.date))
}

test "a quiet comet gives up its law and its offset, and has no outburst" {
  desk = quiet_season()
  analysis = Analysis.of(desk.diary)
  law = analysis.latest().curve?.law else panic("no curve")
  expect law.absolute.is_near(7.0, 0.01) and law.activity.is_near(3.0, 0.02)
  expect analysis.offset(desk.reflector()).is_near(0.6, 0.005)
  expect analysis.latest().episodes.is_empty()
  for measurement in readings.measurements(desk.diary) {
    expect analysis.excess(measurement)?.abs().is_near(0.0, 0.015) == true
  }
}

test "choosing another reference moves the whole curve to its scale" {
  var desk = quiet_season()
  desk.diary.reference = desk.reflector()
  analysis = Analysis.of(desk.diary)
  expect analysis.latest().curve?.law.absolute.is_near(7.6, 0.01) == true
  expect analysis.offset(desk.binoculars).is_near(-0.6, 0.005)
}

test "an outburst is found though the comet looks fainter than it once did" {
  var desk = quiet_season()
  desk.judge(73, receding_magnitude(73) - 0.8)
  desk.judge(74, receding_magnitude(74) - 0.8 + 0.6, instrument: desk.reflector())
  expect confirmed(desk) == [[night(73), night(74)]]
}

test "a sudden pass close to Earth isn't an outburst" {
  var desk = Desk()
  rows = [(0, 1.0), (10, 1.0), (11, 0.1), (12, 0.1)]
  desk.diary.distances = Table.of(rows.map(((number, earth)) => Row {
    date: night(number),
    earth: distances.Au.from_float(earth, :half_up) else panic("finite"),
    sun: 1,
  }))

  for number in 0..=12 {
    desk.judge(number, if number > 10 { 4.0 } else { 9.0 })
  }

  expect Analysis.of(desk.diary).latest().episodes.is_empty()
}

test "a new instrument can't confirm an outburst before its offset is known" {
  var desk = quiet_season()
  eye = desk.diary.add_instrument(Instrument { name: "Eye", reach: 6 })
  for number in 84..90 {
    desk.judge(number, receding_magnitude(number) - 1.0, instrument: eye)
  }

  expect confirmed(desk).is_empty()
  expect Analysis.of(desk.diary).latest().episodes.size == 1
}

test "no estimates of a single night make a confirmed outburst" (
  when: u8,
  estimates: List<(i8, Bool, Sky)>,
) {
  var desk = quiet_season()
  number = Int(when) % 100
  for (error, is_reflector, sky) in estimates {
    instrument = if is_reflector { desk.reflector() } else { desk.binoculars }
    desk.judge(
      number,
      receding_magnitude(number) + F64(error) / 20.0,
      instrument: instrument,
      sky: sky,
    )
  }

  expect confirmed(desk).is_empty()
}

test "a noisy season has an outburst only if the comet did" {
  var rng = random.new(each(0..25)), desk = Desk.receding()
  size = each(0.0, 1.5)
  reflector = desk.diary.add_instrument(Instrument { name: "Reflector", reach: 12 })
  for number in 0..120 by 2 {
    outburst = if number < 60 { 0.0 } else { size * (F64(60 - number) / 8.0).exp() }
    judged = receding_magnitude(number) - outburst + 0.15 * rng.normal()
    if rng.chance(0.5) {
      desk.judge(number, judged)
    } else {
      desk.judge(number, judged + 0.5, instrument: reflector)
    }
  }

  expect confirmed(desk).map(nights => nights[0]) == if size > 0.0 { [night(60)] } else { [] }
}

test "missed nights change nothing in the analysis" (missed: List<u8>) {
  var desk = quiet_season()
  before = Analysis.of(desk.diary)
  for number in missed { desk.log(number, :missed(desk.a)) }
  expect Analysis.of(desk.diary) == before
}

test "a bright night stays open until a quiet one or a long gap follows it" {
  (later, is_open) = each<(Int?, Bool)>((none, true), (some(82), false), (some(95), false))
  var desk = quiet_season()
  desk.judge(81, receding_magnitude(81) - 1.0)
  if later is some(number) { desk.judge(number, receding_magnitude(number)) }
  analysis = Analysis.of(desk.diary)
  expect analysis.latest().episodes.map(episode => analysis.latest().is_open(episode)) == [is_open]
}

test "a hazy night after a long gap doesn't show that an outburst has ended" {
  var desk = quiet_season()
  for number in [81, 82] { desk.judge(number, receding_magnitude(number) - 1.0) }
  desk.judge(99, receding_magnitude(99), sky: :hazy)
  analysis = Analysis.of(desk.diary)
  expect analysis.latest().episodes.map(episode => analysis.latest().is_open(episode)) == [true]
}

test "an empty diary has nothing to say" {
  analysis = Analysis.of(Diary("New"))
  expect (analysis.distances, analysis.offsets) == (Table.empty(), Map())
  expect analysis.latest().curve is none
  expect analysis.latest().nights.is_empty() and analysis.latest().episodes.is_empty()
}

test "hazy estimates move neither the curve, an offset nor a night that has better ones" {
  var desk = quiet_season()
  before = Analysis.of(desk.diary)
  for number in 0..=80 by 2 {
    desk.judge(number, receding_magnitude(number) + 0.3, instrument: desk.reflector(), sky: :hazy)
  }

  after = Analysis.of(desk.diary)
  expect (after.latest().curve, after.offsets) == (before.latest().curve, before.offsets)
  expect after.latest().nights.filter(it => it.is_good) == before.latest().nights
}

test "the fading between two paired nights isn't taken for an offset" {
  var desk = Desk.receding()
  reflector = desk.diary.add_instrument(Instrument { name: "Reflector", reach: 12 })
  for number in [0, 10, 20] {
    desk.judge(number, receding_magnitude(number))
    desk.judge(number + 3, receding_magnitude(number + 3) + 0.6, instrument: reflector)
  }

  // Assuming an n of 4, when it's 3, leaves an error of 2.5 log(1.13 / 1.10), which is 0.03.
  expect Analysis.of(desk.diary).offset(reflector).is_near(0.57, 0.01)
}

test "an outburst outlasts the quiet nights before it, and shapes neither curve nor forecast" {
  smaller: List<F64> = [7.9, 7.9, 7.9, 7.9, 7.8, 7.8, 7.8, 7.8, 7.7, 7.7, 7.7, 7.7]
  (bright, last, height) = each((long_outburst, "2025-04-06", 3.0), (smaller, "2025-03-27", 2.0))
  diary = every_fifth_night(six_quiet_nights + bright).diary
  analysis = Analysis.of(diary)

  [outburst] = analysis.latest().episodes else panic("there's one outburst")
  expect outburst.is_confirmed() and analysis.latest().is_open(outburst)
  expect (outburst.first().date, outburst.last().date) == (night_of("2025-01-31"), night_of(last))
  expect F64(outburst.peak().excess).is_near(height, 0.05)
  expect readings.measurements(diary).map(it => analysis.standing(it))
    == List.filled(6, Standing.ordinary) + List.filled(bright.size, Standing.outburst)

  law = analysis.latest().curve?.law else panic("no curve")
  expect law.absolute.is_near(6.0, 0.2) and law.activity.is_near(4.0, 0.3)
  expect analysis.latest().curve
    == Analysis.of(every_fifth_night(six_quiet_nights).diary).latest().curve
  (_, window) = Forecast.of(diary, analysis)?.last_window() else panic("no forecast")
  expect time.days_between(window.last, night_of("2025-08-30")).abs() <= 5
}

test "entering a long outburst last night first changes nothing" {
  magnitudes = six_quiet_nights + long_outburst
  var desk = Desk.approaching()
  for i, magnitude in reverse magnitudes { desk.judge(day_of("2025-01-01") + 5 * i, magnitude) }
  expect Analysis.of(desk.diary) == Analysis.of(every_fifth_night(magnitudes).diary)
}

test "an outburst that's followed to its end keeps its first night, and all its bright ones" {
  var magnitudes = six_quiet_nights + long_outburst
  for magnitude in [
    6.5, 6.5, 6.4, 6.4, 6.3, 6.7, 7.0, 7.4, 7.7, 8.0, 8.4, 8.7, 9.0, 9.3, 9.5, 9.8, 10.1, 10.3,
    10.5, 10.6, 10.8, 10.9, 11.1, 11.2,
  ] {
    magnitudes.push(magnitude)
    expect confirmed(every_fifth_night(magnitudes)).map(it => it[0]) == [night_of("2025-01-31")]
  }

  analysis = Analysis.of(every_fifth_night(magnitudes).diary)
  [outburst] = analysis.latest().episodes else panic("there's one outburst")
  expect not analysis.latest().is_open(outburst)
  expect outburst.nights.count(it => it.date <= night_of("2025-05-11")) == 21
}

test "one bright night after six quiet ones is unconfirmed" {
  analysis = Analysis.of(every_fifth_night(six_quiet_nights + [6.9, 9.8, 9.7, 9.6]).diary)
  expect analysis.latest().episodes.map(it => (it.first().date, it.is_confirmed()))
    == [(night_of("2025-01-31"), false)]
}

test "a lone bright night months after an outburst is no part of it" {
  // On 31 May, 7.5 is higher above the curve than 10 February was, and 8.3 is lower.
  diary = after_short_outburst([each(7.5, 8.3), 9.2, 9.4, 9.6]).diary
  analysis = Analysis.of(diary)
  expect analysis.latest().episodes
      .map(it => ("{it.first().date}", "{it.last().date}", it.is_confirmed()))
    == [("2025-01-31", "2025-02-10", true), ("2025-05-31", "2025-05-31", false)]
  expect readings.measurements(diary)[6..].map(it => analysis.standing(it))
    == [:outburst, :outburst, :outburst, :unconfirmed, :ordinary, :ordinary, :ordinary]
}

test "a slow drift is no outburst, and has a forecast" {
  drift: List<F64> = [9.8, 9.6, 9.4, 9.3, 9.1, 8.9, 8.7, 8.5, 8.3, 8.1, 7.9, 7.7]
  diary = every_fifth_night(six_quiet_nights + drift).diary
  analysis = Analysis.of(diary)
  expect analysis.latest().episodes.is_empty() and Forecast.of(diary, analysis) is not none
}

type Fading = steady | slowing | late

// The share of its height that an outburst still has, at a share of its whole length.
fn Fading.left(self, elapsed: F64) -> F64 {
  match self {
    :steady => max(0.0, 1.0 - elapsed)
    :slowing => (-4.0 * elapsed).exp()
    :late => max(0.0, 1.0 - elapsed.powi(4))
  }
}

type Few = Int where 0 <= it <= 9

test "no nights of its fading take an outburst away, split it or move the curve" (
  is_approaching: Bool,
  more_quiet_nights: Few,
  height: Few,
  length: Few,
  fading: Fading,
  changes_instrument: Bool,
  seed: u8,
) {
  set_time_limit(120s)
  follow_fading(is_approaching, more_quiet_nights, height, length, fading, changes_instrument, seed)
}

test "an outburst stays whole when the first night back on the curve moves n" {
  follow_fading(true, 3, 2, 3, :steady, false, 189)
}

fn follow_fading(
  is_approaching: Bool,
  more_quiet_nights: Few,
  height: Few,
  length: Few,
  fading: Fading,
  changes_instrument: Bool,
  seed: u8,
) {
  var watch = Watch(is_approaching, seed: seed)
  watch.log_quiet(3 + more_quiet_nights, 3)
  (start, quiet_curve) = (watch.day, Analysis.of(watch.desk.diary).latest().curve)

  var bright = List<Date>()
  for logged in 1..=30 {
    elapsed = F64(watch.day - start) / F64(60 + 30 * length)
    excess = (1.0 + 0.5 * F64(height)) * fading.left(elapsed)
    if excess < 0.05 or watch.day - start > 150 { break }
    watch.judge(excess)
    if excess > 0.6 { bright.push(night(watch.day)) }

    // Once it's confirmed, the Moon or the weather may close the diary for a fortnight.
    watch.day += if logged > 1 and watch.rng.chance(0.1) { 14 } else { watch.rng.between(1, 6) }
    if logged == 1 { continue }
    if logged == 2 and changes_instrument {
      watch.instrument = watch.desk.diary.add_instrument(Instrument { name: "Eye", reach: 6 })
    }

    analysis = Analysis.of(watch.desk.diary)
    expect analysis.latest().episodes.map(it => (it.first().date, it.is_confirmed()))
      == [(night(start), true)]

    // Once a night is back on the curve it's fitted, and the new n may move the outburst's end.
    listed = analysis.latest().episodes[0].nights.map(it => it.date)
    expect listed == analysis.latest().nights.filter(it => it.excess >= 0.5).map(it => it.date)
    if analysis.latest().curve == quiet_curve { expect listed.starts_with(bright) }
    if excess > 0.2 { expect analysis.latest().curve == quiet_curve }
  }
}

test "a big outburst that's judged with the usual scatter stays one outburst as it fades" {
  set_time_limit(120s)
  var watch = Watch(each(true, false), noise: 0.15, seed: each(0..10))
  watch.log_quiet(6, 4)
  start = watch.day
  for logged in 1..=40 {
    watch.judge(2.5 * Fading.slowing.left(F64(logged) / 60.0))
    watch.day += 4
    if logged % 4 == 2 {
      expect confirmed(watch.desk).map(it => it[0]) == [night(start)]
    }
  }
}

// Each limit is what the same 4,000 seasons gave when the fit saw every night of an outburst.
test "quiet seasons with scattered estimates seldom have a false outburst" {
  set_time_limit(300s)
  (noise, limit) = each((0.15, 0), (0.2, 5), (0.3, 37), (0.4, 128))
  var fooled = 0
  for nights in [8, 15, 25, 40] {
    for seed in 0..1000 {
      var watch = Watch(seed % 2 == 0, noise: noise, seed: seed)
      watch.log_quiet(nights, 5)
      if not confirmed(watch.desk).is_empty() { fooled += 1 }
    }
  }

  expect fooled <= limit
}

test "an outburst stays when its fading is followed in an instrument that isn't matched yet" {
  var desk = every_fifth_night(six_quiet_nights + long_outburst[..2])
  before = Analysis.of(desk.diary)
  eye = desk.diary.add_instrument(Instrument { name: "Eye", reach: 7 })
  for i, magnitude in long_outburst[2..] {
    desk.judge(day_of("2025-02-10") + 5 * i, magnitude, instrument: eye)
    expect confirmed(desk).map(it => it[0]) == [night_of("2025-01-31")]
    expect Analysis.of(desk.diary).latest().curve == before.latest().curve
  }
}

test "an unmatched instrument still becomes the reference if it's chosen, or there's no outburst" {
  (has_outburst, is_chosen) = each((true, true), (false, false))
  var desk =
    every_fifth_night(six_quiet_nights + if has_outburst { [6.9, 6.9] } else { [9.9, 9.8] })
  eye = desk.diary.add_instrument(Instrument { name: "Eye", reach: 7 })
  for i in 0..12 {
    // Without the outburst, the eye only reads a magnitude brighter than the binoculars would.
    quiet = 8.7 - 0.14 * F64(i)
    desk.judge(
      day_of("2025-02-10") + 5 * i,
      if has_outburst { 6.8 } else { quiet },
      instrument: eye,
    )
  }

  if is_chosen { desk.diary.reference = eye }
  expect Analysis.of(desk.diary).offsets[eye] == :reference
}

test "no estimates of one night, long after an outburst, lengthen it or make another" (
  days_later: u8,
  estimates: List<(i8, Sky)>,
  quiet_nights: Few,
) {
  var watch = Watch(true)
  (watch.desk, watch.day) = (after_short_outburst([]), day_of("2025-03-13") + Int(days_later))
  before = confirmed(watch.desk)
  for (excess, sky) in estimates { watch.judge(F64(excess) / 25.0, sky: sky) }
  watch.day += 5
  watch.log_quiet(quiet_nights, 5)

  // A distant night is evidence about n, so it may put the outburst's faintest night on the curve.
  expect before.map(it => it.size) == [3]
  expect confirmed(watch.desk) == before or confirmed(watch.desk) == [before[0][..2]]
}

test "one faint night after a long gap doesn't make an outburst of the quiet nights after it" {
  // The comet is nearer the Sun than it was on the first of these nights, and further on the other.
  var watch = Watch(true)
  (watch.desk, watch.day) = (after_short_outburst([]), day_of(each("2025-04-14", "2025-10-07")))
  watch.judge(-1.3)
  watch.day += 5
  watch.log_quiet(3, 5)
  expect confirmed(watch.desk) == confirmed(after_short_outburst([]))
  expect Analysis.of(watch.desk.diary).latest().activity().is_near(4.0, 0.1)
}

test "an estimate in moonlight or twilight counts half beside a clear one on its night" {
  var desk = quiet_season()
  desk.judge(81, receding_magnitude(81) - 1.0)
  desk.judge(81, receding_magnitude(81) - 2.5, sky: each(Sky.moonlit, :twilight))
  expect F64(Analysis.of(desk.diary).latest().episodes[0].peak().excess).is_near(1.5, 0.015)
}

test "an outburst that's followed in a smaller instrument isn't taken for that one's offset" {
  // The two instruments read alike, and the smaller is used while the comet is 0.5 above its curve.
  var desk = Desk.receding()
  small = desk.diary.add_instrument(Instrument { name: "Small", reach: 8 })
  for number in 0..=80 {
    excess = if number < 40 { 0.0 } else { 3.0 * (F64(40 - number) / 12.0).exp() }
    instrument = if excess > 0.5 { small } else { desk.binoculars }
    desk.judge(number, receding_magnitude(number) - excess, instrument: instrument)
  }

  expect Analysis.of(desk.diary).offset(small).is_near(0.0, 0.1)

  // One more comparison is enough to match them.
  desk.judge(80, receding_magnitude(80) - 0.11, instrument: small)
  analysis = Analysis.of(desk.diary)
  expect analysis.offsets[small].is_known() and analysis.offset(small).is_near(0.0, 0.1)
  [outburst] = analysis.latest().episodes else panic("there's one outburst")
  expect outburst.is_confirmed() and outburst.first().date == night(40)
  expect F64(outburst.peak().excess).is_near(3.0, 0.1)
}

test "an outburst that's seen only in an unmatched instrument doesn't become the curve" {
  var desk = Desk.receding()
  small = desk.diary.add_instrument(Instrument { name: "Small", reach: 8 })
  for number in 0..30 by 5 { desk.judge(number, receding_magnitude(number)) }
  for number in 30..=54 by 4 {
    excess = 3.0 * (F64(30 - number) / 30.0).exp()
    desk.judge(number, receding_magnitude(number) - excess, instrument: small)
  }

  analysis = Analysis.of(desk.diary)
  expect analysis.latest().curve?.law.absolute.is_near(7.0, 0.1) == true
  expect analysis.latest().activity().is_near(3.0, 0.2)
  expect analysis.latest().episodes.map(it => (it.first().date, it.last().date, it.is_confirmed()))
    == [(night(30), night(54), false)]
}

test "a big outburst never shapes the curve, on whichever night another instrument takes over" (
  is_approaching: Bool,
  more_quiet_nights: Few,
  height: Few,
  fading: Fading,
  nights_before_change: Few,
  seed: u8,
) {
  set_time_limit(120s)
  var watch = Watch(is_approaching, seed: seed)
  watch.log_quiet(3 + more_quiet_nights, 3)
  (start, quiet_curve) = (watch.day, Analysis.of(watch.desk.diary).latest().curve)
  eye = watch.desk.diary.add_instrument(Instrument { name: "Eye", reach: 6 })
  for logged in 0..20 {
    if logged == nights_before_change % 3 { watch.instrument = eye }
    watch.judge((2.0 + 0.4 * F64(height)) * fading.left(F64(watch.day - start) / 240.0))
    watch.day += watch.rng.between(1, 5)
  }

  analysis = Analysis.of(watch.desk.diary)
  expect analysis.latest().curve == quiet_curve
  expect analysis.latest().episodes.map(it => it.first().date) == [night(start)]
}

type HourOfThree = Int where 0 <= it < 72

// An estimate that's dated 30 or 31 January, and may be timed at any hour of three days, since
// another clock may have dated it.
data Timed { is_second_date: Bool, hour: HourOfThree?, is_bright: Bool, is_hazy: Bool }

fn Timed.ut(self) -> UtTime? {
  hour = try @hour
  UtTime { date: night(day_of("2025-01-30") + hour / 24), hour: hour % 24, minute: 0 }
}

test "two dates confirm an outburst just if good, bright estimates of theirs are 12 hours apart" (
  drawn: List<Timed>,
) {
  estimates = drawn[..min(6, drawn.size)]
  var desk = every_fifth_night(six_quiet_nights)
  for it in estimates {
    desk.judge(
      day_of(if it.is_second_date { "2025-01-31" } else { "2025-01-30" }),
      if it.is_bright { 5.0 } else { 9.9 },
      sky: if it.is_hazy { :hazy } else { :clear },
      ut: it.ut(),
    )
  }

  bright = estimates.filter(it => it.is_bright and not it.is_hazy)
  is_seen_twice = bright.any(a => bright.any(b => {
    a.is_second_date != b.is_second_date
      and (a.hour is not some(x) or b.hour is not some(y) or (x - y).abs() >= 12)
  }))

  expect confirmed(desk).size == if is_seen_twice { 1 } else { 0 }
}
