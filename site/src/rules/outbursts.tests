import time
import ./fixtures
import ./grading { MeasuredNight, graded }
import ./nights { Estimate }

fn good(number: Int, excess: Hundredths) -> MeasuredNight {
  MeasuredNight {
    date: fixtures.night(number),
    excess,
    is_good: true,
    estimates: [Estimate { excess }],
  }
}

fn hazy(number: Int, excess: Hundredths) -> MeasuredNight {
  MeasuredNight { ..good(number, excess), is_good: false, estimates: [] }
}

// Returns each episode's size and whether it's confirmed, when the nights follow three quiet ones.
fn verdicts(later: [MeasuredNight]) -> List<(Int, Bool)> {
  nights = graded([good(-3, 0.0), good(-2, 0.0), good(-1, 0.0)] + later, 0.5)
  episodes(nights).map(episode => (Int(episode.nights.size), episode.is_confirmed()))
}

expect verdicts([]) == []
expect verdicts([good(0, 0.49), good(1, 0.49)]) == []
expect verdicts([good(0, -3.0), good(1, -3.0)]) == []
expect verdicts([good(0, 9.0)]) == [(1, false)]
expect verdicts([good(0, 0.5), good(1, 0.5)]) == [(2, true)]

test "a quiet night or a long gap parts two bright ones" {
  expect verdicts([good(0, 2.0), good(1, 0.0), good(2, 2.0)]) == [(1, false), (1, false)]
  expect verdicts([good(0, 2.0), good(10, 2.0)]) == [(2, true)]
  expect verdicts([good(0, 2.0), good(11, 2.0)]) == [(1, false), (1, false)]
}

test "a hazy night neither confirms an outburst nor ends one" {
  expect verdicts([good(0, 2.0), hazy(1, 2.0)]) == [(2, false)]
  expect verdicts([good(0, 2.0), hazy(1, 0.0), good(2, 2.0)]) == [(2, true)]
  expect verdicts([good(0, 2.0), hazy(8, 2.0), good(16, 2.0)]) == [(3, false)]
}

test "a dip in an outburst's tail doesn't start a second one, unless the comet had settled" {
  outburst = [good(0, 2.0), good(1, 1.0)]
  again = [good(3, 0.6), good(4, 0.6)]
  expect verdicts(outburst + [good(2, 0.3)] + again) == [(4, true)]
  expect verdicts(outburst + [good(2, 0.2)] + again) == [(2, true), (2, true)]
  expect verdicts([good(0, 2.0), good(1, 0.3), good(2, 2.0)]) == [(1, false), (1, false)]
}

test "a confirmed outburst goes on across a gap, unless the comet has risen afresh" {
  outburst = [good(0, 2.0), good(1, 1.0)]
  expect verdicts(outburst + [good(30, 0.8)]) == [(3, true)]
  expect verdicts(outburst + [hazy(2, 0.5), good(30, 1.99), good(31, 1.9)]) == [(5, true)]
  expect verdicts(outburst + [good(300, 1.99), good(310, 1.9)]) == [(4, true)]
  expect verdicts(outburst + [good(30, 2.0)]) == [(2, true), (1, false)]
  expect verdicts(outburst + [good(30, 2.0), good(31, 1.9)]) == [(2, true), (2, true)]
}

test "a night on its own only joins an outburst within 30 days, and if it's hardly any higher" {
  outburst = [good(0, 2.0), good(1, 1.0)]
  expect verdicts(outburst + [good(31, 1.2)]) == [(3, true)]
  expect verdicts(outburst + [hazy(2, 0.5), good(31, 1.2)]) == [(4, true)]
  for lone in [good(32, 0.8), good(12, 1.21), hazy(32, 0.8), hazy(12, 1.21)] {
    expect verdicts(outburst + [lone]) == [(2, true), (1, false)]
  }

  expect verdicts(outburst + [hazy(2, 0.5), good(30, 1.99)]) == [(3, true), (1, false)]
}

test "a hazy night doesn't bring a lone one into an outburst" {
  outburst = [good(0, 2.0), good(1, 1.0)]
  expect verdicts(outburst + [good(100, 0.8), hazy(101, 0.8)]) == [(2, true), (2, false)]
  expect verdicts(outburst + [hazy(20, 0.6), good(21, 1.5)]) == [(3, true), (1, false)]
  expect verdicts(outburst + [good(20, 1.5), hazy(40, 0.6)]) == [(2, true), (1, false), (1, false)]
}

test "a bright night in haze doesn't take a fading one back out of its outburst" {
  expect verdicts([good(0, 2.0), good(1, 1.0), good(31, 0.6), hazy(32, 2.0)])
    == [(3, true), (1, false)]
}

test "after a long gap, it takes a confirming pair to carry an outburst on" {
  sparse = [good(0, 2.0), good(1, 1.0), good(100, 0.9), good(120, 0.8)]
  expect verdicts(sparse) == [(2, true), (1, false), (1, false)]
  expect verdicts(sparse + [good(125, 0.7), good(150, 0.6)]) == [(6, true)]
}

test "one high estimate doesn't end an outburst that's followed once a fortnight" {
  fortnightly = [good(0, 2.0), good(1, 1.0), good(15, 1.4), good(29, 1.7)]
  expect verdicts(fortnightly) == [(2, true), (1, false), (1, false)]
  expect verdicts(fortnightly + [good(43, 0.9)]) == [(5, true)]
}

test "a lone night that a quiet one follows isn't a bridge to the next outburst" {
  outburst = List.filled_by(8, i => good(i, 0.7))
  for lone in [good(100, 0.7), good(20, 1.2)] {
    day = time.days_between(fixtures.night(0), lone.date)
    expect verdicts(outburst + [lone, good(day + 1, 0.2), good(day + 2, 0.6), good(day + 3, 0.6)])
      == [(8, true), (1, false), (2, true)]
  }
}

test "a tail that hovers at the threshold is part of the outburst as far as its last pair" {
  tail = List.filled_by(8, i => good(i, 0.7)) + [good(8, 0.2), good(9, 0.6), good(10, 0.2)]
  expect verdicts(tail) == [(8, true), (1, false)]
  expect verdicts(tail + [good(11, 0.6), good(12, 0.6)]) == [(11, true)]
}

test "a long outburst goes on across two quiet nights, but not three or a fresh rise" {
  outburst = List.filled_by(8, i => good(i, 0.7)) + [good(8, 0.0), good(9, 0.2)]
  expect verdicts(outburst + [good(11, 0.69), good(12, 0.7)]) == [(10, true)]
  expect verdicts(outburst + [good(11, 0.7), good(12, 0.7)]) == [(8, true), (2, true)]
  expect verdicts(outburst + [good(10, 0.2), good(11, 0.69), good(12, 0.7)])
    == [(8, true), (2, true)]
}

test "one bright night after an outburst has ended isn't taken for part of it" {
  outburst = List.filled_by(8, i => good(i, 0.7))
  expect verdicts(outburst + [good(8, 0.0), good(9, 0.8)]) == [(8, true), (1, false)]
  expect verdicts(outburst + [good(8, 0.2), good(100, 0.6)]) == [(8, true), (1, false)]
}

test "an outburst lasts while it's above the curve, unless the comet had drifted that far" {
  (level, size) = each<(Hundredths, Int)>((0.2, 3), (0.5, 2))
  before = List.filled_by(10, i => good(i, min(level, Hundredths.units(10 * i))))
  expect verdicts(before + [good(10, 2.0), good(11, 2.0), good(12, 0.5)]) == [(size, true)]
}

test "a slow drift above the curve isn't an outburst, but a jump from it is" {
  drift = List.filled_by(30, i => good(i, Hundredths.units(5 * i)))
  expect verdicts(drift) == []
  expect verdicts(drift + [good(30, 2.5), good(31, 2.5)]) == [(2, true)]
}

test "coming back from a faint spell isn't an outburst" {
  expect verdicts(List.filled_by(6, i => good(i, -1.0)) + [good(6, 0.0), good(7, 0.0)]) == []
}

test "the first nights have nothing to rise from" {
  expect episodes(graded([good(0, 2.0), good(1, 2.0), good(2, 0.0)], 0.5)).is_empty()
}

fn timed(number: Int, excess: Hundredths, ut: Str) -> MeasuredNight {
  MeasuredNight { ..good(number, excess), estimates: [Estimate { excess, ut: fixtures.ut_of(ut) }] }
}

test "one night with two dates has no tail, and doesn't carry an outburst across a gap" {
  night = [timed(100, 1.0, "2020-04-11 14:30"), timed(101, 1.0, "2020-04-11 15:30")]
  expect verdicts(night + [good(102, 0.3), good(103, 1.0)]) == [(2, false), (1, false)]
  expect verdicts([good(0, 2.0), good(1, 1.0)] + night) == [(2, true), (2, false)]
}

test "an estimate that's only as high as the comet had drifted lends a bright one no time" {
  drift = List.filled_by(30, i => good(i, Hundredths.units(5 * i)))
  var first = timed(30, 4.0, "2020-02-01 14:30")
  first.estimates.push(Estimate { excess: 1.5, ut: fixtures.ut_of("2020-01-31 16:00") })
  expect verdicts(drift + [first, timed(31, 4.0, "2020-02-01 15:30")]) == [(2, false)]
}

type Pause = day | ten_days | fortnight | month | season
type Height = on_curve | near_curve | just_unusual | higher | bright
data Step { pause: Pause, height: Height, is_hazy: Bool }

table days_of(pause: Pause) -> Int {
  :day       => 1
  :ten_days  => 10
  :fortnight => 14
  :month     => 30
  :season    => 110
}

table excess_of(height: Height) -> Hundredths {
  :on_curve     => 0.0
  :near_curve   => 0.2
  :just_unusual => 0.6
  :higher       => 1.0
  :bright       => 2.0
}

fn Step.night(self, day: Int) -> MeasuredNight {
  if @is_hazy { hazy(day, excess_of(@height)) } else { good(day, excess_of(@height)) }
}

fn outbursts_among(nights: [MeasuredNight]) -> List<Episode> {
  episodes(graded(nights, 0.5)).filter(episode => episode.is_confirmed())
}

test "whatever night is logged next, an outburst keeps its nights, and its fading joins it" (
  steps: List<Step>,
) {
  var nights = List.filled_by(9, i => good(i, if i < 3 { 0.0 } else { 1.0 })), day = 8
  for step in steps {
    (before, latest) = (outbursts_among(nights), nights[nights.size - 1])
    day += days_of(step.pause)
    next = step.night(day)
    nights.push(next)

    after = outbursts_among(nights)
    for i, outburst in before { expect after[i].nights.starts_with(outburst.nights) }

    was_going = before[before.size - 1].last().date == latest.date and latest.is_good
    is_fading = step.pause != :season and 0.5 <= next.excess <= latest.excess
    if was_going and is_fading and graded(nights, 0.5)[nights.size - 1].is_unusual() {
      expect after[before.size - 1].last().date == next.date
    }
  }
}

test "nights that are set aside bring no good one into an outburst, unless it's no higher" (
  opens_with_outburst: Bool,
  steps: List<Step>,
) {
  var nights = List.filled_by(
    if opens_with_outburst { 9 } else { 3 },
    i => good(i, if i < 3 { 0.0 } else { 1.0 }),
  )
  var day = nights.size - 1
  for step in steps {
    day += days_of(step.pause)
    nights.push(step.night(day))
  }

  // One that comes before the outburst's first pair is measured against that, and any other against
  // the good night before it.
  clear = nights.filter(it => it.is_good)
  own = outbursts_among(clear).flat_map(it => it.nights.map(night => night.date))
  for outburst in outbursts_among(nights) {
    members = outburst.nights.filter(it => it.is_good)
    opening = members.first_where(it => members.any(later => it.is_confirmed_by(later)))
      else panic("it's confirmed")
    for night in members.filter(it => not own.has(it.date)) {
      before = clear.last_where(it => it.date < night.date) else panic("three nights come first")
      expect night.excess <= if night.date < opening.date { opening.excess } else { before.excess }
    }
  }
}

test "a hazy night doesn't join an outburst to a higher one, or to a higher night before it" {
  outburst = [good(0, 2.0), good(1, 1.0)]
  for day in [9, 20] {
    expect verdicts(outburst + [hazy(day, 0.6), good(day + 8, 2.0), good(day + 9, 2.0)])
      == [(3, true), (2, true)]
  }

  pair = [hazy(8, 1.0), good(16, 1.0), good(17, 1.0)]
  expect verdicts([good(0, 1.01)] + pair) == [(2, false), (2, true)]
  expect verdicts([good(0, 1.0)] + pair) == [(4, true)]
}

test "hazy nights still carry an outburst's fading, but not a jump in haze" {
  followed = [good(0, 2.0), good(1, 1.0)] + List.filled_by(4, i => hazy(10 + 9 * i, 0.9))
  expect verdicts(followed + [good(45, 1.0)]) == [(7, true)]
  expect verdicts(followed + [good(45, 1.01)]) == [(6, true), (1, false)]
  expect verdicts(followed + [hazy(45, 1.49)]) == [(7, true)]
  expect verdicts(followed + [hazy(45, 1.5)]) == [(6, true), (1, false)]
}

type Level = Int where 0 <= it <= 8

// A slow model of a second flare: once an outburst has faded by 1.0 from its peak, a night that
// jumps by 1.5 starts another, if the next is still 0.5 above the one before the jump. It takes the
// heights in hundredths of good nights in a row that are all unusual, and returns the sizes of
// their outbursts.
fn flare_sizes(heights: [Int]) -> List<Int> {
  var sizes = List<Int>(), start = 0, peak = 0, has_faded = false
  for i, height in heights {
    if has_faded
        and i + 1 < heights.size
        and height - heights[i - 1] >= 150
        and heights[i + 1] - heights[i - 1] >= 50 {
      sizes.push(i - start)
      (start, peak) = (i, 0)
    }

    if height > peak { (peak, has_faded) = (height, false) }
    if height <= peak - 100 { has_faded = true }
  }

  sizes + [heights.size - start]
}

test "an outburst is parted at each new flare and nowhere else, whatever hazy nights are between" (
  drawn: List<(Level, Bool, Level?)>,
) {
  // Each height is a multiple of 0.5 or just under one, so that every edge of the rule is met.
  heights = [300, 300] + drawn.map(((level, is_under, _)) => 100 + 50 * level - Int(is_under))
  var nights = List.filled_by(3, i => good(i - 3, 0.0))
  for i, height in heights {
    nights.push(good(5 * i, Hundredths.units(height)))
    if i >= 2 and drawn[i - 2].2 is some(level) {
      nights.push(hazy(5 * i + 1, Hundredths.units(50 * level)))
    }
  }

  expect episodes(graded(nights, 0.5)).map(it => Int(it.nights.count(night => night.is_good)))
    == flare_sizes(heights)
}

test "it takes a confirmed outburst before a flare, and two nights that confirm each other" {
  faded = [good(0, 3.0), good(5, 1.0)]
  expect verdicts(faded + [good(10, 3.0), good(20, 2.0)]) == [(2, true), (2, true)]
  expect verdicts(faded + [good(10, 3.0), good(21, 2.0)]) == [(4, true)]
  expect verdicts(faded + [good(10, 3.0), hazy(11, 3.0)]) == [(4, true)]
  twice = [timed(10, 3.0, "2020-01-12 14:30"), timed(11, 3.0, "2020-01-12 15:30")]
  expect verdicts(faded[..] + twice) == [(4, true)]
}

test "a flare leaves an outburst no lone night, and takes one that only it confirms" {
  expect verdicts([good(0, 3.0), good(5, 2.0), good(100, 1.0), good(105, 3.0), good(110, 2.0)])
    == [(2, true), (3, true)]
}
