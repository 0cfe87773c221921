// Fits the curve to the good nights, without the fading of an outburst.
//
// The fit takes the most nights that agree to be the quiet ones, and a long outburst would win that
// vote. So this goes through the nights in order, judges each rise by the curve as it stood then,
// and lets the fit see only the first nights of an outburst, which it knows for outliers.
import time { Date }
import ./curve { Curve, Law, Point }
import ./grading { MeasuredNight, quiet_nights_needed }
import ./magnitude { to_hundredths }
import ./nights { Estimate, Night, max_days_apart }
import ./outbursts { Episode }
import ./rises { GoodNight }

// An outburst is taken to reach its height within this many days.
const rising_days = 10

// A comet that climbs to this many times that height is no longer just fading.
const renewed_height = 1.5

// Neither scatter nor a poorly known n makes a rise of this many thresholds.
const certain_thresholds = 3.0

// A tail is back on the curve once it's under this share of the threshold. That's far less than it
// takes to be unusual, since even a low tail would lift the curve if it were fitted.
const settled_share = 0.1

// Unusual nights from `start` on, which confirm an outburst by the `curve` as it stood then.
// `nights` has all the good ones, graded by that curve.
data Rise { start: Int, curve: Curve, nights: List<Night> }

// What became of a rise: how high it stood, and for how many nights it lasted. It `only_fades` if
// it has neither ended nor climbed again.
data Course { height: F64, length: Int, only_fades: Bool }

// The positions of an outburst's first night and of the one after its last, and the curve that it
// rose from.
data Outburst { start: Int, end: Int, curve: Curve }

// Takes the nights in order. Returns none if there are too few.
pub fn curve_of(nights: [GoodNight]) -> Curve? {
  claim (result is none) == (nights.size < 3)

  var counted = List<Point>(), quiet = List<Point>(), found = List<Outburst>(), at = 0
  while at < nights.size {
    invariant counted.size >= 3 or (counted.size == at and quiet.size == at)
    invariant nights.size >= 3 or counted.size <= at <= nights.size

    counted.push(nights[at].point)
    if outburst_at(nights, at, found.last()?.end else 0, counted, quiet) is some(outburst) {
      quiet.truncate(quiet.size - (at - outburst.start))
      counted.push(nights[at + 1].point)
      at = outburst.end
      found.push(outburst)
    } else {
      quiet.push(nights[at].point)
      at += 1
    }
  }

  // Later nights improve the curve, but not at the cost of an outburst. Of the curves that keep
  // the most outbursts, this takes the latest.
  fitted = try curve.fit(counted)
  if found.is_empty() { return fitted }
  ([fitted] + found.reversed().map(outburst => outburst.curve)).max_by(choice => {
    bright = confirmed_episodes(nights, choice).flat_map(it => it.nights.map(night => night.date))
    found.count(outburst => bright.has(nights[outburst.start].date))
  })
}

// The same, with n held. The Sun's part is taken out of each night first, as if all were at 1 au.
// That leaves only H to fit, and no other n to explain a rise.
pub fn held_curve_of(nights: [GoodNight], activity: F64) -> Curve? {
  claim (result is none) == (nights.size < 3)
  claim result is not some(held) or identical(held.law.activity, activity)

  at_one_au = nights.map(night => {
    level = night.point.level - activity * night.point.sun_term
    GoodNight { ..night, point: Point { ..night.point, sun_term: 0.0, level } }
  })

  fitted = try curve_of(at_one_au)
  Curve { ..fitted, law: Law { ..fitted.law, activity }, activity_error: 0.0 }
}

// These nights have no times, so that no time can move the curve.
fn graded(nights: [GoodNight], fitted: Curve) -> List<Night> {
  measured = nights.map(it => {
    excess = to_hundredths(fitted.law.excess(it.point))
    MeasuredNight { date: it.date, excess, is_good: true, estimates: [Estimate { excess }] }
  })

  grading.graded(measured, fitted.jump_hundredths())
}

fn confirmed_episodes(nights: [GoodNight], fitted: Curve) -> List<Episode> {
  outbursts.episodes(graded(nights, fitted)).filter(episode => episode.is_confirmed())
}

// Returns the outburst that the night `at` and the next one show, if it's to be kept from the fit.
// It may have started sooner, but not before `earliest`. `counted` has what the fit may see up to
// and including that night, and `quiet` has the nights before it that are in no outburst.
fn outburst_at(
  nights: [GoodNight],
  at: Int,
  earliest: Int,
  counted: [Point],
  quiet: [Point],
) -> Outburst? {
  rise = try rise_at(nights, at, counted, quiet)
  if rise.start < earliest { return none }

  (before, later) = (quiet[..quiet.size - (at - rise.start)], nights[rise.start..])
  course = Course.of(later, rise.curve)
  if not course.is_outburst(before, later, rise.curve) { return none }
  Outburst { start: rise.start, end: rise.end(at, course.length), curve: rise.curve }
}

fn rise_at(nights: [GoodNight], at: Int, counted: [Point], quiet: [Point]) -> Rise? {
  if quiet.size < quiet_nights_needed or at + 1 == nights.size { return none }
  if not nights[at..at + 2].all(night => rises.may_be_unusual(night.point, quiet)) { return none }

  fitted = try curve.fit(counted + [nights[at + 1].point])
  by_fitted = graded(nights, fitted)
  Rise { start: try confirmed_start(by_fitted, at), curve: fitted, nights: by_fitted }
}

// Takes the nights from the rise's first on.
fn Course.of(later: [GoodNight], fitted: Curve) -> Course {
  excesses = smoothed(later.map(night => fitted.law.excess(night.point)))
  rising = later.count(night => time.days_between(later[0].date, night.date) <= rising_days)
  height = excesses[..rising].max() else panic("the first night is among them")
  length = fading_length(excesses, height, fitted.jump_threshold())
  only_fades = length == later.size and excesses.all(excess => excess < renewed_height * height)
  Course { height, length, only_fades }
}

// While it only fades from a steady level, nothing has spoken against it. Otherwise it may have
// been scatter or a poorly known n, and unless it's beyond doubt the fit gets all its nights.
fn Course.is_outburst(self, before: [Point], later: [GoodNight], fitted: Curve) -> Bool {
  (@only_fades and was_steady(before, fitted))
    or @height >= certain_thresholds * fitted.jump_threshold()
    or rises.is_clear(before, later)
}

// Returns the position after the outburst's last night, which is never before the two at `at`.
fn Rise.end(self, at: Int, length: Int) -> Int {
  // After a gap, one faint night can set n by itself and make the quiet ones after it look bright.
  // So if it's back on this curve, the fit gets those to weigh against it.
  (first, second) = (@nights[at], @nights[at + 1])
  is_over = not second.is_unusual() and second.day() - first.day() > max_days_apart
  if is_over { at + 2 } else { max(at + 2, @start + length) }
}

// Returns where the unusual nights around this one start, if they confirm an outburst.
fn confirmed_start(nights: [Night], at: Int) -> Int? {
  if not nights[at].is_unusual() { return none }
  start = 1 + try nights[..at].find_last_where(night => not night.is_unusual())
  length = nights[start..].find_where(night => not night.is_unusual()) else nights.size - start
  if Episode { nights: nights[start..start + length] }.is_confirmed() { start } else { none }
}

// Whether the last three nights were on the curve, apart from any that had already begun to rise.
fn was_steady(before: [Point], fitted: Curve) -> Bool {
  excesses = before.map(point => fitted.law.excess(point))
  end = 1 + (excesses.find_last_where(excess => excess < fitted.threshold()) else return false)
  end >= quiet_nights_needed
    and excesses[end - quiet_nights_needed..end].all(it => it.abs() < fitted.jump_threshold())
}

// Each value becomes the middle of itself and its neighbors, so that no one night decides anything.
// At either end it's the lower of two.
fn smoothed(values: [F64]) -> List<F64> {
  List.filled_by(values.size, i => {
    near = values[max(0, i - 1)..min(values.size, i + 2)].sorted()
    near[(near.size - 1) / 2]
  })
}

// Counts an outburst's nights, with the tail that's under the threshold. They end when the comet is
// back on its curve. If n was poorly known it may never get there, so they also end where it comes
// near, stops fading and slowly climbs away again.
fn fading_length(excesses: [F64], height: F64, threshold: F64) -> Int {
  var lowest = 1
  for i in 2..excesses.size {
    if excesses[i] < settled_share * threshold { return i }
    has_flared = excesses[i] >= excesses[i - 1] + threshold
    if has_flared or excesses[i] < excesses[lowest] { lowest = i }

    (low, climb) = (excesses[lowest], excesses[i] - excesses[lowest])
    is_near = low < min(height - threshold, 2.0 * threshold)
    if (low < threshold and climb >= threshold / 2.0) or (is_near and climb >= threshold) {
      return max(2, lowest)
    }
  }

  excesses.size
}
