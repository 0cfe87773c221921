// The comet's underlying curve, which is the usual law for comets:
//
//     magnitude = H + 5 log(distance from Earth) + 2.5 n log(distance from the Sun)
//
// Earth's term is plain geometry. H and n belong to the comet, and are fitted to its quiet nights.
import ./averages { weighted_mean }
import ./distances { Row }
import ./magnitude { Hundredths, to_hundredths }

pub const nights_needed = 3

// Most comets have an n near 4. The fit starts there, and moves as far as the nights can show.
pub const usual_activity = 4.0
const usual_activity_spread = 2.0

// The search for a law tries each n from 0 to 12, in halves.
const likely_activities: List<F64> = List.filled_by(25, halves => F64(halves) / 2.0)

// No visual estimate is better than this, however well a few of them happen to agree.
pub const least_scatter = 0.1

// The usual value of n counts as one more piece of evidence, of this weight.
pub const activity_pull = (least_scatter / usual_activity_spread).powi(2)

// A smaller departure from the curve is never called unusual.
const least_jump: Hundredths = 0.5
pub const least_threshold = F64(least_jump)

// Doubt about the scatter never raises the threshold past this.
const most_wary_threshold = 0.9

// A few nights can agree by luck. The scatter of this many is doubled, and that of more by less.
const wary_nights = 5.0

// In the search for a law, a night that's far too bright costs `least_threshold`, and one that's
// far too faint costs this. So the quiet level wins unless an outburst has 1.8 times as many
// nights.
const faint_night_cost = 0.9

// Where the nights can't tell two laws apart, this cost for each unit of n picks the more usual.
const odd_activity_cost = 0.1

// The curve and the choice of quiet nights depend on each other, and settle within a few rounds.
const settling_rounds = 4

// `absolute` is H, the magnitude at 1 au from both Earth and the Sun, and `activity` is n.
pub data Law { absolute: F64, activity: F64 }

// One night. `level` is its magnitude as seen from 1 au, and `sun_term` is what n multiplies.
pub data Point { sun_term: F64, level: F64, weight: F64 }

// The curve is surest at the `pivot`, which is the mean sun term of the nights that shaped it.
// `wary_scatter` allows for a few nights having agreed better than usual, by chance.
pub data Curve {
  law: Law,
  scatter: F64,
  wary_scatter: F64,
  pivot: F64,
  level_error: F64,
  activity_error: F64,
}

pub fn earth_term(row: Row) -> F64 { 5.0 * F64(row.earth).log10() }

pub fn sun_term(row: Row) -> F64 { 2.5 * F64(row.sun).log10() }

pub fn Law.sun_effect(self, row: Row) -> F64 { @activity * sun_term(row) }

pub fn Law.magnitude(self, row: Row) -> F64 { @absolute + earth_term(row) + @sun_effect(row) }

// How much brighter than the law a night was.
pub fn Law.excess(self, point: Point) -> F64 {
  @absolute + @activity * point.sun_term - point.level
}

// A night is off the curve if it stands this far from it.
pub fn Curve.threshold(self) -> F64 { max(least_threshold, 3.0 * @scatter) }

// A night is unusual if it jumps by this much. That's warier, since an outburst isn't easily
// undone.
pub fn Curve.jump_threshold(self) -> F64 {
  max(@threshold(), min(most_wary_threshold, 3.0 * @wary_scatter))
}

// The same, for grading nights. Its floor is set again here, where no rounding can get past it.
pub fn Curve.jump_hundredths(self) -> Hundredths {
  max(least_jump, to_hundredths(@jump_threshold()))
}

// Returns twice the standard error of the curve itself, which grows away from the logged nights.
pub fn Curve.margin(self, row: Row) -> F64 { @margin_at(sun_term(row)) }

pub fn Curve.margin_at(self, term: F64) -> F64 {
  2.0 * @level_error.hypot(@activity_error * (term - @pivot))
}

// Until the comet has been followed over a range of distances, n is mostly the usual value.
pub fn Curve.is_activity_measured(self) -> Bool { @activity_error < usual_activity_spread / 2.0 }

// With an n below 0, the comet would brighten for good as it left the Sun. Something other than
// distance is then at work, and the law says nothing about the nights ahead.
pub fn Curve.follows_distance(self) -> Bool { @law.activity >= 0.0 }

// Whether n shows as 0.0 to 1.9. Such a curve fades so slowly that it may promise months too many.
pub fn Curve.is_activity_low(self) -> Bool { 0.0 <= @law.activity <= 1.95 }

// Returns none if there are too few nights.
pub fn fit(points: [Point]) -> Curve? {
  if points.size < nights_needed { return none }

  // Leaning toward the faint nights can leave the curve on the last one or two of a break-up. Three
  // others that agree are then the better evidence.
  curve = curve_of_most(points)
  others = points.filter(point => curve.law.excess(point).abs() > curve.threshold())
  is_well_founded = points.size - others.size >= nights_needed
  if is_well_founded { curve } else { curve_of_any_three(others, points) else curve }
}

// The curve that the most nights keep to, leaning toward the faint ones.
fn curve_of_most(points: [Point]) -> Curve {
  var curve = least_squares(quiet_points(points, rough_law(points), least_threshold))
  for _ in 0..settling_rounds {
    curve = least_squares(quiet_points(points, curve.law, curve.threshold()))
  }

  curve
}

// Of the laws that three of the `others` agree on, this fits the one that best suits all the
// nights. A faint night costs no more than a bright one here, since that leaning is what went
// wrong.
fn curve_of_any_three(others: [Point], points: [Point]) -> Curve? {
  law = try agreed_laws(others).min_by(it => misfit(it, points, least_threshold))
  least_squares(quiet_points(points, law, least_threshold))
}

// The nearest night always counts as quiet, so that there's something to fit.
fn quiet_points(points: [Point], law: Law, threshold: F64) -> List<Point> {
  nearest = points.map(point => law.excess(point).abs()).min() else panic("there are no nights")
  points.filter(point => law.excess(point).abs() <= max(threshold, nearest))
}

// Least squares would lean toward an outburst, so this first searches for the law that the most
// nights agree with. A faint night may cost more than a bright one, since outbursts only brighten
// and so the quiet level is the fainter.
fn rough_law(points: [Point]) -> Law {
  var candidates = List<Law>()
  for activity in likely_activities {
    levels = sorted_levels(points, activity)
    for tenth in 1..10 {
      candidates.push(Law { absolute: levels[levels.size * tenth / 10], activity })
    }
  }

  candidates.min_by(law => misfit(law, points, faint_night_cost))
    else panic("there are always candidates")
}

// Returns laws that three of the nights are on, if any three agree.
fn agreed_laws(points: [Point]) -> List<Law> {
  var laws = List<Law>()
  for activity in likely_activities {
    levels = sorted_levels(points, activity)
    for last in nights_needed - 1..levels.size {
      (low, high) = (levels[last + 1 - nights_needed], levels[last])
      if high - low < 2.0 * least_threshold {
        laws.push(Law { absolute: (low + high) / 2.0, activity })
      }
    }
  }

  laws
}

fn sorted_levels(points: [Point], activity: F64) -> List<F64> {
  points.map(point => point.level - activity * point.sun_term).sorted()
}

// A bright night that's far off costs no more than one that's just unusual, and a faint one no more
// than `faint_cost`.
fn misfit(law: Law, points: [Point], faint_cost: F64) -> F64 {
  oddness = odd_activity_cost * (law.activity - usual_activity).abs()
  oddness + points.sum(it => it.weight * law.excess(it).clamp(-faint_cost, least_threshold).abs())
}

pub fn least_squares(points: [Point]) -> Curve {
  pivot = weighted_mean(points, point => point.sun_term, point => point.weight)
  level = weighted_mean(points, point => point.level, point => point.weight)
  spread = points.sum(point => point.weight * (point.sun_term - pivot).powi(2))
  trend = points.sum(point => point.weight * (point.sun_term - pivot) * (point.level - level))
  slope = (trend + activity_pull * usual_activity) / (spread + activity_pull)

  // n is shown in tenths, and one that would show as -0.0 is 0.
  activity = if -0.05 < slope <= 0.0 { 0.0 } else { slope }
  law = Law { absolute: level - activity * pivot, activity }

  variance = weighted_mean(points, point => law.excess(point).powi(2), point => point.weight)

  // Fitting two numbers to a few nights makes them look closer to the curve than they are.
  seen_scatter = (variance * F64(points.size) / F64(max(1, points.size - 2))).sqrt()
  scatter = max(least_scatter, seen_scatter)
  wary_scatter = seen_scatter * (1.0 + wary_nights / F64(points.size))
  level_error = scatter / points.sum(point => point.weight).sqrt()
  activity_error = scatter / (spread + activity_pull).sqrt()
  Curve { law, scatter, wary_scatter, pivot, level_error, activity_error }
}
