// Weighs a rise in brightness against the quiet nights before it, without relying on a fitted
// curve.
import time { Date }
import ./averages { weighted_mean }
import ./curve { Point, activity_pull, least_scatter, least_threshold, usual_activity }
import ./grading { recent_nights }

pub data GoodNight { date: Date, point: Point }

// How many nights on each side of a rise are weighed.
const nights_before = 15
const least_nights_after = 6
const most_nights_after = 30

// An outburst is tried as fading by a factor of e in each of these numbers of days.
const fading_days: [F64] = [5.0, 15.0, 45.0, 135.0, 400.0]

// Simulated quiet seasons very seldom give this much evidence.
const evidence_needed = 24.0

// A fit may find an n that's this far from the usual one, which is from -4 to 12.
const activity_leeway = 8.0

// Grading rounds two heights to hundredths, so a jump that's just under its threshold may pass.
const rounding_allowance = 0.02

// A night's level with the usual n taken out.
fn usual_level(point: Point) -> F64 { point.level - usual_activity * point.sun_term }

// Whether a night has jumped from the last few quiet ones, for any likely n. This is much quicker
// than a fit, and is only a reason to try one, so it errs toward yes.
pub fn may_be_unusual(point: Point, quiet: [Point]) -> Bool {
  jumps = quiet[max(0, quiet.size - recent_nights)..].map(earlier => {
    by_another_activity = activity_leeway * (earlier.sun_term - point.sun_term).abs()
    usual_level(earlier) - usual_level(point) + by_another_activity
  })

  jumps.sorted()[jumps.size / 2] >= least_threshold - rounding_allowance
}

// Whether a rise on the first of the `later` nights is far more than scatter or another n explains.
// It's enough that it once was, so more nights never take this back.
pub fn is_clear(quiet: [Point], later: [GoodNight]) -> Bool {
  before = quiet[max(0, quiet.size - nights_before)..]
  for size in least_nights_after..=min(most_nights_after, later.size) {
    if fading_days.any(days => evidence(before, later[..size], days) >= evidence_needed) {
      return true
    }
  }

  false
}

// `share` is how much of an outburst would be left on a night.
data Sample { sun_term: F64, share: F64, level: F64, weight: F64 }

// Returns twice the log of how much likelier the nights are with an outburst than with a law alone.
fn evidence(before: [Point], after: [GoodNight], days: F64) -> F64 {
  samples = centered(
    before.map(point => sample(point, 0.0)) + after.map(night => {
      sample(night.point, (F64(time.days_between(night.date, after[0].date)) / days).exp())
    })
  )

  // This is least squares, first for n alone and then for the outburst's height as well.
  spread = activity_pull + samples.sum(it => it.weight * it.sun_term.powi(2))
  trend = samples.sum(it => it.weight * it.sun_term * it.level)
  overlap = samples.sum(it => it.weight * it.sun_term * it.share)
  misfit = samples.sum(it => it.weight * it.level.powi(2)) - trend.powi(2) / spread
  brightening = overlap * trend / spread - samples.sum(it => it.weight * it.share * it.level)
  if brightening <= 0.0 { return 0.0 }
  explained = brightening.powi(2)
    / (samples.sum(it => it.weight * it.share.powi(2)) - overlap.powi(2) / spread)

  // Three nights' worth of the least scatter keeps a lucky few from looking exact.
  allowance = 3.0 * least_scatter.powi(2)
  F64(samples.size) * ((misfit + allowance) / (misfit - explained + allowance)).ln()
}

fn sample(point: Point, share: F64) -> Sample {
  Sample { sun_term: point.sun_term, share, level: usual_level(point), weight: point.weight }
}

fn centered(samples: [Sample]) -> List<Sample> {
  sun_term = weighted_mean(samples, it => it.sun_term, it => it.weight)
  share = weighted_mean(samples, it => it.share, it => it.weight)
  level = weighted_mean(samples, it => it.level, it => it.weight)
  samples.map(it => Sample {
    ..it,
    sun_term: it.sun_term - sun_term,
    share: it.share - share,
    level: it.level - level,
  })
}
