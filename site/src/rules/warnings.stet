// The reasons to doubt a forecast. They're read from the finished analysis and forecast, and so can
// change neither. All of them are the last stretch's.
import ./analysis { Analysis }
import ./diary { Diary }
import ./forecast { Forecast, chance }
import ./magnitude { Hundredths, to_hundredths }
import ./nights { Night }
import ./readings { Limit, Measurement }
import ./stretches { Stretch, beyond_offsets }

// The warnings that mark "Visible until" too. A break's preview needs only these.
pub data Caveats {
  // The latest good night of an outburst that's going on, which the forecast leaves out.
  outburst: Night? = none,
  is_activity_low: Bool = false,
}

pub data Warnings {
  caveats: Caveats = Caveats {},
  // A night when the comet wasn't seen, though by its curve it should have been.
  miss: Limit? = none,
  // How much brighter than its curve the comet has lately been, if that's too much to be chance.
  drift: Hundredths? = none,
  is_mostly_off_curve: Bool = false,
}

pub fn Caveats.of(latest: Stretch, forecast: Forecast?) -> Caveats {
  Caveats {
    outburst: if forecast is none { none } else { latest.outburst_in_progress() },
    is_activity_low: latest.curve is some(fitted) and fitted.is_activity_low(),
  }
}

pub fn Warnings.of(diary: Diary, analysis: Analysis, forecast: Forecast?) -> Warnings {
  latest = analysis.latest()
  fitted = latest.curve else return Warnings {}

  // A curve whose n is below 0 is refused outright, which leaves no dates to doubt.
  if not fitted.follows_distance() { return Warnings {} }

  seen = readings.measurements(diary)
  Warnings {
    caveats: Caveats.of(latest, forecast),
    miss: surprising_miss(diary, seen, analysis),
    drift: drift(seen, analysis),
    is_mostly_off_curve: is_mostly_off_curve(latest),
  }
}

// Returns the latest miss in a clear sky that the curve can't explain, unless a later sighting is
// reassuring. A limit never bends the curve, but this one is a reason to doubt the forecast.
fn surprising_miss(diary: Diary, seen: [Measurement], analysis: Analysis) -> Limit? {
  fitted = try analysis.latest().curve
  reassuring = seen.filter(it => not is_far_too_faint(it, analysis))
  last_seen = try reassuring.map(it => it.entry.night).max()
  surprises = readings.limits(diary).filter(limit => {
    entry = limit.entry
    row = diary.distances.at(entry.night) else return false
    reach = min(limit.fainter_than, diary.instruments[entry.instrument].reach)
    entry.night > last_seen
      and entry.sky == :clear
      and chance(fitted, row, F64(reach) - analysis.offset(entry.instrument)) == :sure
  })

  surprises.max_by(limit => limit.entry.night)
}

// Finding the comet this far below its curve only bears a miss out.
fn is_far_too_faint(measurement: Measurement, analysis: Analysis) -> Bool {
  analysis.excess(measurement) is some(excess) and to_hundredths(excess) <= -beyond_offsets
}

// Either of two rules can show that the comet has left its law. The first can have later nights to
// go by, since it takes those in an unmatched instrument too.
fn drift(seen: [Measurement], analysis: Analysis) -> Hundredths? {
  if plunge(seen, analysis) is some(excess) { excess } else { quiet_drift(analysis.latest()) }
}

// Returns the middle excess of the last three nights that saw the comet without haze, if each is
// too faint for any offset to explain.
fn plunge(seen: [Measurement], analysis: Analysis) -> Hundredths? {
  without_haze = seen.filter(it => it.entry.sky != :hazy)
  dates = Set.of(without_haze.map(it => it.entry.night)).keys().filter(date => {
    analysis.latest().span.has(date) and analysis.distances.at(date) is not none
  })

  [.., a, b, c] = dates.sorted() else return none
  excesses = [a, b, c].filter_map(date => {
    analysis.night_excess(without_haze.filter(it => it.entry.night == date))
  })

  [_, middle, highest] = excesses.sorted() else return none
  if highest <= -beyond_offsets { middle } else { none }
}

// Returns the middle excess of the last three quiet nights, if that's off the curve.
fn quiet_drift(stretch: Stretch) -> Hundredths? {
  [.., a, b, c] = stretch.nights.filter(night => night.is_quiet()) else return none
  middle = [a.excess, b.excess, c.excess].sorted()[1]
  if stretch.is_off_curve(middle) { middle } else { none }
}

// Whether more of the good nights that aren't unusual are off the curve than on it.
fn is_mostly_off_curve(stretch: Stretch) -> Bool {
  judged = stretch.nights.filter(night => night.is_good and not night.is_unusual())
  2 * judged.count(night => stretch.is_off_curve(night.excess)) > judged.size
}
