// Follows the last stretch's curve forward, to say when each instrument will show the comet.
import time { Date }
import ./analysis { Analysis }
import ./curve { Curve }
import ./diary { Diary, InstrumentId }
import ./distances { Row, Table }

// Nearer the Sun than this many degrees, a comet is lost in twilight.
pub const least_elongation = 20.0

// No comet keeps to its law for longer than this.
const horizon_days = 730

// `likely` and `unlikely` are within the curve's uncertainty of the instrument's reach.
pub type Chance = sure | likely | unlikely | too_faint | near_sun

pub data Day { date: Date, chance: Chance }

// Days in a row that have the same chance.
pub data Band { first: Date, last: Date, chance: Chance }

// A comet that `fades` may really do so on any day from `earliest` to `latest`, which is none if
// the forecast ends while there's still a chance.
pub type Ending = fades(earliest: Date, latest: Date?) | nears_sun | forecast_ends

// Days in a row when the comet should be visible.
pub data Window { first: Date, last: Date, ending: Ending }

pub data Outlook { instrument: InstrumentId, bands: List<Band>, windows: List<Window> }

// The forecast runs from the diary's latest night to `last`.
pub data Forecast { first: Date, last: Date, outlooks: List<Outlook> }

fn Chance.is_visible(self) -> Bool { self is :sure | :likely }

// Whether the Sun hides it on a day when it might be within reach.
pub fn Outlook.is_hidden_by_sun(self) -> Bool { @bands.any(band => band.chance == :near_sun) }

// Returns none if there's no curve that follows distance, or the table has nothing after the latest
// night.
pub fn Forecast.of(diary: Diary, analysis: Analysis) -> Forecast? {
  // No date comes from a curve by which the comet would brighten as it leaves the Sun.
  claim result is none or (analysis.latest().curve is some(used) and used.law.activity >= 0.0)

  // The table has distances for each day that's given as the start or the end of a spell.
  claim if result is some(found) {
    every outlook in found.outlooks {
      every window in outlook.windows {
        diary.distances.covers(window.first) and diary.distances.covers(window.last)
      }
    }
  }

  fitted = try analysis.latest().curve
  if not fitted.follows_distance() { return none }
  rows = days_ahead(diary.distances, try diary.latest_night())
  if rows.size < 2 { return none }

  outlooks = diary.instruments.map((id, instrument) => {
    reach = F64(instrument.reach) - analysis.offset(id)
    days = rows.map(row => Day { date: row.date, chance: chance(fitted, row, reach) })
    Outlook { instrument: id, bands: bands(days), windows: windows(days) }
  })

  Forecast { first: rows[0].date, last: rows[rows.size - 1].date, outlooks }
}

// No forecast comes from an earlier stretch, whatever its curve or its outbursts.
pub proof fn only_the_last_stretch_counts(diary: Diary, a: Analysis, b: Analysis) {
  require identical(a.stretches.last(), b.stretches.last()) and identical(a.offsets, b.offsets)

  claim if Forecast.of(diary, a) returns first and Forecast.of(diary, b) returns second {
    identical(first, second)
  }
}

// Returns the magnitude for each row of the table of distances, by the curve of its date's stretch.
pub fn row_magnitudes(diary: Diary, analysis: Analysis) -> List<F64?> {
  claim result.size == diary.distances.rows.size

  // After the latest night a magnitude is a forecast, which takes an n of 0 or more.
  claim every i, row in diary.distances.rows {
    (result[i] is not none) == any stretch in analysis.stretches {
      stretch.span.has(row.date)
        and stretch.curve is some(used)
        and (used.law.activity >= 0.0 or any _, entry in diary.entries { row.date <= entry.night })
    }
  }

  latest = diary.latest_night()
  diary.distances.rows.map(row => {
    fitted = try analysis.stretch_on(row.date).curve
    is_past = latest is some(night) and row.date <= night
    if is_past or fitted.follows_distance() { some(fitted.law.magnitude(row)) } else { none }
  })
}

// Returns the last spell when any instrument shows the comet.
pub fn Forecast.last_window(self) -> (InstrumentId, Window)? {
  @outlooks.filter_map(it => (it.instrument, try it.windows.last())).max_by(it => it.1.last)
}

fn days_ahead(distances: Table, from: Date) -> List<Row> {
  claim every row in result { distances.covers(row.date) }

  var rows = List<Row>()
  for ahead in 0..=horizon_days {
    date = from.plus_days(ahead) else break
    rows.push(distances.at(date) else break)
  }

  rows
}

// How far the comet may well be from its curve, which allows for a night's own scatter too.
pub fn uncertainty(fitted: Curve, row: Row) -> F64 {
  fitted.margin(row).hypot(2.0 * fitted.scatter)
}

// `reach` is on the reference instrument's scale, as the curve is.
pub fn chance(fitted: Curve, row: Row, reach: F64) -> Chance {
  to_spare = reach - fitted.law.magnitude(row)
  doubt = uncertainty(fitted, row)
  if to_spare < -doubt { return :too_faint }
  if row.elongation() is some(angle) and angle < least_elongation { return :near_sun }
  if to_spare >= doubt { :sure } else if to_spare >= 0.0 { :likely } else { :unlikely }
}

fn bands(days: [Day]) -> List<Band> {
  var found = List<Band>()
  for i, day in days {
    if i > 0 and days[i - 1].chance == day.chance {
      found[found.size - 1].last = day.date
    } else {
      found.push(Band { first: day.date, last: day.date, chance: day.chance })
    }
  }

  found
}

fn windows(days: [Day]) -> List<Window> {
  claim every window in result {
    (any day in days { day.date == window.first }) and any day in days { day.date == window.last }
  }

  var found = List<Window>(), start = 0
  for i, day in days {
    if not day.chance.is_visible() {
      start = i + 1
    } else if i + 1 == days.size or not days[i + 1].chance.is_visible() {
      found.push(Window {
        first: days[start].date,
        last: day.date,
        ending: ending(days[start..=i], days[i + 1..]),
      })
    }
  }

  found
}

fn ending(visible: [Day], after: [Day]) -> Ending {
  next = after.first() else return :forecast_ends
  if next.chance == :near_sun { return :nears_sun }

  earliest = visible.last_where(day => day.chance == :sure) else visible[0]
  doubtful =
    after.find_where(day => day.chance != :unlikely) else return :fades(earliest.date, none)
  latest = if doubtful == 0 { visible[visible.size - 1] } else { after[doubtful - 1] }
  :fades(earliest.date, latest.date)
}
