// Everything that the chart draws at one stage, as dates and magnitudes.
import time { Date }
import ./analysis { Analysis, Stage }
import ./diary { Diary, InstrumentId }
import ./forecast { Forecast }
import ./frame { Frame, date_of }
import ./readings { Limit, Measurement }

// Every line has this many points, which lets the browser morph it from one stage to the next.
const samples = 120

pub data Dot { measurement: Measurement, magnitude: F64 }
pub data Arrow { limit: Limit, magnitude: F64 }
pub data Sample { date: Date, magnitude: F64, uncertainty: F64 }
pub data Reach { instrument: InstrumentId, magnitude: F64 }

// `curve` covers the logged nights, and `ahead` goes on from there.
pub data Plot {
  frame: Frame,
  dots: List<Dot>,
  arrows: List<Arrow>,
  curve: List<Sample>,
  ahead: List<Sample>,
  reaches: List<Reach>,
}

// Returns none for a diary with no entries.
pub fn Plot.of(diary: Diary, analysis: Analysis, outlook: Forecast?, stage: Stage) -> Plot? {
  days = diary.entries.values().map(entry => Int(entry.night.day_number()))
  (first, last) = (try days.min(), try days.max())

  // Once distance is taken out, a forecast would say nothing about what can be seen.
  end = if stage.is_apparent() and outlook is some(found) {
    horizon(found, last - first)
  } else {
    last
  }

  (dots, arrows) = (dots_at(diary, analysis, stage), arrows_at(diary, analysis, stage))
  curve = follow_curve(analysis, stage, first, last)
  ahead = if end > last { follow_curve(analysis, stage, last, end) } else { [] }

  magnitudes = dots.map(it => it.magnitude)
    + arrows.map(it => it.magnitude)
    + (curve + ahead).map(it => it.magnitude)
  margin = max(2, (end - first) / 40)
  frame = Frame.around(first - margin, end + (if end > last { 0 } else { margin }), magnitudes)
  reaches = if stage == :matched { reaches_within(frame, diary, analysis) } else { [] }
  Plot { frame, dots, arrows, curve, ahead, reaches }
}

// The forecast gets little more room than the diary, so that it never crowds the estimates.
fn horizon(outlook: Forecast, logged_days: Int) -> Int {
  min(Int(outlook.last.day_number()), outlook.first.day_number() + max(21, logged_days * 6 / 5))
}

fn dots_at(diary: Diary, analysis: Analysis, stage: Stage) -> List<Dot> {
  // A night when the comet wasn't seen never gets a dot.
  claim every dot in result {
    diary.entries.get(dot.measurement.id) is some(entry) and entry.sighting is :seen(_, _, _)
  }

  var dots = List<Dot>()
  for measurement in readings.measurements(diary) {
    magnitude = analysis.reduce(measurement.entry, measurement.magnitude, stage) else continue
    dots.push(Dot { measurement, magnitude })
  }

  dots
}

fn arrows_at(diary: Diary, analysis: Analysis, stage: Stage) -> List<Arrow> {
  readings.limits(diary).filter_map(limit => {
    Arrow { limit, magnitude: try analysis.reduce(limit.entry, limit.fainter_than, stage) }
  })
}

// Follows the underlying curve over those of the days that the table covers.
fn follow_curve(analysis: Analysis, stage: Stage, from: Int, to: Int) -> List<Sample> {
  fitted = analysis.curve else return []
  rows = analysis.distances.rows
  first = max(from, rows[0].date.day_number())
  last = min(to, rows[rows.size - 1].date.day_number())
  List.filled_by(samples, i => {
    row = analysis.distances.at(date_of(first + (last - first) * i / (samples - 1)))
      else panic("the table covers the nights that the curve was fitted to")
    magnitude = fitted.law.magnitude(row) - analysis.distance_effect(row, stage)
    Sample { date: row.date, magnitude, uncertainty: forecast.uncertainty(fitted, row) }
  })
}

fn reaches_within(frame: Frame, diary: Diary, analysis: Analysis) -> List<Reach> {
  all = diary.instruments.map((instrument, it) => {
    Reach { instrument, magnitude: F64(it.reach) - analysis.offset(instrument) }
  })

  all.filter(reach => 5.0 < frame.y(reach.magnitude) < 100.0)
}
