// Everything that the chart draws at one stage, as dates and magnitudes.
import time { Date }
import ./analysis { Analysis, Stage }
import ./diary { Diary, Entry, InstrumentId }
import ./forecast { Forecast }
import ./frame { Frame, date_of }
import ./readings { Limit, Measurement }
import ./stretches { Stretch }

// Every line has this many points, which lets the browser morph it from one stage to the next.
const samples = 120

pub data Dot { measurement: Measurement, magnitude: F64 }
pub data Arrow { limit: Limit, magnitude: F64 }
pub data Sample { date: Date, magnitude: F64, uncertainty: F64 }
pub data Reach { instrument: InstrumentId, magnitude: F64 }

// `curves` cover the logged nights, with one for each stretch that has a curve, and `ahead` goes on
// from the last stretch's.
pub data Plot {
  frame: Frame,
  dots: List<Dot>,
  arrows: List<Arrow>,
  curves: List<List<Sample>>,
  ahead: List<Sample>,
  reaches: List<Reach>,
}

// Returns none for a diary with no entries.
pub fn Plot.of(diary: Diary, analysis: Analysis, forecast: Forecast?, stage: Stage) -> Plot? {
  claim (result is none) == diary.entries.is_empty()
  claim if result is some(plot) {
    has_the_dots(plot.dots, diary, analysis, stage)
      and has_the_arrows(plot.arrows, diary, analysis, stage)
  }

  days = diary.entries.values().map(entry => Int(entry.night.day_number()))
  (first, last) = (try days.min(), try days.max())

  // Once distance is taken out, a forecast would say nothing about what can be seen.
  end = if stage.is_apparent() and forecast is some(found) {
    horizon(found, last - first)
  } else {
    last
  }

  (dots, arrows) = (dots_at(diary, analysis, stage), arrows_at(diary, analysis, stage))
  curves = analysis.stretches.filter_map(it => follow_curve(analysis, it, stage, first, last))
  ahead = if end > last {
    follow_curve(analysis, analysis.latest(), stage, last, end) else []
  } else {
    []
  }

  magnitudes = dots.map(it => it.magnitude)
    + arrows.map(it => it.magnitude)
    + (curves.flat_map(it => it) + ahead).map(it => it.magnitude)

  // A break may come before the first night or after the latest, and is still marked.
  breaks = diary.breaks.all.map(it => Int(it.date.day_number()))
  (left, right) = (min(first, breaks.first() else first), max(end, breaks.last() else end))
  margin = max(2, (right - left) / 40)
  frame = Frame.around(left - margin, right + (if end > last { 0 } else { margin }), magnitudes)
  reaches = if stage == :matched { reaches_within(frame, diary, analysis) } else { [] }
  Plot { frame, dots, arrows, curves, ahead, reaches }
}

// Only a stage that takes distance out has to leave anything off, and then only outside the table.
spec fn can_draw(entry: Entry, analysis: Analysis, stage: Stage) -> Bool {
  stage is :as_judged | :matched or analysis.distances.at(entry.night) is not none
}

// Each estimate that can be drawn has a dot, and nothing else does, so a night when the comet
// wasn't seen never gets one. As judged, it's at the magnitude that its stars give now.
spec fn has_the_dots(dots: [Dot], diary: Diary, analysis: Analysis, stage: Stage) -> Bool {
  dots.map(dot => dot.measurement)
      == readings.measurements(diary).filter(it => can_draw(it.entry, analysis, stage))
    and (every id, entry in diary.entries {
      entry.sighting is :missed(_)
        or not can_draw(entry, analysis, stage)
        or any dot in dots { dot.measurement.id == id }
    })
    and every dot in dots {
      diary.entries.get(dot.measurement.id) is some(entry)
        and entry.sighting is :seen(_, _, _)
        and (stage != :as_judged or identical(dot.magnitude, F64(dot.measurement.magnitude)))
    }
}

// The same goes for each miss and its arrow.
spec fn has_the_arrows(arrows: [Arrow], diary: Diary, analysis: Analysis, stage: Stage) -> Bool {
  arrows.map(arrow => arrow.limit)
      == readings.limits(diary).filter(it => can_draw(it.entry, analysis, stage))
    and (every id, entry in diary.entries {
      entry.sighting is :seen(_, _, _)
        or not can_draw(entry, analysis, stage)
        or any arrow in arrows { arrow.limit.id == id }
    })
    and every arrow in arrows {
      diary.entries.get(arrow.limit.id) is some(entry)
        and entry.sighting is :missed(_)
        and (stage != :as_judged or identical(arrow.magnitude, F64(arrow.limit.fainter_than)))
    }
}

// The forecast gets little more room than the diary, so that it never crowds the estimates.
fn horizon(forecast: Forecast, logged_days: Int) -> Int {
  min(Int(forecast.last.day_number()), forecast.first.day_number() + max(21, logged_days * 6 / 5))
}

fn dots_at(diary: Diary, analysis: Analysis, stage: Stage) -> List<Dot> {
  claim has_the_dots(result, diary, analysis, stage)

  var dots = List<Dot>()
  for measurement in readings.measurements(diary) {
    magnitude = analysis.reduce(measurement.entry, measurement.magnitude, stage) else continue
    dots.push(Dot { measurement, magnitude })
  }

  dots
}

fn arrows_at(diary: Diary, analysis: Analysis, stage: Stage) -> List<Arrow> {
  claim has_the_arrows(result, diary, analysis, stage)

  readings.limits(diary).filter_map(limit => {
    Arrow { limit, magnitude: try analysis.reduce(limit.entry, limit.fainter_than, stage) }
  })
}

// Follows a stretch's curve over those of the days that are both in it and in the table.
fn follow_curve(
  analysis: Analysis,
  stretch: Stretch,
  stage: Stage,
  from: Int,
  to: Int,
) -> List<Sample>? {
  fitted = try stretch.curve
  rows = analysis.distances.rows
  var first = max(from, rows[0].date.day_number())
  var last = min(to, rows[rows.size - 1].date.day_number())
  if stretch.span.start is some(start) { first = max(first, start.day_number()) }
  if stretch.span.end is some(end) { last = min(last, end.day_number() - 1) }
  List.filled_by(samples, i => {
    row = analysis.distances.at(date_of(first + (last - first) * i / (samples - 1)))
      else panic("the table covers the nights that the curve was fitted to")
    magnitude = fitted.law.magnitude(row) - analysis.distance_effect(row, stage)
    Sample { date: row.date, magnitude, uncertainty: forecast.uncertainty(fitted, row) }
  })
}

fn reaches_within(frame: Frame, diary: Diary, analysis: Analysis) -> List<Reach> {
  all = diary.instruments.map((instrument, it) => {
    Reach { instrument, magnitude: F64(it.reach) - analysis.offset(instrument) }
  })

  all.filter(reach => 5.0 < frame.y(reach.magnitude) < 100.0)
}
