// Puts the steps together: from a diary to its offsets, and each stretch's curve and outbursts.
import time { Date }
import ./breaks { Breaks, Span }
import ./curve { earth_term, sun_term, usual_activity }
import ./diary { Diary, Entry, InstrumentId }
import ./distances { Row, Table }
import ./magnitude { Hundredths, Magnitude }
import ./nights { Night }
import ./offsets { Look, Offset }
import ./outbursts { Episode }
import ./readings { Measurement }
import ./stretches { Placed, Stretch, beyond_offsets, counts_as_good, is_good }

part references, proofs/analysis

// Each stage takes one more effect out of an estimate.
pub type Stage = as_judged | matched | without_earth | without_sun

// Whether a stage still shows the comet as it looks in the sky.
pub fn Stage.is_apparent(self) -> Bool { self is :as_judged | :matched }

// How an estimate counts. One that's `off_curve` is far from it, but not by a sudden rise.
pub type Standing = ordinary | outburst | unconfirmed | off_curve | hazy | unmatched | no_distances

pub type Analysis {
  pub readonly distances: Table,
  pub readonly offsets: Map<InstrumentId, Offset>,
  pub readonly stretches: List<Stretch>,
}
  claim not @stretches.is_empty()
  // Each stretch is over before the next one starts.
  claim every later in 0..@stretches.size {
    every earlier in 0..later { @stretches[earlier].span.is_before(@stretches[later].span) }
  }

pub fn Analysis.latest(self) -> read Stretch { @stretches[@stretches.size - 1] }

pub fn Analysis.stretch_on(self, night: Date) -> read Stretch {
  claim @has(result) and result.span.has(night)
  claim every it in @stretches { not it.span.has(night) or identical(it, result) }

  @stretches[@stretches.find_where(it => it.span.has(night)) else panic("each date has a stretch")]
}

pub spec fn Analysis.has(self, stretch: Stretch) -> Bool {
  any it in @stretches { identical(it, stretch) }
}

// The episodes of every stretch, in order.
pub fn Analysis.episodes(self) -> List<Episode> { @stretches.flat_map(it => it.episodes) }

// Returns the confirmed outbursts that the other analysis doesn't have, between the same two
// nights.
pub fn Analysis.outbursts_not_in(self, other: Analysis) -> List<Episode> {
  shared =
    other.episodes().filter(it => it.is_confirmed()).map(it => (it.first().date, it.last().date))
  @episodes().filter(it => it.is_confirmed() and not shared.has((it.first().date, it.last().date)))
}

pub fn Analysis.of(diary: Diary) -> Analysis {
  spec placed = place(readings.measurements(diary), diary.distances)
  claim result.is_made_from(placed, diary.distances, diary.breaks)
  claim every stretch in result.stretches { result.has_true_nights(stretch, diary) }

  measurements = readings.measurements(diary)
  found =
    analyse(measurements, diary.distances, diary.breaks, diary.instruments.keys(), diary.reference)
  proof stretches_have_true_nights(found, diary, placed)
  found
}

// No miss, and no number of them, changes an offset, the curve, a night's grade or an outburst.
pub proof fn misses_change_nothing(a: Diary, b: Diary) {
  require a.differs_only_in_misses(b)

  claim if Analysis.of(a) returns first and Analysis.of(b) returns second {
    identical(first, second)
  }

  readings.misses_change_no_measurement(a, b)
}

// Except through the offsets, nothing that's logged outside a stretch changes its curve, its nights
// or its outbursts, and neither does any other break or held n.
pub proof fn stretches_are_independent(a: Diary, b: Diary, span: Span) {
  require identical(a.distances, b.distances)
  require within(span, readings.measurements(a)) == within(span, readings.measurements(b))

  claim if Analysis.of(a) returns first
      and Analysis.of(b) returns second
      and identical(first.offsets, second.offsets) {
    every one in first.stretches {
      every other in second.stretches {
        one.span != span or other.span != span or identical(one, other)
      }
    }
  }

  // Each diary's stretch is made from its own nights, and those are the same in both.
  placing_keeps_dates(span, readings.measurements(a), a.distances)
}

// This is never given the limits, so they can't move an offset, the curve or an outburst.
fn analyse(
  measurements: [Measurement],
  distances: Table,
  breaks: Breaks,
  instruments: [InstrumentId],
  chosen: InstrumentId?,
) -> Analysis {
  claim result.is_made_from(place(measurements, distances), distances, breaks)

  placed = place(measurements, distances)
  sources = Sources { placed, looks: looks_of(placed), distances, breaks, instruments }
  reference =
    usual_reference(sources.looks, instruments, chosen) else return sources.on_scale(Map())
  usual = sources.on_scale_of(reference)
  if reference == chosen { usual } else { sources.by_kept_reference(usual) else usual }
}

// All that an analysis is made from, whichever instrument turns out to be the reference.
data Sources {
  placed: [Placed],
  looks: List<Look>,
  distances: read Table,
  breaks: read Breaks,
  instruments: [InstrumentId],
}

fn place(measurements: [Measurement], distances: Table) -> List<Placed> {
  measurements.filter_map(it => {
    Placed { entry: it.entry, magnitude: it.magnitude, row: try distances.at(it.entry.night) }
  })
}

fn Sources.on_scale_of(self, reference: InstrumentId) -> Analysis {
  break_days = @breaks.all.map(it => Int(it.date.day_number()))
  @on_scale(offsets.learn(@looks, @instruments, reference, break_days))
}

fn Sources.on_scale(self, learned: Map<InstrumentId, Offset>) -> Analysis {
  claim result.is_made_from(@placed, @distances, @breaks) and identical(result.offsets, learned)

  found = @breaks.spans().map(span => {
    Stretch.of(span, @placed.filter(it => span.has(it.entry.night)), learned)
  })

  Analysis { distances: @distances, offsets: learned, stretches: found }
}

// Over the few days that part two paired looks, the usual n removes distance well enough.
fn looks_of(placed: [Placed]) -> List<Look> {
  placed.filter(it => it.entry.sky != :hazy).map(it => Look {
    day: it.day(),
    instrument: it.entry.instrument,
    level: F64(it.magnitude) - earth_term(it.row) - usual_activity * sun_term(it.row),
  })
}

// A good estimate has distances, no haze, and an instrument whose offset is known.
pub spec fn Analysis.counts_as_good(self, entry: Entry) -> Bool {
  @distances.at(entry.night) is not none and counts_as_good(entry, @offsets)
}

pub fn Analysis.offset(self, instrument: InstrumentId) -> F64 { @offsets[instrument].fainter_by() }

// Returns how much of a magnitude a stage puts down to distance.
pub fn Analysis.distance_effect(self, row: Row, stage: Stage) -> F64 {
  match stage {
    :as_judged | :matched => 0.0
    :without_earth => earth_term(row)
    :without_sun => earth_term(row) + @stretch_on(row.date).activity() * sun_term(row)
  }
}

// Returns an entry's magnitude at a stage, or none if that needs distances that the table lacks.
pub fn Analysis.reduce(self, entry: Entry, magnitude: Magnitude, stage: Stage) -> F64? {
  if stage == :as_judged { return F64(magnitude) }
  matched = F64(magnitude) - @offset(entry.instrument)
  if stage == :matched { return matched }
  matched - @distance_effect(try @distances.at(entry.night), stage)
}

// How much brighter than its stretch's curve an estimate was.
pub fn Analysis.excess(self, measurement: Measurement) -> F64? {
  (try @stretch_on(measurement.entry.night).curve).law.absolute
    - try @reduce(measurement.entry, measurement.magnitude, :without_sun)
}

// The same for several estimates of one night, taken together.
pub fn Analysis.night_excess(self, night: [Measurement]) -> Hundredths? {
  placed = place(night, @distances)
  fitted = try @stretch_on((try placed.first()).entry.night).curve
  stretches.excess(placed, @offsets, fitted)
}

// An estimate counts as an outburst just when it's good, and its night is in a confirmed one.
pub spec fn Analysis.is_in_outburst(self, entry: Entry) -> Bool {
  @counts_as_good(entry) and any stretch in @stretches {
    any episode in stretch.episodes {
      episode.is_confirmed() and any night in episode.nights { night.date == entry.night }
    }
  }
}

pub fn Analysis.standing(self, measurement: Measurement) -> Standing {
  claim (result == :outburst) == @is_in_outburst(measurement.entry)

  entry = measurement.entry
  if @distances.at(entry.night) is none { return :no_distances }
  if entry.sky == :hazy { return :hazy }
  if not is_good(entry, @offsets) { return :unmatched }

  stretch = @stretch_on(entry.night)

  // No other stretch has this night, so no other's outburst can.
  prove every it in @stretches {
    it.span.has(entry.night) or every episode in it.episodes {
      every night in episode.nights { night.date != entry.night }
    }
  }

  for episode in stretch.episodes {
    if episode.nights.any(night => night.date == entry.night) {
      return if episode.is_confirmed() { :outburst } else { :unconfirmed }
    }
  }

  night = stretch.nights.first_where(it => it.date == entry.night) else return :ordinary
  if stretch.is_off_curve(night.excess) { :off_curve } else { :ordinary }
}
