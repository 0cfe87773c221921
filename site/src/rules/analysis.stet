// Puts the steps together: from a diary to its offsets, its curve and its outbursts.
import ./curve { earth_term, sun_term, usual_activity }
import ./diary { Diary, Entry, InstrumentId }
import ./distances { Row, Table }
import ./magnitude { Magnitude }
import ./offsets { Look, Offset }
import ./readings { Measurement }
import ./stretches { Placed, Stretch, is_dependable, is_sound }

// Each stage takes one more effect out of an estimate.
pub type Stage = as_judged | matched | without_earth | without_sun

// Whether a stage still shows the comet as it looks in the sky.
pub fn Stage.is_apparent(self) -> Bool { self is :as_judged | :matched }

// How an estimate counts. One that's `off_curve` is far from it, but not by a sudden rise.
pub type Standing = ordinary | outburst | unconfirmed | off_curve | hazy | unmatched | no_distances

pub type Analysis {
  pub readonly distances: Table,
  pub readonly offsets: Map<InstrumentId, Offset>,
  pub readonly stretches: List<Stretch>,
}
  claim not @stretches.is_empty()

pub fn Analysis.latest(self) -> read Stretch { @stretches[@stretches.size - 1] }

pub fn Analysis.of(diary: Diary) -> Analysis {
  claim identical(result.distances, diary.distances)

  // A night is good just when the diary has a good estimate with its date.
  claim every night in result.latest().nights {
    night.is_dependable == any _, entry in diary.entries {
      entry.night == night.date and entry.sighting is :seen(_, _, _) and result.is_good(entry)
    }
  }

  // Once there's a curve, no estimate that has distances is left out of the nights.
  claim result.latest().curve is none or every _, entry in diary.entries {
    entry.sighting is :missed(_)
      or diary.distances.at(entry.night) is none
      or any night in result.latest().nights { night.date == entry.night }
  }

  analyse(readings.measurements(diary), diary.distances, diary.instruments.keys(), diary.reference)
}

// No miss, and no number of them, changes an offset, the curve, a night's grade or an outburst.
pub proof fn misses_change_nothing(a: Diary, b: Diary) {
  require a.differs_only_in_misses(b)

  claim if Analysis.of(a) returns first and Analysis.of(b) returns second {
    identical(first, second)
  }

  readings.misses_change_no_measurement(a, b)
}

// This is never given the limits, so they can't move an offset, the curve or an outburst.
fn analyse(
  measurements: [Measurement],
  distances: Table,
  instruments: [InstrumentId],
  chosen: InstrumentId?,
) -> Analysis {
  claim identical(result.distances, distances)
  claim every night in result.latest().nights {
    night.is_dependable
      == any it in measurements { it.entry.night == night.date and result.is_good(it.entry) }
  }

  claim result.latest().curve is none or every it in measurements {
    distances.at(it.entry.night) is none
      or any night in result.latest().nights { night.date == it.entry.night }
  }

  placed = measurements.filter_map(it => {
    Placed { entry: it.entry, magnitude: it.magnitude, row: try distances.at(it.entry.night) }
  })

  looks = looks_of(placed)
  reference =
    reference_for(looks, instruments, chosen) else return on_scale(placed, distances, Map())
  usual = on_scale(placed, distances, offsets.learn(looks, instruments, reference))
  if reference == chosen { return usual }

  // Following an outburst in a new instrument mustn't set aside the nights that it rose from. So
  // one that was the reference during an outburst stays so, until the two are matched.
  for id in instruments {
    if usual.offsets[id].is_known() { continue }
    earlier = on_scale(placed, distances, offsets.learn(looks, instruments, id))
    was_reference = earlier.latest().likely_outburst_nights().any(night => {
      reference_for(looks.filter(it => it.day <= night.date.day_number()), instruments, none) == id
    })

    if was_reference { return earlier }
  }

  usual
}

fn on_scale(placed: [Placed], distances: Table, learned: Map<InstrumentId, Offset>) -> Analysis {
  claim identical(result.distances, distances) and identical(result.offsets, learned)
  claim every night in result.latest().nights {
    night.is_dependable
      == any it in placed { it.entry.night == night.date and is_sound(it.entry, learned) }
  }

  claim result.latest().curve is none or every it in placed {
    any night in result.latest().nights { night.date == it.entry.night }
  }

  Analysis { distances, offsets: learned, stretches: [Stretch.of(placed, learned)] }
}

// Over the few days that part two paired looks, the usual n removes distance well enough.
fn looks_of(placed: [Placed]) -> List<Look> {
  placed.filter(it => it.entry.sky != :hazy).map(it => Look {
    day: it.day(),
    instrument: it.entry.instrument,
    level: F64(it.magnitude) - earth_term(it.row) - usual_activity * sun_term(it.row),
  })
}

// The reference is the chosen instrument if it has been used, and otherwise the most used.
fn reference_for(
  looks: [Look],
  instruments: [InstrumentId],
  chosen: InstrumentId?,
) -> InstrumentId? {
  instruments.min_by(id => {
    uses = looks.count(look => look.instrument == id)
    (not (id == chosen and uses > 0), -uses)
  })
}

// A good estimate has distances, no haze, and an instrument whose offset is known.
pub spec fn Analysis.is_good(self, entry: Entry) -> Bool {
  @distances.at(entry.night) is not none and is_sound(entry, @offsets)
}

pub fn Analysis.offset(self, instrument: InstrumentId) -> F64 { @offsets[instrument].fainter_by() }

// Only an instrument that has an estimate to compare with can set the scale.
pub fn Analysis.can_be_reference(self, diary: Diary, instrument: InstrumentId) -> Bool {
  diary.entries.any((_, entry) => {
    entry.instrument == instrument
      and entry.sighting is :seen(_, _, _)
      and entry.sky != :hazy
      and @distances.at(entry.night) is not none
  })
}

// Returns how much of a magnitude a stage puts down to distance.
pub fn Analysis.distance_effect(self, row: Row, stage: Stage) -> F64 {
  match stage {
    :as_judged | :matched => 0.0
    :without_earth => earth_term(row)
    :without_sun => earth_term(row) + @latest().activity() * sun_term(row)
  }
}

// Returns an entry's magnitude at a stage, or none if that needs distances that the table lacks.
pub fn Analysis.reduce(self, entry: Entry, magnitude: Magnitude, stage: Stage) -> F64? {
  if stage == :as_judged { return F64(magnitude) }
  matched = F64(magnitude) - @offset(entry.instrument)
  if stage == :matched { return matched }
  matched - @distance_effect(try @distances.at(entry.night), stage)
}

// How much brighter than the curve an estimate was.
pub fn Analysis.excess(self, measurement: Measurement) -> F64? {
  (try @latest().curve).law.absolute
    - try @reduce(measurement.entry, measurement.magnitude, :without_sun)
}

// An estimate counts as an outburst just when it's good, and its night is in a confirmed one.
pub spec fn Analysis.is_in_outburst(self, entry: Entry) -> Bool {
  @is_good(entry) and any episode in @latest().episodes {
    episode.is_confirmed() and any night in episode.nights { night.date == entry.night }
  }
}

pub fn Analysis.standing(self, measurement: Measurement) -> Standing {
  claim (result == :outburst) == @is_in_outburst(measurement.entry)

  entry = measurement.entry
  if @distances.at(entry.night) is none { return :no_distances }
  if entry.sky == :hazy { return :hazy }
  if not is_dependable(entry, @offsets) { return :unmatched }

  for episode in @latest().episodes {
    if episode.nights.any(night => night.date == entry.night) {
      return if episode.is_confirmed() { :outburst } else { :unconfirmed }
    }
  }

  night = @latest().nights.first_where(it => it.date == entry.night) else return :ordinary
  if @latest().is_off_curve(night.excess) { :off_curve } else { :ordinary }
}
