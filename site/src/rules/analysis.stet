// Puts the steps together: from a diary to its offsets, its curve and its outbursts.
import time { Date }
import ./averages { weighted_mean }
import ./curve { Curve, Point, earth_term, sun_term, usual_activity }
import ./diary { Diary, Entry, InstrumentId }
import ./distances { Row, Table }
import ./magnitude { Hundredths, Magnitude, to_hundredths }
import ./offsets { Look, Offset }
import ./outbursts { Episode, Night }
import ./readings { Measurement }
import ./rises { GoodNight }
import ./underlying

part proofs/analysis

// Two instruments seldom read this far apart.
const beyond_offsets: Hundredths = 1.5

// Each stage takes one more effect out of an estimate.
pub type Stage = as_judged | matched | without_earth | without_sun

// Whether a stage still shows the comet as it looks in the sky.
pub fn Stage.is_apparent(self) -> Bool { self is :as_judged | :matched }

// How an estimate counts. One that's `off_curve` is far from it, but not by a sudden rise.
pub type Standing = ordinary | outburst | unconfirmed | off_curve | hazy | unmatched | no_distances

// What the page says of an episode. One that's `awaiting` may yet be confirmed.
pub type Verdict = confirmed | awaiting | unconfirmed

pub type Analysis {
  pub readonly distances: Table,
  pub readonly offsets: Map<InstrumentId, Offset>,
  pub readonly curve: Curve? = none,
  pub readonly nights: List<Night> = [],
  pub readonly episodes: List<Episode> = [],
}
  // A date is one night, however many estimates it has.
  claim outbursts.is_in_order(@nights)
  // No night is unusual unless it's half a magnitude above the curve.
  claim every night in @nights { not night.is_unusual() or night.excess >= 0.5 }
  claim outbursts.are_episodes_of(@episodes, @nights) and outbursts.are_apart(@episodes)

// A measurement that the table has distances for.
data Placed { entry: Entry, magnitude: Magnitude, row: Row }

fn Placed.day(self) -> Int { @entry.night.day_number() }

pub fn Analysis.of(diary: Diary) -> Analysis {
  claim identical(result.distances, diary.distances)

  // A night is good just when the diary has a good estimate with its date.
  claim every night in result.nights {
    night.is_dependable == any _, entry in diary.entries {
      entry.night == night.date and entry.sighting is :seen(_, _, _) and result.is_good(entry)
    }
  }

  // Once there's a curve, no estimate that has distances is left out of the nights.
  claim result.curve is none or every _, entry in diary.entries {
    entry.sighting is :missed(_)
      or diary.distances.at(entry.night) is none
      or any night in result.nights { night.date == entry.night }
  }

  analyse(readings.measurements(diary), diary.distances, diary.instruments.keys(), diary.reference)
}

// No miss, and no number of them, changes an offset, the curve, a night's grade or an outburst.
pub proof fn misses_change_nothing(a: Diary, b: Diary) {
  require a.differs_only_in_misses(b)

  claim if Analysis.of(a) returns first and Analysis.of(b) returns second {
    identical(first, second)
  }

  readings.misses_change_no_measurement(a, b)
}

// This is never given the limits, so they can't move an offset, the curve or an outburst.
fn analyse(
  measurements: [Measurement],
  distances: Table,
  instruments: [InstrumentId],
  chosen: InstrumentId?,
) -> Analysis {
  claim identical(result.distances, distances)
  claim every night in result.nights {
    night.is_dependable
      == any it in measurements { it.entry.night == night.date and result.is_good(it.entry) }
  }

  claim result.curve is none or every it in measurements {
    distances.at(it.entry.night) is none
      or any night in result.nights { night.date == it.entry.night }
  }

  placed = measurements.filter_map(it => {
    Placed { entry: it.entry, magnitude: it.magnitude, row: try distances.at(it.entry.night) }
  })

  looks = looks_of(placed)
  reference = reference_for(looks, instruments, chosen)
    else return Analysis { distances, offsets: Map() }
  usual = on_scale(placed, distances, offsets.learn(looks, instruments, reference))
  if reference == chosen { return usual }

  // Following an outburst in a new instrument mustn't set aside the nights that it rose from. So
  // one that was the reference during an outburst stays so, until the two are matched.
  for id in instruments {
    if usual.offsets[id].is_known() { continue }
    earlier = on_scale(placed, distances, offsets.learn(looks, instruments, id))
    was_reference = earlier.likely_outburst_nights().any(night => {
      reference_for(looks.filter(it => it.day <= night.date.day_number()), instruments, none) == id
    })

    if was_reference { return earlier }
  }

  usual
}

// The nights of the confirmed outbursts, and those that are set aside but too bright for an offset
// to explain, if there's more than one.
fn Analysis.likely_outburst_nights(self) -> List<Night> {
  confirmed = @episodes.filter(it => it.is_confirmed()).flat_map(it => it.nights)
  too_bright =
    @nights.filter(it => it.is_unusual() and not it.is_dependable and it.excess >= beyond_offsets)
  if too_bright.size < 2 { confirmed } else { confirmed + too_bright }
}

fn on_scale(placed: [Placed], distances: Table, learned: Map<InstrumentId, Offset>) -> Analysis {
  claim identical(result.distances, distances) and identical(result.offsets, learned)
  claim every night in result.nights {
    night.is_dependable
      == any it in placed { it.entry.night == night.date and is_sound(it.entry, learned) }
  }

  claim result.curve is none or every it in placed {
    any night in result.nights { night.date == it.entry.night }
  }

  var analysis = Analysis { distances, offsets: learned }

  by_night = group_by_night(placed)
  dependable = by_night.filter(night => analysis.has_dependable(night))
  good =
    dependable.map(night => GoodNight { date: night[0].entry.night, point: analysis.point(night) })
  fitted = underlying.curve_of(good) else return analysis

  nights = analysis.measure(by_night, fitted)
  proof good_nights_have_good_estimates(learned, placed, by_night, nights)
  analysis.curve = fitted
  analysis.nights = outbursts.graded(nights, fitted.jump_hundredths())
  analysis.episodes = outbursts.episodes(analysis.nights)
  analysis
}

fn Analysis.measure(self, by_night: [List<Placed>], fitted: Curve) -> List<Night> {
  proved require every group in by_night { not group.is_empty() }
  claim are_measured(result, by_night, @offsets)

  var nights = List<Night>()
  for at, group in by_night {
    invariant are_measured(nights, by_night[..at], @offsets)

    nights.push(Night {
      date: group[0].entry.night,
      excess: to_hundredths(fitted.law.excess(@point(group))),
      is_dependable: @has_dependable(group),
    })
  }

  nights
}

// Over the few days that part two paired looks, the usual n removes distance well enough.
fn looks_of(placed: [Placed]) -> List<Look> {
  placed.filter(it => it.entry.sky != :hazy).map(it => Look {
    day: it.day(),
    instrument: it.entry.instrument,
    level: F64(it.magnitude) - earth_term(it.row) - usual_activity * sun_term(it.row),
  })
}

// The reference is the chosen instrument if it has been used, and otherwise the most used.
fn reference_for(
  looks: [Look],
  instruments: [InstrumentId],
  chosen: InstrumentId?,
) -> InstrumentId? {
  instruments.min_by(id => {
    uses = looks.count(look => look.instrument == id)
    (not (id == chosen and uses > 0), -uses)
  })
}

fn group_by_night(placed: [Placed]) -> List<List<Placed>> {
  claim are_nights_from(result, placed)
  claim every it in placed {
    any group in result { group.has(it) }
  }

  sorted = placed.sorted_by(it => it.day())
  var groups = List<List<Placed>>()
  for at, it in sorted {
    invariant are_nights_from(groups, sorted)
    invariant every group in groups {
      every later in at..sorted.size { group[0].day() <= sorted[later].day() }
    }

    invariant every earlier in 0..at {
      any group in groups { group.has(sorted[earlier]) }
    }

    if groups.last() is some(group) and group[0].entry.night == it.entry.night {
      groups[groups.size - 1].push(it)
    } else {
      groups.push([it])
    }
  }

  groups
}

// A good estimate has distances, no haze, and an instrument whose offset is known.
pub spec fn Analysis.is_good(self, entry: Entry) -> Bool {
  @distances.at(entry.night) is not none and is_sound(entry, @offsets)
}

spec fn is_sound(entry: Entry, learned: Map<InstrumentId, Offset>) -> Bool {
  entry.sky != :hazy and learned.get(entry.instrument) is some(offset) and offset is not :unknown(_)
}

fn Analysis.is_dependable(self, entry: Entry) -> Bool {
  entry.sky != :hazy and @offsets[entry.instrument].is_known()
}

fn Analysis.has_dependable(self, night: [Placed]) -> Bool {
  night.any(it => @is_dependable(it.entry))
}

// A night is one point however many estimates it has, and its doubtful ones only count if it has no
// others.
fn Analysis.point(self, night: [Placed]) -> Point {
  is_choosy = @has_dependable(night)
  counted = night.filter(it => not is_choosy or @is_dependable(it.entry))
  matched = weighted_mean(
    counted,
    it => F64(it.magnitude) - @offset(it.entry.instrument),
    it => it.entry.sky.weight,
  )
  weight = counted.map(it => it.entry.sky.weight).max() else panic("a night has an estimate")
  Point { sun_term: sun_term(night[0].row), level: matched - earth_term(night[0].row), weight }
}

pub fn Analysis.offset(self, instrument: InstrumentId) -> F64 { @offsets[instrument].fainter_by() }

// Only an instrument that has an estimate to compare with can set the scale.
pub fn Analysis.can_be_reference(self, diary: Diary, instrument: InstrumentId) -> Bool {
  diary.entries.any((_, entry) => {
    entry.instrument == instrument
      and entry.sighting is :seen(_, _, _)
      and entry.sky != :hazy
      and @distances.at(entry.night) is not none
  })
}

pub fn Analysis.activity(self) -> F64 { @curve?.law.activity else usual_activity }

// Whether there's a curve, but one that can't be followed forward.
pub fn Analysis.defies_distance(self) -> Bool {
  @curve is some(fitted) and not fitted.follows_distance()
}

pub fn Analysis.has_low_activity(self) -> Bool {
  @curve is some(fitted) and fitted.is_activity_low()
}

// Returns how much of a magnitude a stage puts down to distance.
pub fn Analysis.distance_effect(self, row: Row, stage: Stage) -> F64 {
  match stage {
    :as_judged | :matched => 0.0
    :without_earth => earth_term(row)
    :without_sun => earth_term(row) + @activity() * sun_term(row)
  }
}

// Returns an entry's magnitude at a stage, or none if that needs distances that the table lacks.
pub fn Analysis.reduce(self, entry: Entry, magnitude: Magnitude, stage: Stage) -> F64? {
  if stage == :as_judged { return F64(magnitude) }
  matched = F64(magnitude) - @offset(entry.instrument)
  if stage == :matched { return matched }
  matched - @distance_effect(try @distances.at(entry.night), stage)
}

// How much brighter than the curve an estimate was.
pub fn Analysis.excess(self, measurement: Measurement) -> F64? {
  (try @curve).law.absolute - try @reduce(measurement.entry, measurement.magnitude, :without_sun)
}

// An estimate counts as an outburst just when it's good, and its night is in a confirmed one.
pub spec fn Analysis.is_in_outburst(self, entry: Entry) -> Bool {
  @is_good(entry) and any episode in @episodes {
    episode.is_confirmed() and any night in episode.nights { night.date == entry.night }
  }
}

pub fn Analysis.standing(self, measurement: Measurement) -> Standing {
  claim (result == :outburst) == @is_in_outburst(measurement.entry)

  entry = measurement.entry
  if @distances.at(entry.night) is none { return :no_distances }
  if entry.sky == :hazy { return :hazy }
  if not @is_dependable(entry) { return :unmatched }

  for episode in @episodes {
    if episode.nights.any(night => night.date == entry.night) {
      return if episode.is_confirmed() { :outburst } else { :unconfirmed }
    }
  }

  night = @nights.first_where(it => it.date == entry.night) else return :ordinary
  if @is_off_curve(night.excess) { :off_curve } else { :ordinary }
}

fn Analysis.is_off_curve(self, excess: Hundredths) -> Bool {
  @curve is some(fitted) and excess.abs() >= to_hundredths(fitted.threshold())
}

// Returns how much brighter than the curve the latest quiet nights have been, if that's too much to
// be chance. The comet has then left its law, and a forecast from that law is in doubt.
pub fn Analysis.drift(self) -> Hundredths? {
  [.., a, b, c] = @nights.filter(night => night.is_quiet()) else return none
  middle = [a.excess, b.excess, c.excess].sorted()[1]
  if @is_off_curve(middle) { middle } else { none }
}

pub fn Analysis.verdict(self, episode: Episode) -> Verdict {
  claim (result == :confirmed) == episode.is_confirmed()

  if episode.is_confirmed() {
    :confirmed
  } else if @is_open(episode) {
    :awaiting
  } else {
    :unconfirmed
  }
}

// Whether nothing has yet shown that the comet settled after this episode.
pub fn Analysis.is_open(self, episode: Episode) -> Bool {
  last = episode.last().date
  is_confirmed = episode.is_confirmed()
  is_latest = is_confirmed and not @episodes.any(it => it.first().date > last and it.is_confirmed())
  @nights.all(night => {
    night.date <= last
      or (not night.is_quiet() and time.days_between(last, night.date) <= outbursts.max_days_apart)
      or (is_confirmed and not night.is_dependable)
      or (is_latest and night.is_unusual())
  })
}

// Returns the latest good night of a confirmed outburst that's not yet seen to end.
pub fn Analysis.outburst_in_progress(self) -> Night? {
  claim (result is none) == every it in @episodes { not it.is_confirmed() or not @is_open(it) }
  claim if result is some(latest) {
    any episode in @episodes {
      episode.is_confirmed()
        and @is_open(episode)
        and episode.nights.has(latest)
        and latest.is_dependable
        and every night in episode.nights { not night.is_dependable or night.date <= latest.date }
    }
  }

  episode = try @episodes.last_where(it => it.is_confirmed() and @is_open(it))
  episode.nights.filter(night => night.is_dependable).max_by(night => night.date)
}
