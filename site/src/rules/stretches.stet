// What the nights of one stretch say: its curve and its outbursts, as if they were the whole diary.
import time
import ./averages { weighted_mean }
import ./breaks { Span }
import ./breakup
import ./curve { Curve, Point, earth_term, sun_term, usual_activity }
import ./diary { Entry, InstrumentId }
import ./distances { Row }
import ./grading { MeasuredNight }
import ./magnitude { Hundredths, Magnitude, to_hundredths }
import ./nights { Estimate, Night, max_days_apart }
import ./offsets { Offset }
import ./outbursts { Episode }
import ./rises { GoodNight }
import ./underlying

part proofs/stretches

// Two instruments seldom read this far apart.
pub const beyond_offsets: Hundredths = 1.5

// What the page says of an episode. One that's `awaiting` may yet be confirmed.
pub type Verdict = confirmed | awaiting | unconfirmed

// `nights` is empty until there's a curve.
pub type Stretch {
  pub readonly span: Span,
  pub readonly good_nights: Int,
  pub readonly curve: Curve? = none,
  pub readonly nights: List<Night> = [],
  pub readonly episodes: List<Episode> = [],
}
  claim (@curve is none) == (@good_nights < 3)
  // No night moves a held n.
  claim @span.held is not some(held)
    or @curve is not some(it)
    or identical(it.law.activity, F64(held))
  // No night of another stretch can confirm an outburst in this one.
  claim every night in @nights { @span.has(night.date) }
  // A date is one night, however many estimates it has.
  claim outbursts.is_in_order(@nights)
  // No night is unusual unless it's half a magnitude above the curve.
  claim every night in @nights { not night.is_unusual() or night.excess >= 0.5 }
  claim outbursts.are_episodes_of(@episodes, @nights) and outbursts.are_apart(@episodes)

// A measurement that the table has distances for.
pub data Placed { entry: Entry, magnitude: Magnitude, row: Row }

pub fn Placed.day(self) -> Int { @entry.night.day_number() }

pub fn Stretch.of(span: Span, placed: [Placed], learned: Map<InstrumentId, Offset>) -> Stretch {
  proved require every it in placed { span.has(it.entry.night) }
  claim result.span == span and result.is_true_to(placed, learned)

  by_night = group_by_night(placed)
  good = good_nights(by_night, learned)
  found = if span.held is some(held) {
    underlying.held_curve_of(good, F64(held))
  } else {
    underlying.curve_of(good)
  }

  fitted = found else return Stretch { span, good_nights: good.size }

  measured = measure(by_night, learned, fitted, good)
  nights = grading.graded(measured, fitted.jump_hundredths())
  proof nights_are_true_to_estimates(learned, placed, by_night, measured, nights)
  episodes = outbursts.episodes(nights)
  Stretch { span, good_nights: good.size, curve: fitted, nights, episodes }
}

fn group_by_night(placed: [Placed]) -> List<List<Placed>> {
  claim are_nights_from(result, placed)
  claim every it in placed {
    any group in result { group.has(it) }
  }

  sorted = placed.sorted_by(it => it.day())
  var groups = List<List<Placed>>()
  for at, it in sorted {
    invariant are_nights_from(groups, sorted)
    invariant every group in groups {
      every later in at..sorted.size { group[0].day() <= sorted[later].day() }
    }

    invariant every earlier in 0..at {
      any group in groups { group.has(sorted[earlier]) }
    }

    if groups.last() is some(group) and group[0].entry.night == it.entry.night {
      groups[groups.size - 1].push(it)
    } else {
      groups.push([it])
    }
  }

  groups
}

fn good_nights(by_night: [List<Placed>], learned: Map<InstrumentId, Offset>) -> List<GoodNight> {
  by_night.filter_map(night => {
    if not has_good_estimate(night, learned) { return none }
    GoodNight { date: night[0].entry.night, point: point(night, learned) }
  })
}

fn measure(
  by_night: [List<Placed>],
  learned: Map<InstrumentId, Offset>,
  fitted: Curve,
  good: [GoodNight],
) -> List<MeasuredNight> {
  proved require every group in by_night {
    not group.is_empty() and every it in group { it.entry.night == group[0].entry.night }
  }

  claim are_measured(result, by_night, learned)

  before_breakup = breakup.curve_before(good)
  var nights = List<MeasuredNight>()
  for at, group in by_night {
    invariant are_measured(nights, by_night[..at], learned)

    date = group[0].entry.night
    nights.push(MeasuredNight {
      date,
      excess: excess(group, learned, fitted),
      is_good: has_good_estimate(group, learned),
      estimates: good_estimates(group, learned, fitted),
      may_start_episode: before_breakup is not some(before)
        or breakup.has_risen(before, good, date, point(group, learned)),
    })
  }

  nights
}

// How much brighter than the curve these estimates of one night were, taken together.
pub fn excess(night: [Placed], learned: Map<InstrumentId, Offset>, fitted: Curve) -> Hundredths {
  to_hundredths(fitted.law.excess(point(night, learned)))
}

fn good_estimates(
  night: [Placed],
  learned: Map<InstrumentId, Offset>,
  fitted: Curve,
) -> List<Estimate> {
  claim every estimate in result {
    any it in night {
      counts_as_good(it.entry, learned) and it.entry.ut == estimate.ut
    }
  }

  night.filter_map(it => {
    if not is_good(it.entry, learned) { return none }
    Estimate { excess: excess([it], learned, fitted), ut: it.entry.ut }
  })
}

// What the claims mean by a good estimate. It's written apart from `is_good`, so that a slip in
// that can't change them too.
pub spec fn counts_as_good(entry: Entry, learned: Map<InstrumentId, Offset>) -> Bool {
  entry.sky != :hazy and learned.get(entry.instrument) is some(offset) and offset is not :unknown(_)
}

// Whether an estimate that has distances is good. Any other is set aside.
pub fn is_good(entry: Entry, learned: Map<InstrumentId, Offset>) -> Bool {
  entry.sky != :hazy and learned[entry.instrument].is_known()
}

fn has_good_estimate(night: [Placed], learned: Map<InstrumentId, Offset>) -> Bool {
  night.any(it => is_good(it.entry, learned))
}

// A night is one point however many estimates it has, and those that are set aside only count if it
// has no others.
fn point(night: [Placed], learned: Map<InstrumentId, Offset>) -> Point {
  is_choosy = has_good_estimate(night, learned)
  counted = night.filter(it => not is_choosy or is_good(it.entry, learned))
  matched = weighted_mean(
    counted,
    it => F64(it.magnitude) - learned[it.entry.instrument].fainter_by(),
    it => it.entry.sky.weight,
  )
  weight = counted.map(it => it.entry.sky.weight).max() else panic("a night has an estimate")
  Point { sun_term: sun_term(night[0].row), level: matched - earth_term(night[0].row), weight }
}

// A held n is the stretch's own even before there's a curve.
pub fn Stretch.activity(self) -> F64 {
  if @span.held is some(held) { F64(held) } else { @curve?.law.activity else usual_activity }
}

// Whether there's a curve, but one that can't be followed forward.
pub fn Stretch.defies_distance(self) -> Bool {
  @curve is some(fitted) and not fitted.follows_distance()
}

pub fn Stretch.is_off_curve(self, excess: Hundredths) -> Bool {
  @curve is some(fitted) and excess.abs() >= to_hundredths(fitted.threshold())
}

pub fn Stretch.verdict(self, episode: Episode) -> Verdict {
  claim (result == :confirmed) == episode.is_confirmed()

  // No night that's still to come can confirm one before a break.
  claim result != :awaiting or @span.end is none

  if episode.is_confirmed() {
    :confirmed
  } else if @span.end is none and @is_open(episode) {
    :awaiting
  } else {
    :unconfirmed
  }
}

// Whether nothing has yet shown that the comet settled after this episode, or started an outburst.
pub fn Stretch.is_open(self, episode: Episode) -> Bool {
  last = episode.last().date
  if @episodes.any(it => it.first().date > last and it.is_confirmed()) { return false }
  is_confirmed = episode.is_confirmed()
  @nights.all(night => {
    night.date <= last
      or (not night.is_quiet() and time.days_between(last, night.date) <= max_days_apart)
      or (is_confirmed and (not night.is_good or night.is_unusual()))
  })
}

// Returns the latest good night of a confirmed outburst that's not yet seen to end.
pub fn Stretch.outburst_in_progress(self) -> Night? {
  claim (result is none) == every it in @episodes { not it.is_confirmed() or not @is_open(it) }
  claim if result is some(latest) {
    any episode in @episodes {
      episode.is_confirmed()
        and @is_open(episode)
        and episode.nights.has(latest)
        and latest.is_good
        and every night in episode.nights { not night.is_good or night.date <= latest.date }
    }
  }

  episode = try @episodes.last_where(it => it.is_confirmed() and @is_open(it))
  episode.nights.filter(night => night.is_good).max_by(night => night.date)
}
