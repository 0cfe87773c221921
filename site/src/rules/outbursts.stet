// Finds the nights that were unusually bright, and decides which of them confirm an outburst.
import time { Date }
import ./magnitude { Hundredths }

// Two bright nights that are further apart than this may be two separate flukes.
pub const max_days_apart = 10

// A rise is measured from the last few quiet nights, and can't be judged without three of them.
const recent_nights = 5
pub const quiet_nights_needed = 3

// A night that's this much brighter than the last good one is no part of an earlier outburst.
const fresh_rise_after_gap: Hundredths = 1.0
const fresh_rise_after_quiet: Hundredths = 0.5

// A night is `fading` if it's on the tail of an outburst, and still halfway to being unusual.
pub type Grade = ordinary | unusual | fading

// All the estimates of one date. `excess` is how much brighter than the curve they were. A night
// isn't dependable if it only had haze, or an instrument whose offset isn't known.
pub data Night { date: Date, excess: Hundredths, is_dependable: Bool, grade: Grade = :ordinary }

// A run of unusual nights, in order.
pub data Episode { nights: List<Night> } where not @nights.is_empty()

// A night is unusual if it stands above both the curve and the quiet nights before it. The second
// test keeps a comet that slowly drifts from its law from being called an outburst.
pub fn graded(nights: [Night], threshold: Hundredths) -> List<Night> {
  claim result.size == nights.size
  claim every i, night in result { night == Night { ..nights[i], grade: night.grade } }
  claim every night in result { not night.is_unusual() or night.excess >= threshold }

  var all = List<Night>(), quiet = List<Hundredths>(), bright = List<Night>()
  for ungraded in nights {
    night = Night { ..ungraded, grade: grade(ungraded, quiet, bright, threshold) }
    all.push(night)
    if night.is_quiet() {
      quiet.push(night.excess)
      bright.clear()
    } else if night.is_dependable and night.is_unusual() {
      bright.push(night)
    }
  }

  all
}

// `bright` has the unusual nights since the last quiet one. Without the grade of `fading`, a noisy
// tail would dip under the threshold and come back as a second outburst.
fn grade(night: Night, quiet: [Hundredths], bright: [Night], threshold: Hundredths) -> Grade {
  if quiet.size < quiet_nights_needed { return :ordinary }
  level = max(0, recent_level(quiet))
  rise = night.excess - level
  if rise >= threshold { return :unusual }

  // An outburst lasts while it's above the curve, unless the comet had drifted that far already.
  if bright.size >= 2 and level < threshold <= night.excess { return :unusual }

  is_on_tail = bright.size >= 2 and night.day() - bright[bright.size - 1].day() <= max_days_apart
  if is_on_tail and rise * 2 >= threshold { :fading } else { :ordinary }
}

fn recent_level(quiet: [Hundredths]) -> Hundredths {
  recent = quiet[max(0, quiet.size - recent_nights)..].sorted()
  recent[recent.size / 2]
}

fn Night.day(self) -> Int { @date.day_number() }

// Only a dependable night can show that the comet was back to normal.
pub fn Night.is_quiet(self) -> Bool { @is_dependable and @grade == :ordinary }

pub fn Night.is_unusual(self) -> Bool { @grade == :unusual }

fn Night.is_confirmed_by(self, later: Night) -> Bool {
  @is_dependable and later.is_dependable and 0 < later.day() - @day() <= max_days_apart
}

pub fn Episode.first(self) -> Night { @nights[0] }

pub fn Episode.last(self) -> Night { @nights[@nights.size - 1] }

pub fn Episode.peak(self) -> Night {
  @nights.max_by(night => (night.is_dependable, night.excess)) else panic("an episode has a night")
}

pub fn Episode.is_confirmed(self) -> Bool {
  claim result == any a in @nights {
    any b in @nights {
      a.is_dependable and b.is_dependable and 1 <= b.date.day_number() - a.date.day_number() <= 10
    }
  }

  has_confirming_pair(@nights)
}

fn has_confirming_pair(nights: [Night]) -> Bool {
  nights.any(night => nights.any(later => night.is_confirmed_by(later)))
}

// Takes the nights in order. As a rule, a quiet night or a long gap ends an episode.
pub fn episodes(nights: [Night]) -> List<Episode> {
  claim every episode in result { is_drawn_from(episode.nights, nights) }
  claim every night in nights {
    not night.is_unusual() or any episode in result { episode.nights.has(night) }
  }

  // Two good nights in a row that agree are always enough.
  claim every i in 1..nights.size {
    not agree(nights[i - 1], nights[i])
      or any episode in result { has_both(episode.nights, nights[i - 1], nights[i]) }
  }

  var found = List<Episode>(), run = List<Night>(), quiet = 0, latest: Hundredths = 0
  for at, night in nights {
    invariant at == 0
      or not nights[at - 1].is_unusual()
      or (quiet == 0 and identical(run.last(), some(nights[at - 1])))
    invariant every i in 1..at {
      not agree(nights[i - 1], nights[i])
        or has_both(run, nights[i - 1], nights[i])
        or any episode in found { has_both(episode.nights, nights[i - 1], nights[i]) }
    }

    if night.is_unusual() {
      if not run.is_empty() and not continues(run, night, quiet, latest) {
        found.push(Episode { nights: run })
        run = []
      }

      run.push(night)
      quiet = 0
    }

    if night.is_quiet() { quiet += 1 }
    if night.is_dependable { latest = night.excess }
  }

  if not run.is_empty() { found.push(Episode { nights: run }) }
  found
}

// `quiet` counts the quiet nights since the run, and `latest` is the last good night's excess.
fn continues(run: [Night], night: Night, quiet: Int, latest: Hundredths) -> Bool {
  days = night.day() - run[run.size - 1].day()
  if quiet == 0 and days <= max_days_apart { return true }
  if not has_confirming_pair(run) { return false }

  // A confirmed outburst goes on across a gap in the log.
  if quiet == 0 { return night.excess < latest + fresh_rise_after_gap }

  // A long one also goes on across a quiet night or two, since scatter makes a slow fading cross
  // the threshold more than once.
  quiet < min(quiet_nights_needed, run.size / 2)
    and days <= (quiet + 1) * max_days_apart
    and night.excess < latest + fresh_rise_after_quiet
}

spec fn agree(a: Night, b: Night) -> Bool {
  a.is_unusual() and b.is_unusual() and a.is_confirmed_by(b)
}

spec fn has_both(run: [Night], a: Night, b: Night) -> Bool { run.has(a) and run.has(b) }

spec fn is_drawn_from(run: [Night], nights: [Night]) -> Bool {
  every night in run { night.is_unusual() and nights.has(night) }
}

// However bright one date was, and however often it appears, it confirms nothing by itself.
pub proof fn one_night_is_never_enough(nights: [Night], threshold: Hundredths, date: Date) {
  require every night in nights { night.excess < threshold or night.date == date }

  claim every episode in episodes(graded(nights, threshold)) { not episode.is_confirmed() }
}
