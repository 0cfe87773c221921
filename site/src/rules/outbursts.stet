// Gathers the unusual nights into episodes, and decides which of those are confirmed outbursts.
import ./grading { quiet_nights_needed }
import ./lone_nights { is_alone, is_cut_off }
import ./magnitude { Hundredths }
import ./nights { Night, max_days_apart }

part fresh_starts, proofs/outbursts

// A night that's this much brighter than the last good one is no part of an earlier outburst.
const fresh_rise_after_gap: Hundredths = 1.0
const fresh_rise_after_quiet: Hundredths = 0.5

// A night on its own is taken for an outburst's fading if it comes this soon, and is no higher than
// scatter explains.
const max_fading_gap = 30
const max_fading_rise: Hundredths = 0.2

// A run of unusual nights, in order.
pub data Episode { nights: List<Night> } where not @nights.is_empty()

pub fn Episode.first(self) -> Night { @nights[0] }

pub fn Episode.last(self) -> Night { @nights[@nights.size - 1] }

pub fn Episode.peak(self) -> Night {
  @nights.max_by(night => (night.is_dependable, night.excess)) else panic("an episode has a night")
}

pub fn Episode.is_confirmed(self) -> Bool {
  claim result == any a in @nights {
    any b in @nights {
      a.is_dependable
        and b.is_dependable
        and 1 <= b.date.day_number() - a.date.day_number() <= 10
        and a.has_bright_estimate_apart_from(b)
    }
  }

  has_confirming_pair(@nights)
}

fn has_confirming_pair(nights: [Night]) -> Bool {
  nights.any(night => nights.any(later => night.is_confirmed_by(later)))
}

// Takes the nights in order. As a rule, a quiet night or a long gap ends an episode.
pub fn episodes(nights: [Night]) -> List<Episode> {
  claim every episode in result { is_drawn_from(episode.nights, nights) }
  claim every night in nights {
    not night.is_unusual() or any episode in result { episode.nights.has(night) }
  }

  // Two good nights in a row that agree are always enough.
  claim not is_in_order(nights) or every i in 1..nights.size {
    not agree(nights[i - 1], nights[i]) or are_confirmed(result, nights[i - 1], nights[i])
  }

  // Every night of a confirmed outburst has its own reason to be there.
  claim every episode in result {
    not episode.is_confirmed() or is_backed_up(episode.nights, nights)
  }

  claim not is_in_order(nights) or are_apart(result)

  var found = List<Episode>(), done = 0
  while next_spell(nights, done, nights.size) is some(spell) {
    invariant not is_in_order(nights) or every episode in found {
      every night in episode.nights {
        every at in done..nights.size { night.day() < nights[at].day() }
      }
    }

    invariant every i in 0..done {
      not nights[i].is_unusual() or any episode in found { episode.nights.has(nights[i]) }
    }

    // Only a flare is parted from the night before it, if the two agree.
    invariant done == 0
      or done == nights.size
      or not agree(nights[done - 1], nights[done])
      or (flares_at(nights, done) and is_confirmed_in(found, nights[done - 1]))

    invariant not is_in_order(nights) or every i in 1..done {
      not agree(nights[i - 1], nights[i]) or are_confirmed(found, nights[i - 1], nights[i])
    }

    done = 1 + last_of_episode(nights, spell.first)
    proof range_is_backed_up(nights, spell.first, done, unusual_among(nights[spell.first..done]))
    found.push(Episode { nights: unusual_among(nights[spell.first..done]) })
  }

  found
}

fn unusual_among(nights: [Night]) -> List<Night> { nights.filter(night => night.is_unusual()) }

// A new jump cuts an episode short, and leaves it as it would be if the diary stopped there.
fn last_of_episode(nights: [Night], first: Int) -> Int {
  proved require 0 <= first < nights.size and nights[first].is_unusual()
  claim is_episode(nights, first, result)

  var last = last_before(nights, first, nights.size)
  while fresh_start(nights[first..=last]) is some(at) {
    prove may_part(nights, first, first + at, last + 1)
    last = last_before(nights, first, first + at)
  }

  last
}

// The positions of the first and the last of some unusual nights that have no quiet night or long
// gap among them.
data Spell { first: Int, last: Int }

fn next_spell(nights: [Night], from: Int, end: Int) -> Spell? {
  proved require 0 <= from <= end <= nights.size
  claim every at in from..(result?.first else end) { not nights[at].is_unusual() }
  claim if result is some(spell) { from <= spell.first and is_spell(nights, spell, end) }
  claim if result is some(spell) { keeps_pair(nights, spell.first, spell.last, end) }

  first = from + try nights[from..end].find_where(night => night.is_unusual())
  var last = first
  for at in first + 1..end {
    invariant first <= last < at and nights[last].is_unusual()
    invariant every i in last + 1..at { not nights[i].is_unusual() and not nights[i].is_quiet() }
    invariant is_unbroken(nights, first, last)

    if nights[at].is_quiet() or nights[at].day() - nights[last].day() > max_days_apart { break }
    if nights[at].is_unusual() { last = at }
  }

  Spell { first, last }
}

fn Spell.confirms(self, nights: [Night]) -> Bool {
  proved require 0 <= @first <= @last < nights.size
  claim result == has_pair(nights, @first, @last)

  has_confirming_pair(unusual_among(nights[@first..=@last]))
}

// Returns how far a spell stays low enough to be a fading from this level, if it starts so.
fn Spell.last_of_fading(self, nights: [Night], level: Hundredths) -> Int? {
  proved require 0 <= @first <= @last < nights.size
  claim if result is some(last) {
    @first <= last <= @last and nights[@first].excess.units - level.units <= 20
  }

  higher = nights[@first..=@last].find_where(night => night.excess > level + max_fading_rise)
    else return @last
  if higher == 0 { none } else { @first + higher - 1 }
}

// Returns the last night of the episode that starts at `first`, among the nights before `end`.
//
// A confirmed outburst can go on through later spells. But one that has no confirming pair, and
// isn't plainly the outburst's fading, may be a fluke. It's only taken in along with a later one.
fn last_before(nights: [Night], first: Int, end: Int) -> Int {
  proved require 0 <= first < end <= nights.size and nights[first].is_unusual()
  claim first <= result < end and ends_spell(nights, result, end)
  claim is_whole(nights, first, result) and keeps_pair(nights, first, result, end)

  opening = next_spell(nights, first, end) else panic("the first night is unusual")
  if not opening.confirms(nights) { return opening.last }

  // The spells after `kept`, up to `reached`, are waiting to be backed up. Once a quiet night or a
  // long gap is among them, that `needs_pair`. Unless the last of them was a slight rise, a quiet
  // night after it ends the outburst.
  var kept = opening.last, reached = opening.last, needs_pair = false, may_dip = true
  while next_spell(nights, reached + 1, end) is some(spell) {
    invariant opening.last <= kept <= reached < end
    invariant ends_spell(nights, kept, end) and nights[reached].is_unusual()

    // Each night that's been kept has its reason already.
    invariant every at in opening.first..=kept {
      not nights[at].is_unusual() or belongs(nights, at, kept)
    }

    invariant every at in kept + 1..reached {
      not nights[at].is_unusual() or not is_alone(nights, at)
    }

    invariant needs_pair or every at in kept + 1..=reached {
      not nights[at].is_unusual() or not is_cut_off(nights, at)
    }

    invariant kept == reached
      or lone_nights.has_neighbor(nights, reached)
      or lone_nights.rises_slightly(nights, reached)
      or (not may_dip and lone_nights.follows_bright_night(nights, reached))

    link = Link.between(nights, reached, spell)
    if not link.may_continue(nights[opening.first..=reached], may_dip) { break }

    prove kept == reached or not is_alone(nights, reached)
    prove link.quiet > 0 or lone_nights.are_joined(nights, reached, spell.first)
    prove lone_nights.rise(nights, spell.first) == link.rise.units
    if link.quiet > 0 or link.days > max_fading_gap { needs_pair = true }
    if spell.confirms(nights) {
      (kept, needs_pair) = (spell.last, false)
    } else if not needs_pair and (kept == reached or nights[spell.first].is_dependable) {
      prove every at in kept + 1..=spell.last {
        not nights[at].is_unusual() or not is_cut_off(nights, at)
      }

      kept = spell.last_of_fading(nights, link.level) else kept
    }

    may_dip = kept == spell.last or link.is_slight()
    reached = spell.last
  }

  kept
}

// What parts a spell from the one before: so many days, and so many quiet nights. `level` is the
// excess on the last good night before it, and `rise` is how much higher it starts.
data Link { days: Int, quiet: Int, level: Hundredths, rise: Hundredths }

fn Link.between(nights: [Night], earlier: Int, spell: Spell) -> Link {
  latest = latest_good(nights[..spell.first])
  Link {
    days: nights[spell.first].day() - nights[earlier].day(),
    quiet: nights[earlier + 1..spell.first].count(night => night.is_quiet()),
    level: latest.excess,
    rise: nights[spell.first].excess - latest.excess,
  }
}

fn latest_good(nights: [Night]) -> read Night {
  nights[nights.find_last_where(it => it.is_dependable) else panic("an outburst has a good night")]
}

fn Link.is_slight(self) -> Bool { @days <= max_fading_gap and @rise < fresh_rise_after_quiet }

// An outburst goes on across a gap in the log. A long one also goes on across a quiet night or two,
// since scatter makes a slow fading cross the threshold more than once.
fn Link.may_continue(self, so_far: [Night], may_dip: Bool) -> Bool {
  if @quiet == 0 { return @rise < fresh_rise_after_gap }
  may_dip
    and @is_slight()
    and @quiet < min(quiet_nights_needed, so_far.count(night => night.is_unusual()) / 2)
    and @days <= (@quiet + 1) * max_days_apart
}

pub spec fn are_episodes_of(found: [Episode], nights: [Night]) -> Bool {
  (every episode in found { is_drawn_from(episode.nights, nights) })
    and (every episode in found {
      not episode.is_confirmed() or is_backed_up(episode.nights, nights)
    })
    and every i in 1..nights.size {
      not agree(nights[i - 1], nights[i]) or are_confirmed(found, nights[i - 1], nights[i])
    }
}

// They're in one outburst, or else the second jumps by 1.5 and each is in its own.
pub spec fn are_confirmed(found: [Episode], a: Night, b: Night) -> Bool {
  (any episode in found { has_both(episode.nights, a, b) })
    or (b.excess.units - a.excess.units >= 150
      and is_confirmed_in(found, a)
      and is_confirmed_in(found, b))
}

pub spec fn is_confirmed_in(found: [Episode], night: Night) -> Bool {
  any episode in found { episode.is_confirmed() and episode.nights.has(night) }
}

// Each night is later than the one before, so no date comes twice.
pub spec fn is_in_order(nights: [Night]) -> Bool {
  every later in 0..nights.size {
    every earlier in 0..later { nights[earlier].day() < nights[later].day() }
  }
}

// Each episode is over before the next one starts.
pub spec fn are_apart(found: [Episode]) -> Bool {
  every later in 0..found.size {
    every earlier in 0..later {
      every a in found[earlier].nights {
        every b in found[later].nights { a.day() < b.day() }
      }
    }
  }
}

pub spec fn agree(a: Night, b: Night) -> Bool {
  a.is_unusual() and b.is_unusual() and a.is_confirmed_by(b)
}

pub spec fn has_both(run: [Night], a: Night, b: Night) -> Bool { run.has(a) and run.has(b) }

pub spec fn is_drawn_from(run: [Night], nights: [Night]) -> Bool {
  every night in run { night.is_unusual() and nights.has(night) }
}

// No night of the run is alone, and each that's cut off from the bright nights before it is one of
// a confirming pair in the run, or comes before one.
pub spec fn is_backed_up(run: [Night], nights: [Night]) -> Bool {
  every night in run {
    any at in 0..nights.size {
      nights[at] == night
        and not is_alone(nights, at)
        and (not is_cut_off(nights, at) or any a in at..nights.size {
          any b in at..nights.size {
            agree(nights[a], nights[b]) and has_both(run, nights[a], nights[b])
          }
        })
    }
  }
}
