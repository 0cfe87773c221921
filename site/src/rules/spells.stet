// Joins spells of unusual nights into one episode, across the gaps and quiet nights between them.
// Each function takes the nights in order, and speaks of them by their positions.
part of outbursts

// A night that's this much brighter than the last good one is no part of an earlier outburst.
const fresh_rise_after_gap: Hundredths = 1.0
const fresh_rise_after_quiet: Hundredths = 0.5

// A night on its own is taken for an outburst's fading if it comes this soon, and is no higher than
// scatter explains.
const max_fading_gap = 30
const max_fading_rise: Hundredths = 0.2

// The positions of the first and the last of some unusual nights that have no quiet night or long
// gap among them.
data Spell { first: Int, last: Int }

fn next_spell(nights: [Night], from: Int, end: Int) -> Spell? {
  proved require 0 <= from <= end <= nights.size
  claim every at in from..(result?.first else end) { not nights[at].is_unusual() }
  claim if result is some(spell) { from <= spell.first and is_spell(nights, spell, end) }
  claim if result is some(spell) { keeps_pair(nights, spell.first, spell.last, end) }

  first = from + try nights[from..end].find_where(night => night.is_unusual())
  var last = first
  for at in first + 1..end {
    invariant first <= last < at and nights[last].is_unusual()
    invariant every i in last + 1..at { not nights[i].is_unusual() and not nights[i].is_quiet() }
    invariant is_unbroken(nights, first, last)

    if nights[at].is_quiet() or nights[at].day() - nights[last].day() > max_days_apart { break }
    if nights[at].is_unusual() { last = at }
  }

  Spell { first, last }
}

fn Spell.confirms(self, nights: [Night]) -> Bool {
  proved require 0 <= @first <= @last < nights.size
  claim result == has_pair(nights, @first, @last)

  has_confirming_pair(unusual_among(nights[@first..=@last]))
}

// Returns how far a spell stays low enough to be a fading from this level, if it starts so.
fn Spell.last_of_fading(self, nights: [Night], level: Hundredths) -> Int? {
  proved require 0 <= @first <= @last < nights.size
  claim if result is some(last) {
    @first <= last <= @last and nights[@first].excess.units - level.units <= 20
  }

  higher = nights[@first..=@last].find_where(night => night.excess > level + max_fading_rise)
    else return @last
  if higher == 0 { none } else { @first + higher - 1 }
}

// Returns the last night of the episode that starts at `first`, among the nights before `end`.
//
// A confirmed outburst can go on through later spells. But one that has no confirming pair, and
// isn't plainly the outburst's fading, may be a fluke. It's only taken in along with a later one.
fn last_before(nights: [Night], first: Int, end: Int) -> Int {
  proved require 0 <= first < end <= nights.size and nights[first].is_unusual()
  claim first <= result < end and ends_spell(nights, result, end)
  claim is_whole(nights, first, result) and keeps_pair(nights, first, result, end)

  opening = next_spell(nights, first, end) else panic("the first night is unusual")
  if not opening.confirms(nights) { return opening.last }

  // The spells after `kept`, up to `reached`, are waiting to be backed up. Once a quiet night or a
  // long gap is among them, that `needs_pair`. Unless the last of them was a slight rise, a quiet
  // night after it ends the outburst.
  var kept = opening.last, reached = opening.last, needs_pair = false, may_dip = true
  while next_spell(nights, reached + 1, end) is some(spell) {
    invariant opening.last <= kept <= reached < end
    invariant ends_spell(nights, kept, end) and nights[reached].is_unusual()

    // Each night that's been kept has its reason already.
    invariant every at in opening.first..=kept {
      not nights[at].is_unusual() or belongs(nights, at, kept)
    }

    invariant every at in kept + 1..reached {
      not nights[at].is_unusual() or not is_alone(nights, at)
    }

    invariant needs_pair or every at in kept + 1..=reached {
      not nights[at].is_unusual() or not is_cut_off(nights, at)
    }

    invariant kept == reached
      or lone_nights.has_neighbor(nights, reached)
      or lone_nights.rises_slightly(nights, reached)
      or (not may_dip and lone_nights.follows_bright_night(nights, reached))

    link = Link.between(nights, reached, spell)
    if not link.may_continue(nights[opening.first..=reached], may_dip) { break }

    prove kept == reached or not is_alone(nights, reached)
    prove link.quiet > 0 or lone_nights.are_joined(nights, reached, spell.first)
    prove lone_nights.rise(nights, spell.first) == link.rise.units
    if link.quiet > 0 or link.days > max_fading_gap { needs_pair = true }
    if spell.confirms(nights) {
      (kept, needs_pair) = (spell.last, false)
    } else if not needs_pair and (kept == reached or nights[spell.first].is_dependable) {
      prove every at in kept + 1..=spell.last {
        not nights[at].is_unusual() or not is_cut_off(nights, at)
      }

      kept = spell.last_of_fading(nights, link.level) else kept
    }

    may_dip = kept == spell.last or link.is_slight()
    reached = spell.last
  }

  kept
}

// What parts a spell from the one before: so many days, and so many quiet nights. `level` is the
// excess on the last good night before it, and `rise` is how much higher it starts.
data Link { days: Int, quiet: Int, level: Hundredths, rise: Hundredths }

fn Link.between(nights: [Night], earlier: Int, spell: Spell) -> Link {
  latest = latest_good(nights[..spell.first])
  Link {
    days: nights[spell.first].day() - nights[earlier].day(),
    quiet: nights[earlier + 1..spell.first].count(night => night.is_quiet()),
    level: latest.excess,
    rise: nights[spell.first].excess - latest.excess,
  }
}

fn latest_good(nights: [Night]) -> read Night {
  nights[nights.find_last_where(it => it.is_dependable) else panic("an outburst has a good night")]
}

fn Link.is_slight(self) -> Bool { @days <= max_fading_gap and @rise < fresh_rise_after_quiet }

// An outburst goes on across a gap in the log. A long one also goes on across a quiet night or two,
// since scatter makes a slow fading cross the threshold more than once.
fn Link.may_continue(self, so_far: [Night], may_dip: Bool) -> Bool {
  if @quiet == 0 { return @rise < fresh_rise_after_gap }
  may_dip
    and @is_slight()
    and @quiet < min(quiet_nights_needed, so_far.count(night => night.is_unusual()) / 2)
    and @days <= (@quiet + 1) * max_days_apart
}
