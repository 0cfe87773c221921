// Joins spells of unusual nights into one episode, across the gaps and quiet nights between them.
// Each function takes the nights in order, and speaks of them by their positions.
part of outbursts

// A night that's this much brighter than the last good one is no part of an earlier outburst.
const fresh_rise_after_gap: Hundredths = 1.0
const fresh_rise_after_quiet: Hundredths = 0.5

// A night on its own is taken for an outburst's fading if it comes this soon, and is no higher than
// scatter explains.
const max_fading_gap = 30
const max_fading_rise: Hundredths = 0.2

// The first and the last of some unusual nights that have no quiet night or long gap among them.
data Spell { first: Int, last: Int }

// The spells of a confirmed outburst so far. Its nights from `first` to `kept` are in it for good.
// Any after those, up to `reached`, may be flukes, and wait for a later spell to back them up.
data Chain {
  first: Int,
  kept: Int,
  reached: Int,
  // A quiet night or a long gap has come since `kept`, so it takes a confirming pair to go on.
  needs_pair: Bool = false,
  // A quiet night may come next, since the last spell was kept or was only a slight rise.
  may_dip: Bool = true,
}

// Returns the last night that's joined to the unusual one at `first`, among those before `end`.
// Only a confirmed outburst goes on past its opening spell.
fn last_joined(nights: [Night], first: Int, end: Int) -> Int {
  proved require 0 <= first < end <= nights.size and nights[first].is_unusual()
  claim first <= result < end and ends_spell(nights, result, end)
  claim is_whole(nights, first, result) and keeps_pair(nights, first, result, end)

  opening = next_spell(nights, first, end) else panic("the first night is unusual")
  if not opening.confirms(nights) { return opening.last }

  var chain = Chain { first, kept: opening.last, reached: opening.last }
  while next_spell(nights, chain.reached + 1, end) is some(spell) {
    invariant chain.first == first and opening.last <= chain.kept and chain.holds(nights)

    chain = chain.through(spell, nights) else break
  }

  chain.kept
}

// How far an outburst that starts this run would go, if no night that's set aside had been logged.
fn last_date_by_good_nights(run: [Night]) -> Date {
  proved require not run.is_empty() and run[0].is_good and run[0].is_unusual()

  good = run.filter(night => night.is_good)
  good[last_joined(good, 0, good.size)].date
}

// Returns the chain with the next spell, or none if the outburst was over before that. A spell is
// kept if it has a confirming pair, or as far as it's plainly the outburst's fading, and then so
// are the nights that were waiting.
fn Chain.through(self, spell: Spell, nights: [Night]) -> Chain? {
  proved require @holds(nights) and spell.is_next_after(@reached, nights)
  claim result is not some(next) or (next.holds(nights) and next.extends(self, spell, nights))

  link = Link.between(nights, @reached, spell)
  if not link.may_continue(nights[@first..=@reached], @may_dip) { return none }
  proof link_gives_reasons(self, spell, link, nights)
  if spell.confirms(nights) {
    return Chain { first: @first, kept: spell.last, reached: spell.last }
  }

  // A night that's set aside can be kept as a fading, but it backs up none that are waiting.
  needs_pair = @needs_pair or link.cuts_off()
  may_be_fading = not needs_pair and (@kept == @reached or nights[spell.first].is_good)
  kept = if may_be_fading { spell.last_of_fading(nights, link.level) else @kept } else { @kept }
  may_dip = kept == spell.last or link.is_slight()
  Chain { first: @first, kept, reached: spell.last, needs_pair, may_dip }
}

fn next_spell(nights: [Night], from: Int, end: Int) -> Spell? {
  proved require 0 <= from <= end <= nights.size
  claim every at in from..(result?.first else end) { not nights[at].is_unusual() }
  claim if result is some(spell) { from <= spell.first and is_spell(nights, spell, end) }
  claim if result is some(spell) { keeps_pair(nights, spell.first, spell.last, end) }

  first = from + try nights[from..end].find_where(night => night.is_unusual())
  var last = first
  for at in first + 1..end {
    invariant first <= last < at and nights[last].is_unusual()
    invariant every i in last + 1..at { not nights[i].is_unusual() and not nights[i].is_quiet() }
    invariant is_unbroken(nights, first, last)

    if nights[at].is_quiet() or nights[at].day() - nights[last].day() > max_days_apart { break }
    if nights[at].is_unusual() { last = at }
  }

  Spell { first, last }
}

fn Spell.confirms(self, nights: [Night]) -> Bool {
  proved require 0 <= @first <= @last < nights.size
  claim result == has_pair(nights, @first, @last)

  has_confirming_pair(unusual_among(nights[@first..=@last]))
}

// Returns how far a spell stays low enough to be a fading from this level, if it starts so.
fn Spell.last_of_fading(self, nights: [Night], level: Hundredths) -> Int? {
  proved require 0 <= @first <= @last < nights.size
  claim if result is some(last) {
    @first <= last <= @last and nights[@first].excess.units - level.units <= 20
  }

  higher = nights[@first..=@last].find_where(night => night.excess > level + max_fading_rise)
    else return @last
  if higher == 0 { none } else { @first + higher - 1 }
}

// What parts a spell from the one before: so many days, and so many quiet nights. `level` is the
// excess on the last good night before it, and `rise` is how much higher it starts.
data Link { days: Int, quiet: Int, level: Hundredths, rise: Hundredths }

fn Link.between(nights: [Night], earlier: Int, spell: Spell) -> Link {
  latest = latest_good(nights[..spell.first])
  Link {
    days: nights[spell.first].day() - nights[earlier].day(),
    quiet: nights[earlier + 1..spell.first].count(night => night.is_quiet()),
    level: latest.excess,
    rise: nights[spell.first].excess - latest.excess,
  }
}

fn latest_good(nights: [Night]) -> read Night {
  nights[nights.find_last_where(it => it.is_good) else panic("an outburst has a good night")]
}

fn Link.cuts_off(self) -> Bool { @quiet > 0 or @days > max_fading_gap }

fn Link.is_slight(self) -> Bool { @days <= max_fading_gap and @rise < fresh_rise_after_quiet }

// An outburst goes on across a gap in the log. A long one also goes on across a quiet night or two,
// since scatter makes a slow fading cross the threshold more than once.
fn Link.may_continue(self, so_far: [Night], may_dip: Bool) -> Bool {
  if @quiet == 0 { return @rise < fresh_rise_after_gap }
  may_dip
    and @is_slight()
    and @quiet < min(quiet_nights_needed, so_far.count(night => night.is_unusual()) / 2)
    and @days <= (@quiet + 1) * max_days_apart
}
