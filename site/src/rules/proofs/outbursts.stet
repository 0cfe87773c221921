// The words that the claims about episodes are written in. None of this runs. The public ones come
// first, and the rest are for the proofs' way there, which goes by position among the nights.
part of outbursts

pub spec fn are_episodes_of(found: [Episode], nights: [Night]) -> Bool {
  (every episode in found { is_drawn_from(episode.nights, nights) })
    and (every episode in found {
      not episode.is_confirmed() or is_backed_up(episode.nights, nights)
    })
    and every i in 1..nights.size {
      not agree(nights[i - 1], nights[i]) or are_confirmed(found, nights[i - 1], nights[i])
    }
}

// They're in one outburst, or else the second jumps by 1.5 and each is in its own.
pub spec fn are_confirmed(found: [Episode], a: Night, b: Night) -> Bool {
  (any episode in found { has_both(episode.nights, a, b) })
    or (b.excess.units - a.excess.units >= 150
      and is_confirmed_in(found, a)
      and is_confirmed_in(found, b))
}

pub spec fn is_confirmed_in(found: [Episode], night: Night) -> Bool {
  any episode in found { episode.is_confirmed() and episode.nights.has(night) }
}

// Each night is later than the one before, so no date comes twice.
pub spec fn is_in_order(nights: [Night]) -> Bool {
  every later in 0..nights.size {
    every earlier in 0..later { nights[earlier].day() < nights[later].day() }
  }
}

// Each episode is over before the next one starts.
pub spec fn are_apart(found: [Episode]) -> Bool {
  every later in 0..found.size {
    every earlier in 0..later {
      every a in found[earlier].nights {
        every b in found[later].nights { a.day() < b.day() }
      }
    }
  }
}

pub spec fn agree(a: Night, b: Night) -> Bool {
  a.is_unusual() and b.is_unusual() and a.is_confirmed_by(b)
}

pub spec fn has_both(run: [Night], a: Night, b: Night) -> Bool { run.has(a) and run.has(b) }

pub spec fn is_drawn_from(run: [Night], nights: [Night]) -> Bool {
  every night in run { night.is_unusual() and nights.has(night) }
}

// No night of the run is alone, and each that's cut off from the bright nights before it is one of
// a confirming pair in the run, or comes before one.
pub spec fn is_backed_up(run: [Night], nights: [Night]) -> Bool {
  every night in run {
    any at in 0..nights.size {
      nights[at] == night
        and not is_alone(nights, at)
        and (not is_cut_off(nights, at) or any a in at..nights.size {
          any b in at..nights.size {
            agree(nights[a], nights[b]) and has_both(run, nights[a], nights[b])
          }
        })
    }
  }
}

spec fn has_pair(nights: [Night], first: Int, last: Int) -> Bool {
  0 <= first and last < nights.size and any a in first..=last {
    any b in first..=last { agree(nights[a], nights[b]) }
  }
}

// This night agrees with the next good one, which comes before `end`.
spec fn starts_pair(nights: [Night], at: Int, end: Int) -> Bool {
  0 <= at and end <= nights.size and any next in at + 1..end {
    agree(nights[at], nights[next]) and every i in at + 1..next { not nights[i].is_good }
  }
}

spec fn flares_at(nights: [Night], at: Int) -> Bool {
  0 < at < nights.size
    and starts_pair(nights, at, nights.size)
    and nights[at].excess.units - nights[at - 1].excess.units >= 150
}

// If the first night agrees with the next good one, the nights as far as `last` confirm an
// outburst.
spec fn keeps_pair(nights: [Night], first: Int, last: Int, end: Int) -> Bool {
  not is_in_order(nights) or not starts_pair(nights, first, end) or has_pair(nights, first, last)
}

// Only a flare is parted from a night that it agrees with, and only after a confirmed outburst.
spec fn may_end(nights: [Night], first: Int, last: Int) -> Bool {
  0 <= last < nights.size
    and (last + 1 == nights.size
      or not agree(nights[last], nights[last + 1])
      or (flares_at(nights, last + 1) and has_pair(nights, first, last)))
}

// A new episode may start at `at`, which doesn't part the first night from its pair.
spec fn may_part(nights: [Night], first: Int, at: Int, end: Int) -> Bool {
  first < at < end
    and may_end(nights, first, at - 1)
    and (not starts_pair(nights, first, end) or starts_pair(nights, first, at))
}

spec fn is_episode(nights: [Night], first: Int, last: Int) -> Bool {
  first <= last
    and may_end(nights, first, last)
    and is_whole(nights, first, last)
    and keeps_pair(nights, first, last, nights.size)
}

// The night at this position may be in an outburst that ends at `last`.
spec fn belongs(nights: [Night], at: Int, last: Int) -> Bool {
  not is_alone(nights, at) and (not is_cut_off(nights, at) or has_pair(nights, at, last))
}

// These nights confirm nothing, or else each may be in their outburst.
spec fn is_whole(nights: [Night], first: Int, last: Int) -> Bool {
  not has_pair(nights, first, last)
    or every at in first..=last { not nights[at].is_unusual() or belongs(nights, at, last) }
}

spec fn ends_spell(nights: [Night], last: Int, end: Int) -> Bool {
  0 <= last < end <= nights.size and (last + 1 == end or not agree(nights[last], nights[last + 1]))
}

spec fn is_unbroken(nights: [Night], first: Int, last: Int) -> Bool {
  0 <= first <= last < nights.size
    and nights[first].is_unusual()
    and nights[last].is_unusual()
    and (first == last or lone_nights.has_neighbor(nights, first))
    and every at in first + 1..=last {
      not nights[at].is_unusual() or lone_nights.follows_within(nights, at, 10)
    }
}

spec fn is_spell(nights: [Night], spell: Spell, end: Int) -> Bool {
  is_unbroken(nights, spell.first, spell.last) and ends_spell(nights, spell.last, end)
}

// Each night that's been kept has its reason already, and each that's waiting would have one if a
// later spell were kept.
spec fn Chain.holds(self, nights: [Night]) -> Bool {
  0 <= @first <= @kept <= @reached < nights.size
    and nights[@reached].is_unusual()
    and (every at in @first..=@kept { not nights[at].is_unusual() or belongs(nights, at, @kept) })
    and (every at in @kept + 1..@reached {
      not nights[at].is_unusual() or not is_alone(nights, at)
    })
    and (@needs_pair or every at in @kept + 1..=@reached {
      not nights[at].is_unusual() or not is_cut_off(nights, at)
    })
    and (@kept == @reached
      or lone_nights.has_neighbor(nights, @reached)
      or lone_nights.rises_slightly(nights, @reached)
      or (not @may_dip and lone_nights.follows_bright_night(nights, @reached)))
}

spec fn Spell.is_next_after(self, earlier: Int, nights: [Night]) -> Bool {
  0 <= earlier < @first
    and is_unbroken(nights, @first, @last)
    and every at in earlier + 1..@first { not nights[at].is_unusual() }
}

// It has reached the end of the spell, and has kept none of it, all of it, or as far as a rise.
spec fn Chain.extends(self, before: Chain, spell: Spell, nights: [Night]) -> Bool {
  @first == before.first
    and @reached == spell.last
    and before.kept <= @kept
    and (@kept == before.kept or @kept == spell.last or ends_spell(nights, @kept, spell.last + 1))
}

// What a link that's crossed says of the nights on each side of it.
proof fn link_gives_reasons(chain: Chain, spell: Spell, link: Link, nights: [Night]) {
  require chain.holds(nights) and spell.is_next_after(chain.reached, nights)
  require link == Link.between(nights, chain.reached, spell)
  require link.quiet == 0 or (chain.may_dip and link.is_slight())

  claim chain.kept == chain.reached or not is_alone(nights, chain.reached)
  claim link.quiet > 0 or lone_nights.are_joined(nights, chain.reached, spell.first)
  claim lone_nights.rise(nights, spell.first) == link.rise.units
  claim chain.needs_pair or link.cuts_off() or every at in chain.kept + 1..=spell.last {
    not nights[at].is_unusual() or not is_cut_off(nights, at)
  }
}

proof fn range_is_backed_up(nights: [Night], first: Int, end: Int, run: [Night]) {
  require 0 <= first < end <= nights.size
  require run == nights[first..end].filter(night => night.is_unusual())
  require is_whole(nights, first, end - 1)

  claim not has_confirming_pair(run) or is_backed_up(run, nights)

  prove every at in first..end { not nights[at].is_unusual() or run.has(nights[at]) }
  prove every night in run {
    night.is_unusual() and any at in first..end { nights[at] == night }
  }

  prove not has_confirming_pair(run) or has_pair(nights, first, end - 1)
}
