// Gathers the unusual nights into episodes, and decides which of those are confirmed outbursts.
//
// Two rules end an episode. spells.stet says how far the comet stayed bright, and fresh_starts.stet
// says where it jumped again in that time.
import time { Date }
import ./grading { quiet_nights_needed }
import ./lone_nights { is_alone, is_cut_off }
import ./magnitude { Hundredths }
import ./nights { Night, max_days_apart }

part spells, fresh_starts, proofs/outbursts

// A run of unusual nights, in order.
pub data Episode { nights: List<Night> } where not @nights.is_empty()

pub fn Episode.first(self) -> Night { @nights[0] }

pub fn Episode.last(self) -> Night { @nights[@nights.size - 1] }

pub fn Episode.peak(self) -> Night {
  @nights.max_by(night => (night.is_good, night.excess)) else panic("an episode has a night")
}

pub fn Episode.is_confirmed(self) -> Bool {
  claim result == any a in @nights {
    any b in @nights {
      a.is_good
        and b.is_good
        and 1 <= b.date.day_number() - a.date.day_number() <= 10
        and a.has_bright_estimate_apart_from(b)
    }
  }

  has_confirming_pair(@nights)
}

fn has_confirming_pair(nights: [Night]) -> Bool {
  nights.any(night => nights.any(later => night.is_confirmed_by(later)))
}

// Takes the nights in order. As a rule, a quiet night or a long gap ends an episode.
pub fn episodes(nights: [Night]) -> List<Episode> {
  claim every episode in result { is_drawn_from(episode.nights, nights) }
  claim every night in nights {
    not night.is_unusual() or any episode in result { episode.nights.has(night) }
  }

  // Two good nights in a row that agree are always enough.
  claim not is_in_order(nights) or every i in 1..nights.size {
    not agree(nights[i - 1], nights[i]) or are_confirmed(result, nights[i - 1], nights[i])
  }

  // Every night of a confirmed outburst has its own reason to be there.
  claim every episode in result {
    not episode.is_confirmed() or is_backed_up(episode.nights, nights)
  }

  claim not is_in_order(nights) or are_apart(result)

  var found = List<Episode>(), done = 0
  while next_spell(nights, done, nights.size) is some(spell) {
    invariant not is_in_order(nights) or every episode in found {
      every night in episode.nights {
        every at in done..nights.size { night.day() < nights[at].day() }
      }
    }

    invariant every i in 0..done {
      not nights[i].is_unusual() or any episode in found { episode.nights.has(nights[i]) }
    }

    // Only a flare is parted from the night before it, if the two agree.
    invariant done == 0
      or done == nights.size
      or not agree(nights[done - 1], nights[done])
      or (flares_at(nights, done) and is_confirmed_in(found, nights[done - 1]))

    invariant not is_in_order(nights) or every i in 1..done {
      not agree(nights[i - 1], nights[i]) or are_confirmed(found, nights[i - 1], nights[i])
    }

    done = 1 + last_of_episode(nights, spell.first)
    proof range_is_backed_up(nights, spell.first, done, unusual_among(nights[spell.first..done]))
    found.push(Episode { nights: unusual_among(nights[spell.first..done]) })
  }

  found
}

fn unusual_among(nights: [Night]) -> List<Night> { nights.filter(night => night.is_unusual()) }

// An episode that's cut short by a new jump ends as it would if the diary stopped there. That may
// be sooner still, if it was only the jump's nights that backed up the ones before them.
fn last_of_episode(nights: [Night], first: Int) -> Int {
  proved require 0 <= first < nights.size and nights[first].is_unusual()
  claim is_episode(nights, first, result)

  var last = last_joined(nights, first, nights.size)
  while fresh_start(nights[first..=last]) is some(at) {
    prove may_part(nights, first, first + at, last + 1)
    last = last_joined(nights, first, first + at)
  }

  last
}
