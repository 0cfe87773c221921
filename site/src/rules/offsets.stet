// Learns how much fainter each instrument makes the comet look than the reference instrument does.
// It compares only looks that were close in time, so that a real change in the comet isn't taken
// for a difference between instruments.
import ./averages { median }
import ./diary { InstrumentId }

pub const max_days_apart = 3

// Three is the fewest whose median can ignore one bad night.
pub const pairs_needed = 3

// `level` is an estimate with the effect of distance taken out.
pub data Look { day: Int, instrument: InstrumentId, level: F64 }

pub type Offset = reference | learned(fainter_by: F64, pairs: Int) | unknown(pairs: Int)

pub fn Offset.fainter_by(self) -> F64 {
  if self is :learned(amount, _) { amount } else { 0.0 }
}

pub fn Offset.is_known(self) -> Bool { self is not :unknown(_) }

fn Look.matched(self, offset: Offset) -> Look {
  Look { ..self, level: @level - offset.fainter_by() }
}

// An instrument that was never used near the reference can be tied to it through another. Each of
// the `break_days` is the first night of a stretch.
pub fn learn(
  looks: [Look],
  instruments: [InstrumentId],
  reference: InstrumentId,
  break_days: [Int],
) -> Map<InstrumentId, Offset> {
  var offsets = Map.of(instruments, id => (id, Offset.unknown(0)))
  offsets[reference] = :reference

  // Each round settles the instrument that has the most evidence.
  loop {
    settled = looks.filter(look => offsets[look.instrument].is_known())
    standard = nightly_levels(settled.map(look => look.matched(offsets[look.instrument])))
    candidates = instruments.filter(id => not offsets[id].is_known()).map(id => {
      own = nightly_levels(looks.filter(look => look.instrument == id))
      (id, differences(own, standard, break_days))
    })

    for (id, found) in candidates { offsets[id] = :unknown(found.size) }

    (best, found) = candidates.max_by(candidate => candidate.1.size) else break
    if found.size < pairs_needed { break }
    offsets[best] = :learned(median(found), found.size)
  }

  offsets
}

// Several looks on one day count as one.
fn nightly_levels(looks: [Look]) -> Map<Int, F64> {
  var levels = Map<Int, List<F64>>()
  for look in looks.sorted_by(look => look.day) {
    levels.get_or_insert(look.day, []).push(look.level)
  }

  Map.of(levels.keys(), day => (day, median(levels[day])))
}

// Pairs off the nights, closest first. No night is used twice, and no two pairs reach across the
// same day. So one bad night spoils only one pair, and so does one sudden change in the comet.
fn differences(own: Map<Int, F64>, standard: Map<Int, F64>, break_days: [Int]) -> List<F64> {
  var found = List<F64>(), paired = Set<Int>(), partners = Set<Int>()

  // No pair reaches across a break either, since the comet may have changed there.
  var crossed = Set.of(break_days.map(day => day - 1))
  for gap in 0..=max_days_apart {
    for day, level in own {
      if paired.has(day) { continue }
      partner = [day - gap, day + gap].first_where(other => {
        standard.has(other)
          and not partners.has(other)
          and not days_between(day, other).any(it => crossed.has(it))
      }) else continue

      found.push(level - standard[partner])
      paired.add(day)
      partners.add(partner)
      for it in days_between(day, partner) { crossed.add(it) }
    }
  }

  found
}

// The daytimes that part two nights, each numbered as the night before it is.
fn days_between(a: Int, b: Int) -> List<Int> { List.filled_by((a - b).abs(), i => min(a, b) + i) }
