const binoculars = InstrumentId(1)
const reflector = InstrumentId(2)
const camera = InstrumentId(3)

fn looks(instrument: InstrumentId, nights: [(Int, F64)]) -> List<Look> {
  nights.map(((day, level)) => Look { day, instrument, level })
}

fn offsets_of(all: [Look], break_days: [Int] = []) -> List<Offset> {
  learn(all, [binoculars, reflector, camera], binoculars, break_days).values()
}

test "an offset is the usual difference on shared nights, whatever the comet is doing" {
  all = looks(binoculars, [(0, 7.0), (10, 5.0), (20, 6.0)])
    + looks(reflector, [(0, 7.5), (10, 5.5), (20, 6.5), (40, 2.0)])
  expect offsets_of(all) == [:reference, :learned(0.5, 3), :unknown(0)]
}

test "one bad night doesn't move an offset" {
  all = looks(binoculars, [(0, 7.0), (10, 7.0), (20, 7.0)])
    + looks(reflector, [(0, 7.5), (10, 3.0), (10, 3.0), (10, 3.0), (20, 7.5)])
  expect offsets_of(all)[1] == :learned(0.5, 3)
}

test "nights pair up to three days apart, and no further" {
  all = looks(binoculars, [(0, 7.0), (10, 7.0), (20, 7.0)])
    + looks(reflector, [(-3, 7.5), (13, 7.5), (24, 7.5)])
  expect offsets_of(all)[1] == :unknown(2)
}

test "an outburst on changing instruments isn't learned as an offset" {
  all = looks(binoculars, [(0, 7.0)]) + looks(reflector, [(1, 5.0), (2, 5.0), (3, 5.0)])
  expect offsets_of(all)[1] == :unknown(1)
}

test "an instrument is tied to the reference through another" {
  all = looks(binoculars, [(0, 7.0), (10, 7.0), (20, 7.0)])
    + looks(reflector, [(0, 7.5), (10, 7.5), (20, 7.5), (50, 8.5), (60, 8.5), (70, 8.5)])
    + looks(camera, [(50, 8.75), (60, 8.75), (70, 8.75)])
  expect offsets_of(all) == [:reference, :learned(0.5, 3), :learned(0.75, 3)]
}

test "several looks on one night count as their middle one" {
  all = looks(binoculars, [(0, 7.0), (10, 7.0), (20, 7.0)])
    + looks(reflector, [0, 10, 20].flat_map(day => [(day, 9.0), (day, 7.5), (day, 7.25)]))
  expect offsets_of(all)[1] == :learned(0.5, 3)
}

test "two nights are a pair unless a break is between them, whichever came first" {
  (reference_day, other_day) = each((20, 23), (23, 20))
  (break_day, is_pair) = each((20, true), (21, false), (22, false), (23, false), (24, true))
  all = looks(binoculars, [(0, 7.0), (10, 7.0), (reference_day, 7.0)])
    + looks(reflector, [(0, 7.5), (10, 7.5), (other_day, 7.5)])
  expect offsets_of(all, [break_day])[1] == if is_pair { :learned(0.5, 3) } else { :unknown(2) }
}

test "no change of level at a break moves an offset, or how many pairs it has" (
  uses: List<(Few, Kit, i8)>,
  changes: List<(u8, i8)>,
) {
  var steady = List<Look>(), day = 0
  for (days, kit, error) in uses {
    day += days
    instrument = [binoculars, reflector, camera][Int(kit)]
    steady.push(Look { day, instrument, level: 7.0 + F64(error) / 64.0 })
  }

  steps = changes.map(((when, by)) => (Int(when) % (day + 1), F64(by) / 16.0))
  stepped = steady.map(look => Look {
    ..look,
    level: look.level + steps.filter(step => step.0 <= look.day).sum(step => step.1),
  })

  break_days = steps.map(step => step.0)
  expect offsets_of(stepped, break_days) == offsets_of(steady, break_days)
}

type Few = Int where 1 <= it <= 3
type Kit = binoculars | reflector | camera

// Some nights in a row with one instrument. Another may be used too on the last of them.
data Stint { days_before: Few, nights: Few, kit: Kit, also: Kit? }

test "no sudden change in the comet is learned as an offset, however the instruments take turns" (
  stints: List<Stint>,
  change: i8,
) {
  var uses = List<(Int, Kit)>(), day = 0
  for stint in stints {
    day += stint.days_before - 1
    for _ in 0..stint.nights {
      day += 1
      uses.push((day, stint.kit))
    }

    if stint.also is some(other) { uses.push((day, other)) }
  }

  (ids, true_offsets) = ([binoculars, reflector, camera], [0.0, 0.5, -0.25])
  for changed_on in 1..=day {
    all = uses.map(((night, kit)) => {
      level = if night < changed_on { 7.0 } else { 7.0 + F64(change) / 16.0 }
      Look { day: night, instrument: ids[Int(kit)], level: level + true_offsets[Int(kit)] }
    })

    for i, offset in offsets_of(all) {
      expect not offset.is_known() or offset.fainter_by() == true_offsets[i]
    }
  }
}
