// What the proofs in stretches.stet say about the way from estimates to nights.
part of stretches

pub spec fn Stretch.is_true_to(self, placed: [Placed], learned: Map<InstrumentId, Offset>) -> Bool {
  if @curve is none { @nights.is_empty() } else { are_true_to(@nights, placed, learned) }
}

// A night is good just when it has a good estimate, its times are those of its good estimates, and
// no estimate is left without a night.
spec fn are_true_to(nights: [Night], placed: [Placed], learned: Map<InstrumentId, Offset>) -> Bool {
  (every night in nights {
    night.is_good == (any it in placed {
      it.entry.night == night.date and counts_as_good(it.entry, learned)
    })
      and every estimate in night.estimates {
        any it in placed {
          it.entry.night == night.date
            and counts_as_good(it.entry, learned)
            and it.entry.ut == estimate.ut
        }
      }
  })
    and every it in placed {
      any night in nights { night.date == it.entry.night }
    }
}

// Each group has the estimates of one date, and the dates only rise.
spec fn are_nights_from(groups: [List<Placed>], placed: [Placed]) -> Bool {
  (every group in groups {
    not group.is_empty()
      and every it in group { placed.has(it) and it.entry.night == group[0].entry.night }
  })
    and every later in 0..groups.size {
      every earlier in 0..later { groups[earlier][0].day() < groups[later][0].day() }
    }
}

// Each group has become a night, which is good if any of its estimates is.
spec fn are_measured(
  nights: [MeasuredNight],
  groups: [List<Placed>],
  learned: Map<InstrumentId, Offset>,
) -> Bool {
  nights.size == groups.size and every i, night in nights {
    not groups[i].is_empty()
      and night.date == groups[i][0].entry.night
      and night.is_good == any it in groups[i] { counts_as_good(it.entry, learned) }
      and every estimate in night.estimates {
        any it in groups[i] {
          counts_as_good(it.entry, learned) and it.entry.ut == estimate.ut
        }
      }
  }
}

proof fn nights_are_true_to_estimates(
  learned: Map<InstrumentId, Offset>,
  placed: [Placed],
  groups: [List<Placed>],
  measured: [MeasuredNight],
  nights: [Night],
) {
  require are_nights_from(groups, placed) and are_measured(measured, groups, learned)
  require grading.are_graded_from(nights, measured)
  require every it in placed {
    any group in groups { group.has(it) }
  }

  claim are_true_to(nights, placed, learned) and outbursts.is_in_order(nights)
}
