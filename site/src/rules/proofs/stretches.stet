// What the proofs in stretches.stet say about the way from estimates to nights.
part of stretches

// Each group has the estimates of one date, and the dates only rise.
spec fn are_nights_from(groups: [List<Placed>], placed: [Placed]) -> Bool {
  (every group in groups {
    not group.is_empty()
      and every it in group { placed.has(it) and it.entry.night == group[0].entry.night }
  })
    and every later in 0..groups.size {
      every earlier in 0..later { groups[earlier][0].day() < groups[later][0].day() }
    }
}

// Each group has become a night, which is good if any of its estimates is.
spec fn are_measured(
  nights: [MeasuredNight],
  groups: [List<Placed>],
  learned: Map<InstrumentId, Offset>,
) -> Bool {
  nights.size == groups.size and every i, night in nights {
    not groups[i].is_empty()
      and night.date == groups[i][0].entry.night
      and night.is_good == any it in groups[i] { counts_as_good(it.entry, learned) }
      and every estimate in night.estimates {
        any it in groups[i] {
          counts_as_good(it.entry, learned) and it.entry.ut == estimate.ut
        }
      }
  }
}

proof fn good_nights_have_good_estimates(
  learned: Map<InstrumentId, Offset>,
  placed: [Placed],
  groups: [List<Placed>],
  measured: [MeasuredNight],
  nights: [Night],
) {
  require are_nights_from(groups, placed) and are_measured(measured, groups, learned)
  require grading.are_graded_from(nights, measured)
  require every it in placed {
    any group in groups { group.has(it) }
  }

  claim every night in nights {
    night.is_good == any it in placed {
      it.entry.night == night.date and counts_as_good(it.entry, learned)
    }
  }

  claim every night in nights { has_times_of(night, placed, learned) }
  claim every it in placed {
    any night in nights { night.date == it.entry.night }
  }

  claim outbursts.is_in_order(nights)
}
