// The words that the claims in analysis.stet are written in, and the lemmas for them.
part of analysis

// It has a stretch for each span, and each is made from the estimates of its own dates alone.
spec fn Analysis.is_made_from(self, placed: [Placed], distances: Table, breaks: Breaks) -> Bool {
  identical(@distances, distances)
    and @stretches.map(it => it.span) == breaks.spans()
    and every stretch in @stretches {
      own = placed.filter(it => stretch.span.has(it.entry.night))
      identical(stretch, Stretch.of(stretch.span, own, @offsets))
        and stretch.is_true_to(own, @offsets)
    }
}

spec fn Analysis.has_true_nights(self, stretch: Stretch, diary: Diary) -> Bool {
  // A night is good just when the diary has a good estimate with its date.
  knows_good_nights = every night in stretch.nights {
    night.is_good == any _, entry in diary.entries { @is_good_estimate_on(night.date, entry) }
  }

  // A night's times are those of its good estimates.
  has_their_times = every night in stretch.nights {
    every estimate in night.estimates {
      any _, entry in diary.entries {
        @is_good_estimate_on(night.date, entry) and entry.ut == estimate.ut
      }
    }
  }

  // Once a stretch has a curve, none of its estimates that has distances is left out of its nights.
  leaves_none_out = stretch.curve is none or every _, entry in diary.entries {
    entry.sighting is :missed(_)
      or diary.distances.at(entry.night) is none
      or not stretch.span.has(entry.night)
      or any night in stretch.nights { night.date == entry.night }
  }

  knows_good_nights and has_their_times and leaves_none_out
}

pub spec fn Analysis.is_good_estimate_on(self, date: Date, entry: Entry) -> Bool {
  entry.night == date and entry.sighting is :seen(_, _, _) and @counts_as_good(entry)
}

// Carries what Stretch.of claims of its own estimates back to the diary's entries.
proof fn stretches_have_true_nights(analysis: Analysis, diary: Diary, placed: [Placed]) {
  require identical(placed, place(readings.measurements(diary), diary.distances))
  require analysis.is_made_from(placed, diary.distances, diary.breaks)

  claim every stretch in analysis.stretches { analysis.has_true_nights(stretch, diary) }

  prove are_placed_from(placed, diary)
  prove every stretch in analysis.stretches { analysis.has_true_nights(stretch, diary) } by {
    stretch_has_true_nights(analysis, diary, placed, stretch)
  }
}

// They're just the entries that saw the comet and have distances.
spec fn are_placed_from(placed: [Placed], diary: Diary) -> Bool {
  (every it in placed {
    it.entry.sighting is :seen(_, _, _)
      and diary.distances.at(it.entry.night) is not none
      and any _, entry in diary.entries { entry == it.entry }
  })
    and every _, entry in diary.entries {
      entry.sighting is :missed(_)
        or diary.distances.at(entry.night) is none
        or any it in placed { it.entry == entry }
    }
}

proof fn stretch_has_true_nights(
  analysis: Analysis,
  diary: Diary,
  placed: [Placed],
  stretch: Stretch,
) {
  spec own = placed.filter(it => stretch.span.has(it.entry.night))

  require are_placed_from(placed, diary) and identical(analysis.distances, diary.distances)
  require stretch.is_true_to(own, analysis.offsets)

  claim analysis.has_true_nights(stretch, diary)

  prove every it in own {
    any _, entry in diary.entries { entry == it.entry }
  }

  prove every night in stretch.nights {
    every _, entry in diary.entries {
      not analysis.is_good_estimate_on(night.date, entry) or any it in own { it.entry == entry }
    }
  }
}

spec fn within(span: Span, measurements: [Measurement]) -> [Measurement] {
  measurements.filter(it => span.has(it.entry.night))
}

proof fn placing_keeps_dates(span: Span, measurements: [Measurement], distances: Table) {
  claim place(measurements, distances).filter(it => span.has(it.entry.night))
    == place(within(span, measurements), distances)

  if not measurements.is_empty() {
    placing_keeps_dates(span, measurements[..measurements.size - 1], distances)
  }
}
