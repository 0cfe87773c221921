// The log as a list, for the table on the page and for a spreadsheet.
import ./analysis { Analysis, Standing }
import ./diary { Diary, Entry, EntryId }
import ./magnitude
import ./readings { Measurement, Reading }

// A limit has no `standing` and no `excess` over the curve.
pub data Line {
  id: EntryId,
  entry: Entry,
  reading: Reading,
  standing: Standing? = none,
  excess: F64? = none,
}

// The latest comes first.
pub fn lines(diary: Diary, analysis: Analysis) -> List<Line> {
  claim every line in result { is_true_to(line, diary, analysis) }
  claim every id, _ in diary.entries {
    any line in result { line.id == id }
  }

  seen = readings.measurements(diary).map(it => Line {
    id: it.id,
    entry: it.entry,
    reading: :measured(it.magnitude),
    standing: analysis.standing(it),
    excess: analysis.excess(it),
  })

  missed = readings.limits(diary)
    .map(it => Line { id: it.id, entry: it.entry, reading: :fainter_than(it.fainter_than) })

  // Taking the two kinds apart keeps the proof quick.
  prove every line in seen { is_true_to(line, diary, analysis) }
  prove every line in missed { is_true_to(line, diary, analysis) }
  (seen + missed).sorted_by(line => (line.entry.when(), line.id)).reversed()
}

pub fn latest_estimate(diary: Diary) -> Measurement? {
  readings.measurements(diary).max_by(it => (it.entry.when(), it.id))
}

// A line has its entry's present reading. A miss counts as nothing, and has no height.
pub spec fn is_true_to(line: Line, diary: Diary, analysis: Analysis) -> Bool {
  diary.entries.get(line.id) == line.entry and match line.entry.sighting {
    :seen(brighter, fainter, tenths) => line.standing is some(standing)
      and (standing == :outburst) == analysis.is_in_outburst(line.entry)
      and diary.stars.get(brighter) is some(a)
      and diary.stars.get(fainter) is some(b)
      and line.reading == :measured(magnitude.between(a.magnitude, b.magnitude, tenths))
    :missed(faintest) => line.standing is none
      and line.excess is none
      and diary.stars.get(faintest) is some(star)
      and line.reading == :fainter_than(star.magnitude)
  }
}
