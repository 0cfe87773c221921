// The log as a list, for the table on the page and for a spreadsheet.
import ./analysis { Analysis, Standing }
import ./diary { Diary, Entry, EntryId }
import ./magnitude
import ./readings { Measurement, Reading }

// A limit has no `standing` and no `excess` over the curve.
pub data Line {
  id: EntryId,
  entry: Entry,
  reading: Reading,
  standing: Standing? = none,
  excess: F64? = none,
}

// The latest comes first.
pub fn lines(diary: Diary, analysis: Analysis) -> List<Line> {
  claim every line in result { is_true_to(line, diary, analysis) }
  claim every id, _ in diary.entries {
    any line in result { line.id == id }
  }

  claim every at in 1..result.size {
    is_no_later(result[at].id, result[at].entry, result[at - 1].id, result[at - 1].entry)
  }

  seen = readings.measurements(diary).map(it => Line {
    id: it.id,
    entry: it.entry,
    reading: :measured(it.magnitude),
    standing: analysis.standing(it),
    excess: analysis.excess(it),
  })

  missed = readings.limits(diary)
    .map(it => Line { id: it.id, entry: it.entry, reading: :fainter_than(it.fainter_than) })

  // Taking the two kinds apart keeps the proof quick.
  prove every line in seen { is_true_to(line, diary, analysis) }
  prove every line in missed { is_true_to(line, diary, analysis) }
  latest_first(seen + missed)
}

fn latest_first(all: [Line]) -> List<Line> {
  claim every line in result {
    any it in all { identical(it, line) }
  }

  claim every line in all {
    any it in result { it.id == line.id }
  }

  claim every at in 1..result.size {
    is_no_later(result[at].id, result[at].entry, result[at - 1].id, result[at - 1].entry)
  }

  sorted = all.sorted_by(line => (line.entry.when(), line.id))
  prove every at in 1..sorted.size {
    is_no_later(sorted[at - 1].id, sorted[at - 1].entry, sorted[at].id, sorted[at].entry)
  }

  sorted.reversed()
}

pub fn latest_estimate(diary: Diary) -> Measurement? {
  spec all = readings.measurements(diary)
  claim (result is none) == all.is_empty()
  claim if result is some(latest) {
    all.has(latest) and every it in all { is_no_later(it.id, it.entry, latest.id, latest.entry) }
  }

  readings.measurements(diary).max_by(it => (it.entry.when(), it.id))
}

// A night's entries go by their times. Those with none are earliest, and ties go in the order
// logged.
spec fn is_no_later(id: EntryId, entry: Entry, other_id: EntryId, other: Entry) -> Bool {
  if entry.night != other.night { return entry.night < other.night }
  match (entry.ut, other.ut) {
    (none, none) => id <= other_id
    (none, some(_)) => true
    (some(_), none) => false
    (some(a), some(b)) => (a.date, a.hour, a.minute, id) <= (b.date, b.hour, b.minute, other_id)
  }
}

// A line has its entry's present reading. A miss counts as nothing, and has no height.
pub spec fn is_true_to(line: Line, diary: Diary, analysis: Analysis) -> Bool {
  diary.entries.get(line.id) == line.entry and match line.entry.sighting {
    :seen(brighter, fainter, tenths) => line.standing is some(standing)
      and (standing == :outburst) == analysis.is_in_outburst(line.entry)
      and diary.stars.get(brighter) is some(a)
      and diary.stars.get(fainter) is some(b)
      and line.reading == :measured(magnitude.between(a.magnitude, b.magnitude, tenths))
    :missed(faintest) => line.standing is none
      and line.excess is none
      and diary.stars.get(faintest) is some(star)
      and line.reading == :fainter_than(star.magnitude)
  }
}
