// The log as a list, for the table on the page and for a spreadsheet.
import ./analysis { Analysis, Standing }
import ./diary { Diary, Entry, EntryId }
import ./readings { Reading }

// A limit has no `standing` and no `excess` over the curve.
pub data Line {
  id: EntryId,
  entry: Entry,
  reading: Reading,
  standing: Standing? = none,
  excess: F64? = none,
}

// The latest comes first.
pub fn lines(diary: Diary, analysis: Analysis) -> List<Line> {
  seen = readings.measurements(diary).map(it => Line {
    id: it.id,
    entry: it.entry,
    reading: :measured(it.magnitude),
    standing: analysis.standing(it),
    excess: analysis.excess(it),
  })

  missed = readings.limits(diary)
    .map(it => Line { id: it.id, entry: it.entry, reading: :fainter_than(it.fainter_than) })
  (seen + missed).sorted_by(line => (line.entry.night, line.id)).reversed()
}
