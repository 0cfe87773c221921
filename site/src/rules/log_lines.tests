import ./example
import ./fixtures { night }
import ./forecast { Forecast }
import ./ut { UtTime }

// The example's entries get these times in turn, and keep their nights.
test "no times change an offset, a curve, an outburst, the forecast or how an entry counts" (
  times: List<UtTime?>,
) {
  set_time_limit(120s)
  plain = example.diary_until(night(200))
  var timed = copy plain
  for i, id in plain.entries.keys() {
    if not times.is_empty() {
      timed.correct_entry(id, Entry { ..plain.entries[id], ut: times[i % times.size] })
    }
  }

  (before, after) = (Analysis.of(plain), Analysis.of(timed))
  expect after == before and Forecast.of(timed, after) == Forecast.of(plain, before)
  expect verdicts(timed, after) == verdicts(plain, before)
}

fn verdicts(diary: Diary, analysis: Analysis) -> List<(EntryId, Reading, Standing?, F64?)> {
  lines(diary, analysis)
    .sorted_by(it => it.id)
    .map(it => (it.id, it.reading, it.standing, it.excess))
}
