import time { Date }
import ./example
import ./fixtures { night }
import ./forecast { Forecast }
import ./magnitude { Hundredths }
import ./ut { UtTime }

// The example, and the same with these times given to its entries in turn. They keep their nights.
fn with_times(times: [UtTime?], adjust: fn(UtTime, Date) -> UtTime) -> (Diary, Diary) {
  plain = example.diary_until(night(200))
  var timed = copy plain
  for i, id in plain.entries.keys() {
    if times.is_empty() { break }
    entry = plain.entries[id]
    timed.correct_entry(id, Entry {
      ..entry,
      ut: times[i % times.size].map(ut => adjust(ut, entry.night)),
    })
  }

  (plain, timed)
}

test "no times change an offset, a curve, the forecast or an entry's height" (
  times: List<UtTime?>,
) {
  set_time_limit(120s)
  (plain, timed) = with_times(times, (ut, _) => ut)
  (before, after) = (Analysis.of(plain), Analysis.of(timed))
  expect (after.offsets, after.latest().curve) == (before.offsets, before.latest().curve)
  expect Forecast.of(timed, after) == Forecast.of(plain, before)
  expect verdicts(timed, after).map(it => (it.0, it.1, it.3))
    == verdicts(plain, before).map(it => (it.0, it.1, it.3))
}

test "no times that keep each night 12 hours from the next change an outburst or how an entry counts" (
  times: List<UtTime?>,
) {
  set_time_limit(120s)
  (plain, timed) = with_times(times, (ut, date) => UtTime { ..ut, date, hour: 9 + ut.hour % 12 })
  (before, after) = (Analysis.of(plain), Analysis.of(timed))
  expect listed(after) == listed(before) and verdicts(timed, after) == verdicts(plain, before)
}

fn listed(analysis: Analysis) -> List<(Bool, List<(Date, Hundredths)>)> {
  analysis.episodes()
    .map(it => (it.is_confirmed(), it.nights.map(night => (night.date, night.excess))))
}

fn verdicts(diary: Diary, analysis: Analysis) -> List<(EntryId, Reading, Standing?, F64?)> {
  lines(diary, analysis)
    .sorted_by(it => it.id)
    .map(it => (it.id, it.reading, it.standing, it.excess))
}
