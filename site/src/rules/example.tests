import ./analysis { Analysis }
import ./fixtures { night }

test "the analysis finds the law and the offsets that the example was made from" {
  analysis = Analysis.of(diary_until(night(0)))
  found = analysis.latest().curve?.law else panic("no curve")
  expect found.absolute.is_near(law.absolute, 0.15) and found.activity.is_near(law.activity, 0.3)
  for i, offset in analysis.offsets.values() {
    expect offset.is_known() and offset.fainter_by().is_near(Optic.all[i].offset, 0.07)
  }
}

test "the example's outburst is confirmed, and its fluke isn't" {
  episodes = Analysis.of(diary_until(night(0))).latest().episodes
  expect episodes.map(episode => (episode.first().date, episode.is_confirmed()))
    == [(night(fluke_on), false), (night(outburst_on), true)]
}
