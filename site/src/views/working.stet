// How one saved estimate gets from the eyepiece to the curve, a step at a time.
import ../rules/analysis { Stage }
import ../rules/diary { EntryId }
import ../rules/readings { Measurement }
import ../shelf
import ./words

// A new entry doesn't show this, since knowing what the curve expects would sway the estimate.
pub view Working(id: EntryId) {
  measurement = readings.measurements(shelf.diary).first_where(it => it.id == id) else return
  excess = shelf.analysis.excess(measurement)

  if excess is none and measurement.entry.ut is none { return }

  <dl class="working" aria-label="How the saved estimate is corrected">
    if measurement.entry.ut is some(ut) {
      <div class="when"><dt>"Seen at"</dt><dd>{words.ut_time(ut)}</dd></div>
    }
    if excess is some(height) { <Steps measurement={measurement} excess={height}/> }
  </dl>
}

view Steps(measurement: Measurement, excess: F64) {
  at_stage = Stage.all.filter_map(
    stage => shelf.analysis.reduce(measurement.entry, measurement.magnitude, stage)
  )

  <div><dt>"Saved as"</dt><dd>"{measurement.magnitude}"</dd></div>
  for i, name in ["Instrument", "Earth", "Sun"] key i {
    <div><dt>{name}</dt><dd>{words.signed(at_stage[i + 1] - at_stage[i])}</dd></div>
  }
  <div><dt>"At 1 au"</dt><dd>{at_stage[Int(Stage.without_sun)].to_fixed(2)}</dd></div>
  <div><dt>"Above curve"</dt><dd>{words.signed(excess)}</dd></div>
}
