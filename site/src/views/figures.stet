// The four figures above the chart.
import locale
import ../rules/curve { Curve }
import ../rules/diary { InstrumentId }
import ../rules/forecast { Window }
import ../rules/readings
import ../shelf
import ./swatch { instrument_name }
import ./words

pub view Figures() {
  <dl class="figures">
    <Latest/>
    <Absolute fitted={shelf.analysis.latest().curve}/>
    <Activity fitted={shelf.analysis.latest().curve}/>
    <LastChance/>
  </dl>
}

view Figure(name: Str, value: Str? = none, remark: Str, caveats: view()) {
  <div>
    <dt>{name}</dt>
    <dd class="value">{value else "–"}</dd>
    <dd class="muted">{remark}</dd>
    caveats()
  </div>
}

view Latest() {
  match readings.measurements(shelf.diary).max_by(it => (it.entry.night, it.id)) {
    some(latest) => <Figure
      name="Latest estimate"
      value="{latest.magnitude}"
      remark="{words.day(latest.entry.night)}, {instrument_name(latest.entry.instrument)}"
    />
    none => <Figure name="Latest estimate" remark="Not seen yet"/>
  }
}

view Absolute(fitted: Curve?) {
  name = "Own brightness, H"

  match fitted {
    some(found) => <Figure
      name={name}
      value={found.law.absolute.to_fixed(1)}
      remark="At 1 au from Earth and the Sun"
    />
    none => <Figure name={name} remark="Needs {curve.nights_needed} good nights"/>
  }
}

view Activity(fitted: Curve?) {
  name = "Response to the Sun, n"

  match fitted {
    some(found) => <Figure
      name={name}
      value={found.law.activity.to_fixed(1)}
      remark={describe_activity(found)}
    />
    none => <Figure name={name} remark="Needs {curve.nights_needed} good nights"/>
  }
}

fn describe_activity(fitted: Curve) -> Text {
  if not fitted.follows_distance() { return "Below 0. Most are near 4" }
  if not fitted.is_activity_measured() { return "Mostly assumed, so far" }
  "Give or take {(2.0 * fitted.activity_error).to_fixed(1)}. Most are near 4"
}

view LastChance() {
  live last = shelf.outlook?.last_window()

  <Figure
    name="Visible until"
    value={@last.map(((_, window)) => locale.date(window.last))}
    remark={describe_last_chance(@last)}
  >
    view caveats() {
      if shelf.outburst_left_out is not none {
        <dd class="caveat warning">"Leaves the outburst out"</dd>
      }
      if shelf.analysis.latest().has_low_activity() {
        <dd class="caveat warning">"Doubtful: n is unusually low"</dd>
      }
    }
  </Figure>
}

fn describe_last_chance(last: (InstrumentId, Window)?) -> Text {
  if last is some((instrument, window)) {
    opening = if window.ending == :forecast_ends { "Or later, in" } else { "In" }
    return "{opening} {instrument_name(instrument)}"
  }

  if shelf.analysis.latest().defies_distance() {
    return "Its brightness isn’t following its distance"
  }

  ahead = shelf.outlook else return "No forecast yet"
  if ahead.outlooks.any(it => it.is_hidden_by_sun()) { return "Too near the Sun, or too faint" }
  "Out of every instrument’s reach"
}
