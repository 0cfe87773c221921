// The four figures above the chart.
import locale
import ../rules/curve { Curve }
import ../rules/readings
import ../shelf
import ./swatch { instrument_name }
import ./words

pub view Figures() {
  <dl class="figures">
    <Latest/>
    <Absolute fitted={shelf.analysis.curve}/>
    <Activity fitted={shelf.analysis.curve}/>
    <LastChance/>
  </dl>
}

view Figure(name: Str, value: Str = "–", remark: Str) {
  <div><dt>{name}</dt><dd class="value">{value}</dd><dd class="muted">{remark}</dd></div>
}

view Latest() {
  match readings.measurements(shelf.diary).max_by(it => (it.entry.night, it.id)) {
    some(latest) => <Figure
      name="Latest estimate"
      value="{latest.magnitude}"
      remark="{words.day(latest.entry.night)}, {instrument_name(latest.entry.instrument)}"
    />
    none => <Figure name="Latest estimate" remark="Not seen yet"/>
  }
}

view Absolute(fitted: Curve?) {
  name = "Own brightness, H"

  match fitted {
    some(found) => <Figure
      name={name}
      value={found.law.absolute.to_fixed(1)}
      remark="At 1 au from Earth and the Sun"
    />
    none => <Figure name={name} remark="Needs {curve.nights_needed} good nights"/>
  }
}

view Activity(fitted: Curve?) {
  name = "Response to the Sun, n"

  match fitted {
    some(found) => <Figure
      name={name}
      value={found.law.activity.to_fixed(1)}
      remark={describe_activity(found)}
    />
    none => <Figure name={name} remark="Needs {curve.nights_needed} good nights"/>
  }
}

fn describe_activity(fitted: Curve) -> Text {
  if not fitted.follows_distance() { return "Below 0. Most are near 4" }
  if not fitted.is_activity_measured() { return "Mostly assumed, so far" }
  "Give or take {(2.0 * fitted.activity_error).to_fixed(1)}. Most are near 4"
}

view LastChance() {
  name = "Visible until"

  if shelf.outlook?.last_window() is some((instrument, window)) {
    opening = if window.ending == :forecast_ends { "Or later, in" } else { "In" }
    <Figure
      name={name}
      value={locale.date(window.last)}
      remark="{opening} {instrument_name(instrument)}"
    />
  } else if shelf.analysis.defies_distance() {
    <Figure name={name} remark="Its brightness isn’t following its distance"/>
  } else if shelf.outlook is none {
    <Figure name={name} remark="No forecast yet"/>
  } else if shelf.outlook?.outlooks.any(it => it.is_hidden_by_sun()) == true {
    <Figure name={name} remark="Too near the Sun, or too faint"/>
  } else {
    <Figure name={name} remark="Out of every instrument’s reach"/>
  }
}
