// The four figures above the chart.
import locale
import ../rules/analysis { Analysis }
import ../rules/curve
import ../rules/forecast { Forecast }
import ../rules/log_lines
import ../rules/stretches { Stretch }
import ../rules/warnings { Caveats }
import ../shelf
import ./swatch { instrument_name }
import ./words

pub view Figures() {
  <dl class="figures">
    <Latest/>
    <Absolute stretch={shelf.analysis.latest()}/>
    <Activity stretch={shelf.analysis.latest()}/>
    <PresentLastChance name="Visible until"/>
  </dl>
}

// The last figure as it is now, beside what a change to the diary would make it.
pub view LastChanceChange(analysis: Analysis, forecast: Forecast?) {
  <dl class="compared">
    <PresentLastChance name="Visible until, before"/>
    <LastChance
      name="Visible until, after"
      analysis={analysis}
      forecast={forecast}
      marks={Caveats.of(analysis.latest(), forecast)}
    />
  </dl>
}

view Figure(name: Str, value: Str? = none, remark: Str, caveats: view()) {
  <div>
    <dt>{name}</dt>
    <dd class="value">{value else "–"}</dd>
    <dd class="muted">{remark}</dd>
    caveats()
  </div>
}

view Latest() {
  match log_lines.latest_estimate(shelf.diary) {
    some(latest) => <Figure
      name="Latest estimate"
      value="{latest.magnitude}"
      remark="{words.day(latest.entry.night)}, {instrument_name(latest.entry.instrument)}"
    />
    none => <Figure name="Latest estimate" remark="Not seen yet"/>
  }
}

view Absolute(stretch: Stretch) {
  <Figure
    name="Own brightness, H"
    value={stretch.curve?.law.absolute.to_fixed(1)}
    remark={
      if stretch.curve is none { describe_need(stretch) } else { "At 1 au from Earth and the Sun" }
    }
  >
    view caveats() { <Since stretch={stretch}/> }
  </Figure>
}

view Activity(stretch: Stretch) {
  <Figure
    name="Response to the Sun, n"
    value={stretch.curve?.law.activity.to_fixed(1)}
    remark={describe_activity(stretch)}
  >
    view caveats() { <Since stretch={stretch}/> }
  </Figure>
}

view Since(stretch: Stretch) {
  if stretch.span.start is some(start) { <dd class="since">"Since {locale.date(start)}"</dd> }
}

fn describe_need(stretch: Stretch) -> Text {
  if stretch.span.start is none { return "Needs {curve.nights_needed} good nights" }
  "Needs {words.nights_lacking(stretch)}"
}

fn describe_activity(stretch: Stretch) -> Text {
  if stretch.span.held is some(held) {
    return if stretch.curve is none {
      "Held at {held}. {describe_need(stretch)}"
    } else {
      "Held, and not fitted"
    }
  }

  fitted = stretch.curve else return describe_need(stretch)
  if not fitted.follows_distance() { return "Below 0. Most are near 4" }
  if not fitted.is_activity_measured() { return "Mostly assumed, so far" }
  "Give or take {(2.0 * fitted.activity_error).to_fixed(1)}. Most are near 4"
}

view PresentLastChance(name: Str) {
  <LastChance
    name={name}
    analysis={shelf.analysis}
    forecast={shelf.forecast}
    marks={shelf.warnings.caveats}
  />
}

view LastChance(name: Str, analysis: Analysis, forecast: Forecast?, marks: Caveats) {
  <Figure
    name={name}
    value={forecast?.last_window().map(((_, window)) => locale.date(window.last))}
    remark={describe_last_chance(analysis, forecast)}
  >
    view caveats() {
      if marks.outburst is not none {
        <dd class="caveat warning">"Leaves the outburst out"</dd>
      }
      if marks.is_activity_low {
        <dd class="caveat warning">"Doubtful: n is unusually low"</dd>
      }
    }
  </Figure>
}

fn describe_last_chance(analysis: Analysis, forecast: Forecast?) -> Text {
  if forecast?.last_window() is some((instrument, window)) {
    opening = if window.ending == :forecast_ends { "Or later, in" } else { "In" }
    return "{opening} {instrument_name(instrument)}"
  }

  if analysis.latest().defies_distance() { return "Its brightness isn’t following its distance" }
  ahead = forecast else return "No forecast yet"
  if ahead.outlooks.any(it => it.is_hidden_by_sun()) { return "Too near the Sun, or too faint" }
  "Out of every instrument’s reach"
}
