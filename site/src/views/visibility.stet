// How long each instrument should go on showing the comet.
import locale
import time { Date }
import ../rules/forecast { Forecast, Outlook, Window }
import ../rules/stretches { Stretch }
import ../rules/warnings { Warnings }
import ../shelf
import ./editors
import ./swatch { InstrumentLabel, instrument_name, tone }
import ./words

pub view Visibility() {
  <section class="panel">
    <h2>"How long it will stay visible"</h2>
    <Doubts warnings={shelf.warnings}/>
    if shelf.forecast is some(ahead) {
      <ul class="outlooks">
        for outlook in ahead.outlooks key outlook.instrument { <OutlookItem outlook={outlook}/> }
      </ul>
      <div class="ends muted">
        <span>{locale.date(ahead.first)}</span><span>{locale.date(ahead.last)}</span>
      </div>
      <p class="muted rule">
        "This follows the underlying curve from the latest night, with no outbursts. Comets often depart from it."
      </p>
    } else if shelf.analysis.latest().defies_distance() {
      <LawWarning>
        "There’s no forecast, because the comet’s brightness isn’t following its distance, as when it’s fading from an outburst or breaking up. The forecast will come back once n is 0 or more."
      </LawWarning>
    } else if shelf.analysis.latest().curve is none {
      <p class="muted rule">{describe_wait(shelf.analysis.latest())}</p>
    } else {
      <p class="muted rule">
        "Extend the table of distances past the latest night to get a forecast."
      </p>
    }
  </section>
}

fn describe_wait(latest: Stretch) -> Text {
  start = latest.span.start else return "A forecast follows from the curve, once there is one."
  "There’s no forecast until the stretch since {locale.date(start)} has a curve. It needs {words.nights_lacking(latest)}."
}

view Doubts(warnings: Warnings) {
  if warnings.caveats.outburst is some(latest) {
    <p class="alert warning">
      "The comet is in outburst, and stood {F64(latest.excess).to_fixed(1)} magnitudes above its curve on {locale.date(latest.date)}. It may be visible when these dates say it isn’t."
    </p>
  }
  if warnings.caveats.is_activity_low {
    <LawWarning>
      "Its n is unusually low, as when a comet was found in outburst. It may be lost much sooner than its curve says."
    </LawWarning>
  }
  if warnings.miss is some(miss) {
    <p class="alert warning">
      "It wasn’t seen on {locale.date(miss.entry.night)}, when the curve says that it should have been. It may be fading faster than this."
    </p>
  }
  if warnings.drift is some(drift) {
    direction = if drift > 0 { "brighter" } else { "fainter" }
    <LawWarning>
      "Lately it has been {F64(drift.abs()).to_fixed(1)} magnitudes {direction} than its curve, so treat these dates with doubt."
    </LawWarning>
  }
  if warnings.is_mostly_off_curve {
    <LawWarning>
      "More of its good nights are off the curve than on it, so treat these dates with doubt."
    </LawWarning>
  }
}

// A warning that one law may not fit all the nights, which a break could mend.
view LawWarning(children: view()) {
  <p class="alert warning">
    <span>
      children() " " <button class="link" on.click={editors.open(:new_break)}>"Add a break"</button>
    </span>
  </p>
}

view OutlookItem(outlook: Outlook) {
  <li>
    <strong><InstrumentLabel instrument={outlook.instrument}/></strong>
    <span class="verdict">{describe(outlook)}</span>
    <div class="bands tone-{tone(outlook.instrument)}" aria-hidden="true">
      for band in outlook.bands key band.first {
        <span
          data-chance={band.chance}
          style.flex-grow={time.days_between(band.first, band.last) + 1}
        ></span>
      }
    </div>
  </li>
}

fn describe(outlook: Outlook) -> Text {
  sentences = outlook.windows.map(window => {
    is_now = window.first == outlook.bands[0].first
    opening = if is_now { "Until" } else { "From {locale.date(window.first)} until" }
    "{opening} {describe_end(window)}."
  })

  verdict = if sentences.is_empty() { describe_absence(outlook) } else { sentences.join(" ") }
  is_matched = shelf.analysis.offsets.get(outlook.instrument)?.is_known() else false
  if is_matched { verdict } else { "{verdict} Its offset isn’t known, so this is rough." }
}

fn describe_absence(outlook: Outlook) -> Text {
  if outlook.is_hidden_by_sun() { return "Too near the Sun, or too faint." }
  if outlook.bands.any(band => band.chance == :unlikely) { return "Probably too faint." }
  "Too faint."
}

fn describe_end(window: Window) -> Text {
  last = locale.date(window.last)
  match window.ending {
    :fades(earliest, some(latest)) => "about {last} ({words.day(earliest)} to {words.day(latest)})"
    :fades(earliest, none) => "about {last} (any time from {words.day(earliest)})"
    :nears_sun => "{last}, when it gets too near the Sun"
    :forecast_ends => "at least {last}, where the forecast ends"
  }
}
