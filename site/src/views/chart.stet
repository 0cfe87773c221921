// The brightness curve. Lines are drawn in an SVG that stretches, and marks and labels are placed
// over it, so that they keep their size on any screen.
import locale
import time { Date }
import ../rules/analysis { Stage }
import ../rules/breaks { Break }
import ../rules/frame { Frame }
import ../rules/outbursts { Episode }
import ../rules/plot { Arrow, Dot, Plot, Sample }
import ../shelf
import ./editors
import ./swatch { InstrumentLabel, Swatch, instrument_name, tone }
import ./words

table title(stage: Stage) -> Str {
  :as_judged     => "As judged"
  :matched       => "Instruments matched"
  :without_earth => "Earth’s distance out"
  :without_sun   => "Sun’s distance out"
}

table caption(stage: Stage) -> Str {
  :as_judged     => "Each estimate as it was made at the eyepiece. Every instrument sees a comet a little differently."
  :matched       => "Every estimate on one instrument’s scale. The line is what distance alone would do."
  :without_earth => "The comet as it would look from a steady 1 au away. Any rise that came from nearing Earth is gone."
  :without_sun   => "The comet held at 1 au from both Earth and the Sun. Distance can’t explain whatever still stands out."
}

pub view Chart() {
  var stage = Stage.matched

  // On a phone, the forecast would squeeze the estimates together.
  var shows_forecast = Window.size().0 >= 640

  live forecast = if @shows_forecast { shelf.forecast } else { none }
  live drawn = Plot.of(shelf.diary, shelf.analysis, @forecast, @stage)

  <section class="panel" aria-label="Brightness curve">
    <div class="stages" role="group" aria-label="Corrections">
      for choice in Stage.all {
        <button
          class="plain"
          class.done={Int(choice) < Int(@stage)}
          aria-pressed={choice == @stage}
          on.click={@stage = choice}
        >
          {title(choice)}
        </button>
      }
    </div>
    <div class="intro">
      <p class="muted">{caption(@stage)}</p>
      if shelf.forecast is not none and @stage.is_apparent() {
        <label>
          <input type="checkbox" role="switch" checked={edit @shows_forecast}/>"Show the forecast"
        </label>
      } else if shelf.analysis.latest().defies_distance() and @stage.is_apparent() {
        <p class="muted">"No forecast: its brightness isn’t following its distance."</p>
      }
    </div>
    if @drawn is some(plot) {
      <Drawing plot={plot}/>
      <Legend plot={plot}/>
    }
  </section>
}

view Drawing(plot: Plot) {
  <div class="chart" role="img" aria-label={summary(plot)}>
    <Axes frame={plot.frame}/>
    if plot.ahead.first() is some(start) {
      <div class="future" style.left="{plot.frame.x(start.date)}%"><span>"Forecast"</span></div>
    }
    for episode in shelf.analysis.episodes() key episode.first().date {
      <Highlight episode={episode} frame={plot.frame}/>
    }
    for it in shelf.diary.breaks.all key it.date { <BreakMark marked={it} frame={plot.frame}/> }
    for reach in plot.reaches key reach.instrument {
      <div class="reach tone-{tone(reach.instrument)}" style.top="{plot.frame.y(reach.magnitude)}%">
        <span>"Reach of {instrument_name(reach.instrument)}"</span>
      </div>
    }
    <Lines plot={plot}/>
    for arrow in plot.arrows key arrow.limit.id { <LimitMark arrow={arrow} frame={plot.frame}/> }
    for dot in plot.dots key dot.measurement.id { <EstimateMark dot={dot} frame={plot.frame}/> }
    if plot.dots.is_empty() and plot.arrows.is_empty() {
      <p class="nothing">"This step needs the comet’s distances on the nights that you logged."</p>
    }
  </div>
}

fn summary(plot: Plot) -> Text {
  estimates = plot.dots.size.with_noun("estimate", "estimates")
  "A chart of {estimates} and {plot.arrows.size.with_noun("limit", "limits")}, which the log below lists."
}

view Axes(frame: Frame) {
  <span class="axis-title">"Magnitude, brighter upward"</span>
  for magnitude in frame.magnitude_ticks() key magnitude.to_fixed(1) {
    <div class="y-tick" style.top="{frame.y(magnitude)}%"><span>{magnitude.to_fixed(1)}</span></div>
  }
  for date in frame.date_ticks() key date {
    <div class="x-tick" style.left="{frame.x(date)}%">
      <span>{tick_label(date, frame)}</span>
    </div>
  }
}

fn tick_label(date: Date, frame: Frame) -> Text {
  if date.day_of_year() == 1 { return "{date.year}" }
  if frame.last_day - frame.first_day <= 365 { return words.day(date) }
  "{locale.month_name(date.month, short: true)} {date.year}"
}

view Lines(plot: Plot) {
  <svg viewBox="0 0 100 100" preserveAspectRatio="none">
    for i, line in plot.curves key i {
      <path class="curve" d="M{points(line, plot.frame, 0.0)}"/>
    }
    if not plot.ahead.is_empty() {
      <path
        class="doubt"
        d="M{points(plot.ahead, plot.frame, -1.0)} {points(plot.ahead.reversed(), plot.frame, 1.0)}Z"
      />
      <path class="ahead" d="M{points(plot.ahead, plot.frame, 0.0)}"/>
    }
  </svg>
}

// `side` picks the line itself, at 0, or an edge of its uncertainty, at -1 or 1.
fn points(samples: [Sample], frame: Frame, side: F64) -> Text {
  samples
    .map(sample => {
      y = frame.y(sample.magnitude + side * sample.uncertainty)
      "{frame.x(sample.date).to_fixed(2)},{y.to_fixed(2)}"
    })
    .join(" ")
}

view Highlight(episode: Episode, frame: Frame) {
  live left = frame.x(episode.first().date)
  live width = frame.x(episode.last().date) - @left

  <div
    class="episode"
    class.confirmed={episode.is_confirmed()}
    style.left="{@left}%"
    style.width="{@width}%"
  >
    <span>
      if episode.is_confirmed() { "Outburst" } else { "?" }
    </span>
  </div>
}

view BreakMark(marked: Break, frame: Frame) {
  live note = if marked.note.is_empty() { "" } else { ": {marked.note}" }

  <div class="break" style.left="{frame.x(marked.date)}%">
    <span data-tip="{locale.date(marked.date)}{@note}">"Break"</span>
  </div>
}

// Clicking a mark is only a shortcut. The keyboard reaches the same entry through the log.
view EstimateMark(dot: Dot, frame: Frame) {
  live entry = dot.measurement.entry
  live standing = shelf.analysis.standing(dot.measurement)

  <span
    class="mark estimate"
    role="presentation"
    class.bursting={@standing == :outburst}
    style.left="{frame.x(@entry.night)}%"
    style.top="{frame.y(dot.magnitude)}%"
    data-tip="{locale.date(@entry.night)}: {dot.magnitude.to_fixed(2)} in {instrument_name(@entry.instrument)}"
    on.click={editors.open(:entry(dot.measurement.id))}
  >
    <Swatch
      instrument={@entry.instrument}
      is_hollow={@standing is :hazy | :unmatched | :no_distances}
    />
  </span>
}

view LimitMark(arrow: Arrow, frame: Frame) {
  live entry = arrow.limit.entry

  <span
    class="mark limit tone-{tone(@entry.instrument)}"
    role="presentation"
    style.left="{frame.x(@entry.night)}%"
    style.top="{frame.y(arrow.magnitude)}%"
    data-tip="{locale.date(@entry.night)}: not seen, so fainter than {arrow.magnitude.to_fixed(2)}"
    on.click={editors.open(:entry(arrow.limit.id))}
  >
    <DownArrow/>
  </span>
}

view DownArrow() {
  <svg class="arrow" viewBox="0 0 12 16" aria-hidden="true">
    <path d="M1 1h10M6 1v14M2.5 11 6 15l3.5-4"/>
  </svg>
}

view Legend(plot: Plot) {
  <ul class="legend">
    for id in shelf.diary.instruments.keys() key id { <li><InstrumentLabel instrument={id}/></li> }
    <li><span class="swatch hollow tone-0"></span>"Set aside"</li>
    <li><DownArrow/>"Not seen: fainter than this"</li>
    if not plot.curves.is_empty() { <li><span class="line"></span>"Underlying curve"</li> }
  </ul>
}
