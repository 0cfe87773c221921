// The list of outbursts, and of the bright nights that fell short of being one.
import locale
import ../rules/grading
import ../rules/nights
import ../rules/outbursts { Episode }
import ../rules/stretches { Stretch, Verdict }
import ../shelf
import ./words

pub view Episodes() {
  <section class="panel">
    <h2>"Outbursts"</h2>
    if not shelf.analysis.episodes().is_empty() {
      <ul class="episodes">
        for stretch in shelf.analysis.stretches.reversed() key stretch.span.start {
          for episode in stretch.episodes.reversed() key episode.first().date {
            <EpisodeItem episode={episode} stretch={stretch}/>
          }
        }
      </ul>
    }
    <p class="muted rule">{rule()}</p>
  </section>
}

fn rule() -> Text {
  latest = shelf.analysis.latest()
  since = if latest.span.start is some(start) { " since {locale.date(start)}" } else { "" }
  if latest.curve is some(fitted) and latest.good_nights >= grading.quiet_nights_needed {
    opening = if shelf.analysis.episodes().is_empty() { "None so far. " } else { "" }
    "{opening}A night{since} is unusual if it jumps {fitted.jump_threshold().to_fixed(1)} magnitudes above both the curve and the quiet nights before it. It takes two good nights to confirm an outburst."
  } else {
    "Outbursts{since} can be told from ordinary nights once there’s a curve."
  }
}

view EpisodeItem(episode: Episode, stretch: Stretch) {
  live verdict = stretch.verdict(episode)
  live excess = F64(episode.peak().excess)

  <li>
    <div class="row">
      <strong>{words.span(episode.first().date, episode.last().date)}</strong>
      match @verdict {
        :confirmed => <span class="badge warning">"Confirmed outburst"</span>
        :awaiting => <span class="badge primary">"Needs another night"</span>
        :unconfirmed => <span class="badge">"Unconfirmed"</span>
      }
    </div>
    <p>
      "Up to {@excess.to_fixed(1)} magnitudes above the curve, or "
      "{10.0.pow(0.4 * @excess).to_fixed(1)} times as bright. "
      {evidence(episode, stretch, @verdict)}
    </p>
  </li>
}

fn evidence(episode: Episode, stretch: Stretch, verdict: Verdict) -> Text {
  good_nights = episode.nights.filter(night => night.is_good)
  if verdict == :confirmed {
    seen = "Seen on {good_nights.size} good nights"
    if not stretch.is_open(episode) { return "{seen}." }
    end = stretch.span.end else return "{seen}, and not yet seen to end."
    return "{seen}, and running until the break on {locale.date(end)}."
  }

  latest = good_nights.last()
    else return "The sky was hazy or the instrument isn’t matched yet, so this confirms nothing."
  if verdict == :awaiting and latest.date.plus_days(nights.max_days_apart) is some(deadline) {
    return "A second bright night by {locale.date(deadline)} would confirm it."
  }

  "No second good night backed it up."
}
