// Decides which nights were unusually bright.
import time { Date }
import ./magnitude { Hundredths }
import ./nights { Estimate, Grade, Night, max_days_apart }

// A rise is measured from the last few quiet nights, and can't be judged without three of them.
pub const recent_nights = 5
pub const quiet_nights_needed = 3

// What one date's estimates say by themselves. It takes the nights before it to make it a Night.
pub data MeasuredNight {
  date: Date,
  excess: Hundredths,
  is_good: Bool,
  estimates: List<Estimate>,
  // It may not if the comet has broken up, and by the curve from before that it hadn't risen.
  may_start_episode: Bool = true,
}

// A night is unusual if it stands above both the curve and the quiet nights before it. The second
// test keeps a comet that slowly drifts from its law from being called an outburst.
pub fn graded(measured: [MeasuredNight], threshold: Hundredths) -> List<Night> {
  claim are_graded_from(result, measured)
  claim every night in result { not night.is_unusual() or night.excess >= threshold }

  var all = List<Night>(), quiet = List<Hundredths>(), bright = List<Night>()
  for it in measured {
    night = it.with_grade(it.grade(quiet, bright, threshold))
    all.push(night)
    if night.is_quiet() {
      quiet.push(night.excess)
      bright.clear()
    } else if night.is_good and night.is_unusual() {
      // One night that has two dates is no outburst yet, and has no tail.
      if bright is not [only] or only.has_bright_estimate_apart_from(night) { bright.push(night) }
    }
  }

  all
}

fn MeasuredNight.with_grade(self, grade: Grade) -> Night {
  Night { date: @date, excess: @excess, is_good: @is_good, estimates: @estimates, grade }
}

// `bright` has the unusual nights since the last quiet one. Without the grade of `fading`, a noisy
// tail would dip under the threshold and come back as a second outburst.
fn MeasuredNight.grade(self, quiet: [Hundredths], bright: [Night], threshold: Hundredths) -> Grade {
  if quiet.size < quiet_nights_needed { return :ordinary }
  if bright.is_empty() and not @may_start_episode { return :ordinary }

  // An outburst lasts while it's above the curve, unless the comet had drifted that far already.
  level = max(0, recent_level(quiet))
  bar = if bright.size >= 2 and level < threshold { threshold } else { level + threshold }
  if @excess >= bar { return :unusual(bar) }

  is_on_tail = bright is [.., _, last] and @date.day_number() - last.day() <= max_days_apart
  if is_on_tail and (@excess - level) * 2 >= threshold { :fading } else { :ordinary }
}

fn recent_level(quiet: [Hundredths]) -> Hundredths {
  recent = quiet[max(0, quiet.size - recent_nights)..].sorted()
  recent[recent.size / 2]
}

// Grading leaves each night as it was measured.
pub spec fn are_graded_from(all: [Night], measured: [MeasuredNight]) -> Bool {
  all.size == measured.size and every i, night in all {
    night.date == measured[i].date
      and night.excess == measured[i].excess
      and night.is_good == measured[i].is_good
      and night.estimates == measured[i].estimates
  }
}
