// One unusual night alone is never called a confirmed outburst. These lemmas follow that rule from
// a diary to the verdicts, the log and the forecast's notice that the page shows. Each holds of
// every stretch, and counts only that stretch's nights.
import time { Date }
import ./analysis { Analysis, Standing }
import ./diary { Diary, Entry }
import ./log_lines { Line }
import ./lone_nights { is_alone }
import ./nights { Estimate }
import ./outbursts { Episode }
import ./stretches { Stretch }
import ./ut { UtTime }

// The diary has two good estimates for each confirmed outburst, 1 to 10 days apart and with no
// break between them. If both have times, those are at least 12 hours apart.
pub proof fn an_outburst_takes_two_nights(diary: Diary, analysis: Analysis, stretch: Stretch) {
  require identical(analysis, Analysis.of(diary)) and analysis.has(stretch)

  claim every episode in stretch.episodes {
    stretch.verdict(episode) != :confirmed or any _, first in diary.entries {
      any _, second in diary.entries {
        shows(first, episode, analysis)
          and shows(second, episode, analysis)
          and 1 <= second.night.day_number() - first.night.day_number() <= 10
          and not are_within_12_hours(first.ut, second.ut)
          and every it in diary.breaks.all { not first.night < it.date <= second.night }
      }
    }
  }

  prove every a: Estimate {
    every b: Estimate {
      a.is_timed_apart_from(b) == not are_within_12_hours(a.ut, b.ut)
    }
  }

  prove every episode in stretch.episodes {
    not episode.is_confirmed() or any a in episode.nights {
      any b in episode.nights {
        1 <= b.date.day_number() - a.date.day_number() <= 10
          and (every it in diary.breaks.all { not a.date < it.date <= b.date })
          and any x in a.estimates {
            any y in b.estimates { not are_within_12_hours(x.ut, y.ut) }
          }
      }
    }
  }

  prove every episode in stretch.episodes {
    every night in episode.nights { stretch.nights.has(night) and night.excess >= 0.5 }
  }

  prove every night in stretch.nights {
    every estimate in night.estimates {
      any _, entry in diary.entries {
        analysis.is_good_estimate_on(night.date, entry) and entry.ut == estimate.ut
      }
    }
  }

  // Each estimate of an episode's nights has a good entry behind it, with the same time.
  prove every episode in stretch.episodes {
    every night in episode.nights {
      every estimate in night.estimates {
        any _, entry in diary.entries {
          entry.night == night.date and entry.ut == estimate.ut and shows(entry, episode, analysis)
        }
      }
    }
  }
}

spec fn are_within_12_hours(first: UtTime?, second: UtTime?) -> Bool {
  (some(a), some(b)) = (first, second) else return false
  hours = 24 * (b.date.day_number() - a.date.day_number()) + b.hour - a.hour
  -720 < 60 * hours + b.minute - a.minute < 720
}

spec fn shows(entry: Entry, episode: Episode, analysis: Analysis) -> Bool {
  entry.sighting is :seen(_, _, _)
    and analysis.counts_as_good(entry)
    and any night in episode.nights { night.date == entry.night and night.excess >= 0.5 }
}

// A night that's alone is in no confirmed outburst, and none of its entries counts as one.
pub proof fn a_lone_night_is_no_outburst(
  diary: Diary,
  analysis: Analysis,
  stretch: Stretch,
  at: Int,
) {
  require identical(analysis, Analysis.of(diary)) and analysis.has(stretch)
  require 0 <= at < stretch.nights.size and is_alone(stretch.nights, at)

  claim is_never_called_outburst(stretch.nights[at].date, diary, analysis)

  // No other night has this date, so a backed-up episode can't have it either.
  prove every other, night in stretch.nights {
    other == at or night.date != stretch.nights[at].date
  }

  prove every episode in stretch.episodes {
    not outbursts.is_backed_up(episode.nights, stretch.nights)
      or every night in episode.nights { night.date != stretch.nights[at].date }
  }
}

spec fn is_never_called_outburst(date: Date, diary: Diary, analysis: Analysis) -> Bool {
  (every it in analysis.stretches {
    every episode in it.episodes {
      it.verdict(episode) != :confirmed or every night in episode.nights { night.date != date }
    }
  })
    and every line in log_lines.lines(diary, analysis) {
      line.entry.night != date or line.standing != Standing.outburst
    }
    and analysis.latest().outburst_in_progress()?.date != date
}

// The two commonest flukes, stated without `is_alone`: a night that comes after more than 30 days
// or jumps by 0.5 from a quiet one, and that's the latest or has a quiet one after it.
pub proof fn a_fluke_is_no_outburst(diary: Diary, analysis: Analysis, stretch: Stretch, at: Int) {
  spec nights = stretch.nights

  require identical(analysis, Analysis.of(diary)) and analysis.has(stretch)
  require 0 < at < nights.size
  require at + 1 == nights.size or nights[at + 1].is_quiet()
  require nights[at].date.day_number() - nights[at - 1].date.day_number() > 30
    or (nights[at - 1].is_quiet() and nights[at].excess.units - nights[at - 1].excess.units >= 50)

  claim is_never_called_outburst(nights[at].date, diary, analysis)

  a_lone_night_is_no_outburst(diary, analysis, stretch, at)
}

// A page that confirmed nothing would keep the rules above, but not this one.
pub proof fn two_nights_in_a_row_are_enough(
  diary: Diary,
  analysis: Analysis,
  stretch: Stretch,
  at: Int,
) {
  spec nights = stretch.nights

  require identical(analysis, Analysis.of(diary)) and analysis.has(stretch)
  require 0 < at < nights.size and outbursts.agree(nights[at - 1], nights[at])

  claim every line in log_lines.lines(diary, analysis) {
    if line.entry.sighting is :seen(_, _, _)
        and analysis.counts_as_good(line.entry)
        and (line.entry.night == nights[at - 1].date or line.entry.night == nights[at].date) {
      line.standing == Standing.outburst
    }
  }

  (first, second) = (nights[at - 1], nights[at])
  prove outbursts.is_confirmed_in(stretch.episodes, first)
  prove outbursts.is_confirmed_in(stretch.episodes, second)

  prove any episode in stretch.episodes {
    episode.is_confirmed() and any night in episode.nights { night.date == first.date }
  }

  prove any episode in stretch.episodes {
    episode.is_confirmed() and any night in episode.nights { night.date == second.date }
  }
}
