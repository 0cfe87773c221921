// Finds where a run of nights that would be one episode has a new jump, which starts another. Each
// function takes the run with its quiet nights, and returns a position in it.
part of outbursts

// Once an outburst has faded this far, a new one starts with two nights that are this much higher
// than the good night before them.
const fading_before_flare: Hundredths = 1.0
const flare_rise: Hundredths = 1.5
const flare_second_rise: Hundredths = 0.5

// Nights that are set aside scatter more, so it takes this much for one to be a new jump.
const fresh_rise_in_haze: Hundredths = 0.5

fn fresh_start(run: [Night]) -> Int? {
  if second_flare(run) is some(at) { at } else { higher_across_gap(run) }
}

fn second_flare(run: [Night]) -> Int? {
  claim result is not some(at) or may_part(run, 0, at, run.size)

  var peak = Hundredths(0), has_faded = false
  for at, night in run {
    if not night.is_good { continue }
    if has_faded and is_flare(run, at) and has_confirming_pair(unusual_among(run[..at])) {
      return at
    }

    if night.excess > peak { (peak, has_faded) = (night.excess, false) }
    if night.excess <= peak - fading_before_flare { has_faded = true }
  }

  none
}

fn is_flare(run: [Night], at: Int) -> Bool {
  level = latest_good(run[..at]).excess
  second = run[at + 1..].first_where(night => night.is_good) else return false
  run[at].pairs_with(second)
    and run[at].excess >= level + flare_rise
    and second.excess >= level + flare_second_rise
}

// Nights that are set aside can close a gap that the good ones leave. They may carry a fading
// across it, but they bring no higher night into an outburst, from either side.
fn higher_across_gap(run: [Night]) -> Int? {
  claim result is not some(at) or may_part(run, 0, at, run.size)

  if run.all(night => night.is_good) { return none }

  // A higher good night before the first confirming pair is left behind, as an episode of its own.
  opening = try run.find_where(night => run.any(later => night.pairs_with(later)))
  if run[..opening].any(night => night.is_good and night.excess > run[opening].excess) {
    return opening
  }

  // After that pair, a higher night starts afresh unless the good ones alone would have joined it.
  second = opening + 1 + try run[opening + 1..].find_where(night => night.is_good)
  reach = last_date_by_good_nights(run[opening..])
  for at in second + 1..run.size {
    if run[at].date > reach and is_higher(run[..at], run[at]) { return at }
  }

  none
}

// Whether a night that the good ones don't reach is too high to be the fading of those before it.
fn is_higher(before: [Night], night: Night) -> Bool {
  // Only an unusual night can start an episode, and two in a row that confirm each other stay
  // together.
  previous = before[before.size - 1]
  if not night.is_unusual() or previous.pairs_with(night) { return false }

  // Only nights that are set aside have brought a good one this far, so it may not rise at all.
  latest = latest_good(before)
  if night.is_good { return night.excess > latest.excess }

  // One that's set aside owes its place to others like it only if no good night is just before it
  // or near it. It then has to jump from both kinds, since either may be out by a little.
  is_carried = not previous.is_good and night.day() - latest.day() > max_days_apart
  is_carried and night.excess >= max(latest.excess, previous.excess) + fresh_rise_in_haze
}
