// Finds where a run of nights that would be one episode has a new jump, which starts another. Each
// function takes the run with its quiet nights, and returns a position in it.
part of outbursts

// Nights that are set aside scatter more, so it takes this much for one to be a new jump.
const fresh_rise_in_haze: Hundredths = 0.5

// Nights that are set aside can close a gap that the good ones leave. They may carry a fading
// across it, but they bring no higher night into an outburst, from either side.
fn higher_across_gap(run: [Night]) -> Int? {
  if run.all(night => night.is_dependable) { return none }
  opening = try run.find_where(night => run.any(later => night.pairs_with(later)))
  if run[..opening].any(night => night.is_dependable and night.excess > run[opening].excess) {
    return opening
  }

  good = run[opening..].filter(night => night.is_dependable)
  reach = good[last_before(good, 0, good.size)].date
  for at in opening + 1..run.size {
    if run[at].date > reach and is_higher(run[..at], run[at]) { return at }
  }

  none
}

fn is_higher(before: [Night], night: Night) -> Bool {
  previous = before[before.size - 1]
  if not night.is_unusual() or previous.pairs_with(night) { return false }
  latest = latest_good(before)
  if night.is_dependable { return night.excess > latest.excess }
  not previous.is_dependable
    and night.day() - latest.day() > max_days_apart
    and night.excess >= max(latest.excess, previous.excess) + fresh_rise_in_haze
}
