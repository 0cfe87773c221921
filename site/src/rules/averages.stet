// Averages that the analysis shares.

pub fn median(values: [F64]) -> F64 {
  require not values.is_empty()

  sorted = values.sorted()
  (sorted[(sorted.size - 1) / 2] + sorted[sorted.size / 2]) / 2.0
}

pub fn weighted_mean<T>(items: [T], value: fn(T) -> F64, weight: fn(T) -> F64) -> F64 {
  require not items.is_empty()

  items.sum(item => value(item) * weight(item)) / items.sum(item => weight(item))
}

expect median([9.0, 1.0, 2.0]) == 2.0
expect median([9.0, 1.0, 2.0, 4.0]) == 3.0
expect weighted_mean([(1.0, 3.0), (5.0, 1.0)], it => it.0, it => it.1) == 2.0
