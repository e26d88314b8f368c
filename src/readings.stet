// What was measured at an observation well. Every unit is SI. Apart from `NewRate`, the ranges are
// far wider than any real test needs, and just keep a fit's arithmetic finite.
import json { Json }

pub type Seconds = F64 where 0.001 <= it <= 1e10

// It's negative where the water stood above its starting level.
pub type Drawdown = F64 where -1e4 <= it <= 1e4

pub type Metres = F64 where 0.001 <= it <= 1e6

// The rate that an upload may be sent with. A greater one is almost surely in the wrong unit.
pub type NewRate = F64
  where 1e-9 <= it <= 1.0, "must be 1e-9 to 1, and is in cubic metres a second, not litres"

// The rate of any stored upload. It's wider, since some were saved before `NewRate` had its limit.
pub type PumpingRate = F64 where 1e-9 <= it <= 1e3

pub data Reading is Json { elapsed_s: Seconds, drawdown_m: Drawdown }

// A well's readings in time order. They're numbered from 1 in that order.
pub type Series { pub readonly readings: List<Reading> }
  claim every i in 1..@readings.size { @readings[i - 1].elapsed_s < @readings[i].elapsed_s }

pub Series is Json { is_saved = true }

// All that a fit is made from. The distance is from the pumped bore.
pub data Measurements { pumping_rate_m3_s: PumpingRate, distance_m: Metres, series: Series }

// Returns none if two readings have the same time, since they would have no order.
pub fn Series.of(readings: [Reading]) -> Series? {
  claim if result is some(series) { is_permutation(series.readings, readings) }

  // Nothing else is refused.
  claim (result is not none) == readings.all_distinct(reading => reading.elapsed_s)

  sorted = readings.sorted_by(reading => reading.elapsed_s)
  for i in 1..sorted.size {
    if sorted[i - 1].elapsed_s >= sorted[i].elapsed_s { return none }
  }

  Series { readings: sorted }
}

// A fit sees readings only as a Series, so the order that they came in can't change its line.
pub proof fn order_is_ignored(a: [Reading], b: [Reading]) {
  require is_permutation(a, b)

  claim identical(Series.of(a), Series.of(b))

  // Either both are refused or neither is, and distinct times have only one order.
  permutation_distinct(a, b, reading => reading.elapsed_s)
  if Series.of(a) is some(from_a) and Series.of(b) is some(from_b) {
    permutation_sorted(from_a.readings, from_b.readings, (x, y) => x.elapsed_s < y.elapsed_s)
  }
}
