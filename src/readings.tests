import random

fn at(elapsed_s: Seconds, drawdown_m: Drawdown) -> Reading { Reading { elapsed_s, drawdown_m } }

test "readings are put in time order" {
  series = Series.of([at(600.0, 0.3), at(6.0, 0.1), at(60.0, 0.4)]) else panic("it was refused")
  expect series.readings == [at(6.0, 0.1), at(60.0, 0.4), at(600.0, 0.3)]
}

expect Series.of([at(60.0, 0.1), at(6.0, 0.1), at(60.0, 0.2)]) is none

test "only a repeated time is refused, in any order" (readings: List<Reading>, seed: u32) {
  times = Set.of(readings.map(reading => reading.elapsed_s.bits()))
  expect (Series.of(readings) is none) == (times.size < readings.size)

  var shuffled = copy readings, rng = random.new(seed)
  rng.shuffle(edit shuffled)
  expect Series.of(shuffled) == Series.of(readings)
}
