import ./readings { Series }

fn measured_at(elapsed: [F64], drawdowns: [F64]) -> Measurements {
  all = List.filled_by(elapsed.size, i => Reading {
    elapsed_s: elapsed[i],
    drawdown_m: drawdowns[i],
  })

  series = Series.of(all) else panic("a time is repeated")
  Measurements { pumping_rate_m3_s: 0.01, distance_m: 30.0, series }
}

fn quality_of(measured: Measurements, first_reading: Int, last_reading: Int) -> Quality {
  window = Window { first_reading, last_reading }
  assess(measured, window, windows.fit(measured, window))
}

test "three readings have the measures that were worked by hand" {
  // The line's slope is 0.5, the halves' are 0.3 and 0.7, and the residuals are (1, -2, 1) / 15.
  found = quality_of(measured_at([1000.0, 10_000.0, 100_000.0], [1.5, 1.8, 2.5]), 1, 3)
  expect found.log_cycles == 2.0
  expect found.scatter.is_near(F64(2).sqrt() / 7.5, 1e-12)
  expect found.bend.is_near(0.8, 1e-12) and found.early_gap.is_near(1.0 / 7.5, 1e-12)
  expect found.warnings.value == [:scattered, :bent, :misses_early] and found.warning_count == 3
}

// On this line, u is 0.1 at 5.625 s.
const unit_line = Line { slope_m: 1.0, t0_s: 1.0, transmissivity_m2_s: 0.04, storativity: 1e-4 }

// Judges all of the readings against `unit_line`, given how far each lies above it.
fn off_line(elapsed: [F64], residuals: [F64], first_reading: Int = 1) -> Quality {
  drawdowns = List.filled_by(elapsed.size, i => elapsed[i].log10() + residuals[i])
  window = Window { first_reading, last_reading: elapsed.size }
  assess(measured_at(elapsed, drawdowns), window, unit_line)
}

test "each warning begins just past its limit" {
  (is_past, sign) = (each(false, true), each(1.0, -1.0))
  past = if is_past { 1.000001 } else { 0.999999 }
  (decades, none_off) = ([10.0, 100.0, 1000.0, 10_000.0], [0.0; 4])
  (tenth, fifth) = (0.1 * sign * past, 0.2 * sign * past)
  cases = [
    (Warning.short_span, off_line([100.0, 200.0, 100.0 * F64(10).sqrt() / past], none_off)),
    (Warning.scattered, off_line(decades, [0.0, tenth, tenth, tenth], 2)),
    (Warning.bent, off_line(decades, [0.0, 0.0, -fifth / 2.0, 0.0], 2)),
    (Warning.misses_early, off_line(decades, [tenth, 0.0, 0.0, 0.0], 2)),
  ]

  for (warning, found) in cases {
    expect found.warnings.value.size == Int(is_past)
      and found.warnings.value.has(warning) == is_past
  }
}

test "a storativity may be 1e-7 or 0.5, and is odd beyond them" {
  (storativity, is_odd) = each((0.99e-7, true), (1e-7, false), (0.5, false), (0.501, true))
  line = Line { ..unit_line, storativity, transmissivity_m2_s: 400.0 * storativity }
  measured = measured_at([100.0, 1000.0, 10_000.0], [2.0, 3.0, 4.0])
  found = assess(measured, Window { first_reading: 1, last_reading: 3 }, line)
  expect found.warning_count == Int(is_odd) and found.warnings.value.has(:odd_storativity) == is_odd
}

test "the early gap is at the upload's first reading whose u is at most 0.1" {
  found = off_line([5.62, 5.63, 100.0, 1000.0, 10_000.0], [0.3, -0.05, 0.0, 0.0, 0.0], 3)
  expect found.early_gap.is_near(-0.05, 1e-12) and found.scatter.is_near(0.0, 1e-12)
}

// The slope steepens by 0.5 at the reading that the halves should share, so any other gives less.
test "the halves meet midway on a log scale, or at the last reading but one" {
  (elapsed, shared_s) = each(
    ([100.0, 500.0, 1000.0, 2000.0, 10_000.0], 1000.0),
    ([100.0, 500.0, 999.0, 2000.0, 10_000.0], 2000.0),
    ([100.0, 1000.0, 2000.0, 5000.0, 10_000.0], 1000.0),
    ([100.0, 200.0, 300.0, 400.0, 10_000.0], 400.0),
  )

  residuals = elapsed.map(t => 0.5 * max(0.0, (t / shared_s).log10()))
  expect off_line(elapsed, residuals).bend.is_near(0.5, 1e-12)
}

test "a half may be level or fall" {
  (drawdowns, bend) = each(([3.0, 3.0, 4.0], 2.0), ([3.0, 4.0, 4.0], -2.0), ([3.0, 5.0, 4.0], -6.0))
  found = quality_of(measured_at([1000.0, 10_000.0, 100_000.0], drawdowns), 1, 3)
  expect found.bend.is_near(bend, 1e-12)
}

test "there's no bend if a half's times are too close to give a slope" {
  (start_s, count) = (each(4.4e9, 5.2e9, 7e9), each(2..=7))
  crowded = List.filled_by(count, i => start_s + F64(i) * 1e-6)
  expect crowded.all(t => t.log10() == start_s.log10())

  elapsed = each([1000.0] + crowded, crowded + [1e10])
  residuals = List.filled_by(elapsed.size, i => F64(i * i) / 1000.0)
  expect off_line(elapsed, residuals).bend == 0.0
}

test "readings that lie on a line over a log cycle get no warning, however they're spaced" (
  gaps: [u8; 6],
) {
  var elapsed: List<F64> = [600.0]
  for gap in gaps {
    elapsed.push(elapsed[elapsed.size - 1] * (1.5 + F64(gap) / 50.0))
  }

  slope = each(0.01, 0.5, 40.0)
  found = quality_of(measured_at(elapsed, elapsed.map(t => slope * (t / 10.0).log10())), 1, 7)
  expect found.warnings.value.is_empty()
  expect [found.scatter, found.bend, found.early_gap].all(measure => measure.is_near(0.0, 1e-9))
}

// A measure that's infinite or NaN couldn't be saved, and so would cost the analyst their fit.
test "the measures are finite for the least and greatest slopes and times" (noise: [i8; 4]) {
  slope = each(1e-99, 1.0, 700.0)
  elapsed = each(
    [0.001, 1.0, 1e5, 1e10],
    [0.001, 1.0, 1.0 + F64.epsilon(), 1e10],
    [0.001, 0.001 + 1e-17, 1e10 - 1e-4, 1e10],
    [1.0, 1.0 + 1e-9, 1.0 + 2e-9, 1.0 + 3e-9],
  )

  cycles = (elapsed[3] / elapsed[0]).log10()
  drawdowns = List.filled_by(4, i => {
    slope * ((elapsed[i] / elapsed[0]).log10() * 0.8 + 2.0 + cycles * F64(noise[i]) / 20_000.0)
  })

  found = quality_of(measured_at(elapsed, drawdowns), 1, 4)
  expect [found.log_cycles, found.scatter, found.bend, found.early_gap].all(x => x.is_finite())
}
