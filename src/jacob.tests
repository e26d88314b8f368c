fn is_close(actual: F64, expected: F64, share: F64) -> Bool {
  (actual - expected).abs() <= share * expected.abs()
}

fn points(pairs: [(F64, F64)]) -> List<Reading> {
  pairs.map(((elapsed_s, drawdown_m)) => Reading { elapsed_s, drawdown_m })
}

test "a line is fitted by least squares" {
  // Worked by hand: the means are 3 log cycles and 1.6 m, and the slope is (2.0 - 1.0) / 2.
  scattered = points([(100.0, 1.0), (1000.0, 1.8), (10_000.0, 2.0)])
  line = line_through(scattered, 0.01, 50.0) else panic("there's no line")
  expect is_close(line.slope_m, 0.5, 1e-12)
  expect is_close(line.t0_s, 0.630957344, 1e-8)
  expect is_close(line.transmissivity_m2_s, 0.003664678, 1e-6)
  expect is_close(line.storativity, 2.081030e-6, 1e-6)
}

// The Theis solution, which the straight line approximates. Its series converges fast for u < 1.
fn theis_drawdown(rate: F64, transmissivity: F64, u: F64) -> F64 {
  var well_function = -0.5772156649015329 - u.ln(), term = -1.0
  for n in 1..30 {
    term *= -u / F64(n)
    well_function += term / F64(n)
  }

  rate / (4.0 * pi * transmissivity) * well_function
}

test "late readings from a known aquifer give back its properties" {
  (transmissivity, storativity) = (each(1e-4, 5e-3, 0.2), each(1e-5, 2e-3, 0.15))
  distance: Metres = each(5.0, 40.0)
  late = [0.002, 0.001, 0.0005, 0.0001].map(u => Reading {
    elapsed_s: distance * distance * storativity / (4.0 * transmissivity * u),
    drawdown_m: theis_drawdown(0.02, transmissivity, u),
  })

  line = line_through(late, 0.02, distance) else panic("there's no line")
  expect is_close(line.transmissivity_m2_s, transmissivity, 0.001)
  expect is_close(line.storativity, storativity, 0.01)
}

test "level, falling and all but level drawdowns have no line" {
  (a, b, c) = each((0.1, 0.1, 0.1), (0.0, 0.0, 0.0), (0.3, 0.2, 0.1), (10.0, 10.0, 10.001))
  expect line_through(points([(60.0, a), (130.0, b), (700.0, c)]), 0.01, 50.0) is none
}

test "each tail's sketch is its line, but for rounding" (noise: [i8; 8]) {
  start_s = each(0.0, 1e9)
  noisy = List.filled_by(8, i => {
    elapsed_s = start_s + 100.0 * F64(i + 1).powi(3)
    Reading { elapsed_s, drawdown_m: elapsed_s.log10() * (1.0 + F64(noise[i]) * 1e-10) }
  })

  for first, sketch in sketch_tails(noisy)[..6] {
    line = line_through(noisy[first..], 0.01, 50.0) else panic("the noise is too small to matter")
    expect is_close(sketch.slope_m, line.slope_m, 1e-12) and is_close(sketch.t0_s, line.t0_s, 1e-11)
  }
}

// The claims repeat the code's formulas, so this judges the answer without them. It puts T and S
// back into the Cooper-Jacob equation. Only the least-squares line leaves errors that add up to
// zero, and have no trend in time.
test "T and S predict the drawdowns as closely as any line can" (
  rate: PumpingRate,
  distance: Metres,
  noise: [i8; 8],
) {
  noisy = List.filled_by(each(3, 4, 8), i => Reading {
    elapsed_s: 100.0 * F64(i + 1).powi(3),
    drawdown_m: F64(i + 1).ln() + F64(noise[i]) / 1000.0,
  })

  line = line_through(noisy, rate, distance) else panic("the noise is too small to level the line")
  var total = 0.0, trend = 0.0
  for Reading { elapsed_s, drawdown_m } in noisy {
    u = distance * distance * line.storativity / (4.0 * line.transmissivity_m2_s * elapsed_s)
    predicted = rate / (4.0 * pi * line.transmissivity_m2_s) * (0.5625 / u).ln()
    total += drawdown_m - predicted
    trend += (drawdown_m - predicted) * elapsed_s.ln()
  }

  expect total.abs() <= 1e-10 and trend.abs() <= 1e-10
}
