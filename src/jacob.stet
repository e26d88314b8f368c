// The Cooper-Jacob method. Late in a pumping test, drawdown s rises along a straight line in the
// logarithm of the time t:
//
//     s = ln(10) Q / (4 pi T) * log10(t / t0), where t0 = r^2 S / (2.25 T)
//
// Q is the pumping rate and r the well's distance. So the line's slope gives the transmissivity T,
// and t0, where it meets zero drawdown, gives the storativity S.
import json { Json }
import math { pi }
import sql { Row }
import ./readings { Metres, PumpingRate, Reading }

// A line that's nearly flat, or far from zero, gives numbers that a float can't carry through the
// formula for u. This range leaves those out, and no real aquifer comes near it.
pub type Estimate = F64 where 1e-100 <= it <= 1e100

pub data Line is Json, Row {
  slope_m: Estimate,  // The drawdown for each tenfold increase in time.
  t0_s: Estimate,
  transmissivity_m2_s: Estimate,
  storativity: Estimate,
}

// Fits drawdown to log10(time) by least squares. Returns none unless the line rises.
pub fn line_through(points: [Reading], rate: PumpingRate, distance: Metres) -> Line? {
  claim never panics
  claim if result is some(line) { is_line_through(points, rate, distance, line) }
  claim (result is not none) == has_line(points, rate, distance)

  origin = try points.first()

  // Drawdowns are measured from the first, so that level ones give a slope of exactly 0.
  log_times = points.map(point => point.elapsed_s.log10())
  rises = points.map(point => point.drawdown_m - origin.drawdown_m)
  (mean_log_time, mean_rise) = (mean(log_times), mean(rises))
  prove identical(log_times, log_times_of(points))
  prove identical(rises, rises_of(points))
  prove identical(mean_log_time, mean_of(log_times_of(points)))
  prove identical(mean_rise, mean_of(rises_of(points)))

  var spread = 0.0, covariance = 0.0
  for i, log_time in log_times {
    invariant identical(
      spread,
      sum_of_products(log_times, mean_log_time, log_times, mean_log_time, i),
    )
    invariant identical(covariance, sum_of_products(log_times, mean_log_time, rises, mean_rise, i))

    offset = log_time - mean_log_time
    spread += offset * offset
    covariance += offset * (rises[i] - mean_rise)
  }

  prove identical(covariance / spread, slope_of(points))
  slope = covariance / spread
  prove identical(
    F64(10).pow(mean_log_time - (origin.drawdown_m + mean_rise) / slope),
    t0_of(points),
  )
  t0 = F64(10).pow(mean_log_time - (origin.drawdown_m + mean_rise) / slope)
  line_with(slope, t0, rate, distance)
}

pub fn line_with(slope_m: F64, t0_s: F64, rate: PumpingRate, distance: Metres) -> Line? {
  (slope, t0) = (try Estimate.of(slope_m), try Estimate.of(t0_s))
  transmissivity = try Estimate.of(F64(10).ln() * rate / (4.0 * pi * slope))
  storativity = try Estimate.of(2.25 * transmissivity * t0 / (distance * distance))
  Line { slope_m: slope, t0_s: t0, transmissivity_m2_s: transmissivity, storativity }
}

fn mean(values: [F64]) -> F64 { values.sum() / F64(values.size) }

// A line as `line_through` would give it, but for rounding. `rounding` is roughly how many log
// cycles that can move it by, which is more for many points that are close in time.
pub data Sketch { slope_m: F64, t0_s: F64, rounding: F64 }

// Sketches the line from each point to the last, in one pass, by Welford's running sums. The sums
// are measured from the last point, so that level drawdowns give a slope of exactly 0.
pub fn sketch_tails(points: [Reading]) -> List<Sketch> {
  claim result.size == points.size

  origin = points.last() else return []
  origin_log_time = origin.elapsed_s.log10()
  var sketches = List<Sketch>(), mean_x = 0.0, mean_y = 0.0, spread = 0.0, covariance = 0.0
  for i, point in reverse points {
    (x, y) = (point.elapsed_s.log10() - origin_log_time, point.drawdown_m - origin.drawdown_m)
    (count, offset) = (F64(points.size - i), x - mean_x)
    mean_x += offset / count
    mean_y += (y - mean_y) / count
    spread += offset * (x - mean_x)
    covariance += offset * (y - mean_y)

    slope_m = covariance / spread
    sketches.push(Sketch {
      slope_m,
      t0_s: F64(10).pow(origin_log_time + mean_x - (origin.drawdown_m + mean_y) / slope_m),
      rounding: count * F64.epsilon() / (spread / count).sqrt(),
    })
  }

  sketches.reverse()
  sketches
}

// ## The rules
// These repeat the formulas and the limits on purpose, so that a slip above fails the proof. Floats
// round at each step, so they have to take those steps in the same order.

pub spec fn is_line_through(points: [Reading], rate: F64, distance: F64, line: Line) -> Bool {
  has_line(points, rate, distance)
    and line.slope_m == slope_of(points)
    and line.t0_s == t0_of(points)
    and line.transmissivity_m2_s == transmissivity_of(line.slope_m, rate)
    and line.storativity == storativity_of(line.transmissivity_m2_s, line.t0_s, distance)
}

pub spec fn has_line(points: [Reading], rate: F64, distance: F64) -> Bool {
  if points.is_empty() { return false }
  transmissivity = transmissivity_of(slope_of(points), rate)
  is_usable(slope_of(points))
    and is_usable(t0_of(points))
    and is_usable(transmissivity)
    and is_usable(storativity_of(transmissivity, t0_of(points), distance))
}

spec fn is_usable(value: F64) -> Bool { 1e-100 <= value <= 1e100 }

spec fn transmissivity_of(slope: F64, rate: F64) -> F64 { F64(10).ln() * rate / (4.0 * pi * slope) }

spec fn storativity_of(transmissivity: F64, t0: F64, distance: F64) -> F64 {
  2.25 * transmissivity * t0 / (distance * distance)
}

spec fn slope_of(points: [Reading]) -> F64 {
  (xs, ys) = (log_times_of(points), rises_of(points))
  sum_of_products(xs, mean_of(xs), ys, mean_of(ys), points.size)
    / sum_of_products(xs, mean_of(xs), xs, mean_of(xs), points.size)
}

// The line passes through the mean of the points.
spec fn t0_of(points: [Reading]) -> F64 {
  mean_drawdown = points[0].drawdown_m + mean_of(rises_of(points))
  F64(10).pow(mean_of(log_times_of(points)) - mean_drawdown / slope_of(points))
}

spec fn log_times_of(points: [Reading]) -> [F64] { points.map(point => point.elapsed_s.log10()) }

spec fn rises_of(points: [Reading]) -> [F64] {
  points.map(point => point.drawdown_m - points[0].drawdown_m)
}

spec fn mean_of(values: [F64]) -> F64 { values.sum() / F64(values.size) }

// Adds up (x - mean_x) (y - mean_y) over the first `count` pairs.
spec fn sum_of_products(xs: [F64], mean_x: F64, ys: [F64], mean_y: F64, count: Int) -> F64 {
  if not (1 <= count <= min(xs.size, ys.size)) { return 0.0 }
  sum_of_products(xs, mean_x, ys, mean_y, count - 1)
    + (xs[count - 1] - mean_x) * (ys[count - 1] - mean_y)
}
