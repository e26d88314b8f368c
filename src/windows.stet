// Which windows of a well's readings may be fitted. The straight line only approximates drawdown
// while u = r^2 S / (4 T t) is small, so a window has to start late enough for its own line.
import json { Json }
import sql { Row }
import ./jacob { Line, Sketch }
import ./readings { Measurements, Metres, Reading, Seconds }

const max_u = 0.01
const min_readings = 3

// Readings are numbered from 1 in time order, and both ends are included.
pub data Window is Json, Row { first_reading: Int, last_reading: Int }

pub type Refusal = no_such_reading | too_short | no_line | too_early(TooEarly)

// `line` is the rejected window's. `earliest_kept` is the window to try instead, if there's one
// that would be saved.
pub data TooEarly { line: Line, earliest_kept: Window? }

pub fn u_at(reading: Reading, distance: Metres, line: Line) -> F64 {
  distance * distance * line.storativity / (4.0 * line.transmissivity_m2_s * reading.elapsed_s)
}

pub fn fit(measured: Measurements, window: Window) -> Line {
  claim never panics
  claim if succeeds { is_sound(measured, window, result) }

  // A good window is never refused.
  claim if is_run_in(measured, window) and line_of(measured, window) is some(line) {
    if is_all_late(measured, window, line) { succeeds }
  }

  // A window that's too early is refused as such.
  claim if is_run_in(measured, window) and line_of(measured, window) is some(line) {
    if not is_all_late(measured, window, line) {
      fails Refusal.too_early(early) and early.line == line
    }
  }

  // The window that's named isn't refused in turn. It starts no sooner than this one, at a point
  // that's late enough for this one's line, and ends where this one does, at the greatest drawdown,
  // or where the upload does.
  claim if fails Refusal.too_early(early) and early.earliest_kept is some(named) {
    is_accepted(measured, named)
      and named.first_reading >= window.first_reading
      and is_late(measured, named.first_reading, early.line)
      and (named.last_reading == window.last_reading
        or is_peak(measured, named.last_reading)
        or named.last_reading == measured.series.readings.size)
  }

  // Any other refusal gives a true reason.
  claim (fails Refusal.no_such_reading) == not has_both_ends(measured, window)
  claim (fails Refusal.too_short)
    == (has_both_ends(measured, window) and not is_run_in(measured, window))
  claim (fails Refusal.no_line)
    == (is_run_in(measured, window) and line_of(measured, window) is none)

  (first, last) = (window.first_reading, window.last_reading)
  all = measured.series.readings
  if not (1 <= first <= all.size and 1 <= last <= all.size) { fail Refusal.no_such_reading }
  if last - first + 1 < min_readings { fail Refusal.too_short }

  line = line_for(measured, window) else fail Refusal.no_line
  if holds_throughout(measured, window, line) { return line }

  fail Refusal.too_early(TooEarly { line, earliest_kept: replacement(measured, window, line) })
}

// The greatest drawdown is usually where the pump stopped, so that end leaves out any recovery. It
// may also be a spike, and come before the rejected window.
fn replacement(measured: Measurements, rejected: Window, rejected_line: Line) -> Window? {
  all = measured.series.readings
  ends = [rejected.last_reading, peak_reading(measured), all.size]
  for i, last_reading in ends {
    if last_reading - rejected.first_reading + 1 < min_readings { continue }
    if ends[..i].has(last_reading) { continue }

    outer = Window { ..rejected, last_reading }
    if earliest_within(measured, outer, rejected_line) is some(found) { return found }
  }

  none
}

// Returns the number of the latest reading that has the greatest drawdown.
fn peak_reading(measured: Measurements) -> Int {
  require not measured.series.readings.is_empty()

  claim is_peak(measured, result)

  all = measured.series.readings
  var peak = 0
  for i, reading in all {
    if reading.drawdown_m >= all[peak].drawdown_m { peak = i }
  }

  peak + 1
}

// Returns the longest window that ends where `outer` does, starts late enough for `rejected_line`,
// and would be saved. To fit each in turn would take minutes on a large upload, so only a start
// whose sketch passes is fitted. If that fit fails, rounding misled us, and later sketches have to
// pass by twice the margin. None passes by over 100 log cycles, so at most about 60 starts are
// fitted.
fn earliest_within(measured: Measurements, outer: Window, rejected_line: Line) -> Window? {
  claim if result is some(found) {
    is_accepted(measured, found)
      and found.first_reading >= outer.first_reading
      and is_late(measured, found.first_reading, rejected_line)
      and found.last_reading == outer.last_reading
  }

  points = points_in(measured, outer)
  sketches = jacob.sketch_tails(points)
  var caution = 0.0
  for skipped in 0..=points.size - min_readings {
    if not holds_at(measured, points[skipped], rejected_line) { continue }
    if not seems_to_hold_at(measured, points[skipped], sketches[skipped], caution) { continue }

    tried = Window { ..outer, first_reading: outer.first_reading + skipped }
    if line_for(measured, tried) is some(line) and holds_throughout(measured, tried, line) {
      return tried
    }

    caution = max(1.0, 2.0 * caution)
  }

  none
}

// Whether there's still a line that holds at `start` if the sketch is out, either way, by `caution`
// times its rounding.
fn seems_to_hold_at(measured: Measurements, start: Reading, sketch: Sketch, caution: F64) -> Bool {
  margin = F64(10).pow(caution * sketch.rounding)
  (rate, distance) = (measured.pumping_rate_m3_s, measured.distance_m)
  [margin, 1.0 / margin].all(factor => {
    jacob.line_with(sketch.slope_m / factor, sketch.t0_s * factor, rate, distance) is some(line)
      and holds_at(measured, start, line)
  })
}

fn holds_at(measured: Measurements, reading: Reading, line: Line) -> Bool {
  u_at(reading, measured.distance_m, line) <= max_u
}

fn holds_throughout(measured: Measurements, window: Window, line: Line) -> Bool {
  points_in(measured, window).all(reading => holds_at(measured, reading, line))
}

// u falls as time goes on, so it's largest at a window's first reading.
pub fn largest_u(measured: Measurements, window: Window, line: Line) -> F64 {
  claim if is_run_in(measured, window) { is_largest_u(measured, window, line, result) }

  (all, r) = (measured.series.readings, measured.distance_m)
  first = all[window.first_reading - 1]
  prove every i in window.first_reading - 1..all.size {
    u_of(r, line, all[i].elapsed_s) <= u_of(r, line, first.elapsed_s)
  } by {
    u_falls(r, line, first.elapsed_s, all[i].elapsed_s)
  }

  u_at(first, r, line)
}

fn line_for(measured: Measurements, window: Window) -> Line? {
  jacob.line_through(points_in(measured, window), measured.pumping_rate_m3_s, measured.distance_m)
}

pub fn points_in(measured: Measurements, window: Window) -> [Reading] {
  measured.series.readings[window.first_reading - 1..window.last_reading]
}

// ## The rules
// These repeat the formula, the limits and the choice of readings on purpose, so that a slip
// above fails the proof.

// What every saved fit has to meet.
pub spec fn is_sound(measured: Measurements, window: Window, line: Line) -> Bool {
  is_run_in(measured, window)
    and line_of(measured, window) == some(line)
    and is_all_late(measured, window, line)
}

// `fit` refuses no such window.
pub spec fn is_accepted(measured: Measurements, window: Window) -> Bool {
  line_of(measured, window) is some(line) and is_all_late(measured, window, line)
}

pub spec fn spans(measured: Measurements, window: Window, from_s: F64, to_s: F64) -> Bool {
  is_run_in(measured, window)
    and from_s == measured.series.readings[window.first_reading - 1].elapsed_s
    and to_s == measured.series.readings[window.last_reading - 1].elapsed_s
}

// One of the window's readings has this u, and none has more.
pub spec fn is_largest_u(measured: Measurements, window: Window, line: Line, u: F64) -> Bool {
  if not is_run_in(measured, window) { return false }
  (all, r) = (measured.series.readings, measured.distance_m)
  (any i in window.first_reading - 1..window.last_reading { u_of(r, line, all[i].elapsed_s) == u })
    and every i in window.first_reading - 1..window.last_reading {
      u_of(r, line, all[i].elapsed_s) <= u
    }
}

// No reading has a greater drawdown than this one, and no later one has as much.
spec fn is_peak(measured: Measurements, number: Int) -> Bool {
  all = measured.series.readings
  peak = all.get(number - 1) else return false
  (every i in 0..number { all[i].drawdown_m <= peak.drawdown_m })
    and every i in number..all.size { all[i].drawdown_m < peak.drawdown_m }
}

spec fn has_both_ends(measured: Measurements, window: Window) -> Bool {
  count = measured.series.readings.size
  1 <= window.first_reading <= count and 1 <= window.last_reading <= count
}

spec fn is_run_in(measured: Measurements, window: Window) -> Bool {
  1 <= window.first_reading
    and window.first_reading + 2 <= window.last_reading
    and window.last_reading <= measured.series.readings.size
}

// The line through just the window's readings, at this upload's own rate and distance. What
// `line_through` returns is settled by its own claims.
spec fn line_of(measured: Measurements, window: Window) -> Line? {
  if not is_run_in(measured, window) { return none }
  up_to_last = measured.series.readings[..window.last_reading]
  points = up_to_last[window.first_reading - 1..]
  jacob.line_through(points, measured.pumping_rate_m3_s, measured.distance_m)
}

spec fn is_late(measured: Measurements, number: Int, line: Line) -> Bool {
  reading = measured.series.readings.get(number - 1) else return false
  u_of(measured.distance_m, line, reading.elapsed_s) <= 0.01
}

spec fn u_of(r: F64, line: Line, t: F64) -> F64 {
  r * r * line.storativity / (4.0 * line.transmissivity_m2_s * t)
}

spec fn is_all_late(measured: Measurements, window: Window, line: Line) -> Bool {
  every number in window.first_reading..=window.last_reading { is_late(measured, number, line) }
}

// ## Why u falls with time
// Rounding can make two values equal, but never swaps their order. The prover doesn't follow ranges
// as wide as an Estimate's, so the products are bounded by hand.

proof fn u_falls(r: Metres, line: Line, earlier: Seconds, later: Seconds) {
  require earlier <= later

  claim u_of(r, line, later) <= u_of(r, line, earlier)

  product_rises(4.0, 4.0, 1e-100, line.transmissivity_m2_s)
  product_rises(4.0, 4.0, line.transmissivity_m2_s, 1e100)
  factor = 4.0 * line.transmissivity_m2_s
  product_rises(1e-100, factor, 0.001, earlier)
  product_rises(factor, factor, earlier, later)
  product_rises(factor, 1e101, later, 1e10)

  prove 1e-7 <= r * r <= 1e13
  product_rises(1e-7, r * r, 1e-100, line.storativity)
  product_rises(r * r, 1e13, line.storativity, 1e100)
  quotient_falls(r * r * line.storativity, factor * earlier, factor * later)
}

proof fn product_rises(a: F64, b: F64, x: F64, y: F64) {
  require 1e-110 <= a <= b <= 1e110, 1e-110 <= x <= y <= 1e110

  claim a * x <= b * y

  prove a * x <= a * y
  prove a * y <= b * y
}

proof fn quotient_falls(dividend: F64, less: F64, more: F64) {
  require 1e-110 <= dividend <= 1e120, 1e-110 <= less <= more <= 1e120

  claim dividend / more <= dividend / less
}
