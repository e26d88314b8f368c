// Which windows of a well's readings may be fitted. The straight line only approximates drawdown
// while u = r^2 S / (4 T t) is small, so a window has to start late enough for its own line.
import json { Json }
import sql { Row }
import ./jacob { Line }
import ./readings { Measurements, Metres, Reading }

const max_u = 0.01
const min_readings = 3

// Readings are numbered from 1 in time order, and both ends are included.
pub data Window is Json, Row { first_reading: Int, last_reading: Int }

pub type Refusal = no_such_reading | too_short | no_line | too_early(TooEarly)

// `earliest_kept` is the number of the first reading that's late enough for the trial line. That's
// past the window if all of it is too early, and none if every later reading is too.
pub data TooEarly { trial: Line, earliest_kept: Int? }

pub fn u_at(reading: Reading, distance: Metres, line: Line) -> F64 {
  distance * distance * line.storativity / (4.0 * line.transmissivity_m2_s * reading.elapsed_s)
}

pub fn fit(measured: Measurements, window: Window) -> Line {
  claim never panics
  claim if succeeds { is_sound(measured, window, result) }

  // A good window is never refused.
  claim if is_run_in(measured, window) and line_of(measured, window) is some(line) {
    if is_all_late(measured, window, line) { succeeds }
  }

  // A window that's too early is refused as such, and the point that's named is the earliest.
  claim if is_run_in(measured, window) and line_of(measured, window) is some(line) {
    if not is_all_late(measured, window, line) {
      fails Refusal.too_early(early)
        and early.trial == line
        and is_earliest_late(measured, window.first_reading, line, early.earliest_kept)
    }
  }

  // Any other refusal gives a true reason.
  claim (fails Refusal.no_such_reading) == not has_both_ends(measured, window)
  claim (fails Refusal.too_short)
    == (has_both_ends(measured, window) and not is_run_in(measured, window))
  claim (fails Refusal.no_line)
    == (is_run_in(measured, window) and line_of(measured, window) is none)

  (first, last) = (window.first_reading, window.last_reading)
  all = measured.series.readings
  if not (1 <= first <= all.size and 1 <= last <= all.size) { fail Refusal.no_such_reading }
  if last - first + 1 < min_readings { fail Refusal.too_short }

  trial = trial_line(measured, window) else fail Refusal.no_line
  if all[first - 1..last].all(reading => u_at(reading, measured.distance_m, trial) <= max_u) {
    return trial
  }

  skipped =
    all[first - 1..].find_where(reading => { u_at(reading, measured.distance_m, trial) <= max_u })
  fail Refusal.too_early(TooEarly { trial, earliest_kept: skipped.map(count => first + count) })
}

fn trial_line(measured: Measurements, window: Window) -> Line? {
  points = measured.series.readings[window.first_reading - 1..window.last_reading]
  jacob.line_through(points, measured.pumping_rate_m3_s, measured.distance_m)
}

// ## The rules
// These repeat the formula, the limits and the choice of readings on purpose, so that a slip
// above fails the proof.

// What every saved fit has to meet.
pub spec fn is_sound(measured: Measurements, window: Window, line: Line) -> Bool {
  is_run_in(measured, window)
    and line_of(measured, window) == some(line)
    and is_all_late(measured, window, line)
}

spec fn has_both_ends(measured: Measurements, window: Window) -> Bool {
  count = measured.series.readings.size
  1 <= window.first_reading <= count and 1 <= window.last_reading <= count
}

spec fn is_run_in(measured: Measurements, window: Window) -> Bool {
  1 <= window.first_reading
    and window.first_reading + 2 <= window.last_reading
    and window.last_reading <= measured.series.readings.size
}

// The line through just the window's readings, at this upload's own rate and distance. What
// `line_through` returns is settled by its own claims.
spec fn line_of(measured: Measurements, window: Window) -> Line? {
  if not is_run_in(measured, window) { return none }
  up_to_last = measured.series.readings[..window.last_reading]
  points = up_to_last[window.first_reading - 1..]
  jacob.line_through(points, measured.pumping_rate_m3_s, measured.distance_m)
}

spec fn is_late(measured: Measurements, number: Int, line: Line) -> Bool {
  reading = measured.series.readings.get(number - 1) else return false
  r = measured.distance_m
  r * r * line.storativity / (4.0 * line.transmissivity_m2_s * reading.elapsed_s) <= 0.01
}

spec fn is_all_late(measured: Measurements, window: Window, line: Line) -> Bool {
  every number in window.first_reading..=window.last_reading { is_late(measured, number, line) }
}

spec fn is_earliest_late(measured: Measurements, first: Int, line: Line, named: Int?) -> Bool {
  match named {
    some(kept) => kept >= first
      and is_late(measured, kept, line)
      and every number in first..kept { not is_late(measured, number, line) }
    none => every number in first..=measured.series.readings.size {
      not is_late(measured, number, line)
    }
  }
}
