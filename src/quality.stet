// How well a line suits its readings. A window can pass the check on u and still give a T that's
// far out, as it does near a barrier or a river. README.md says what each warning suggests.
import json { Json }
import sql { Row }
import ./jacob { Line }
import ./readings { Measurements, Reading }
import ./windows { Window }

pub type Warning = short_span | scattered | bent | misses_early | odd_storativity
pub Warning is Json

// `scatter`, `bend` and `early_gap` are shares of the line's slope.
pub data Quality is Json, Row {
  log_cycles: F64,
  scatter: F64,
  bend: F64,
  early_gap: F64,
  warning_count: Int,
  warnings: json.AsText<List<Warning>>,
}

// `line` is the one that `windows.fit` gave for this window.
pub fn assess(measured: Measurements, window: Window, line: Line) -> Quality {
  // The limits are repeated on purpose, so that a slip below fails the proof.
  claim result.warnings.value.has(:short_span) == (result.log_cycles < 0.5)
  claim result.warnings.value.has(:scattered) == (result.scatter > 0.1)
  claim result.warnings.value.has(:bent) == (result.bend < -0.2 or result.bend > 0.2)
  claim result.warnings.value.has(:misses_early)
    == (result.early_gap < -0.1 or result.early_gap > 0.1)
  claim result.warnings.value.has(:odd_storativity) == not (1e-7 <= line.storativity <= 0.5)
  claim result.warning_count == result.warnings.value.size

  points = windows.points_in(measured, window)
  log_cycles = (points[points.size - 1].elapsed_s / points[0].elapsed_s).log10()
  mean_square = points.map(point => residual(point, line).powi(2)).sum() / F64(points.size)
  scatter = mean_square.sqrt() / line.slope_m
  bend = change_of_slope(points) / line.slope_m
  early_gap = residual(first_near_line(measured, line), line) / line.slope_m

  warnings = Warning.all.filter(warning => match warning {
    :short_span => log_cycles < 0.5
    :scattered => scatter > 0.1
    :bent => bend.abs() > 0.2
    :misses_early => early_gap.abs() > 0.1
    :odd_storativity => line.storativity < 1e-7 or line.storativity > 0.5
  })

  Quality {
    log_cycles,
    scatter,
    bend,
    early_gap,
    warning_count: warnings.size,
    warnings: json.AsText(warnings),
  }
}

pub fn residual(reading: Reading, line: Line) -> F64 {
  reading.drawdown_m - line.slope_m * (reading.elapsed_s / line.t0_s).log10()
}

// The upload's first reading that should lie near the line, which is often before the window.
fn first_near_line(measured: Measurements, line: Line) -> Reading {
  measured.series.readings.first_where(
    reading => windows.u_at(reading, measured.distance_m, line) <= 0.1
  ) else panic("a window's own readings have a u of at most 0.01")
}

// The late half's slope minus the early half's, or 0 if either has none. The halves share the
// reading that's midway on a logarithmic scale.
fn change_of_slope(points: [Reading]) -> F64 {
  (from_s, to_s) = (points[0].elapsed_s, points[points.size - 1].elapsed_s)
  last_but_one = points.size - 2
  middle = points[..last_but_one].find_where(
    point => point.elapsed_s * point.elapsed_s >= from_s * to_s
  ) else last_but_one

  early = slope_through(points[..middle + 1]) else return 0.0
  late = slope_through(points[middle..]) else return 0.0
  late - early
}

// The least-squares slope per log cycle, of any sign. It's none if the times all have the same
// logarithm. They're measured from the first, so that their spread is then exactly 0.
fn slope_through(points: [Reading]) -> F64? {
  origin = try points.first()
  origin_log_time = origin.elapsed_s.log10()
  cycles = points.map(point => point.elapsed_s.log10() - origin_log_time)
  mean_cycles = cycles.sum() / F64(points.size)

  // The offsets add up to 0, so it doesn't matter which drawdown the others are measured from.
  var spread = 0.0, covariance = 0.0
  for i, point in points {
    offset = cycles[i] - mean_cycles
    spread += offset * offset
    covariance += offset * (point.drawdown_m - origin.drawdown_m)
  }

  if spread == 0.0 { none } else { covariance / spread }
}
