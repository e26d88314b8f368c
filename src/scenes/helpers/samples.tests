// The readings that scenes upload.
import json
import /src/readings { Reading }

pub const times: List<F64> = [60.0, 120.0, 300.0, 600.0, 1200.0, 3600.0, 7200.0]

// These lie on a line with t0 = 10 s, so u falls to 0.01 at 562.5 s, just before the fourth time.
pub fn on_line(elapsed: [F64], slope: F64 = 0.5) -> List<Reading> {
  elapsed.map(elapsed_s => Reading { elapsed_s, drawdown_m: slope * (elapsed_s / 10.0).log10() })
}

pub fn upload_body(elapsed: [F64] = times[..], slope: F64 = 0.5, corrects: Int? = none) -> Text {
  `{"pumping_rate_m3_s":0.01,"distance_m":50,"readings":`
    + json.encode(on_line(elapsed, slope))
    + if corrects is some(number) { ",\"corrects\":{number}}" } else { "}" }
}

pub fn readings_at(elapsed: [F64], drawdowns: [F64]) -> List<Reading> {
  List.filled_by(elapsed.size, i => Reading { elapsed_s: elapsed[i], drawdown_m: drawdowns[i] })
}

// Two textbook Theis series. B's aquifer stores more, so its line straightens later.
pub const theis_times: List<F64> = [
  60.0, 120.0, 300.0, 600.0, 1200.0, 1800.0, 3600.0, 7200.0, 14_400.0, 28_800.0,
]

pub const drawdowns_a: List<F64> = [0.59, 1.02, 1.66, 2.18, 2.72, 3.04, 3.58, 4.13, 4.68, 5.23]
pub const drawdowns_b: List<F64> = [0.05, 0.19, 0.59, 1.02, 1.50, 1.80, 2.32, 2.86, 3.41, 3.96]

pub fn theis_readings(drawdowns: [F64]) -> List<Reading> {
  List.filled_by(10, i => Reading { elapsed_s: theis_times[i], drawdown_m: drawdowns[i] })
}

// Three wells whose true T is 0.005: C is clean, D is near a barrier, and E is near a river.
pub const day_times: List<F64> = theis_times + [57_600.0, 86_400.0]

pub const clean: List<F64> = [
  0.332, 0.437, 0.579, 0.688, 0.798, 0.862, 0.972, 1.082, 1.193, 1.303, 1.413, 1.478,
]

pub const barrier: List<F64> = [
  0.332, 0.437, 0.579, 0.688, 0.799, 0.868, 1.001, 1.161, 1.345, 1.545, 1.755, 1.880,
]

pub const river: List<F64> = [
  0.332, 0.437, 0.579, 0.686, 0.782, 0.827, 0.883, 0.916, 0.934, 0.944, 0.949, 0.950,
]

// C's readings, but for these, which are given by number.
pub fn mended(mends: [(Int, F64)]) -> List<Reading> {
  var sent = readings_at(day_times, clean)
  for (number, drawdown_m) in mends { sent[number - 1].drawdown_m = drawdown_m }
  sent
}
