// The uploads that scenes send.
import json { Json }

// These have no ranges, so that a scene can send what the server should refuse.
pub data Reading is Json { elapsed_s: F64, drawdown_m: F64 }

pub data Upload is Json {
  pumping_rate_m3_s: F64 = 0.01,
  distance_m: F64 = 30.0,
  readings: List<Reading>,
  corrects: json.RawJson? = none,
}

// Given none, it leaves `corrects` out.
pub fn Upload.correcting(self, number: Int?) -> Upload {
  Upload { ..self, corrects: number.map(given => json.encode_raw(given)) }
}

pub fn Upload.with_rate(self, rate: F64) -> Upload { Upload { ..self, pumping_rate_m3_s: rate } }
pub fn Upload.with_distance(self, distance_m: F64) -> Upload { Upload { ..self, distance_m } }
pub fn Upload.with_readings(self, readings: [Reading]) -> Upload { Upload { ..self, readings } }

// Readings are numbered from 1.
pub fn Upload.with_drawdown(take self, number: Int, drawdown_m: F64) -> Upload {
  @readings[number - 1].drawdown_m = drawdown_m
  self
}

pub fn recorded(elapsed: [F64], drawdowns: [F64]) -> Upload {
  readings =
    List.filled_by(elapsed.size, i => Reading { elapsed_s: elapsed[i], drawdown_m: drawdowns[i] })
  Upload { readings }
}

// ## A straight line

pub const times: List<F64> = [60.0, 120.0, 300.0, 600.0, 1200.0, 3600.0, 7200.0]

// The line has t0 = 10 s, so u falls to 0.01 at 562.5 s, just before the fourth of `times`.
pub fn on_line(elapsed: [F64] = times[..], slope: F64 = 0.5) -> Upload {
  recorded(elapsed, elapsed.map(t => slope * (t / 10.0).log10())).with_distance(50.0)
}

// ## A day of pumping

pub const day_times: List<F64> = [
  60.0, 120.0, 300.0, 600.0, 1200.0, 1800.0, 3600.0, 7200.0, 14_400.0, 28_800.0, 57_600.0, 86_400.0,
]

// Three wells whose true T is 0.005: C is clean, D is near a barrier, and E is near a river.
pub const clean: Upload = recorded(day_times, [
  0.332, 0.437, 0.579, 0.688, 0.798, 0.862, 0.972, 1.082, 1.193, 1.303, 1.413, 1.478,
])

pub const barrier: Upload = recorded(day_times, [
  0.332, 0.437, 0.579, 0.688, 0.799, 0.868, 1.001, 1.161, 1.345, 1.545, 1.755, 1.880,
])

pub const river: Upload = recorded(day_times, [
  0.332, 0.437, 0.579, 0.686, 0.782, 0.827, 0.883, 0.916, 0.934, 0.944, 0.949, 0.950,
])

// Two textbook Theis series, of eight hours. B's aquifer stores more, so its line straightens
// later.
pub const theis_a: Upload =
  recorded(day_times[..10], [0.59, 1.02, 1.66, 2.18, 2.72, 3.04, 3.58, 4.13, 4.68, 5.23])

pub const theis_b: Upload =
  recorded(day_times[..10], [0.05, 0.19, 0.59, 1.02, 1.50, 1.80, 2.32, 2.86, 3.41, 3.96])
