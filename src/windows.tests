import ./readings { Series }

fn measured_at(elapsed: [F64], drawdown: fn(F64) -> F64) -> Measurements {
  readings = elapsed.map(elapsed_s => Reading { elapsed_s, drawdown_m: drawdown(elapsed_s) })
  series = Series.of(readings) else panic("a time is repeated")
  Measurements { pumping_rate_m3_s: 0.01, distance_m: 50.0, series }
}

// These lie on a line with t0 = 10 s. Since u = 0.5625 t0 / t, it reaches 0.01 at 562.5 s.
fn on_line(elapsed: [F64]) -> Measurements { measured_at(elapsed, t => 0.5 * (t / 10.0).log10()) }

const times: List<F64> = [60.0, 120.0, 300.0, 562.0, 563.0, 1200.0, 3600.0]

fn window(first_reading: Int, last_reading: Int) -> Window {
  Window { first_reading, last_reading }
}

test "a window may start just after u falls to 0.01, and not just before" {
  expect fit(on_line(times), window(5, 7)).t0_s.is_near(10.0, 1e-9)
  expect fit(on_line(times), window(each(1..=4), 7)) fails Refusal.too_early(TooEarly {
    earliest_kept: some(Window { first_reading: 5, last_reading: 7 }),
    ..,
  })
}

test "if the whole window is too early, a later reading is named, or none" {
  expect fit(on_line(times), window(1, 3)) fails Refusal.too_early(TooEarly {
    earliest_kept: some(Window { first_reading: 5, last_reading: 7 }),
    ..,
  })

  expect fit(on_line(times[..4]), window(1, 3)) fails Refusal.too_early(TooEarly {
    earliest_kept: none,
    ..,
  })
}

test "a window has at least three readings, in time order" {
  expect fit(on_line(times), each(window(6, 7), window(7, 7), window(7, 5))) fails Refusal.too_short
}

test "a window refers only to readings that exist" {
  outside = each(window(0, 7), window(5, 8), window(Int.min_value(), Int.max_value()))
  expect fit(on_line(times), outside) fails Refusal.no_such_reading
}

expect fit(measured_at(times, t => 1.0 / t), window(5, 7)) fails Refusal.no_line

test "only the window's own readings shape its line" {
  bent = measured_at(times + [7200.0], t => if 563.0 <= t <= 3600.0 {
    0.5 * (t / 10.0).log10()
  } else {
    9.0
  })

  expect fit(bent, window(5, 7)) == fit(on_line(times), window(5, 7))
}

// This judges by the time alone, and so shares no formula with the code.
test "a noisy window is kept just if it starts after 56.25 times t0" (noise: [i8; 7]) {
  measured = measured_at(times, t => {
    0.5 * (t / 10.0).log10() + F64(noise[times.find(t) else panic("no such time")]) / 2000.0
  })

  chosen = window(each(1..=5), 7)
  line = line_for(measured, chosen) else panic("the noise is too small to level the line")
  late = times.find_where(t => t >= 56.25 * line.t0_s).map(index => index + 1)

  if late is some(number) and number <= chosen.first_reading {
    expect fit(measured, chosen) == line
  } else {
    expect fit(measured, chosen) fails Refusal.too_early(early)
      and early.earliest_kept == first_that_works(measured, chosen, line)
  }
}

// ## The window that a rejection names

fn is_saved(measured: Measurements, chosen: Window) -> Bool {
  _ = fit(measured, chosen) catch _ { return false }
  true
}

// Sends every window in turn, as a patient analyst would.
fn first_that_works(measured: Measurements, rejected: Window, rejected_line: Line) -> Window? {
  all = measured.series.readings
  peak = all.find_last_where(reading => all.all(other => other.drawdown_m <= reading.drawdown_m))
    else panic("there are readings")

  for last in [rejected.last_reading, peak + 1, all.size] {
    for first in rejected.first_reading..=last {
      is_late_enough = all[first - 1].elapsed_s >= 56.25 * rejected_line.t0_s
      if is_late_enough and is_saved(measured, window(first, last)) { return window(first, last) }
    }
  }

  none
}

// The curve bends into a line as Theis's does. Late on, a boundary may steepen it, or recharge
// may level it or turn it down.
test "a rejection names the first window that works" (t0: u8, boundary: i8, noise: [i8; 14]) {
  elapsed = List.filled_by(14, i => 30.0 * F64(1.8).powi(i))
  noise_m = each(0.0, 1e-4, 1e-3)
  measured = measured_at(elapsed, t => {
    (1.0 + t / (F64(t0) + 1.1)).log10()
      + F64(boundary) / 100.0 * (1.0 + t / 5000.0).log10()
      + F64(noise[elapsed.find(t) else panic("no such time")]) * noise_m
  })

  expect_first_that_works(measured)
}

// A logger's steps make ties for the greatest drawdown, and a spike can put it anywhere.
test "a rejection names the first window that works, wherever the drawdown peaks" (
  t0: u8,
  stop: u8,
  spike: u8,
) {
  elapsed = List.filled_by(14, i => 30.0 * F64(1.8).powi(i))
  (stop_s, step_m) = (elapsed[7 + Int(stop) % 7] * each(1.0, 1.79), each(0.001, 0.3))
  expect_first_that_works(measured_at(elapsed, t => {
    if elapsed.get(Int(spike) % 28) == t { return 5.0 }
    (pumped_until(stop_s, t, F64(t0) / 10.0 + 1.1) / step_m).round() * step_m
  }))
}

// This knows nothing of which ends are tried.
test "a recovery doesn't change the window that's named for an earlier one" (t0: u8, count: u8) {
  pumping = List.filled_by(12, i => 30.0 * F64(2).powi(i))
  (stop_s, interval_s) = (pumping[11], each(1.0, 60.0, 7200.0))
  recovery = List.filled_by(1 + Int(count) % 12, i => stop_s + interval_s * F64(i + 1))
  [without, recovering] = [pumping, pumping + recovery].map(elapsed => {
    measured_at(elapsed, t => pumped_until(stop_s, t, F64(t0) + 1.1))
  }) else panic("there are two uploads")

  for chosen in windows_among(12) {
    if rejection_of(without, chosen)?.earliest_kept is some(named) {
      expect rejection_of(recovering, chosen)?.earliest_kept == named
    }
  }
}

// Stopping the pump is like starting another that puts the same flow back.
fn pumped_until(stop_s: F64, t: F64, t0: F64) -> F64 {
  (1.0 + t / t0).log10() - (1.0 + max(t - stop_s, 0.0) / t0).log10()
}

fn windows_among(count: Int) -> List<Window> {
  var all = List<Window>()
  for first in 1..=count {
    for last in first + 2..=count { all.push(window(first, last)) }
  }

  all
}

fn rejection_of(measured: Measurements, chosen: Window) -> TooEarly? {
  _ = fit(measured, chosen) catch refusal {
    if refusal is :too_early(early) { return early }
  }

  none
}

fn expect_first_that_works(measured: Measurements) {
  for chosen in windows_among(measured.series.readings.size) {
    if rejection_of(measured, chosen) is some(early) {
      expect early.earliest_kept == first_that_works(measured, chosen, early.line)
    }
  }
}
