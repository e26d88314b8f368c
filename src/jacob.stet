// The Cooper-Jacob method. Late in a pumping test, drawdown s rises along a straight line in the
// logarithm of the time t:
//
//     s = ln(10) Q / (4 pi T) * log10(t / t0), where t0 = r^2 S / (2.25 T)
//
// Q is the pumping rate and r the well's distance. So the line's slope gives the transmissivity T,
// and t0, where it meets zero drawdown, gives the storativity S.
import json { Json }
import math { pi }
import sql { Row }
import ./readings { Metres, PumpingRate, Reading }

// A line that's nearly flat, or far from zero, gives numbers that a float can't carry through the
// formula for u. This range leaves those out, and no real aquifer comes near it.
pub type Estimate = F64 where 1e-100 <= it <= 1e100

pub data Line is Json, Row {
  slope_m: Estimate,  // The drawdown for each tenfold increase in time.
  t0_s: Estimate,
  transmissivity_m2_s: Estimate,
  storativity: Estimate,
}

// Fits drawdown to log10(time) by least squares. Returns none unless the line rises.
pub fn line_through(points: [Reading], rate: PumpingRate, distance: Metres) -> Line? {
  origin = try points.first()

  // Drawdowns are measured from the first, so that level ones give a slope of exactly 0.
  log_times = points.map(point => point.elapsed_s.log10())
  rises = points.map(point => point.drawdown_m - origin.drawdown_m)
  (mean_log_time, mean_rise) = (mean(log_times), mean(rises))

  var spread = 0.0, covariance = 0.0
  for i, log_time in log_times {
    offset = log_time - mean_log_time
    spread += offset * offset
    covariance += offset * (rises[i] - mean_rise)
  }

  slope = try Estimate.of(covariance / spread)
  t0 = try Estimate.of(F64(10).pow(mean_log_time - (origin.drawdown_m + mean_rise) / slope))
  transmissivity = try Estimate.of(F64(10).ln() * rate / (4.0 * pi * slope))
  storativity = try Estimate.of(2.25 * transmissivity * t0 / (distance * distance))
  Line { slope_m: slope, t0_s: t0, transmissivity_m2_s: transmissivity, storativity }
}

fn mean(values: [F64]) -> F64 { values.sum() / F64(values.size) }
