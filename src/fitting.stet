// What an analyst is told about a window. Trying it and saving it both get that from `fit_window`,
// so they always agree.
import json { Json }
import ./jacob { Line }
import ./quality { Quality }
import ./readings { Measurements }
import ./windows { Refusal, Window }

pub data Fitted is Json { line: Line, largest_u: F64, quality: Quality }

// Fails with a Rejection unless the window passes.
pub fn fit_window(measured: Measurements, window: Window) -> Fitted {
  line = windows.fit(measured, window) catch refusal { fail rejection_for(refusal, measured) }
  Fitted {
    line,
    largest_u: windows.largest_u(measured, window, line),
    quality: quality.assess(measured, window, line),
  }
}

// ## Rejecting a window

// Where to start again, and where to end. `u` is under the rejected window's line.
pub data NamedWindow is Json { number: Int, elapsed_s: F64, u: F64, last_reading: Int }

// Only a window that's too early has the last two, and its `earliest_kept` may be null.
pub data Rejection {
  error: Literal,
  code: Literal,
  line: Line? = none,
  earliest_kept: NamedWindow?? = none,
}

pub Rejection is Json { line as "trial" }

fn rejection_for(refusal: Refusal, measured: Measurements) -> Rejection {
  match refusal {
    :no_such_reading => Rejection {
      error: "the upload has no such reading",
      code: "no_such_reading",
    }
    :too_short => Rejection {
      error: "a window needs three or more readings, in time order",
      code: "too_short",
    }
    :no_line => Rejection {
      error: "the window's drawdown doesn't rise along a usable line",
      code: "no_line",
    }
    :too_early(early) => Rejection {
      error: "the window holds points whose u exceeds 0.01",
      code: "too_early",
      line: early.line,
      earliest_kept: some(
        early.earliest_kept.map(named => named_window(measured, named, early.line))
      ),
    }
  }
}

fn named_window(measured: Measurements, named: Window, line: Line) -> NamedWindow {
  reading = measured.series.readings[named.first_reading - 1]
  NamedWindow {
    number: named.first_reading,
    elapsed_s: reading.elapsed_s,
    u: windows.u_at(reading, measured.distance_m, line),
    last_reading: named.last_reading,
  }
}
