// A look at a window's line and quality, which saves nothing.
import error
import json { Json }
import server/db { Tx }
import server/http { Reply, Request }
import server/verbs { Verbs }
import ./access { Member }
import ./fields
import ./fits { Rejection }
import ./jacob { Line }
import ./quality { Quality }
import ./well_state { Upload }
import ./windows { Window }

pub fn add_routes(edit router: http.Router<Text>) {
  router.with(http.Options { cpu: 2s }, group => {
    group.query("GET /projects/:project/wells/:well_id/uploads/:number/trial", show_trial)
  })
}

data Ends is http.Query { first_reading: Int, last_reading: Int }

data Compared is Json { number: Int, elapsed_s: F64, drawdown_m: F64, residual_m: F64, u: F64 }

// `readings` has all of the upload's, and not just the window's.
data Trial is Json { line: Line, largest_u: F64, quality: Quality, readings: List<Compared> }

type Verdict = passed(Trial) | rejected(Rejection)

Verdict is Reply {
  fn respond(take self) -> http.Response {
    match take self {
      :passed(trial) => http.json(200, json.encode(trial))
      :rejected(rejection) => rejection.response()
    }
  }
}

fn show_trial(
  member: Member,
  edit tx: Tx,
  request: Request,
  well_id: Int,
  number: Int,
  ends: Ends,
) -> Verdict {
  fields.allow_only(
    request,
    ["first_reading", "last_reading"],
    "isn't one of first_reading and last_reading",
  )
  upload = tx.one<Upload>(
    "select * from {access.uploads(member)} where well_id = {well_id} and number = {number}"
  )
  measured = error.found(upload).measurements()
  window = Window { first_reading: ends.first_reading, last_reading: ends.last_reading }
  line = windows.fit(measured, window) catch refusal {
    return :rejected(fits.rejection_for(refusal, measured))
  }

  var compared = List<Compared>()
  for index, reading in measured.series.readings {
    compared.push(Compared {
      number: index + 1,
      elapsed_s: reading.elapsed_s,
      drawdown_m: reading.drawdown_m,
      residual_m: quality.residual(reading, line),
      u: windows.u_at(reading, measured.distance_m, line),
    })
  }

  :passed(Trial {
    line,
    largest_u: windows.largest_u(measured, window, line),
    quality: quality.assess(measured, window, line),
    readings: compared,
  })
}
