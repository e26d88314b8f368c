// A look at a window's line and quality, which saves nothing.
import format { Flat }
import json { Json }
import server/db { Tx }
import server/http { Request }
import server/verbs { Verbs }
import ./access { Member }
import ./fields
import ./fitting { Fitted, Rejection }
import ./outcome { Outcome }
import ./quality
import ./uploads
import ./well_state { Upload }
import ./windows { Window }

pub fn add_routes(edit router: http.Router<Text>) {
  router.with(http.Options { cpu: 2s }, group => {
    group.query("GET /projects/:project/wells/:well_id/uploads/:number/trial", show_trial)
  })
}

data Ends is http.Query { first_reading: Int, last_reading: Int }

data Compared is Json { number: Int, elapsed_s: F64, drawdown_m: F64, residual_m: F64, u: F64 }

// `readings` has all of the upload's, and not just the window's.
data Trial is Json { fitted: Flat<Fitted>, readings: List<Compared> }

fn show_trial(
  member: Member,
  edit tx: Tx,
  request: Request,
  well_id: Int,
  number: Int,
  ends: Ends,
) -> Outcome<Trial, Rejection> {
  fields.allow_only(
    request,
    ["first_reading", "last_reading"],
    "isn't one of first_reading and last_reading",
  )
  measured = uploads.find_upload<Upload>(member, edit tx, well_id, number).measurements()
  window = Window { first_reading: ends.first_reading, last_reading: ends.last_reading }
  fitted = fitting.fit_window(measured, window) catch rejection { return :rejected(rejection) }

  var compared = List<Compared>()
  for index, reading in measured.series.readings {
    compared.push(Compared {
      number: index + 1,
      elapsed_s: reading.elapsed_s,
      drawdown_m: reading.drawdown_m,
      residual_m: quality.residual(reading, fitted.line),
      u: windows.u_at(reading, measured.distance_m, fitted.line),
    })
  }

  :ok(Trial { fitted: Flat(fitted), readings: compared })
}
