// A well's readings. A correction is a new upload, and the earlier ones stay for their fits' sake.
import error
import format
import json { Json }
import sql { Row }
import server/db { Page, Tx }
import server/http { Request }
import server/verbs { Verbs }
import ./access { Member }
import ./fields { Paging }
import ./outcome { Outcome }
import ./readings { Measurements, Metres, NewRate, Reading, Series }
import ./well_state { Locked, Sender, Target, Upload }
import ./wells { Well }

pub fn add_routes(edit router: http.Router<Text>) {
  router.query("GET /projects/:project/wells/:well_id/uploads", list_uploads)
  router.with(http.Options { max_body: 16 << 20, cpu: 2s }, group => {
    group.change("POST /projects/:project/wells/:well_id/uploads", add_upload)
    group.query("GET /projects/:project/wells/:well_id/uploads/:number", show_upload)
  })
}

// That's more than a day from a logger that reads every second.
type Readings = List<Reading> where 1 <= it.size <= 100_000, "must have 1 to 100,000 readings"

// `corrects` is the upload that this one was made from. A well's first has none.
data NewUpload is Json {
  pumping_rate_m3_s: NewRate,
  distance_m: Metres,
  readings: Readings,
  corrects: Int?,
}

data Conflict {
  error: Literal = "corrects isn't the well's current upload",
  code: Literal = "upload_conflict",
  current_upload: Int?,
}

Conflict is Json { writes_null = true }

fn add_upload(
  member: Member,
  edit tx: Tx,
  well_id: Int,
  new: NewUpload,
) -> Outcome<Well, Conflict> {
  series = Series.of(new.readings)
    else fail error.bad_request("two readings have the same elapsed time", code: "repeated_time")

  // The transaction is serializable, so it runs again if another upload takes this number first.
  well = wells.find_well(member, edit tx, well_id)
  current = well.current_upload
  next = Target { well_id, upload: (current else 0) + 1, replaced: current }
  sender = Sender { member, corrects: new.corrects }
  accepted = well_state.change(edit tx, sender, next, (locked, target, by) => {
    // This is built here so that well_state's proof sees the rate's type.
    sent = Measurements {
      pumping_rate_m3_s: new.pumping_rate_m3_s,
      distance_m: new.distance_m,
      series,
    }

    accept_or_refuse(edit locked, target, by, sent)
  }) catch Conflict(conflict) {
    return :conflict(conflict)
  }

  match accepted {
    :repeat => :ok(well)
    :new => :created(wells.find_well(member, edit tx, well_id))
  }
}

type Accepted = repeat | new

fn accept_or_refuse(
  edit locked: Locked,
  target: Target,
  by: Sender,
  sent: Measurements,
) -> Accepted {
  spec was = old locked

  // A repeat changes nothing, whichever upload it names. Anything else is refused unless it names
  // the current one. Then it's saved as it was sent, and withdraws the adoption.
  claim if was.replaced is some(replaced) and replaced.measurements() == sent {
    succeeds and result is :repeat and identical(locked, was)
  } else if by.corrects != was.well.current_upload {
    fails Conflict(conflict)
      and conflict.current_upload == was.well.current_upload
      and identical(locked, was)
  } else {
    succeeds
      and result is :new
      and locked.upload is some(upload)
      and identical(upload.measurements(), sent)
      and locked.well.adoption is none
  }

  current = locked.well.current_upload
  if target.upload != (current else 0) + 1 or locked.upload is not none {
    panic("an upload is numbered after the well's current one")
  }

  if current is not none and (target.replaced != current or locked.replaced is none) {
    panic("an upload replaces the well's current one")
  }

  if locked.replaced is some(replaced) and replaced.measurements() == sent { return :repeat }
  if by.corrects != current { fail Conflict { current_upload: current } }

  locked.upload = Upload {
    pumping_rate_m3_s: sent.pumping_rate_m3_s,
    distance_m: sent.distance_m,
    series: json.AsText(sent.series),
    reading_count: sent.series.readings.size,
    uploaded_by: by.member.name,
  }

  locked.well.current_upload = target.upload
  locked.well.withdraw_adoption()
  :new
}

data Summary is Json, Row {
  number: Int,
  pumping_rate_m3_s: F64,
  distance_m: F64,
  reading_count: Int,
  uploaded_by: Text,
  uploaded_at: Moment,
}

fn list_uploads(
  member: Member,
  edit tx: Tx,
  request: Request,
  well_id: Int,
  paging: Paging,
) -> Page<Summary> {
  wanted = fields.page(request, paging)
  well = wells.find_well(member, edit tx, well_id)
  tx.page<Summary>(access.uploads(member).where("well_id = {well.id}"), "number desc", wanted)
}

pub fn find_upload<R: Row + Owned>(member: Member, edit tx: Tx, well_id: Int, number: Int) -> R {
  error.found(
    tx.one<R>(
      "select * from {access.uploads(member)} where well_id = {well_id} and number = {number}"
    )
  )
}

data Stored is Row { summary: Summary, series: json.AsText<Series> }
data Numbered is Json { number: Int, elapsed_s: F64, drawdown_m: F64 }
data Detail is Json { summary: format.Flat<Summary>, readings: List<Numbered> }

fn show_upload(member: Member, edit tx: Tx, well_id: Int, number: Int) -> Detail {
  stored = find_upload<Stored>(member, edit tx, well_id, number)
  var numbered = List<Numbered>()
  for index, Reading { elapsed_s, drawdown_m } in stored.series.value.readings {
    numbered.push(Numbered { number: index + 1, elapsed_s, drawdown_m })
  }

  Detail { summary: format.Flat(stored.summary), readings: numbered }
}
