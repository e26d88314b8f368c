// A well's readings. A correction is a new upload, and the earlier ones stay for their fits' sake.
import error
import format
import json { Json }
import sql { Row }
import server/db { Page, Tx }
import server/http { Created }
import server/verbs { Verbs }
import ./access { Member }
import ./fields { Paging }
import ./readings { Metres, PumpingRate, Reading, Series }
import ./well_state { Target, Upload }
import ./wells { Well }

pub fn add_routes(edit router: http.Router<Text>) {
  router.query("GET /projects/:project/wells/:well_id/uploads", list_uploads)
  router.with(http.Options { max_body: 16 << 20, cpu: 2s }, group => {
    group.change("POST /projects/:project/wells/:well_id/uploads", add_upload)
    group.query("GET /projects/:project/wells/:well_id/uploads/:number", show_upload)
  })
}

// That's more than a day from a logger that reads every second.
type Readings = List<Reading> where 1 <= it.size <= 100_000, "must have 1 to 100,000 readings"

data NewUpload is Json { pumping_rate_m3_s: PumpingRate, distance_m: Metres, readings: Readings }

fn add_upload(member: Member, edit tx: Tx, well_id: Int, new: NewUpload) -> Created<Well> {
  series = Series.of(new.readings)
    else fail error.bad_request("two readings have the same elapsed time", code: "repeated_time")

  // The transaction is serializable, so it runs again if another upload takes this number first.
  number = (wells.find_well(member, edit tx, well_id).current_upload else 0) + 1
  well_state.change(edit tx, member, Target { well_id, upload: number }, (locked, target, by) => {
    if target.upload != (locked.well.current_upload else 0) + 1 or locked.upload is not none {
      panic("an upload is numbered after the well's current one")
    }

    locked.upload = Upload {
      pumping_rate_m3_s: new.pumping_rate_m3_s,
      distance_m: new.distance_m,
      series: json.AsText(series),
      reading_count: series.readings.size,
      uploaded_by: by.name,
    }

    locked.well.current_upload = target.upload
    locked.well.withdraw_adoption()
  })

  Created(wells.find_well(member, edit tx, well_id))
}

data Summary is Json, Row {
  number: Int,
  pumping_rate_m3_s: F64,
  distance_m: F64,
  reading_count: Int,
  uploaded_by: Text,
  uploaded_at: Moment,
}

fn list_uploads(member: Member, edit tx: Tx, well_id: Int, paging: Paging) -> Page<Summary> {
  well = wells.find_well(member, edit tx, well_id)
  tx.page<Summary>(
    access.uploads(member).where("well_id = {well.id}"),
    "number desc",
    paging.page(),
  )
}

data Stored is Row { summary: Summary, series: json.AsText<Series> }
data Numbered is Json { number: Int, elapsed_s: F64, drawdown_m: F64 }
data Detail is Json { summary: format.Flat<Summary>, readings: List<Numbered> }

fn show_upload(member: Member, edit tx: Tx, well_id: Int, number: Int) -> Detail {
  stored = error.found(
    tx.one<Stored>(
      "select * from {access.uploads(member)} where well_id = {well_id} and number = {number}"
    )
  )

  var numbered = List<Numbered>()
  for index, Reading { elapsed_s, drawdown_m } in stored.series.value.readings {
    numbered.push(Numbered { number: index + 1, elapsed_s, drawdown_m })
  }

  Detail { summary: format.Flat(stored.summary), readings: numbered }
}
