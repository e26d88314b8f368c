// The one way to change a well's uploads. `change` locks the well, and the claims on `keep_rules`
// are proved for every change that the program makes, including any that are added later.
import error
import json
import sql { Row }
import server/db { Tx }
import server/db_group
import ./access { Member }
import ./readings { Metres, PumpingRate, Series }

// Uploads are numbered from 1 for each well.
pub data Standing is Row { current_upload: Int? = none }

pub data Upload is Row {
  pumping_rate_m3_s: PumpingRate,
  distance_m: Metres,
  series: json.AsText<Series>,
  reading_count: Int,
  uploaded_by: Text,
}

// A well's history keeps growing, so a change names the rows that it needs, and loads only those.
pub data Target { well_id: Int, upload: Int? = none }

// The target's rows. One is none if it wasn't named, or doesn't exist yet.
pub data Locked { well: Standing = Standing {}, upload: Upload? = none }

fn well_table(edit well: Standing, edit tables: db_group.Tables) {
  tables.required_row("well (project, id)", edit well)
}

fn upload_table(edit upload: Upload?, edit tables: db_group.Tables) {
  tables.row("upload (project, well_id, number)", edit upload)
  tables.lock_by(["project", "well_id"])
}

fn keep_rules(edit locked: Locked, edit_rows: pure fn(edit Locked) fails error.Error) {
  // An upload is final, since fits refer to its readings.
  claim if succeeds and (old locked).upload is not none {
    identical(locked.upload, (old locked).upload)
  }

  edit_rows(edit locked)
}

// Fails with 404 if the member's project has no such well.
pub fn change(
  edit tx: Tx,
  member: Member,
  target: Target,
  edit_rows: pure fn(edit Locked) fails error.Error,
) {
  owned = access.well_tables(member)
  well_id = "{target.well_id}"
  _ = db_group.update_several(
    edit tx,
    Locked {},
    (locked, groups) => {
      groups.add(owned.key([well_id]), edit locked.well, well_table, _ => true)
      if target.upload is some(number) {
        groups.add(owned.key([well_id, "{number}"]), edit locked.upload, upload_table, _ => true)
      }
    },
    locked => keep_rules(edit locked, edit_rows),
  )
}
