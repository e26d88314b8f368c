// The one way to change a well's uploads, fits and adoption. `change` locks the well, and the
// claims on `keep_rules` are proved for every change that the program makes, including any that are
// added later.
import error
import json { Json }
import sql { Row }
import server/db { Tx }
import server/db_group
import ./access { Member }
import ./jacob { Line }
import ./quality { Quality }
import ./readings { Measurements, Metres, PumpingRate, Series }
import ./windows { Window }

// ## A well's standing

// A lead's choice of a fit.
pub data Adoption { fit_id: Int, reason: Text? }

// Uploads are numbered from 1 for each well. The previous adoption is the one that was most
// recently replaced or withdrawn, so its fit may be of an earlier upload.
pub data Standing {
  current_upload: Int? = none,
  adoption: Adoption? = none,
  adopted_by: Text? = none,
  previous: Adoption? = none,
}

pub fn Standing.adopt(edit self, adoption: Adoption, lead: Str) {
  if @adoption != adoption { @keep_adoption_as_previous() }
  @adoption = adoption
  @adopted_by = lead
}

pub fn Standing.withdraw_adoption(edit self) {
  @keep_adoption_as_previous()
  @adoption = none
  @adopted_by = none
}

// If nothing was adopted, this leaves no previous adoption.
pub fn Standing.restore_previous(edit self, lead: Str) {
  require @previous is not none

  swap(edit @adoption, edit @previous)
  @adopted_by = lead
}

fn Standing.keep_adoption_as_previous(edit self) {
  if @adoption is not none { @previous = @adoption }
}

// How the table `well` stores a Standing. The database allows no reason without its fit.
data StandingColumns is Row {
  current_upload: Int?,
  adopted_fit_id: Int?,
  adopted_by: Text?,
  adoption_reason: Text?,
  previous_fit_id: Int?,
  previous_reason: Text?,
}

pub Standing is StandIn {
  fn stand_in(self) -> StandingColumns {
    // What's saved is loaded again as it was.
    claim result.standing() == self

    StandingColumns {
      current_upload: @current_upload,
      adopted_fit_id: @adoption?.fit_id,
      adopted_by: @adopted_by,
      adoption_reason: @adoption?.reason,
      previous_fit_id: @previous?.fit_id,
      previous_reason: @previous?.reason,
    }
  }

  fn from_stand_in(take columns: StandingColumns) -> Standing? { columns.standing() }
}

fn StandingColumns.standing(self) -> Standing {
  Standing {
    current_upload: @current_upload,
    adoption: @adopted_fit_id.map(fit_id => Adoption { fit_id, reason: @adoption_reason }),
    adopted_by: @adopted_by,
    previous: @previous_fit_id.map(fit_id => Adoption { fit_id, reason: @previous_reason }),
  }
}

// This takes no lock, and is for choosing a change's Target. The transaction is serializable, so it
// runs again if another changes the well first.
pub fn find_standing(member: Member, edit tx: Tx, well_id: Int) -> Standing {
  error.found(tx.one<Standing>("select * from {access.wells(member)} where id = {well_id}"))
}

// ## The rows of a change

pub data Upload is Row {
  pumping_rate_m3_s: PumpingRate,
  distance_m: Metres,
  series: json.AsText<Series>,
  reading_count: Int,
  uploaded_by: Text,
}

pub fn Upload.measurements(self) -> Measurements {
  // The claims on a fit see its upload through this function.
  claim result.pumping_rate_m3_s == @pumping_rate_m3_s and result.distance_m == @distance_m
  claim identical(result.series, @series.value)

  Measurements {
    pumping_rate_m3_s: @pumping_rate_m3_s,
    distance_m: @distance_m,
    series: @series.value,
  }
}

pub data Fit is Json, Row {
  upload: Int,
  window: Window,
  from_s: F64,
  to_s: F64,
  line: Line,
  largest_u: F64,
  fitted_by: Text,
}

// A well's history keeps growing, so a change names the rows that it needs, and loads only those.
pub data Target {
  well_id: Int,
  upload: Int? = none,    // The upload to add, or to fit.
  replaced: Int? = none,  // The current upload, for one that's added to be compared with.
  fit_id: Int? = none,    // The fit to add, or to adopt.
}

// The target's rows. One is none if it wasn't named, or doesn't exist yet.
pub data Locked {
  well: Standing = Standing {},
  upload: Upload? = none,
  replaced: Upload? = none,
  fit: Fit? = none,
  quality: Quality? = none,
}

fn well_table(edit well: Standing, edit tables: db_group.Tables) {
  tables.required_row("well (project, id)", edit well)
}

fn upload_table(edit upload: Upload?, edit tables: db_group.Tables) {
  tables.row("upload (project, well_id, number)", edit upload)
  tables.lock_by(["project", "well_id"])
}

fn fit_table(edit fit: Fit?, edit tables: db_group.Tables) {
  tables.row("fit (project, well_id, id)", edit fit)
  tables.lock_by(["project", "well_id"])
}

fn quality_table(edit found: Quality?, edit tables: db_group.Tables) {
  tables.row("fit_quality (project, well_id, fit_id)", edit found)
  tables.lock_by(["project", "well_id"])
}

// ## The rules

// Who asks for a change. With an upload, they also say which one they made it from.
pub data Sender { member: Member, corrects: Int? = none }

// The upload that a change added, if it added one.
spec fn new_upload(before: Locked, after: Locked) -> Upload? {
  if before.upload is none { after.upload } else { none }
}

spec fn new_fit(before: Locked, after: Locked) -> Fit? {
  if before.fit is none { after.fit } else { none }
}

// README.md gives these claims in the same order.
fn keep_rules<T: Owned, E>(
  edit locked: Locked,
  target: Target,
  sender: Sender,
  edit_rows: pure fn(edit Locked, Target, Sender) -> T fails E | error.Error,
) -> T {
  spec was = old locked
  spec member = sender.member

  // ## Uploads

  // A saved upload never changes, since fits refer to its readings.
  claim if succeeds {
    identical(locked.replaced, was.replaced)
      and (was.upload is none or identical(locked.upload, was.upload))
  }

  // A new upload names the current one as the one that it corrects, and differs from it.
  claim if succeeds and new_upload(was, locked) is some(upload) {
    sender.corrects == was.well.current_upload
      and (was.well.current_upload is none
        or (target.replaced == was.well.current_upload
          and locked.replaced is some(replaced)
          and replaced.measurements() != upload.measurements()))
  }

  // Its rate is at most 1 m³/s, and it shows who sent it and how many readings it has.
  claim if succeeds and new_upload(was, locked) is some(upload) {
    upload.pumping_rate_m3_s <= 1.0
      and upload.uploaded_by == member.name
      and upload.reading_count == upload.series.value.readings.size
  }

  // It takes the next number and becomes the current one. Nothing else changes which is current.
  claim if succeeds and new_upload(was, locked) is not none {
    target.upload is some(number)
      and number == (was.well.current_upload else 0) + 1
      and locked.well.current_upload == target.upload
  } else if succeeds {
    locked.well.current_upload == was.well.current_upload
  }

  // ## Fits

  // A saved fit never changes, and only a new fit adds or changes a quality.
  claim if succeeds and new_fit(was, locked) is none {
    identical(locked.fit, was.fit) and identical(locked.quality, was.quality)
  }

  // A new fit has the line through a run of the current upload's readings, and none of those has a
  // u over 0.01.
  claim if succeeds and new_fit(was, locked) is some(fit) {
    locked.well.current_upload == some(fit.upload)
      and target.upload == some(fit.upload)
      and locked.upload is some(upload)
      and windows.is_sound(upload.measurements(), fit.window, fit.line)
  }

  // It shows who made it, the times of its window's ends, the largest u between them, and the
  // quality of that window and line.
  claim if succeeds and new_fit(was, locked) is some(fit) {
    fit.fitted_by == member.name
      and locked.upload is some(upload)
      and windows.spans(upload.measurements(), fit.window, fit.from_s, fit.to_s)
      and windows.is_largest_u(upload.measurements(), fit.window, fit.line, fit.largest_u)
      and locked.quality is some(saved)
      and identical(saved, quality.assess(upload.measurements(), fit.window, fit.line))
  }

  // ## Adoptions

  // Only a fit of the current upload is adopted.
  claim if succeeds and locked.well.adoption is some(adoption) {
    was.well.adoption?.fit_id == some(adoption.fit_id)
      or (target.fit_id == some(adoption.fit_id)
        and locked.fit is some(fit)
        and locked.well.current_upload == some(fit.upload))
  }

  // A new upload withdraws the adoption.
  claim if succeeds and new_upload(was, locked) is not none { locked.well.adoption is none }

  // Otherwise only a lead adopts or withdraws a fit, and the well names the lead who adopted it.
  claim if succeeds and locked.well != was.well {
    if locked.well.adoption is not none {
      member.role is :lead and locked.well.adopted_by == some(member.name)
    } else {
      locked.well.adopted_by is none
        and (member.role is :lead or new_upload(was, locked) is not none)
    }
  }

  // A fit with a warning is adopted only with a reason. Only a change is held to this, since an
  // adoption from before there were warnings stands.
  claim if succeeds and locked.well != was.well and locked.well.adoption is some(adoption) {
    target.fit_id == some(adoption.fit_id)
      and locked.quality is some(found)
      and (found.warnings.value.is_empty() or adoption.reason is not none)
  }

  // An adoption that's replaced or withdrawn is never lost, since it becomes the previous one.
  // Otherwise the previous one stays, unless a lead brings it back.
  claim if succeeds
      and was.well.adoption is not none
      and locked.well.adoption != was.well.adoption {
    locked.well.previous == was.well.adoption
  } else if succeeds and locked.well.previous != was.well.previous {
    member.role is :lead
      and locked.well.adoption == was.well.previous
      and locked.well.previous == was.well.adoption
  }

  // A change that's refused leaves both adoptions, and the current upload, as they were.
  claim if fails { locked.well == was.well }

  edit_rows(edit locked, target, sender)
}

// Returns what `edit_rows` does, or fails with 404 if the sender's project has no such well.
// `edit_rows` is given the target and the sender again, and should use those, since they're the
// copies that the proof knows about.
pub fn change<T: Owned, E>(
  edit tx: Tx,
  sender: Sender,
  target: Target,
  edit_rows: pure fn(edit Locked, Target, Sender) -> T fails E | error.Error,
) -> T {
  owned = access.well_tables(sender.member)
  well_id = "{target.well_id}"
  (returned, _) = db_group.update_several(
    edit tx,
    Locked {},
    (locked, groups) => {
      groups.add(owned.key([well_id]), edit locked.well, well_table, _ => true)
      if target.upload is some(number) {
        groups.add(owned.key([well_id, "{number}"]), edit locked.upload, upload_table, _ => true)
      }

      if target.replaced is some(number) {
        groups.add(owned.key([well_id, "{number}"]), edit locked.replaced, upload_table, _ => true)
      }

      if target.fit_id is some(id) {
        groups.add(owned.key([well_id, "{id}"]), edit locked.fit, fit_table, _ => true)
        groups.add(owned.key([well_id, "{id}"]), edit locked.quality, quality_table, _ => true)
      }
    },
    locked => keep_rules(edit locked, target, sender, edit_rows),
  )

  returned
}
