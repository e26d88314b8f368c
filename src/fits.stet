// Analysts' fits. A window is tried against the well's current upload, and saved if it holds.
import error
import format { Flat }
import json { Json }
import sql { Row }
import server/db { Page, Tx }
import server/db_group
import server/http { Request }
import server/row_ids { Id }
import server/verbs { Verbs }
import ./access { Fits, Member, Qualities, Uploads, Wells }
import ./fields { Paging }
import ./fitting { Rejection }
import ./outcome { Outcome }
import ./quality { Quality }
import ./well_state { Locked, Sender, Target }
import ./windows { Window }
import ./wells

pub fn add_routes(edit router: http.Router<Text>) {
  router.query("GET /projects/:project/wells/:well_id/fits", list_fits)
  router.query("GET /projects/:project/fits/:fit_id", find_fit)
  router.with(http.Options { cpu: 2s }, group => {
    group.change("POST /projects/:project/wells/:well_id/fits", add_fit)
  })
}

// ## Reading fits

pub data FitView is Json, Row {
  id: Id<Fits>,
  project: Text,
  well_id: Int,
  well: Text,
  aquifer: Text,
  fit: Flat<well_state.Fit>,
  quality: Quality,
  fitted_at: Moment,
  is_current: Bool,  // It's false once the well's upload has been corrected.
  is_adopted: Bool,
}

pub fn views(
  fits: sql.Rows<Fits>,
  their_qualities: sql.Rows<Qualities>,
  their_wells: sql.Rows<Wells>,
) -> sql.Rows<FitView> {
  """
    select fit.*, well.name as well, well.aquifer,
      q.log_cycles, q.scatter, q.bend, q.early_gap, q.warning_count, q.warnings,
      fit.upload is not distinct from well.current_upload as is_current,
      fit.id is not distinct from well.adopted_fit_id as is_adopted
    from {fits} fit
    join {their_qualities} q
      on q.project = fit.project and q.well_id = fit.well_id and q.fit_id = fit.id
    join {their_wells} well on well.project = fit.project and well.id = fit.well_id
    """
}

fn views_for(member: Member) -> sql.Rows<FitView> {
  views(access.fits(member), access.qualities(member), access.wells(member))
}

fn list_fits(
  member: Member,
  edit tx: Tx,
  request: Request,
  well_id: Int,
  paging: Paging,
) -> Page<FitView> {
  wanted = fields.page(request, paging)
  well = wells.find_well(member, edit tx, well_id)
  tx.page<FitView>(views_for(member).where("well_id = {well.id}"), "id desc", wanted)
}

pub fn find_fit(member: Member, edit tx: Tx, fit_id: Int) -> FitView {
  error.found(tx.find<FitView>(views_for(member), fit_id))
}

// ## Making a fit

// A correction may renumber the readings, so the analyst says which upload they were looking at.
data NewFit is Json { upload: Int, first_reading: Int, last_reading: Int }

fn add_fit(member: Member, edit tx: Tx, well_id: Int, new: NewFit) -> Outcome<FitView, Rejection> {
  fit_id = db_group.next_id(edit tx, "fit (id)")
  window = Window { first_reading: new.first_reading, last_reading: new.last_reading }
  well_state.change(
    edit tx,
    Sender { member },
    Target { well_id, upload: new.upload, fit_id },
    (locked, target, by) => {
      if locked.fit is not none { panic("a new id has no fit yet") }
      save_window(edit locked, target, window, by.member.name)
    },
  ) catch Rejection(rejection) {
    return :rejected(rejection)
  }

  :created(find_fit(member, edit tx, fit_id))
}

fn save_window(edit locked: Locked, target: Target, window: Window, analyst: Str) {
  require target.upload is not none

  claim never panics

  // A window of the current upload is saved just if it passes the check on u, whatever its quality.
  claim if (old locked).upload is some(current)
      and target.upload == (old locked).well.current_upload {
    (succeeds and locked.fit is not none) == windows.is_accepted(current.measurements(), window)
  }

  number = target.upload else panic("a new fit's target names its upload")
  upload = locked.upload else fail error.not_found("the well has no such upload")
  if locked.well.current_upload != number {
    fail error.conflict("that upload has been corrected", code: "outdated_upload")
  }

  measured = upload.measurements()
  fitted = fitting.fit_window(measured, window)
  locked.quality = fitted.quality
  locked.fit = well_state.Fit {
    upload: number,
    window,
    from_s: measured.series.readings[window.first_reading - 1].elapsed_s,
    to_s: measured.series.readings[window.last_reading - 1].elapsed_s,
    line: fitted.line,
    largest_u: fitted.largest_u,
    fitted_by: analyst,
  }
}
