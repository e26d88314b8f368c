// Fits that were saved before there was a quality get theirs at startup. SQL's logarithm rounds
// differently, so a migration couldn't give them just what a trial or a new fit gets.
import sql { Row }
import server/db
import ./access
import ./jacob { Line }
import ./quality { Quality }
import ./readings { Measurements }
import ./well_state { Upload }
import ./windows { Window }

data OldFit is Row { project: Text, well_id: Int, id: Int, upload: Int, window: Window, line: Line }
data OldUpload is Row { project: Text, well_id: Int, number: Int, upload: Upload }

// Each batch is saved by itself, so a start that's cut short leaves the rest for the next. Copies
// that start together work out the same rows, and the first to be saved are kept.
pub fn assess_all() {
  var wanted = db.PageRequest { limit: 500 }
  loop {
    batch = db.page<OldFit>(access.unassessed_fits<OldFit>(), "project, well_id, id", wanted)
    var found = List<Quality>()
    for of_upload in batch.items.chunks_by(fit => (fit.well_id, fit.upload)) {
      measured = measurements_for(of_upload[0])
      for fit in of_upload { found.push(quality.assess(measured, fit.window, fit.line)) }
    }

    db.transaction(tx => for i, fit in batch.items { tx.execute(insertion(fit, found[i])) })
    wanted.after = batch.next else return
  }
}

fn insertion(fit: OldFit, found: Quality) -> sql.Statement {
  """
    insert into {access.new_qualities()}
      (project, well_id, fit_id, log_cycles, scatter, bend, early_gap, warning_count, warnings)
    values ({fit.project}, {fit.well_id}, {fit.id}, {found.log_cycles}, {found.scatter},
      {found.bend}, {found.early_gap}, {found.warning_count}, {found.warnings})
    on conflict do nothing
    """
}

fn measurements_for(fit: OldFit) -> Measurements {
  found = db.one<OldUpload>("""
    select * from {access.all_uploads<OldUpload>()}
    where project = {fit.project} and well_id = {fit.well_id} and number = {fit.upload}
    """)
    else panic("a fit's upload exists")

  found.upload.measurements()
}
