// A lead adopts one fit for each well. Adopting another replaces it, and restoring brings back the
// last one that was replaced or withdrawn. Taking a `Lead` refuses an analyst before the body is
// read. Each change tests the role again, for well_state's proof.
import error
import json { Json }
import sql { Row }
import server/db { Tx }
import server/http { Reply }
import server/verbs { Verbs }
import ./access { Lead, Member }
import ./fields { Remark }
import ./quality { Warning }
import ./well_state { Locked, Target }
import ./wells { Well }

pub fn add_routes(edit router: http.Router<Text>) {
  router.change("PUT /projects/:project/wells/:well_id/adoption", adopt)
  router.change("DELETE /projects/:project/wells/:well_id/adoption", withdraw)
  router.change("POST /projects/:project/wells/:well_id/adoption/restore", restore)
}

data Choice is Json { fit_id: Int, reason: Remark? }

data ReasonNeeded is Json {
  error: Literal = "that fit has warnings, so adopting it needs a reason",
  code: Literal = "reason_needed",
  warnings: List<Warning>,
}

type Outcome = adopted(Well) | refused(ReasonNeeded)

Outcome is Reply {
  fn respond(take self) -> http.Response {
    match take self {
      :adopted(well) => http.json(200, json.encode(well))
      :refused(needed) => http.json(409, json.encode(needed))
    }
  }
}

fn adopt(lead: Lead, edit tx: Tx, well_id: Int, choice: Choice) -> Outcome {
  well_state.change(
    edit tx,
    lead.member,
    Target { well_id, fit_id: choice.fit_id },
    (locked, target, by) => adopt_target(edit locked, target, by, choice.reason),
  ) catch ReasonNeeded(needed) {
    return :refused(needed)
  }

  :adopted(wells.find_well(lead.member, edit tx, well_id))
}

fn adopt_target(edit locked: Locked, target: Target, by: Member, reason: Text?) {
  // Each adoption replaces the reason, even of the same fit.
  claim if succeeds {
    locked.well.adopted_fit_id == target.fit_id and locked.well.adoption_reason == reason
  }

  // With the fit and the reason that the well already has, it leaves the previous adoption alone.
  claim if succeeds and (old locked).well.present() == (target.fit_id, reason) {
    locked.well.previous() == (old locked).well.previous()
  }

  // A reason is asked for just when a fit with a warning could otherwise be adopted, even if it's
  // the one that's adopted now.
  claim if by.role is :lead
      and (old locked).fit is some(fit)
      and (old locked).well.current_upload == some(fit.upload) {
    (old locked).quality is some(found)
      and succeeds == (found.warnings.value.is_empty() or reason is not none)
  }

  by.must_lead()
  fit = locked.fit else fail error.not_found("the well has no such fit")
  if locked.well.current_upload != fit.upload {
    fail error.conflict("that fit's upload has been corrected", code: "outdated_upload")
  }

  warnings = (locked.quality else panic("every fit has a quality")).warnings.value
  if not warnings.is_empty() and reason is none { fail ReasonNeeded { warnings } }

  locked.well.adopt(target.fit_id else panic("the target names the fit"), by.name, reason)
}

fn withdraw(lead: Lead, edit tx: Tx, well_id: Int) {
  well_state.change(edit tx, lead.member, Target { well_id }, (locked, _, by) => {
    by.must_lead()
    locked.well.withdraw_adoption()
  })
}

data Previous is Row { id: Int, previous_fit_id: Int? }

fn restore(lead: Lead, edit tx: Tx, well_id: Int) -> Outcome {
  // The transaction is serializable, so it runs again if another changes the previous adoption.
  fit_id = error.found(tx.find<Previous>(access.wells(lead.member), well_id)).previous_fit_id
    else fail error.conflict("the well has no previous adoption", code: "no_previous_adoption")

  well_state.change(edit tx, lead.member, Target { well_id, fit_id }, (locked, target, by) => {
    restore_target(edit locked, target, by)
  }) catch ReasonNeeded(needed) {
    return :refused(needed)
  }

  :adopted(wells.find_well(lead.member, edit tx, well_id))
}

// This is an adoption like any other, so it's refused if the fit's upload has been corrected, or if
// the fit was adopted with no reason before it had a warning.
fn restore_target(edit locked: Locked, target: Target, by: Member) {
  // Only a lead restores. The previous adoption comes back as it was, and changes places with the
  // present one, if there is one.
  claim if succeeds {
    by.role is :lead
      and locked.well.present() == (old locked).well.previous()
      and locked.well.previous() == (old locked).well.present()
      and locked.well.adopted_by == some(by.name)
  }

  // A lead is refused just if the upload has been corrected, or a warning would have no reason.
  claim if by.role is :lead
      and (old locked).fit is some(fit)
      and (old locked).quality is some(found) {
    succeeds
      == ((old locked).well.current_upload == some(fit.upload)
        and (found.warnings.value.is_empty() or (old locked).well.previous_reason is not none))
  }

  before = locked.well
  if target.fit_id != before.previous_fit_id { panic("the target names the previous fit") }

  adopt_target(edit locked, target, by, before.previous_reason)
  locked.well.previous_fit_id = before.adopted_fit_id
  locked.well.previous_reason = before.adoption_reason
}
