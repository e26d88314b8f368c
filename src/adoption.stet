// A lead adopts one fit for each well. Adopting another replaces it, and restoring brings back the
// last one that was replaced or withdrawn. Taking a `Lead` refuses an analyst before the body is
// read. Each change tests the role again, for well_state's proof.
import error
import json { Json }
import server/db { Tx }
import server/http
import server/verbs { Verbs }
import ./access { Lead, Member }
import ./fields { Remark }
import ./outcome { Outcome }
import ./quality { Warning }
import ./well_state { Adoption, Locked, Sender, Target }
import ./wells { Well }

pub fn add_routes(edit router: http.Router<Text>) {
  router.change("PUT /projects/:project/wells/:well_id/adoption", adopt)
  router.change("DELETE /projects/:project/wells/:well_id/adoption", withdraw)
  router.change("POST /projects/:project/wells/:well_id/adoption/restore", restore)
}

data ReasonNeeded is Json {
  error: Literal = "that fit has warnings, so adopting it needs a reason",
  code: Literal = "reason_needed",
  warnings: List<Warning>,
}

// Makes a change that adopts the target's fit, and replies with the well or asks for a reason.
fn change_adoption(
  lead: Lead,
  edit tx: Tx,
  target: Target,
  edit_rows: pure fn(edit Locked, Target, Sender) fails ReasonNeeded | error.Error,
) -> Outcome<Well, ReasonNeeded> {
  sender = Sender { member: lead.member }
  well_state.change(edit tx, sender, target, edit_rows) catch ReasonNeeded(needed) {
    return :conflict(needed)
  }

  :ok(wells.find_well(lead.member, edit tx, target.well_id))
}

// Fails unless this member may adopt the locked fit with this reason.
fn check_adoptable(locked: Locked, by: Member, reason: Text?) {
  by.must_lead()
  fit = locked.fit else fail error.not_found("the well has no such fit")
  if locked.well.current_upload != fit.upload {
    fail error.conflict("that fit's upload has been corrected", code: "outdated_upload")
  }

  warnings = (locked.quality else panic("every fit has a quality")).warnings.value
  if not warnings.is_empty() and reason is none { fail ReasonNeeded { warnings } }
}

// ## Adopting and withdrawing

data Choice is Json { fit_id: Int, reason: Remark? }

fn adopt(lead: Lead, edit tx: Tx, well_id: Int, choice: Choice) -> Outcome<Well, ReasonNeeded> {
  chosen = Target { well_id, fit_id: choice.fit_id }
  change_adoption(lead, edit tx, chosen, (locked, target, by) => {
    adopt_target(edit locked, target, by, choice.reason)
  })
}

fn adopt_target(edit locked: Locked, target: Target, by: Sender, reason: Text?) {
  spec was = old locked

  // Each adoption replaces the reason, even of the same fit.
  claim if succeeds {
    target.fit_id is some(fit_id) and locked.well.adoption == some(Adoption { fit_id, reason })
  }

  // With the fit and the reason that the well already has, it leaves the previous adoption alone.
  claim if succeeds and locked.well.adoption == was.well.adoption {
    locked.well.previous == was.well.previous
  }

  // A reason is asked for just when a fit with a warning could otherwise be adopted, even if it's
  // the one that's adopted now.
  claim if by.member.role is :lead
      and was.fit is some(fit)
      and was.well.current_upload == some(fit.upload) {
    was.quality is some(found)
      and succeeds == (found.warnings.value.is_empty() or reason is not none)
  }

  check_adoptable(locked, by.member, reason)
  fit_id = target.fit_id else panic("the target names the fit")
  locked.well.adopt(Adoption { fit_id, reason }, by.member.name)
}

fn withdraw(lead: Lead, edit tx: Tx, well_id: Int) {
  sender = Sender { member: lead.member }
  well_state.change(edit tx, sender, Target { well_id }, (locked, _, by) => {
    by.member.must_lead()
    locked.well.withdraw_adoption()
  })
}

// ## Restoring

fn restore(lead: Lead, edit tx: Tx, well_id: Int) -> Outcome<Well, ReasonNeeded> {
  previous = well_state.find_standing(lead.member, edit tx, well_id).previous
    else fail error.conflict("the well has no previous adoption", code: "no_previous_adoption")

  change_adoption(lead, edit tx, Target { well_id, fit_id: previous.fit_id }, restore_target)
}

fn restore_target(edit locked: Locked, target: Target, by: Sender) {
  spec was = old locked

  // Only a lead restores. The previous adoption comes back as it was, and changes places with the
  // present one, if there is one.
  claim if succeeds {
    by.member.role is :lead
      and locked.well.adoption == was.well.previous
      and locked.well.previous == was.well.adoption
      and locked.well.adopted_by == some(by.member.name)
  }

  // A lead is refused just if the upload has been corrected, or if the fit has a warning and was
  // adopted with no reason, before there were warnings.
  claim if by.member.role is :lead and was.fit is some(fit) and was.quality is some(found) {
    succeeds
      == (was.well.current_upload == some(fit.upload)
        and (found.warnings.value.is_empty() or was.well.previous?.reason is not none))
  }

  previous = locked.well.previous else panic("the well has a previous adoption")
  if target.fit_id != previous.fit_id { panic("the target names the previous fit") }

  check_adoptable(locked, by.member, previous.reason)
  locked.well.restore_previous(by.member.name)
}
