// A lead adopts one fit for each well. Adopting another replaces it. Taking a `Lead` refuses an
// analyst before the body is read. Each change tests the role again, for well_state's proof.
import error
import json { Json }
import server/db { Tx }
import server/http
import server/verbs { Verbs }
import ./access { Lead }
import ./well_state { Target }
import ./wells { Well }

pub fn add_routes(edit router: http.Router<Text>) {
  router.change("PUT /projects/:project/wells/:well_id/adoption", adopt)
  router.change("DELETE /projects/:project/wells/:well_id/adoption", withdraw)
}

data Choice is Json { fit_id: Int }

fn adopt(lead: Lead, edit tx: Tx, well_id: Int, choice: Choice) -> Well {
  well_state.change(
    edit tx,
    lead.member,
    Target { well_id, fit_id: choice.fit_id },
    (locked, target, by) => {
      by.must_lead()
      fit = locked.fit else fail error.not_found("the well has no such fit")
      if locked.well.current_upload != fit.upload {
        fail error.conflict("that fit's upload has been corrected", code: "outdated_upload")
      }

      locked.well.adopted_fit_id = (target.fit_id else panic("the target names the fit"))
      locked.well.adopted_by = by.name
    },
  )

  wells.find_well(lead.member, edit tx, well_id)
}

fn withdraw(lead: Lead, edit tx: Tx, well_id: Int) {
  well_state.change(edit tx, lead.member, Target { well_id }, (locked, _, by) => {
    by.must_lead()
    locked.well.withdraw_adoption()
  })
}
