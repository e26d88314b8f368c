// A project's observation wells.
import error
import json { Json }
import sql { Row }
import server/db { Page, Tx }
import server/http { Created, Request }
import server/row_ids { Id }
import server/verbs { Verbs }
import ./access { Lead, Member, Wells }
import ./fields { Name, Paging }

pub fn add_routes(edit router: http.Router<Text>) {
  router.change("POST /projects/:project/wells", add_well)
  router.query("GET /projects/:project/wells", list_wells)
  router.query("GET /projects/:project/wells/:well_id", find_well)
  router.change("PATCH /projects/:project/wells/:well_id", edit_well)
}

data NewWell is Json { name: Name, aquifer: Name }

pub data Well is Row {
  id: Id<Wells>,
  name: Text,
  aquifer: Text,
  current_upload: Int?,
  adopted_fit_id: Int?,
  adopted_by: Text?,
  adoption_reason: Text?,
}

pub Well is Json { writes_null = true }

fn add_well(member: Member, edit tx: Tx, new: NewWell) -> Created<Well> {
  added = tx.execute_one<Well>(access.well_insertion<Well>(member, new.name, new.aquifer))
  Created(added else fail name_taken())
}

fn name_taken() -> error.Error {
  error.conflict("the project has a well of that name", code: "name_taken")
}

data Changes { name: Name?, aquifer: Name? }
Changes is Json { null_is_none = false }

// Fits take their well's name and aquifer from this row as they're read, so they all follow.
fn edit_well(lead: Lead, edit tx: Tx, well_id: Int, changes: Changes) -> Well {
  error.check(changes.name is not none or changes.aquifer is not none, "give a name or an aquifer")
  edited = tx.execute_one<Well>(
    access.well_update<Well>(lead, well_id, changes.name, changes.aquifer)
  ) catch error.Error { cause: :duplicate(_), .. } {
    fail name_taken()
  }

  error.found(edited)
}

fn list_wells(member: Member, edit tx: Tx, request: Request, paging: Paging) -> Page<Well> {
  tx.page<Well>(access.wells(member), "name", fields.page(request, paging))
}

pub fn find_well(member: Member, edit tx: Tx, well_id: Int) -> Well {
  error.found(tx.find<Well>(access.wells(member), well_id))
}
