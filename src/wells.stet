// A project's observation wells.
import error
import json { Json }
import sql { Row }
import server/db { Page, Tx }
import server/http { Created }
import server/row_ids { Id }
import server/verbs { Verbs }
import ./access { Member, Wells }
import ./fields { Name, Paging }

pub fn add_routes(edit router: http.Router<Text>) {
  router.change("POST /projects/:project/wells", add_well)
  router.query("GET /projects/:project/wells", list_wells)
  router.query("GET /projects/:project/wells/:well_id", find_well)
}

data NewWell is Json { name: Name, aquifer: Name }

pub data Well is Row {
  id: Id<Wells>,
  name: Text,
  aquifer: Text,
  current_upload: Int?,
  adopted_fit_id: Int?,
  adopted_by: Text?,
}

pub Well is Json { writes_null = true }

fn add_well(member: Member, edit tx: Tx, new: NewWell) -> Created<Well> {
  added = tx.execute_one<Well>(access.well_insertion<Well>(member, new.name, new.aquifer))
  Created(added else fail error.conflict("the project has a well of that name", code: "name_taken"))
}

fn list_wells(member: Member, edit tx: Tx, paging: Paging) -> Page<Well> {
  tx.page<Well>(access.wells(member), "name", paging.page())
}

pub fn find_well(member: Member, edit tx: Tx, well_id: Int) -> Well {
  error.found(tx.find<Well>(access.wells(member), well_id))
}
