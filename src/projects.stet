// Projects, and who belongs to them.
import json { Json }
import sql { Row }
import server/db { Page, Tx }
import server/http { Created, SignedIn }
import server/row
import server/row_ids { Id }
import server/verbs { Verbs }
import ./access { Member, Projects, Role }
import ./fields { Name, Paging }

pub fn add_routes(edit router: http.Router<Text>) {
  router.change("POST /projects", add_project)
  router.query("GET /projects", list_projects)
  router.query("GET /projects/:project/members", list_members)
}

data NewProject is Json { name: Name }
data Project is Json, Row { id: Id<Projects>, name: Text, created_at: Moment }

fn add_project(caller: SignedIn<Text>, edit tx: Tx, new: NewProject) -> Created<Project> {
  projects = access.new_project(edit tx, caller)
  Created(
    row.required(
      tx.execute_one<Project>(
        "insert into {projects} (name, created_by) values ({new.name}, {caller.id}) returning *"
      )
    )
  )
}

fn list_projects(caller: SignedIn<Text>, edit tx: Tx, paging: Paging) -> Page<Project> {
  tx.page<Project>(access.projects_of(caller), "name, id", paging.page())
}

data Colleague is Json { name: Text, role: Role }
Colleague is Row { name as "who" }

fn list_members(member: Member, edit tx: Tx, paging: Paging) -> Page<Colleague> {
  tx.page<Colleague>(access.memberships(member), "who", paging.page())
}
