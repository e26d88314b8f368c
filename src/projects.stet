// Projects, and who belongs to them.
import error
import json { Json }
import sql { Row }
import server/db { Page, Tx }
import server/http { Created, SignedIn }
import server/row
import server/row_ids { Id }
import server/verbs { Verbs }
import ./access { Lead, Member, Projects, Role }
import ./fields { Name, Paging }

pub fn add_routes(edit router: http.Router<Text>) {
  router.change("POST /projects", add_project)
  router.query("GET /projects", list_projects)
  router.query("GET /projects/:project/members", list_members)
  router.change("PUT /projects/:project/members/:name", set_member)
  router.change("DELETE /projects/:project/members/:name", remove_member)
}

data NewProject is Json { name: Name }
data Project is Json, Row { id: Id<Projects>, name: Text, created_at: Moment }

fn add_project(caller: SignedIn<Text>, edit tx: Tx, new: NewProject) -> Created<Project> {
  projects = access.new_project(edit tx, caller)
  Created(
    row.required(
      tx.execute_one<Project>(
        "insert into {projects} (name, created_by) values ({new.name}, {caller.id}) returning *"
      )
    )
  )
}

fn list_projects(caller: SignedIn<Text>, edit tx: Tx, paging: Paging) -> Page<Project> {
  tx.page<Project>(access.projects_of(caller), "name, id", paging.page())
}

data Colleague is Json { name: Text, role: Role }
Colleague is Row { name as "who" }

fn list_members(member: Member, edit tx: Tx, paging: Paging) -> Page<Colleague> {
  tx.page<Colleague>(access.memberships(member), "who", paging.page())
}

data NewRole is Json { role: Role }

// Adds a colleague, or changes their role. The name has to be taken already, or whoever signed up
// with it later would be let in.
fn set_member(lead: Lead, edit tx: Tx, name: Str, new: NewRole) {
  who = name.lower_ascii()
  if not access.has_account(edit tx, who) { fail error.not_found("nobody has that name") }
  tx.execute("""
    insert into {access.editable_memberships(lead)} (who, role) values ({who}, {new.role})
    on conflict (tenant, who) do update set role = excluded.role
    """)
}

fn remove_member(member: Member, edit tx: Tx, name: Str) {
  tx.must_change(access.removal_of(name.lower_ascii(), member))
}
