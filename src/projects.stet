// Projects, and who belongs to them. A lead invites a colleague, who joins by accepting.
import error
import json { Json }
import sql { Row }
import server/db { Page, Tx }
import server/http { Created, Request, Response, SignedIn }
import server/row
import server/row_ids { Id }
import server/verbs { Verbs }
import ./access { Lead, Member, Projects, Received, Role }
import ./fields { Name, Paging }

pub fn add_routes(edit router: http.Router<Text>) {
  router.change("POST /projects", add_project)
  router.query("GET /projects", list_projects)
  router.query("GET /projects/:project/members", list_members)
  router.change("PUT /projects/:project/members/:name", set_member)
  router.change("DELETE /projects/:project/members/:name", remove_member)
  router.query("GET /projects/:project/invitations", list_invitees)
  router.query("GET /invitations", list_invitations)
  router.change("PUT /invitations/:project", access.accept_invitation)
  router.change("DELETE /invitations/:project", access.decline_invitation)
}

data NewProject is Json { name: Name }
data Project is Json, Row { id: Id<Projects>, name: Text, created_at: Moment }

fn add_project(caller: SignedIn<Text>, edit tx: Tx, new: NewProject) -> Created<Project> {
  projects = access.new_project(edit tx, caller)
  Created(
    row.required(
      tx.execute_one<Project>(
        "insert into {projects} (name, created_by) values ({new.name}, {caller.id}) returning *"
      )
    )
  )
}

fn list_projects(
  caller: SignedIn<Text>,
  edit tx: Tx,
  request: Request,
  paging: Paging,
) -> Page<Project> {
  tx.page<Project>(access.projects_of(caller), "name, id", fields.page(request, paging))
}

data Colleague is Json { name: Text, role: Role }
Colleague is Row { name as "who" }

fn list_members(member: Member, edit tx: Tx, request: Request, paging: Paging) -> Page<Colleague> {
  tx.page<Colleague>(access.memberships(member), "who", fields.page(request, paging))
}

data NewRole is Json { role: Role }

// Changes a member's role, or invites anyone else. The name has to be taken already, or whoever
// signed up with it later could accept.
fn set_member(lead: Lead, edit tx: Tx, name: Str, new: NewRole) -> Response {
  who = name.lower_ascii()
  if not access.has_account(edit tx, who) { fail error.not_found("nobody has that name") }
  if tx.execute_one<Colleague>(access.role_change<Colleague>(lead, who, new.role)) is not none {
    if new.role is not :lead { end_invitations_from(who, lead.member, edit tx) }
    return http.empty(204)
  }

  tx.execute("""
    insert into {access.editable_invitations(lead.member)} (invitee, role, invited_by)
    values ({who}, {new.role}, {lead.member.name})
    on conflict (project, invitee) do update set role = excluded.role, invited_by = excluded.invited_by
    """)
  http.empty(202)
}

// Withdraws an invitation, or removes a member. Nobody is both invited and a member.
fn remove_member(member: Member, edit tx: Tx, name: Str) {
  who = name.lower_ascii()
  if member.role is :lead {
    withdrawn = tx.execute_one<Invitee>(
      "delete from {access.editable_invitations(member)} where invitee = {who} returning *"
    )
    if withdrawn is not none { return }

    // This comes first, since a lead who has left can't reach the project's rows.
    end_invitations_from(who, member, edit tx)
  }

  tx.must_change(access.removal_of(who, member))
}

fn end_invitations_from(sender: Str, member: Member, edit tx: Tx) {
  tx.execute("delete from {access.editable_invitations(member)} where invited_by = {sender}")
}

data Invitee is Json { name: Text, role: Role, invited_by: Text }
Invitee is Row { name as "invitee" }

fn list_invitees(member: Member, edit tx: Tx, request: Request, paging: Paging) -> Page<Invitee> {
  tx.page<Invitee>(access.invitations(member), "invitee", fields.page(request, paging))
}

fn list_invitations(
  caller: SignedIn<Text>,
  edit tx: Tx,
  request: Request,
  paging: Paging,
) -> Page<Received> {
  tx.page<Received>(
    access.invitations_to(caller),
    "project_name, project",
    fields.page(request, paging),
  )
}
