// Who is calling, and which rows they may reach. A statement takes each table from one of these
// functions, and the library adds the owner's condition, so a handler can't forget it.

import error
import json { Json }
import sql { Row }
import server/db { Tx }
import server/db_group
import server/http { SignedIn }
import server/owned
import server/row_ids
import server/tables { Admits, OfTenant }
import server/verbs

// ## Accounts
// An analyst's name is their id.

pub type Accounts {}

Accounts is tables.OfMember {
  name = "account"
  member_column = "name"
}

data Credentials is Row { password_hash: Text }

pub fn password_hash(name: Str) -> Text? {
  found = try Accounts.whole().any_owner_lookup<Credentials>("name", name)
  found.password_hash
}

data AnyAccount is Row {}

pub fn has_account(edit tx: Tx, name: Str) -> Bool {
  Accounts.whole().any_owner_lookup_in<AnyAccount>(edit tx, "name", name) is not none
}

pub fn new_accounts() -> sql.WriteOnly<Accounts, sql.ToAdd> { Accounts.whole().any_owner_insert() }

pub fn own_account(caller: SignedIn<Text>) -> sql.Writable<Accounts> {
  Accounts.writable(caller.owner())
}

// ## Projects
// Everything that a team shares belongs to one project.

pub type Role = analyst | lead
pub Role is Json
pub Role is Row

data Membership is Row { role: Role }
type Memberships = tables.Seats<Membership>

// A caller who belongs to the project in the path. Anyone else gets 404.
pub check Member { project: owned.Tenant, pub readonly name: Text, pub readonly role: Role }

data InProject { project: Text }

pub Member is verbs.Caller<Text> {
  checks = ["member"]

  fn admit(take by: SignedIn<Text>, given: InProject, edit tx: Tx) -> Member {
    (project, membership) = Memberships.admit_in(edit tx, by.owner(), given.project)
    Member { project, name: by.id, role: membership.role }
  }
}

pub fn Member.must_lead(self) {
  claim succeeds == (@role is :lead)

  if @role is not :lead { fail error.forbidden("only a lead may do that") }
}

// A member whose role is lead. The other members get 403.
pub check Lead { pub readonly member: Member }

pub Lead is verbs.Caller<Text> {
  checks = ["member", "lead"]

  fn admit(take by: SignedIn<Text>, given: InProject, edit tx: Tx) -> Lead {
    // Without the lock, each statement would check the role again, so a lead couldn't step down.
    (project, membership) = Memberships.admit_in(edit tx, by.owner(), given.project, lock: true)
    member = Member { project, name: by.id, role: membership.role }
    member.must_lead()
    Lead { member }
  }
}

pub type Projects {}

Projects is tables.OfTenant {
  name = "project"
  tenant_column = "id"
}

// This allows an `Id<Projects>`, which a change needs in order to reply with the row's text.
pub Projects is row_ids.Table {
  fn column() -> row_ids.Column { Projects.whole().ids_in("id") }
}

// Makes the caller the lead of a new project, and returns the table to add its row to.
pub fn new_project(edit tx: Tx, caller: SignedIn<Text>) -> sql.Writable<Projects> {
  Projects.writable(owned.create_tenant(edit tx, caller.owner(), Role.lead.name))
}

pub fn projects_of(caller: SignedIn<Text>) -> sql.Rows<Projects> {
  Projects.readable_in(Memberships.tenants_of(caller.owner()))
}

pub fn memberships(member: Member) -> sql.Rows<Memberships> { Memberships.readable(member.project) }

// Returns the changed row, or no row if they aren't a member. It adds nobody, since only
// `new_project` and `accept_invitation` may.
pub fn role_change<R: Row>(lead: Lead, name: Str, role: Role) -> sql.Statement<sql.Returning<R>> {
  """
    update {Memberships.writable(lead.member.project)} set role = {role} where who = {name}
    returning *
    """
}

// A lead may remove anyone, and anyone may leave.
pub fn removal_of(name: Str, member: Member) -> sql.Statement {
  if member.role is not :lead and name != member.name {
    fail error.forbidden("only a lead may remove someone else")
  }

  "delete from {Memberships.writable(member.project)} where who = {name}"
}

// ## Invitations
// An invitation shows its invitee the project's id and name, and nothing else of it.

pub type Invitations {}

Invitations is tables.OfTenant {
  name = "invitation"
  tenant_column = "project"
}

pub fn invitations(member: Member) -> sql.Rows<Invitations> { Invitations.readable(member.project) }

pub fn editable_invitations(member: Member) -> sql.Writable<Invitations> {
  member.must_lead()
  Invitations.writable(member.project)
}

data Offer is Row { project: Text, role: Role, invited_by: Text }

fn offers_to(caller: SignedIn<Text>) -> sql.Rows<Offer> {
  Invitations.whole().any_owner_read<Offer>("invitee = {caller.id}")
}

data ProjectName is Row { id: Text, name: Text }
pub data Received is Json, Row { project: Text, project_name: Text, role: Role, invited_by: Text }

pub fn invitations_to(caller: SignedIn<Text>) -> sql.Rows<Received> {
  offers = offers_to(caller)
  names = Projects.whole().any_owner_read<ProjectName>("id in (select project from {offers})")
  """
    select offer.*, inviting.name as project_name
    from {offers} offer join {names} inviting on inviting.id = offer.project
    """
}

pub fn accept_invitation(caller: SignedIn<Text>, edit tx: Tx, project: Str) {
  (joined, role) = use_up_invitation(caller, edit tx, project)
  tx.execute("insert into {Memberships.writable(joined)} (who, role) values ({caller.id}, {role})")
}

pub fn decline_invitation(caller: SignedIn<Text>, edit tx: Tx, project: Str) {
  _ = use_up_invitation(caller, edit tx, project)
}

// Fails with 404 if the caller has none. The result reaches all of the project, so it stays here.
fn use_up_invitation(caller: SignedIn<Text>, edit tx: Tx, id: Str) -> (owned.Tenant, Role) {
  offer = error.found(tx.one<Offer>("select * from {offers_to(caller)} where project = {id}"))
  project = owned.owner_by_row_in(edit tx, Projects.whole(), "id", offer.project)
    else panic("an invitation's project exists")

  tx.must_change("delete from {Invitations.writable(project)} where invitee = {caller.id}")
  (project, offer.role)
}

// ## Wells

pub type Wells {}

Wells is tables.OfTenant {
  name = "well"
  tenant_column = "project"
}

pub Wells is row_ids.Table {
  Key = Int
  fn column() -> row_ids.Column { Wells.whole().ids_in("id") }
}

pub fn wells(member: Member) -> sql.Rows<Wells> { Wells.readable(member.project) }

// Returns the new row, or no row if the name is taken.
pub fn well_insertion<R: Row>(
  member: Member,
  name: Str,
  aquifer: Str,
) -> sql.Statement<sql.Returning<R>> {
  """
    insert into {Wells.writable(member.project)} (name, aquifer) values ({name}, {aquifer})
    on conflict (project, name) do nothing returning *
    """
}

// Keeps whichever value is none. Returns the changed row, or no row if there's no such well.
pub fn well_update<R: Row>(
  lead: Lead,
  id: Int,
  name: Str?,
  aquifer: Str?,
) -> sql.Statement<sql.Returning<R>> {
  """
    update {Wells.writable(lead.member.project)}
    set name = coalesce({name}, name), aquifer = coalesce({aquifer}, aquifer)
    where id = {id} returning *
    """
}

pub type Uploads {}

Uploads is tables.OfTenant {
  name = "upload"
  tenant_column = "project"
}

pub fn uploads(member: Member) -> sql.Rows<Uploads> { Uploads.readable(member.project) }

pub type Fits {}

Fits is tables.OfTenant {
  name = "fit"
  tenant_column = "project"
}

pub Fits is row_ids.Table {
  Key = Int
  fn column() -> row_ids.Column { Fits.whole().ids_in("id") }
}

pub fn fits(member: Member) -> sql.Rows<Fits> { Fits.readable(member.project) }

pub type Qualities {}

Qualities is tables.OfTenant {
  name = "fit_quality"
  tenant_column = "project"
}

pub fn qualities(member: Member) -> sql.Rows<Qualities> { Qualities.readable(member.project) }

// The only way to change a well's uploads, fits and adoption. package.stet keeps it for
// well_state.stet.
pub fn well_tables(member: Member) -> db_group.OwnedTables {
  db_group.owned_tables(Wells.writable(member.project))
    .with_table(Uploads.writable(member.project))
    .with_table(Fits.writable(member.project))
    .with_table(Qualities.writable(member.project))
}

// ## Fits that have no quality yet
// These reach every project, so package.stet keeps them for old_fits.stet, which runs at startup.

data QualityKey is Row { project: Text, well_id: Int, fit_id: Int }

pub fn unassessed_fits<R: Row + record of Row>() -> sql.Rows<R> {
  assessed = Qualities.whole().any_owner_read<QualityKey>("true")
  Fits.whole().any_owner_read<R>("""
    not exists (
      select 1 from {assessed} q
      where q.project = fit.project and q.well_id = fit.well_id and q.fit_id = fit.id)
    """)
}

pub fn all_uploads<R: Row + record of Row>() -> sql.Rows<R> {
  Uploads.whole().any_owner_read<R>("true")
}

pub fn new_qualities() -> sql.WriteOnly<Qualities, sql.ToAdd> {
  Qualities.whole().any_owner_insert()
}

// ## Comments

pub type Comments {}

Comments is tables.OfTenant {
  name = "comment"
  tenant_column = "project"
}

pub Comments is row_ids.Table {
  Key = Int
  fn column() -> row_ids.Column { Comments.whole().ids_in("id") }
}

pub fn comments(member: Member) -> sql.Writable<Comments> { Comments.writable(member.project) }

// ## Searches

pub type SavedSearches {}

SavedSearches is tables.OfMember {
  name = "saved_search"
  member_column = "analyst"
}

pub SavedSearches is row_ids.Table {
  Key = Int
  fn column() -> row_ids.Column { SavedSearches.whole().ids_in("id") }
}

pub fn saved_searches(caller: SignedIn<Text>) -> sql.Writable<SavedSearches> {
  SavedSearches.writable(caller.owner())
}

// This and the next two span every project that the caller belongs to.
pub fn wells_of(caller: SignedIn<Text>) -> sql.Rows<Wells> {
  Wells.readable_in(Memberships.tenants_of(caller.owner()))
}

pub fn fits_of(caller: SignedIn<Text>) -> sql.Rows<Fits> {
  Fits.readable_in(Memberships.tenants_of(caller.owner()))
}

pub fn qualities_of(caller: SignedIn<Text>) -> sql.Rows<Qualities> {
  Qualities.readable_in(Memberships.tenants_of(caller.owner()))
}
