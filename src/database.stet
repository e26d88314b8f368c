// The tables. Every statement in the program is checked against them.
import server/db
import server/db_group
import server/db_rules
import server/idempotency_sql
import server/owned
import server/session_sql

pub type Migrations {}

// At startup the server runs any of these that it hasn't run before. To change a table, add a step
// at the end, and never edit one that has run.
pub Migrations is db.Schema {
  steps = [
    // Another app has another id, so neither starts on the other's database.
    db.app_id("ab854440180ed4f2"),
    session_sql.create_table,
    db.step(
      "create_account",
      "create table account (name text primary key, password_hash text not null)",
    ),
    idempotency_sql.create_table,
    owned.create_memberships_table,
    db.step(
      "create_project",
      """
        create table project (
          id text primary key,
          name text not null,
          created_by text not null,
          created_at timestamptz not null default now());
        create index project_by_creator on project (created_by)
        """,
    ),
    db_rules.on_insert(
      "project_quota",
      "project",
      "(select count(*) from project p where p.created_by = new.created_by) <= 1000",
      message: "an analyst can start up to 1,000 projects",
    ),
    db_rules.always(
      "project_has_lead",
      "project",
      "exists (select 1 from st_seat where tenant = project.id and role = 'lead')",
      message: "a project needs a lead",
    ),
    db.step(
      "create_well",
      """
        create table well (
          id bigserial primary key,
          project text not null references project,
          name text not null,
          aquifer text not null,
          unique (project, id),
          unique (project, name))
        """,
    ),
    db_rules.on_insert(
      "well_quota",
      "well",
      "(select count(*) from well w where w.project = new.project) <= 10000",
      message: "a project can have up to 10,000 wells",
    ),
    db_group.create_table,
    db.step(
      "create_upload",
      """
        create table upload (
          project text not null,
          well_id bigint not null,
          number bigint not null,
          pumping_rate_m3_s float8 not null,
          distance_m float8 not null,
          series text not null,
          reading_count bigint not null,
          uploaded_by text not null,
          uploaded_at timestamptz not null default now(),
          primary key (project, well_id, number),
          foreign key (project, well_id) references well (project, id));
        alter table well
          add column current_upload bigint,
          add foreign key (project, id, current_upload) references upload
            deferrable initially deferred
        """,
    ),
    db_rules.on_insert(
      "upload_quota",
      "upload",
      "new.number <= 100",
      message: "a well can have up to 100 uploads",
    ),
    db.step(
      "create_fit",
      """
        create table fit (
          id bigserial primary key,
          project text not null,
          well_id bigint not null,
          upload bigint not null,
          first_reading bigint not null,
          last_reading bigint not null,
          from_s float8 not null,
          to_s float8 not null,
          slope_m float8 not null,
          t0_s float8 not null,
          transmissivity_m2_s float8 not null,
          storativity float8 not null,
          largest_u float8 not null,
          fitted_by text not null,
          fitted_at timestamptz not null default now(),
          unique (project, id),
          unique (project, well_id, id, upload),
          foreign key (project, well_id, upload) references upload);
        create index fit_by_transmissivity on fit (project, transmissivity_m2_s, id)
        """,
    ),
    db_rules.on_insert(
      "fit_quota",
      "fit",
      "(select count(*) from fit f where f.project = new.project and f.well_id = new.well_id) <= 10000",
      message: "a well can have up to 10,000 fits",
    ),
    // One column holds at most one fit, and the key ties it to this well's current upload.
    db.step(
      "add_well_adoption",
      """
        alter table well
          add column adopted_fit_id bigint,
          add column adopted_by text,
          add constraint adopted_fit_is_current
            foreign key (project, id, adopted_fit_id, current_upload)
            references fit (project, well_id, id, upload),
          add constraint adoption_needs_upload
            check (adopted_fit_id is null or current_upload is not null)
        """,
    ),
    db.step(
      "create_comment",
      """
        create table comment (
          id bigserial primary key,
          project text not null,
          fit_id bigint not null,
          author text not null,
          body text not null,
          written_at timestamptz not null default now(),
          foreign key (project, fit_id) references fit (project, id));
        create index comment_by_fit on comment (project, fit_id, id)
        """,
    ),
    db_rules.on_insert(
      "comment_quota",
      "comment",
      "(select count(*) from comment c where c.project = new.project and c.fit_id = new.fit_id) <= 1000",
      message: "a fit can have up to 1,000 comments",
    ),
    db.step(
      "create_saved_search",
      """
        create table saved_search (
          id bigserial primary key,
          analyst text not null references account,
          name text not null,
          filter text not null,
          sort text not null,
          unique (analyst, name))
        """,
    ),
    db_rules.on_insert(
      "saved_search_quota",
      "saved_search",
      "(select count(*) from saved_search s where s.analyst = new.analyst) <= 1000",
      message: "an analyst can save up to 1,000 searches",
    ),
    // Colleagues rely on what's been saved, so no statement may change or remove it.
    db_rules.on_update("upload_is_final", "upload", "false").ignorable(),
    db_rules.on_delete("upload_is_kept", "upload", "false").ignorable(),
    db_rules.on_update("fit_is_final", "fit", "false").ignorable(),
    db_rules.on_delete("fit_is_kept", "fit", "false").ignorable(),
    db_rules.on_update("comment_is_final", "comment", "false").ignorable(),
    db_rules.on_delete("comment_is_kept", "comment", "false").ignorable(),
    db.step(
      "create_invitation",
      """
        create table invitation (
          project text not null references project,
          invitee text not null,
          role text not null,
          invited_by text not null,
          primary key (project, invitee));
        create index invitation_by_invitee on invitation (invitee, project)
        """,
    ),
    // A table of its own lets earlier fits gain a quality while their rows stay final.
    // old_fits.stet fills it. An older build would save fits without one, so it mustn't start.
    db.step(
      "create_fit_quality",
      """
        create table fit_quality (
          project text not null,
          well_id bigint not null,
          fit_id bigint not null,
          log_cycles float8 not null,
          scatter float8 not null,
          bend float8 not null,
          early_gap float8 not null,
          warning_count bigint not null,
          warnings text not null,
          primary key (project, well_id, fit_id),
          foreign key (project, fit_id) references fit (project, id))
        """,
    ).block_rollback(),
    db_rules.on_insert(
      "fit_has_quality",
      "fit",
      "exists (select 1 from fit_quality q where q.project = new.project and q.well_id = new.well_id and q.fit_id = new.id)",
    ),
    db_rules.on_update("quality_is_final", "fit_quality", "false").ignorable(),
    db_rules.on_delete("quality_is_kept", "fit_quality", "false").ignorable(),
    // An older build would leave one adoption's reason on the next.
    db.step(
      "add_adoption_reason",
      """
        alter table well
          add column adoption_reason text,
          add constraint reason_needs_adoption
            check (adoption_reason is null or adopted_fit_id is not null)
        """,
    ).block_rollback(),
    // An older build would end an adoption without keeping it, so the wrong one would come back.
    db.step(
      "add_previous_adoption",
      """
        alter table well
          add column previous_fit_id bigint,
          add column previous_reason text,
          add foreign key (project, previous_fit_id) references fit (project, id),
          add constraint previous_reason_needs_fit
            check (previous_reason is null or previous_fit_id is not null)
        """,
    ).block_rollback(),
    // An older build would leave a former lead's invitations standing.
    db.step(
      "end_former_leads_invitations",
      """
        delete from invitation where not exists (
          select 1 from st_seat
          where tenant = invitation.project and who = invitation.invited_by and role = 'lead')
        """,
    ).block_rollback(),
    db_rules.always(
      "invitation_is_from_lead",
      "invitation",
      "exists (select 1 from st_seat where tenant = invitation.project and who = invitation.invited_by and role = 'lead')",
    ),
  ]
}
