// The server starts on a database that an older build wrote.
import json
import sql
import server/db { Schema }
import server/scenarios { TestClient }
import server/test_db
import ../database
import ../main { restart_after, with_server_on }
import ./helpers/replies {
  expect_adoption, expect_quality, ids_in, is_conflict, is_wrong_unit, rounds_to,
}
import ./helpers/requests { accept, adopt, restore, search_by, send, sign_up, trial_path, try_fit }
import ./helpers/samples { Upload, barrier, clean, river }
import ./helpers/stored { previous_adoptions, rule_broken_by }

with main

fn stored_series(upload: Upload) -> Text { json.object().put("readings", upload.readings).finish() }

const old_project = "/projects/tenant:1"

const old_team: Sql = """
  with added as (insert into project (id, name, created_by) values ('tenant:1', 'Dalem', 'ann'))
  insert into st_seat (tenant, who, role) values ('tenant:1', 'ann', 'lead')
  """

// ## Members and invitations

test "the members of a database from before invitations stay" {
  before = database.Migrations.steps[..26]  // The next is create_invitation.
  old_rows: [Sql; 1] = [
    """
      with added as (insert into project (id, name, created_by) values ('tenant:1', 'Dalem', 'ann'))
      insert into st_seat (tenant, who, role) values ('tenant:1', 'ann', 'lead'), ('tenant:1', 'bo', 'analyst')
      """,
  ]

  with_server_on(before, old_rows, () => {
    bo = sign_up("bo")
    expect bo.get("/projects/tenant:1/members").int_at("items.size") == 2
    expect bo.get("/projects/tenant:1/invitations").int_at("items.size") == 0
  })
}

test "an old invitation stands only if its sender still leads its project" {
  before = database.Migrations.steps[..33]  // The last is add_previous_adoption.

  // Cat was removed from the first project, and Bo was made an analyst. Both lead the second.
  old_rows: List<Sql> = [
    old_team,
    """
      with added as (insert into project (id, name, created_by) values ('tenant:2', 'Gees', 'cat'))
      insert into st_seat (tenant, who, role)
      values ('tenant:1', 'bo', 'analyst'), ('tenant:2', 'bo', 'lead'), ('tenant:2', 'cat', 'lead')
      """,
    """
      insert into invitation (project, invitee, role, invited_by)
      values ('tenant:1', 'dan', 'lead', 'cat'), ('tenant:1', 'eve', 'lead', 'bo'),
        ('tenant:1', 'fay', 'lead', 'ann'), ('tenant:2', 'dan', 'lead', 'cat')
      """,
  ]

  with_server_on(before, old_rows, () => {
    (ann, dan) = (sign_up("ann"), sign_up("dan"))
    expect accept(dan, old_project).status() == 404
    expect ann.get("{old_project}/invitations").json_at("items")
      == `[{"name":"fay","role":"lead","invited_by":"ann"}]`
    expect accept(dan, "/projects/tenant:2").status() == 204
    expect dan.get("/invitations").json_at("items") == "[]"
  })
}

// ## An upload from before the limit on rates

test "an old upload with a rate over 1 is still shown, tried, fitted, adopted and corrected" {
  before = database.Migrations.steps[..33]  // The last is add_previous_adoption.
  old_rows: List<Sql> = [
    old_team,
    "insert into well (project, name, aquifer) values ('tenant:1', 'C', 'Sand')",
    """
      insert into upload (project, well_id, number, series, pumping_rate_m3_s, distance_m,
        reading_count, uploaded_by)
      values ('tenant:1', 1, 1, {stored_series(clean)}, 10, 30, 12, 'ann')
      """,
    "update well set current_upload = 1",
  ]

  with_server_on(before, old_rows, () => {
    (ann, well) = (sign_up("ann"), "{old_project}/wells/1")
    expect ann.get("{well}/uploads").int_at("items.0.pumping_rate_m3_s") == 10
    expect ann.get("{well}/uploads/1").int_at("pumping_rate_m3_s") == 10
    saved = try_fit(ann, well, 4, 12)
    for reply in [saved, ann.get(trial_path(well, 4, 12))] {
      expect rounds_to(reply, "line.transmissivity_m2_s", 5.006)
    }

    expect_adoption(adopt(ann, well, saved.int_at("id")), saved.int_at("id"), none)
    expect is_wrong_unit(send(ann, well, clean.with_rate(10.0)))
    expect_adoption(ann.get(well), saved.int_at("id"), none)
    expect send(ann, well, clean.with_rate(0.01).correcting(1)).status() == 201
  })
}

// ## Fits from before there was a quality

// Ann's team adopted fit 1, of E. They also saved fit 2, of D, and then corrected that well with
// C's drawdowns. The lines are the ones that the older build saved.
fn with_old_fits(more_rows: [Sql], scene: fn(TestClient)) {
  before = database.Migrations.steps[..27]  // The next is create_fit_quality.
  old_rows: List<Sql> = [
    old_team,
    "insert into well (project, name, aquifer) values ('tenant:1', 'E', 'Sand'), ('tenant:1', 'D', 'Sand')",
    """
      insert into upload (project, well_id, number, series, pumping_rate_m3_s, distance_m,
        reading_count, uploaded_by)
      select 'tenant:1', *, 0.01, 30, 12, 'ann'
      from (values (1, 1, {stored_series(river)}), (2, 1, {stored_series(barrier)}),
        (2, 2, {stored_series(clean)})) sent
      """,
    """
      insert into fit (project, upload, first_reading, last_reading, from_s, to_s, fitted_by,
        well_id, slope_m, t0_s, transmissivity_m2_s, storativity, largest_u)
      select 'tenant:1', 1, 9, 12, 14400, 86400, 'ann', * from (values
        (1, 0.020623528774463207, 6.217111715032088e-42, 0.0888470163005003,
          1.3809295647187183e-45, 2.4285592636844097e-46),
        (2, 0.6878571623750033, 161.1304209295709, 0.0026638364727815714,
          0.001073062730367095, 0.006294157067561363)) lines
      """,
    "update well set current_upload = 1, adopted_fit_id = 1, adopted_by = 'ann' where id = 1",
    "update well set current_upload = 2 where id = 2",
  ]

  with_server_on(before, old_rows + more_rows, () => scene(sign_up("ann")))
}

test "an old fit shows what it did, with just the quality that its own upload gives today" {
  with_old_fits([], ann => {
    (e, d) = (ann.get("{old_project}/fits/1"), ann.get("{old_project}/fits/2"))
    expect e.json_at("is_adopted") == "true" and d.json_at("is_current") == "false"
    expect e.json_at("quality.warnings") == `["bent","misses_early","odd_storativity"]`
    expect_quality(d, [0.778, 0.004, 0.042, 0.290], ["misses_early"])
    expect ids_in(search_by(ann, "warning_count > 0")) == [2, 1]

    (well_e, well_d) = ("{old_project}/wells/1", "{old_project}/wells/2")
    for (old_fit, today) in [
      (e, ann.get(trial_path(well_e, 9, 12))),
      (e, try_fit(ann, well_e, 9, 12)),
      (d, ann.get(trial_path(well_d, 9, 12))),
    ] {
      for part in ["line", "largest_u", "quality"] {
        expect old_fit.json_at(part) == today.json_at(part)
      }
    }
  })
}

test "every old fit gains a quality at startup, however many there are" {
  copies: Sql = """
    insert into fit (project, well_id, upload, first_reading, last_reading, from_s, to_s, slope_m,
      t0_s, transmissivity_m2_s, storativity, largest_u, fitted_by)
    select project, well_id, upload, first_reading, last_reading, from_s, to_s, slope_m,
      t0_s, transmissivity_m2_s, storativity, largest_u, fitted_by
    from fit, generate_series(2, 600)
    """

  with_old_fits([copies], _ => {
    for _ in 0..2 {
      counts = test_db.rows("""
        select concat_ws(' ', well_id, count(*), warnings)
        from fit_quality group by well_id, warnings order by well_id
        """)

      expect counts
        == [[`1 600 ["bent","misses_early","odd_storativity"]`], [`2 600 ["misses_early"]`]]
      restart_after(1h)
    }
  })
}

test "the database itself refuses a fit with no quality, as an older build would save it" {
  with_old_fits([], _ => {
    expect rule_broken_by("""
      insert into fit (project, well_id, upload, first_reading, last_reading, from_s, to_s,
        slope_m, t0_s, transmissivity_m2_s, storativity, largest_u, fitted_by)
      values ('tenant:1', 1, 1, 9, 12, 1, 1, 1, 1, 1, 1, 0, 'ann')
      """)
      == "fit_has_quality"
  })
}

test "an old adoption stands with no reason, but isn't made again without one" {
  with_old_fits([], ann => {
    well = "{old_project}/wells/1"
    before = ann.get(well)
    expect before.int_at("adopted_fit_id") == 1 and before.json_at("adoption_reason") == "null"

    refused = adopt(ann, well, 1)
    expect refused.status() == 409 and refused.text_at("code") == "reason_needed"
    expect send(ann, well, river).body == before.body
    expect ann.patch(well, `{"aquifer":"Gravel"}`).body == before.body.replace("Sand", "Gravel")
    expect adopt(ann, well, 1, "Nothing better").text_at("adoption_reason") == "Nothing better"
  })
}

test "restoring never adopts a fit with a warning and no reason, as an old adoption may be" {
  with_old_fits([], ann => {
    well = "{old_project}/wells/1"
    if each(true, false) {
      _ = ann.delete("{well}/adoption")
    } else {
      _ = adopt(ann, well, try_fit(ann, well, 4, 12).int_at("id"), "All of the late data")
    }

    before = ann.get(well)
    refused = restore(ann, well)
    expect is_conflict(refused, "reason_needed") and refused.body == adopt(ann, well, 1).body
    expect ann.get(well).body == before.body and previous_adoptions() == ["1"]
    expect_adoption(adopt(ann, well, 1, "Nothing better"), 1, "Nothing better")
  })
}

// ## An adoption from before there was restoring

test "an adoption from before there was restoring comes back, but not the one that it replaced" {
  before = database.Migrations.steps[..32]  // The next is add_previous_adoption.

  // Fit 1 is X and fit 2 is Z, as the older build saved them.
  old_rows: List<Sql> = [
    old_team,
    "insert into well (project, name, aquifer) values ('tenant:1', 'C', 'Sand')",
    """
      insert into upload (project, well_id, number, series, pumping_rate_m3_s, distance_m,
        reading_count, uploaded_by)
      values ('tenant:1', 1, 1, {stored_series(clean)}, 0.01, 30, 12, 'ann')
      """,
    """
      with added as (
        insert into fit (project, well_id, upload, first_reading, from_s, fitted_by,
          last_reading, to_s, slope_m, t0_s, transmissivity_m2_s, storativity, largest_u)
        select 'tenant:1', 1, 1, 4, 600, 'ann', * from (values
          (12, 86400, 0.36602965867535564, 7.937587503823824, 0.005005985044571851,
            9.933861083530618e-05, 0.007441488284834835),
          (6, 1800, 0.36476523066452293, 7.795835361376646, 0.0050233378709381,
            9.79027875160043e-05, 0.007308595651290606)) lines)
      insert into fit_quality (project, well_id, fit_id, log_cycles, scatter, bend, early_gap,
        warning_count, warnings)
      values
        ('tenant:1', 1, 1, 2.1583624920952498, 0.0009218565419566627, 0.004237985283161442,
          0.028567599865405947, 0, '[]'),
        ('tenant:1', 1, 2, 0.47712125471966244, 0.00027885161885112154, -0.005384780914857598,
          0.023885877028381058, 1, '["short_span"]')
      """,
    "update well set current_upload = 1, adopted_fit_id = 1, adopted_by = 'ann'",
    "update well set adopted_fit_id = 2, adoption_reason = 'Early data only'",
  ]

  with_server_on(before, old_rows, () => {
    (ann, well) = (sign_up("ann"), "{old_project}/wells/1")
    expect is_conflict(restore(ann, well), "no_previous_adoption")
    expect adopt(ann, well, try_fit(ann, well, 6, 12).int_at("id")).status() == 200
    expect_adoption(restore(ann, well), 2, "Early data only")
  })
}
