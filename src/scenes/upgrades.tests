// The server starts on a database that an older build wrote.
import json
import sql
import server/db { Schema }
import server/scenarios { TestClient }
import server/test_db
import ../database
import ../jacob { Line }
import ../main { restart_after, with_server_on }
import ./helpers/replies {
  expect_adoption, expect_quality, ids_in, is_conflict, is_wrong_unit, rounds_to,
}
import ./helpers/requests { accept, adopt, restore, search_by, send, sign_up, trial_path, try_fit }
import ./helpers/samples { Upload, barrier, clean, day_times, river }
import ./helpers/stored { previous_adoptions, rule_broken_by }

with main

// A migration's name is private, so each build has some words from the first one that it lacks.
table OldBuild       | next_migration: Str {
  before_invitations | "create table invitation"
  before_qualities   | "create table fit_quality"
  before_restoring   | "add column previous_fit_id"
  before_corrects    | "delete from invitation"
}

const old_project = "/projects/tenant:1"

// The database has a project that Ann leads, and then these rows. The scene is given Ann.
fn with_old_database(build: OldBuild, rows: [Sql], scene: fn(TestClient)) {
  steps = database.Migrations.steps
  next = steps.find_where(step => {
    step.statement().text_if_constant() is some(text) and text.contains(build.next_migration)
  }) else panic("no migration has those words")

  team: List<Sql> = [
    """
      with added as (insert into project (id, name, created_by) values ('tenant:1', 'Dalem', 'ann'))
      insert into st_seat (tenant, who, role) values ('tenant:1', 'ann', 'lead')
      """,
  ]

  with_server_on(steps[..next], team + rows, () => scene(sign_up("ann")))
}

const bo_as_analyst: Sql =
  "insert into st_seat (tenant, who, role) values ('tenant:1', 'bo', 'analyst')"

// Wells get their ids in the order that they're added, from 1, and so do fits.
fn old_well(name: Str) -> Sql {
  "insert into well (project, name, aquifer) values ('tenant:1', {name}, 'Sand')"
}

// It becomes the well's current upload.
fn old_upload(well_id: Int, upload: Upload) -> Sql {
  series = json.object().put("readings", upload.readings).finish()
  """
    with changed as (
      update well set current_upload = coalesce(current_upload, 0) + 1
      where id = {well_id} returning *)
    insert into upload (project, well_id, number, series, pumping_rate_m3_s, distance_m,
      reading_count, uploaded_by)
    select project, id, current_upload, {series}, {upload.pumping_rate_m3_s}, {upload.distance_m},
      {upload.readings.size}, 'ann'
    from changed
    """
}

// It's of the well's first upload. Each line below is the one that an older build saved.
fn old_fit(well_id: Int, first: Int, last: Int, line: Line, largest_u: F64) -> Sql {
  """
    insert into fit (project, well_id, upload, fitted_by, first_reading, last_reading,
      from_s, to_s, largest_u, slope_m, t0_s, transmissivity_m2_s, storativity)
    values ('tenant:1', {well_id}, 1, 'ann', {first}, {last},
      {day_times[first - 1]}, {day_times[last - 1]}, {largest_u},
      {line.slope_m}, {line.t0_s}, {line.transmissivity_m2_s}, {line.storativity})
    """
}

// The measures are `log_cycles`, `scatter`, `bend` and `early_gap`, in that order.
fn with_quality(fit: Sql, measures: [F64], warnings: [Str]) -> Sql {
  """
    with added as ({fit} returning *)
    insert into fit_quality (project, well_id, fit_id, log_cycles, scatter, bend, early_gap,
      warning_count, warnings)
    select project, well_id, id, {measures[0]}, {measures[1]}, {measures[2]}, {measures[3]},
      {warnings.size}, {json.encode(warnings)}
    from added
    """
}

// ## Members and invitations

test "the members of a database from before invitations stay" {
  with_old_database(:before_invitations, [bo_as_analyst], _ => {
    bo = sign_up("bo")
    expect bo.get("{old_project}/members").int_at("items.size") == 2
    expect bo.get("{old_project}/invitations").int_at("items.size") == 0
  })
}

test "an old invitation stands only if its sender still leads its project" {
  // Cat was removed from the first project, and Bo was made an analyst. Both lead the second.
  old_rows: List<Sql> = [
    bo_as_analyst,
    """
      with added as (insert into project (id, name, created_by) values ('tenant:2', 'Gees', 'cat'))
      insert into st_seat (tenant, who, role)
      values ('tenant:2', 'bo', 'lead'), ('tenant:2', 'cat', 'lead')
      """,
    """
      insert into invitation (project, invitee, role, invited_by)
      values ('tenant:1', 'dan', 'lead', 'cat'), ('tenant:1', 'eve', 'lead', 'bo'),
        ('tenant:1', 'fay', 'lead', 'ann'), ('tenant:2', 'dan', 'lead', 'cat')
      """,
  ]

  with_old_database(:before_corrects, old_rows, ann => {
    dan = sign_up("dan")
    expect accept(dan, old_project).status() == 404
    expect ann.get("{old_project}/invitations").json_at("items")
      == `[{"name":"fay","role":"lead","invited_by":"ann"}]`
    expect accept(dan, "/projects/tenant:2").status() == 204
    expect dan.get("/invitations").json_at("items") == "[]"
  })
}

// ## An upload from before the limit on rates

test "an old upload with a rate over 1 is still shown, tried, fitted, adopted and corrected" {
  with_old_database(
    :before_corrects,
    [old_well("C"), old_upload(1, clean.with_rate(10.0))],
    ann => {
      well = "{old_project}/wells/1"
      expect ann.get("{well}/uploads").int_at("items.0.pumping_rate_m3_s") == 10
      expect ann.get("{well}/uploads/1").int_at("pumping_rate_m3_s") == 10
      saved = try_fit(ann, well, 4, 12)
      for reply in [saved, ann.get(trial_path(well, 4, 12))] {
        expect rounds_to(reply, "line.transmissivity_m2_s", 5.006)
      }

      expect_adoption(adopt(ann, well, saved.int_at("id")), saved.int_at("id"), none)
      expect is_wrong_unit(send(ann, well, clean.with_rate(10.0)))
      expect_adoption(ann.get(well), saved.int_at("id"), none)
      expect send(ann, well, clean.correcting(1)).status() == 201
    },
  )
}

// ## Fits from before there was a quality

// Ann's team adopted fit 1, of E. They also saved fit 2, of D, and then corrected that well with
// C's drawdowns.
fn with_old_fits(more_rows: [Sql], scene: fn(TestClient)) {
  line_e = Line {
    slope_m: 0.020623528774463207,
    t0_s: 6.217111715032088e-42,
    transmissivity_m2_s: 0.0888470163005003,
    storativity: 1.3809295647187183e-45,
  }

  line_d = Line {
    slope_m: 0.6878571623750033,
    t0_s: 161.1304209295709,
    transmissivity_m2_s: 0.0026638364727815714,
    storativity: 0.001073062730367095,
  }

  old_rows: List<Sql> = [
    old_well("E"),
    old_upload(1, river),
    old_fit(1, 9, 12, line_e, largest_u: 2.4285592636844097e-46),
    "update well set adopted_fit_id = 1, adopted_by = 'ann'",
    old_well("D"),
    old_upload(2, barrier),
    old_fit(2, 9, 12, line_d, largest_u: 0.006294157067561363),
    old_upload(2, clean),
  ]

  with_old_database(:before_qualities, old_rows + more_rows, scene)
}

test "an old fit shows what it did, with just the quality that its own upload gives today" {
  with_old_fits([], ann => {
    (e, d) = (ann.get("{old_project}/fits/1"), ann.get("{old_project}/fits/2"))
    expect e.json_at("is_adopted") == "true" and d.json_at("is_current") == "false"
    expect e.json_at("quality.warnings") == `["bent","misses_early","odd_storativity"]`
    expect_quality(d, [0.778, 0.004, 0.042, 0.290], ["misses_early"])
    expect ids_in(search_by(ann, "warning_count > 0")) == [2, 1]

    (well_e, well_d) = ("{old_project}/wells/1", "{old_project}/wells/2")
    for (earlier, today) in [
      (e, ann.get(trial_path(well_e, 9, 12))),
      (e, try_fit(ann, well_e, 9, 12)),
      (d, ann.get(trial_path(well_d, 9, 12))),
    ] {
      for part in ["line", "largest_u", "quality"] {
        expect earlier.json_at(part) == today.json_at(part)
      }
    }
  })
}

test "every old fit gains a quality at startup, however many there are" {
  copies: Sql = """
    insert into fit (project, well_id, upload, first_reading, last_reading, from_s, to_s, slope_m,
      t0_s, transmissivity_m2_s, storativity, largest_u, fitted_by)
    select project, well_id, upload, first_reading, last_reading, from_s, to_s, slope_m,
      t0_s, transmissivity_m2_s, storativity, largest_u, fitted_by
    from fit, generate_series(2, 600)
    """

  with_old_fits([copies], _ => {
    for _ in 0..2 {
      counts = test_db.rows("""
        select concat_ws(' ', well_id, count(*), warnings)
        from fit_quality group by well_id, warnings order by well_id
        """)

      expect counts
        == [[`1 600 ["bent","misses_early","odd_storativity"]`], [`2 600 ["misses_early"]`]]
      restart_after(1h)
    }
  })
}

test "the database itself refuses a fit with no quality, as an older build would save it" {
  with_old_fits([], _ => {
    expect rule_broken_by("""
      insert into fit (project, well_id, upload, first_reading, last_reading, from_s, to_s,
        slope_m, t0_s, transmissivity_m2_s, storativity, largest_u, fitted_by)
      values ('tenant:1', 1, 1, 9, 12, 1, 1, 1, 1, 1, 1, 0, 'ann')
      """)
      == "fit_has_quality"
  })
}

test "an old adoption stands with no reason, but isn't made again without one" {
  with_old_fits([], ann => {
    well = "{old_project}/wells/1"
    before = ann.get(well)
    expect before.int_at("adopted_fit_id") == 1 and before.json_at("adoption_reason") == "null"

    refused = adopt(ann, well, 1)
    expect refused.status() == 409 and refused.text_at("code") == "reason_needed"
    expect send(ann, well, river).body == before.body
    expect ann.patch(well, `{"aquifer":"Gravel"}`).body == before.body.replace("Sand", "Gravel")
    expect adopt(ann, well, 1, "Nothing better").text_at("adoption_reason") == "Nothing better"
  })
}

test "restoring never adopts a fit with a warning and no reason, as an old adoption may be" {
  with_old_fits([], ann => {
    well = "{old_project}/wells/1"
    if each(true, false) {
      _ = ann.delete("{well}/adoption")
    } else {
      _ = adopt(ann, well, try_fit(ann, well, 4, 12).int_at("id"), "All of the late data")
    }

    before = ann.get(well)
    refused = restore(ann, well)
    expect is_conflict(refused, "reason_needed") and refused.body == adopt(ann, well, 1).body
    expect ann.get(well).body == before.body and previous_adoptions() == ["1"]
    expect_adoption(adopt(ann, well, 1, "Nothing better"), 1, "Nothing better")
  })
}

// ## An adoption from before there was restoring

test "an adoption from before there was restoring comes back, but not the one that it replaced" {
  line_x = Line {
    slope_m: 0.36602965867535564,
    t0_s: 7.937587503823824,
    transmissivity_m2_s: 0.005005985044571851,
    storativity: 9.933861083530618e-05,
  }

  line_z = Line {
    slope_m: 0.36476523066452293,
    t0_s: 7.795835361376646,
    transmissivity_m2_s: 0.0050233378709381,
    storativity: 9.79027875160043e-05,
  }

  // Fit 1 is X and fit 2 is Z, as in `with_choices`.
  old_rows: List<Sql> = [
    old_well("C"),
    old_upload(1, clean),
    with_quality(
      old_fit(1, 4, 12, line_x, largest_u: 0.007441488284834835),
      [2.1583624920952498, 0.0009218565419566627, 0.004237985283161442, 0.028567599865405947],
      [],
    ),
    with_quality(
      old_fit(1, 4, 6, line_z, largest_u: 0.007308595651290606),
      [0.47712125471966244, 0.00027885161885112154, -0.005384780914857598, 0.023885877028381058],
      ["short_span"],
    ),
    "update well set adopted_fit_id = 1, adopted_by = 'ann'",
    "update well set adopted_fit_id = 2, adoption_reason = 'Early data only'",
  ]

  with_old_database(:before_restoring, old_rows, ann => {
    well = "{old_project}/wells/1"
    expect is_conflict(restore(ann, well), "no_previous_adoption")
    expect adopt(ann, well, try_fit(ann, well, 6, 12).int_at("id")).status() == 200
    expect_adoption(restore(ann, well), 2, "Early data only")
  })
}
