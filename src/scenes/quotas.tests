// Each test leaves room for one more row, and then asks for two. A quota is counted apart for each
// owner, so a neighbour still has room.
import tasks
import server/scenarios { Reply, anonymous, wait }
import ../main { with_server }
import ./helpers/replies { is_upload_conflict }
import ./helpers/requests {
  add_project, add_well, adopt, comment, login, save_search, send, trial_path, try_fit,
}
import ./helpers/samples { on_line }
import ./helpers/stored { previous_adoptions, run_sql }
import ./helpers/teams { Team, with_team }

with main

fn is_over_quota(reply: Reply, message: Str) -> Bool {
  reply.status() == 409 and reply.contains(message)
}

test "an analyst can start 1,000 projects" {
  with_team(Team { ann, bo, .. } => {
    run_sql("""
      with added as (
        insert into project (id, name, created_by)
        select n, n, 'ann' from generate_series(2, 999) n returning id)
      insert into st_seat (tenant, who, role) select id, 'ann', 'lead' from added
      """)

    expect ann.post("/projects", `{"name":"Last"}`).status() == 201
    expect is_over_quota(ann.post("/projects", `{"name":"Extra"}`), "1,000 projects")
    expect bo.post("/projects", `{"name":"Extra"}`).status() == 201
  })
}

test "a project can have 10,000 wells" {
  with_team(Team { ann, project, .. } => {
    run_sql("""
      insert into well (project, name, aquifer)
      select project, n, aquifer from well, generate_series(2, 9999) n
      """)

    extra = `{"name":"Extra","aquifer":"Sand"}`
    expect ann.post("{project}/wells", `{"name":"Last","aquifer":"Sand"}`).status() == 201
    expect is_over_quota(ann.post("{project}/wells", extra), "10,000 wells")
    expect ann.post("{add_project(ann, "Dalem")}/wells", extra).status() == 201
  })
}

test "a well can have 100 uploads, and a refused or repeated one leaves the adoption" {
  with_team(Team { ann, bo, project, well } => {
    for number in 2..=100 {
      expect send(bo, well, on_line(slope: F64(number)).correcting(number - 1))
          .int_at("current_upload")
        == number
    }

    fit_id = try_fit(bo, well, 4, upload: 100).int_at("id")
    _ = adopt(ann, well, fit_id)
    expect is_over_quota(send(bo, well, on_line().correcting(100)), "100 uploads")
    expect is_upload_conflict(send(bo, well, on_line().correcting(99)), 100)
    expect send(bo, well, on_line(slope: 100.0)).status() == 200
    expect bo.get(well).int_at("adopted_fit_id") == fit_id and previous_adoptions().is_empty()
    expect send(bo, add_well(bo, project, "P90"), on_line()).status() == 201
  })
}

test "a well can have 10,000 fits" {
  with_team(Team { bo, project, well, .. } => {
    _ = try_fit(bo, well, 4)
    run_sql("""
      with added as (
        insert into fit (project, well_id, upload, first_reading, last_reading, from_s, to_s,
          slope_m, t0_s, transmissivity_m2_s, storativity, largest_u, fitted_by)
        select project, well_id, upload, first_reading, last_reading, from_s, to_s,
          slope_m, t0_s, transmissivity_m2_s, storativity, largest_u, fitted_by
        from fit, generate_series(2, 9999) returning id)
      insert into fit_quality
      select project, well_id, added.id, log_cycles, scatter, bend, early_gap, warning_count, warnings
      from fit_quality, added
      """)

    expect try_fit(bo, well, 4).status() == 201
    expect is_over_quota(try_fit(bo, well, 4), "10,000 fits")
    expect bo.get(trial_path(well, 4, 7)).status() == 200

    other = add_well(bo, project, "P90")
    _ = send(bo, other, on_line())
    expect try_fit(bo, other, 4).status() == 201
  })
}

test "a fit can have 1,000 comments, even if two analysts race for the last" {
  with_team(Team { ann, bo, project, well } => {
    fit = "{project}/fits/{try_fit(bo, well, 4).int_at("id")}"
    run_sql("""
      insert into comment (project, fit_id, author, body)
      select project, id, 'bo', n from fit, generate_series(1, 999) n
      """)

    authors = [ann, bo]
    expect tasks.map_index(2, i => comment(authors[i], fit, "Last").status()).sorted() == [201, 409]
    expect is_over_quota(comment(bo, fit, "Extra"), "1,000 comments")
    expect comment(bo, "{project}/fits/{try_fit(bo, well, 5).int_at("id")}", "Hi").status() == 201
  })
}

test "an analyst can save 1,000 searches, and deleting one makes room" {
  with_team(Team { ann, bo, .. } => {
    run_sql("""
      insert into saved_search (analyst, name, filter, sort)
      select 'ann', n, '', '' from generate_series(1, 999) n
      """)

    last = save_search(ann, "Last", "is_adopted").int_at("id")
    expect is_over_quota(save_search(ann, "Extra", "is_adopted"), "1,000 searches")
    expect save_search(bo, "Extra", "is_adopted").status() == 201
    expect ann.delete("/searches/{last}").status() == 204
    expect save_search(ann, "Extra", "is_adopted").status() == 201
  })
}

test "one address can sign up 100 times, and then has to wait" {
  with_server(() => {
    for n in 0..100 {
      expect anonymous().post("/accounts", login("ann{n}")).status() == 201
    }

    expect anonymous().post("/accounts", login("bo")).status() == 429

    // An hour's 100 come back one at a time, every 36 s.
    wait(36s)
    expect anonymous().post("/accounts", login("bo")).status() == 201
    expect anonymous().post("/accounts", login("cy")).status() == 429
  })
}
