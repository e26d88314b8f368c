// Teams are kept apart on every route. These are by far the slowest tests.
import server/access_test { Customer }
import server/request_search
import server/scenarios { TestClient, anonymous }
import server/two_worlds
import ../main { with_server }
import ./helpers/requests {
  add_colleague, add_project, add_well, adopt, comment, invitation_to, restore, save_search, send,
  set_role, sign_up, trial_path, try_fit,
}
import ./helpers/samples { on_line }
import ./helpers/stored { run_sql }

with main

fn set_up_team(name: Str) -> Customer {
  lead = sign_up(name)
  project = add_project(lead, name)
  analyst = add_colleague(lead, project, "{name}.analyst")
  spare = add_colleague(lead, project, "{name}.spare")
  leaver = add_colleague(lead, project, "{name}.leaver", "lead")
  invitee = sign_up("{name}.invitee")
  _ = set_role(lead, project, "{name}.invitee", "analyst")
  _ = invitee.delete(invitation_to(project))
  _ = set_role(lead, project, "{name}.invitee", "analyst")
  _ = set_role(spare, add_project(spare, "{name} other"), name, "analyst")

  well = add_well(analyst, project, "{name} well", "{name} aquifer")
  _ = send(analyst, well, on_line())
  _ = analyst.get(trial_path(well, 4, 7))
  fit_id = try_fit(analyst, well, 4).int_at("id")
  _ = adopt(lead, well, fit_id, "{name} reason")
  _ = adopt(lead, well, fit_id, "{name} second reason")
  for _ in 0..2 { _ = restore(lead, well) }
  _ = comment(analyst, "{project}/fits/{fit_id}", "{name} comment")
  _ = save_search(lead, "{name} search", "is_adopted")

  Customer {
    people: [lead, analyst, invitee],
    refused: [
      (analyst, "PUT /projects/:project/members/:name"),
      (analyst, "PATCH /projects/:project/wells/:well_id"),
      (analyst, "PUT DELETE /projects/:project/wells/:well_id/adoption"),
      (analyst, "POST /projects/:project/wells/:well_id/adoption/restore"),
    ],
    leavers: [(leaver, lead.new_request("DELETE", "{project}/members/{name}.leaver", ""))],
  }
}

// This finds each route by itself, including any that's added later, and fails if one team can see
// or change another's work, or if someone who has been removed still can.
test "each route keeps teams apart" {
  set_time_limit(5m)

  // Otherwise it may try to adopt a fit that it made on an earlier server, and give up on the
  // route.
  left_out = each(
    "POST /projects/:project/wells/:well_id/fits",
    "PUT /projects/:project/wells/:well_id/adoption",
  )

  access_test.run(with_server, set_up_team, [
    // An analyst may work in several teams, so a lead can invite anyone by name.
    :shared_input("PUT /projects/:project/members/:name", "name"),
    :untested("{left_out}"),
  ])
}

test "no request makes the server fail or panic" (seed: request_search.Seed) {
  set_time_limit(5m)
  request_search.run(with_server, seed, set_up_team, requests: 150)
}

// The access test knows a leak by a name or an id. The test below also sees one in a count, an
// order or a refusal, since it compares all that outsiders are sent with the secret and without it.

// Cy is in a project of her own, with the same names as the team's.
fn add_rival() -> TestClient {
  cy = sign_up("cy")
  well = add_well(cy, add_project(cy))
  _ = send(cy, well, on_line())
  _ = try_fit(cy, well, 4)
  _ = save_search(cy, "Adopted", "is_adopted")
  cy
}

// Ids are counted across the whole service, so a gap tells that someone has added a row (NOTES.md).
// This makes the gaps the same in both worlds, and leaves all else to be compared.
fn even_out_ids() {
  run_sql("""
    select setval('well_id_seq', 3), setval('fit_id_seq', 3), setval('comment_id_seq', 3),
      setval('saved_search_id_seq', 3)
    """)
}

test "an outsider can't tell what a team has done" {
  set_time_limit(10m)
  two_worlds.run(with_server, worlds => {
    (ann, cy) = (sign_up("ann"), add_rival())
    project = add_project(ann)
    _ = sign_up("dee")
    _ = worlds.secretly(owner: ann, outsiders: [cy, anonymous()], () => {
      _ = set_role(ann, project, "dee", "analyst")
      well = add_well(ann, project, "P90", "Chalk")
      _ = send(ann, well, on_line(slope: 0.6))
      fit_id = try_fit(ann, well, 4).int_at("id")
      _ = comment(ann, "{project}/fits/{fit_id}", "There's a boundary.")
      _ = save_search(ann, "Chalk", "is_adopted")
      _ = adopt(ann, well, fit_id, "It will do for now.")
      adopt(ann, well, fit_id, "It's the best we have.")
    })

    even_out_ids()
    for outsider in [cy, anonymous()] {
      _ = outsider.delete("{project}/members/dee")
      _ = restore(outsider, "{project}/wells/2")
    }

    worlds.also_get(["/fits?filter=is_adopted", "/fits?sort=transmissivity_m2_s&limit=1"])
  })
}
