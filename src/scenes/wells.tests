// Adding and editing wells.
import json
import tasks
import ../main { with_server }
import ./helpers/replies { wells_in }
import ./helpers/requests {
  add_colleague, add_project, add_well, adopt, search_by, send, sign_up, try_fit,
}
import ./helpers/samples { on_line, theis_a }
import ./helpers/teams { Team, with_team }

with main

test "a project's wells are shared, and each has a name of its own" {
  with_server(() => {
    ann = sign_up("ann")
    project = add_project(ann)
    bo = add_colleague(ann, project, "bo")
    well = add_well(bo, project, "P90")
    _ = add_well(ann, project, "P30")
    expect ann.get(well).text_at("name") == "P90"
    expect bo.get("{project}/wells").text_at("items.0.name") == "P30"

    expect ann.post("{project}/wells", `{"name":"P90","aquifer":"Chalk"}`).status() == 409
    expect ann.post("{project}/wells", `{"name":" ","aquifer":"Chalk"}`).status() == 400
    expect ann.get(add_well(ann, add_project(ann, "Dalem"), "P90")).status() == 200
  })
}

test "a well's fits follow its new aquifer and name, and nothing else changes" {
  with_team(team => {
    (ann, well) = (team.ann, team.add_well_with("A", theis_a, "Chalk "))
    _ = try_fit(ann, well, 7, 10)
    _ = send(ann, well, theis_a.with_distance(31.0).correcting(1))
    _ = adopt(ann, well, try_fit(ann, well, 7, 10, upload: 2).int_at("id"))
    paths = [well, "{well}/uploads", "{well}/fits", "{team.project}/wells", team.well]
    before = paths.map(path => ann.get(path).body)
    expect wells_in(search_by(ann, `aquifer = "Chalk"`)) == ""

    patched = ann.patch(well, `{"aquifer":"Chalk"}`)
    expect patched.status() == 200 and patched.body == before[0].replace("Chalk ", "Chalk")
    expect wells_in(search_by(ann, `aquifer = "Chalk"`)) == "A A"
    expect wells_in(search_by(ann, `aquifer = "Chalk" and is_adopted and is_current`)) == "A"

    expect ann.patch(well, `{"name":"A1"}`).text_at("aquifer") == "Chalk"
    expect wells_in(search_by(ann, `well = "A1"`)) == "A1 A1"
    expect ann.patch(well, `{"name":"A2","aquifer":"Marl"}`).status() == 200
    for i, path in paths {
      expect ann.get(path).body == before[i].replace("Chalk ", "Marl").replace(`"A"`, `"A2"`)
    }
  })
}

test "a well is edited only by a lead, under the rules for a new well" {
  with_team(Team { ann, bo, project, well } => {
    _ = add_well(ann, project, "P90")
    before = ann.get(well).body
    taken = ann.patch(well, `{"name":"P90","aquifer":"Chalk"}`)
    expect taken.status() == 409 and taken.text_at("code") == "name_taken"

    too_long = json.object().text("aquifer", "é".repeat(101)).finish()
    for body in [
      `{}`,
      `{"name":" "}`,
      `{"name":null,"aquifer":"Chalk"}`,
      `{"name":"P1","current_upload":2}`,
      too_long[..],
    ] {
      expect ann.patch(well, body).status() == 400
    }

    expect bo.patch(well, `{"name":"P1"}`).status() == 403
    expect ann.patch("{project}/wells/99", `{"name":"P1"}`).status() == 404
    expect ann.patch(well, `{"name":"P30"}`).body == before
  })
}

test "edits that race each other and an upload lose nothing, and a name goes to one well" {
  with_team(Team { ann, bo, project, well } => {
    other = add_well(ann, project, "P90")
    statuses = tasks.map_index(4, i => match i {
      0 => ann.patch(well, `{"name":"P1"}`).status()
      1 => ann.patch(other, `{"name":"P1"}`).status()
      2 => ann.patch(well, `{"aquifer":"Chalk"}`).status()
      else => send(bo, well, on_line(slope: 0.6).correcting(1)).status()
    })

    expect statuses[..2].sorted() == [200, 409] and statuses[2..] == [200, 201]
    shown = bo.get(well)
    expect shown.text_at("name") == if statuses[0] == 200 { "P1" } else { "P30" }
    expect shown.text_at("aquifer") == "Chalk" and shown.int_at("current_upload") == 2
  })
}
