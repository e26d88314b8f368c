// The teams that scenes start with.
import server/scenarios { TestClient }
import /src/main { with_server }
import ./requests { add_colleague, add_project, add_well, send_readings, sign_up, try_fit }
import ./samples { clean, day_times, readings_at, theis_readings, upload_body }

// Ann leads a project in which Bo is an analyst, and whose well has one upload.
pub data Team { ann: TestClient, bo: TestClient, project: Text, well: Text }

pub fn with_team(scene: fn(Team)) {
  with_server(() => {
    ann = sign_up("ann")
    project = add_project(ann)
    bo = add_colleague(ann, project, "bo")
    well = add_well(bo, project)
    expect bo.post("{well}/uploads", upload_body()).status() == 201
    scene(Team { ann, bo, project, well })
  })
}

// Returns the path of a new well, whose first upload has these drawdowns.
pub fn add_theis_well(team: Team, name: Str, drawdowns: [F64], aquifer: Str = "Chalk") -> Text {
  well = add_well(team.ann, team.project, name, aquifer)
  expect send_readings(team.ann, well, theis_readings(drawdowns)).status() == 201
  well
}

// Returns the path of a new well, whose first upload has these drawdowns.
pub fn add_day_well(team: Team, name: Str, drawdowns: [F64]) -> Text {
  well = add_well(team.bo, team.project, name)
  expect send_readings(team.bo, well, readings_at(day_times, drawdowns)).status() == 201
  well
}

// Ann and Cat lead a project, and Bo has saved three fits of its well. Only Z has a warning.
pub data Choices {
  ann: TestClient,
  cat: TestClient,
  bo: TestClient,
  well: Text,
  x: Int,
  y: Int,
  z: Int,
}

pub fn with_choices(scene: fn(Choices)) {
  with_team(team => {
    (ann, bo, well) = (team.ann, team.bo, add_day_well(team, "C", clean))
    cat = add_colleague(ann, team.project, "cat", "lead")
    [x, y, z] = [(4, 12), (6, 12), (4, 6)].map(
      ((first, last)) => try_fit(bo, well, first, last).int_at("id")
    ) else panic("there are three fits")

    scene(Choices { ann, cat, bo, well, x, y, z })
  })
}
