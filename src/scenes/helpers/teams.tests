// The teams that scenes start with.
import server/scenarios { TestClient }
import /src/main { with_server }
import ./requests { add_colleague, add_project, add_well, send, sign_up, try_fit }
import ./samples { Upload, clean, on_line }

// Ann leads a project in which Bo is an analyst, and whose well has one upload.
pub data Team { ann: TestClient, bo: TestClient, project: Text, well: Text }

pub fn with_team(scene: fn(Team)) {
  with_server(() => {
    ann = sign_up("ann")
    project = add_project(ann)
    bo = add_colleague(ann, project, "bo")
    well = add_well(bo, project)
    expect send(bo, well, on_line()).status() == 201
    scene(Team { ann, bo, project, well })
  })
}

// Returns the path of a new well, to which Bo has sent this upload.
pub fn Team.add_well_with(self, name: Str, upload: Upload, aquifer: Str = "Sand") -> Text {
  well = add_well(@bo, @project, name, aquifer)
  expect send(@bo, well, upload).status() == 201
  well
}

// Ann and Cat lead a project, and Bo has saved three fits of its well. Only Z has a warning.
pub data Choices {
  ann: TestClient,
  cat: TestClient,
  bo: TestClient,
  well: Text,
  x: Int,
  y: Int,
  z: Int,
}

pub fn with_choices(scene: fn(Choices)) {
  with_team(team => {
    (ann, bo, well) = (team.ann, team.bo, team.add_well_with("C", clean))
    cat = add_colleague(ann, team.project, "cat", "lead")
    [x, y, z] = [(4, 12), (6, 12), (4, 6)].map(
      ((first, last)) => try_fit(bo, well, first, last).int_at("id")
    ) else panic("there are three fits")

    scene(Choices { ann, cat, bo, well, x, y, z })
  })
}
