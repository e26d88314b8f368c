// These tests run the real server beside an empty database, on a simulated network and clock.
import json
import keys { FakeKeys }
import tasks
import server/db { Schema }
import server/scenarios { Reply, TestClient, anonymous, as_user, day, kill, start, wait }
import server/test_db

with scenarios

// The test database accepts any client, so its password is empty.
with Keys, KeyChecks = FakeKeys.with_keys([("DATABASE_URL", "".bytes)])

fn with_server(scene: fn()) { test_db.run(main, database.Migrations.steps, scene) }

// ## Accounts

fn login(name: Str, password: Str = "correct horse battery") -> Text {
  json.object().text("name", name).text("password", password).finish()
}

test "a name has one owner, however it's capitalized" {
  with_server(() => {
    names = ["ann", "Ann"]
    statuses = tasks.map_index(2, i => anonymous().post("/accounts", login(names[i])).status())
    expect statuses.sorted() == [201, 409]
    expect anonymous().post("/accounts", login("ANN")).text_at("code") == "name_taken"
  })
}

test "a sign-up needs a plain name and a real password" {
  with_server(() => {
    expect anonymous().post("/accounts", login("ann/lee")).status() == 400
    expect anonymous().post("/accounts", login("ann", "short")).status() == 400
    expect not anonymous().post("/accounts", login("ann")).text_at("token").is_empty()
  })
}

fn sign_up(name: Str) -> TestClient {
  as_user(name).with_login(anonymous().post("/accounts", login(name)))
}

test "signing in takes the right password, and signing out ends just that session" {
  with_server(() => {
    laptop = sign_up("ann")
    expect anonymous().post("/session", login("ann", "not her password")).status() == 401
    expect anonymous().post("/session", login("bo")).status() == 401

    tablet = as_user("ann").with_login(anonymous().post("/session", login("Ann")))
    expect tablet.delete("/session").status() == 204
    expect tablet.delete("/session").status() == 401
    expect laptop.delete("/session").status() == 204
  })
}

// Time passes quickest while the server is off.
fn restart_after(pause: Duration) {
  kill()
  wait(pause)
  start([])
}

test "a session outlasts a long weekend, but not an idle week" {
  with_server(() => {
    (ann, bo) = (sign_up("ann"), sign_up("bo"))
    restart_after(day * 4)
    expect ann.delete("/session").status() == 204
    restart_after(day * 4)
    expect bo.delete("/session").status() == 401
  })
}

// ## Projects

// Returns the new project's path.
fn add_project(lead: TestClient, name: Str = "Oude Korendijk") -> Text {
  added = lead.post("/projects", json.object().text("name", name).finish())
  "/projects/{added.text_at("id")}"
}

test "whoever starts a project leads it, and nobody else sees it" {
  with_server(() => {
    (ann, bo) = (sign_up("ann"), sign_up("bo"))
    project = add_project(ann)
    expect ann.get("/projects").text_at("items.0.name") == "Oude Korendijk"
    expect ann.get("{project}/members").json_at("items") == `[{"name":"ann","role":"lead"}]`

    expect bo.get("/projects").int_at("items.size") == 0
    expect bo.get("{project}/members").status() == 404
    expect anonymous().get("/projects").status() == 401
  })
}

fn set_role(lead: TestClient, project: Str, name: Str, role: Str) -> Reply {
  lead.put("{project}/members/{name}", json.object().text("role", role).finish())
}

fn add_colleague(lead: TestClient, project: Str, name: Str, role: Str = "analyst") -> TestClient {
  colleague = sign_up(name)
  expect set_role(lead, project, name, role).status() == 204
  colleague
}

test "only a lead adds or removes colleagues, but anyone may leave" {
  with_server(() => {
    ann = sign_up("ann")
    project = add_project(ann)
    (bo, cy) = (add_colleague(ann, project, "bo"), add_colleague(ann, project, "cy"))
    expect set_role(ann, project, "nobody", "analyst").status() == 404
    expect set_role(bo, project, "bo", "lead").status() == 403
    expect bo.delete("{project}/members/cy").status() == 403
    expect cy.get("{project}/members").int_at("items.size") == 3

    expect ann.delete("{project}/members/cy").status() == 204
    expect cy.get("{project}/members").status() == 404
    expect bo.delete("{project}/members/bo").status() == 204
    expect bo.get("/projects").int_at("items.size") == 0
  })
}

test "a project keeps a lead, even if both of its leads step down at once" {
  with_server(() => {
    ann = sign_up("ann")
    project = add_project(ann)
    expect ann.delete("{project}/members/ann").status() == 409

    leads = [("ann", ann), ("bo", add_colleague(ann, project, "bo", "lead"))]
    statuses =
      tasks.map_index(2, i => set_role(leads[i].1, project, leads[i].0, "analyst").status())
    expect statuses.sorted() == [204, 409]
  })
}
