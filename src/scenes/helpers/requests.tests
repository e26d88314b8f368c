// The requests that scenes of several subjects send.
import json
import server/scenarios { Reply, TestClient, anonymous, as_user }
import ./samples { Upload }

// ## Accounts

pub fn login(name: Str, password: Str = "correct horse battery") -> Text {
  json.object().text("name", name).text("password", password).finish()
}

pub fn sign_up(name: Str) -> TestClient {
  as_user(name).with_login(anonymous().post("/accounts", login(name)))
}

// ## Projects

// Returns the new project's path.
pub fn add_project(lead: TestClient, name: Str = "Oude Korendijk") -> Text {
  added = lead.post("/projects", json.object().text("name", name).finish())
  "/projects/{added.text_at("id")}"
}

pub fn set_role(lead: TestClient, project: Str, name: Str, role: Str) -> Reply {
  lead.put("{project}/members/{name}", json.object().text("role", role).finish())
}

// The path at which an invitee accepts or declines.
pub fn invitation_to(project: Str) -> Text { project.replace("/projects/", "/invitations/") }

pub fn accept(invitee: TestClient, project: Str) -> Reply {
  invitee.put(invitation_to(project), "")
}

pub fn add_colleague(
  lead: TestClient,
  project: Str,
  name: Str,
  role: Str = "analyst",
) -> TestClient {
  colleague = sign_up(name)
  expect set_role(lead, project, name, role).status() == 202
  expect accept(colleague, project).status() == 204
  colleague
}

// ## Wells and uploads

// Returns the new well's path.
pub fn add_well(
  analyst: TestClient,
  project: Str,
  name: Str = "P30",
  aquifer: Str = "Sand",
) -> Text {
  body = json.object().text("name", name).text("aquifer", aquifer).finish()
  "{project}/wells/{analyst.post("{project}/wells", body).int_at("id")}"
}

pub fn send(analyst: TestClient, well: Str, upload: Upload) -> Reply {
  analyst.post("{well}/uploads", json.encode(upload))
}

// ## Fits and adoptions

pub fn try_fit(
  analyst: TestClient,
  well: Str,
  first: Int,
  last: Int = 7,
  upload: Int = 1,
) -> Reply {
  body = json.object().int("upload", upload).int("first_reading", first).int("last_reading", last)
  analyst.post("{well}/fits", body.finish())
}

pub fn trial_path(well: Str, first: Int, last: Int, upload: Int = 1) -> Text {
  "{well}/uploads/{upload}/trial?first_reading={first}&last_reading={last}"
}

pub fn comment(analyst: TestClient, fit: Str, body: Str) -> Reply {
  analyst.post("{fit}/comments", json.object().text("body", body).finish())
}

pub fn adopt(lead: TestClient, well: Str, fit_id: Int, reason: Str? = none) -> Reply {
  var body = json.object().int("fit_id", fit_id)
  if reason is some(text) { body = body.text("reason", text) }
  lead.put("{well}/adoption", body.finish())
}

pub fn restore(lead: TestClient, well: Str) -> Reply { lead.post("{well}/adoption/restore", "") }

// ## Searches

pub fn search_by(analyst: TestClient, filter: Str) -> Reply {
  analyst.get("/fits?filter={filter.percent_encode()}")
}

pub fn save_search(analyst: TestClient, name: Str, filter: Str, sort: Str = "") -> Reply {
  body = json.object().text("name", name).text("filter", filter).text("sort", sort)
  analyst.post("/searches", body.finish())
}
