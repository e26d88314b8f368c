// These tests run the real server beside an empty database, on a simulated network and clock.
import json
import keys { FakeKeys }
import tasks
import server/db { Schema }
import server/scenarios { Reply, TestClient, anonymous, as_user }
import server/test_db

with scenarios

// The test database accepts any client, so its password is empty.
with Keys, KeyChecks = FakeKeys.with_keys([("DATABASE_URL", "".bytes)])

fn with_server(scene: fn()) { test_db.run(main, database.Migrations.steps, scene) }

// ## Accounts

fn login(name: Str, password: Str = "correct horse battery") -> Text {
  json.object().text("name", name).text("password", password).finish()
}

test "a name has one owner, however it's capitalized" {
  with_server(() => {
    names = ["ann", "Ann"]
    statuses = tasks.map_index(2, i => anonymous().post("/accounts", login(names[i])).status())
    expect statuses.sorted() == [201, 409]
    expect anonymous().post("/accounts", login("ANN")).text_at("code") == "name_taken"
  })
}

test "a sign-up needs a plain name and a real password" {
  with_server(() => {
    expect anonymous().post("/accounts", login("ann/lee")).status() == 400
    expect anonymous().post("/accounts", login("ann", "short")).status() == 400
    expect not anonymous().post("/accounts", login("ann")).text_at("token").is_empty()
  })
}
