// Signing up and in, passwords and sessions.
import json
import tasks
import server/scenarios { Reply, TestClient, anonymous, as_user, day }
import ../main { restart_after, with_server }
import ./helpers/replies { fits_in }
import ./helpers/requests { accept, login, save_search, search_by, set_role, sign_up, try_fit }
import ./helpers/teams { Team, with_team }

with main

fn sign_in(name: Str, password: Str = "correct horse battery") -> Reply {
  anonymous().post("/session", login(name, password))
}

fn change_password(analyst: TestClient, new: Str, current: Str = "correct horse battery") -> Reply {
  analyst.put(
    "/password",
    json.object().text("password", current).text("new_password", new).finish(),
  )
}

// ## Names

test "a name has one owner, however it's capitalized" {
  with_server(() => {
    names = ["ann", "Ann"]
    statuses = tasks.map_index(2, i => anonymous().post("/accounts", login(names[i])).status())
    expect statuses.sorted() == [201, 409]
    expect anonymous().post("/accounts", login("ANN")).text_at("code") == "name_taken"
  })
}

test "a sign-up needs a plain name and a real password" {
  with_server(() => {
    expect anonymous().post("/accounts", login("ann/lee")).status() == 400
    expect anonymous().post("/accounts", login("ann", "short")).status() == 400
    expect not anonymous().post("/accounts", login("ann")).text_at("token").is_empty()
  })
}

// Each bit of `capitals` chooses the case of one character.
fn spelled(name: Str, capitals: u8) -> Text {
  List
    .filled_by(name.size, i => {
      letter = name[i..i + 1]
      if (capitals >> (i % 8)) & 1 == 1 { letter.upper_ascii() } else { letter.lower_ascii() }
    })
    .join("")
}

// The fields come from the reply, so this also covers a name that a fit comes to show later.
test "an analyst's name means the same person everywhere, however it's capitalized" (
  signed_up: u8,
  typed: u8,
) {
  set_time_limit(120s)
  with_team(Team { ann, bo, project, well } => {
    name = spelled("dana.lee", typed)
    _ = sign_up(spelled("dana.lee", signed_up))
    expect anonymous().post("/accounts", login(name)).status() == 409
    dana = as_user("dana").with_login(anonymous().post("/session", login(name)))
    expect set_role(ann, project, name, "lead").status() == 202
    expect ann.delete("{project}/members/{name}").status() == 204
    expect set_role(ann, project, name, "lead").status() == 202
    expect accept(dana, project).status() == 204
    expect set_role(ann, project, name, "analyst").status() == 204

    _ = try_fit(bo, well, 4)
    _ = try_fit(dana, well, 5)
    [by_dana, by_bo] = fits_in(ann.get("/fits")) else panic("there are two fits")
    fields = by_dana.keys().filter(field => by_dana[field] == `"dana.lee"`)
    expect not fields.is_empty()

    comparisons = [
      ("= '{name}'", by_dana),
      ("!= '{name}'", by_bo),
      ("in ('cy', '{name}')", by_dana),
      ("not in ('cy', '{name}')", by_bo),
      (">= '{name}'", by_dana),
      ("< '{name}'", by_bo),
      ("contains '{name}'", by_dana),
    ]

    for field in fields {
      for (comparison, found) in comparisons {
        filter = "{field} {comparison}"
        expect fits_in(search_by(ann, filter)) == [found]
        saved = save_search(ann, filter, filter).int_at("id")
        expect fits_in(ann.get("/searches/{saved}/fits")) == [found]
      }
    }

    expect dana.delete("{project}/members/{name}").status() == 204
    expect dana.get(well).status() == 404
  })
}

// ## Sessions

test "signing in takes the right password, and signing out ends just that session" {
  with_server(() => {
    laptop = sign_up("ann")
    expect anonymous().post("/session", login("ann", "not her password")).status() == 401
    expect anonymous().post("/session", login("bo")).status() == 401

    tablet = as_user("ann").with_login(anonymous().post("/session", login("Ann")))
    expect tablet.delete("/session").status() == 204
    expect tablet.delete("/session").status() == 401
    expect laptop.delete("/session").status() == 204
  })
}

test "an analyst stays signed in at 20 places, and another sign-in ends one" {
  with_server(() => {
    for (name, sign_ins, status) in [("dan", 19, 200), ("eve", 20, 401)] {
      first = sign_up(name)
      for _ in 0..sign_ins { expect sign_in(name).status() == 201 }
      expect first.get("/projects").status() == status
    }
  })
}

test "a session outlasts a long weekend, but not an idle week" {
  with_server(() => {
    (ann, bo) = (sign_up("ann"), sign_up("bo"))
    restart_after(day * 4)
    expect ann.delete("/session").status() == 204
    restart_after(day * 4)
    expect bo.delete("/session").status() == 401
  })
}

test "a session that's used every week still ends after 30 days" {
  with_server(() => {
    ann = sign_up("ann")
    for pause in [day * 7 - 1h, day * 7 - 1h, day * 7 - 1h, day * 7 - 1h, day * 2 + 3h] {
      restart_after(pause)
      expect ann.get("/projects").status() == 200
    }

    restart_after(2h)
    expect ann.get("/projects").status() == 401
  })
}

// ## Changing a password

test "changing a password takes the old one, and ends just that analyst's other sessions" {
  with_server(() => {
    (laptop, bo) = (sign_up("ann"), sign_up("bo"))
    tablet = as_user("ann").with_login(sign_in("ann"))
    wrong = change_password(laptop, "a new long phrase", "not her password")
    expect wrong.status() == 401 and wrong.body == sign_in("ann", "not her password").body
    short = change_password(laptop, "short")
    expect short.status() == 400 and short.text_at("code") == "bad_password"
    for client in [laptop, tablet] { expect client.get("/projects").status() == 200 }

    expect change_password(laptop, "a new long phrase").status() == 204
    expect laptop.get("/projects").status() == 200 and tablet.get("/projects").status() == 401
    expect sign_in("ann").status() == 401 and sign_in("ann", "a new long phrase").status() == 201
    expect bo.get("/projects").status() == 200 and sign_in("bo").status() == 201
  })
}

test "a new password is refused just as it would be at sign-up" {
  with_server(() => {
    bad = each("", "kq7#vz2", "iloveyou", "dana.lee-2", "Dana.Lee-2", "x".repeat(4097))
    at_sign_up = anonymous().post("/accounts", login("dana.lee-2", bad))
    refused = change_password(sign_up("dana.lee-2"), bad)
    expect refused.status() == 400 and refused.body == at_sign_up.body
    expect sign_in("dana.lee-2").status() == 201
  })
}

test "wrong passwords are slowed alike, and counted together, at sign-in and at a change" {
  with_server(() => {
    ann = sign_up("ann")
    (every_nth, started) = (each(1, 2, 99), Clock.now())
    for n in 1..=15 {
      guess = "wrong guess {n}"
      reply = if n % every_nth == 0 {
        change_password(ann, "a new long phrase", guess)
      } else {
        sign_in("ann", guess)
      }

      expect reply.status() == 401
    }

    // Five are free, and then there's one every 1.5 s.
    expect 14s <= Clock.now() - started <= 17s
  })
}

test "of two changes at once, one wins, and only its session and password go on" {
  with_server(() => {
    clients = [sign_up("ann"), as_user("ann").with_login(sign_in("ann"))]
    is_same_session = each(false, true)
    statuses = tasks.map_index(2, i => {
      change_password(clients[if is_same_session { 0 } else { i }], "new phrase {i}").status()
    })

    expect statuses.sorted() == [204, 401]
    for i, status in statuses {
      expect sign_in("ann", "new phrase {i}").status() == if status == 204 { 201 } else { 401 }
      goes_on = if is_same_session { i == 0 } else { status == 204 }
      expect clients[i].get("/projects").status() == if goes_on { 200 } else { 401 }
    }
  })
}

test "a sign-in that races a change of password gets no lasting session" {
  with_server(() => {
    (ann, changer) = (sign_up("ann"), each(0, 1))
    replies = tasks.map_index(2, i => {
      if i == changer { change_password(ann, "a new long phrase") } else { sign_in("ann") }
    })

    expect replies[changer].status() == 204
    raced = replies[1 - changer]
    expect raced.status() == 401
      or as_user("ann").with_login(raced).get("/projects").status() == 401
  })
}
