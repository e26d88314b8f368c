// Inputs that several routes share: texts, and a list's parameters.
import json
import server/scenarios { anonymous }
import ../main
import ./helpers/requests {
  add_project, add_well, adopt, comment, login, save_search, send, set_role, sign_up, trial_path,
  try_fit,
}
import ./helpers/samples { on_line }
import ./helpers/teams { Team, with_team }

with main

test "a text may be as long as its limit, and no longer" {
  with_team(Team { ann, bo, project, well } => {
    fit_id = try_fit(bo, well, 4).int_at("id")
    fit = "{project}/fits/{fit_id}"
    for (extra, status) in [(1, 400), (0, 201)] {
      name = "é".repeat(100 + extra)
      well_body = json.object().text("name", name).text("aquifer", "Sand").finish()
      expect bo.post("{project}/wells", well_body).status() == status
      expect comment(bo, fit, "é".repeat(4000 + extra)).status() == status
      expect adopt(ann, well, fit_id, "é".repeat(4000 + extra)).status()
        == if extra == 0 { 200 } else { 400 }
      expect save_search(bo, "Long", "is_adopted".pad_end(2000 + extra)).status() == status
      expect anonymous().post("/accounts", login("a".repeat(64 + extra))).status() == status
      expect anonymous().post("/accounts", login("cy", "kq7#vz2m"[extra..])).status() == status
    }
  })
}

test "every list but a search takes only after and limit" {
  with_team(Team { ann, bo, project, well } => {
    // Each list gets two items.
    _ = add_project(ann, "Dalem")
    _ = add_well(bo, project, "P90")
    _ = send(bo, well, on_line(slope: 0.6).correcting(1))
    ids = [4, 5].map(first => try_fit(bo, well, first, upload: 2).int_at("id"))
    searches = ["All", "Again"].map(name => save_search(ann, name, "").int_at("id"))
    fit = "{project}/fits/{ids[0]}"
    outsiders = ["dan", "eve"].map(name => {
      outsider = sign_up(name)
      _ = set_role(ann, project, name, "analyst")
      _ = set_role(outsider, add_project(outsider, name), "ann", "analyst")
      _ = comment(bo, fit, "Ask {name}")
      outsider
    })

    for list in [
      "/projects",
      "/invitations",
      "/searches",
      "/searches/{searches[0]}/fits",
      "{project}/members",
      "{project}/invitations",
      "{project}/wells",
      "{well}/uploads",
      "{well}/fits",
      "{fit}/comments",
    ] {
      (all, first) = (ann.get(list), ann.get("{list}?limit=1"))
      rest = ann.get("{list}?limit=5&after={first.text_at("next")}")
      expect first.json_at("items") == "[{all.json_at("items.0")}]"
      expect rest.json_at("items") == "[{all.json_at("items.1")}]"

      for name in ["aquifer", "warning_count", "filter", "sort", "Limit"] {
        for query in ["{name}=Sand", "limit=1&{name}=0"] {
          refused = ann.get("{list}?{query}")
          expect refused.status() == 400 and refused.text_at("field") == name
        }
      }

      if list.starts_with(project) {
        expect outsiders[1].get("{list}?aquifer=Sand").status() == 404
      }
    }
  })
}

test "an unknown parameter is refused before a missing row is" {
  with_team(Team { bo, project, well, .. } => {
    for path in [
      "{project}/wells/99/fits",
      "{project}/wells/99/uploads",
      "{project}/fits/99/comments",
      trial_path(well, 4, 12, upload: 9),
    ] {
      expect bo.get(path).status() == 404
      refused = bo.get(if path.contains("?") { "{path}&x=1" } else { "{path}?x=1" })
      expect refused.status() == 400 and refused.text_at("field") == "x"
    }
  })
}

test "a page has up to 100 items, and a limit has to be 1 to 100" {
  with_team(Team { ann, project, .. } => {
    for n in 0..100 { _ = add_well(ann, project, "Well {n}") }
    for query in ["", "?limit=100"] {
      page = ann.get("{project}/wells{query}")
      expect page.int_at("items.size") == 100
      expect ann.get("{project}/wells?after={page.text_at("next")}").int_at("items.size") == 1
    }

    for limit in [0, 101] {
      refused = ann.get("{project}/wells?limit={limit}")
      expect refused.status() == 400 and refused.text_at("field") == "limit"
    }
  })
}
