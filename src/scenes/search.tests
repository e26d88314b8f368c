// Searching for fits, and saved searches.
import json
import ../main { with_server }
import ./helpers/replies { fits_in, ids_in, rounds_to, wells_in }
import ./helpers/requests {
  add_colleague, add_project, add_well, adopt, save_search, search_by, send, sign_up, try_fit,
}
import ./helpers/samples { clean, on_line, times }
import ./helpers/teams { Team, with_team }

with main

// Gives the team three fits, whose transmissivities are about 0.0037 (P30), 0.018 (C1) and
// 0.00092 (C2). C1 and C2 are in another project, which Bo isn't in.
fn add_three_fits(team: Team) {
  _ = adopt(team.ann, team.well, try_fit(team.bo, team.well, 4).int_at("id"))
  other = add_project(team.ann, "Dalem")
  for (name, slope) in [("C1", 0.1), ("C2", 2.0)] {
    well = add_well(team.ann, other, name, "Chalk")
    _ = send(team.ann, well, on_line(slope: slope))
    _ = try_fit(team.ann, well, 4)
  }
}

// Gives the team five fits, which differ in every field, and returns them newest first.
fn add_varied_fits(team: Team) -> List<Map<Text, Text>> {
  add_three_fits(team)
  well = add_well(team.bo, team.project, "P90")
  _ = send(team.bo, well, on_line(slope: 0.7))
  _ = try_fit(team.bo, well, 5)
  _ = send(team.bo, well, on_line(times + [9000.5]).with_distance(9e5).correcting(1))
  _ = try_fit(team.bo, well, 6, 8, upload: 2)
  fits_in(team.ann.get("/fits"))
}

// ## Filters

test "fits are found by aquifer, well and transmissivity range" {
  with_team(team => {
    add_three_fits(team)
    ann = team.ann
    expect wells_in(ann.get("/fits")) == "C2 C1 P30"
    expect wells_in(search_by(ann, `aquifer = "Chalk"`)) == "C2 C1"
    expect wells_in(search_by(ann, `well = "C1"`)) == "C1"
    expect wells_in(search_by(ann, "transmissivity_m2_s >= 1e-3 and transmissivity_m2_s <= 0.01"))
      == "P30"
    expect wells_in(search_by(ann, "is_adopted")) == "P30"
    expect search_by(ann, each("depth > 3", `well > 3`, "well =", "well = \"\0\"")).status() == 400
  })
}

test "a search finds a T that has been corrected, unless it asks for is_current" {
  with_team(team => {
    (ann, well) = (team.ann, team.add_well_with("C", clean))
    first = try_fit(ann, well, 4, 12)
    expect rounds_to(first, "line.transmissivity_m2_s", 0.005006, place: 1e-6)
    _ = send(ann, well, clean.with_rate(0.02).correcting(1))
    second = try_fit(ann, well, 4, 12, upload: 2)
    expect rounds_to(second, "line.transmissivity_m2_s", 0.010012, place: 1e-6)

    in_range = "transmissivity_m2_s >= 1e-3 and transmissivity_m2_s <= 1e-2"
    found = search_by(ann, in_range)
    expect ids_in(found) == [first.int_at("id")] and found.json_at("items.0.is_current") == "false"
    expect ids_in(search_by(ann, "{in_range} and is_current")).is_empty()
  })
}

test "an analyst's fits are found by the name that they signed up with" {
  with_team(Team { ann, project, well, .. } => {
    _ = try_fit(add_colleague(ann, project, "Dana"), well, 4)
    expect wells_in(search_by(ann, `fitted_by = "Dana"`)) == "P30"
    expect wells_in(search_by(ann, `fitted_by != "Dana"`)) == ""
  })
}

// The fields come from the reply, so this also covers one that's added later.
test "a fit is found by each value that it shows" {
  with_team(team => {
    all = add_varied_fits(team)
    expect all.size == 5 and all[0].size == 24
    for fit in all {
      for name, value in fit {
        literal = if name == "fitted_at" { value.trim_chars("\"") } else { value[..] }
        expect fits_in(search_by(team.ann, "{name} = {literal}"))
          == all.filter(other => other[name] == value)
        expect fits_in(search_by(team.ann, "{name} != {literal}"))
          == all.filter(other => other[name] != value)
      }
    }
  })
}

test "a search reaches only the projects that the caller is in" {
  with_team(team => {
    add_three_fits(team)
    expect wells_in(search_by(team.bo, `true or aquifer = "Chalk"`)) == "P30"
    _ = team.ann.delete("{team.project}/members/bo")
    expect wells_in(team.bo.get("/fits")) == ""
  })
}

// ## Sorting and paging

test "a search is sorted and paged" {
  with_team(team => {
    add_three_fits(team)
    by_size = "/fits?sort=-transmissivity_m2_s&limit=2"
    first = team.ann.get(by_size)
    expect wells_in(first) == "C1 P30"
    expect wells_in(team.ann.get("{by_size}&after={first.text_at("next")}")) == "C2"
  })
}

// Numbers are compared as numbers. Texts, times and Bools are in the order of their JSON.
fn is_in_order(a: Str, b: Str) -> Bool {
  if a.to_float() is some(x) and b.to_float() is some(y) { x <= y } else { a <= b }
}

test "fits are sorted by each value that they show, and paging loses none" {
  with_team(team => {
    all = add_varied_fits(team)
    for name, _ in all[0] {
      expect all.any(fit => fit[name] != all[0][name])
      var page = team.ann.get("/fits?sort={name}&limit=2"), found = fits_in(page)
      for _ in 0..2 {
        page = team.ann.get("/fits?sort={name}&limit=2&after={page.text_at("next")}")
        found.append(fits_in(page))
      }

      expect found.size == 5 and all.all(fit => found.has(fit))
      for i in 1..5 { expect is_in_order(found[i - 1][name], found[i][name]) }
    }
  })
}

// ## Unknown parameters

test "a search by an unknown parameter is refused, and doesn't return every fit" {
  with_team(team => {
    add_three_fits(team)
    refused = team.ann.get("/fits?aquifer=Sand")
    expect refused.status() == 400 and refused.text_at("field") == "aquifer"
    expect refused.text_at("error").contains("aquifer")
  })
}

test "a search takes its four parameters, and names any other" (drawn: Text, position: u8) {
  set_time_limit(120s)
  with_team(team => {
    shown = add_varied_fits(team)[0].keys()
    after = team.ann.get("/fits?sort=id&limit=1").text_at("next")
    known = [("filter", "true"), ("sort", "id"), ("after", after[..]), ("limit", "2")]
    pairs = known.map(((name, value)) => "{name}={value}")
    expect fits_in(team.ann.get("/fits?{pairs.join("&")}")).size == 2
    expect fits_in(team.ann.get("/fits?&%6Cimit=2&")).size == 2

    for name in shown
        + ["Filter", "filter[]", "sort ", "limit=2", "a&limit", drawn.first_bytes(40)] {
      if known.any(((known_name, _)) => known_name == name) { continue }
      var query = copy pairs
      query.insert(Int(position) % 5, name.percent_encode() + ["=Sand", "=", ""][Int(position) % 3])
      if query.has("") { continue }  // With no name and no "=", there's no parameter.

      refused = team.ann.get("/fits?{query.join("&")}")
      expect refused.status() == 400
      expect json.parse(refused.body).at("field").opt_text() == if name == "" { none } else { name }
    }
  })
}

// ## Saved searches

test "a saved search finds later fits, and is its owner's alone" {
  with_team(team => {
    (ann, bo) = (team.ann, team.bo)
    saved = "/searches/{save_search(ann, "Chalk", `aquifer = "Chalk"`, "well").int_at("id")}"
    add_three_fits(team)
    expect wells_in(ann.get("{saved}/fits")) == "C1 C2"
    expect ann.get("/searches").text_at("items.0.filter") == `aquifer = "Chalk"`

    expect bo.get("/searches").int_at("items.size") == 0
    expect bo.get("{saved}/fits").status() == 404 and bo.delete(saved).status() == 404
    expect ann.delete(saved).status() == 204 and ann.get("{saved}/fits").status() == 404
  })
}

test "a search is saved only if it can be run, and its name is free" {
  with_server(() => {
    ann = sign_up("ann")
    expect save_search(ann, "Deep", "depth > 100").status() == 400
    expect save_search(ann, "Deep", "is_adopted", "depth").status() == 400
    expect save_search(ann, "Deep", "is_adopted").status() == 201
    expect save_search(ann, "Deep", "is_current").status() == 409
  })
}
