// Saving a window's fit, or rejecting it.
import server/scenarios { Reply, day }
import ../main { restart_after }
import ./helpers/replies { expect_quality, ids_in, is_close, is_conflict, rounds_to }
import ./helpers/requests { add_well, adopt, save_search, search_by, send, trial_path, try_fit }
import ./helpers/samples {
  Reading, barrier, clean, on_line, recorded, river, theis_a, theis_b, times,
}
import ./helpers/teams { Choices, Team, with_choices, with_team }

with main

// ## Saving

test "a late window is saved, and colleagues find it the next day" {
  with_team(Team { ann, bo, project, well } => {
    saved = try_fit(bo, well, 4)
    expect saved.status() == 201
    expect is_close(saved, "line.transmissivity_m2_s", 3.664678e-3)
    expect is_close(saved, "line.storativity", 3.298210e-5)
    expect is_close(saved, "largest_u", 0.009375)
    expect saved.int_at("from_s") == 600 and saved.int_at("to_s") == 7200

    restart_after(day)
    expect ann.get("{project}/fits/{saved.int_at("id")}").body == saved.body
    expect ann.get("{well}/fits").text_at("items.0.fitted_by") == "bo"
  })
}

test "a window has to be a rising run of the current upload's readings" {
  with_team(Team { bo, project, well, .. } => {
    expect try_fit(bo, well, 6).text_at("code") == "too_short"
    expect try_fit(bo, well, 4, 8).text_at("code") == "no_such_reading"
    expect try_fit(bo, well, 4, upload: 2).status() == 404
    expect try_fit(bo, add_well(bo, project, "P90"), 4).status() == 404

    _ = send(bo, well, on_line(slope: -0.5).correcting(1))
    expect try_fit(bo, well, 4).text_at("code") == "outdated_upload"
    expect try_fit(bo, well, 4, upload: 2).text_at("code") == "no_line"
  })
}

test "a window of an outdated or missing upload is refused for that, before it's judged" {
  with_choices(Choices { ann, well, .. } => {
    _ = send(ann, well, clean.with_rate(0.02).correcting(1))
    for (first, last, code) in [
      (4, 5, "too_short"),
      (1, 5, "too_early"),
      (4, 13, "no_such_reading"),
    ] {
      expect is_conflict(try_fit(ann, well, first, last), "outdated_upload")
      tried = ann.get(trial_path(well, first, last))
      expect tried.status() == 422 and tried.text_at("code") == code
    }

    expect try_fit(ann, well, 4, 5, upload: 3).status() == 404
  })
}

test "the same readings in another order give the same line" {
  with_team(Team { bo, well, .. } => {
    before = try_fit(bo, well, 4)
    _ = send(bo, well, on_line(slope: 0.6).correcting(1))
    _ = send(bo, well, on_line(times.reversed()).correcting(2))
    expect try_fit(bo, well, 4, upload: 3).json_at("line") == before.json_at("line")

    listed = bo.get("{well}/fits")
    expect listed.json_at("items.0.is_current") == "true"
    expect listed.json_at("items.1.is_current") == "false"
  })
}

test "a retry doesn't save a fit twice, even if a reply is lost" {
  with_team(Team { bo, well, .. } => {
    retrying = bo.with_header("idempotency-key", "k")
    _ = simulate(only: [:lost_reply], () => try_fit(retrying, well, 4))
    expect try_fit(retrying, well, 4).status() == 201
    expect bo.get("{well}/fits").int_at("items.size") == 1
  })
}

// ## The window that a rejection names

test "an early window is rejected, with the earliest point that can be kept" {
  with_team(Team { bo, well, .. } => {
    rejected = try_fit(bo, well, 2)
    expect rejected.status() == 422 and rejected.text_at("code") == "too_early"
    expect is_close(rejected, "trial.transmissivity_m2_s", 3.664678e-3)
    expect rejected.int_at("earliest_kept.number") == 4
    expect rejected.int_at("earliest_kept.elapsed_s") == 600
    expect is_close(rejected, "earliest_kept.u", 0.009375)

    _ = send(bo, well, on_line(times[..3]).correcting(1))
    expect try_fit(bo, well, 1, 3, upload: 2).json_at("earliest_kept") == "null"
    expect bo.get("{well}/fits").int_at("items.size") == 0
  })
}

test "starting again at the earliest point that can be kept gives a fit" {
  with_team(team => {
    (ann, well) = (team.ann, team.add_well_with("A", theis_a))
    rejected = try_fit(ann, well, 1, 10)
    expect rejected.status() == 422 and rejected.text_at("code") == "too_early"

    saved = try_fit(ann, well, rejected.int_at("earliest_kept.number"), 10)
    expect saved.status() == 201
    expect is_close(saved, "line.transmissivity_m2_s", 0.001003, share: 1e-3)
    expect adopt(ann, well, saved.int_at("id")).status() == 200

    expect rejected.int_at("earliest_kept.number") == 7
    expect rejected.int_at("earliest_kept.elapsed_s") == 3600
    expect rejected.int_at("earliest_kept.last_reading") == 10
    expect is_close(rejected, "earliest_kept.u", 0.00494, share: 1e-3)
  })
}

test "a rejection keeps the window's end if it can, or else tries the upload's" {
  with_team(team => {
    (a, b) = (team.add_well_with("A", theis_a), team.add_well_with("B", theis_b))
    rejected = try_fit(team.ann, b, 1, 10)
    expect rejected.text_at("code") == "too_early" and rejected.json_at("earliest_kept") == "null"

    for (last, named_last) in [(9, 9), (8, 10), (4, 10)] {
      named = try_fit(team.ann, a, 1, last)
      expect named.int_at("earliest_kept.number") == 7
      expect named.int_at("earliest_kept.last_reading") == named_last
      expect try_fit(team.ann, a, 7, named_last).status() == 201
    }
  })
}

// ## Readings that go on after the pump stops

// C's readings for the day after the pump stopped.
const recovery: List<Reading> = recorded(
  [86_460.0, 86_700.0, 87_300.0, 90_000.0, 93_600.0, 100_800.0, 115_200.0, 172_800.0],
  [1.146, 0.9, 0.726, 0.512, 0.408, 0.309, 0.22, 0.11],
).readings

// Returns the window that's named in place of this one, having tried both and saved it.
fn named_for(team: Team, sent: [Reading], first: Int, last: Int) -> (Int, Int) {
  name = "{sent.size} readings from {first} to {last}"
  well = team.add_well_with(name, clean.with_readings(sent))
  rejected = try_fit(team.bo, well, first, last)
  expect rejected.status() == 422 and rejected.text_at("code") == "too_early"
  expect team.bo.get(trial_path(well, first, last)).body == rejected.body

  (start, end) =
    (rejected.int_at("earliest_kept.number"), rejected.int_at("earliest_kept.last_reading"))
  expect is_close(try_fit(team.bo, well, start, end), "line.transmissivity_m2_s", 0.005, 0.01)
  (start, end)
}

test "a rejection names a window that ends before a day of recovery" {
  with_team(Team { bo, project, .. } => {
    well = add_well(bo, project, "C")
    _ = send(bo, well, clean.with_readings(clean.readings + recovery))
    rejected = try_fit(bo, well, 1, 5)
    expect rejected.status() == 422 and rejected.text_at("code") == "too_early"
    expect rejected.json_at("earliest_kept") != "null"
    expect rejected.int_at("earliest_kept.number") == 4
    expect rejected.int_at("earliest_kept.elapsed_s") == 600
    expect rejected.int_at("earliest_kept.last_reading") == 12
    expect rounds_to(rejected, "earliest_kept.u", 0.00674, place: 1e-5)
    expect bo.get(trial_path(well, 1, 5)).body == rejected.body
    expect rounds_to(try_fit(bo, well, 4, 12), "line.transmissivity_m2_s", 0.005006, place: 1e-6)
  })
}

test "a rejection tries the window's end, the latest greatest drawdown, and the upload's end" {
  with_team(team => {
    recovering = clean.readings + recovery
    expect named_for(team, recovering, 1, 8) == (4, 8)
    expect named_for(team, recovering[..15], 1, 5) == (4, 12)

    tied = recovering + [Reading { elapsed_s: 86_430.0, drawdown_m: 1.478 }]
    expect named_for(team, tied, 1, 5) == (4, 13)

    // This spike is the greatest drawdown, and comes before the window.
    expect named_for(team, clean.with_drawdown(1, 2.0).readings, 3, 5) == (4, 12)
  })
}

// ## Quality

// Saves D's 9 to 12, C's 4 to 12, C's 4 to 6 and E's 4 to 12, and returns the replies.
fn save_day_fits(team: Team) -> List<Reply> {
  (c, d) = (team.add_well_with("C", clean), team.add_well_with("D", barrier))
  [(d, 9, 12), (c, 4, 12), (c, 4, 6), (team.add_well_with("E", river), 4, 12)].map(
    ((well, first, last)) => try_fit(team.bo, well, first, last)
  )
}

test "a fit is saved whatever its warnings, and shows its quality wherever it's shown" {
  with_team(team => {
    saved = save_day_fits(team)
    expect saved.all(reply => reply.status() == 201)
    expect_quality(saved[1], [2.158, 0.001, 0.004, 0.029], [])

    expect rounds_to(saved[2], "quality.log_cycles", 0.477)
    expect rounds_to(saved[2], "quality.bend", -0.005)
    expect saved[2].json_at("quality.warnings") == `["short_span"]`

    expect_quality(
      saved[3],
      [2.158, 0.332, -1.648, -2.859],
      ["scattered", "bent", "misses_early", "odd_storativity"],
    )
    expect rounds_to(saved[3], "line.storativity", 3.23e-9, place: 1e-11)

    search = save_search(team.ann, "All", "").int_at("id")
    expect team.ann.get("{team.project}/fits/{saved[3].int_at("id")}").body == saved[3].body
    for list in [
      "{team.project}/wells/{saved[3].int_at("well_id")}/fits",
      "/fits",
      "/searches/{search}/fits",
    ] {
      expect team.ann.get(list).json_at("items.0") == saved[3].body
    }
  })
}

test "fits are found and sorted by their quality" {
  with_team(team => {
    [d, long_c, short_c, e] =
      save_day_fits(team).map(reply => reply.int_at("id")) else panic("there are four fits")
    expect ids_in(search_by(team.bo, "warning_count = 0")) == [long_c]
    expect ids_in(search_by(team.bo, "bend < -0.2")) == [e]
    expect ids_in(team.bo.get("/fits?sort=-early_gap")) == [d, long_c, short_c, e]
    expect search_by(team.bo, `warnings = "[]"`).status() == 400
    expect team.bo.get("/fits?sort=warnings").status() == 400

    saved = save_search(team.bo, "Doubtful", "warning_count > 0", "log_cycles").int_at("id")
    expect ids_in(team.bo.get("/searches/{saved}/fits")) == [short_c, d, e]
  })
}
