// Trying a window without saving it.
import ../main
import ./helpers/replies { expect_quality, is_close, rounds_to }
import ./helpers/requests { add_project, add_well, send, sign_up, trial_path, try_fit }
import ./helpers/samples { barrier, clean, day_times, recorded }
import ./helpers/teams { Team, with_team }

with main

test "a trial shows a window's line, quality and residuals, and saves nothing" {
  with_team(Team { bo, project, .. } => {
    well = add_well(bo, project, "H")
    _ = send(bo, well, recorded([100_000.0, 1000.0, 10_000.0], [2.5, 1.5, 1.8]))
    tried = bo.get(trial_path(well, 1, 3))
    expect tried.status() == 200 and is_close(tried, "line.slope_m", 0.5)
    expect_quality(tried, [2.0, 0.189, 0.8, 0.133], ["scattered", "bent", "misses_early"])
    for i, (elapsed_s, drawdown_m, fifteenths) in [
      (1e3, 1.5, 1.0),
      (1e4, 1.8, -2.0),
      (1e5, 2.5, 1.0),
    ] {
      expect tried.int_at("readings.{i}.number") == i + 1
      expect is_close(tried, "readings.{i}.elapsed_s", elapsed_s)
      expect is_close(tried, "readings.{i}.drawdown_m", drawdown_m)
      expect is_close(tried, "readings.{i}.residual_m", fifteenths / 15.0)
    }

    expect bo.get("{well}/fits").int_at("items.size") == 0
  })
}

test "a trial shows the readings before its window, even once the upload is corrected" {
  with_team(team => {
    (bo, well) = (team.bo, team.add_well_with("D", barrier))
    tried = bo.get(trial_path(well, 9, 12))
    expect tried.int_at("readings.size") == 12
    expect rounds_to(tried, "readings.0.residual_m", 0.627)
    expect rounds_to(tried, "readings.4.residual_m", 0.199)
    expect rounds_to(tried, "readings.4.u", 0.0755, place: 1e-4)
    expect rounds_to(tried, "line.transmissivity_m2_s", 0.002664, place: 1e-6)
    expect_quality(tried, [0.778, 0.004, 0.042, 0.290], ["misses_early"])

    saved = try_fit(bo, well, 9, 12)
    for part in ["line", "largest_u", "quality"] {
      expect saved.json_at(part) == tried.json_at(part)
    }

    expect send(bo, well, clean.correcting(1)).status() == 201
    expect bo.get(trial_path(well, 9, 12)).body == tried.body
    expect bo.get(trial_path(well, 9, 12, upload: 2)).json_at("quality.warnings") == "[]"
  })
}

test "a trial is rejected just as saving its window is" {
  with_team(team => {
    (bo, well) = (team.bo, team.add_well_with("D", barrier))
    named = bo.get(trial_path(well, 4, 12))
    expect named.int_at("earliest_kept.number") == 9
    expect named.int_at("earliest_kept.last_reading") == 12

    backwards = barrier.readings.map(reading => reading.drawdown_m).reversed()
    falling = team.add_well_with("F", recorded(day_times, backwards))
    for (to, first, last, code) in [
      (well, 4, 12, "too_early"),
      (well, 12, 9, "too_short"),
      (well, 9, 13, "no_such_reading"),
      (well, -1, 12, "no_such_reading"),
      (falling, 9, 12, "no_line"),
    ] {
      tried = bo.get(trial_path(to, first, last))
      expect tried.status() == 422 and tried.text_at("code") == code
      expect tried.body == try_fit(bo, to, first, last).body
    }
  })
}

test "a trial takes a member, an upload that exists, and just its two parameters" {
  with_team(Team { bo, project, well, .. } => {
    for (query, field) in [
      ("first_reading=4", "last_reading"),
      ("last_reading=7", "first_reading"),
      ("first_reading=&last_reading=7", "first_reading"),
      ("first_reading=4.5&last_reading=7", "first_reading"),
      ("first_reading=4&last_reading=end", "last_reading"),
      ("first_reading=4&last_reading=7&last_reading=6", "last_reading"),
      ("first_reading=4&last_reading=7&limit=1", "limit"),
    ] {
      refused = bo.get("{well}/uploads/1/trial?{query}")
      expect refused.status() == 400 and refused.text_at("field") == field
    }

    expect bo.get(trial_path(well, 4, 7, upload: 2)).status() == 404
    expect bo.get(trial_path(add_well(bo, project, "P90"), 4, 7)).status() == 404

    // The access test can't tell whose numbers a trial shows, so this also asks by way of a project
    // that the outsider does belong to.
    cy = sign_up("cy")
    for path in [well, well.replace(project, add_project(cy))] {
      expect cy.get(trial_path(path, 4, 7)).status() == 404
    }
  })
}
