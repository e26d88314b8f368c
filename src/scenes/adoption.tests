// Adopting a fit and withdrawing it. uploads.tests has what an upload does to an adoption.
import error
import json
import tasks
import ../main
import ./helpers/replies { ids_in }
import ./helpers/requests { add_colleague, add_well, adopt, search_by, send, trial_path, try_fit }
import ./helpers/samples { barrier, clean, on_line }
import ./helpers/stored { run_sql }
import ./helpers/teams { Team, with_team }

with main

test "only a lead adopts a fit, and it replaces the last" {
  with_team(Team { ann, bo, project, well } => {
    (long, short) = (try_fit(bo, well, 4).int_at("id"), try_fit(bo, well, 5).int_at("id"))
    expect adopt(bo, well, long).status() == 403
    expect adopt(ann, well, long).text_at("adopted_by") == "ann"
    expect adopt(ann, well, short).int_at("adopted_fit_id") == short
    expect bo.get("{project}/fits/{long}").json_at("is_adopted") == "false"
    expect bo.get("{project}/fits/{short}").json_at("is_adopted") == "true"

    expect bo.delete("{well}/adoption").status() == 403
    expect ann.delete("{well}/adoption").status() == 204
    expect bo.get(well).json_at("adopted_fit_id") == "null"
  })
}

test "another well's fit can't be adopted" {
  with_team(Team { ann, project, well, .. } => {
    other = add_well(ann, project, "P90")
    _ = send(ann, other, on_line())
    expect adopt(ann, other, try_fit(ann, well, 4).int_at("id")).status() == 404
  })
}

test "an adoption that races a correction never survives it" {
  with_team(Team { ann, bo, well, .. } => {
    fit_id = try_fit(bo, well, 4).int_at("id")
    adopter = each(0, 1)
    statuses = tasks.map_index(2, i => {
      if i == adopter { return adopt(ann, well, fit_id).status() }
      send(bo, well, on_line(slope: 0.6).correcting(1)).status()
    })

    expect statuses[1 - adopter] == 201 and statuses[adopter] is 200 | 409
    expect ann.get(well).json_at("adopted_fit_id") == "null"
  })
}

test "the database itself refuses an adopted fit from an earlier upload, or a reason for nothing" {
  with_team(Team { bo, well, .. } => {
    fit_id = try_fit(bo, well, 4).int_at("id")
    _ = send(bo, well, on_line(slope: 0.6).correcting(1))
    expect run_sql("update well set adopted_fit_id = {fit_id}") fails error.Error {
      cause: :foreign_key(_),
      ..,
    }

    expect run_sql("update well set adoption_reason = 'None'") fails error.Error {
      cause: :constraint(_),
      ..,
    }
  })
}

// ## Reasons

test "a fit with a warning needs a reason, and each adoption replaces the last one's" {
  with_team(team => {
    (ann, well) = (team.ann, team.add_well_with("C", clean))
    [long, short] = [12, 6].map(last => try_fit(team.bo, well, 4, last).int_at("id"))
      else panic("there are two fits")
    first = adopt(ann, well, long)
    expect first.status() == 200 and first.json_at("adoption_reason") == "null"

    refused = adopt(ann, well, short)
    expect refused.status() == 409 and refused.text_at("code") == "reason_needed"
    expect refused.json_at("warnings") == `["short_span"]`
    expect ann.put("{well}/adoption", "\{\"fit_id\":{short},\"reason\":null}").body == refused.body
    for bad in ["", " ", "a\0"] { expect adopt(ann, well, short, bad).status() == 400 }
    expect ann.get(well).body == first.body

    for reason in ["Logger drifted after 30 min", "The pump was refuelled"] {
      expect adopt(ann, well, short, reason).text_at("adoption_reason") == reason
      expect adopt(ann, well, short).status() == 409
      expect team.bo.get("{team.project}/wells").text_at("items.0.adoption_reason") == reason
    }

    expect adopt(ann, well, long).body == first.body
    expect adopt(ann, well, long, "It matches the cores").text_at("adoption_reason")
      == "It matches the cores"
    expect adopt(ann, well, long).body == first.body

    _ = adopt(ann, well, short, "Logger drifted after 30 min")
    expect ann.delete("{well}/adoption").status() == 204
    expect ann.get(well).json_at("adoption_reason") == "null"
  })
}

test "a reason outlasts a repeated upload but not a correction, and other refusals come first" {
  with_team(team => {
    (ann, bo, well) = (team.ann, team.bo, team.add_well_with("D", barrier))
    _ = adopt(ann, team.well, try_fit(bo, team.well, 4).int_at("id"))
    (fit_id, reason) = (try_fit(bo, well, 9, 12).int_at("id"), "Only the late data are trusted")
    expect adopt(bo, well, fit_id).status() == 403
      and adopt(bo, well, fit_id, reason).status() == 403
    expect adopt(ann, team.well, fit_id).status() == 404
    expect adopt(ann, well, fit_id, reason).status() == 200
    expect ids_in(search_by(bo, "is_adopted and warning_count > 0")) == [fit_id]

    tried = bo.get(trial_path(well, 9, 12))
    expect send(bo, well, barrier).text_at("adoption_reason") == reason
    expect ann.patch(well, `{"aquifer":"Chalk"}`).text_at("adoption_reason") == reason

    corrected = send(bo, well, barrier.with_drawdown(1, 0.333).correcting(1))
    expect corrected.json_at("adopted_fit_id") == "null"
    expect corrected.json_at("adoption_reason") == "null"
    expect adopt(ann, well, fit_id).text_at("code") == "outdated_upload"
    expect bo.get(trial_path(well, 9, 12)).body == tried.body
  })
}

test "when leads adopt at once, the well shows one lead's fit with that lead's reason" {
  with_team(team => {
    well = team.add_well_with("C", clean)
    leads = [team.ann, add_colleague(team.ann, team.project, "cy", "lead"), team.ann]
    ids = [(4, 6), (4, 12), (5, 7)].map(
      ((first, last)) => try_fit(team.bo, well, first, last).int_at("id")
    )
    reasons: [Str?; 3] = ["Early data", none, "Middle data"]
    turn = each(0..3)
    replies = tasks.map_index(3, n => {
      i = (n + turn) % 3
      reply = adopt(leads[i], well, ids[i], reasons[i])
      expect reply.int_at("adopted_fit_id") == ids[i]
      expect reply.json_at("adoption_reason") == json.encode(reasons[i])
      reply.body
    })

    expect replies.has(team.bo.get(well).body)
  })
}
