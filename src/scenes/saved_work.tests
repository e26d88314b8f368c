// What a team has saved is never changed or lost.
import server/scenarios { day, power_loss, start, wait }
import ../main
import ./helpers/requests { adopt, comment, save_search, send, try_fit }
import ./helpers/samples { on_line }
import ./helpers/stored { rule_broken_by }
import ./helpers/teams { Team, with_team }

with main

test "all of a team's work is as they left it, the day after a power failure" {
  with_team(Team { ann, bo, project, well } => {
    earlier = "{project}/fits/{try_fit(bo, well, 4).int_at("id")}"
    _ = comment(ann, earlier, "The logger drifted.")
    _ = send(bo, well, on_line(slope: 0.6).correcting(1))
    fit_id = try_fit(bo, well, 4, upload: 2).int_at("id")
    _ = adopt(ann, well, fit_id)
    saved = "/searches/{save_search(bo, "Adopted", "is_adopted", "well").int_at("id")}"

    paths = [
      "/projects",
      "{project}/members",
      well,
      "{well}/uploads",
      "{well}/uploads/1",
      "{well}/uploads/2",
      "{well}/fits",
      "{earlier}/comments",
      "/searches",
      "{saved}/fits",
    ]
    before = paths.map(path => bo.get(path).body)
    power_loss()
    wait(day)
    start([])

    for i, path in paths {
      expect bo.get(path).status() == 200 and bo.get(path).body == before[i]
    }

    expect bo.get(well).int_at("adopted_fit_id") == fit_id
    expect bo.get(well).text_at("adopted_by") == "ann"
    expect bo.get("{earlier}/comments").text_at("items.0.body") == "The logger drifted."
    expect bo.get("{saved}/fits").int_at("items.0.id") == fit_id

    // They can carry on from there, in the same roles.
    next = try_fit(bo, well, 5, upload: 2).int_at("id")
    expect adopt(bo, well, next).status() == 403 and adopt(ann, well, next).status() == 200
  })
}

test "the database itself refuses to change or remove an upload, a fit, its quality or a comment" {
  with_team(Team { bo, project, well, .. } => {
    // Nothing refers to the first upload, and only its quality to the second fit, so no foreign key
    // gets in the rules' way.
    _ = send(bo, well, on_line(slope: 0.6).correcting(1))
    _ = comment(bo, "{project}/fits/{try_fit(bo, well, 4, upload: 2).int_at("id")}", "Good")
    _ = try_fit(bo, well, 5, upload: 2)

    expect rule_broken_by("update upload set distance_m = 5") == "upload_is_final"
    expect rule_broken_by("delete from upload where number = 1") == "upload_is_kept"
    expect rule_broken_by("update fit set storativity = 1") == "fit_is_final"
    expect rule_broken_by("""
      with its_quality as (delete from fit_quality where fit_id = 2) delete from fit where id = 2
      """)
      == "fit_is_kept"
    expect rule_broken_by("update fit_quality set bend = 0") == "quality_is_final"
    expect rule_broken_by("delete from fit_quality") == "quality_is_kept"
    expect rule_broken_by("update comment set body = 'Bad'") == "comment_is_final"
    expect rule_broken_by("delete from comment") == "comment_is_kept"
  })
}
