// Comments on a fit.
import ../main
import ./helpers/requests { comment, try_fit }
import ./helpers/teams { Team, with_team }

with main

test "a fit's comments are listed in order, with their authors" {
  with_team(Team { ann, bo, project, well } => {
    fit = "{project}/fits/{try_fit(bo, well, 4).int_at("id")}"
    other = "{project}/fits/{try_fit(bo, well, 5).int_at("id")}"
    expect comment(ann, fit, "Is there a boundary after an hour?").status() == 201
    expect comment(bo, fit, "The slope doesn't change.").status() == 201
    expect comment(bo, fit, " ").status() == 400
    expect comment(bo, "{project}/fits/99", "Hello").status() == 404

    listed = bo.get("{fit}/comments")
    expect listed.int_at("items.size") == 2 and listed.text_at("items.0.author") == "ann"
    expect listed.text_at("items.1.body") == "The slope doesn't change."
    expect bo.get("{other}/comments").int_at("items.size") == 0
  })
}
