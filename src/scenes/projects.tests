// Projects and their members. invitations.tests has how someone joins.
import tasks
import server/scenarios { anonymous }
import ../main { with_server }
import ./helpers/replies { is_conflict }
import ./helpers/requests { add_colleague, add_project, set_role, sign_up }
import ./helpers/teams { Team, with_team }

with main

test "whoever starts a project leads it, and nobody else sees it" {
  with_server(() => {
    (ann, bo) = (sign_up("ann"), sign_up("bo"))
    project = add_project(ann)
    expect ann.get("/projects").text_at("items.0.name") == "Oude Korendijk"
    expect ann.get("{project}/members").json_at("items") == `[{"name":"ann","role":"lead"}]`

    expect bo.get("/projects").int_at("items.size") == 0
    expect bo.get("{project}/members").status() == 404
    expect anonymous().get("/projects").status() == 401
  })
}

test "only a lead adds or removes colleagues, but anyone may leave" {
  with_server(() => {
    ann = sign_up("ann")
    project = add_project(ann)
    (bo, cy) = (add_colleague(ann, project, "bo"), add_colleague(ann, project, "cy"))
    expect set_role(ann, project, "nobody", "analyst").status() == 404
    expect set_role(bo, project, "bo", "lead").status() == 403
    expect bo.delete("{project}/members/cy").status() == 403
    expect cy.get("{project}/members").int_at("items.size") == 3

    expect ann.delete("{project}/members/cy").status() == 204
    expect cy.get("{project}/members").status() == 404
    expect bo.delete("{project}/members/bo").status() == 204
    expect bo.get("/projects").int_at("items.size") == 0
  })
}

test "a project keeps a lead, even if both of its leads step down at once" {
  with_server(() => {
    ann = sign_up("ann")
    project = add_project(ann)
    expect ann.delete("{project}/members/ann").status() == 409

    leads = [("ann", ann), ("bo", add_colleague(ann, project, "bo", "lead"))]
    statuses =
      tasks.map_index(2, i => set_role(leads[i].1, project, leads[i].0, "analyst").status())
    expect statuses.sorted() == [204, 409]
  })
}

test "a lead who steps down again under the same key is told that it's already done" {
  with_team(Team { ann, project, .. } => {
    retrying = add_colleague(ann, project, "cat", "lead").with_header("idempotency-key", "k")
    expect set_role(retrying, project, "cat", "analyst").status() == 204
    expect is_conflict(set_role(retrying, project, "cat", "analyst"), "already_done")
  })
}
