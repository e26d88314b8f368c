// How someone joins a project, and when an invitation ends.
import json
import tasks
import server/scenarios { Reply, TestClient }
import ../access { Role }
import ../main { with_server }
import ./helpers/replies { wells_in }
import ./helpers/requests {
  accept, add_colleague, add_project, invitation_to, set_role, sign_up, try_fit,
}
import ./helpers/stored { rule_broken_by }
import ./helpers/teams { Team, with_team }

with main

// ## Accepting and declining

test "someone who's invited is an outsider until they accept" {
  with_team(Team { ann, bo, project, well } => {
    _ = try_fit(ann, well, 4)
    bob = sign_up("bob")
    expect set_role(ann, project, "bob", "lead").status() == 202
    received = json.object()
      .text("project", project.trim_prefix("/projects/"))
      .text("project_name", "Oude Korendijk")
      .text("role", "lead")
      .text("invited_by", "ann")
    expect bob.get("/invitations").json_at("items") == "[{received.finish()}]"
    expect bo.get("{project}/invitations").json_at("items")
      == `[{"name":"bob","role":"lead","invited_by":"ann"}]`

    for path in ["/projects", "/fits"] { expect bob.get(path).int_at("items.size") == 0 }
    for list in ["wells", "invitations"] { expect bob.get("{project}/{list}").status() == 404 }
    expect ann.delete("{project}/members/ann").status() == 409
    expect bob.delete(invitation_to(project)).status() == 204
    expect accept(bob, project).status() == 404

    expect set_role(ann, project, "bob", "lead").status() == 202
    expect bo.delete("{project}/members/bob").status() == 403
    expect ann.delete("{project}/members/bob").status() == 204
    expect accept(bob, project).status() == 404
  })
}

test "a new invitation replaces the last, and accepting uses it up" {
  with_team(Team { ann, project, well, .. } => {
    _ = try_fit(ann, well, 4)
    bob = sign_up("bob")
    for role in ["lead", "analyst"] { expect set_role(ann, project, "bob", role).status() == 202 }
    expect bob.get("/invitations").int_at("items.size") == 1
    expect accept(bob, project).status() == 204

    expect bob.get("{project}/members").json_at("items.2") == `{"name":"bob","role":"analyst"}`
    expect wells_in(bob.get("/fits")) == "P30"
    expect bob.patch(well, `{"aquifer":"Chalk"}`).status() == 403
    for path in ["/invitations", "{project}/invitations"] {
      expect bob.get(path).int_at("items.size") == 0
    }

    expect bob.delete("{project}/members/bob").status() == 204
    expect accept(bob, project).status() == 404
  })
}

test "an invitation stands when another lead leaves, and is for its own project alone" {
  with_team(Team { ann, bo, project, .. } => {
    (cy, other) = (sign_up("cy"), add_project(bo, "Dalem"))
    _ = set_role(ann, project, "cy", "lead")
    expect accept(cy, other).status() == 404
    _ = set_role(bo, other, "cy", "analyst")
    _ = set_role(ann, project, "bo", "lead")
    expect bo.delete("{project}/members/bo").status() == 204

    // The last lead can't go, so her invitation stays too.
    expect ann.delete("{project}/members/ann").status() == 409
    expect set_role(ann, project, "ann", "analyst").status() == 409

    first = cy.get("/invitations?limit=1")
    expect first.text_at("items.0.project_name") == "Dalem"
    expect cy.get("/invitations?after={first.text_at("next")}").text_at("items.0.invited_by")
      == "ann"

    retrying = cy.with_header("idempotency-key", "k")
    for _ in 0..2 { expect accept(retrying, project).status() == 204 }
    expect cy.get("{project}/members").json_at("items.1") == `{"name":"cy","role":"lead"}`
    expect cy.get("/invitations").json_at("items") == "[{first.json_at("items.0")}]"
  })
}

test "an acceptance that races a lead's change ends as if they had taken turns" {
  with_team(Team { ann, project, .. } => {
    cy = sign_up("cy")
    _ = set_role(ann, project, "cy", "analyst")
    (accepter, is_withdrawn) = (each(0, 1), each(false, true))
    statuses = tasks.map_index(2, i => {
      if i == accepter { return accept(cy, project).status() }
      if is_withdrawn { return ann.delete("{project}/members/cy").status() }
      set_role(ann, project, "cy", "lead").status()
    })

    expect ann.get("{project}/invitations").int_at("items.size") == 0
    if is_withdrawn {
      expect statuses[1 - accepter] == 204 and statuses[accepter] is 204 | 404
      expect cy.get("{project}/members").status() == 404
    } else {
      expect statuses[accepter] == 204 and statuses[1 - accepter] is 202 | 204
      expect cy.get("{project}/members").json_at("items.2") == `{"name":"cy","role":"lead"}`
    }
  })
}

test "an invitation that's accepted and declined at once is used just once" {
  with_team(Team { ann, project, .. } => {
    cy = sign_up("cy")
    _ = set_role(ann, project, "cy", "analyst")
    accepter = each(0, 1)
    statuses = tasks.map_index(2, i => {
      if i == accepter {
        accept(cy, project).status()
      } else {
        cy.delete(invitation_to(project)).status()
      }
    })

    expect statuses.sorted() == [204, 404]
    expect cy.get("/projects").int_at("items.size") == if statuses[accepter] == 204 { 1 } else { 0 }
  })
}

// ## When the sender stops leading

// Ann and Cat lead a project. Dan is an outsider, whom Cat has invited as a lead.
data Inviting { ann: TestClient, cat: TestClient, dan: TestClient, project: Text }

fn with_invitation(scene: fn(Inviting)) {
  with_team(Team { ann, project, .. } => {
    (cat, dan) = (add_colleague(ann, project, "cat", "lead"), sign_up("dan"))
    expect set_role(cat, project, "dan", "lead").status() == 202
    scene(Inviting { ann, cat, dan, project })
  })
}

type Departure = removed | left | demoted | stepped_down

fn Inviting.unseat_cat(self, how: Departure) -> Reply {
  match how {
    :removed => @ann.delete("{@project}/members/cat")
    :left => @cat.delete("{@project}/members/cat")
    :demoted => set_role(@ann, @project, "cat", "analyst")
    :stepped_down => set_role(@cat, @project, "cat", "analyst")
  }
}

test "an invitation ends when its sender stops leading, but only in that project" {
  with_invitation(team => {
    Inviting { ann, cat, dan, project } = team
    (eve, other) = (sign_up("eve"), add_project(cat, "Dalem"))
    _ = set_role(cat, other, "eve", "analyst")
    expect team.unseat_cat(each(Departure.all)).status() == 204

    expect accept(dan, project).status() == 404
    expect dan.delete(invitation_to(project)).status() == 404
    expect dan.get("/invitations").json_at("items") == "[]"
    expect ann.get("{project}/invitations").json_at("items") == "[]"
    expect accept(eve, other).status() == 204
  })
}

test "leading again revives no invitation, and whoever has accepted stays" {
  with_invitation(Inviting { ann, cat, dan, project } => {
    eve = sign_up("eve")
    for lead in [cat, ann] { _ = set_role(lead, project, "eve", "analyst") }
    expect set_role(cat, project, "cat", "analyst").status() == 204
    expect set_role(ann, project, "cat", "lead").status() == 204
    expect accept(dan, project).status() == 404 and accept(eve, project).status() == 204

    _ = set_role(cat, project, "dan", "analyst")
    expect set_role(ann, project, "cat", "lead").status() == 204
    expect accept(dan, project).status() == 204
    expect ann.delete("{project}/members/cat").status() == 204
    expect dan.get("{project}/members").json_at("items.2") == `{"name":"dan","role":"analyst"}`
  })
}

test "the database itself refuses an invitation whose sender isn't a lead" {
  with_invitation(_ => {
    rule = "invitation_is_from_lead"
    expect rule_broken_by("delete from st_seat where who = 'cat'") == rule
    expect rule_broken_by("update st_seat set role = 'analyst' where who = 'cat'") == rule
    expect rule_broken_by("update invitation set invited_by = 'bo'") == rule
  })
}

test "no invitation outlasts its sender's lead, even if it's sent or accepted at that moment" {
  with_invitation(team => {
    Inviting { ann, cat, dan, project } = team
    (eve, how, turn) = (sign_up("eve"), each(Departure.all), each(0..3))
    statuses = tasks.map_index(3, n => match (n + turn) % 3 {
      0 => team.unseat_cat(how).status()
      1 => set_role(cat, project, "eve", "lead").status()
      else => accept(dan, project).status()
    })

    [unseated, invited, accepted] =
      [0, 1, 2].map(i => statuses[(i + 3 - turn) % 3]) else panic("there are three calls")
    expect unseated == 204 and accepted is 204 | 404
    expect invited == 202 or invited == if how is :removed | :left { 404 } else { 403 }
    expect ann.get("{project}/invitations").json_at("items") == "[]"
    expect accept(dan, project).status() == 404 and accept(eve, project).status() == 404
    expect dan.get("/projects").int_at("items.size") == if accepted == 204 { 1 } else { 0 }
  })
}

// ## A plain model of who is in one project, and who is invited to it

type Joiner = ann | bo | cy

type Move =
  | set_role(by: Joiner, who: Joiner, role: Role)
  | remove(by: Joiner, who: Joiner)
  | accept(Joiner)
  | decline(Joiner)

type Moves = List<Move> where it.size <= 24

data Roster { roles: [Role?; 3], invited: [(Role, Joiner)?; 3] }

// Makes the move in the model, and returns the status that it should get.
fn Roster.make(edit self, move: Move) -> Int {
  match move {
    :set_role(by, who, role) => {
      own_role = @roles[Int(by)] else return 404
      if own_role is not :lead { return 403 }
      if @roles[Int(who)] is not none { return @reseat(who, role) }
      @invited[Int(who)] = (role, by)
      202
    }
    :remove(by, who) => {
      own_role = @roles[Int(by)] else return 404
      if own_role is not :lead and who != by { return 403 }
      if @roles[Int(who)] is not none { return @reseat(who, none) }
      if @invited[Int(who)].take() is none { 404 } else { 204 }
    }
    :accept(who) => {
      (role, _) = @invited[Int(who)].take() else return 404
      @reseat(who, role)
    }
    :decline(who) => if @invited[Int(who)].take() is none { 404 } else { 204 }
  }
}

fn Roster.reseat(edit self, who: Joiner, role: Role?) -> Int {
  var roles = @roles
  roles[Int(who)] = role
  if not roles.has(some(Role.lead)) { return 409 }
  @roles = roles
  for edit invitation in @invited {
    if invitation is some((_, by)) and roles[Int(by)] != some(Role.lead) { invitation = none }
  }

  204
}

fn Roster.compare(self, clients: [TestClient], project: Str) {
  members = Joiner.all.filter_map(who => {
    json.object().text("name", who.name).text("role", (try @roles[Int(who)]).name).finish()
  })

  invitees = Joiner.all.filter_map(who => {
    (role, by) = try @invited[Int(who)]
    json.object()
      .text("name", who.name)
      .text("role", role.name)
      .text("invited_by", by.name)
      .finish()
  })

  for i, client in clients {
    expect client.get("/invitations").int_at("items.size")
      == if @invited[i] is none { 0 } else { 1 }
    for (list, items) in [("members", members), ("invitations", invitees)] {
      reply = client.get("{project}/{list}")
      if @roles[i] is none {
        expect reply.status() == 404
      } else {
        expect reply.json_at("items") == "[{items.join(",")}]"
      }
    }
  }
}

test "nobody joins a project but by accepting a lead's invitation" (moves: Moves) {
  set_time_limit(120s)
  with_server(() => {
    clients = Joiner.all.map(who => sign_up(who.name))
    project = add_project(clients[0])
    var roster = Roster { roles: [:lead, none, none], invited: [none; 3] }

    // There are two leads and an invitee from the start, so that even a short run has a use for
    // them.
    opening: List<Move> = [
      :set_role(:ann, :bo, :lead),
      :accept(:bo),
      :set_role(:ann, :cy, :analyst),
    ]
    for move in opening + moves {
      reply = match move {
        :set_role(by, who, role) => set_role(clients[Int(by)], project, who.name, role.name)
        :remove(by, who) => clients[Int(by)].delete("{project}/members/{who.name}")
        :accept(who) => accept(clients[Int(who)], project)
        :decline(who) => clients[Int(who)].delete(invitation_to(project))
      }

      expect reply.status() == roster.make(move)
      roster.compare(clients, project)
    }
  })
}
