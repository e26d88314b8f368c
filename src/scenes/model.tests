// A plain model of uploads, fits and adoptions. The proofs would pass a server that refused
// everything, and they trust `well_state.change` to load and save the right rows. This checks both,
// on two wells, while Bo's role comes and goes.
import json
import server/scenarios { TestClient }
import ../main { restart_after }
import ./helpers/replies { expect_adoption, is_close, is_conflict, is_upload_conflict }
import ./helpers/requests { accept, add_well, adopt, restore, send, set_role, trial_path, try_fit }
import ./helpers/samples { on_line }
import ./helpers/stored { previous_adoptions }
import ./helpers/teams { Team, with_team }

with main

type Person = ann | bo
type Bore = p30 | p90
type Seat = analyst | lead | outsider
type Reason = drift | boundary

// Which upload a correction says that it was made from.
type Named = current | first | next | nothing

type Step =
  | upload(Person, Bore, Named)
  | repeat_upload(Person, Bore, Named)
  | fit(Person, Bore, is_early: Bool, is_outdated: Bool, is_short: Bool)
  | adopt(Person, Bore, age: u8, reason: Reason?)
  | withdraw(Person, Bore)
  | restore(Person, Bore)
  | seat_bo(Seat)
  | restart

type Steps = List<Step> where it.size <= 24

data ModelWell {
  path: Text,
  uploads: Int = 0,
  adopted: (Int, Person, Reason?)? = none,
  previous: (Int, Reason?)? = none,
}

data ModelFit { id: Int, bore: Bore, upload: Int, by: Person, is_short: Bool }
data Model { wells: [ModelWell; 2], fits: List<ModelFit> = [], bo: Seat = :analyst }

// Readings 4 to 6 span under half a log cycle, so their fit has a warning.
const model_times: List<F64> = [60.0, 120.0, 300.0, 600.0, 1200.0, 1800.0, 7200.0]

// Each upload has a slope of its own, so a fit's line shows which one it came from.
fn slope_for(bore: Bore, upload: Int) -> F64 { 0.5 * F64(upload) + 0.1 * F64(Int(bore)) }

fn ModelWell.present(self) -> (Int, Reason?)? { @adopted.map(((id, _, reason)) => (id, reason)) }

fn ModelWell.number(self, named: Named) -> Int? {
  match named {
    :current => if @uploads == 0 { none } else { @uploads }
    :first => 1
    :next => @uploads + 1
    :nothing => none
  }
}

fn ModelWell.end_adoption(edit self) {
  @previous = @present() else @previous
  @adopted = none
}

fn Team.client(self, who: Person) -> read TestClient {
  if who is :ann { @ann } else { @bo }
}

// Returns the status that `who` is refused with, if they may not act.
fn Model.refusal(self, who: Person, needs_lead: Bool = false) -> Int? {
  if who is :ann or @bo is :lead { return none }
  if @bo is :outsider { 404 } else if needs_lead { 403 } else { none }
}

// Takes the step on the server and in the model, and compares the statuses.
fn Model.take_step(edit self, team: Team, step: Step) {
  match step {
    :upload(who, bore, named) => {
      refusal = @refusal(who)
      edit well = @wells[Int(bore)]
      expected = refusal else if well.number(named) == well.number(:current) { 201 } else { 409 }
      sent = on_line(model_times, slope_for(bore, well.uploads + 1))
      reply = send(team.client(who), well.path, sent.correcting(well.number(named)))
      expect reply.status() == expected
      if expected == 409 { expect is_upload_conflict(reply, well.uploads) }
      if expected == 201 {
        well.uploads += 1
        well.end_adoption()
      }
    }
    :repeat_upload(who, bore, named) => {
      well = @wells[Int(bore)]
      sent = on_line(model_times.reversed(), slope_for(bore, well.uploads))
      reply = send(team.client(who), well.path, sent.correcting(well.number(named)))
      expect reply.status() == (@refusal(who) else 200)
    }
    :fit(who, bore, is_early, is_outdated, is_short) => {
      well = @wells[Int(bore)]
      upload = if is_outdated { 1 } else { well.uploads }
      verdict = if upload < well.uploads { 409 } else if is_early { 422 } else { 201 }
      expected = @refusal(who) else verdict
      (first, last) = (if is_early { 3 } else { 4 }, if is_short { 6 } else { 7 })
      tried = team.client(who).get(trial_path(well.path, first, last, upload))
      expect tried.status() == (@refusal(who) else if is_early { 422 } else { 200 })
      reply = try_fit(team.client(who), well.path, first, last, upload)
      expect reply.status() == expected
      if expected == 201 {
        expect reply.json_at("quality") == tried.json_at("quality")
        @fits.insert(0, ModelFit { id: reply.int_at("id"), bore, upload, by: who, is_short })
      }
    }
    :adopt(who, bore, age, reason) => {
      fit = @fits[Int(age) % @fits.size]
      uploads = @wells[Int(bore)].uploads
      is_refused = fit.upload < uploads or (fit.is_short and reason is none)
      verdict = if fit.bore != bore { 404 } else if is_refused { 409 } else { 200 }
      expected = @refusal(who, needs_lead: true) else verdict
      reply = adopt(team.client(who), @wells[Int(bore)].path, fit.id, reason?.name)
      expect reply.status() == expected
      if expected == 200 {
        edit well = @wells[Int(bore)]
        if well.present() != some((fit.id, reason)) { well.end_adoption() }
        well.adopted = (fit.id, who, reason)
      }

      if expected == 409 {
        expect reply.text_at("code")
          == if fit.upload < uploads { "outdated_upload" } else { "reason_needed" }
      }
    }
    :withdraw(who, bore) => {
      expected = @refusal(who, needs_lead: true) else 204
      expect team.client(who).delete("{@wells[Int(bore)].path}/adoption").status() == expected
      if expected == 204 { @wells[Int(bore)].end_adoption() }
    }
    :restore(who, bore) => {
      well = @wells[Int(bore)]
      reply = restore(team.client(who), well.path)
      if @refusal(who, needs_lead: true) is some(status) {
        expect reply.status() == status
      } else if well.previous is some((id, reason)) {
        if @fits.any(fit => fit.id == id and fit.upload < well.uploads) {
          expect is_conflict(reply, "outdated_upload")
        } else {
          expect_adoption(reply, id, reason?.name, who.name)
          @wells[Int(bore)].previous = well.present()
          @wells[Int(bore)].adopted = (id, who, reason)
        }
      } else {
        expect is_conflict(reply, "no_previous_adoption")
      }
    }
    :seat_bo(:outsider) => {
      expected = if @bo is :outsider { 404 } else { 204 }
      expect team.ann.delete("{team.project}/members/bo").status() == expected
      @bo = :outsider
    }
    :seat_bo(seat) => {
      is_new = @bo is :outsider
      expect set_role(team.ann, team.project, "bo", seat.name).status()
        == if is_new { 202 } else { 204 }
      expect accept(team.bo, team.project).status() == if is_new { 204 } else { 404 }
      @bo = seat
    }
    :restart => restart_after(1h)
  }
}

fn Model.compare(self, team: Team) {
  for well in @wells {
    shown = team.ann.get(well.path)
    expect shown.int_at("current_upload") == well.uploads
    expect shown.json_at("adopted_fit_id") == json.encode(well.adopted.map(((id, _, _)) => id))
    expect shown.json_at("adopted_by") == json.encode(well.adopted.map(((_, by, _)) => by.name))
    reason = if well.adopted is some((_, _, given)) { given } else { none }
    expect shown.json_at("adoption_reason") == json.encode(reason?.name)
  }

  kept = @wells.filter_map(well => well.previous)
  expect previous_adoptions() == kept.map(((id, reason)) => match reason {
    some(given) => "{id} {given.name}"
    none => "{id}"
  })

  listed = team.ann.get("/fits")
  expect listed.int_at("items.size") == @fits.size
  expect team.bo.get("/fits").int_at("items.size") == if @bo is :outsider { 0 } else { @fits.size }
  for i, fit in @fits {
    well = @wells[Int(fit.bore)]
    is_adopted = well.adopted is some((id, _, _)) and id == fit.id
    expect listed.int_at("items.{i}.id") == fit.id
    expect listed.text_at("items.{i}.fitted_by") == fit.by.name
    expect is_close(listed, "items.{i}.line.slope_m", slope_for(fit.bore, fit.upload))
    expect listed.int_at("items.{i}.quality.warning_count") == Int(fit.is_short)
    expect listed.json_at("items.{i}.is_current") == "{fit.upload == well.uploads}"
    expect listed.json_at("items.{i}.is_adopted") == "{is_adopted}"
  }
}

test "uploads, fits and adoptions agree with a plain model" (steps: Steps) {
  set_time_limit(120s)
  with_team(team => {
    paths = Bore.all.map(bore => add_well(team.ann, team.project, bore.name))
    var model = Model { wells: [ModelWell { path: paths[0] }, ModelWell { path: paths[1] }] }

    // Each well starts with an adopted fit and a reason, so that even a short run has them to lose.
    for bore in Bore.all {
      model.take_step(team, :upload(:ann, bore, :current))
      model.take_step(
        team,
        :fit(:bo, bore, is_early: false, is_outdated: false, is_short: bore is :p90),
      )
      model.take_step(team, :adopt(:ann, bore, age: 0, reason: :drift))
    }

    // One also has a previous adoption to bring back.
    model.take_step(team, :adopt(:ann, :p90, age: 0, reason: :boundary))

    for step in steps + Bore.all.map(bore => Step.restore(:ann, bore)) {
      model.take_step(team, step)
      model.compare(team)
    }
  })
}
