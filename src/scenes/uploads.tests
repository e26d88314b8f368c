// What an upload does, whether it's saved, repeated or refused.
import json
import tasks
import server/scenarios { Reply, TestClient }
import ../main
import ./helpers/replies { is_conflict, is_upload_conflict, is_wrong_unit }
import ./helpers/requests { add_project, add_well, adopt, send, sign_up, try_fit }
import ./helpers/samples { Upload, clean, on_line, recorded, theis_a, times }
import ./helpers/stored { previous_adoptions }
import ./helpers/teams { Choices, Team, with_choices, with_team }

with main

// ## Corrections

test "a correction becomes the current upload, and the earlier one is kept" {
  with_team(Team { ann, well, .. } => {
    expect send(ann, well, on_line([1000.0, 100.0]).correcting(1)).int_at("current_upload") == 2
    expect ann.get("{well}/uploads/2").json_at("readings.0")
      == `{"number":1,"elapsed_s":100,"drawdown_m":0.5}`
    expect ann.get("{well}/uploads/1").int_at("readings.size") == 7
    expect ann.get("{well}/uploads/3").status() == 404

    listed = ann.get("{well}/uploads")
    expect listed.int_at("items.0.reading_count") == 2
    expect listed.text_at("items.1.uploaded_by") == "bo"
  })
}

test "a corrected upload withdraws the adoption, but a refused one doesn't" {
  with_team(Team { ann, bo, well, .. } => {
    fit_id = try_fit(bo, well, 4).int_at("id")
    _ = adopt(ann, well, fit_id)
    expect send(bo, well, on_line([60.0, 60.0])).status() == 400
    expect bo.get(well).int_at("adopted_fit_id") == fit_id

    corrected = send(bo, well, on_line(slope: 0.6).correcting(1))
    expect corrected.json_at("adopted_fit_id") == "null"
    expect corrected.json_at("adopted_by") == "null"
    expect adopt(ann, well, fit_id).text_at("code") == "outdated_upload"
    expect adopt(ann, well, try_fit(bo, well, 4, upload: 2).int_at("id")).status() == 200
  })
}

test "a correction of an earlier upload doesn't undo a colleague's" {
  with_choices(Choices { ann, cat, bo, well, x, .. } => {
    by_bo = clean.with_drawdown(6, 0.863)
    by_cat = clean.with_drawdown(9, 1.194)
    _ = adopt(ann, well, x)
    expect send(bo, well, by_bo.correcting(1)).status() == 201
    adopted = adopt(ann, well, try_fit(ann, well, 4, 12, upload: 2).int_at("id"))

    for corrects in [some(1), 3, none] {
      expect is_upload_conflict(send(cat, well, by_cat.correcting(corrects)), 2)
      repeated = send(bo, well, by_bo.correcting(corrects))
      expect repeated.status() == 200 and repeated.body == adopted.body
    }

    // The access test can't make a correction work twice, so this tries an outsider's. It also asks
    // by way of a project that they do belong to.
    (dee, project) = (sign_up("dee"), well.cut_text("/wells/").0)
    for path in [well, well.replace(project, add_project(dee))] {
      for number in [1, 2] {
        expect send(dee, path, by_cat.correcting(number)).status() == 404
      }
    }

    expect ann.get("{well}/uploads").int_at("items.size") == 2 and previous_adoptions() == ["{x}"]
    both = send(cat, well, by_bo.with_drawdown(9, 1.194).correcting(2))
    expect both.status() == 201 and both.int_at("current_upload") == 3
    expect both.json_at("adopted_fit_id") == "null"
  })
}

fn raw(text: Str) -> json.RawJson { json.decode<json.RawJson>(text) }

expect json.encode(Upload { ..clean, corrects: raw("null") }).ends_with(`"corrects":null}`)

test "an upload that corrects nothing is saved only as a well's first" {
  with_team(Team { bo, project, .. } => {
    (well, nothing) = (add_well(bo, project, "P90"), each(none, some(raw("null"))))
    expect send(bo, well, Upload { ..on_line(), corrects: nothing }).status() == 201
    refused = send(bo, well, Upload { ..on_line(slope: 0.6), corrects: nothing })
    expect is_upload_conflict(refused, 1)
  })
}

test "a first upload corrects none, and of eight corrections at once just one is saved" {
  with_team(Team { bo, project, .. } => {
    well = add_well(bo, project, "P90")
    expect is_upload_conflict(send(bo, well, clean.correcting(each(0, 1))), none)
    for malformed in ["1.5", `"1"`, "true", "[1]"] {
      refused = send(bo, well, Upload { ..on_line(), corrects: raw(malformed) })
      expect refused.status() == 400 and refused.text_at("field") == "corrects"
    }

    doubled = clean.with_readings(clean.readings + clean.readings)
    expect send(bo, well, doubled.correcting(1)).text_at("code") == "repeated_time"
    expect send(bo, well, clean).status() == 201

    replies =
      tasks.map_index(8, i => send(bo, well, clean.with_distance(F64(31 + i)).correcting(1)))
    expect replies.count(reply => is_upload_conflict(reply, 2)) == 7
    winner = replies.find_where(reply => reply.status() == 201) else panic("one is saved")
    listed = bo.get("{well}/uploads")
    expect listed.int_at("items.size") == 2 and listed.int_at("items.0.distance_m") == 31 + winner
  })
}

test "uploads that arrive together are all kept, if each is sent again after a conflict" {
  with_team(Team { ann, bo, well, .. } => {
    senders = [ann, bo, ann]
    numbers = tasks.map_index(3, i => {
      var seen = 1
      loop {
        reply = send(senders[i], well, on_line(slope: F64(i + 1)).correcting(seen))
        current = reply.int_at("current_upload")
        if reply.status() == 201 {
          expect current == seen + 1
          return current
        }

        expect is_conflict(reply, "upload_conflict") and current > seen
        seen = current
      }
    })

    expect numbers.sorted() == [2, 3, 4]
  })
}

// ## Repeats

test "sending the current upload again changes nothing, but an older one is a correction" {
  with_team(team => {
    (ann, well) = (team.ann, team.add_well_with("A", theis_a))
    fit_id = try_fit(ann, well, 7, 10).int_at("id")
    adopted = adopt(ann, well, fit_id)

    repeated = send(ann, well, theis_a.with_readings(theis_a.readings.reversed()))
    expect repeated.json_at("adopted_fit_id") == "{fit_id}"
    expect repeated.status() == 200 and repeated.body == adopted.body
    expect repeated.int_at("current_upload") == 1
    expect ann.get("{well}/uploads").int_at("items.size") == 1

    for (distance, number) in [(31.0, 2), (30.0, 3)] {
      corrected = send(ann, well, theis_a.with_distance(distance).correcting(number - 1))
      expect corrected.status() == 201 and corrected.int_at("current_upload") == number
      expect corrected.json_at("adopted_fit_id") == "null"
    }
  })
}

test "copies of an upload that arrive together are saved once" {
  with_team(Team { ann, bo, project, well } => {
    (senders, to) = ([ann, bo, ann], each(well, add_well(bo, project, "P90")))
    upload = on_line(slope: 0.6).correcting(if to == well { 1 } else { none })
    replies = tasks.map_index(3, i => send(senders[i], to, upload))
    expect replies.map(reply => reply.status()).sorted() == [200, 200, 201]
    expect replies.all(reply => reply.body == bo.get(to).body)
  })
}

test "a correction that's repeated under its key gets its first reply, even after another" {
  with_choices(Choices { ann, bo, well, .. } => {
    (retrying, by_bo) = (bo.with_header("idempotency-key", "k"), clean.with_distance(31.0))
    first = send(retrying, well, by_bo.correcting(1))
    expect first.status() == 201 and first.int_at("current_upload") == 2
    expect send(ann, well, clean.with_distance(32.0).correcting(2)).status() == 201

    repeated = send(retrying, well, by_bo.correcting(1))
    expect repeated.status() == 201 and repeated.body == first.body
    expect is_upload_conflict(send(bo, well, by_bo.correcting(1)), 3)
    expect bo.get("{well}/uploads").int_at("items.size") == 3
  })
}

// A way to send an upload again. Those after `by_colleague` change what was measured.
type Resending =
  | reordered
  | respelled
  | by_colleague
  | other_rate
  | other_distance
  | other_time
  | other_drawdown
  | swapped_drawdowns
  | one_fewer
  | one_more

// Numbers are changed by as little as a float can be.
fn varied(take upload: Upload, ways: [Resending], at: Int) -> Upload {
  nudge = 1.0 + F64.epsilon()
  if ways.has(:other_rate) { upload.pumping_rate_m3_s *= nudge }
  if ways.has(:other_distance) { upload.distance_m *= nudge }

  edit sent = upload.readings
  if ways.has(:other_time) { sent[at].elapsed_s *= nudge }
  if ways.has(:other_drawdown) { sent[at].drawdown_m *= nudge }
  if ways.has(:swapped_drawdowns) {
    (sent[0].drawdown_m, sent[at].drawdown_m) = (sent[at].drawdown_m, sent[0].drawdown_m)
  }

  if ways.has(:one_fewer) { _ = sent.remove(at) }
  if ways.has(:one_more) { sent.append(on_line([9000.0]).readings) }
  if ways.has(:reordered) { sent = sent[at..] + sent[..at] }
  upload
}

// Sends the same numbers, in spellings that JSON's writer never uses.
fn send_respelled(analyst: TestClient, well: Str, upload: Upload) -> Reply {
  var body = json.encode(upload)
  for (usual, other) in [(":0}", ":-0.0}"), (":50,", ":5.0e1,"), (":0.01,", ": 0.0100,")] {
    body = body.replace(usual, other)
  }

  expect body != json.encode(upload)
  analyst.post("{well}/uploads", body)
}

test "an upload withdraws the adoption exactly when it differs from the current one" (
  drawn: [Resending; 2],
  position: u8,
) {
  set_time_limit(120s)
  with_team(Team { ann, bo, well, .. } => {
    original = on_line([10.0] + times)  // Its first drawdown is 0.

    // Each way is tried alone, and then two that are drawn are tried together.
    for ways in Resending.all.map(way => copy [way][..]) + [copy drawn[..]] {
      current = ann.get(well).int_at("current_upload")
      number = send(ann, well, original.correcting(current)).int_at("current_upload")
      adopted = adopt(ann, well, try_fit(bo, well, 5, 8, upload: number).int_at("id"))
      before = ["{well}/uploads", "{well}/fits"].map(path => bo.get(path).body)

      sender = if ways.has(:by_colleague) { bo } else { ann }
      resent = varied(original, ways, 1 + Int(position) % 6).correcting(number)
      reply = if ways.has(:respelled) {
        send_respelled(sender, well, resent)
      } else {
        send(sender, well, resent)
      }

      if ways.all(way => way is :reordered | :respelled | :by_colleague) {
        expect reply.status() == 200 and reply.body == adopted.body
        expect ["{well}/uploads", "{well}/fits"].map(path => bo.get(path).body) == before
      } else {
        expect reply.status() == 201 and reply.int_at("current_upload") == number + 1
        expect reply.json_at("adopted_fit_id") == "null"
      }

      expect bo.get(well).body == reply.body
    }
  })
}

// ## Limits

test "an upload that can't be used is refused, and changes nothing" {
  with_team(Team { bo, project, well, .. } => {
    expect send(bo, well, on_line([60.0, 90.0, 60.0])).text_at("code") == "repeated_time"
    expect send(bo, well, on_line([])).status() == 400

    var at_zero = on_line()
    at_zero.readings[0].elapsed_s = 0.0
    for zeroed in [at_zero, on_line().with_distance(0.0), on_line().with_rate(0.0)] {
      expect send(bo, well, zeroed).status() == 400
    }

    expect send(bo, "{project}/wells/99", on_line()).status() == 404
    expect bo.get(well).int_at("current_upload") == 1
  })
}

fn ones(rate: F64 = 1.0, distance: F64 = 1.0, elapsed: F64 = 1.0, drawdown: F64 = 1.0) -> Upload {
  recorded([elapsed], [drawdown]).with_rate(rate).with_distance(distance)
}

test "a measurement may be at either end of its range, and no further" {
  with_team(Team { bo, well, .. } => {
    for (end, beyond) in [
      (ones(rate: 1e-9), ones(rate: 0.9e-9)),
      (ones(rate: 1.0), ones(rate: 1.001)),
      (ones(distance: 0.001), ones(distance: 0.0009)),
      (ones(distance: 1e6), ones(distance: 1.1e6)),
      (ones(elapsed: 0.001), ones(elapsed: 0.0009)),
      (ones(elapsed: 1e10), ones(elapsed: 1.1e10)),
      (ones(drawdown: -1e4), ones(drawdown: -1.1e4)),
      (ones(drawdown: 1e4), ones(drawdown: 1.1e4)),
    ] {
      for (upload, status) in [(end, 201), (beyond, 400)] {
        current = bo.get(well).int_at("current_upload")
        expect send(bo, well, upload.correcting(current)).status() == status
      }
    }
  })
}

test "a rate in litres a second is refused, and is told its unit" {
  with_team(Team { bo, project, .. } => {
    well = add_well(bo, project, "P90")
    for rate in [10.0, 1.001, 1.0 + F64.epsilon(), 5000.0] {
      expect is_wrong_unit(send(bo, well, clean.with_rate(rate)))
      expect is_wrong_unit(send(bo, well, clean.with_rate(rate).correcting(7)))
    }

    expect send(bo, well, clean.with_rate(1.0)).status() == 201
    expect is_wrong_unit(send(bo, well, clean.with_rate(10.0).correcting(1)))
    expect bo.get("{well}/uploads").int_at("items.size") == 1
  })
}
