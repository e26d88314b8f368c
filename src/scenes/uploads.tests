// What an upload does, whether it's saved, repeated or refused.
import json
import tasks
import ../main
import ./helpers/replies { is_conflict, is_upload_conflict, is_wrong_unit }
import ./helpers/requests {
  add_project, add_well, adopt, send_rate, send_readings, sign_up, try_fit,
}
import ./helpers/samples { drawdowns_a, mended, on_line, theis_readings, times, upload_body }
import ./helpers/stored { previous_adoptions }
import ./helpers/teams { Choices, Team, add_theis_well, with_choices, with_team }

with main

// ## Corrections

test "a correction becomes the current upload, and the earlier one is kept" {
  with_team(Team { ann, well, .. } => {
    expect ann.post("{well}/uploads", upload_body([1000.0, 100.0], corrects: 1))
        .int_at("current_upload")
      == 2
    expect ann.get("{well}/uploads/2").json_at("readings.0")
      == `{"number":1,"elapsed_s":100,"drawdown_m":0.5}`
    expect ann.get("{well}/uploads/1").int_at("readings.size") == 7
    expect ann.get("{well}/uploads/3").status() == 404

    listed = ann.get("{well}/uploads")
    expect listed.int_at("items.0.reading_count") == 2
    expect listed.text_at("items.1.uploaded_by") == "bo"
  })
}

test "a corrected upload withdraws the adoption, but a refused one doesn't" {
  with_team(Team { ann, bo, well, .. } => {
    fit_id = try_fit(bo, well, 4).int_at("id")
    _ = adopt(ann, well, fit_id)
    expect bo.post("{well}/uploads", upload_body([60.0, 60.0])).status() == 400
    expect bo.get(well).int_at("adopted_fit_id") == fit_id

    corrected = bo.post("{well}/uploads", upload_body(slope: 0.6, corrects: 1))
    expect corrected.json_at("adopted_fit_id") == "null"
    expect corrected.json_at("adopted_by") == "null"
    expect adopt(ann, well, fit_id).text_at("code") == "outdated_upload"
    expect adopt(ann, well, try_fit(bo, well, 4, upload: 2).int_at("id")).status() == 200
  })
}

test "a correction of an earlier upload doesn't undo a colleague's" {
  with_choices(Choices { ann, cat, bo, well, x, .. } => {
    by_bo = (6, 0.863)
    by_cat = (9, 1.194)
    _ = adopt(ann, well, x)
    expect send_readings(bo, well, mended([by_bo]), corrects: 1).status() == 201
    adopted = adopt(ann, well, try_fit(ann, well, 4, 12, upload: 2).int_at("id"))

    for corrects in [some(1), 3, none] {
      expect is_upload_conflict(send_readings(cat, well, mended([by_cat]), corrects: corrects), 2)
      repeated = send_readings(bo, well, mended([by_bo]), corrects: corrects)
      expect repeated.status() == 200 and repeated.body == adopted.body
    }

    // The access test can't make a correction work twice, so this tries an outsider's. It also asks
    // by way of a project that they do belong to.
    (dee, project) = (sign_up("dee"), well.cut_text("/wells/").0)
    for path in [well, well.replace(project, add_project(dee))] {
      for number in [1, 2] {
        expect send_readings(dee, path, mended([by_cat]), corrects: number).status() == 404
      }
    }

    expect ann.get("{well}/uploads").int_at("items.size") == 2 and previous_adoptions() == ["{x}"]
    both = send_readings(cat, well, mended([by_bo, by_cat]), corrects: 2)
    expect both.status() == 201 and both.int_at("current_upload") == 3
    expect both.json_at("adopted_fit_id") == "null"
  })
}

test "an upload that corrects nothing is saved only as a well's first" {
  with_team(Team { bo, project, .. } => {
    (well, field) = (add_well(bo, project, "P90"), each("", `"corrects":null,`))
    expect bo.post("{well}/uploads", "\{{field}{upload_body()[1..]}").status() == 201
    refused = bo.post("{well}/uploads", "\{{field}{upload_body(slope: 0.6)[1..]}")
    expect is_upload_conflict(refused, 1)
  })
}

test "a first upload corrects none, and of eight corrections at once just one is saved" {
  with_team(Team { bo, project, .. } => {
    (well, sent) = (add_well(bo, project, "P90"), mended([]))
    expect is_upload_conflict(send_readings(bo, well, sent, corrects: each(0, 1)), none)
    for malformed in ["1.5", `"1"`, "true", "[1]"] {
      refused = bo.post("{well}/uploads", "\{\"corrects\":{malformed},{upload_body()[1..]}")
      expect refused.status() == 400 and refused.text_at("field") == "corrects"
    }

    expect send_readings(bo, well, sent + sent, corrects: 1).text_at("code") == "repeated_time"
    expect send_readings(bo, well, sent).status() == 201

    replies = tasks.map_index(8, i => send_readings(bo, well, sent, F64(31 + i), corrects: 1))
    expect replies.count(reply => is_upload_conflict(reply, 2)) == 7
    winner = replies.find_where(reply => reply.status() == 201) else panic("one is saved")
    listed = bo.get("{well}/uploads")
    expect listed.int_at("items.size") == 2 and listed.int_at("items.0.distance_m") == 31 + winner
  })
}

test "uploads that arrive together are all kept, if each is sent again after a conflict" {
  with_team(Team { ann, bo, well, .. } => {
    senders = [ann, bo, ann]
    numbers = tasks.map_index(3, i => {
      var seen = 1
      loop {
        reply = senders[i].post("{well}/uploads", upload_body(slope: F64(i + 1), corrects: seen))
        current = reply.int_at("current_upload")
        if reply.status() == 201 {
          expect current == seen + 1
          return current
        }

        expect is_conflict(reply, "upload_conflict") and current > seen
        seen = current
      }
    })

    expect numbers.sorted() == [2, 3, 4]
  })
}

// ## Repeats

test "sending the current upload again changes nothing, but an older one is a correction" {
  with_team(team => {
    (ann, well) = (team.ann, add_theis_well(team, "A", drawdowns_a))
    fit_id = try_fit(ann, well, 7, 10).int_at("id")
    adopted = adopt(ann, well, fit_id)
    series_a = theis_readings(drawdowns_a)

    repeated = send_readings(ann, well, series_a.reversed())
    expect repeated.json_at("adopted_fit_id") == "{fit_id}"
    expect repeated.status() == 200 and repeated.body == adopted.body
    expect repeated.int_at("current_upload") == 1
    expect ann.get("{well}/uploads").int_at("items.size") == 1

    for (distance, number) in [(31.0, 2), (30.0, 3)] {
      corrected = send_readings(ann, well, series_a, distance, corrects: number - 1)
      expect corrected.status() == 201 and corrected.int_at("current_upload") == number
      expect corrected.json_at("adopted_fit_id") == "null"
    }
  })
}

test "copies of an upload that arrive together are saved once" {
  with_team(Team { ann, bo, project, well } => {
    (senders, to) = ([ann, bo, ann], each(well, add_well(bo, project, "P90")))
    body = upload_body(slope: 0.6, corrects: if to == well { 1 } else { none })
    replies = tasks.map_index(3, i => senders[i].post("{to}/uploads", body))
    expect replies.map(reply => reply.status()).sorted() == [200, 200, 201]
    expect replies.all(reply => reply.body == bo.get(to).body)
  })
}

// A way to send an upload again. Those after `by_colleague` change what was measured.
type Resending =
  | reordered
  | respelled
  | by_colleague
  | other_rate
  | other_distance
  | other_time
  | other_drawdown
  | swapped_drawdowns
  | one_fewer
  | one_more

// The first drawdown is 0, and numbers are changed by as little as a float can be.
fn resent_body(ways: [Resending], at: Int, corrects: Int) -> Text {
  nudge = 1.0 + F64.epsilon()
  var rate = 0.01, distance = 50.0, sent = on_line([10.0] + times)
  if ways.has(:other_rate) { rate *= nudge }
  if ways.has(:other_distance) { distance *= nudge }
  if ways.has(:other_time) { sent[at].elapsed_s *= nudge }
  if ways.has(:other_drawdown) { sent[at].drawdown_m *= nudge }
  if ways.has(:swapped_drawdowns) {
    (sent[0].drawdown_m, sent[at].drawdown_m) = (sent[at].drawdown_m, 0.0)
  }

  if ways.has(:one_fewer) { _ = sent.remove(at) }
  if ways.has(:one_more) { sent.append(on_line([9000.0])) }
  if ways.has(:reordered) { sent = sent[at..] + sent[..at] }

  body = json.object().put("pumping_rate_m3_s", rate).put("distance_m", distance)
  text = body.put("readings", sent).int("corrects", corrects).finish()
  if not ways.has(:respelled) { return text }
  text.replace(":0}", ":-0.0}").replace(":50,", ":5.0e1,").replace(":0.01,", ": 0.0100,")
}

test "an upload withdraws the adoption exactly when it differs from the current one" (
  drawn: [Resending; 2],
  position: u8,
) {
  set_time_limit(120s)
  with_team(Team { ann, bo, well, .. } => {
    // Each way is tried alone, and then two that are drawn are tried together.
    for ways in Resending.all.map(way => copy [way][..]) + [copy drawn[..]] {
      original = resent_body([], 1, corrects: ann.get(well).int_at("current_upload"))
      number = ann.post("{well}/uploads", original).int_at("current_upload")
      adopted = adopt(ann, well, try_fit(bo, well, 5, 8, upload: number).int_at("id"))
      before = ["{well}/uploads", "{well}/fits"].map(path => bo.get(path).body)

      sender = if ways.has(:by_colleague) { bo } else { ann }
      reply =
        sender.post("{well}/uploads", resent_body(ways, 1 + Int(position) % 6, corrects: number))
      if ways.all(way => way is :reordered | :respelled | :by_colleague) {
        expect reply.status() == 200 and reply.body == adopted.body
        expect ["{well}/uploads", "{well}/fits"].map(path => bo.get(path).body) == before
      } else {
        expect reply.status() == 201 and reply.int_at("current_upload") == number + 1
        expect reply.json_at("adopted_fit_id") == "null"
      }

      expect bo.get(well).body == reply.body
    }
  })
}

// ## Limits

test "an upload that can't be used is refused, and changes nothing" {
  with_team(Team { bo, project, well, .. } => {
    expect bo.post("{well}/uploads", upload_body([60.0, 90.0, 60.0])).text_at("code")
      == "repeated_time"
    expect bo.post("{well}/uploads", upload_body([])).status() == 400
    for field in [`"elapsed_s":60`, `"distance_m":50`, `"pumping_rate_m3_s":0.01`] {
      zeroed = upload_body().replace("{field},", "{field.cut(':').0}:0,")
      expect bo.post("{well}/uploads", zeroed).status() == 400
    }

    expect bo.post("{project}/wells/99/uploads", upload_body()).status() == 404
    expect bo.get(well).int_at("current_upload") == 1
  })
}

test "a measurement may be at either end of its range, and no further" {
  with_team(Team { bo, well, .. } => {
    ends = [
      ("pumping_rate_m3_s", "1e-9", "0.9e-9"),
      ("pumping_rate_m3_s", "1", "1.001"),
      ("distance_m", "0.001", "0.0009"),
      ("distance_m", "1e6", "1.1e6"),
      ("elapsed_s", "0.001", "0.0009"),
      ("elapsed_s", "1e10", "1.1e10"),
      ("drawdown_m", "-1e4", "-1.1e4"),
      ("drawdown_m", "1e4", "1.1e4"),
    ]

    ones = `{"pumping_rate_m3_s":1,"distance_m":1,"readings":[{"elapsed_s":1,"drawdown_m":1}]}`
    for (field, end, beyond) in ends {
      for (value, status) in [(end, 201), (beyond, 400)] {
        measured = ones.replace("{field}\":1", "{field}\":{value}")
        body = "\{\"corrects\":{bo.get(well).int_at("current_upload")},{measured[1..]}"
        expect bo.post("{well}/uploads", body).status() == status
      }
    }
  })
}

test "a rate in litres a second is refused, and is told its unit" {
  with_team(Team { bo, project, .. } => {
    well = add_well(bo, project, "P90")
    for rate in [10.0, 1.001, 1.0 + F64.epsilon(), 5000.0] {
      expect is_wrong_unit(send_rate(bo, well, rate))
      expect is_wrong_unit(send_rate(bo, well, rate, corrects: 7))
    }

    expect send_rate(bo, well, 1.0).status() == 201
    expect is_wrong_unit(send_rate(bo, well, 10.0, corrects: 1))
    expect bo.get("{well}/uploads").int_at("items.size") == 1
  })
}
