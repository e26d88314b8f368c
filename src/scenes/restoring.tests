// A well's previous adoption, and bringing it back.
import error
import json
import tasks
import ../main { restart_after }
import ./helpers/replies { expect_adoption, ids_in, is_conflict }
import ./helpers/requests {
  add_project, add_well, adopt, restore, search_by, send, sign_up, try_fit,
}
import ./helpers/samples { barrier, clean, river }
import ./helpers/stored { previous_adoptions, run_sql }
import ./helpers/teams { Choices, with_choices, with_team }

with main

// ## What's kept

test "a well keeps the last adoption that was replaced or withdrawn, and doesn't show it" {
  with_choices(Choices { ann, cat, bo, well, x, y, .. } => {
    first = adopt(ann, well, x)
    _ = adopt(cat, well, x)
    expect previous_adoptions().is_empty()

    _ = adopt(ann, well, x, "Longest window")
    _ = adopt(cat, well, x, "Longest window")
    expect previous_adoptions() == ["{x}"]
    expect adopt(ann, well, x).body == first.body
    expect previous_adoptions() == ["{x} Longest window"]

    for _ in 0..2 {
      _ = ann.delete("{well}/adoption")
      expect previous_adoptions() == ["{x}"]
    }

    _ = adopt(ann, well, y, "Late data")
    expect send(bo, well, clean).status() == 200
    expect previous_adoptions() == ["{x}"]
    for i, upload in [barrier, river] {
      corrected = send(bo, well, upload.correcting(i + 1))
      expect corrected.status() == 201 and not corrected.contains("Late data")
      expect previous_adoptions() == ["{y} Late data"]
    }
  })
}

test "the database itself refuses a previous adoption with no fit" {
  with_team(_ => {
    expect run_sql("update well set previous_fit_id = 1") fails error.Error {
      cause: :foreign_key(_),
      ..,
    }

    expect run_sql("update well set previous_reason = 'None'") fails error.Error {
      cause: :constraint(_),
      ..,
    }
  })
}

// ## Restoring

test "any lead restores a fit with its reason, and restoring again swaps them back" {
  with_choices(Choices { ann, cat, bo, well, x, z, .. } => {
    _ = adopt(ann, well, z, "Logger drifted after 30 min")
    replacing = adopt(ann, well, x)
    restored = restore(cat, well)
    expect_adoption(restored, z, "Logger drifted after 30 min", "cat")
    expect bo.get(well).body == restored.body
    expect ids_in(search_by(bo, "is_adopted")) == [z]
    expect restore(ann, well).body == replacing.body
    expect_adoption(bo.get(well), x, none)
  })
}

test "restoring a withdrawn adoption uses it up" {
  with_choices(Choices { ann, well, x, .. } => {
    expect is_conflict(restore(ann, well), "no_previous_adoption")
    _ = adopt(ann, well, x, "Longest window")
    expect is_conflict(restore(ann, well), "no_previous_adoption")

    for _ in 0..2 { expect ann.delete("{well}/adoption").status() == 204 }
    expect_adoption(restore(ann, well), x, "Longest window")
    expect is_conflict(restore(ann, well), "no_previous_adoption")
    expect_adoption(ann.get(well), x, "Longest window")
  })
}

test "restoring reaches back only one adoption" {
  with_choices(Choices { ann, well, x, y, z, .. } => {
    for fit_id in [x, y] { _ = adopt(ann, well, fit_id) }
    _ = adopt(ann, well, z, "Early data only")
    expect_adoption(restore(ann, well), y, none)
    expect_adoption(restore(ann, well), z, "Early data only")
    expect_adoption(restore(ann, well), y, none)
  })
}

test "restoring brings back a reason that was overwritten, even by two leads" {
  with_choices(Choices { ann, cat, well, x, .. } => {
    _ = adopt(ann, well, x, "Agrees with P90")
    for lead in [ann, cat] { expect adopt(lead, well, x, "oops").status() == 200 }
    expect_adoption(restore(ann, well), x, "Agrees with P90")
  })
}

test "restoring an adoption that has been made again changes just who adopted it" {
  with_choices(Choices { ann, cat, well, x, .. } => {
    _ = adopt(ann, well, x, "Longest window")
    _ = ann.delete("{well}/adoption")
    _ = adopt(ann, well, x, "Longest window")
    expect_adoption(restore(cat, well), x, "Longest window", "cat")
    expect_adoption(restore(ann, well), x, "Longest window")
  })
}

test "restoring ignores a body" {
  with_choices(Choices { ann, well, x, y, .. } => {
    for fit_id in [x, y] { _ = adopt(ann, well, fit_id) }
    body = json.object().int("fit_id", y).finish()
    expect_adoption(ann.post("{well}/adoption/restore", body), x, none)
  })
}

test "refusals and a restart leave the previous adoption for restoring" {
  with_choices(Choices { ann, bo, well, x, y, z, .. } => {
    for fit_id in [x, y] { _ = adopt(ann, well, fit_id) }
    expect is_conflict(adopt(ann, well, z), "reason_needed")
    expect restore(bo, well).status() == 403

    // An outsider can't reach it by way of a project of their own, either.
    (dee, project) = (sign_up("dee"), well.cut_text("/wells/").0)
    expect restore(dee, well).status() == 404
    expect restore(dee, well.replace(project, add_project(dee))).status() == 404
    expect is_conflict(restore(ann, add_well(ann, project, "P90")), "no_previous_adoption")
    expect_adoption(ann.get(well), y, none)

    restart_after(1h)
    expect_adoption(restore(ann, well), x, none)
  })
}

test "restoring never adopts a fit whose upload has been corrected" {
  with_choices(Choices { ann, bo, well, x, y, .. } => {
    for fit_id in [x, y] { _ = adopt(ann, well, fit_id, "Late data") }
    if each(true, false) { _ = ann.delete("{well}/adoption") }

    // Going back to the first upload's readings is a correction too.
    for i, upload in [barrier, clean] {
      corrected = send(bo, well, upload.correcting(i + 1))
      expect is_conflict(restore(ann, well), "outdated_upload")
      expect bo.get(well).body == corrected.body
    }

    current = try_fit(bo, well, 4, 12, upload: 3).int_at("id")
    adopted = adopt(ann, well, current)
    expect is_conflict(restore(ann, well), "outdated_upload")
    expect bo.get(well).body == adopted.body and previous_adoptions() == ["{y} Late data"]

    _ = ann.delete("{well}/adoption")
    expect restore(ann, well).body == adopted.body
  })
}

// ## Retries and races

test "restoring twice under one key swaps once" {
  with_choices(Choices { ann, well, x, y, .. } => {
    _ = adopt(ann, well, x)
    _ = ann.delete("{well}/adoption")
    _ = adopt(ann, well, y)
    retrying = ann.with_header("idempotency-key", "undo")
    for _ in 0..2 { expect_adoption(restore(retrying, well), x, none) }
    expect_adoption(ann.get(well), x, none)
    expect_adoption(restore(ann, well), y, none)
  })
}

test "restoring swaps once when it's retried, even if a reply is lost" {
  with_choices(Choices { ann, well, x, y, .. } => {
    for fit_id in [x, y] { _ = adopt(ann, well, fit_id) }
    retrying = ann.with_header("idempotency-key", "undo")
    _ = simulate(only: [:lost_reply], () => restore(retrying, well))
    expect_adoption(restore(retrying, well), x, none)
    expect_adoption(ann.get(well), x, none)
  })
}

test "leads who are restoring at once take turns, so neither adoption is lost" {
  with_choices(Choices { ann, cat, well, x, z, .. } => {
    _ = adopt(ann, well, z, "Early data only")
    _ = adopt(ann, well, x)
    leads = [ann, cat, ann]
    restored = tasks.map_index(3, i => restore(leads[i], well).int_at("adopted_fit_id"))
    expect restored.sorted() == [x, z, z]
    expect ann.get(well).text_at("adoption_reason") == "Early data only"
    expect_adoption(restore(ann, well), x, none)
  })
}

test "restoring that races an adoption or a correction ends as if they had taken turns" {
  with_choices(Choices { ann, cat, bo, well, x, y, z } => {
    _ = adopt(ann, well, z, "Early data only")
    _ = adopt(ann, well, x)
    (restorer, is_correction) = (each(0, 1), each(true, false))
    replies = tasks.map_index(2, i => {
      if i == restorer { return restore(ann, well) }
      if is_correction { return send(bo, well, barrier.correcting(1)) }

      adopt(cat, well, y)
    })

    (restored, other) = (replies[restorer], replies[1 - restorer])
    expect other.status() == if is_correction { 201 } else { 200 }
    if restored.status() == 200 and restored.int_at("adopted_fit_id") == z {
      expect bo.get(well).body == other.body and previous_adoptions() == ["{z} Early data only"]
    } else if is_correction {
      expect is_conflict(restored, "outdated_upload")
      expect bo.get(well).body == other.body and previous_adoptions() == ["{x}"]
    } else {
      expect_adoption(restored, x, none)
      expect bo.get(well).body == restored.body and previous_adoptions() == ["{y}"]
    }
  })
}
