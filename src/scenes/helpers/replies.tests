// Ways to read and judge a reply.
import json
import server/scenarios { Reply }

pub fn is_close(reply: Reply, path: Str, expected: F64, share: F64 = 1e-6) -> Bool {
  reply.json_at(path).to_float() is some(actual) and (actual / expected - 1.0).abs() < share
}

pub fn rounds_to(reply: Reply, path: Str, expected: F64, place: F64 = 0.001) -> Bool {
  reply.json_at(path).to_float() is some(actual) and actual.is_near(expected, place / 2.0)
}

// The measures are `log_cycles`, `scatter`, `bend` and `early_gap`, in that order.
pub fn expect_quality(reply: Reply, measures: [F64], warnings: [Str]) {
  for i, name in ["log_cycles", "scatter", "bend", "early_gap"] {
    expect rounds_to(reply, "quality.{name}", measures[i])
  }

  expect reply.json_at("quality.warnings") == json.encode(warnings)
  expect reply.int_at("quality.warning_count") == warnings.size
}

pub fn expect_adoption(reply: Reply, fit_id: Int, reason: Str?, by: Str = "ann") {
  expect reply.status() == 200 and reply.int_at("adopted_fit_id") == fit_id
  expect reply.json_at("adoption_reason") == json.encode(reason)
  expect reply.text_at("adopted_by") == by
}

// ## Refusals

pub fn is_conflict(reply: Reply, code: Str) -> Bool {
  reply.status() == 409 and reply.text_at("code") == code
}

pub fn is_upload_conflict(reply: Reply, current: Int?) -> Bool {
  is_conflict(reply, "upload_conflict") and reply.json_at("current_upload") == json.encode(current)
}

pub fn is_wrong_unit(reply: Reply) -> Bool {
  reply.status() == 400
    and reply.text_at("field") == "pumping_rate_m3_s"
    and reply.text_at("error").contains("cubic metres a second, not litres")
}

// ## Pages of fits

pub fn ids_in(page: Reply) -> List<Int> {
  List.filled_by(Size(page.int_at("items.size")), i => page.int_at("items.{i}.id"))
}

pub fn wells_in(page: Reply) -> Text {
  List.filled_by(Size(page.int_at("items.size")), i => page.text_at("items.{i}.well")).join(" ")
}

// Returns each value that a fit shows, by the name that a search uses. It can't name `warnings`.
fn values_of(fit: json.Node) -> Map<Text, Text> {
  var values = Map<Text, Text>()
  for json.Member { name, value } in fit.entries() {
    if value.as_object() is none {
      values[name] = value.json()
    } else {
      for inner in value.entries() { values[inner.name] = inner.value.json() }
    }
  }

  values.retain((name, _) => name != "warnings")
  values
}

pub fn fits_in(page: Reply) -> List<Map<Text, Text>> {
  expect page.status() == 200
  json.parse(page.body).at("items").list(f: values_of)
}
