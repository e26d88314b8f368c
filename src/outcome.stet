// The reply of a route whose refusal has fields of its own, which an `error.Error` can't carry.
import json { Json }
import server/http { Created, Reply }

pub type Outcome<T, Why> = ok(T) | created(T) | conflict(Why) | rejected(Why)

pub Outcome<T: Json, Why: Json> is Reply {
  fn respond(take self) -> http.Response {
    match take self {
      :ok(value) => http.json(200, json.encode(value))
      :created(value) => Created(value).respond()
      :conflict(why) => http.json(409, json.encode(why))
      :rejected(why) => http.json(422, json.encode(why))
    }
  }
}
