// Inputs that several routes share.
import error
import url
import server/http { Request }
import server/owned

pub type Name = Text
  where not it.is_blank() and it.char_count() <= 100, "must have 1 to 100 characters"

// A comment, or the reason for an adoption.
pub type Remark = Text
  where not it.is_blank() and it.char_count() <= 4000, "must have 1 to 4,000 characters"

// Reads a list's `after` and `limit` from the query string.
pub type Paging = owned.Wanted<100>

// The library would ignore a parameter such as ?aquifer=Sand, and every fit would seem to match it.
pub fn allow_only(request: Request, known: [Str], message: error.Sentence) {
  for url.Param { name, .. } in url.parse_query(request.target().cut('?').1 else "") {
    if not known.has(name) { fail error.with_field(error.bad_request(message), name) }
  }
}

pub fn allow_only_paging(request: Request) {
  allow_only(request, ["after", "limit"], "isn't one of after and limit")
}
