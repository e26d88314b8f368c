// Inputs that several routes share.
import error
import url
import server/db
import server/http { Request }
import server/owned

pub type Name = Text
  where not it.is_blank() and it.char_count() <= 100, "must have 1 to 100 characters"

// A comment, or the reason for an adoption.
pub type Remark = Text
  where not it.is_blank() and it.char_count() <= 4000, "must have 1 to 4,000 characters"

// Reads a list's `after` and `limit` from the query string.
pub type Paging = owned.Wanted<100>

// The library would ignore a parameter such as ?aquifer=Sand, and every row would seem to match it.
pub fn allow_only(request: Request, known: [Str], message: error.Sentence) {
  for url.Param { name, .. } in url.parse_query(request.target().cut('?').1 else "") {
    if not known.has(name) { fail error.with_field(error.bad_request(message), name) }
  }
}

// Fails with 400 if the query has any parameter but the paging's and the list's `own`. No other
// module may read a Paging (package.stet), so a list can't leave this check out.
pub fn page(
  request: Request,
  paging: Paging,
  own: [Str] = [],
  message: error.Sentence = "isn't one of after and limit",
) -> db.PageRequest {
  allow_only(request, own + ["after", "limit"], message)
  paging.page()
}
