// Searches over the fits of all the caller's projects. An analyst may save a search for their own
// use. It's kept as text, and sees the projects that they belong to when it's run.
import error
import filters
import json { Json }
import sql { Row }
import server/db { Page, Tx }
import server/db_query
import server/http { Created, Request, SignedIn }
import server/row_ids { Id }
import server/verbs { Verbs }
import ./access { SavedSearches }
import ./fields { Name, Paging }
import ./fits { FitView }

pub fn add_routes(edit router: http.Router<Text>) {
  router.change("POST /searches", save_search)
  router.query("GET /searches", list_searches)
  router.change("DELETE /searches/:id", delete_search)

  // Even a short filter can read every fit that the caller may see.
  router.with(http.Options { time_limit: 10s }, group => {
    group.query("GET /fits", search_fits)
    group.query("GET /searches/:id/fits", run_search)
  })
}

type Expression = Text where it.size <= 2000, "must have at most 2,000 bytes"

// As in ?filter=aquifer = "Chalk" and transmissivity_m2_s >= 0.001&sort=-transmissivity_m2_s
data Search is http.Query { filter: Expression = "", sort: Expression = "" }

fn search_fits(
  caller: SignedIn<Text>,
  edit tx: Tx,
  request: Request,
  search: Search,
  paging: Paging,
) -> Page<FitView> {
  wanted =
    fields.page(request, paging, ["filter", "sort"], "isn't one of filter, sort, after and limit")
  query_for(caller, search).page_in<FitView>(edit tx, wanted)
}

// Fails with a 400 that says what's wrong with the search.
fn query_for(caller: SignedIn<Text>, search: Search) -> db_query.Query {
  filter = if search.filter.is_blank() {
    filters.everything()
  } else {
    filters.parse(search.filter)
  }

  sort = filters.parse_sort(if search.sort.is_blank() { "-id" } else { search.sort[..] })

  // A page can only show fields that a search could name, and `warnings` is stored as JSON text. So
  // the search is first checked without it.
  _ = db_query.build("fits", filter, sort, _ => visible_fits(caller, searchable()))
  db_query.build("fits", filter, sort, _ => {
    visible_fits(caller, searchable() + [db_query.column("warnings", :text)])
  })
}

// The rows are only those of the caller's projects, so the table needs no rule of its own.
fn visible_fits(
  caller: SignedIn<Text>,
  take columns: List<db_query.FieldOf<FitView>>,
) -> db_query.Table {
  db_query.table(
    fits.views(access.fits_of(caller), access.qualities_of(caller), access.wells_of(caller)),
    fields: columns,
    rule: filters.everything(),
  )
}

fn searchable() -> List<db_query.FieldOf<FitView>> {
  [
    db_query.column("id", :int),
    db_query.column("project", :text),
    db_query.column("well_id", :int),
    db_query.column("well", :text),
    db_query.column("aquifer", :text),
    db_query.column("upload", :int),
    db_query.column("first_reading", :int),
    db_query.column("last_reading", :int),
    db_query.column("from_s", :float),
    db_query.column("to_s", :float),
    db_query.column("slope_m", :float),
    db_query.column("t0_s", :float),
    db_query.column("transmissivity_m2_s", :float),
    db_query.column("storativity", :float),
    db_query.column("largest_u", :float),
    db_query.column("log_cycles", :float),
    db_query.column("scatter", :float),
    db_query.column("bend", :float),
    db_query.column("early_gap", :float),
    db_query.column("warning_count", :int),
    db_query.column<FitView>("fitted_by", :text)
      .compared_by(db_query.column("fitted_by", :text), as_analyst_name),
    db_query.column("fitted_at", :time),
    db_query.column("is_current", :bool),
    db_query.column("is_adopted", :bool),
  ]
}

// An analyst's name ignores case, and is stored in lower case.
fn as_analyst_name(value: filters.Value) -> filters.Value {
  if value is :text(name) { :text(name.lower_ascii()) } else { value }
}

// ## Saved searches

data NewSearch is Json { name: Name, filter: Expression, sort: Expression = "" }
data Saved is Json, Row { id: Id<SavedSearches>, name: Text, filter: Expression, sort: Expression }

fn save_search(caller: SignedIn<Text>, edit tx: Tx, new: NewSearch) -> Created<Saved> {
  // A search that can't be run is refused now.
  _ = query_for(caller, Search { filter: new.filter, sort: new.sort })

  added = tx.execute_one<Saved>("""
    insert into {access.saved_searches(caller)} (name, filter, sort)
    values ({new.name}, {new.filter}, {new.sort})
    on conflict (analyst, name) do nothing returning *
    """)
  Created(added else fail error.conflict("you have a search of that name", code: "name_taken"))
}

fn list_searches(
  caller: SignedIn<Text>,
  edit tx: Tx,
  request: Request,
  paging: Paging,
) -> Page<Saved> {
  tx.page<Saved>(access.saved_searches(caller), "name", fields.page(request, paging))
}

fn run_search(
  caller: SignedIn<Text>,
  edit tx: Tx,
  request: Request,
  id: Int,
  paging: Paging,
) -> Page<FitView> {
  wanted = fields.page(request, paging)
  saved = error.found(tx.find<Saved>(access.saved_searches(caller), id))
  query = query_for(caller, Search { filter: saved.filter, sort: saved.sort })
  query.page_in<FitView>(edit tx, wanted)
}

fn delete_search(caller: SignedIn<Text>, edit tx: Tx, id: Int) {
  tx.must_change("delete from {access.saved_searches(caller)} where id = {id}")
}
