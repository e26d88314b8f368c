// Ways to reach a scene's database without going through the server.
import error
import sql
import server/db
import server/test_db

pub fn run_sql(statement: sql.Statement) {
  with db.Pool = db.new_pool(), db.Db = test_db.of_scene() { _ = db.execute(statement) }
}

pub fn rule_broken_by(statement: sql.Statement) -> Text {
  run_sql(statement) catch error.Error(e) { return "{e.log_tag()}" }
  "none"
}

// No reply shows these. Each is a fit's id, and then its reason if it has one.
pub fn previous_adoptions() -> List<Text> {
  test_db.rows("""
    select concat_ws(' ', previous_fit_id, previous_reason) from well
    where previous_fit_id is not null order by id
    """)
    .map(row => row[0] else panic("concat_ws is never null"))
}
