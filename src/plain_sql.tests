// Helpers that reach a scene's database without going through the server.
import error
import sql
import unicode
import server/db
import server/test_db
import ./scenes

// Returns the number of rows that it changed.
pub fn send(statement: sql.Statement) -> Int {
  with db.Pool = db.new_pool(), db.Db = test_db.of_scene() { db.execute(statement) }
}

pub fn expect_refused(rule: Str, statement: sql.Statement) {
  var refusal = ""
  _ = send(statement) catch error.Error(problem) { refusal = "{problem.detail()}" }

  // One rule's name may be part of another's, so this looks for the whole word.
  expect unicode.split_where(refusal, char => char is not 'a'..='z' | '_').has(rule)
}

// Submits a confirmed paper as the first release did, which stored nothing but its credits.
pub fn submit_as_earlier_release(paper: Str, credits_json: Str) {
  expect send("""
    insert into submission (paper_id, credits)
    values ({scenes.id_of(paper)}, {credits_json}::text::jsonb)
    """)
    == 1
}
