// Helpers for the tests that write straight to the database, as someone might with psql.
import sql
import server/db
import server/test_db

// Returns true if the database refuses the write because of `rule`, which is a rule's name, or part
// of its message if it has one.
pub fn breaks(rule: Str, statement: Sql) -> Bool {
  with db.Pool = db.new_pool(), db.Db = test_db.of_scene() {
    _ = db.execute(db.unchecked(statement)) catch e { return "{e.detail()}".contains(rule) }
  }

  false
}

pub fn install(position: Int, part: Int) -> Sql {
  "insert into installation (position_id, part_id, installed_in_swap) values ({position}, {part}, 1)"
}
