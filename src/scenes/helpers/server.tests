// Runs the real server beside a database of its own, on a simulated network and clock. The clock
// starts on Monday 2027-03-01, just after 09:00 UTC.
import sql
import server/db { Db, Schema }
import server/test_db
import /src/database
import /src/main

pub const admin_token: Str = "the admin's token for tests"

// The database is empty, apart from any `inserts`.
pub fn with_server(inserts: [Sql] = [], scene: fn()) {
  run(database.Migrations.steps, inserts, scene)
}

// Starts from an older database, which hasn't had the first migration with `statement` in it, or
// any later one. The server runs those after the `inserts`.
pub fn with_database_before(statement: Str, inserts: [Sql], scene: fn()) {
  steps = database.Migrations.steps
  first_left_out = steps.find_where(step => step.statement().opening().contains(statement))
    else panic("no migration has that statement")
  run(steps[..first_left_out], inserts, scene)
}

fn run(migrations: [db.Step], inserts: [Sql], scene: fn()) {
  test_db.run(
    main.main,
    migrations,
    settings: ["ADMIN_TOKEN={admin_token}"],
    inserts: inserts,
    scene,
  )
}

// Sends a statement straight to the database, and returns the constraint or rule that refused it.
pub fn refusal_of(statement: sql.Statement) -> Text {
  with db.Pool = db.new_pool(), Db = test_db.of_scene() {
    db.transaction(tx => tx.execute(statement)) catch e {
      return if e.cause is :constraint(name) | :duplicate(name) { copy name } else { "{e}" }
    }
  }

  "it wasn't refused"
}
