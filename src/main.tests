// Runs the real server beside an empty database, on a simulated network and clock. The clock starts
// on Monday 2027-03-01, just after 18:00 in Japan. The tests that do so are scenes, and scenes/ has
// a file of them for each subject.
import keys { FakeKeys }
import sql
import server/db { Schema }
import server/test_db

pub const admin_token: Str = "the admin's token for tests"

// The test database accepts any client, so its password is empty.
pub fn fake_keys() -> FakeKeys {
  FakeKeys.with_keys([("DATABASE_URL", "".bytes), ("ADMIN_TOKEN", admin_token.bytes)])
}

// The database starts with `migrations` applied, and then has the rows of `inserts`.
pub fn with_server(
  migrations: [db.Step] = database.Migrations.steps,
  inserts: [Sql] = [],
  scene: fn(),
) {
  test_db.run(main, migrations, inserts: inserts, scene)
}
