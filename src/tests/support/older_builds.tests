// Starts the server on a database that an older build has left.
import sql
import server/db { Schema }
import ./scenes { with_settings }
import /src/database

// Each is the last build without that feature, and has run this many of the migrations.
pub table OlderBuild    | migrations: Int {
  before_database_rules | 12
  before_extensions     | 20
  before_forecasts      | 23
}

// `saved` has the rows that the older build wrote. The server then runs the later migrations.
pub fn with_upgrade(from: OlderBuild, saved: [Sql], scene: fn()) {
  with_settings([], steps: database.Migrations.steps[..from.migrations], inserts: saved, scene)
}
