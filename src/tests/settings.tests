// What the server does with its settings as it starts.
import keys { FakeKeys }
import server/db { Schema }
import server/scenarios { mail_relay_address, run_command, set_peer }
import server/test_db
import ./support/scenes
import /src/database
import /src/main

with scenarios

// Starts the server with one more setting, and returns what it says as it exits with 2.
fn complaint(setting: Str, is_database_up: Bool) -> Text {
  var said = ""
  settings = ["SMTP={mail_relay_address("smtp")}", "MAIL_FROM=permits@roads.example"]
  test_db.run(
    main.main,
    database.Migrations.steps,
    autostart: false,
    settings: settings.map(each => each[..]),
    () => {
      if not is_database_up { set_peer("sql", :down, optional: true) }
      ended = run_command(setting)
      expect ended.exit_code == 2
      said = ended.stderr
    },
  )
  said
}

test "a bad setting is named, even if the database can't be reached"
    with keys.Keys, keys.KeyChecks = scenes.server_keys() {
  (name, value) = each(("MAIL_FROM", "roads"), ("TIME_ZONE", "Mars/Olympus"), ("TALLY_HOUR", "24"))
  expect complaint("{name}={value}", each(true, false)).contains(name)
}

test "an ADMIN_TOKEN of 15 bytes is refused, even if the database can't be reached"
    with keys.Keys, keys.KeyChecks =
      FakeKeys.with_keys([("DATABASE_URL", "".bytes), ("ADMIN_TOKEN", "fifteen bytes..".bytes)]) {
  expect complaint("", each(true, false)).contains("ADMIN_TOKEN")
}
