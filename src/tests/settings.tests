// What the server does with its settings as it starts.
import keys { FakeKeys }
import server/db { Schema }
import server/scenarios { mail_relay_address, run_command, set_peer }
import server/test_db
import ./support/scenes
import /src/database
import /src/main

with scenarios

// Checks that the server exits with 2 if it's given these settings too, and that it blames `name`.
fn expect_refused(name: Str, given: Str) {
  is_database_up = each(true, false)
  relay = "SMTP={mail_relay_address("smtp")}"
  usual: List<Str> = [relay, "MAIL_FROM=permits@roads.example"]
  test_db.run(main.main, database.Migrations.steps, autostart: false, settings: usual, () => {
    if not is_database_up { set_peer("sql", :down, optional: true) }
    ended = run_command(given)
    expect ended.exit_code == 2 and ended.stderr.contains(name)
  })
}

test "a bad setting is named, even if the database can't be reached"
    with keys.Keys, keys.KeyChecks = scenes.server_keys() {
  (name, value) = each(("MAIL_FROM", "roads"), ("TIME_ZONE", "Mars/Olympus"), ("TALLY_HOUR", "24"))
  expect_refused(name, "{name}={value}")
}

test "an ADMIN_TOKEN of 15 bytes is refused, even if the database can't be reached"
    with keys.Keys, keys.KeyChecks =
      FakeKeys.with_keys([("DATABASE_URL", "".bytes), ("ADMIN_TOKEN", "fifteen bytes..".bytes)]) {
  expect_refused("ADMIN_TOKEN", "")
}
