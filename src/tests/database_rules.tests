// The database's own rules. No route should be able to break one, so these scenes send the
// statements that a faulty route might.
import keys
import sql
import server/db { Db }
import server/scenarios { day, move_clock }
import server/test_db
import ./support/older_builds { with_upgrade }
import ./support/scenes {
  Thawing, about_to_thaw, add_structure, add_zone, change_structure, enter, forecast, issue,
  reissued_limits, settle, tally_and_settle, tally_now, with_server,
}

with scenarios
with keys.Keys, keys.KeyChecks = scenes.server_keys()

// Returns the database's complaint, or none if the statement was committed.
fn refusal(statement: sql.Statement) -> Text? {
  with db.Pool = db.new_pool(), Db = test_db.of_scene() {
    _ = db.execute(statement) catch e { return "{e}" }
  }

  none
}

fn breaks(rule: Str, statement: sql.Statement) -> Bool {
  refusal(statement) is some(why) and why.contains(rule)
}

// What server/db says of any check constraint.
const invalid: Str = "a value is invalid"

// ## Accounts

test "the first account has no token but ADMIN_TOKEN, even if an older build gave it one" {
  with_upgrade(
    :before_database_rules,
    ["update account set token_hash = 'old' where id = 1"],
    () => {
      expect test_db.rows("select id from account where token_hash is not null").is_empty()
      expect refusal("update account set token_hash = 'new' where id = 1") == invalid
    },
  )
}

// ## Permits

const follows: Str = "permit_follows_restrictions"

test "a restriction can't be saved if a permit that it covers isn't marked for review" {
  with_server(() => {
    _ = about_to_thaw()
    expect breaks(follows, "insert into restriction values (1, 2027, '2027-03-05', '2027-03-06')")
    expect refusal("insert into restriction values (1, 2027, '2027-03-04', '2027-03-05')") is none
    expect refusal("insert into restriction values (1, 2027, '2027-03-06', '2027-03-07')") is none
    expect refusal("""
      with marked as (update permit set review_at = now())
      insert into restriction values (1, 2027, '2027-03-05', '2027-03-06')
      """)
      is none
    settle()
    expect reissued_limits(1) == [9000]
  })
}

test "nothing that a permit depends on can change behind its back" {
  with_server(() => {
    Thawing { zone, .. } = about_to_thaw()
    _ = (add_structure(zone, "Beaver Dam", 4000), add_zone("South"))
    tally_and_settle(zone)
    expect breaks(follows, "delete from restriction")
    expect breaks(follows, "update restriction set lifts_on = '2027-03-05'")
    expect breaks(follows, "update structure set posted_limit_kg = 8999 where id = 1")
    expect breaks(follows, "update structure set posted_limit_kg = 9001 where id = 1")
    expect breaks(follows, "update structure set zone_id = 2 where id = 1")
    expect breaks(follows, "insert into route_structure values (1, 2)")
    expect breaks(follows, "delete from route_structure")
    expect breaks(follows, "update permit set travel_on = '2027-03-11'")
    expect breaks(follows, """
      insert into permit (hauler_id, route_id, travel_on, weight_kg, limit_kg)
      values (2, 1, '2027-03-05', 8000, 8000)
      """)
  })
}

test "a review can't end with the permit as it was" {
  with_server(() => {
    _ = about_to_thaw()
    expect refusal("""
      with marked as (update permit set review_at = now() + interval '1 hour')
      insert into restriction values (1, 2027, '2027-03-05', '2027-03-06')
      """)
      is none
    expect breaks(follows, "update permit set review_at = null")
  })
}

test "only a trip from before its route's last change is let off" {
  with_server(() => {
    Thawing { zone, bridge, permit, .. } = about_to_thaw()
    tally_and_settle(zone)
    move_clock(day * 4)
    change_structure(bridge, zone, "Mill Creek", 7000)
    settle()
    expect breaks(follows, "update structure set posted_limit_kg = 6000")

    move_clock(day)
    expect breaks(follows, "update structure set posted_limit_kg = 6000")
    change_structure(bridge, zone, "Mill Creek", 6000)
    settle()
    expect reissued_limits(permit) == [9000, 7000]
  })
}

test "a permit's terms can't change without a reissue" {
  with_server(() => {
    Thawing { ann, zone, route, .. } = about_to_thaw()
    _ = issue(ann, route, "2027-03-11")
    tally_and_settle(zone)
    shows = "permit_shows_last_reissue"
    expect breaks(shows, "update permit set limit_kg = 5000, review_at = now() where id = 1")
    expect breaks(shows, "update permit set limit_kg = 5000, review_at = now() where id = 2")
    expect breaks(shows, "update permit set is_restricted = false, review_at = now() where id = 1")
    expect breaks(shows, "update permit set is_restricted = true, review_at = now() where id = 2")
    expect breaks(shows, "insert into reissue values (1, 2, false, 60000)")
    expect breaks(shows, "delete from reissue")
  })
}

test "no permit allows more than its weight, even while it awaits its review" {
  with_server(() => {
    _ = about_to_thaw()
    expect refusal("update permit set limit_kg = 60001, review_at = now()") == invalid
  })
}

test "an expected limit can't change without an email, and no reissue can go without one" {
  with_server(() => {
    Thawing { zone, .. } = about_to_thaw()
    enter(zone, "2027-02-25", "0")
    forecast(zone, [("2027-03-04", "3")])
    tally_and_settle(zone)
    told = "permit_was_last_told_its_limits"
    expect breaks(told, "update permit set expected_limit_kg = 5000, review_at = now()")
    expect breaks(told, "update permit set expected_limit_kg = null, review_at = now()")
    expect breaks(told, "update notice set limit_kg = 50000")
    expect breaks(told, "insert into notice (permit_id, number, limit_kg) values (1, 2, 60000)")
    expect breaks(told, "delete from notice")
    expect breaks(told, """
      with added as (insert into reissue values (1, 1, false, 60000))
      update permit set reissue_count = 1
      """)
  })
}

// Permit 1 was restricted to 9,000 kg, and its trip had passed when the bridge was lowered.
const saved_before_the_rules: Sql = """
  insert into account (name, role, email) values ('ann', 'hauler', 'ann@example.com');
  insert into zone (name, thaw_fraction, recovery_days) values ('North', 0.3, 14);
  insert into restriction values (1, 2027, '2027-02-25', '2027-03-11');
  insert into structure (zone_id, name, kind, road, posted_limit_kg)
    values (1, 'Mill Creek', 'bridge', 'Highway 6', 7000);
  insert into route (name) values ('Mine road');
  insert into route_structure values (1, 1);
  insert into permit (hauler_id, route_id, travel_on, weight_kg, is_restricted, limit_kg, reissue_count)
    values (2, 1, '2027-02-28', 60000, true, 9000, 1), (2, 1, '2027-03-05', 60000, true, 7000, 1);
  insert into reissue values (1, 1, true, 9000, 'Mill Creek'), (2, 1, true, 7000, 'Mill Creek')
  """

test "the rules can be added to a database in which a past trip has kept an old limit" {
  with_upgrade(:before_database_rules, [saved_before_the_rules], () => {
    expect [1, 2].map(reissued_limits) == [[9000], [7000]]
    expect breaks(follows, "update structure set posted_limit_kg = 6000")
  })
}

// ## Readings and restrictions

test "a reading can't change unless its winter awaits a tally" {
  with_server(() => {
    Thawing { zone, .. } = about_to_thaw()
    tally_now(zone)
    enter(zone, "2026-01-15", "-10")
    enter(add_zone("South"), "2027-01-15", "-10")
    expect breaks("awaits_tally", "insert into reading values (1, 2027, '2027-01-16', 0, 0)")
    expect breaks("awaits_tally", "update reading set high = 9 where zone_id = 1 and winter = 2027")
    expect breaks("awaits_tally", "delete from reading where zone_id = 1 and winter = 2027")
    expect refusal("update reading set high = 9 where zone_id = 2 or winter = 2026") is none
  })
}

test "a reading and a restriction are in the winter of their day, and none outlasts it by a year" {
  with_server(() => {
    _ = about_to_thaw()
    expect refusal("insert into reading values (1, 2027, '2026-06-30', 0, 0)") == invalid
    expect refusal("insert into restriction values (1, 2026, '2025-06-30', '2025-07-01')")
      == invalid
    expect refusal("insert into restriction values (1, 2025, '2025-06-30', '2026-07-01')")
      == invalid
    expect refusal("insert into restriction values (1, 2025, '2025-06-30', '2026-06-30')") is none
    expect refusal("insert into restriction values (1, 2025, '2025-01-01', '2026-06-30')") is none
  })
}
