// What the server makes of an older build's data. Adding the database's own rules to that is tried
// in database_rules.tests.
import keys
import sql
import server/scenarios { becomes_true, checkpoint, move_clock }
import server/test_db
import ./support/mailbox { subjects, unsent_ids }
import ./support/older_builds { with_upgrade }
import ./support/scenes { admin, declared, reissued_limits, restored, set_address }

with scenarios
with keys.Keys, keys.KeyChecks = scenes.server_keys()

// An older build ignored each second thaw here. Once it's extended, Long's restriction from last
// winter is in force today.
const tallied_without_extensions: Sql = """
  insert into zone (name, thaw_fraction, recovery_days) values ('North', 0.3, 56), ('Long', 0.3, 365);
  insert into untallied_winter values (1, 2026), (1, 2027), (2, 2026);
  insert into reading
    select zone_id, year, make_date(year, 1, day), mean, mean
    from untallied_winter, (values (1, -10), (5, 3), (20, -20)) january (day, mean);
  insert into reading
    values (1, 2026, '2026-02-28', 6, 6), (1, 2027, '2027-02-28', 6, 6), (2, 2026, '2026-03-02', 6, 6);
  insert into restriction values (1, 2026, '2026-01-05', '2026-03-02'),
    (1, 2027, '2027-01-05', '2027-03-02'), (2, 2026, '2026-01-05', '2027-01-05')
  """

test "after an upgrade, the next tally extends restrictions as if each rule had just been saved" {
  with_upgrade(
    :before_extensions,
    [tallied_without_extensions, "delete from untallied_winter"],
    () => {
      move_clock(1h)
      expect becomes_true(30s, () => test_db.rows("select 1 from untallied_rule").is_empty())
      expect declared(1) == `[{"starts_on":"2027-01-05","lifts_on":"2027-04-25"}]`
      expect declared(1, 2026) == `[{"starts_on":"2026-01-05","lifts_on":"2026-03-02"}]`
      expect declared(2, 2026) == `[{"starts_on":"2026-01-05","lifts_on":"2027-03-02"}]`
    },
  )
}

// An older build reissued permit 1 twice, and only the first email went.
const half_emailed: Sql = """
  insert into account (name, role, email) values ('ann', 'hauler', 'ann@example.com');
  insert into route (name) values ('Mine road');
  with added as (
    insert into permit (hauler_id, route_id, travel_on, weight_kg, limit_kg, reissue_count)
    values (2, 1, '2027-03-05', 60000, 60000, 2))
  insert into reissue
    values (1, 1, true, 9000, 'Mill Creek', now(), now()), (1, 2, false, 60000, null, now(), null)
  """

test "an upgrade has a coming trip's email tried again, if an older build gave it up" {
  with_upgrade(:before_forecasts, [half_emailed], () => {
    since = checkpoint()
    move_clock(5m)
    expect becomes_true(1m, () => unsent_ids() == []) and subjects(since) == [restored]
  })
}

test "an upgrade keeps track of which reissues have been emailed" {
  with_upgrade(:before_forecasts, [half_emailed], () => {
    history = admin().get("/permits/1/reissues")
    expect history.json_at("0").contains("emailed_at")
      and not history.json_at("1").contains("emailed_at")
    expect reissued_limits(1) == [9000, 60_000] and unsent_ids() == [1]

    since = checkpoint()
    set_address(2, "ann@example.com")
    expect becomes_true(1m, () => unsent_ids() == []) and subjects(since) == [restored]
  })
}
