// Two changes that overlap in the worst way: one has done all its work but hasn't committed when
// the other begins. A simulation seldom finds that order, so these scenes force it.
import keys
import sql
import tasks
import time
import server/db { Db }
import server/scenarios {
  Behavior, Checkpoint, becomes_true, checkpoint, move_clock, set_peer_behavior, wait,
}
import server/test_db
import ./support/mailbox { subjects }
import ./support/scenes {
  add_hauler, add_route, add_structure, add_zone, admin, change_route, change_structure,
  change_zone, days_that_count, declared, enter, enter_thaw, expected_limit, forecast, issue, move,
  put_travel_day, reissued_limits, set_address, settle, tally_now, usual_restriction, with_settings,
}

with scenarios
with Keys, keys.KeyChecks = scenes.server_keys()

// While a scene holds lock 7, the first transaction to commit waits for it. Any other goes past.
const gate: Sql = """
  create view at_gate as
    select pid from pg_locks
    where locktype = 'advisory' and objid = 7 and not granted
      and database = (select oid from pg_database where datname = current_database());
  create function gate() returns trigger language plpgsql as $$
    begin
      if not exists (select from at_gate) then perform pg_advisory_xact_lock_shared(7); end if;
      return null;
    end $$;
  do $$
    declare name text;
    begin
      foreach name in array array[
        'account', 'zone', 'reading', 'untallied_winter', 'structure', 'route', 'permit',
        'forecast', 'expected_run'
      ] loop
        execute format(
          'create constraint trigger gate after insert or update or delete on %I
           initially deferred for each row execute function gate()', name);
      end loop;
    end $$
  """

fn with_gate(scene: fn()) { with_settings([], scene, inserts: [gate]) }

// Stops `first` just before it commits, until `second` has finished or has had to wait for it.
fn overlap(first: concurrent fn(), second: concurrent fn()) {
  _ = tasks.all(
    () => with db.Pool = db.new_pool(), Db = test_db.of_scene() {
      db.transaction_no_retry(tx => {
        _ = tx.one<Int>("select 1 from pg_advisory_xact_lock(7)")
        wait(2s)  // A transaction that's idle for 3 s is ended.
      })
    },
    () => {
      wait(50ms)
      first()
    },
    () => {
      expect becomes_true(1s, () => test_db.rows("select pid from at_gate").size == 1)
      second()
    },
  )
}

// ## Permits

// North is restricted, South will be at its next tally, and West won't. Ann has a permit for each
// route. The long one crosses the bridge and the trestle, and the short one crosses the ford.
data Roads {
  ann: scenes.Hauler,
  north: Int,
  south: Int,
  bridge: Int,
  ford: Int,
  culvert: Int,
  causeway: Int,
  long: Int,
  short: Int,
}

fn lay_roads() -> Roads {
  ann = add_hauler("ann")
  (north, south, west) = (add_zone("North"), add_zone("South"), add_zone("West"))
  enter_thaw(north)
  tally_now(north)
  enter_thaw(south)

  (bridge, trestle) = (add_structure(north, "Bridge", 9000), add_structure(south, "Trestle", 8000))
  ford = add_structure(west, "Ford", 5000)
  (culvert, causeway) =
    (add_structure(north, "Culvert", 4000), add_structure(south, "Causeway", 3000))
  (long, short) = (add_route([bridge, trestle]), add_route([ford]))
  for route in [long, short] { _ = issue(ann, route, "2027-03-05") }
  Roads { ann, north, south, bridge, ford, culvert, causeway, long, short }
}

type Change =
  | issue_long
  | issue_short
  | move_long_to_5_march
  | tally_south
  | lower_bridge
  | lower_culvert
  | move_ford_south
  | add_culvert_to_short
  | add_causeway_to_short

fn Roads.make(self, change: Change) {
  match change {
    :issue_long => _ = issue(@ann, @long, "2027-03-05")
    :issue_short => _ = issue(@ann, @short, "2027-03-05")
    :move_long_to_5_march => { expect put_travel_day(1, "2027-03-05").status() == 200 }
    :tally_south => tally_now(@south)
    :lower_bridge => change_structure(@bridge, @north, "Bridge", 7000)
    :lower_culvert => change_structure(@culvert, @north, "Culvert", 2000)
    :move_ford_south => change_structure(@ford, @south, "Ford", 5000)
    :add_culvert_to_short => change_route(@short, "Short", [@ford, @culvert])
    :add_causeway_to_short => change_route(@short, "Short", [@ford, @causeway])
  }
}

// In each pair, neither change would find the permit that the two lower together.
const pairs: List<(Change, Change, List<Int>)> = [
  (:issue_long, :tally_south, [8000, 60_000, 8000]),
  (:issue_long, :lower_bridge, [7000, 60_000, 7000]),
  (:issue_short, :add_culvert_to_short, [9000, 4000, 4000]),
  (:tally_south, :add_causeway_to_short, [8000, 3000]),
  (:tally_south, :move_ford_south, [8000, 5000]),
  (:lower_culvert, :add_culvert_to_short, [9000, 2000]),
]

test "two changes that overlap both reach every permit" {
  set_time_limit(2m)
  (one, other, limits) = pairs[each(0..pairs.size)]
  (first, second) = if each(false, true) { (other, one) } else { (one, other) }
  with_gate(() => {
    roads = lay_roads()
    overlap(() => roads.make(first), () => roads.make(second))
    settle()
    permits = admin().get("/permits")
    expect List.filled_by(permits.int_at("items.size"), i => permits.int_at("items.{i}.limit_kg"))
      == limits
  })
}

// South's next tally will only expect its restriction.
fn Roads.put_off_souths_thaw(self) {
  enter(@south, "2027-02-25", "0")
  forecast(@south, [("2027-03-04", "3")])
}

const forecast_pairs: List<(Change, List<Int?>)> = [
  (:issue_long, [8000, none, 8000]),
  (:add_causeway_to_short, [8000, 3000]),
  (:move_ford_south, [8000, 5000]),
  (:lower_bridge, [none, none]),
]

test "a change that overlaps a forecast's tally leaves every permit its expected limit" {
  set_time_limit(2m)
  (change, limits) = forecast_pairs[each(0..forecast_pairs.size)]
  (first, second) = each((change, Change.tally_south), (Change.tally_south, change))
  with_gate(() => {
    roads = lay_roads()
    roads.put_off_souths_thaw()
    overlap(() => roads.make(first), () => roads.make(second))
    settle()
    expect List.filled_by(limits.size, i => expected_limit(i + 1)) == limits
  })
}

test "a permit whose review is under way is warned after a forecast's tally" {
  with_gate(() => {
    since = checkpoint()
    roads = lay_roads()
    roads.put_off_souths_thaw()
    change_structure(roads.bridge, roads.north, "Bridge", 8500)
    overlap(() => {}, () => roads.make(:tally_south))  // The job's review is the first to commit.
    wait(30s)
    expect subjects(since)[1..] == [
      "Permit 1 for 2027-03-05 is reissued at 8,500 kg",
      "Warning: permit 1 for 2027-03-05 may drop to 8,000 kg",
    ]
  })
}

test "a permit whose review is under way is reviewed again after a change" {
  change = each(Change.lower_bridge, Change.tally_south)
  with_gate(() => {
    roads = lay_roads()
    change_structure(roads.bridge, roads.north, "Bridge", 8500)
    overlap(() => {}, () => roads.make(change))  // The job's review is the first to commit.
    settle()
    expect reissued_limits(1) == [9000, 8500, if change == :lower_bridge { 7000 } else { 8000 }]
  })
}

// ## Moves

// Each has the limit and the expected limit that the two give together. Only with an expected limit
// is South's thaw put off.
const move_pairs: List<(Change, Int, Int?)> = [
  (:tally_south, 8000, none),
  (:tally_south, 9000, 8000),
  (:lower_bridge, 7000, none),
]

test "a permit that's moved misses no change that overlaps" {
  set_time_limit(2m)
  (change, limit_kg, expected_kg) = move_pairs[each(0..move_pairs.size)]
  (first, second) =
    each((change, Change.move_long_to_5_march), (Change.move_long_to_5_march, change))
  with_gate(() => {
    roads = lay_roads()
    if expected_kg is not none { roads.put_off_souths_thaw() }
    move(1, "2027-04-20")
    overlap(() => roads.make(first), () => roads.make(second))
    settle()
    expect reissued_limits(1).last() == limit_kg and expected_limit(1) == expected_kg
  })
}

test "a move that overlaps a review or another move goes by what that left" {
  is_review = each(false, true)
  with_gate(() => {
    since = checkpoint()
    roads = lay_roads()
    if is_review {
      roads.make(:lower_bridge)
      overlap(() => {}, () => move(1, "2027-04-20"))  // The job's review is the first to commit.
    } else {
      overlap(
        () => { expect put_travel_day(1, "2027-04-20").status() == 200 },
        () => { move(1, "2027-03-05") },
      )
    }

    wait(30s)
    expect reissued_limits(1) == if is_review { [9000, 7000, 60_000] } else { [9000, 60_000, 9000] }
    expect subjects(since).size == 3
  })
}

test "a permit that's being canceled isn't moved" {
  with_gate(() => {
    _ = lay_roads()
    overlap(
      () => { expect admin().delete("/permits/1").status() == 204 },
      () => { expect put_travel_day(1, "2027-04-20").status() == 404 },
    )
  })
}

test "a move that waits until after midnight goes by the new day" {
  (from, to, status) = each(("2027-03-01", "2027-03-09", 409), ("2027-03-09", "2027-03-01", 400))
  with_gate(() => {
    roads = lay_roads()
    move(1, from)
    move_clock(14h + 58m)
    wait((time.parse("2027-03-01T23:59:59Z") else panic("not a time")) - Clock.now())
    overlap(
      () => roads.make(:lower_culvert),
      () => { expect put_travel_day(1, to).status() == status },
    )
  })
}

// ## Zones

test "a reading or a rule that overlaps a tally isn't missed by the next" {
  (is_new_rule, is_tally_first) = (each(false, true), each(false, true))
  with_gate(() => {
    zone = add_zone("North")
    enter(zone, "2027-01-15", "-10")
    enter(zone, "2027-02-25", "2.9")
    if is_tally_first {
      overlap(() => tally_now(zone), () => reach_fraction(zone, is_new_rule))
    } else {
      overlap(() => reach_fraction(zone, is_new_rule), () => tally_now(zone))
    }

    tally_now(zone)
    expect declared(zone) == usual_restriction
  })
}

fn reach_fraction(zone: Int, by_new_rule: Bool) {
  if by_new_rule { change_zone(zone, "North", "0.29") } else { enter(zone, "2027-02-25", "3") }
}

test "of two forecasts that overlap, the second replaces the first" {
  with_gate(() => {
    zone = add_zone("North")
    overlap(
      () => forecast(zone, [("2027-03-02", "1"), ("2027-03-03", "1")]),
      () => forecast(zone, [("2027-03-03", "2"), ("2027-03-04", "2")]),
    )
    expect days_that_count(zone) == ["2027-03-03", "2027-03-04"]
  })
}

// ## Emails

fn reject_anns_address() {
  set_peer_behavior(
    "smtp",
    Behavior { response: :status(550), path: "ann@example.com" },
    optional: true,
  )
}

test "an address that's corrected during a review isn't sent the old limit last" {
  with_gate(() => {
    reject_anns_address()
    roads = lay_roads()
    wait(5s)
    since = checkpoint()
    roads.make(:lower_bridge)

    // The job's review is the first to commit.
    overlap(() => {}, () => set_address(roads.ann.id, "ann@haul.example"))
    wait(30s)
    expect subjects(since, "ann@haul.example").last()
      == "Permit 1 for 2027-03-05 is reissued at 7,000 kg"
  })
}

test "an address that's corrected during a forecast's review is sent the warning last" {
  with_gate(() => {
    reject_anns_address()
    roads = lay_roads()
    roads.put_off_souths_thaw()
    wait(5s)
    since = checkpoint()
    roads.make(:tally_south)

    // The job's review is the first to commit.
    overlap(() => {}, () => set_address(roads.ann.id, "ann@haul.example"))
    wait(30s)
    expect subjects(since, "ann@haul.example").last()
      == "Warning: permit 1 for 2027-03-05 may drop to 8,000 kg"
  })
}

// Each permit that has been reissued was last emailed, at Ann's new address, at the limit that it
// has now.
fn expect_told_of_limits(since: Checkpoint) {
  permits = admin().get("/permits")
  for i in 0..permits.int_at("items.size") {
    if permits.int_at("items.{i}.reissue_count") == 0 { continue }
    (id, limit_kg) = (permits.int_at("items.{i}.id"), permits.int_at("items.{i}.limit_kg"))
    told =
      subjects(since, "ann@haul.example").filter(subject => subject.starts_with("Permit {id} "))
    expect told.last() == "Permit {id} for 2027-03-05 is reissued at {limit_kg.with_commas()} kg"
  }
}

test "whatever overlaps a change of address, a permit's last email has its limit" {
  set_time_limit(2m)
  change = each(Change.issue_long, :tally_south, :lower_bridge, :add_culvert_to_short)
  (is_address_first, was_always_wrong) = (each(false, true), each(false, true))
  with_gate(() => {
    since = checkpoint()
    if was_always_wrong { reject_anns_address() }
    roads = lay_roads()
    wait(5s)
    reject_anns_address()
    if is_address_first {
      overlap(() => set_address(roads.ann.id, "ann@haul.example"), () => roads.make(change))
    } else if change == :issue_long {
      overlap(() => roads.make(change), () => set_address(roads.ann.id, "ann@haul.example"))
    } else {
      roads.make(change)

      // The job's review is the first to commit.
      overlap(() => {}, () => set_address(roads.ann.id, "ann@haul.example"))
    }

    wait(30s)
    expect_told_of_limits(since)
  })
}

test "an address that's put back while it's being changed is sent the latest email again" {
  with_gate(() => {
    roads = lay_roads()
    wait(5s)
    since = checkpoint()
    overlap(
      () => set_address(roads.ann.id, "ann@haul.example"),
      () => set_address(roads.ann.id, "ann@example.com"),
    )
    wait(30s)
    expect subjects(since) == ["Permit 1 for 2027-03-05 is reissued at 9,000 kg"]
  })
}
