// 7 January 2027 on one database, as one thing after another goes wrong with Ann's emails.
import keys
import server/scenarios { becomes_true, day, host, main_host, move_clock, set_peer, wait }
import ../support/fake_relay { Quirk, Relay, taken_after }
import ../support/mailbox { unsent_ids }
import ../support/scenes {
  Hauler, add_frozen_zone, add_hauler, add_route, add_structure, admin, change_route,
  change_structure, days_that_count, declared, enter, expected_limit, forecast, issue, move,
  reissued_limits, set_address, settle, start_second_server, tally_now, with_relay,
}

with scenarios
with keys.Keys, keys.KeyChecks = scenes.server_keys()
with Relay = fake_relay.new()

// The ids that these get, in the order that they're added.
const north = 1
const south = 2
const west = 3
const mill = 1
const elk = 2
const ash = 3
const mine_road = 1

// Ann's permits. The second is never restricted, and the third has passed, so they need no names.
const mill_trip = 1
const ash_trip = 4
const refused_trip = 5
const moved_trip = 6

// Returns the address and the subject of each email that a step leads to.
fn sent_after(step: fn()) -> List<Text> {
  taken_after(step).map(email => "{email.to}: {email.subject()}").sorted()
}

fn an_address_is_corrected(ann: Hauler) {
  add_frozen_zone("North", 56, "2026-12-20", "-10")
  _ = (add_structure(north, "Mill", 18_000), add_structure(north, "Elk", 18_000))
  enter(north, "2027-01-02", "5")
  tally_now(north)
  expect declared(north) == `[{"starts_on":"2027-01-02","lifts_on":"2027-02-27"}]`
  _ = add_route([mill])
  set_address(ann.id, "ann@exmaple.com")
  expect sent_after(() => {
    for travel_on in ["2027-01-20", "2027-04-01", "2027-01-05"] {
      _ = issue(ann, mine_road, travel_on)
    }
  })
    == [
      "ann@exmaple.com: Permit 1 for 2027-01-20 is reissued at 18,000 kg",
      "ann@exmaple.com: Permit 3 for 2027-01-05 is reissued at 18,000 kg",
    ]

  expect sent_after(() => set_address(ann.id, "ann@example.com"))
    == ["ann@example.com: Permit 1 for 2027-01-20 is reissued at 18,000 kg"]
  expect reissued_limits(mill_trip) == [18_000] and unsent_ids() == []
  expect sent_after(() => set_address(ann.id, "ann@example.com")) == []
}

fn subject_at(limit: Str) -> Text { "Permit 1 for 2027-01-20 is reissued at {limit} kg" }

fn is_last_at(limit: Str) -> Bool { Relay.taken.last()?.subject() == subject_at(limit) }

// It has to be the last within 15 minutes, and from then on.
fn ends_at(limit: Str) {
  for _ in 0..2 {
    wait(15m, jumps: 15)
    expect is_last_at(limit)
  }
}

// Returns once the step has led to an email that meets the quirk.
fn run_into(quirk: Quirk, step: fn()) {
  before = Relay.hits
  Relay.add(quirk)
  step()
  expect becomes_true(10s, () => Relay.hits > before)
}

fn a_server_is_paused() {
  run_into(
    Quirk { stage: :go_ahead, delay: 10s, is_once: true },
    () => change_structure(mill, north, "Mill", 12_000),
  )
  main_host().pause(1m)
  change_structure(mill, north, "Mill", 9000, start_second_server())
  expect becomes_true(50s, () => is_last_at("9,000"))
  ends_at("9,000")
  expect reissued_limits(mill_trip) == [18_000, 12_000, 9000]
  host("second").send_sigterm()
}

fn the_relay_is_slow_in_an_outage() {
  before = Relay.taken.size
  run_into(
    Quirk { stage: :dot, delay: 60s, is_once: true },
    () => change_structure(mill, north, "Mill", 8000),
  )
  change_structure(mill, north, "Mill", 7000)
  settle()
  set_peer("sql", :down)
  wait(27s)
  set_peer("sql", :ok)
  wait(1m)
  ends_at("7,000")

  taken = copy Relay.taken
  ids = taken.map(email => email.message_id())
  expect taken[before..].map(email => email.subject())
    == ["8,000", "7,000", "8,000", "7,000"].map(limit => subject_at(limit))
  expect ids.count(id => id == ids.last()) == 1
  expect reissued_limits(mill_trip) == [18_000, 12_000, 9000, 8000, 7000]
}

fn the_relay_refuses_everyone() {
  Relay.add(Quirk { stage: :recipient, reply: "550 relay not permitted" })
  expect sent_after(() => change_structure(mill, north, "Mill", 6000)) == []
    and unsent_ids() == [mill_trip]
  Relay.mend()
  expect sent_after(() => wait(59m, jumps: 20)) == ["ann@example.com: {subject_at("6,000")}"]
  expect unsent_ids() == []
}

fn one_email_is_refused() {
  expect sent_after(() => {
    run_into(
      Quirk { stage: :dot, about: "5,000 kg", reply: "554 refused" },
      () => change_structure(mill, north, "Mill", 5000),
    )
    change_structure(mill, north, "Mill", 4000)
  }) == ["ann@example.com: {subject_at("4,000")}"]

  Relay.mend()
  expect sent_after(() => wait(2h, jumps: 20)) == []
}

fn a_forecast_starts_tomorrow(ann: Hauler) {
  add_frozen_zone("South", 56, "2026-12-20", "-10")
  _ = issue(ann, add_route([add_structure(south, "Ash", 18_000)]), "2027-01-08")
  forecast(south, [("2027-01-07", "5")])
  expect sent_after(() => tally_now(south))
    == ["ann@example.com: Warning: permit 4 for 2027-01-08 may drop to 18,000 kg"]
  expect expected_limit(ash_trip) == 18_000

  forecast(south, [("2027-01-08", "-1"), ("2027-01-09", "-1")])
  expect sent_after(() => tally_now(south)) == []
  expect days_that_count(south) == ["2027-01-07", "2027-01-08", "2027-01-09"]
  expect expected_limit(ash_trip) == 18_000

  forecast(south, [])
  expect sent_after(() => tally_now(south))
    == ["ann@example.com: All clear: permit 4 for 2027-01-08 stays at 60,000 kg"]
  expect days_that_count(south) == []
}

fn reject(address: Str) {
  Relay.add(Quirk { stage: :recipient, about: address, reply: "550 no such user" })
}

fn last_text(permit: Int) -> Text {
  Relay.taken.last_where(email => email.subject().starts_with("Permit {permit} "))?.text
    else panic("it has had no email")
}

fn a_route_changes(ann: Hauler) {
  expect sent_after(() => change_structure(mill, north, "Mill", 18_000))
    == ["ann@example.com: {subject_at("18,000")}"]
  reject("ann@example.com")
  expect sent_after(() => _ = issue(ann, mine_road, "2027-01-20")) == []
  expect sent_after(() => {
    change_route(mine_road, "Lake road", [elk])
    set_address(ann.id, "ann@haul.example")
  })
    == [
      "ann@haul.example: All clear: permit 4 for 2027-01-08 stays at 60,000 kg",
      "ann@haul.example: Permit 1 for 2027-01-20 is reissued at 18,000 kg",
      "ann@haul.example: Permit 5 for 2027-01-20 is reissued at 18,000 kg",
    ]

  for text in [mill_trip, refused_trip].map(last_text) {
    expect text.contains("Route: Lake road") and not text.contains("Mill")
  }

  expect reissued_limits(refused_trip) == [18_000]
  expect admin().get("/permits/{refused_trip}/reissues").text_at("0.weakest_structure") == "Mill"
}

fn a_permit_is_moved(ann: Hauler) {
  add_frozen_zone("West", 5, "2026-12-20", "-10")
  oak = add_structure(west, "Oak", 18_000)
  enter(west, "2027-01-05", "5")
  tally_now(west)
  expect declared(west) == `[{"starts_on":"2027-01-05","lifts_on":"2027-01-10"}]`
  reject("ann@haul.example")
  expect sent_after(() => _ = issue(ann, add_route([oak, ash]), "2027-01-08")) == []
  expect reissued_limits(moved_trip) == [18_000]

  enter(south, "2027-01-07", "5")
  expect sent_after(() => tally_now(south)) == []
  move(moved_trip, "2027-01-24")
  expect sent_after(() => set_address(ann.id, "ann@roads.example"))
      .filter(each => each.contains("ermit 6 "))
    == ["ann@roads.example: Permit 6 for 2027-01-24 is reissued at 18,000 kg"]
  expect not last_text(moved_trip).contains("Oak")
}

test "Ann is left with the right email after each of a day's mishaps" {
  set_time_limit(5m)
  with_relay(() => {
    move_clock(day * -53)
    ann = add_hauler("ann")
    an_address_is_corrected(ann)
    a_server_is_paused()
    the_relay_is_slow_in_an_outage()
    the_relay_refuses_everyone()
    one_email_is_refused()
    a_forecast_starts_tomorrow(ann)
    a_route_changes(ann)
    a_permit_is_moved(ann)
  })
}
