// The first half of March on one server, as forecasts come, change, come true and run out.
import keys
import server/scenarios { checkpoint, day, move_clock, set_peer, wait }
import ../support/mailbox { emails_of, last_letter, subjects }
import ../support/scenes {
  Hauler, add_frozen_zone, add_hauler, add_route, add_structure, admin, change_structure,
  days_that_count, declared, enter, expected, expected_limit, forecast, issue, permit_json,
  public_page_parts, put_forecast, reissued_limits, set_address, tally_now, winter, with_server,
}

with scenarios
with keys.Keys, keys.KeyChecks = scenes.server_keys()

// The ids that these get, in the order that they're added.
const north = 1
const south = 2
const bridge = 1
const over_bridge = 1

// Ann's permits. Most go by their travel day. The light load is for 10 March, and the trip through
// two zones is for 12 March.
const march_3 = 1
const march_4 = 2
const april_28 = 3
const april_29 = 4
const light_load = 5
const march_7 = 6
const may_3 = 7
const two_zones = 8

fn a_thaw_is_forecast(ann: Hauler) {
  add_frozen_zone("North", 56, "2027-01-10", "-20")
  _ = add_route([add_structure(north, "Mill Creek", 18_000)])
  for travel_on in ["2027-03-03", "2027-03-04", "2027-04-28", "2027-04-29"] {
    _ = issue(ann, over_bridge, travel_on)
  }

  _ = issue(ann, over_bridge, "2027-03-10", 15_000)
  forecast(north, [("2027-03-04", "4"), ("2027-03-03", "2")])
  expect expected(north) == [] and expected_limit(march_4) is none

  expect emails_of(() => tally_now(north)) == [
    "Warning: permit 2 for 2027-03-04 may drop to 18,000 kg",
    "Warning: permit 3 for 2027-04-28 may drop to 18,000 kg",
  ]
  expect expected(north) == [("2027-03-04", "2027-04-29")]
  expect [march_3, march_4, april_28, april_29, light_load].map(expected_limit)
    == [none, 18_000, 18_000, none, none]
  expect [march_3, march_4, april_28, april_29, light_load].map(reissued_limits)
    == [[], [], [], [], []]
  expect winter(north).int_at("days.size") == 1 and declared(north) == "[]"

  (above, some(below)) = public_page_parts() else panic("nothing is expected")
  expect above.contains("No restrictions are in force") and not above.contains("Mill Creek")
  expect below.contains("Expected from 4 March 2027 through 28 April 2027")
  expect below.contains("Mill Creek<td>bridge<td>18,000 kg")
  expect emails_of(() => tally_now(north)) == []
}

fn the_forecast_changes(ann: Hauler) {
  path = "/zones/{north}/forecast"
  saved = admin().get(path).body
  expect put_forecast(north, [("2027-02-28", "1")]).status() == 400
  expect put_forecast(north, [("2027-03-09", "1")]).status() == 400
  expect put_forecast(north, [("2027-03-03", "1"), ("2027-03-03", "1")]).status() == 400
  expect admin().put(path, `{"days":[{"day":"2027-03-03","high":1,"low":2}]}`).status() == 400
  expect ann.client.get(path).status() == 403
    and ann.client.put(path, `{"days":[]}`).status() == 403
  expect admin().get(path).body == saved

  forecast(north, [("2027-03-03", "2"), ("2027-03-04", "3.9"), ("2027-03-06", "1")])
  expect emails_of(() => tally_now(north)) == [
    "All clear: permit 2 for 2027-03-04 stays at 60,000 kg",
    "Warning: permit 4 for 2027-04-29 may drop to 18,000 kg",
  ]
  expect expected(north) == [("2027-03-06", "2027-05-01")]
}

fn the_bridge_is_lowered(ann: Hauler) {
  expect emails_of(() => change_structure(bridge, north, "Mill Creek", 12_000)) == [
    "Warning: permit 3 for 2027-04-28 may drop to 12,000 kg",
    "Warning: permit 4 for 2027-04-29 may drop to 12,000 kg",
    "Warning: permit 5 for 2027-03-10 may drop to 12,000 kg",
  ]
  expect [april_28, april_29, light_load].map(expected_limit) == [12_000, 12_000, 12_000]
    and [april_28, april_29, light_load].map(reissued_limits) == [[], [], []]

  expect emails_of(() => {
    issued = admin().post("/permits", permit_json(ann.id, over_bridge, "2027-03-07"))
    expect issued.int_at("limit_kg") == 60_000 and issued.int_at("expected_limit_kg") == 12_000
  }) == ["Warning: permit 6 for 2027-03-07 may drop to 12,000 kg"]
}

fn late_readings_bear_it_out() {
  expect emails_of(() => move_clock(day * 7 + 1h)) == []
  expect days_that_count(north) == ["2027-03-03", "2027-03-04", "2027-03-06"]
  expect expected(north) == [("2027-03-06", "2027-05-01")] and declared(north) == "[]"
  expect expected_limit(march_7) is none

  enter(north, "2027-03-03", "2")
  enter(north, "2027-03-04", "3.9")
  enter(north, "2027-03-06", "0.1")
  expect emails_of(() => tally_now(north)) == [
    "Permit 3 for 2027-04-28 is reissued at 12,000 kg",
    "Permit 4 for 2027-04-29 is reissued at 12,000 kg",
    "Permit 5 for 2027-03-10 is reissued at 12,000 kg",
    "Permit 6 for 2027-03-07 is reissued at 12,000 kg",
  ]
  expect is_north_as_declared() and public_page_parts().1 is none
  expect admin().get("/zones/{north}/forecast").body == `{"days":[],"expected":[]}`
  expect [april_28, april_29, light_load, march_7].map(expected_limit) == [none, none, none, none]
}

fn is_north_as_declared() -> Bool {
  declared(north) == `[{"starts_on":"2027-03-06","lifts_on":"2027-05-01"}]`
}

fn an_extension_and_another_zone_are_forecast(ann: Hauler) {
  add_frozen_zone("South", 56, "2027-01-10", "-20")
  over_both = add_route([bridge, add_structure(south, "Beaver Dam", 9000)])
  expect emails_of(() => {
    _ = issue(ann, over_bridge, "2027-05-03")
    _ = issue(ann, over_both, "2027-03-12")
    expect [may_3, two_zones].map(reissued_limits) == [[], [12_000]]
  }) == ["Permit 8 for 2027-03-12 is reissued at 12,000 kg"]

  since = checkpoint()
  forecast(north, [("2027-03-09", "-10"), ("2027-03-12", "3")])
  forecast(south, [("2027-03-11", "6")])
  expect emails_of(() => for zone in [north, south] { tally_now(zone) }) == [
    "Warning: permit 7 for 2027-05-03 may drop to 12,000 kg",
    "Warning: permit 8 for 2027-03-12 may drop to 9,000 kg",
  ]
  expect is_north_as_declared() and expected(north) == [("2027-05-01", "2027-05-07")]
  expect expected(south) == [("2027-03-11", "2027-05-06")]
  expect [may_3, two_zones].map(reissued_limits) == [[], [12_000]]
    and [may_3, two_zones].map(expected_limit) == [12_000, 9000]
  warning = last_letter(since, two_zones)
  expect warning.contains("now allowed: 12,000 kg") and warning.contains("9,000 kg, at Beaver Dam")
}

fn the_bridge_is_raised() {
  since = checkpoint()
  expect emails_of(() => change_structure(bridge, north, "Mill Creek", 14_000)) == [
    "Permit 3 for 2027-04-28 is reissued at 14,000 kg",
    "Permit 4 for 2027-04-29 is reissued at 14,000 kg",
    "Permit 5 for 2027-03-10 is reissued at 14,000 kg",
    "Permit 8 for 2027-03-12 is reissued at 14,000 kg",
    "Warning: permit 7 for 2027-05-03 may drop to 14,000 kg",
  ]
  reissue = last_letter(since, two_zones)
  expect reissue.contains("now allowed: 14,000 kg")
    and reissue.contains("not yet in force: 9,000 kg")
  expect reissued_limits(march_7) == [12_000]
}

fn an_all_clear_is_rejected(ann: Hauler) {
  set_peer("smtp", :status(550))
  forecast(south, [])
  _ = emails_of(() => tally_now(south))
  expect admin().get("/unsent").json_at("items")
    == `[{"permit_id":8,"hauler_id":2,"hauler":"ann","email":"ann@example.com","travel_on":"2027-03-12","limit_kg":14000}]`

  since = checkpoint()
  set_peer("smtp", :ok)
  set_address(ann.id, "ann@haul.example")
  wait(30s)
  expect subjects(since, "ann@haul.example").sorted() == [
    "All clear: permit 8 for 2027-03-12 stays at 14,000 kg",
    "Permit 3 for 2027-04-28 is reissued at 14,000 kg",
    "Permit 4 for 2027-04-29 is reissued at 14,000 kg",
    "Permit 5 for 2027-03-10 is reissued at 14,000 kg",
    "Warning: permit 7 for 2027-05-03 may drop to 14,000 kg",
  ]
  expect admin().get("/unsent").json_at("items") == "[]"
}

fn the_forecast_runs_out() {
  since = checkpoint()
  move_clock(day * 8)
  wait(30s)
  expect expected_limit(may_3) == 14_000

  move_clock(day)
  wait(30s)
  expect days_that_count(north) == ["2027-03-12"] and expected(north) == []
  expect subjects(since, "ann@haul.example")
    == ["All clear: permit 7 for 2027-05-03 stays at 60,000 kg"]
  expect expected_limit(may_3) is none and is_north_as_declared()
}

test "expected days, permits and emails are right at each step of a fortnight" {
  set_time_limit(2m)
  with_server(() => {
    ann = add_hauler("ann")
    a_thaw_is_forecast(ann)
    the_forecast_changes(ann)
    the_bridge_is_lowered(ann)
    late_readings_bear_it_out()
    an_extension_and_another_zone_are_forecast(ann)
    the_bridge_is_raised()
    an_all_clear_is_rejected(ann)
    the_forecast_runs_out()
  })
}
