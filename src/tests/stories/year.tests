// An agency's year on one server, with second thaws, corrections, new rules and a bad address.
import keys
import time { Date }
import server/scenarios { checkpoint, day, move_clock, set_peer, wait }
import ../support/mailbox { emails_of, subjects }
import ../support/scenes {
  Hauler, add_hauler, add_route, add_structure, add_zone, admin, change_structure, change_zone,
  declared, enter, issue, public_page_has, reissued_limits, set_address, tally_now, with_server,
}

with scenarios
with keys.Keys, keys.KeyChecks = scenes.server_keys()

fn go_to(text: Str) {
  target = Date.parse(text) else panic("not a date")
  move_clock(day * time.days_between(time.date(Clock.now()), target))
  wait(15s)
}

fn period(starts_on: Str, lifts_on: Str) -> Text {
  "\{\"starts_on\":\"{starts_on}\",\"lifts_on\":\"{lifts_on}\"}"
}

fn lifts(zone: Int, starts_on: Str, lifts_on: Str) -> Bool {
  declared(zone) == "[{period(starts_on, lifts_on)}]"
}

fn spring_in_the_north(ann: Hauler) {
  go_to("2027-01-06")
  north = add_zone("North", 56)
  bridge = add_structure(north, "Mill Creek", 18_000)
  route = add_route([bridge])
  permits = ["2027-01-10", "2027-03-01", "2027-04-24", "2027-04-25"].map(
    travel_on => issue(ann, route, travel_on)
  )
  enter(north, "2026-12-20", "-10")
  enter(north, "2027-01-05", "3")
  expect emails_of(() => tally_now(north)).size == 2 and lifts(north, "2027-01-05", "2027-03-02")
  expect permits.map(reissued_limits) == [[18_000], [18_000], [], []]

  go_to("2027-02-28")
  change_structure(bridge, north, "Mill Creek", 12_000)
  wait(15s)
  expect permits.map(reissued_limits) == [[18_000], [18_000, 12_000], [], []]
  enter(north, "2027-01-20", "-20")
  enter(north, "2027-02-28", "6")
  expect emails_of(() => tally_now(north)) == ["Permit 3 for 2027-04-24 is reissued at 12,000 kg"]
  expect lifts(north, "2027-01-05", "2027-04-25")
  expect public_page_has("From 5 January 2027 through 24 April 2027")
  expect permits.map(reissued_limits) == [[18_000], [18_000, 12_000], [12_000], []]

  change_zone(north, "North", "0.3", 57)
  expect emails_of(() => tally_now(north)) == ["Permit 4 for 2027-04-25 is reissued at 12,000 kg"]
  expect lifts(north, "2027-01-05", "2027-04-26")
  expect permits.map(reissued_limits) == [[18_000], [18_000, 12_000], [12_000], [12_000]]

  enter(north, "2027-02-28", "5.9")
  expect emails_of(() => tally_now(north)) == [
    "Permit 3 for 2027-04-24 is reissued at 60,000 kg",
    "Permit 4 for 2027-04-25 is reissued at 60,000 kg",
  ]
  expect lifts(north, "2027-01-05", "2027-03-03")
  expect permits[..2].map(reissued_limits) == [[18_000], [18_000, 12_000]]

  go_to("2027-03-03")
  set_peer("smtp", :status(550))
  enter(north, "2027-03-03", "0.1")
  _ = emails_of(() => tally_now(north))
  expect declared(north)
    == "[{period("2027-01-05", "2027-03-03")},{period("2027-03-03", "2027-04-29")}]"
  expect admin().get("/unsent").json_at("items")
    == `[{"permit_id":3,"hauler_id":2,"hauler":"ann","email":"ann@example.com","travel_on":"2027-04-24","limit_kg":12000},`
      + `{"permit_id":4,"hauler_id":2,"hauler":"ann","email":"ann@example.com","travel_on":"2027-04-25","limit_kg":12000}]`
  expect ann.client.get("/unsent").status() == 403

  since = checkpoint()
  set_peer("smtp", :ok)
  set_address(ann.id, "ann@haul.example")
  wait(30s)
  expect subjects(since, "ann@haul.example").size == 2
  expect admin().get("/unsent").json_at("items") == "[]"
}

fn summer_in_the_far_north(ann: Hauler) {
  go_to("2027-07-10")
  far = add_zone("Far North", 56)
  permit = issue(ann, add_route([add_structure(far, "Otter Run", 18_000)]), "2027-07-20")
  enter(far, "2027-01-10", "-10")
  enter(far, "2027-06-01", "3")
  _ = emails_of(() => tally_now(far))
  expect lifts(far, "2027-06-01", "2027-07-27") and reissued_limits(permit) == [18_000]

  change_zone(far, "Far North", "0.3", 5)
  _ = emails_of(() => tally_now(far))
  expect lifts(far, "2027-06-01", "2027-06-06") and reissued_limits(permit) == [18_000, 60_000]

  change_zone(far, "Far North", "0.3", 56)
  _ = emails_of(() => tally_now(far))
  expect lifts(far, "2027-06-01", "2027-07-27") and public_page_has("Otter Run")
  expect reissued_limits(permit) == [18_000, 60_000, 18_000]

  go_to("2027-09-01")
  change_zone(far, "Far North", "0.3", 60)
  _ = emails_of(() => tally_now(far))
  expect lifts(far, "2027-06-01", "2027-07-27")
}

fn restriction_of_over_a_year() {
  long = add_zone("Long", 365)
  _ = add_structure(long, "Beaver Dam", 18_000)
  enter(long, "2026-12-20", "-10")
  enter(long, "2027-01-05", "3")
  enter(long, "2027-01-20", "-20")
  enter(long, "2027-06-30", "6")
  _ = emails_of(() => tally_now(long))
  expect lifts(long, "2027-01-05", "2028-06-29")

  go_to("2028-06-28")
  expect public_page_has("Beaver Dam")
  go_to("2028-06-29")
  expect not public_page_has("Beaver Dam")
}

test "restrictions, permits and emails are right at each step of a year" {
  set_time_limit(2m)
  with_server(() => {
    ann = add_hauler("ann")
    spring_in_the_north(ann)
    summer_in_the_far_north(ann)
    restriction_of_over_a_year()
  })
}
