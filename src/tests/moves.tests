// Moving a permit to another day, tried through the server's routes.
import keys
import server/scenarios { anonymous, checkpoint, day, move_clock }
import ./support/mailbox { emails_of, last_letter }
import ./support/scenes {
  Hauler, Thawing, about_to_thaw, add_frozen_zone, add_hauler, add_route, add_structure, admin,
  change_structure, declared, enter, expected_limit, forecast, issue, move, put_travel_day,
  reissued_limits, settle, slow_reviews, tally_now, thawed_and_warming, with_server, with_settings,
}

with scenarios
with keys.Keys, keys.KeyChecks = scenes.server_keys()

// ## Ten days on one server

// The ids that these get, in the order that they're added.
const north = 1
const over_bridge = 1
const permit_a = 1
const permit_b = 2

fn travel_days(hauler: Hauler) -> List<Text> {
  listed = hauler.client.get("/permits")
  List.filled_by(listed.int_at("items.size"), i => listed.text_at("items.{i}.travel_on"))
}

fn permits_are_moved(ann: Hauler) {
  add_frozen_zone("North", 56, "2027-01-10", "-20")
  _ = add_route([add_structure(north, "Mill Creek", 18_000)])
  for _ in 0..2 { _ = issue(ann, over_bridge, "2027-03-03") }

  for _ in 0..2 {
    expect move(permit_a, "2027-03-20").body
      == `{"id":1,"hauler_id":2,"route_id":1,"travel_on":"2027-03-20","weight_kg":60000,"limit_kg":60000,"is_restricted":false,"reissue_count":0}`
    expect travel_days(ann) == ["2027-03-20", "2027-03-03"]
  }

  move(permit_b, "2027-03-01")
  move(permit_b, "2027-03-04")
}

fn bad_moves_are_refused(ann: Hauler) {
  path = "/permits/{permit_a}/travel_on"
  expect put_travel_day(permit_a, "2027-02-28").status() == 400
  expect put_travel_day(permit_a, "2027-02-30").status() == 400
  expect admin().put(path, `{}`).status() == 400
  expect admin().put(path, `{"travel_on":"2027-03-21","weight_kg":70000}`).status() == 400
  expect ann.client.put(path, `{"travel_on":"2027-03-21"}`).status() == 403
  expect anonymous().put(path, `{"travel_on":"2027-03-21"}`).status() == 401

  canceled = issue(ann, over_bridge, "2027-03-05")
  expect admin().delete("/permits/{canceled}").status() == 204
  expect put_travel_day(canceled, "2027-03-06").status() == 404
  expect put_travel_day(canceled + 1, "2027-03-06").status() == 404
  expect travel_days(ann) == ["2027-03-20", "2027-03-04"]
}

fn a_finished_trip_stays(ann: Hauler) {
  move_clock(day * 9)
  for travel_on in ["2027-03-12", "2027-03-04", "2027-03-02"] {
    expect put_travel_day(permit_b, travel_on).status() == 409
  }

  expect put_travel_day(permit_b, "2027-02-30").status() == 400
  expect travel_days(ann) == ["2027-03-20", "2027-03-04"]
}

fn a_thaw_covers_the_new_day() {
  since = checkpoint()
  enter(north, "2027-03-10", "6")
  expect emails_of(() => tally_now(north)) == ["Permit 1 for 2027-03-20 is reissued at 18,000 kg"]
  expect last_letter(since, permit_a).contains("Travel date: 2027-03-20")
  expect declared(north) == `[{"starts_on":"2027-03-10","lifts_on":"2027-05-05"}]`
  expect [permit_a, permit_b].map(reissued_limits) == [[18_000], []]
}

fn a_reissued_permit_is_moved() {
  history = admin().get("/permits/{permit_a}/reissues")
  expect history.contains("emailed_at")
  expect emails_of(() => move(permit_a, "2027-03-25")) == []
  expect reissued_limits(permit_a) == [18_000]
  expect admin().get("/permits/{permit_a}/reissues").body == history.body
  expect admin().get("/unsent").json_at("items") == "[]"
}

test "permits and emails are right at each step of ten days of moves" {
  with_server(() => {
    ann = add_hauler("ann")
    expect emails_of(() => {
      permits_are_moved(ann)
      bad_moves_are_refused(ann)
      a_finished_trip_stays(ann)
    }) == []

    a_thaw_covers_the_new_day()
    a_reissued_permit_is_moved()
  })
}

// ## Days

test "a move goes by the agency's today" {
  with_settings(["TIME_ZONE=America/Chicago"], () => {
    (ann, route) = (add_hauler("ann"), add_route([]))
    (first, second) = (issue(ann, route, "2027-03-01"), issue(ann, route, "2027-03-09"))
    move_clock(20h + 58m)
    move(first, "2027-03-02")
    move(second, "2027-03-01")

    move_clock(2m)
    expect put_travel_day(first, "2027-03-01").status() == 400
    expect put_travel_day(second, "2027-03-02").status() == 409
    move(first, "9999-12-31")
  })
}

// ## Limits

test "a move out of a restriction or into one reissues the permit at once" {
  with_server(() => {
    Thawing { permit, .. } = thawed_and_warming()
    expect emails_of(() => {
      expect move(permit, "2027-03-17").int_at("limit_kg") == 60_000
    }) == ["Permit 1 for 2027-03-17 is reissued at 60,000 kg"]

    expect emails_of(() => { expect move(permit, "2027-03-10").int_at("limit_kg") == 9000 })
      == ["Permit 1 for 2027-03-10 is reissued at 9,000 kg"]
    expect reissued_limits(permit) == [9000, 60_000, 9000]
  })
}

test "a move onto an expected day or off one sends a warning or an all-clear" {
  with_server(() => {
    Thawing { ann, route, .. } = thawed_and_warming()
    permit = issue(ann, route, "2027-03-20")
    expect emails_of(() => {
      expect move(permit, "2027-03-16").int_at("expected_limit_kg") == 9000
    }) == ["Warning: permit 2 for 2027-03-16 may drop to 9,000 kg"]

    expect emails_of(() => move(permit, "2027-03-11")) == []
    expect emails_of(() => move(permit, "2027-03-17"))
      == ["All clear: permit 2 for 2027-03-17 stays at 60,000 kg"]
    expect expected_limit(permit) is none and reissued_limits(permit) == []
  })
}

test "a move gets its new day's terms, whatever review the permit was waiting for" {
  is_for_forecast = each(false, true)
  with_settings([], inserts: [slow_reviews], () => {
    Thawing { ann, zone, bridge, route, .. } = about_to_thaw()
    tally_now(zone)
    permit = issue(ann, route, "2027-03-12")
    if is_for_forecast {
      forecast(zone, [("2027-03-02", "-10"), ("2027-03-03", "3")])
      tally_now(zone)
    } else {
      change_structure(bridge, zone, "Elk", 9000)
    }

    waiting = admin().get("/permits/{permit}")
    expect waiting.contains("review_at") and move(permit, "2027-03-12").body == waiting.body

    moved = move(permit, "2027-03-10")
    expect moved.int_at("limit_kg") == 9000 and not moved.contains("review_at")
    move_clock(30m)
    settle()
    expect reissued_limits(permit) == [9000]
  })
}
