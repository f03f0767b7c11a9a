// Ten days on one server, as Ann's permits are moved, one of them passes, and a thaw covers the
// other.
import keys
import server/scenarios { anonymous, checkpoint, day, move_clock }
import ../support/mailbox { emails_of, last_letter }
import ../support/scenes {
  Hauler, add_frozen_zone, add_hauler, add_route, add_structure, admin, declared, enter, issue,
  move, put_travel_day, reissued_limits, tally_now, with_server,
}

with scenarios
with keys.Keys, keys.KeyChecks = scenes.server_keys()

// The ids that these get, in the order that they're added.
const north = 1
const over_bridge = 1
const later_trip = 1    // It's moved into the thaw.
const earlier_trip = 2  // It's finished by then.

fn travel_days(hauler: Hauler) -> List<Text> {
  listed = hauler.client.get("/permits")
  List.filled_by(listed.int_at("items.size"), i => listed.text_at("items.{i}.travel_on"))
}

fn permits_are_moved(ann: Hauler) {
  add_frozen_zone("North", 56, "2027-01-10", "-20")
  _ = add_route([add_structure(north, "Mill Creek", 18_000)])
  for _ in 0..2 { _ = issue(ann, over_bridge, "2027-03-03") }

  for _ in 0..2 {
    expect move(later_trip, "2027-03-20").body
      == `{"id":1,"hauler_id":2,"route_id":1,"travel_on":"2027-03-20","weight_kg":60000,"limit_kg":60000,"is_restricted":false,"reissue_count":0}`
    expect travel_days(ann) == ["2027-03-20", "2027-03-03"]
  }

  move(earlier_trip, "2027-03-01")
  move(earlier_trip, "2027-03-04")
}

fn bad_moves_are_refused(ann: Hauler) {
  path = "/permits/{later_trip}/travel_on"
  expect put_travel_day(later_trip, "2027-02-28").status() == 400
  expect put_travel_day(later_trip, "2027-02-30").status() == 400
  expect admin().put(path, `{}`).status() == 400
  expect admin().put(path, `{"travel_on":"2027-03-21","weight_kg":70000}`).status() == 400
  expect ann.client.put(path, `{"travel_on":"2027-03-21"}`).status() == 403
  expect anonymous().put(path, `{"travel_on":"2027-03-21"}`).status() == 401

  canceled = issue(ann, over_bridge, "2027-03-05")
  expect admin().delete("/permits/{canceled}").status() == 204
  expect put_travel_day(canceled, "2027-03-06").status() == 404
  expect put_travel_day(canceled + 1, "2027-03-06").status() == 404
  expect travel_days(ann) == ["2027-03-20", "2027-03-04"]
}

fn a_finished_trip_stays(ann: Hauler) {
  move_clock(day * 9)
  for travel_on in ["2027-03-12", "2027-03-04", "2027-03-02"] {
    expect put_travel_day(earlier_trip, travel_on).status() == 409
  }

  expect put_travel_day(earlier_trip, "2027-02-30").status() == 400
  expect travel_days(ann) == ["2027-03-20", "2027-03-04"]
}

fn a_thaw_covers_the_new_day() {
  since = checkpoint()
  enter(north, "2027-03-10", "6")
  expect emails_of(() => tally_now(north)) == ["Permit 1 for 2027-03-20 is reissued at 18,000 kg"]
  expect last_letter(since, later_trip).contains("Travel date: 2027-03-20")
  expect declared(north) == `[{"starts_on":"2027-03-10","lifts_on":"2027-05-05"}]`
  expect [later_trip, earlier_trip].map(reissued_limits) == [[18_000], []]
}

fn a_reissued_permit_is_moved() {
  history = admin().get("/permits/{later_trip}/reissues")
  expect history.contains("emailed_at")
  expect emails_of(() => move(later_trip, "2027-03-25")) == []
  expect reissued_limits(later_trip) == [18_000]
  expect admin().get("/permits/{later_trip}/reissues").body == history.body
  expect admin().get("/unsent").json_at("items") == "[]"
}

test "permits and emails are right at each step of ten days of moves" {
  with_server(() => {
    ann = add_hauler("ann")
    expect emails_of(() => {
      permits_are_moved(ann)
      bad_moves_are_refused(ann)
      a_finished_trip_stays(ann)
    }) == []

    a_thaw_covers_the_new_day()
    a_reissued_permit_is_moved()
  })
}
