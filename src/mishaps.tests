// 7 January 2027 on one database, as one thing after another goes wrong with Ann's emails.
import keys
import server/scenarios { day, move_clock, wait }
import ./fake_relay { Relay }
import ./scenes {
  Hauler, add_hauler, add_route, add_structure, admin, declared, enter, issue, reissued_limits,
  set_address, tally_now, unsent_ids, with_relay, zone_json,
}

with scenarios
with keys.Keys, keys.KeyChecks = scenes.server_keys()
with Relay = fake_relay.new()

// The ids that these get, in the order that they're added.
const north = 1
const mill = 1
const mine_road = 1
const permit_a = 1

fn add_frozen_zone(name: Str, recovery_days: Int) {
  zone = admin().post("/zones", zone_json(name, "0.3", recovery_days)).int_at("id")
  enter(zone, "2026-12-20", "-10")
}

// Returns the address and the subject of each email that the relay takes because of a step.
fn taken_after(step: fn()) -> List<Text> {
  before = Relay.taken.size
  step()
  wait(30s)
  taken = copy Relay.taken
  taken[before..].map(email => "{email.to}: {email.subject()}").sorted()
}

fn an_address_is_corrected(ann: Hauler) {
  add_frozen_zone("North", 56)
  _ = (add_structure(north, "Mill", 18_000), add_structure(north, "Elk", 18_000))
  enter(north, "2027-01-02", "5")
  tally_now(north)
  expect declared(north) == `[{"starts_on":"2027-01-02","lifts_on":"2027-02-27"}]`
  _ = add_route([mill])
  set_address(ann, "ann@exmaple.com")
  expect taken_after(() => {
    for travel_on in ["2027-01-20", "2027-04-01", "2027-01-05"] {
      _ = issue(ann, mine_road, travel_on)
    }
  })
    == [
      "ann@exmaple.com: Permit 1 for 2027-01-20 is reissued at 18,000 kg",
      "ann@exmaple.com: Permit 3 for 2027-01-05 is reissued at 18,000 kg",
    ]

  expect taken_after(() => set_address(ann, "ann@example.com"))
    == ["ann@example.com: Permit 1 for 2027-01-20 is reissued at 18,000 kg"]
  expect reissued_limits(permit_a) == [18_000] and unsent_ids() == []
  expect taken_after(() => set_address(ann, "ann@example.com")) == []
}

test "Ann is left with the right email after each of a day's mishaps" {
  set_time_limit(5m)
  with_relay(() => {
    move_clock(day * -53)
    ann = add_hauler("ann")
    an_address_is_corrected(ann)
  })
}
