// 7 January 2027 on one database, with repeated requests, a tie between two bridges, and a relay
// that refuses Ann.
import keys
import server/scenarios { TestClient, day, move_clock, wait }
import ../support/fake_relay { Quirk, Relay, taken_after }
import ../support/mailbox { unsent_ids }
import ../support/scenes {
  Hauler, add_frozen_zone, add_hauler, add_route, add_structure, admin, change_structure, enter,
  issue, move, permit_json, public_page_parts, reissued_limits, set_address, tally_now, with_relay,
  with_token,
}

with scenarios
with keys.Keys, keys.KeyChecks = scenes.server_keys()
with Relay = fake_relay.new()

// The ids that these get, in the order that they're added.
const north = 1
const mill = 1
const elk = 2
const mine_road = 1

fn add_thawed_zone(name: Str) {
  zone = add_frozen_zone(name, 56, "2026-12-20", "-10")
  enter(zone, "2027-01-02", "5")
  tally_now(zone)
}

fn lay_roads() {
  add_thawed_zone("North")
  _ = (add_structure(north, "Mill", 18_000), add_structure(north, "Elk", 18_000))
  otter =
    `{"zone_id":1,"name":"Otter","kind":"culvert","road":"County Road 2","posted_limit_kg":9000}`
  expect admin().post("/structures", otter).status() == 201
  _ = add_route([mill, elk])
}

fn with_key(key: Str) -> TestClient { admin().with_header("idempotency-key", key) }

fn recorded_weakest() -> Text {
  admin().get("/permits/1/reissues").text_at("0.weakest_structure")
}

fn a_permit_is_issued_twice(ann: Hauler) {
  [email] = taken_after(() => {
    body = permit_json(ann.id, mine_road, "2027-01-20")
    first = with_key("permit").post("/permits", body)
    second = with_key("permit").post("/permits", body)
    expect first.status() == 201 and second.status() == 201 and first.body == second.body
  }) else panic("there should be one email")

  expect email.text.contains("The lowest posted limit is at Elk.") and recorded_weakest() == "Elk"

  lighter =
    with_key("permit").post("/permits", permit_json(ann.id, mine_road, "2027-01-20", 50_000))
  expect lighter.status() == 409 and lighter.contains(`"code":"key_reused"`)
  expect admin().get("/permits").int_at("items.size") == 1 and reissued_limits(1) == [18_000]
}

fn a_token_is_asked_for_twice(ann: Hauler) {
  tokens =
    List.filled_by(2, _ => with_key("token").post("/accounts/{ann.id}/token", "").text_at("token"))
  expect tokens.map(token => with_token("ann", token).get("/permits").status()) == [401, 200]
}

fn an_address_gains_a_capital(ann: Hauler) {
  [email] = taken_after(() => set_address(ann.id, "Ann@example.com"))
    else panic("there should be one email")
  expect email.to == "Ann@example.com" and email.message_id() != Relay.taken[0].message_id()
  expect email.subject() == "Permit 1 for 2027-01-20 is reissued at 18,000 kg"
  expect reissued_limits(1) == [18_000]
}

fn a_bridge_is_renamed(ann: Hauler) {
  expect taken_after(() => change_structure(elk, north, "Pine", 18_000)) == []

  expect recorded_weakest() == "Elk"

  [email] = taken_after(() => set_address(ann.id, "ann@example.com"))
    else panic("there should be one email")
  expect email.to == "ann@example.com"
    and email.text.contains("The lowest posted limit is at Mill.")
}

fn a_zone_has_no_structures() {
  add_thawed_zone("East")
  (in_force, _) = public_page_parts()
  [_, east, north_part] = in_force.split_text("<h2>").list() else panic("two zones are restricted")
  period = "</h2>\n<p>From 2 January 2027 through 26 February 2027</p>"
  expect east.starts_with("East{period}") and east.contains("<tbody></tbody>")
  expect north_part.starts_with("North{period}") and north_part.contains("""
    <tbody><tr><td>County Road 2<td>Otter<td>culvert<td>9,000 kg</tr>
    <tr><td>Highway 6<td>Mill<td>bridge<td>18,000 kg</tr>
    <tr><td>Highway 6<td>Pine<td>bridge<td>18,000 kg</tr>
    </tbody>
    """)
}

fn refused_permits_are_canceled_and_moved(ann: Hauler) {
  Relay.add(Quirk { stage: :recipient, reply: "550 no such user" })
  expect taken_after(() => for _ in 0..2 { _ = issue(ann, mine_road, "2027-01-20") }) == []
  expect unsent_ids() == [2, 3]
  expect admin().delete("/permits/2").status() == 204
  expect unsent_ids() == [3] and admin().get("/permits/2/reissues").status() == 404

  move(3, "2027-01-25")
  Relay.mend()
  [email] = taken_after(() => wait(5m + 30s)) else panic("there should be one email")
  expect email.subject() == "Permit 3 for 2027-01-25 is reissued at 18,000 kg"
  expect not email.text.contains("held up") and unsent_ids() == []
}

test "replies, emails and the page are right at each step of a day of repeats and renames" {
  set_time_limit(2m)
  with_relay(() => {
    move_clock(day * -53)
    ann = add_hauler("ann")
    lay_roads()
    a_permit_is_issued_twice(ann)
    a_token_is_asked_for_twice(ann)
    an_address_gains_a_capital(ann)
    a_bridge_is_renamed(ann)
    a_zone_has_no_structures()
    refused_permits_are_canceled_and_moved(ann)
  })
}
