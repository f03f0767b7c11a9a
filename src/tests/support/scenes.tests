// The steps that scenes share. A scene runs the real server beside an empty database, on a
// simulated network and clock. The clock starts just after 09:00 UTC on 2027-03-01.
import json
import keys { FakeKeys }
import sql
import server/db { Schema }
import server/scenarios {
  Reply, TestClient, anonymous, as_user, becomes_true, host, mail_relay_address, wait,
}
import server/test_db
import ./fake_relay
import /src/database
import /src/main

const admin_token: Str = "the admin's token for tests"
const sender: Str = "MAIL_FROM=permits@roads.example"

// The test database accepts any client, so its password is empty.
pub fn server_keys() -> FakeKeys {
  FakeKeys.with_keys([("DATABASE_URL", "".bytes), ("ADMIN_TOKEN", admin_token.bytes)])
}

pub fn with_server(scene: fn()) { with_settings([], scene) }

// The database begins with `steps` and then `inserts`, and the server runs any later migrations.
pub fn with_settings(
  given: [Str],
  scene: fn(),
  steps: [db.Step] = database.Migrations.steps,
  inserts: [Sql] = [],
) {
  relay = "SMTP={mail_relay_address("smtp")}"
  var all: List<Str> = [relay, sender]
  all.extend(given)
  test_db.run(main.main, steps, settings: all, inserts: inserts, scene)
}

// The server sends its mail to fake_relay.tests, in place of the usual peer.
pub fn with_relay(scene: fn()) {
  test_db.run(
    main.main,
    database.Migrations.steps,
    settings: [fake_relay.setting, sender],
    beside: fake_relay.serve,
    scene,
  )
}

pub fn with_token(name: Str, token: Str) -> TestClient {
  as_user(name).with_header("authorization", "Bearer {token}")
}

pub fn admin() -> TestClient { with_token("admin", admin_token) }

// Use this inside `with_relay`. It returns the admin's client for that server.
pub fn start_second_server() -> TestClient {
  database_url = test_db.url.replace("127.0.0.1", "server")
  host("second").start_service(
    "HOST=0.0.0.0 HOSTS=second PORT=9000 DATABASE_URL={database_url} {fake_relay.setting} {sender}"
  )
  staff = admin().with_host("second").with_port(9000)
  expect becomes_true(5s, () => staff.get("/zones").end is :status(200))
  staff
}

pub data Hauler { id: Int, client: TestClient }

pub fn hauler_json(name: Str, email: Str) -> Text {
  json.object().text("name", name).text("role", "hauler").text("email", email).finish()
}

pub fn add_hauler(name: Str) -> Hauler {
  id = admin().post("/accounts", hauler_json(name, "{name}@example.com")).int_at("id")
  Hauler { id, client: with_token(name, admin().post("/accounts/{id}/token", "").text_at("token")) }
}

pub fn put_address(account: Int, email: Str) -> Reply {
  admin().put("/accounts/{account}/email", json.object().text("email", email).finish())
}

pub fn set_address(account: Int, email: Str) { expect put_address(account, email).status() == 204 }

pub fn zone_json(name: Str, fraction: Str = "0.3", recovery_days: Int = 14) -> Text {
  "\{\"name\":{json.quote(name)},\"thaw_fraction\":{fraction},\"recovery_days\":{recovery_days}}"
}

// Its restrictions start at 0.3 of the freezing index.
pub fn add_zone(name: Str, recovery_days: Int = 14) -> Int {
  added = admin().post("/zones", zone_json(name, "0.3", recovery_days))
  expect added.status() == 201
  added.int_at("id")
}

// Adds a zone with one reading, which is under zero.
pub fn add_frozen_zone(name: Str, recovery_days: Int, frozen_on: Str, mean: Str) -> ignorable Int {
  zone = add_zone(name, recovery_days)
  enter(zone, frozen_on, mean)
  zone
}

pub fn put_zone(zone: Int, name: Str, fraction: Str = "0.3", recovery_days: Int = 14) -> Reply {
  admin().put("/zones/{zone}", zone_json(name, fraction, recovery_days))
}

pub fn change_zone(zone: Int, name: Str, fraction: Str, recovery_days: Int = 14) {
  expect put_zone(zone, name, fraction, recovery_days).status() == 204
}

pub fn put_reading(zone: Int, on_day: Str, high: Str, low: Str) -> Reply {
  admin().put("/zones/{zone}/readings/{on_day}", "\{\"high\":{high},\"low\":{low}}")
}

pub fn enter(zone: Int, on_day: Str, mean: Str) {
  expect put_reading(zone, on_day, mean, mean).status() == 204
}

pub fn winter(zone: Int, year: Int = 2027) -> Reply { admin().get("/zones/{zone}/winters/{year}") }

pub fn tally_now(zone: Int) {
  expect admin().post("/zones/{zone}/tally", "").status() == 204
}

// Each day has its mean as both its high and its low.
pub fn put_forecast(zone: Int, days: [(Str, Str)]) -> Reply {
  items = days.map(((on_day, mean)) => "\{\"day\":\"{on_day}\",\"high\":{mean},\"low\":{mean}}")
  admin().put("/zones/{zone}/forecast", "\{\"days\":[{items.join(",")}]}")
}

pub fn forecast(zone: Int, days: [(Str, Str)]) { expect put_forecast(zone, days).status() == 204 }

pub fn days_that_count(zone: Int) -> List<Text> {
  shown = admin().get("/zones/{zone}/forecast")
  List.filled_by(shown.int_at("days.size"), i => shown.text_at("days.{i}.day"))
}

// Returns each run's first day, and the day that it lifts.
pub fn expected(zone: Int) -> List<(Text, Text)> {
  shown = admin().get("/zones/{zone}/forecast")
  List.filled_by(
    shown.int_at("expected.size"),
    i => (shown.text_at("expected.{i}.starts_on"), shown.text_at("expected.{i}.lifts_on")),
  )
}

// Enters readings that call for a restriction from 25 February through 10 March.
pub fn enter_thaw(zone: Int) {
  enter(zone, "2027-01-15", "-10")
  enter(zone, "2027-02-24", "2.9")
  enter(zone, "2027-02-25", "0.1")
}

pub fn declared(zone: Int, year: Int = 2027) -> Text { winter(zone, year).json_at("restrictions") }

pub const usual_restriction: Str = `[{"starts_on":"2027-02-25","lifts_on":"2027-03-11"}]`

pub fn structure_json(zone: Int, name: Str, limit_kg: Int) -> Text {
  json.object()
    .int("zone_id", zone)
    .text("name", name)
    .text("kind", "bridge")
    .text("road", "Highway 6")
    .int("posted_limit_kg", limit_kg)
    .finish()
}

pub fn add_structure(zone: Int, name: Str, limit_kg: Int) -> Int {
  admin().post("/structures", structure_json(zone, name, limit_kg)).int_at("id")
}

pub fn put_structure(
  id: Int,
  zone: Int,
  name: Str,
  limit_kg: Int,
  staff: TestClient = admin(),
) -> Reply {
  staff.put("/structures/{id}", structure_json(zone, name, limit_kg))
}

pub fn change_structure(id: Int, zone: Int, name: Str, limit_kg: Int, staff: TestClient = admin()) {
  expect put_structure(id, zone, name, limit_kg, staff).status() == 204
}

pub fn public_page_has(text: Str) -> Bool { anonymous().get("/").body.contains(text) }

// Returns the public page's part on the restrictions in force, and its part on those expected.
pub fn public_page_parts() -> (Text, Text?) {
  page = anonymous().get("/")
  (in_force, foreseen) = page.body.cut_text("<aside>")
  (in_force, foreseen)
}

pub fn route_json(name: Str, structures: List<Int>) -> Text {
  json.object().text("name", name).put("structure_ids", structures).finish()
}

pub fn add_route(structures: List<Int>) -> Int {
  admin().post("/routes", route_json("Mine road", structures)).int_at("id")
}

pub fn put_route(route: Int, name: Str, structures: List<Int>) -> Reply {
  admin().put("/routes/{route}", route_json(name, structures))
}

pub fn change_route(route: Int, name: Str, structures: List<Int>) {
  expect put_route(route, name, structures).status() == 204
}

pub fn permit_json(hauler: Int, route: Int, travel_on: Str, weight_kg: Int = 60_000) -> Text {
  json.object()
    .int("hauler_id", hauler)
    .int("route_id", route)
    .text("travel_on", travel_on)
    .int("weight_kg", weight_kg)
    .finish()
}

pub fn issue(hauler: Hauler, route: Int, travel_on: Str, weight_kg: Int = 60_000) -> Int {
  admin().post("/permits", permit_json(hauler.id, route, travel_on, weight_kg)).int_at("id")
}

pub fn put_travel_day(permit: Int, travel_on: Str) -> Reply {
  admin().put("/permits/{permit}/travel_on", json.object().text("travel_on", travel_on).finish())
}

// Checks that the reply has the new day, and that the permit is then shown in the same way.
pub fn move(permit: Int, travel_on: Str) -> ignorable Reply {
  moved = put_travel_day(permit, travel_on)
  expect moved.status() == 200 and moved.text_at("travel_on") == travel_on
  expect admin().get("/permits/{permit}").body == moved.body
  moved
}

// This has each review wait for half an hour, as it might behind a backlog.
pub const slow_reviews: Sql = """
  create function delay() returns trigger language plpgsql as $$
    begin new.review_at := new.review_at + interval '30 minutes'; return new; end $$;
  create trigger delay before update of review_at on permit for each row execute function delay()
  """

// Waits until no permit awaits its review.
pub fn settle() {
  expect becomes_true(
    1m,
    () => test_db.rows("select id from permit where review_at is not null").is_empty(),
  )
}

pub fn tally_and_settle(zone: Int) {
  tally_now(zone)
  settle()
}

// Returns the limit of each of the permit's reissues, and checks that the last is the permit's own.
pub fn reissued_limits(permit: Int) -> List<Int> {
  history = admin().get("/permits/{permit}/reissues")
  found = List.filled_by(history.int_at("size"), i => history.int_at("{i}.limit_kg"))
  now = admin().get("/permits/{permit}")
  expect now.int_at("reissue_count") == found.size
  expect now.int_at("limit_kg") == (found.last() else now.int_at("weight_kg"))
  found
}

// Returns the permit's expected limit, and checks that the list of permits shows the same.
pub fn expected_limit(permit: Int) -> Int? {
  shown = admin().get("/permits/{permit}")
  expect admin().get("/permits").body.contains(shown.body)
  if shown.contains("expected_limit_kg") { shown.int_at("expected_limit_kg") } else { none }
}

pub data Thawing { ann: Hauler, zone: Int, bridge: Int, route: Int, permit: Int }

fn permit_over_bridge() -> Thawing {
  (ann, zone) = (add_hauler("ann"), add_zone("North"))
  bridge = add_structure(zone, "Mill Creek", 9000)
  route = add_route([bridge])
  permit = issue(ann, route, "2027-03-05")
  Thawing { ann, zone, bridge, route, permit }
}

// Ann has a permit for 5 March over a 9,000 kg bridge, which the next tally will restrict.
pub fn about_to_thaw() -> Thawing {
  thawing = permit_over_bridge()
  enter_thaw(thawing.zone)
  thawing
}

// The subjects of that permit's emails, as it's restricted and then freed.
pub const lowered: Str = "Permit 1 for 2027-03-05 is reissued at 9,000 kg"
pub const restored: Str = "Permit 1 for 2027-03-05 is reissued at 60,000 kg"

// Has the next tally expect a restriction from 4 March through 17 March.
pub fn forecast_thaw(zone: Int) {
  enter(zone, "2027-01-15", "-10")
  forecast(zone, [("2027-03-04", "3")])
}

// Ann has a permit for 5 March over a 9,000 kg bridge, and the next tally will expect that limit.
pub fn about_to_warn() -> Thawing {
  thawing = permit_over_bridge()
  forecast_thaw(thawing.zone)
  thawing
}

// The subjects of that permit's emails, as it's warned and then given an all-clear.
pub const warned: Str = "Warning: permit 1 for 2027-03-05 may drop to 9,000 kg"
pub const cleared: Str = "All clear: permit 1 for 2027-03-05 stays at 60,000 kg"

// 9,000 kg is posted through 10 March, and is expected from then through 16 March. Ann's permit for
// 5 March has been reissued, and that email has gone.
pub fn thawed_and_warming() -> Thawing {
  thawing = about_to_thaw()
  forecast(thawing.zone, [("2027-03-02", "-10"), ("2027-03-03", "3")])
  tally_now(thawing.zone)
  wait(30s)
  settle()
  thawing
}
