// Runs generated actions on the server and on a plain model of NOTES.md, which shares no code with
// it. The world is small, so that restrictions, trips and today keep landing on each other's edges.
import json
import keys
import time { Date }
import server/scenarios { Checkpoint, becomes_true, checkpoint, day, kill, move_clock, start, wait }
import server/test_db
import ./support/mailbox { letters_about }
import ./support/scenes {
  Hauler, add_hauler, add_route, add_structure, add_zone, change_route, change_structure,
  change_zone, days_that_count, enter, expected, forecast, issue, public_page_parts, put_travel_day,
  set_address, settle, tally_and_settle, winter, with_server,
}

with scenarios
with keys.Keys, keys.KeyChecks = scenes.server_keys()

// A day is a number, and day 0 is 1 March 2027, when a scene begins.
fn date_of(number: Int) -> Date {
  Date.of(2027, 3, 1)?.plus_days(number) else panic("not a date")
}

// ## The model

data Period { first: Int, last: Int }

fn Period.has(self, number: Int) -> Bool { @first <= number <= @last }

// `is_due` says that a reading awaits the tally, and `is_reached` that a saved rule does.
data Winter {
  means: Map<Int, Int> = Map(),
  periods: List<Period> = [],
  is_due: Bool = false,
  is_reached: Bool = false,
}

// `winters` has last winter, and then this one. `forecast` has each day's mean.
data Zone {
  percent: Int = 30,
  recovery_days: Int = 3,
  winters: List<Winter> = [Winter {}, Winter {}],
  forecast: Map<Int, Int> = Map(),
  expected_days: List<Int> = [],
}

const end_of_last_winter = -244  // 30 June 2026

fn Zone.periods(self) -> List<Period> { @winters[0].periods + @winters[1].periods }

fn Zone.called_for(self, at: Int) -> List<Period> {
  means = @winters[at].means
  var periods = List<Period>(), freezing = 0, thawing = 0, was_reached = false
  for number in means.keys().sorted() {
    mean = means[number]
    if mean < 0 { freezing -= mean } else if freezing > 0 { thawing += mean }
    is_reached = freezing > 0 and thawing * 100 >= freezing * @percent
    if is_reached and not was_reached {
      first = periods.first_where(period => period.has(number))?.first else number
      periods.retain(period => not period.has(number))
      periods.push(Period { first, last: number + @recovery_days - 1 })
    }

    was_reached = is_reached
  }

  periods
}

fn Zone.days_that_count(self, today: Int) -> List<Int> {
  @forecast.keys()
    .filter(number => today - number <= 7 and not @winters[1].means.has(number))
    .sorted()
}

fn Zone.foresee(edit self, today: Int) {
  counted = @days_that_count(today)
  var imagined = copy self
  for number in counted { imagined.winters[1].means[number] = @forecast[number] }
  var days = List<Int>()
  for period in imagined.called_for(1) {
    for number in period.first..=period.last {
      if not counted.is_empty() and not @periods().any(each => each.has(number)) {
        days.push(number)
      }
    }
  }

  @expected_days = days
}

data Structure { zone: Int, limit_kg: Int }

// `expected` has the expected limit and the structure that sets it.
data Email {
  is_reissue: Bool,
  travel_day: Int,
  limit_kg: Int,
  weakest: Int?,
  expected: (Int, Int)?,
}

// `reissues` has the limit of each, and the structure that it named if it was restricted.
data Permit {
  hauler: Int,
  route: Int,
  travel_day: Int,
  weight_kg: Int,
  reissues: List<(Int, Int?)> = [],
  emails: List<Email> = [],
}

fn Permit.terms(self) -> (Int, Bool) {
  (limit_kg, named) = @reissues.last() else return (@weight_kg, false)
  (limit_kg, named is not none)
}

// An item's id on the server is one more than its index here.
data Model {
  today: Int = 0,
  zones: List<Zone>,
  structures: List<Structure>,
  routes: List<List<Int>>,
  permits: List<Permit> = [],
}

fn Model.is_restricted(self, structure: Int, number: Int) -> Bool {
  @zones[@structures[structure].zone].periods().any(period => period.has(number))
}

fn Model.expected(self, permit: Permit) -> (Int, Int)? {
  if permit.travel_day < @today { return none }
  var found: (Int, Int)? = none
  for each in @routes[permit.route] {
    Structure { zone, limit_kg } = @structures[each]
    is_covered =
      @zones[zone].expected_days.has(permit.travel_day) or @is_restricted(each, permit.travel_day)
    if is_covered and limit_kg < (found?.0 else permit.terms().0) { found = (limit_kg, each) }
  }

  found
}

// This follows every step, whichever permits the step touched.
fn Model.send_emails(edit self) {
  for at in 0..@permits.size {
    permit = copy @permits[at]
    expected = @expected(permit)
    is_reissue = permit.emails.count(email => email.is_reissue) < permit.reissues.size
    if is_reissue
        or (permit.travel_day >= @today and expected?.0 != permit.emails.last()?.expected?.0) {
      weakest = permit.reissues.last()?.1
      @permits[at].emails.push(Email {
        is_reissue,
        travel_day: permit.travel_day,
        limit_kg: permit.terms().0,
        weakest,
        expected,
      })
    }
  }
}

fn Model.restricted(self, permit: Permit) -> List<Int> {
  @routes[permit.route].filter(each => @is_restricted(each, permit.travel_day))
}

fn Model.weakest(self, permit: Permit) -> Int? {
  @restricted(permit).sorted_by(each => @structures[each].limit_kg).first()
}

fn Model.review(edit self, at: Int) {
  permit = copy @permits[at]
  (restricted, weakest) = (@restricted(permit), @weakest(permit))
  var limit_kg = permit.weight_kg
  for each in restricted { limit_kg = min(limit_kg, @structures[each].limit_kg) }
  if permit.terms() != (limit_kg, not restricted.is_empty()) {
    @permits[at].reissues.push((limit_kg, weakest))
  }
}

fn Model.review_coming_trips(edit self, route: Int) {
  for at in 0..@permits.size {
    if @permits[at].route == route and @permits[at].travel_day >= @today { @review(at) }
  }
}

// ## Actions

type Two = Int where 0 <= it < 2
type Three = Int where 0 <= it < 3
type Four = Int where 0 <= it < 4
type Eight = Int where 0 <= it < 8
type Ten = Int where 0 <= it < 10
type TravelDay = Int where -3 <= it <= 3
type DaysAhead = Int where -1 <= it <= 3

type Action =
  | enter_and_tally(zone: Two, days_ago: Four, mean: Four)
  | enter_only(zone: Two, days_ago: Four, mean: Four)
  | forecast_and_tally(zone: Two, means: (Eight, Eight, Eight))
  | forecast_only(zone: Two, means: (Eight, Eight, Eight))
  | correct_last_winter(zone: Two, mean: Four)
  | set_rule_and_tally(zone: Two, percent: Three, recovery_days: Eight)
  | set_rule_only(zone: Two, percent: Three, recovery_days: Eight)
  | change_structure(structure: Three, zone: Two, limit: Four)
  | change_route(route: Two, crosses: (Bool, Bool, Bool))
  | issue_permit(hauler: Two, route: Two, travel_day: TravelDay, is_light: Bool)
  | move_permit(permit: Ten, days_ahead: DaysAhead)
  | next_day
  | crash

type Actions = List<Action> where it.size <= 12

// Each of these takes one step on the server, and the same one in the model.

fn Model.enter(edit self, zone: Int, number: Int, mean: Int) {
  enter(zone + 1, "{date_of(number)}", "{mean}")
  edit own = @zones[zone].winters[Int(number > end_of_last_winter)]
  own.means[number] = mean
  own.is_due = true
}

// These are for today and the next two days, and a choice past the last mean leaves its day out.
// Only a forecast with no days at all takes today's away.
fn Model.forecast(edit self, zone: Int, choices: [Int]) {
  (today, means) = (@today, [-10, -10, 0, 3, 9, 9])
  has_days = choices.any(choice => choice < means.size)
  @zones[zone].forecast.retain((number, _) => number < today or (number == today and has_days))
  var days = List<(Text, Text)>()
  for ahead, choice in choices {
    mean = means.get(choice) else continue
    @zones[zone].forecast[today + ahead] = mean
    days.push(("{date_of(today + ahead)}", "{mean}"))
  }

  forecast(zone + 1, days.map(((on_day, mean)) => (on_day[..], mean[..])))
}

fn Model.set_rule(edit self, zone: Int, percent: Int, recovery_days: Int) {
  change_zone(zone + 1, "Zone {zone}", "0.{percent}", recovery_days)
  @zones[zone].percent = percent
  @zones[zone].recovery_days = recovery_days
  either = @zones[zone].winters[0].periods + @zones[zone].called_for(0)
  @zones[zone].winters[0].is_reached = either.any(period => period.has(@today))
  @zones[zone].winters[1].is_reached = true
}

fn Model.tally(edit self, zone: Int) {
  await_mail()
  tally_and_settle(zone + 1)
  before = @zones[zone].periods()
  for at in 0..2 {
    Winter { means, is_due, is_reached, .. } = copy @zones[zone].winters[at]
    if is_due or is_reached {
      @zones[zone].winters[at] = Winter { means, periods: @zones[zone].called_for(at) }
    }
  }

  after = @zones[zone].periods()
  crosses_zone = @routes.map(route => route.any(each => @structures[each].zone == zone))
  for at in 0..@permits.size {
    Permit { route, travel_day, .. } = copy @permits[at]
    is_changed =
      before.any(period => period.has(travel_day)) != after.any(period => period.has(travel_day))
    if crosses_zone[route] and is_changed { @review(at) }
  }

  @zones[zone].foresee(@today)
  @send_emails()
}

fn Model.issue(edit self, haulers: [Hauler], take permit: Permit) {
  _ = issue(
    haulers[permit.hauler],
    permit.route + 1,
    "{date_of(permit.travel_day)}",
    permit.weight_kg,
  )
  @permits.push(permit)
  @review(@permits.size - 1)
}

// An email names its structures as it's sent, so a step that could change them calls this first.
fn await_mail() {
  expect becomes_true(
    2m,
    () => test_db.rows("select 1 from notice where pending_id is not null").is_empty(),
  )
}

// An email that a move overtakes has other words, which emails.tests checks.
fn Model.move(edit self, at: Int, travel_day: Int) {
  await_mail()
  status = if @permits[at].travel_day < @today {
    409
  } else if travel_day < @today {
    400
  } else {
    200
  }

  expect put_travel_day(at + 1, "{date_of(travel_day)}").status() == status
  if status != 200 { return }
  @permits[at].travel_day = travel_day
  @review(at)
}

fn Model.act(edit self, haulers: [Hauler], action: Action) {
  match action {
    :enter_only(zone, days_ago, mean) => @enter(zone, @today - days_ago, [-10, 0, 3, 9][mean])
    :enter_and_tally(zone, days_ago, mean) => {
      @act(haulers, :enter_only(zone, days_ago, mean))
      @tally(zone)
    }
    :forecast_only(zone, (a, b, c)) => @forecast(zone, [a, b, c])
    :forecast_and_tally(zone, means) => {
      @act(haulers, :forecast_only(zone, means))
      @tally(zone)
    }
    :correct_last_winter(zone, mean) => @enter(zone, end_of_last_winter, [-10, 0, 3, 9][mean])

    // The long periods make last winter's restriction lift on day -1, 0, 1 or 2.
    :set_rule_only(zone, percent, recovery_days) =>
      @set_rule(zone, [15, 30, 60][percent], [1, 2, 3, 4, 243, 244, 245, 246][recovery_days])
    :set_rule_and_tally(zone, percent, recovery_days) => {
      @act(haulers, :set_rule_only(zone, percent, recovery_days))
      @tally(zone)
    }
    :change_structure(structure, zone, limit) => {
      await_mail()
      limit_kg = [5000, 9000, 20_000, 80_000][limit]
      change_structure(structure + 1, zone + 1, "Crossing {structure}", limit_kg)
      @structures[structure] = Structure { zone, limit_kg }
      for route in 0..2 {
        if @routes[route].has(structure) { @review_coming_trips(route) }
      }
    }
    :change_route(route, (a, b, c)) => {
      await_mail()
      @routes[route] = [0, 1, 2].filter(structure => [a, b, c][structure])
      change_route(route + 1, "Mine road", @routes[route].map(each => each + 1))
      @review_coming_trips(route)
    }
    :issue_permit(hauler, route, travel_day, is_light) => @issue(haulers, Permit {
      hauler,
      route,
      travel_day,
      weight_kg: if is_light { 7000 } else { 60_000 },
    })
    :move_permit(permit, days_ahead) => @move(permit, @today + days_ahead)
    :next_day => {
      // The daily tally would take the zones in any order, so it's left nothing to do but drop old
      // forecast days. Every trip has passed by then.
      for zone in 0..2 { @tally(zone) }
      move_clock(day)
      wait(12s)  // It begins up to ten seconds late.
      expect becomes_true(
        10s,
        () => test_db.rows("select 1 from st_jobs where queue = 'tallies'").is_empty(),
      )
      @today += 1
      for zone in 0..2 { @zones[zone].foresee(@today) }
    }
    :crash => {
      kill()
      start([])
    }
  }

  settle()
  @send_emails()
}

// The first zone is restricted from day -1 through day 1, and the second is close to thawing. Each
// route has a permit for every day around that. Both zones thawed on last winter's last day.
fn begin(haulers: [Hauler]) -> Model {
  var model = Model {
    zones: [Zone {}, Zone {}],
    structures: [
      Structure { zone: 0, limit_kg: 9000 },
      Structure { zone: 0, limit_kg: 20_000 },
      Structure { zone: 1, limit_kg: 5000 },
    ],
    routes: [[0, 2], [1]],
  }

  for zone in 0..2 {
    _ = add_zone("Zone {zone}", 3)
    model.enter(zone, -400, -10)
    model.enter(zone, end_of_last_winter, 3)
    model.enter(zone, -40, -10)
    model.enter(zone, -1, 3 - zone)
  }

  for at, each in model.structures {
    _ = add_structure(each.zone + 1, "Crossing {at}", each.limit_kg)
  }

  for route in model.routes { _ = add_route(route.map(each => each + 1)) }
  for route in 0..2 {
    for travel_day in -2..=2 {
      model.issue(haulers, Permit { hauler: route, route, travel_day, weight_kg: 60_000 })
    }
  }

  for zone in 0..2 { model.tally(zone) }
  model
}

// ## Comparing

fn Model.compare(self, haulers: [Hauler]) {
  for at, zone in @zones {
    for i, own in zone.winters {
      report = winter(at + 1, 2026 + i)
      expect report.json_at("restrictions") == json.encode(own.periods.map(period => Map.of_pairs([
        ("starts_on", "{date_of(period.first)}"),
        ("lifts_on", "{date_of(period.last + 1)}"),
      ])))
      expect report.json_at("awaits_tally") == "{own.is_due or own.is_reached}"
    }

    days = zone.expected_days
    starts = days.filter(number => not days.has(number - 1))
    ends = days.filter(number => not days.has(number + 1))
    expect expected(at + 1)
      == List.filled_by(starts.size, i => ("{date_of(starts[i])}", "{date_of(ends[i] + 1)}"))
    expect days_that_count(at + 1)
      == zone.days_that_count(@today).map(number => "{date_of(number)}")
  }

  (in_force, foreseen) = public_page_parts()
  for at, structure in @structures {
    row = "<td>Crossing {at}<td>bridge<td>{structure.limit_kg.with_commas()} kg"
    expect in_force.count(row) == Int(@is_restricted(at, @today))
    expect (foreseen else "").count(row)
      == Int(@zones[structure.zone].expected_days.any(number => number >= @today))
  }

  for at, hauler in haulers {
    own = @permits.filter(permit => permit.hauler == at)
    listed = hauler.client.get("/permits")
    expect listed.int_at("items.size") == own.size
    for i, permit in own {
      expect listed.text_at("items.{i}.travel_on") == "{date_of(permit.travel_day)}"
        and listed.int_at("items.{i}.route_id") == permit.route + 1
        and listed.int_at("items.{i}.weight_kg") == permit.weight_kg
      shown =
        (listed.int_at("items.{i}.limit_kg"), listed.json_at("items.{i}.is_restricted") == "true")
      expect shown == permit.terms()
        and listed.int_at("items.{i}.reissue_count") == permit.reissues.size
      is_shown = listed.json_at("items.{i}").contains("expected_limit_kg")
      expect @expected(permit)?.0
        == if is_shown { some(listed.int_at("items.{i}.expected_limit_kg")) } else { none }
    }
  }
}

// Each email goes to its own hauler, in order. One may come twice in a row after a crash.
fn Model.compare_mail(self, since: Checkpoint) {
  await_mail()
  for hauler in 0..2 {
    for at, permit in @permits {
      var received = letters_about(since, at + 1, "hauler{hauler}@example.com")
      received.dedup()
      expect received.size == if permit.hauler == hauler { permit.emails.size } else { 0 }
      for i, letter in received {
        Email { is_reissue, travel_day, limit_kg, weakest, expected: foreseen } = permit.emails[i]
        expect letter.contains("Travel date: {date_of(travel_day)}")
        expect letter.contains("now allowed: {limit_kg.with_commas()} kg")
        expect match foreseen {
          some((figure, structure)) =>
            letter.contains("in force: {figure.with_commas()} kg, at Crossing {structure}")
          none => not letter.contains("Expected limit")
        }

        expect letter.contains("reissue") == is_reissue
        expect letter.contains(match weakest {
          _ if not is_reissue => "Your permit still stands"
          some(structure) => "The lowest posted limit is at Crossing {structure}."
          none => "No spring thaw restriction covers this trip"
        })
      }
    }
  }
}

// A new address is sent the latest email of each coming trip, however long ago that was made. It
// has to name the structures that set the permit's limits now.
fn Model.compare_resent(self, haulers: [Hauler]) {
  since = checkpoint()
  for at, hauler in haulers { set_address(hauler.id, "moved{at}@example.com") }
  await_mail()
  for at, permit in @permits {
    letters = letters_about(since, at + 1, "moved{permit.hauler}@example.com")
    expect letters.size == Int(permit.travel_day >= @today and not permit.emails.is_empty())
    letter = letters.first() else continue
    weakest = if permit.emails.last()?.is_reissue == true { @weakest(permit) } else { none }
    named = letter.split_text("at Crossing ").list()[1..].map(rest => rest[..1].to_int())
    expect named == [weakest, @expected(permit)?.1].filter(each => each is not none)
  }
}

fn play(actions: [Action]) {
  with_server(() => {
    since = checkpoint()
    haulers = [add_hauler("hauler0"), add_hauler("hauler1")]
    var model = begin(haulers)
    for action in actions {
      model.act(haulers, action)
      model.compare(haulers)
    }

    model.compare_mail(since)
    model.compare_resent(haulers)
  })
}

test "restrictions, permits, emails and the page agree with a plain model" (actions: Actions) {
  set_time_limit(5m)
  play(actions)
}

test "a second thaw agrees with the model, before, on and after the day that the first lifts" {
  set_time_limit(2m)
  play([
    :next_day,
    :next_day,
    :set_rule_and_tally(zone: 0, percent: 1, recovery_days: each(1..=3)),
    :enter_only(zone: 0, days_ago: 1, mean: 0),
    :enter_and_tally(zone: 0, days_ago: 0, mean: 2),
    :enter_and_tally(zone: 0, days_ago: 0, mean: 1),
  ])
}

// The periods lift last winter's restriction long ago, today or tomorrow.
test "each pair of rules reaches the winters that the model says, with or without a tally between" {
  set_time_limit(5m)
  (first, second) = (each<Eight>(0, 5, 6), each<Eight>(0, 5, 6))
  play([
    each<Action>(:set_rule_and_tally(1, 1, first), :set_rule_only(1, 1, first)),
    :set_rule_and_tally(zone: 1, percent: each(1, 2), recovery_days: second),
  ])
}

// The trips of days -1 and 0 have passed, and their bridge has been lowered since. The restriction
// over them then moves or ends, and last winter's may come over them too, or take its place.
test "whatever a tally does to the restrictions, it only reissues trips whose day it changes" {
  set_time_limit(5m)
  (mean, recovery_days) = (each<Four>(0, 1, 3), each<Eight>(0, 3, 7))
  play([
    :next_day,
    :change_structure(structure: 0, zone: 0, limit: 0),
    :enter_only(zone: 0, days_ago: 3, mean),
    :set_rule_and_tally(zone: 0, percent: 1, recovery_days),
    :correct_last_winter(zone: 0, mean: 1),
    :set_rule_and_tally(zone: 0, percent: 1, recovery_days: 2),
  ])
}

test "a past trip keeps its limit through a change, until a tally restricts or frees its day" {
  play([
    :change_structure(structure: 0, zone: 0, limit: 0),
    :next_day,
    :change_route(route: 1, crosses: (false, false, false)),
    :set_rule_and_tally(zone: 0, percent: 1, recovery_days: 3),
    :enter_and_tally(zone: 0, days_ago: 2, mean: 1),
  ])
}

// The first zone's restriction may be extended, and the second zone's may start, on days 0 to 2.
test "forecasts agree with the model as they come true or don't, and as the roads change" {
  set_time_limit(5m)
  play([
    :forecast_and_tally(zone: 0, means: (0, 4, 7)),
    :forecast_and_tally(zone: 1, means: each<(Eight, Eight, Eight)>((3, 7, 7), (7, 7, 3))),
    :change_structure(structure: 2, zone: each<Two>(0, 1), limit: 1),
    :next_day,
    :enter_and_tally(zone: 1, days_ago: 1, mean: each<Four>(0, 2)),
    :issue_permit(hauler: 0, route: 1, travel_day: 3, is_light: false),
    :forecast_and_tally(zone: 0, means: (7, 7, 7)),
  ])
}

// The first forecast has today as the thaw. The second has any of the three days, or none.
test "a forecast only takes back a warning of today's thaw if it has today, or is empty" {
  set_time_limit(5m)
  play([
    :forecast_and_tally(zone: 1, means: (3, 2, 2)),
    :forecast_and_tally(zone: 1, means: (each<Eight>(2, 7), each<Eight>(2, 7), each<Eight>(2, 7))),
  ])
}

test "a forecast that gets no readings runs out as the model says" {
  set_time_limit(2m)
  play([Action.forecast_and_tally(1, (3, 2, 7))] + List.filled(9, Action.next_day))
}

// On the first route, days -1 to 1 are restricted, and days 1 to 3 are expected to be lower still.
// The permits that are moved begin on days -1, 0 and 2.
test "moves agree with the model, from and to each kind of day" {
  set_time_limit(5m)
  permit = each<Ten>(1, 2, 4)
  play([
    :forecast_and_tally(zone: 1, means: (7, 3, 7)),
    :move_permit(permit, days_ahead: each<DaysAhead>(-1, 0, 1, 3)),
    :next_day,
    :move_permit(permit, days_ahead: 3),
    :enter_and_tally(zone: 1, days_ago: 0, mean: 2),
    :move_permit(permit, days_ahead: 0),
  ])
}

// The first route's trips are restricted, expected to be, or both. It then trades one of its
// structures for another, which may have the same zone and limit.
test "a resent email names the structures that set its limits now" {
  set_time_limit(5m)
  play([
    :change_structure(structure: 1, zone: each<Two>(0, 1), limit: each<Four>(0, 1)),
    :forecast_and_tally(zone: 1, means: (7, 3, 7)),
    :change_route(route: 0, crosses: each((false, true, true), (true, true, false))),
  ])
}
