// When a tally runs, and which restrictions it declares after new readings or a new rule.
import keys
import tasks
import server/scenarios { becomes_true, consistently, day, kill, move_clock, start, wait }
import ./support/scenes {
  add_hauler, add_route, add_structure, add_zone, change_zone, declared, enter, enter_thaw, issue,
  public_page_has, put_zone, reissued_limits, tally_and_settle, tally_now, usual_restriction,
  winter, with_server, with_settings,
}

with scenarios
with keys.Keys, keys.KeyChecks = scenes.server_keys()

test "the tally runs by itself, each day at the set local hour" {
  with_settings(["TIME_ZONE=America/Chicago", "TALLY_HOUR=6"], () => {
    (north, south) = (add_zone("North"), add_zone("South"))
    enter_thaw(north)
    move_clock(2h + 55m)
    expect consistently(30s, () => declared(north) == "[]")
    expect winter(north).json_at("awaits_tally") == "true"
    move_clock(5m)
    expect becomes_true(30s, () => declared(north) == usual_restriction)
    expect winter(north).json_at("awaits_tally") == "false" and declared(south) == "[]"

    enter_thaw(south)
    expect consistently(30s, () => declared(south) == "[]")
    move_clock(day)
    expect becomes_true(30s, () => declared(south) == usual_restriction)
  })
}

test "a tally that was missed runs when the server comes back" {
  with_server(() => {
    zone = add_zone("North")
    enter_thaw(zone)
    wait(30s)
    kill()
    wait(day * 3)
    start([])
    expect becomes_true(30s, () => declared(zone) == usual_restriction)
  })
}

test "a late or corrected reading moves or withdraws a restriction" {
  with_server(() => {
    zone = add_zone("North")
    enter_thaw(zone)
    tally_now(zone)
    expect declared(zone) == usual_restriction

    enter(zone, "2027-02-20", "0.1")
    tally_now(zone)
    expect declared(zone) == `[{"starts_on":"2027-02-24","lifts_on":"2027-03-10"}]`

    enter(zone, "2027-02-24", "-2.9")
    tally_now(zone)
    expect declared(zone) == "[]"
  })
}

test "the real thaw gets its full period, though an early one has restricted the zone" {
  with_server(() => {
    zone = add_zone("North", 56)
    enter(zone, "2026-12-20", "-10")
    enter(zone, "2027-01-05", "3")
    tally_now(zone)

    enter(zone, "2027-01-20", "-20")
    enter(zone, "2027-02-28", "6")
    tally_now(zone)
    expect declared(zone) == `[{"starts_on":"2027-01-05","lifts_on":"2027-04-25"}]`
    expect public_page_has("From 5 January 2027 through 24 April 2027")
  })
}

test "a new rule changes this winter's restriction, and not one that's over" {
  with_server(() => {
    zone = add_zone("North")
    enter(zone, "2026-01-15", "-10")
    enter(zone, "2026-03-01", "3")
    enter_thaw(zone)
    tally_now(zone)

    change_zone(zone, "North", "0.29", 20)
    tally_now(zone)
    expect declared(zone) == `[{"starts_on":"2027-02-24","lifts_on":"2027-03-16"}]`
    expect declared(zone, 2026) == `[{"starts_on":"2026-03-01","lifts_on":"2026-03-15"}]`

    expect put_zone(zone + 1, "South").status() == 404
    expect put_zone(add_zone("South"), "North").status() == 409
  })
}

// A period of 245 days makes today the restriction's last day, and by one of 244 it has lifted.
test "a new rule changes last winter's restriction if either rule has that in force today" {
  (declared_days, saved_days, lifts_on) = each(
    (245, 300, "2027-04-26"),
    (245, 5, "2026-07-05"),
    (244, 245, "2027-03-02"),
    (244, 5, "2027-03-01"),
    (5, 244, "2026-07-05"),
  )
  with_server(() => {
    zone = add_zone("North", declared_days)
    enter(zone, "2026-01-15", "-10")
    enter(zone, "2026-06-30", "3")
    tally_now(zone)

    change_zone(zone, "North", "0.3", saved_days)
    tally_now(zone)
    expect winter(zone, 2026).text_at("restrictions.0.lifts_on") == lifts_on
  })
}

// It's saved on 30 June, on the last day of 56, or on the day after that.
test "the daily tally applies a rule by the day that it was saved, and not by its own day" {
  (days_ahead, saved_days, lifts_on) =
    each((121, 6, "2027-06-07"), (147, 56, "2027-07-27"), (148, 56, "2027-06-06"))
  with_server(() => {
    move_clock(day * days_ahead + 2h)
    wait(30s)  // Today's tally has run.
    zone = add_zone("North", 5)
    enter(zone, "2027-01-10", "-10")
    enter(zone, "2027-06-01", "3")
    tally_now(zone)

    change_zone(zone, "North", "0.3", saved_days)
    move_clock(day)
    wait(30s)
    expect winter(zone).text_at("restrictions.0.lifts_on") == lifts_on
    expect winter(zone).json_at("awaits_tally") == "false"
  })
}

test "correcting a mistyped rule brings last winter's restriction back" {
  with_server(() => {
    move_clock(day * 131)  // 10 July
    zone = add_zone("Far North", 56)
    route = add_route([add_structure(zone, "Mill Creek", 18_000)])
    permit = issue(add_hauler("ann"), route, "2027-07-20")
    enter(zone, "2027-01-10", "-10")
    enter(zone, "2027-06-01", "3")
    tally_and_settle(zone)

    for (recovery_days, lifts_on) in [(5, "2027-06-06"), (56, "2027-07-27")] {
      change_zone(zone, "Far North", "0.3", recovery_days)
      tally_and_settle(zone)
      expect winter(zone).text_at("restrictions.0.lifts_on") == lifts_on
    }

    expect reissued_limits(permit) == [18_000, 60_000, 18_000] and public_page_has("Mill Creek")
  })
}

test "a reading that's entered during a tally isn't missed by the next" {
  set_time_limit(2m)
  with_server(() => {
    zone = add_zone("North")
    enter(zone, "2027-01-15", "-10")
    _ = simulate(
      only: [],
      () => tasks.all(() => tally_now(zone), () => enter(zone, "2027-02-25", "3")),
    )
    tally_now(zone)
    expect declared(zone) == usual_restriction
  })
}
