// When a permit has an expected limit, and that a forecast's review leaves its terms alone.
import keys
import server/scenarios { day, move_clock, wait }
import ./support/scenes {
  Thawing, about_to_warn, add_hauler, add_route, add_structure, add_zone, admin, change_route,
  change_structure, enter, enter_thaw, expected_limit, forecast, issue, permit_json,
  reissued_limits, settle, slow_reviews, tally_and_settle, tally_now, with_server, with_settings,
}

with scenarios
with keys.Keys, keys.KeyChecks = scenes.server_keys()

test "a permit expects a limit exactly when an expected day on its route would lower it" {
  with_server(() => {
    Thawing { ann, zone, route, .. } = about_to_warn()
    inside = [issue(ann, route, "2027-03-04"), issue(ann, route, "2027-03-17", 9001)]
    outside = [
      issue(ann, route, "2027-03-03"),
      issue(ann, route, "2027-03-18"),
      issue(ann, route, "2027-03-05", 9000),
      issue(ann, add_route([add_structure(add_zone("South"), "Otter Run", 5000)]), "2027-03-05"),
    ]

    tally_and_settle(zone)
    for permit in inside {
      expect expected_limit(permit) == 9000 and reissued_limits(permit) == []
    }

    for permit in outside {
      expect expected_limit(permit) is none and reissued_limits(permit) == []
    }

    issued = admin().post("/permits", permit_json(ann.id, route, "2027-03-05"))
    expect issued.int_at("limit_kg") == 60_000 and issued.int_at("expected_limit_kg") == 9000
  })
}

test "an expected limit follows its structure and its route" {
  with_server(() => {
    Thawing { zone, bridge, route, permit, .. } = about_to_warn()
    tally_and_settle(zone)
    change_structure(bridge, zone, "Mill Creek", 7000)
    settle()
    expect expected_limit(permit) == 7000

    change_route(route, "Mine road", [])
    settle()
    expect expected_limit(permit) is none and reissued_limits(permit) == []
  })
}

test "an expected limit is shown through the agency's travel day, and not after" {
  with_settings(["TIME_ZONE=America/Chicago"], () => {
    Thawing { ann, zone, route, permit, .. } = about_to_warn()
    tally_and_settle(zone)
    move_clock(day * 4 + 20h + 58m)
    expect expected_limit(permit) == 9000
    move_clock(2m)
    expect expected_limit(permit) is none
      and expected_limit(issue(ann, route, "2027-03-05")) is none
  })
}

test "a forecast's review doesn't reissue a trip that passes, and whose bridge changes, as it waits" {
  with_settings([], inserts: [slow_reviews], () => {
    (ann, north, south) = (add_hauler("ann"), add_zone("North"), add_zone("South"))
    enter_thaw(north)
    tally_now(north)
    bridge = add_structure(north, "Mill Creek", 9000)
    permit = issue(ann, add_route([bridge, add_structure(south, "Otter Run", 5000)]), "2027-03-01")
    enter(south, "2027-01-15", "-10")
    move_clock(14h + 50m)
    wait(30s)  // Today's tally has run.
    forecast(south, [("2027-03-01", "3")])
    tally_now(south)

    move_clock(15m)
    change_structure(bridge, north, "Mill Creek", 7000)
    expect admin().get("/permits/{permit}").contains("review_at")
    move_clock(15m)
    settle()
    expect reissued_limits(permit) == [9000]
  })
}

test "a reissue isn't lost if a forecast calls for a review too, before it or after" {
  (is_forecast_first, is_by_tally) = (each(false, true), each(false, true))
  with_settings(["TALLY_HOUR=23"], inserts: [slow_reviews], () => {
    Thawing { zone, bridge, route, permit, .. } = about_to_warn()
    south = add_zone("South")
    culvert = add_structure(if is_by_tally { south } else { zone }, "Mill Creek", 20_000)
    change_route(route, "Mine road", [bridge, culvert])
    enter_thaw(south)
    if not is_by_tally { tally_now(south) }
    move_clock(30m)
    settle()

    if is_forecast_first { tally_now(zone) }
    if is_by_tally {
      tally_now(south)
    } else {
      change_structure(culvert, south, "Mill Creek", 20_000)
    }

    tally_now(zone)
    move_clock(30m)
    settle()
    expect reissued_limits(permit) == [20_000] and expected_limit(permit) == 9000
  })
}
