// Moving a permit to another day. What that does to a waiting email is in emails.tests, and
// stories/ten_days.tests has the moves that are refused.
import keys
import server/scenarios { move_clock }
import ./support/mailbox { emails_of }
import ./support/scenes {
  Thawing, about_to_thaw, add_hauler, add_route, admin, change_structure, expected_limit, forecast,
  issue, move, put_travel_day, reissued_limits, settle, slow_reviews, tally_now, thawed_and_warming,
  with_server, with_settings,
}

with scenarios
with keys.Keys, keys.KeyChecks = scenes.server_keys()

// ## Days

test "a move goes by the agency's today" {
  with_settings(["TIME_ZONE=America/Chicago"], () => {
    (ann, route) = (add_hauler("ann"), add_route([]))
    (first, second) = (issue(ann, route, "2027-03-01"), issue(ann, route, "2027-03-09"))
    move_clock(20h + 58m)
    move(first, "2027-03-02")
    move(second, "2027-03-01")

    move_clock(2m)
    expect put_travel_day(first, "2027-03-01").status() == 400
    expect put_travel_day(second, "2027-03-02").status() == 409
    move(first, "9999-12-31")
  })
}

// ## Limits

test "a move out of a restriction or into one reissues the permit at once" {
  with_server(() => {
    Thawing { permit, .. } = thawed_and_warming()
    expect emails_of(() => {
      expect move(permit, "2027-03-17").int_at("limit_kg") == 60_000
    }) == ["Permit 1 for 2027-03-17 is reissued at 60,000 kg"]

    expect emails_of(() => { expect move(permit, "2027-03-10").int_at("limit_kg") == 9000 })
      == ["Permit 1 for 2027-03-10 is reissued at 9,000 kg"]
    expect reissued_limits(permit) == [9000, 60_000, 9000]
  })
}

test "a move onto an expected day or off one sends a warning or an all-clear" {
  with_server(() => {
    Thawing { ann, route, .. } = thawed_and_warming()
    permit = issue(ann, route, "2027-03-20")
    expect emails_of(() => {
      expect move(permit, "2027-03-16").int_at("expected_limit_kg") == 9000
    }) == ["Warning: permit 2 for 2027-03-16 may drop to 9,000 kg"]

    expect emails_of(() => move(permit, "2027-03-11")) == []
    expect emails_of(() => move(permit, "2027-03-17"))
      == ["All clear: permit 2 for 2027-03-17 stays at 60,000 kg"]
    expect expected_limit(permit) is none and reissued_limits(permit) == []
  })
}

test "a move gets its new day's terms, whatever review the permit was waiting for" {
  is_for_forecast = each(false, true)
  with_settings([], inserts: [slow_reviews], () => {
    Thawing { ann, zone, bridge, route, .. } = about_to_thaw()
    tally_now(zone)
    permit = issue(ann, route, "2027-03-12")
    if is_for_forecast {
      forecast(zone, [("2027-03-02", "-10"), ("2027-03-03", "3")])
      tally_now(zone)
    } else {
      change_structure(bridge, zone, "Elk", 9000)
    }

    waiting = admin().get("/permits/{permit}")
    expect waiting.contains("review_at") and move(permit, "2027-03-12").body == waiting.body

    moved = move(permit, "2027-03-10")
    expect moved.int_at("limit_kg") == 9000 and not moved.contains("review_at")
    move_clock(30m)
    settle()
    expect reissued_limits(permit) == [9000]
  })
}
