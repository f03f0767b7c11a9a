// Which emails a hauler gets, and what they say.
import keys
import server/scenarios { becomes_true, checkpoint, consistently, day, move_clock, set_peer, wait }
import ./support/mailbox { is_emailed, last_letter, letters, subjects }
import ./support/scenes {
  Thawing, about_to_thaw, about_to_warn, add_hauler, add_structure, admin, change_route,
  change_structure, cleared, enter, forecast, issue, lowered, move, reissued_limits, set_address,
  settle, slow_reviews, tally_and_settle, tally_now, thawed_and_warming, warned, winter,
  with_server, with_settings,
}

with scenarios
with keys.Keys, keys.KeyChecks = scenes.server_keys()

// ## Reissues

test "the daily tally leads to one email, to the hauler whose permit is reissued" {
  with_server(() => {
    Thawing { zone, route, permit, .. } = about_to_thaw()
    _ = issue(add_hauler("bo"), route, "2027-03-11")
    since = checkpoint()
    move_clock(1h)
    expect becomes_true(1m, () => is_emailed(permit))
    letter = last_letter(since, permit)
    for part in ["Mill Creek", "Route: Mine road", "Gross weight now allowed: 9,000 kg"] {
      expect letter.contains(part)
    }

    enter(zone, "2027-03-01", "5")
    move_clock(day)
    expect consistently(30s, () => since.outgoing_calls("MAIL").size == 1)
    expect subjects(since) == [lowered] and winter(zone).json_at("awaits_tally") == "false"
    expect not since.was_logged("ann@example.com")
  })
}

// ## Warnings and all-clears

test "a warning and an all-clear each give the trip and its present limit, and aren't reissues" {
  with_server(() => {
    Thawing { zone, permit, .. } = about_to_warn()
    trip =
      "Permit: 1\nRoute: Mine road\nTravel date: 2027-03-05\nGross weight now allowed: 60,000 kg\n"
    since = checkpoint()
    tally_and_settle(zone)
    warning = last_letter(since, permit)
    expect warning.contains("{trip}Expected limit, not yet in force: 9,000 kg, at Mill Creek\n")
    expect warning.contains("Your permit still stands")

    forecast(zone, [])
    tally_and_settle(zone)
    expect last_letter(since, permit).contains("{trip}\n")
    expect subjects(since) == [warned, cleared] and reissued_limits(permit) == []
  })
}

test "nothing is sent while the figure stays, even if the run moves or another structure sets it" {
  with_server(() => {
    Thawing { zone, route, .. } = about_to_warn()
    since = checkpoint()
    tally_and_settle(zone)
    forecast(zone, [("2027-03-02", "3")])
    tally_and_settle(zone)
    change_route(route, "Mine road", [add_structure(zone, "Elk", 9000)])
    wait(30s)
    expect subjects(since) == [warned]
  })
}

test "no warning or all-clear is made for a trip that has passed, but it's still reissued" {
  with_server(() => {
    Thawing { ann, zone, route, permit, .. } = about_to_warn()
    since = checkpoint()
    tally_and_settle(zone)
    move_clock(day * 5)
    _ = issue(ann, route, "2027-03-04")
    enter(zone, "2027-03-04", "0")
    tally_and_settle(zone)
    wait(30s)
    expect subjects(since) == [warned]

    enter(zone, "2027-03-05", "3")
    tally_and_settle(zone)
    letter = last_letter(since, permit)
    expect letter.contains("Permit: 1, reissue 1") and not letter.contains("Expected")
    expect subjects(since).size == 2 and reissued_limits(permit) == [9000]
  })
}

test "a restriction that turns into an expectation is one email, which gives both limits" {
  with_server(() => {
    Thawing { zone, permit, .. } = about_to_warn()
    enter(zone, "2027-03-01", "3")
    tally_and_settle(zone)
    wait(15s)
    since = checkpoint()
    enter(zone, "2027-03-01", "0")
    tally_and_settle(zone)
    expect last_letter(since, permit)
      .contains("allowed: 60,000 kg\nExpected limit, not yet in force: 9,000 kg")
    expect subjects(since) == ["Permit 1 for 2027-03-05 is reissued at 60,000 kg"]
  })
}

// ## Emails that wait while their permit or its bridge changes

test "a waiting or rejected email is listed and sent with the new day" {
  is_rejected = each(false, true)
  with_server(() => {
    Thawing { ann, zone, permit, .. } = about_to_thaw()
    set_peer("smtp", if is_rejected { :status(550) } else { :down })
    tally_now(zone)
    wait(30s)
    move(permit, "2027-03-08")
    expect admin().get("/unsent").text_at("items.0.travel_on") == "2027-03-08"

    since = checkpoint()
    set_peer("smtp", :ok)
    set_address(ann.id, "ann@example.com")
    expect becomes_true(5m, () => admin().get("/unsent").json_at("items") == "[]")
    expect subjects(since) == ["Permit 1 for 2027-03-08 is reissued at 9,000 kg"]
  })
}

test "a waiting email doesn't pass off the old day's limit as the new day's" {
  with_server(() => {
    Thawing { zone, bridge, permit, .. } = thawed_and_warming()
    set_peer("smtp", :down)
    move(permit, "2027-03-20")
    move(permit, "2027-03-08")
    change_structure(bridge, zone, "Elk", 7000)
    settle()

    since = checkpoint()
    set_peer("smtp", :ok)
    expect becomes_true(15m, () => subjects(since).size == 3)
    expect subjects(since) == [
      "Permit 1 for 2027-03-08 is reissued at 60,000 kg (out of date)",
      "Permit 1 for 2027-03-08 is reissued at 9,000 kg",
      "Permit 1 for 2027-03-08 is reissued at 7,000 kg",
    ]
    expect letters(since).map(letter => letter.contains("don't go by them")) == [true, false, false]
  })
}

test "a waiting email names no structure if the one that's lowest doesn't give its figure" {
  with_settings([], inserts: [slow_reviews], () => {
    Thawing { ann, zone, bridge, route, .. } = about_to_thaw()
    forecast(zone, [("2027-03-02", "-10"), ("2027-03-03", "3")])
    tally_now(zone)
    set_peer("smtp", :down)
    for travel_on in ["2027-03-06", "2027-03-15"] { _ = issue(ann, route, travel_on) }
    change_structure(bridge, zone, "Elk", 7000)

    since = checkpoint()
    set_peer("smtp", :ok)
    expect becomes_true(1m, () => subjects(since).size == 2)
    both = letters(since).join("")
    expect both.contains("A spring thaw restriction covers this trip.\n")
    expect both.contains("Expected limit, not yet in force: 9,000 kg\n")
    expect not both.contains("Elk") and not both.contains("Mill Creek")
  })
}
