// Each feature of the server, tried through its routes.
import server/scenarios { becomes_true, checkpoint, consistently, day, move_clock }
import ./tests/support/mailbox { is_emailed, last_letter, subjects }
import ./tests/support/scenes {
  Thawing, about_to_thaw, add_hauler, enter, issue, lowered, winter, with_server,
}

with scenarios
with Keys, KeyChecks = scenes.server_keys()

// ## Mail

test "the daily tally leads to one email, to the hauler whose permit is reissued" {
  with_server(() => {
    Thawing { zone, route, permit, .. } = about_to_thaw()
    _ = issue(add_hauler("bo"), route, "2027-03-11")
    since = checkpoint()
    move_clock(1h)
    expect becomes_true(1m, () => is_emailed(permit))
    letter = last_letter(since, permit)
    for part in ["Mill Creek", "Route: Mine road", "Gross weight now allowed: 9,000 kg"] {
      expect letter.contains(part)
    }

    enter(zone, "2027-03-01", "5")
    move_clock(day)
    expect consistently(30s, () => since.outgoing_calls("MAIL").size == 1)
    expect subjects(since) == [lowered] and winter(zone).json_at("awaits_tally") == "false"
    expect not since.was_logged("ann@example.com")
  })
}
