// What happens to an email that the relay refuses, as against one that it only defers.
import keys
import server/scenarios {
  PeerResponse, becomes_true, checkpoint, consistently, day, move_clock, set_peer, wait,
}
import ./support/fake_relay { Quirk, Relay, Stage }
import ./support/mailbox { subjects, unsent_ids }
import ./support/scenes {
  Thawing, about_to_thaw, about_to_warn, admin, change_structure, cleared, enter, forecast, issue,
  settle, tally_and_settle, tally_now, warned, with_relay, with_server,
}
import ./support/two_permits { begin, later_figures }

with scenarios
with keys.Keys, keys.KeyChecks = scenes.server_keys()
with Relay = fake_relay.new()

// ## The permit's later emails

// An email that's only delayed still arrives. One that's refused mustn't keep the next waiting.
test "whatever the relay answers, it's offered a permit's latest email" {
  set_time_limit(2m)
  (answer, is_refusal) = each<(PeerResponse, Bool)>(
    (:down, false),
    (:status(421), false),
    (:status(451), false),
    (:status(530), false),  // The server isn't signed in, which is no fault of this email's.
    (:status(554), true),
  )

  limits = [9000, 20_000, 4000].first_items(each(1..=3))
  with_server(() => {
    Thawing { zone, bridge, .. } = about_to_thaw()
    since = checkpoint()
    set_peer("smtp", answer)
    tally_now(zone)
    for limit_kg in limits {
      change_structure(bridge, zone, "Mill Creek", limit_kg)
      settle()
    }

    for is_mended in [false, true] {
      if is_mended { set_peer("smtp", :ok, optional: true) }
      for _ in limits {
        move_clock(15m)
        wait(5s)
      }
    }

    due = if is_refusal { limits.last_items(1) } else { limits }
    expected =
      due.map(limit_kg => "Permit 1 for 2027-03-05 is reissued at {limit_kg.with_commas()} kg")
    expect becomes_true(15m, () => subjects(since).last() == expected.last())
    expect subjects(since) == expected
  })
}

test "a permit's emails of every kind wait in one line, unless the relay refuses one" {
  set_time_limit(2m)
  (answer, is_refusal) =
    each<(PeerResponse, Bool)>((:down, false), (:status(451), false), (:status(554), true))
  with_server(() => {
    Thawing { zone, permit, .. } = about_to_warn()
    since = checkpoint()
    set_peer("smtp", answer)
    tally_and_settle(zone)
    for mean in ["3", "0"] {
      enter(zone, "2027-03-01", mean)
      tally_and_settle(zone)
    }

    forecast(zone, [])
    tally_and_settle(zone)
    for is_mended in [false, true] {
      if is_mended { set_peer("smtp", :ok, optional: true) }
      for _ in 0..4 {
        move_clock(15m)
        wait(5s)
      }
    }

    all: List<Text> = [
      warned,
      "Permit 1 for 2027-03-05 is reissued at 9,000 kg",
      "Permit 1 for 2027-03-05 is reissued at 60,000 kg",
      cleared,
    ]
    expect becomes_true(15m, () => subjects(since).last() == cleared)
    expect subjects(since) == if is_refusal { all.last_items(1) } else { all }
    expect admin().get("/permits/{permit}/reissues").body.count("emailed_at")
      == if is_refusal { 0 } else { 2 }
  })
}

// ## Retries

const refusals: List<Text> = [
  "550 relay not permitted",
  "550 5.7.1 relaying denied",
  "552 too large",
  "554 refused",
]

test "whatever a refusal says, the latest email is tried hourly, and a later one doesn't wait" {
  set_time_limit(5m)
  (stage, reply) = (each(Stage.all), refusals[each(0..refusals.size)])
  with_relay(() => {
    var world = begin()
    Relay.add(Quirk { stage, reply })
    world.act(:lower_bridge)
    wait(5s)
    for _ in 0..2 {
      before = Relay.hits
      move_clock(1h)
      expect becomes_true(10s, () => Relay.hits == before + 2)
    }

    wait(1s)
    Relay.mend()
    world.act(:lower_bridge)
    expect becomes_true(10s, () => unsent_ids() == [])
    move_clock(1h)
    expect consistently(5s, () => later_figures() == ["8,000 kg"])
  })
}

// The relay is mended just before midnight on permit 1's travel day, or just after.
test "after the travel day, only a refusal that might pass is tried again" {
  set_time_limit(2m)
  (reply, is_for_good) = each(("550 relay not permitted", true), ("554 refused", false))
  is_day_over = each(false, true)
  with_relay(() => {
    var world = begin()
    move_clock(day * 4 + 14h + if is_day_over { 57m } else { 50m })
    Relay.add(Quirk { stage: :recipient, reply })
    world.act(:lower_bridge)
    wait(5s)
    Relay.mend()
    move_clock(6m)
    wait(5s)
    expect later_figures() == if is_day_over and is_for_good { [] } else { ["8,500 kg"] }
  })
}

test "a later email ends a retry that's under way, or follows it if that's too late" {
  set_time_limit(2m)
  stage = each(Stage.all)
  with_relay(() => {
    var world = begin()
    Relay.add(Quirk { stage: :recipient, reply: "550 relay not permitted" })
    world.act(:lower_bridge)
    wait(5s)
    Relay.mend()
    for _ in 0..2 { world.act(:slow_once(stage)) }
    move_clock(5m)
    wait(5s)
    world.act(:lower_bridge)
    expect becomes_true(2s, () => later_figures() == ["8,000 kg"])
    wait(15s)
    expect later_figures()
      == if stage == :dot { ["8,000 kg", "8,500 kg", "8,000 kg"] } else { ["8,000 kg"] }
  })
}

test "slow retries hold up no other permit's email, even the same hauler's" {
  set_time_limit(2m)
  with_relay(() => {
    Thawing { ann, route, .. } = begin().roads
    refusal = Quirk { stage: :dot, about: "2027-03-06", reply: "554 refused" }
    Relay.add(copy refusal)
    refused = List.filled_by(40, _ => issue(ann, route, "2027-03-06"))
    wait(10s)
    Relay.mend()
    Relay.add(Quirk { ..refusal, delay: 15s })
    move_clock(5m)
    wait(5s)
    expect Relay.hits > refused.size
    _ = issue(ann, route, "2027-03-07")
    expect becomes_true(2s, () => unsent_ids() == refused)
  })
}
