// When a permit's latest email is sent again: for a saved address, or because an older email may
// have followed it. Retries are in refusals.tests.
import keys
import server/scenarios { becomes_true, checkpoint, consistently, main_host, set_peer, wait }
import server/test_db
import ./support/fake_relay { Quirk, Relay }
import ./support/mailbox { is_emailed, subjects, unsent_ids }
import ./support/scenes {
  Thawing, about_to_thaw, about_to_warn, add_hauler, admin, change_structure, enter, issue, lowered,
  put_address, set_address, start_second_server, tally_and_settle, tally_now, warned, with_relay,
  with_server,
}
import ./support/two_permits { World, begin, later_figures }

with scenarios
with keys.Keys, keys.KeyChecks = scenes.server_keys()
with Relay = fake_relay.new()

// ## A saved address

test "an email that the relay rejected is sent once the address is corrected" {
  with_server(() => {
    Thawing { ann, zone, permit, .. } = about_to_thaw()
    set_peer("smtp", :status(550))
    tally_now(zone)
    wait(30s)
    set_peer("smtp", :ok)
    expect consistently(30s, () => not is_emailed(permit))
    expect test_db.rows("select id from refusal").size == 1

    since = checkpoint()
    for _ in 0..2 { set_address(ann.id, "ann@haul.example") }

    expect admin().get("/accounts").text_at("items.1.email") == "ann@haul.example"
    expect becomes_true(1m, () => is_emailed(permit))
    expect consistently(30s, () => subjects(since, "ann@haul.example") == [lowered])
  })
}

test "a new address is sent the emails of trips from today on, which are unsent until then" {
  with_server(() => {
    Thawing { ann, zone, route, permit, .. } = about_to_thaw()
    (_, today) = (issue(ann, route, "2027-02-28"), issue(ann, route, "2027-03-01"))
    _ = issue(add_hauler("bo"), route, "2027-03-05")
    tally_now(zone)
    wait(30s)
    history = admin().get("/permits/{permit}/reissues").body

    since = checkpoint()
    set_peer("smtp", :down)
    set_address(ann.id, "ann@haul.example")
    expect consistently(10s, () => unsent_ids() == [permit, today])
    set_peer("smtp", :ok)
    expect becomes_true(5m, () => unsent_ids() == []) and since.outgoing_calls("MAIL").size == 2
    expect subjects(since, "ann@haul.example").sorted()
      == [lowered, "Permit 3 for 2027-03-01 is reissued at 9,000 kg"]
    expect admin().get("/permits/{permit}/reissues").body == history
    expect put_address(9, "ann@haul.example").status() == 404
  })
}

test "a rejected warning is listed as unsent, and is resent when the address is set" {
  with_server(() => {
    Thawing { ann, zone, .. } = about_to_warn()
    set_peer("smtp", :status(550))
    tally_and_settle(zone)
    wait(30s)
    expect admin().get("/unsent").json_at("items")
      == `[{"permit_id":1,"hauler_id":2,"hauler":"ann","email":"ann@example.com","travel_on":"2027-03-05","limit_kg":60000,"expected_limit_kg":9000}]`

    since = checkpoint()
    set_peer("smtp", :ok)
    set_address(ann.id, "ann@haul.example")
    wait(30s)
    expect subjects(since, "ann@haul.example") == [warned]
    expect admin().get("/unsent").json_at("items") == "[]"
  })
}

test "a rejected reissue is neither listed nor resent once a later warning has gone" {
  with_server(() => {
    Thawing { ann, zone, bridge, .. } = about_to_warn()
    set_peer("smtp", :status(550))
    for mean in ["3", "0"] {
      enter(zone, "2027-03-01", mean)
      tally_and_settle(zone)
    }

    wait(30s)
    since = checkpoint()
    set_peer("smtp", :ok)
    change_structure(bridge, zone, "Mill Creek", 7000)
    wait(30s)
    expect admin().get("/unsent").json_at("items") == "[]"
    set_address(ann.id, "ann@example.com")
    wait(30s)
    expect subjects(since) == ["Warning: permit 1 for 2027-03-05 may drop to 7,000 kg"]
  })
}

// ## An older email that may have followed it

// Has the quirk meet the reissue at 8,500 kg, and then lowers the bridge again.
fn overtake(edit world: World, take quirk: Quirk) {
  Relay.add(Quirk { ..quirk, about: "is reissued at 8,500" })
  world.act(:lower_bridge)
  wait(5s)
  world.act(:lower_bridge)
}

test "the latest email is sent once more if an earlier one got no answer, and otherwise isn't" {
  set_time_limit(2m)
  (quirk, is_unanswered) = each(
    (Quirk { stage: :dot, delay: 90s }, false),
    (Quirk { stage: :dot, reply: "451 try later" }, false),
    (Quirk { stage: :dot, reply: "" }, true),
  )
  with_relay(() => {
    var world = begin()
    overtake(edit world, quirk)
    wait(2m)
    Relay.mend()
    wait(30m, jumps: 30)
    expect later_figures() == ["8,500 kg"] + List<Text>.filled(1 + Int(is_unanswered), "8,000 kg")
  })
}

// A scene can't pause a server just before its final dot, so the relay holds the email up instead.
test "a server that wakes long after its handover was checked has the latest sent once more" {
  set_time_limit(2m)
  with_relay(() => {
    var world = begin()
    overtake(edit world, Quirk { stage: :dot, delay: 21m, is_once: true })
    main_host().pause(20m)
    _ = start_second_server()
    wait(40m, jumps: 40)
    expect later_figures() == ["8,500 kg", "8,000 kg", "8,000 kg", "8,000 kg"]
    expect world.has_figure(copy Relay.taken, 1).last() == true
  })
}
