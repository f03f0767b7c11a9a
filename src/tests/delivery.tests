// That emails outlast outages and crashes, and what staff see of those that haven't gone.
import keys
import server/scenarios {
  PeerResponse, anonymous, becomes_true, checkpoint, consistently, day, kill, set_peer, start, wait,
}
import server/test_db
import ./support/mailbox { is_emailed, subjects, unsent_ids }
import ./support/scenes {
  Thawing, about_to_thaw, about_to_warn, add_hauler, admin, change_structure, enter, expected_limit,
  issue, lowered, reissued_limits, restored, tally_and_settle, tally_now, warned, with_server,
}

with scenarios
with keys.Keys, keys.KeyChecks = scenes.server_keys()

// ## Outages and crashes

test "a permit's emails outlast a long outage and a crash, and arrive in order" {
  set_time_limit(2m)
  with_server(() => {
    Thawing { zone, permit, .. } = about_to_thaw()
    set_peer("smtp", :down)
    tally_and_settle(zone)
    enter(zone, "2027-02-25", "-0.1")
    tally_and_settle(zone)
    expect not is_emailed(permit)

    kill()
    wait(day * 4)
    start([])
    wait(1m)
    since = checkpoint()
    set_peer("smtp", :ok)
    expect becomes_true(15m, () => subjects(since) == [lowered, restored])
  })
}

test "a canceled permit's email isn't sent" {
  with_server(() => {
    Thawing { ann, zone, route, permit, .. } = about_to_thaw()
    other = issue(ann, route, "2027-03-06")
    set_peer("smtp", :down)
    tally_and_settle(zone)
    expect admin().delete("/permits/{other}").status() == 204
    since = checkpoint()
    set_peer("smtp", :ok)
    expect becomes_true(5m, () => is_emailed(permit))
    expect consistently(1m, () => subjects(since) == [lowered])
  })
}

test "whatever fails along the way, a permit is reissued once and its hauler is told" {
  set_time_limit(5m)
  with_server(() => {
    Thawing { zone, permit, .. } = about_to_thaw()
    since = checkpoint()
    simulate(() => {
      _ = admin().post("/zones/{zone}/tally", "")
      wait(2s)
    })

    expect becomes_true(2m, () => admin().post("/zones/{zone}/tally", "").end is :status(204))
    expect becomes_true(15m, () => is_emailed(permit))
    expect reissued_limits(permit) == [9000] and subjects(since).has(lowered)
  })
}

test "whatever fails along the way, a permit has one warning and its hauler is sent it" {
  set_time_limit(5m)
  with_server(() => {
    Thawing { zone, permit, .. } = about_to_warn()
    since = checkpoint()
    simulate(() => {
      _ = admin().post("/zones/{zone}/tally", "")
      wait(2s)
    })

    expect becomes_true(2m, () => admin().post("/zones/{zone}/tally", "").end is :status(204))
    expect becomes_true(15m, () => subjects(since).has(warned))
    expect expected_limit(permit) == 9000 and reissued_limits(permit) == []
    expect test_db.rows("select number from notice").size == 1
  })
}

// ## GET /unsent

test "staff see the coming trips whose email is waiting or was rejected, a page at a time" {
  answer = each<PeerResponse>(:down, :status(451), :status(550))
  with_server(() => {
    Thawing { ann, zone, route, permit, .. } = about_to_thaw()
    _ = (issue(ann, route, "2027-02-28"), issue(ann, route, "2027-03-11"))
    today = issue(add_hauler("bo"), route, "2027-03-01")
    set_peer("smtp", answer)
    tally_now(zone)
    wait(30s)
    expect unsent_ids() == [permit, today]

    first = admin().get("/unsent?limit=1")
    expect first.json_at("items")
      == `[{"permit_id":1,"hauler_id":2,"hauler":"ann","email":"ann@example.com","travel_on":"2027-03-05","limit_kg":9000}]`
    expect admin().get("/unsent?after={first.text_at("next")}").json_at("items")
      == `[{"permit_id":4,"hauler_id":3,"hauler":"bo","email":"bo@example.com","travel_on":"2027-03-01","limit_kg":9000}]`
    expect ann.client.get("/unsent").status() == 403 and anonymous().get("/unsent").status() == 401

    // For this agency, it's still 28 February.
    kill()
    start(["TIME_ZONE=America/Adak"])
    expect unsent_ids() == [permit, 2, today]
  })
}

test "only a permit's latest reissue decides whether it's listed as unsent" {
  with_server(() => {
    Thawing { zone, bridge, permit, .. } = about_to_thaw()
    tally_now(zone)
    expect becomes_true(1m, () => is_emailed(permit))
    for (answer, limit_kg, listed) in [(PeerResponse.status(550), 7000, 1), (:ok, 4000, 0)] {
      set_peer("smtp", answer)
      change_structure(bridge, zone, "Mill Creek", limit_kg)
      wait(30s)
      expect unsent_ids().size == listed
    }
  })
}
