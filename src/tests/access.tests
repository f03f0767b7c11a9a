// Who may call each route, and what they can learn of others.
import keys
import server/access_test { Customer }
import server/scenarios { anonymous, becomes_true, checkpoint, set_peer, wait }
import server/two_worlds
import ./support/mailbox { is_emailed }
import ./support/scenes {
  Thawing, about_to_thaw, add_hauler, add_route, add_structure, add_zone, admin, enter_thaw,
  forecast, issue, permit_json, tally_and_settle, tally_now, with_server,
}

with scenarios
with keys.Keys, keys.KeyChecks = scenes.server_keys()

fn set_up_hauler(name: Str) -> Customer {
  (hauler, zone) = (add_hauler(name), add_zone("Zone {admin().get("/zones").int_at("items.size")}"))
  route = add_route([add_structure(zone, "Mill Creek", 9000)])
  enter_thaw(zone)
  forecast(zone, [("2027-03-02", "-10"), ("2027-03-03", "3")])
  tally_now(zone)
  for travel_on in ["2027-03-02", "2027-03-03"] {
    _ = hauler.client.get("/permits/{issue(hauler, route, travel_on)}/reissues")
  }

  _ = hauler.client.get("/permits?after={hauler.client.get("/permits?limit=1").text_at("next")}")
  Customer {
    people: [hauler.client],
    staff: [admin()],
    staff_only: [
      "/accounts/*",
      "/zones/*",
      "/structures/*",
      "/unsent",
      "POST PUT /routes/*",
      "POST PUT DELETE /permits/*",
    ],
    refused: [(hauler.client, "POST PUT PATCH DELETE /*")],
  }
}

// This finds each route by itself, including any that's added later.
test "each route keeps haulers apart, and lets them change nothing" {
  set_time_limit(5m)
  access_test.run(with_server, set_up_hauler, [
    :shared_reply("GET /"),
    :shared_reply("GET /routes"),
    :untested("POST /accounts/:id/token"),  // It would sign the haulers out. accounts.tests has it.
  ])
}

test "nothing that Bo or the public can ask shows that Ann has a permit" {
  set_time_limit(5m)
  two_worlds.run(with_server, worlds => {
    Thawing { ann, zone, route, .. } = about_to_thaw()
    bo = add_hauler("bo")
    _ = issue(bo, route, "2027-03-05")
    tally_and_settle(zone)
    secret = worlds.secretly(
      owner: ann.client,
      outsiders: [bo.client, anonymous()],
      () => admin().post("/permits", permit_json(ann.id, route, "2027-03-06")),
    )
    path = "/permits/{secret.int_at("id")}"
    worlds.also_get([path, "{path}/reissues", "/permits?limit=1"])
  })
}

test "a hauler's address only goes to the database and to their own mail" {
  with_server(() => {
    since = checkpoint()
    Thawing { zone, permit, .. } = about_to_thaw()
    set_peer("smtp", :status(451))
    tally_now(zone)
    wait(10s)
    set_peer("smtp", :ok)
    expect becomes_true(5m, () => is_emailed(permit))
    expect since.places_reached("ann@example.com") == [:mail("ann@example.com"), :peer("sql")]
  })
}
