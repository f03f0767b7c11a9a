// Adding structures and routes. What a change to one does to permits is in reissues.tests.
import keys
import server/scenarios
import ./support/scenes {
  add_route, add_structure, add_zone, admin, route_json, structure_json, with_server,
}

with scenarios
with keys.Keys, keys.KeyChecks = scenes.server_keys()

test "a structure needs a zone and a limit" {
  with_server(() => {
    zone = add_zone("North")
    expect admin().post("/structures", structure_json(zone + 1, "Mill Creek", 9000)).status() == 404
    expect admin().post("/structures", structure_json(zone, "Mill Creek", 0)).status() == 400
    _ = add_structure(zone, "Mill Creek", 9000)
    expect admin().get("/structures").json_at("items")
      == `[{"id":1,"zone_id":1,"name":"Mill Creek","kind":"bridge","road":"Highway 6","posted_limit_kg":9000}]`
  })
}

test "a route is refused if any of its structures is unknown" {
  with_server(() => {
    bridge = add_structure(add_zone("North"), "Mill Creek", 9000)
    expect admin().post("/routes", route_json("Mine road", [bridge, bridge + 1])).status() == 404
    _ = add_route([bridge, bridge])
    expect admin().get("/routes").int_at("items.size") == 1
    expect admin().get("/routes").json_at("items.0.structure_ids") == "[{bridge}]"
  })
}
