// Issuing, seeing and canceling a permit.
import keys
import server/scenarios
import ./support/scenes { add_hauler, add_route, admin, issue, permit_json, with_server }

with scenarios
with keys.Keys, keys.KeyChecks = scenes.server_keys()

test "a permit needs a hauler, a route and a weight" {
  with_server(() => {
    (ann, route) = (add_hauler("ann"), add_route([]))
    expect admin().post("/permits", permit_json(1, route, "2027-03-02")).status() == 404
    expect admin().post("/permits", permit_json(ann.id, route + 1, "2027-03-02")).status() == 404
    expect admin().post("/permits", permit_json(ann.id, route, "2027-03-02", 0)).status() == 400
    expect admin().post("/permits", permit_json(ann.id, route, "0000-03-02")).status() == 400
    expect admin().get("/permits").int_at("items.size") == 0
  })
}

test "staff see and cancel any permit, and a hauler only sees their own" {
  with_server(() => {
    (ann, bo) = (add_hauler("ann"), add_hauler("bo"))
    path = "/permits/{issue(ann, add_route([]), "2027-03-02")}"
    expect ann.client.get(path).int_at("weight_kg") == 60_000
    expect admin().get("/permits").int_at("items.size") == 1
    expect bo.client.get("/permits").int_at("items.size") == 0
    expect bo.client.get(path).status() == 404
    expect ann.client.delete(path).status() == 403
    expect admin().delete(path).status() == 204
    expect ann.client.get(path).status() == 404
  })
}
