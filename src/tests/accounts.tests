// Accounts and their tokens.
import keys
import server/scenarios { TestClient, anonymous }
import ./support/scenes { add_hauler, admin, hauler_json, with_server, with_token }

with scenarios
with keys.Keys, keys.KeyChecks = scenes.server_keys()

test "only staff hand out tokens, and a new token ends the last one" {
  with_server(() => {
    ann = add_hauler("ann")
    path = "/accounts/{ann.id}/token"
    expect anonymous().post(path, "").status() == 401
    expect ann.client.post(path, "").status() == 403
    expect admin().post(path, "").status() == 201
    expect ann.client.post(path, "").status() == 401
  })
}

test "the first account can't be given a token, since that wouldn't end ADMIN_TOKEN" {
  with_server(() => {
    expect admin().post("/accounts/1/token", "").status() == 409
    expect admin().get("/zones").status() == 200
  })
}

test "whoever's token is replaced, they have just one that works" {
  kind = each("admin", "staff", "hauler")
  with_server(() => {
    (id, first) = if kind == "admin" {
      (1, admin())
    } else {
      added = admin()
        .post("/accounts", "\{\"name\":\"Pat\",\"role\":\"{kind}\",\"email\":\"pat@example.com\"}")
        .int_at("id")
      (added, with_token("first", admin().post("/accounts/{added}/token", "").text_at("token")))
    }

    var clients: List<TestClient> = [first]
    reply = admin().post("/accounts/{id}/token", "")
    if reply.status() == 201 { clients.push(with_token("second", reply.text_at("token"))) }
    expect clients.map(client => client.get("/routes").status())
      == if kind == "admin" { [200] } else { [401, 200] }
  })
}

test "a hauler needs an email address" {
  with_server(() => {
    expect admin().post("/accounts", `{"name":"ann","role":"hauler"}`).status() == 400
    expect admin()
        .post("/accounts", hauler_json("ann", "ann@example.com\r\nBcc: x@example.com"))
        .status()
      == 400
    expect admin().post("/accounts", `{"name":"clerk","role":"staff"}`).status() == 201
  })
}
