// These tests run the real server beside an empty database, on a simulated network and clock. The
// clock starts just after 09:00 UTC on 2027-03-01.
import json
import keys { FakeKeys }
import server/db { Schema }
import server/scenarios { Reply, TestClient, anonymous, as_user }
import server/test_db

with scenarios

const admin_token: Str = "the admin's token for tests"

// The test database accepts any client, so its password is empty.
with Keys, KeyChecks =
  FakeKeys.with_keys([("DATABASE_URL", "".bytes), ("ADMIN_TOKEN", admin_token.bytes)])

fn with_server(scene: fn()) { test_db.run(main, database.Migrations.steps, scene) }

// ## Accounts

fn with_token(name: Str, token: Str) -> TestClient {
  as_user(name).with_header("authorization", "Bearer {token}")
}

fn admin() -> TestClient { with_token("admin", admin_token) }

data Hauler { id: Int, client: TestClient }

fn add_hauler(name: Str) -> Hauler {
  body = json.object().text("name", name).text("role", "hauler").finish()
  id = admin().post("/accounts", body).int_at("id")
  Hauler { id, client: with_token(name, admin().post("/accounts/{id}/token", "").text_at("token")) }
}

test "only staff hand out tokens, and a new token ends the last one" {
  with_server(() => {
    ann = add_hauler("ann")
    path = "/accounts/{ann.id}/token"
    expect anonymous().post(path, "").status() == 401
    expect ann.client.post(path, "").status() == 403
    expect admin().post(path, "").status() == 201
    expect ann.client.post(path, "").status() == 401
  })
}

// ## Zones

fn zone_json(name: Str, fraction: Str = "0.3", recovery_days: Int = 14) -> Text {
  "\{\"name\":{json.quote(name)},\"thaw_fraction\":{fraction},\"recovery_days\":{recovery_days}}"
}

test "a zone needs a name of its own and a rule that's in range" {
  with_server(() => {
    expect admin().post("/zones", zone_json("North")).status() == 201
    expect admin().post("/zones", zone_json("North")).status() == 409
    expect admin().post("/zones", zone_json(" ")).status() == 400
    for fraction in ["0", "-0.3", "1.001", "0.3333"] {
      expect admin().post("/zones", zone_json("South", fraction)).status() == 400
    }

    for recovery_days in [0, 366] {
      expect admin().post("/zones", zone_json("South", "0.3", recovery_days)).status() == 400
    }
  })
}
