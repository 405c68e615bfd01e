// Helpers for the tests that run the real server beside an empty database, on a simulated network
// and clock. The clock starts on 2027-03-01, just after 09:00 UTC.
import json
import server/db { Schema }
import server/scenarios { Reply, TestClient, as_user }
import server/test_db
import ./database
import ./main

const admin_token: Str = "the-admins-token-for-tests"

pub fn with_server(scene: fn()) {
  test_db.run(main.main, database.Migrations.steps, settings: ["ADMIN_TOKEN={admin_token}"], scene)
}

pub fn with_token(name: Str, token: Str) -> TestClient {
  as_user(name).with_header("authorization", "Bearer {token}")
}

pub fn admin() -> TestClient { with_token("admin", admin_token) }

pub fn add_account(client: TestClient, name: Str, role: Str) -> Reply {
  client.post("/accounts", json.object().put("name", name).put("role", role).finish())
}

pub fn hire(name: Str, role: Str) -> TestClient {
  with_token(name, add_account(admin(), name, role).text_at("token"))
}

// Adds a tram with two positions for motors, "front" and "rear". Only the front one is required.
pub fn add_tram(supervisor: TestClient, number: Str) -> Reply {
  supervisor.post(
    "/trams",
    """
      \{"number": "{number}", "positions": [
        \{"name": "front", "kind": "motor"},
        \{"name": "rear", "kind": "motor", "is_required": false}]}
      """,
  )
}

// Whether the reply has this status and this code.
pub fn is_refused(reply: Reply, status: Int, code: Str) -> Bool {
  reply.status() == status and reply.text_at("code") == code
}

pub fn add_motor(mechanic: TestClient, serial: Str, limit_km: Str = "1000") -> Reply {
  mechanic.post(
    "/parts",
    "\{\"serial\": \"{serial}\", \"kind\": \"motor\", \"limit_km\": {limit_km}}",
  )
}
