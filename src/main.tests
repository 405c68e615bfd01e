// These tests run the real server beside an empty database, on a simulated network and clock.
import json
import keys { FakeKeys }
import server/db { Schema }
import server/scenarios { Reply, TestClient, anonymous, as_user }
import server/test_db

with scenarios

const admin_token: Str = "the admin's token for tests"

// The test database accepts any client, so its password is empty.
with Keys, KeyChecks =
  FakeKeys.with_keys([("DATABASE_URL", "".bytes), ("ADMIN_TOKEN", admin_token.bytes)])

fn with_server(scene: fn()) { test_db.run(main, database.Migrations.steps, scene) }

// ## Accounts

fn with_token(name: Str, token: Str) -> TestClient {
  as_user(name).with_header("authorization", "Bearer {token}")
}

fn admin() -> TestClient { with_token("admin", admin_token) }

fn add_account(client: TestClient, name: Str, role: Str) -> Reply {
  client.post("/accounts", json.object().put("name", name).put("role", role).finish())
}

fn hire(name: Str, role: Str) -> TestClient {
  with_token(name, add_account(admin(), name, role).text_at("token"))
}

test "only the admin adds accounts, and never another admin" {
  with_server(() => {
    expect add_account(hire("sue", "supervisor"), "mo", "mechanic").status() == 403
    expect add_account(anonymous(), "mo", "mechanic").status() == 401
    expect add_account(with_token("eve", "a guess"), "mo", "mechanic").status() == 401
    expect add_account(admin(), "al", "admin").status() == 400
  })
}
