// These tests run the real server beside an empty database, on a simulated network and clock.
import json
import keys { FakeKeys }
import tasks
import server/db { Schema }
import server/scenarios {
  Reply, TestClient, anonymous, as_user, becomes_true, day, kill, start, wait,
}
import server/test_db

with scenarios

const admin_token: Str = "the admin's token for tests"

// The test database accepts any client, so its password is empty.
with Keys, KeyChecks =
  FakeKeys.with_keys([("DATABASE_URL", "".bytes), ("ADMIN_TOKEN", admin_token.bytes)])

fn with_server(scene: fn()) { test_db.run(main, database.Migrations.steps, scene) }

fn with_token(name: Str, token: Str) -> TestClient {
  as_user(name).with_header("authorization", "Bearer {token}")
}

fn admin() -> TestClient { with_token("admin", admin_token) }

data Account { id: Int, client: TestClient }

fn add_account(name: Str, role: Str) -> Account {
  body = json.object().text("name", name).text("role", role).finish()
  id = admin().post("/accounts", body).int_at("id")
  token = admin().post("/accounts/{id}/token", "").text_at("token")
  Account { id, client: with_token(name, token) }
}

fn grant(client: TestClient, domain: Str, account_id: Int) -> Reply {
  client.post(
    "/grants",
    json.object().text("domain", domain).int("account_id", account_id).finish(),
  )
}

test "only an admin hands out tokens and domains, and a new token ends the last one" {
  with_server(() => {
    ann = add_account("ann", each("customer", "support"))
    expect ann.client.post("/accounts/{ann.id}/token", "").status() == 403
    expect grant(ann.client, "old.test", ann.id).status() == 403
    expect grant(anonymous(), "old.test", ann.id).status() == 401

    expect admin().post("/accounts/{ann.id}/token", "").status() == 201
    expect grant(ann.client, "old.test", ann.id).status() == 401
  })
}

test "a domain is granted to one customer, whatever its letter case" {
  with_server(() => {
    (ann, bo) = (add_account("ann", "customer"), add_account("bo", "customer"))
    expect grant(admin(), "old.test", ann.id).status() == 204
    expect grant(admin(), "OLD.test", bo.id).text_at("code") == "taken"
    expect grant(admin(), "not a domain", bo.id).status() == 400
    expect grant(admin(), "new.test", 99).status() == 404
    expect grant(admin(), "new.test", add_account("sue", "support").id).status() == 409
  })
}
