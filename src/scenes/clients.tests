// The people of a scene, and the requests that they send.
import json
import server/scenarios { Reply, TestClient, as_user }
import ../changes { Change }
import ../main { test_admin_token }
import ../routes
import ../samples

pub fn with_token(name: Str, token: Str) -> TestClient {
  as_user(name).with_header("authorization", "Bearer {token}")
}

pub fn admin() -> TestClient { with_token("admin", test_admin_token) }

pub data Account { id: Int, client: TestClient }

pub fn add_account(name: Str, role: Str) -> Account {
  body = json.object().text("name", name).text("role", role).finish()
  id = admin().post("/accounts", body).int_at("id")
  token = admin().post("/accounts/{id}/token", "").text_at("token")
  Account { id, client: with_token(name, token) }
}

pub fn grant(client: TestClient, domain: Str, account_id: Int) -> Reply {
  client.post(
    "/grants",
    json.object().text("domain", domain).int("account_id", account_id).finish(),
  )
}

// Returns a customer who has added these domains. As in samples.tests, `old` stands for old.test.
pub fn add_customer(name: Str, domains: [Str]) -> TestClient {
  account = add_account(name, "customer")
  for short in domains {
    expect grant(admin(), "{short}.test", account.id).status() == 204
    make(account.client, [samples.add_domain(short)])
  }

  account.client
}

pub fn preview(owner: TestClient, change: Change) -> Reply {
  owner.post("/previews", json.object().put("change", change).finish())
}

pub fn send(owner: TestClient, change: Change, approval: Text? = none) -> Reply {
  owner.post("/changes", json.encode(routes.Proposal { change, approval }))
}

// Makes each change, and approves those that need it.
pub fn make(owner: TestClient, wanted: [Change]) {
  for change in wanted {
    first = send(owner, change)
    if first.status() != 200 {
      expect send(owner, change, first.text_at("approval")).status() == 200
    }
  }
}
