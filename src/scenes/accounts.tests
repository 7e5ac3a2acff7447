// Accounts, tokens and grants.
import server/scenarios { anonymous }
import ../main { with_server }
import ../samples { add_mailbox, delete_mailbox, set_forward }
import ./clients { add_account, add_customer, admin, grant, make, send }

with main

test "only an admin hands out tokens and domains, and a new token ends the last one" {
  with_server(() => {
    ann = add_account("ann", each("customer", "support"))
    expect ann.client.post("/accounts/{ann.id}/token", "").status() == 403
    expect grant(ann.client, "old.test", ann.id).status() == 403
    expect grant(anonymous(), "old.test", ann.id).status() == 401

    expect admin().post("/accounts/{ann.id}/token", "").status() == 201
    expect grant(ann.client, "old.test", ann.id).status() == 401
  })
}

test "only an admin adds an account or withdraws a grant" {
  with_server(() => {
    (ann, bo) = (add_account("ann", each("customer", "support")), add_account("bo", "customer"))
    expect grant(admin(), "old.test", bo.id).status() == 204
    for (client, status) in [(ann.client, 403), (anonymous(), 401)] {
      expect client.post("/accounts", `{"name":"me","role":"admin"}`).status() == status
      expect client.delete("/grants/old.test").status() == status
    }
  })
}

test "a domain is granted to one customer, whatever its letter case" {
  with_server(() => {
    (ann, bo) = (add_account("ann", "customer"), add_account("bo", "customer"))
    expect grant(admin(), "old.test", ann.id).status() == 204
    expect grant(admin(), "OLD.test", bo.id).text_at("code") == "taken"
    expect grant(admin(), "not a domain", bo.id).status() == 400
    expect grant(admin(), "new.test", 99).status() == 404
    expect grant(admin(), "new.test", add_account("sue", "support").id).status() == 409
  })
}

test "an admin can withdraw a grant until its domain is added" {
  with_server(() => {
    (ann, bo) = (add_customer("ann", ["old"]), add_account("bo", "customer"))
    expect grant(admin(), "new.test", bo.id).status() == 204
    expect ann.delete("/grants/new.test").status() == 403
    expect admin().delete("/grants/old.test").status() == 404
    expect admin().delete("/grants/NEW.test").status() == 204
    expect send(bo.client, samples.add_domain("new")).text_at("code") == "not_granted"
  })
}

// README.md gives this limit.
test "a mistaken grant stays once its domain is added, and takes the mail that others send there" {
  with_server(() => {
    ann = add_customer("ann", ["old", "new"])
    make(ann, [add_mailbox("eve@old"), delete_mailbox("eve@old", forward_to: ["eve@ext"])])

    bo = add_account("bo", "customer")
    expect grant(admin(), "ext.test", bo.id).status() == 204
    for change in [
      samples.add_domain("ext"),
      add_mailbox("me@ext"),
      set_forward("*@ext", ["me@ext"]),
    ] {
      expect send(bo.client, change).status() == 200
    }

    sue = add_account("sue", "support").client
    expect sue.get("/support/traces/eve@old.test").json_at("recipients") == `["me@ext.test"]`
    traced = ann.get("/traces/eve@old.test")
    expect traced.json_at("recipients") == `["eve@ext.test"]`
    expect traced.json_at("steps.1") == `{"address":"eve@ext.test","outcome":"outside","to":[]}`
    expect admin().delete("/grants/ext.test").status() == 404
  })
}
