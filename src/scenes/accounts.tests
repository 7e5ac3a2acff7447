// Accounts, tokens and grants.
import server/scenarios { anonymous }
import ../main { with_server }
import ../samples
import ./clients { add_account, add_customer, admin, grant, send }

with main

test "only an admin hands out tokens and domains, and a new token ends the last one" {
  with_server(() => {
    ann = add_account("ann", each("customer", "support"))
    expect ann.client.post("/accounts/{ann.id}/token", "").status() == 403
    expect grant(ann.client, "old.test", ann.id).status() == 403
    expect grant(anonymous(), "old.test", ann.id).status() == 401

    expect admin().post("/accounts/{ann.id}/token", "").status() == 201
    expect grant(ann.client, "old.test", ann.id).status() == 401
  })
}

test "only an admin adds an account or withdraws a grant" {
  with_server(() => {
    (ann, bo) = (add_account("ann", each("customer", "support")), add_account("bo", "customer"))
    expect grant(admin(), "old.test", bo.id).status() == 204
    for (client, status) in [(ann.client, 403), (anonymous(), 401)] {
      expect client.post("/accounts", `{"name":"me","role":"admin"}`).status() == status
      expect client.delete("/grants/old.test").status() == status
    }
  })
}

test "a domain is granted to one customer, whatever its letter case" {
  with_server(() => {
    (ann, bo) = (add_account("ann", "customer"), add_account("bo", "customer"))
    expect grant(admin(), "old.test", ann.id).status() == 204
    expect grant(admin(), "OLD.test", bo.id).text_at("code") == "taken"
    expect grant(admin(), "not a domain", bo.id).status() == 400
    expect grant(admin(), "new.test", 99).status() == 404
    expect grant(admin(), "new.test", add_account("sue", "support").id).status() == 409
  })
}

test "an admin can withdraw a grant until its domain is added" {
  with_server(() => {
    (ann, bo) = (add_customer("ann", ["old"]), add_account("bo", "customer"))
    expect grant(admin(), "new.test", bo.id).status() == 204
    expect ann.delete("/grants/new.test").status() == 403
    expect admin().delete("/grants/old.test").status() == 404
    expect admin().delete("/grants/NEW.test").status() == 204
    expect send(bo.client, samples.add_domain("new")).text_at("code") == "not_granted"
  })
}
