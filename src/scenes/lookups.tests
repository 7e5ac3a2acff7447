// Lists and traces.
import ../main { with_server }
import ../names { Address }
import ../samples { add_mailbox, delete_mailbox, merge, set_forward }
import ./clients { add_account, add_customer, make, send }
import ./office { add_office }

with main

test "an owner lists their domains and addresses, and traces one" {
  with_server(() => {
    ann = add_office()
    make(ann, [merge("old", "new"), set_forward("r/d@new", ["sales@old", "pat@far"])])
    expect ann.get("/domains").json_at("items")
      == `[{"name":"new.test","home":"new.test"},{"name":"old.test","home":"new.test"}]`

    first = ann.get("/addresses?limit=3")
    expect first.json_at("items.0") == `{"address":"ann@new.test","kind":"mailbox","mailbox":1}`
    expect ann.get("/addresses?after={first.text_at("next")}").json_at("items")
      == `[{"address":"sales@new.test","kind":"forward","to":["ann@new.test"]}]`

    expect ann.get("/traces/R%2FD@old.test").json_at("recipients")
      == `["ann@new.test","pat@far.test"]`
    expect ann.get("/traces/pat@far.test").status() == 404
    expect ann.get("/traces/pat").status() == 400
  })
}

test "addresses are listed in order of domain and then of name" {
  with_server(() => {
    ann = add_customer("ann", ["old", "new"])
    make(ann, ["pat@old", "pat-old@new", "zed@new"].map(add_mailbox))
    listed = ann.get("/addresses")
    expect List.filled_by(listed.int_at("items.size"), i => listed.text_at("items.{i}.address"))
      == ["pat-old@new.test", "zed@new.test", "pat@old.test"]
  })
}

test "an address that no path can hold is traced by a query" {
  with_server(() => {
    (ann, sue) = (add_office(), add_account("sue", "support").client)
    make(ann, [add_mailbox("a/./b@old")])
    expect ann.get("/traces?address=a/./b@old.test").json_at("recipients") == `["a/./b@old.test"]`
    expect sue.get("/support/traces?address=a/./b@old.test").json_at("recipients")
      == `["a/./b@old.test"]`
    expect ann.get("/support/traces?address=a/./b@old.test").status() == 403
  })
}

test "whatever characters a valid name has, support's trace is of that address" {
  with_server(() => {
    sue = add_account("sue", "support").client
    for byte in u8(33)..127 {
      mark = Char(byte)
      for name in ["{mark}", "{mark}2f", "{mark}.{mark}"] {
        address = Address.read("{name}@far.test") else continue
        traced = sue.get("/support/traces?address={"{name}@far.test".percent_encode()}")
        expect traced.text_at("steps.0.address") == "{address}"
      }
    }
  })
}

test "support traces an address through every customer that it passes, and can't change it" {
  with_server(() => {
    (ann, bo) = (add_office(), add_customer("bo", ["shop", "store"]))
    make(bo, [
      add_mailbox("till@shop"),
      set_forward("*@shop", ["till@shop", "sales@old"]),
      merge("store", "shop"),
    ])
    make(ann, [set_forward("orders@new", ["anyone@store"]), delete_mailbox("bo@old")])

    sue = add_account("sue", "support").client
    expect sue.get("/support/traces/Orders@new.test").json_at("recipients")
      == `["ann@old.test","till@shop.test"]`
    expect sue.get("/support/traces/bo@old.test").text_at("steps.0.outcome") == "deleted_mailbox"
    expect sue.get("/support/traces/cy@old.test").text_at("steps.0.outcome") == "no_such_address"
    expect sue.get("/support/traces/cy@far.test").text_at("steps.0.outcome") == "outside"
    expect send(sue, add_mailbox("cy@old")).status() == 404

    expect ann.get("/traces/orders@new.test").json_at("recipients") == `["anyone@store.test"]`
    expect ann.get("/support/traces/orders@new.test").status() == 403
  })
}
