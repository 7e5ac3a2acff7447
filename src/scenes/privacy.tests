// No customer can see or change another's addresses (rule 7).
import json
import server/access_test { Customer }
import server/scenarios { anonymous }
import server/two_worlds
import ../main { with_server }
import ../plans { Plan }
import ../routes
import ../rows { stored_entries }
import ../samples { add_mailbox, alone, batch, delete_mailbox, merge, remove_forward, set_forward }
import ./clients { add_account, add_customer, admin, grant, make, preview, send }
import ./office { add_office, office }
import ./replies { clashes_in }

with main

test "no kind of change reaches another customer's domains, even with their approval" {
  with_server(() => {
    (ann, bo) = (add_office(), add_customer("bo", ["shop"]))
    before = stored_entries()
    for change in [
      add_mailbox("cy@old"),
      set_forward("sales@old", ["pat@far"]),
      remove_forward("sales@old"),
      delete_mailbox("ann@old"),
      merge("old", "new"),
      batch([add_mailbox("cy@old"), delete_mailbox("ann@old")]),
    ] {
      code = json.parse(preview(ann, change).body).at("approval").opt_text()
      expect preview(bo, change).text_at("code") == "unknown_domain"
      expect send(bo, change, code).text_at("code") == "unknown_domain"
    }

    for change in [merge("old", "shop"), merge("shop", "old"), samples.add_domain("old")] {
      expect send(bo, change).status() == 404
    }

    expect stored_entries() == before
  })
}

fn set_up_customer(name: Str) -> Customer {
  account = add_account(name, "customer")
  owner = account.client
  for short in [name, "{name}-shop", "{name}-old"] {
    expect grant(admin(), "{short}.test", account.id).status() == 204
    _ = preview(owner, samples.add_domain(short))
    make(owner, [samples.add_domain(short)])
  }

  make(owner, [add_mailbox("{name}@{name}"), set_forward("info@{name}", ["{name}@{name}"])])
  for change in [
    add_mailbox("spare@{name}"),
    set_forward("help@{name}", ["spare@{name}"]),
    delete_mailbox("spare@{name}", forward_to: ["info@{name}"]),
    remove_forward("help@{name}"),
    merge("{name}-old", name),
    batch([add_mailbox("temp@{name}"), set_forward("info@{name}", ["temp@{name}"])]),
  ] {
    shown = preview(owner, change)
    approval = if shown.contains(`"approval"`) { some(shown.text_at("approval")) } else { none }
    _ = owner.post("/previews", json.encode(routes.Proposal { change, approval }))
    expect send(owner, change, approval).status() == 200
  }

  _ = owner.get("/traces/info@{name}.test")
  _ = owner.get("/traces?address=info@{name}.test")
  for list in ["/domains", "/addresses"] {
    _ = owner.get("{list}?after={owner.get("{list}?limit=1").text_at("next")}")
  }

  support = add_account("support for {name}", "support").client
  _ = support.get("/support/traces/info@{name}.test")
  _ = support.get("/support/traces?address=info@{name}.test")
  Customer { people: [owner], staff: [support], staff_only: ["/support/*"] }
}

// This finds each route by itself, and fails if one customer can see or change another's data.
test "each route keeps customers apart" {
  set_time_limit(5m)
  access_test.run(with_server, set_up_customer, [:untested("/accounts/*"), :untested("/grants/*")])
}

// Bo forwards to Ann's addresses, so each of his changes reads her rows to look for a loop. All
// that he may learn of them is that his own mail would come back to him.
test "another customer can't tell what an address is, even by forwarding to it" {
  set_time_limit(5m)
  secret = each(
    add_mailbox("secret@old"),
    set_forward("secret@old", ["till@shop", "pat@far"]),
    set_forward("*@old", ["ann@old"]),
    delete_mailbox("ann@old"),
    merge("old", "new"),
  )

  two_worlds.run(with_server, worlds => {
    (ann, bo) = (add_office(), add_customer("bo", ["shop"]))
    make(bo, [add_mailbox("till@shop"), set_forward("to-ann@shop", ["ann@old", "secret@old"])])
    code = Plan.of(office(), secret, alone).approval
    _ = worlds.secretly(owner: ann, outsiders: [bo, anonymous()], () => send(ann, secret, code))

    for change in [
      add_mailbox("secret@old"),
      add_mailbox("cy@shop"),
      set_forward("to-ann@shop", ["secret@old", "ann@new"]),
      delete_mailbox("till@shop", forward_to: ["sales@old"]),
      merge("old", "shop"),
      batch([set_forward("desk@shop", ["secret@old"]), add_mailbox("secret@old")]),
    ] {
      _ = preview(bo, change)
      _ = send(bo, change)
    }

    worlds.also_get([
      "/traces/to-ann@shop.test", "/traces/secret@old.test", "/support/traces/secret@old.test",
    ])
  })
}

test "a refusal for a loop is the same whichever way the other customer sends the mail back" {
  set_time_limit(5m)
  two_worlds.run(with_server, worlds => {
    (ann, bo) = (add_office(), add_customer("bo", ["shop"]))
    make(ann, [set_forward("back@old", ["out@shop"]), set_forward("secret@old", ["back@old"])])
    _ = worlds.secretly_either(
      owner: ann,
      outsiders: [bo],
      () => send(ann, set_forward("in@old", ["out@shop"])),
      () => send(ann, set_forward("in@old", ["secret@old"])),
    )
    expect send(bo, set_forward("out@shop", ["in@old"])).text_at("code") == "forwarding_loop"
  })
}

test "whether a name needs an answer doesn't depend on another customer's forwards" {
  with_server(() => {
    (ann, bo) = (add_customer("ann", ["old", "new"]), add_customer("bo", ["shop"]))
    make(bo, [set_forward("desk@shop", ["x@far"])])
    make(ann, [set_forward("info@old", ["x@far"]), set_forward("info@new", ["desk@shop"])])
    expect clashes_in(preview(ann, merge("old", "new"))) == ["info"]
  })
}
