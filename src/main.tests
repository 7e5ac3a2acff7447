// These tests run the real server beside an empty database, on a simulated network and clock.
import json
import keys { FakeKeys }
import random
import sql
import tasks
import server/db { Schema }
import server/scenarios { Reply, TestClient }
import server/test_db
import ./changes { Change }
import ./database
import ./directory { Directory }
import ./model
import ./names { Address }
import ./plain_changes
import ./plans
import ./reports
import ./routes
import ./rows { entry_inserts, expect_stored, stored_entries }
import ./samples { add_mailbox, answer, batch, delete_mailbox, merge, remove_forward, set_forward }
import ./scenes/clients { add_account, add_customer, admin, grant, make, preview, send, with_token }
import ./scenes/office { add_office, expect_stored_by_shop, office_by_shop, with_office_by_shop }
import ./scenes/replies { clashes_in, effects_in, records_in, refusal_in }
import ./tangles

with main

test "two changes at once can't close a loop between them" {
  with_server(() => {
    ann = add_office()
    make(ann, [set_forward("help@old", ["ann@old"])])
    halves = [set_forward("sales@old", ["help@old"]), set_forward("help@old", ["sales@old"])]
    statuses = simulate(only: [], () => tasks.map_index(2, i => send(ann, halves[i]).status()))
    expect statuses.sorted() == [200, 409]
  })
}

test "deleting a mailbox shows who loses it, and its mail never reaches the catch-all" {
  with_server(() => {
    ann = add_office()
    make(ann, [set_forward("*@old", ["bo@old"])])
    asked = send(ann, delete_mailbox("ann@old"))
    expect asked.text_at("code") == "needs_approval"
    lost = `"gains":[],"loses":[{"address":"ann@old.test","mailbox":1}]}`
    expect asked.json_at("effects")
      == `[{"address":"ann@old.test",` + lost + `,{"address":"sales@old.test",` + lost + "]"

    make(ann, [delete_mailbox("ann@old"), set_forward("ann@old", ["pat@far"])])
    removal = preview(ann, remove_forward("ann@old"))
    expect removal.int_at("effects.0.gains.size") == 0
    expect removal.text_at("records.0.after.kind") == "deleted_mailbox"
  })
}

test "a merger asks about clashes, shows whose mail moves, and rewrites the records" {
  with_server(() => {
    ann = add_office()
    make(ann, [add_mailbox("ann@new"), delete_mailbox("bo@old"), set_forward("*@new", ["ann@new"])])
    asked = preview(ann, merge("old", "new"))
    expect asked.status() == 409
      and asked.json_at("clashes")
        == `[{"name":"ann",`
          + `"source":{"kind":"mailbox","mailbox":1},"target":{"kind":"mailbox","mailbox":3}}]`

    change = merge("old", "new", [answer("ann", :source, target: "ann2")])
    shown = preview(ann, change)
    moved = List.filled_by(shown.int_at("effects.size"), i => shown.text_at("effects.{i}.address"))
    expect moved
      == ["*@old", "ann@new", "ann2@old", "bo@new", "sales@new"].map(short => "{short}.test")
    expect send(ann, change, shown.text_at("approval")).status() == 200

    expect stored_entries() == [
      "*@new.test forward ann2@new.test",
      "ann@new.test mailbox 1 reserved",
      "ann2@new.test mailbox 3 reserved",
      "bo@new.test deleted_mailbox reserved",
      "sales@new.test forward ann@new.test",
    ]
    expect send(ann, add_mailbox("ANN2@old")).text_at("code") == "taken"
  })
}

// Returns each reply's code, or its report if the change is made, and the directory that's left.
fn one_at_a_time(proposals: [routes.Proposal], order: [Int]) -> (List<Text>, Directory) {
  var known = office_by_shop(), replies = List.filled(proposals.size, Text())
  for i in order {
    if model.refusals_for(known, proposals[i].change).first() is some(code) {
      replies[i] = code
      continue
    }

    plan = plans.Plan.of(known, proposals[i].change)
    if plan.approval != proposals[i].approval {
      replies[i] = if proposals[i].approval is none { "needs_approval" } else { "stale_approval" }
      continue
    }

    replies[i] = json.encode(plan.report)
    known = plain_changes.changed(known, proposals[i].change)
  }

  (replies, known)
}

// Both changes have the approval that was shown before either was made.
fn race(approved: Change, rival: Change) {
  proposals = [approved, rival].map(change => {
    routes.Proposal { change, approval: plans.Plan.of(office_by_shop(), change).approval }
  })

  (if_first, if_second) = (one_at_a_time(proposals, [0, 1]), one_at_a_time(proposals, [1, 0]))
  expect if_first.0[0].starts_with(`{"effects"`) and not if_second.0[0].starts_with(`{"effects"`)

  with_office_by_shop(() => {
    ann = with_token("ann", "ann")
    replies = simulate(only: [], () => tasks.map_index(2, i => {
      reply = ann.post("/changes", json.encode(proposals[i]))
      if reply.status() == 200 { reply.body } else { reply.text_at("code") }
    }))

    (expected, left) = if replies[0] == if_first.0[0] { if_first } else { if_second }
    expect replies == expected
    expect_stored_by_shop(left)
  })
}

test "an approved merger that races with another change does what was shown, or nothing" {
  set_time_limit(5m)
  race(
    merge("old", "new"),
    each(
      add_mailbox("cy@old"),
      add_mailbox("ann@new"),
      set_forward("*@new", ["bo@old"]),
      set_forward("sales@new", ["ann@old"]),
      set_forward("sales@old", ["bo@old"]),
      delete_mailbox("bo@old"),
      merge("new", "old"),
    ),
  )
}

test "an approved deletion that races with another change does what was shown, or nothing" {
  set_time_limit(5m)
  race(
    delete_mailbox("ann@old"),
    each(
      set_forward("all@new", ["ann@old"]),
      set_forward("all@new", ["sales@old"]),
      set_forward("sales@old", ["ann@old", "bo@old"]),
      delete_mailbox("ann@old", forward_to: ["bo@old"]),
      merge("old", "new"),
    ),
  )
}

test "a merger and another customer's forward can't close a loop between them" {
  with_office_by_shop(() => {
    halves = [merge("old", "new"), set_forward("in@shop", ["out@new"])]
    owners = [with_token("ann", "ann"), with_token("bo", "bo")]
    codes = [plans.Plan.of(office_by_shop(), halves[0]).approval, none]
    replies =
      simulate(only: [], () => tasks.map_index(2, i => send(owners[i], halves[i], codes[i])))
    refused = replies.filter(reply => reply.status() != 200)
    expect refused.map(reply => reply.text_at("code")) == ["forwarding_loop"]
  })
}

test "a merger is saved whole or not at all, whatever fails" {
  set_time_limit(5m)
  with_server(() => {
    (ann, change) = (add_office(), merge("old", "new"))
    (before, code) = (stored_entries(), preview(ann, change).text_at("approval"))
    first = simulate(() => send(ann, change, code))

    is_saved = stored_entries() != before
    if first.end is :status(200) { expect is_saved }
    expect send(ann, change, code).status() == if is_saved { 409 } else { 200 }
    expect stored_entries() == before.map(line => line.replace("@old", "@new"))
  })
}

test "a loop through other customers is refused, and their addresses aren't shown" {
  with_server(() => {
    (ann, bo, cy) = (add_office(), add_customer("bo", ["shop"]), add_customer("cy", ["depot"]))
    make(bo, [set_forward("*@shop", ["secret@depot"])])
    make(cy, [set_forward("secret@depot", ["sales@new"])])
    looped = send(ann, set_forward("sales@new", ["anyone@shop"]))
    expect looped.text_at("code") == "forwarding_loop"
    expect looped.json_at("addresses") == `["sales@new.test"]`

    // These close one with no new forward to the outside.
    make(ann, [set_forward("sales@old", ["anyone@shop"])])
    expect preview(ann, merge("old", "new")).text_at("code") == "forwarding_loop"
    make(ann, [set_forward("sales@new", ["ann@old"]), set_forward("*@new", ["sales@old"])])
    expect send(ann, remove_forward("sales@new")).text_at("code") == "forwarding_loop"
  })
}

test "a removal or a merger can close a loop with a forward that it leaves as it is" {
  (forwards, change) = each(
    (
      batch([set_forward("n@old", ["x@far"]), set_forward("*@old", ["q@other"])]),
      remove_forward("n@old"),
    ),
    (set_forward("n@new", ["q@other"]), merge("old", "new")),
  )

  with_server(() => {
    (ann, bo) = (add_customer("ann", ["old", "new"]), add_customer("bo", ["other"]))
    make(bo, [set_forward("q@other", ["n@old"])])
    make(ann, [forwards])
    expect refusal_in(send(ann, change)) == (409, "forwarding_loop", none)
  })
}

test "a loop is refused though its mail comes back to the owner and leaves again" {
  with_server(() => {
    (ann, bo) = (add_customer("ann", ["old", "new"]), add_customer("bo", ["shop", "store"]))
    make(ann, [set_forward("b@old", ["2@shop"]), set_forward("*@new", ["3@store"])])
    make(bo, [
      set_forward("1@shop", ["b@old"]),
      set_forward("2@shop", ["c@new"]),
      set_forward("*@store", ["a@old"]),
    ])

    closing = set_forward("a@old", ["1@shop"])
    expect send(ann, closing).int_at("addresses.size") == 3
    expect preview(ann, batch([closing, set_forward("c@new", ["x@far"])])).status() == 200
  })
}

test "two customers at once can't close a loop between them" {
  with_server(() => {
    owners = [add_customer("ann", ["old"]), add_customer("bo", ["shop"])]
    halves = [set_forward("a@old", ["b@shop"]), set_forward("b@shop", ["a@old"])]
    statuses =
      simulate(only: [], () => tasks.map_index(2, i => send(owners[i], halves[i]).status()))
    expect statuses.sorted() == [200, 409]
  })
}

const customers_domains: [[Str]] = [["old", "new", "late"], ["shop", "store"], ["depot", "yard"]]

// The model's directories are never stored, so this checks the SQL that loads, saves and follows
// them. Each change may read only the other customers' rows that the mail it reroutes would pass.
test "three customers' random changes leave what the plain model expects" (seed: u64) {
  set_time_limit(5m)
  var rng = random.new(seed)
  with_server(() => {
    owners = customers_domains.map(own => add_customer(own[0], own))
    every_domain = customers_domains.flat_map(own => copy own)
    var held = customers_domains.map(own => samples.directory_of(own))
    for round in 0..150 {
      who = rng.below(owners.size)
      own = customers_domains[who]
      others = every_domain.filter(short => not own.has(short))
      change = if round % 5 == 4 {
        model.any_batch(edit rng, held[who], own, others)
      } else {
        model.any_change(edit rng, held[who], own, others)
      }

      var refusals = model.refusals_for(held[who], change), next = copy held
      var readable = held[who].entries.keys(), is_swayed = false
      for (choice, open) in model.open_choices(held[who], change) {
        var supposed = copy held
        supposed[who] = choice
        world = model.joined(supposed)
        passed = open
          .flat_map(address => model.entries_passed(world, address))
          .filter(key => not choice.entries.has(key))
        readable += passed
        if not passed.is_empty() and model.has_loop(world) { is_swayed = true }
      }

      // This model chooses entries as if there were no other customer. A later test has the rest.
      if is_swayed { continue }

      if plain_changes.faults(held[who], change).is_empty() {
        next[who] = plain_changes.changed(held[who], change)
        outcome = model.joined(next)
        if model.has_loop(outcome) { refusals.push("forwarding_loop") }
        readable += model.rerouted(held[who], change)
          .flat_map(address => model.entries_passed(outcome, address))
      }

      if not refusals.is_empty() {
        expect refusals.has(reading_only(readable, () => send(owners[who], change)).text_at("code"))
        continue
      }

      plan = plans.Plan.of(held[who], change)
      expect reading_only(readable, () => send(owners[who], change, plan.approval)).body
        == json.encode(plan.report)
      held = next
      expect_stored(model.joined(held))
    }

    everyone = model.joined(held)
    for address in model.addresses_in(every_domain) {
      ends = model.ends_of(everyone, address).map(end => "{end.address}")
      expect admin().get("/support/traces/{address}").json_at("recipients") == json.encode(ends)
    }
  })
}

// Meanwhile every other forward has a target that isn't an address, so reading its row fails.
fn reading_only(keys: [Address], request: fn() -> Reply) -> Reply {
  with db.Pool = db.new_pool(), db.Db = test_db.of_scene() {
    _ = db.execute("""
      update entry set targets = array_append(targets, '?')
      where kind = 'forward' and name || '@' || domain <> all({keys}::text[])
      """)
    reply = request()
    _ = db.execute("update entry set targets = array_remove(targets, '?') where '?' = any(targets)")
    reply
  }
}

test "the first change that doesn't fit refuses a batch, which saves nothing and uses no number" {
  with_server(() => {
    ann = add_customer("ann", ["old", "new"])
    (mailbox, alias) = (add_mailbox("a@old"), set_forward("b@old", ["a@old"]))
    expect refusal_in(send(ann, batch([mailbox, alias, add_mailbox("A@old")]))) == (409, "taken", 2)
    expect refusal_in(send(ann, batch([alias, mailbox]))) == (422, "unknown_target", 0)
    expect refusal_in(send(ann, alias)) == (422, "unknown_target", none)

    asked = send(ann, batch([mailbox, add_mailbox("a@new"), merge("old", "new")]))
    expect refusal_in(asked) == (409, "clashes", 2)
    expect asked.int_at("clashes.size") == 1 and asked.text_at("clashes.0.name") == "a"

    expect stored_entries() == []
    expect send(ann, mailbox).int_at("records.0.after.mailbox") == 1
  })
}

test "only a batch's outcome is judged for loops" {
  with_server(() => {
    ann = add_customer("ann", ["old", "new"])
    make(ann, [set_forward("b@old", ["x@far"]), set_forward("a@old", ["b@old"])])
    back = set_forward("b@old", ["a@old"])
    expect refusal_in(send(ann, batch([back]))) == (409, "forwarding_loop", none)

    done = send(ann, batch([back, set_forward("a@old", ["x@far"])]))
    expect done.status() == 200
    expect done.int_at("effects.size") == 0 and done.int_at("records.size") == 2
    expect done.json_at("deleted_mailboxes") == "[]"
  })
}

test "only a batch's outcome is judged for loops through other customers" {
  with_server(() => {
    (ann, bo) = (add_customer("ann", ["old"]), add_customer("bo", ["shop"]))
    make(bo, [set_forward("in@shop", ["out@old"])])
    out = set_forward("out@old", ["in@shop"])
    expect refusal_in(send(ann, batch([out]))) == (409, "forwarding_loop", none)
    expect send(ann, batch([out, set_forward("out@old", ["x@far"])])).status() == 200
  })
}

test "only a batch's outcome is judged for a fall into the catch-all" {
  with_server(() => {
    ann = add_customer("ann", ["old", "new"])
    make(
      ann,
      ["boss@old", "sam@old", "eve@old"].map(add_mailbox) + [
        set_forward("*@old", ["boss@old"]),
        set_forward("sales@old", ["sam@old"]),
        delete_mailbox("eve@old", forward_to: ["sales@old"]),
      ],
    )

    removal = remove_forward("sales@old")
    expect refusal_in(send(ann, batch([removal]))) == (409, "falls_into_catch_all", none)

    asked = send(ann, batch([removal, set_forward("eve@old", ["sam@old"])]))
    expect refusal_in(asked) == (409, "needs_approval", none)
    expect asked.json_at("effects")
      == `[{"address":"sales@old.test","gains":[{"address":"boss@old.test","mailbox":1}],`
        + `"loses":[{"address":"sam@old.test","mailbox":2}]}]`
  })
}

fn batch_json(parts: [Text]) -> Text { `{"type":"batch","changes":[` + parts.join(",") + "]}" }

test "a batch has 1 to 1,000 changes, at most 10 of them mergers, and no batch" {
  with_server(() => {
    ann = add_customer("ann", ["old", "new"])
    path = each("/previews", "/changes")
    mailboxes = List.filled_by(1001, n => json.encode(add_mailbox("m{n}@old")))
    mergers = List.filled(11, json.encode(merge("old", "new")))
    for parts in [[], mailboxes, mergers, [batch_json(mailboxes[..1])]] {
      expect ann.post(path, `{"change":` + batch_json(parts) + "}").status() == 400
    }

    expect refusal_in(ann.post(path, `{"change":` + batch_json(mergers[..10]) + "}"))
      == (409, "already_merged", 1)
    expect ann.post(path, `{"change":` + batch_json(mailboxes[..1000]) + "}").status() == 200
  })
}

test "the addresses of a domain that a batch adds had bounced until now" {
  with_server(() => {
    ann = add_account("ann", "customer")
    expect grant(admin(), "shop.test", ann.id).status() == 204
    done = send(ann.client, batch([
      samples.add_domain("shop"),
      add_mailbox("boss@shop"),
      set_forward("*@shop", ["boss@shop"]),
      add_mailbox("kim@shop"),
    ]))

    expect done.status() == 200
    expect effects_in(done)
      == ["*@shop +boss@shop#1", "boss@shop +boss@shop#1", "kim@shop +kim@shop#2"]
  })
}

test "a merger and the deletion that finishes it have one preview and one approval" {
  with_server(() => {
    ann = add_customer("ann", ["old", "new"])
    make(ann, [
      add_mailbox("pat@old"),
      add_mailbox("pat@new"),
      set_forward("team@old", ["pat@old"]),
    ])
    job = batch([
      merge("old", "new", [answer("pat", :target, source: "pat-old")]),
      delete_mailbox("pat-old@new", forward_to: ["pat@new"]),
    ])

    shown = preview(ann, job)
    expect effects_in(shown) == [
      "pat@old +pat@new#2 -pat@old#1",
      "pat-old@new +pat@new#2",
      "pat-old@old +pat@new#2",
      "team@new +pat@new#2",
      "team@old +pat@new#2 -pat@old#1",
    ]

    records = json.decode<List<reports.Rewrite>>(shown.json_at("records"))
    expect records.map(record => record.address)
      == ["pat@old", "pat-old@new", "team@new", "team@old"].map(samples.at)
    expect shown.json_at("deleted_mailboxes") == `[{"address":"pat@old.test","mailbox":1}]`

    expect refusal_in(send(ann, job)) == (409, "needs_approval", none)
    done = send(ann, job, shown.text_at("approval"))
    expect done.status() == 200
    expect done.json_at("deleted_mailboxes") == shown.json_at("deleted_mailboxes")
    expect ann.get("/traces/team@old.test").json_at("recipients") == `["pat@new.test"]`
  })
}

test "a batch that replaces a mailbox lists it as deleted, and its approval can go stale" {
  with_server(() => {
    ann = add_customer("ann", ["old", "new"])
    make(ann, [add_mailbox("eve@old")])
    job = batch([delete_mailbox("eve@old"), add_mailbox("eve@old")])
    shown = preview(ann, job)
    expect effects_in(shown) == ["eve@old +eve@old#2 -eve@old#1"]
    expect shown.json_at("deleted_mailboxes") == `[{"address":"eve@old.test","mailbox":1}]`

    make(ann, [set_forward("info@old", ["eve@old"])])
    stale = send(ann, job, shown.text_at("approval"))
    expect refusal_in(stale) == (409, "stale_approval", none)
    expect effects_in(stale) == ["eve@old +eve@old#2 -eve@old#1", "info@old +eve@old#2 -eve@old#1"]
    expect stored_entries().has("eve@old.test mailbox 1 reserved")
    expect not preview(ann, delete_mailbox("eve@old")).contains("deleted_mailboxes")
  })
}

test "a mailbox that a batch adds and deletes leaves its address behind, and isn't listed" {
  with_server(() => {
    ann = add_customer("ann", ["old"])
    done = send(ann, batch([add_mailbox("eve@old"), delete_mailbox("eve@old")]))
    expect done.status() == 200 and done.json_at("deleted_mailboxes") == "[]"
    expect done.int_at("effects.size") == 0 and done.int_at("records.size") == 1
    expect stored_entries() == ["eve@old.test deleted_mailbox reserved"]
    expect send(ann, add_mailbox("bo@old")).int_at("records.0.after.mailbox") == 2
  })
}

test "two forwards that lead only to each other are still a loop once they're merged into one" {
  with_server(() => {
    ann = add_customer("ann", ["old", "new"])
    make(ann, [set_forward("a@new", ["x@far"]), set_forward("a@old", ["a@new"])])
    looped = [set_forward("a@new", ["a@old"]), merge("old", "new", [answer("a", :both)])]
    expect refusal_in(send(ann, batch(looped))) == (409, "forwarding_loop", none)

    make(ann, [batch(looped + [set_forward("a@new", ["y@far"])])])
    expect stored_entries() == ["a@new.test forward y@far.test"]
  })
}

test "a batch that adds a domain and merges twice is saved with its deleted mailboxes' addresses" {
  with_office_by_shop(() => {
    expect grant(admin(), "late.test", 2).status() == 204
    make(with_token("ann", "ann"), [
      batch([
        delete_mailbox("bo@old"),
        merge("old", "new"),
        samples.add_domain("late"),
        add_mailbox("ann@late"),
        merge("new", "late", [answer("ann", :target, source: "ann1")]),
      ]),
    ])

    expect_stored(samples.directory_of([
      "late",
      "new = late",
      "old = late",
      "shop",
      "ann1@late #1",
      "ann@late #3",
      "bo@late gone",
      "out@late > in@shop",
      "sales@late > ann1@late",
    ]))
  })
}

// Saving this writes to each of the three tables, and adds, changes and removes entries.
fn move_out() -> Change {
  batch([
    add_mailbox("cy@new"),
    merge("old", "new"),
    delete_mailbox("ann@new", forward_to: ["cy@new"]),
  ])
}

test "an approved batch that races with another change does what was shown, or nothing" {
  set_time_limit(5m)
  race(
    move_out(),
    each(
      add_mailbox("cy@old"),
      add_mailbox("di@old"),
      set_forward("all@new", ["ann@old"]),
      merge("new", "old"),
      batch([delete_mailbox("ann@old"), add_mailbox("ann@old")]),
      move_out(),
    ),
  )
}

test "a batch is saved whole or not at all, whatever fails" {
  set_time_limit(5m)
  with_office_by_shop(() => {
    ann = with_token("ann", "ann")
    (before, code) = (stored_entries(), preview(ann, move_out()).text_at("approval"))
    first = simulate(() => send(ann, move_out(), code))

    is_saved = stored_entries() != before
    if first.end is :status(200) { expect is_saved }
    if not is_saved {
      expect_stored_by_shop(office_by_shop())
      expect send(ann, move_out(), code).status() == 200
    }

    expect_stored_by_shop(plain_changes.changed(office_by_shop(), move_out()))
    expect send(ann, add_mailbox("di@new")).int_at("records.0.after.mailbox") == 4
  })
}

test "a reply that's made during a batch shows all of it or none" {
  set_time_limit(5m)
  path = each("/addresses", "/traces/sales@old.test", "/support/traces/sales@old.test")
  with_office_by_shop(() => {
    ann = with_token("ann", "ann")
    reader = if path.starts_with("/support") { admin() } else { ann }
    (before, code) = (reader.get(path).body, preview(ann, move_out()).text_at("approval"))
    replies = simulate(only: [], () => tasks.map_index(2, i => {
      if i == 0 { [send(ann, move_out(), code)] } else { List.filled_by(3, _ => reader.get(path)) }
    }))

    after = reader.get(path).body
    expect replies[0][0].status() == 200 and after != before
    expect replies[1].all(reply => reply.body == before or reply.body == after)
  })
}

test "a merger doesn't ask about a name that both domains forward to one mailbox" {
  with_server(() => {
    ann = add_customer("ann", ["old", "new"])
    make(ann, [
      add_mailbox("boss@old"),
      set_forward("postmaster@old", ["boss@old"]),
      set_forward("postmaster@new", ["boss@old"]),
    ])
    shown = preview(ann, merge("old", "new"))
    expect shown.status() == 200 and effects_in(shown) == ["boss@new +boss@new#1"]
    expect records_in(shown) == ["boss@new", "boss@old", "postmaster@new", "postmaster@old"]

    expect send(ann, merge("old", "new"), shown.text_at("approval")).status() == 200
    expect stored_entries().has("postmaster@new.test forward boss@new.test")
    expect ann.get("/traces/postmaster@old.test").json_at("recipients") == `["boss@new.test"]`
  })
}

fn add_team() -> TestClient {
  ann = add_customer("ann", ["old", "new"])
  make(ann, [
    add_mailbox("ann@new"),
    add_mailbox("bob@new"),
    set_forward("team@new", ["ann@new", "bob@new"]),
    set_forward("all@new", ["team@new"]),
    set_forward("all@old", ["bob@new", "ann@new"]),
  ])
  ann
}

test "a name that reaches the same people by two routes keeps the target's" {
  with_server(() => {
    ann = add_team()
    asked = send(ann, merge("old", "new"))
    expect refusal_in(asked) == (409, "needs_approval", none)

    done = send(ann, merge("old", "new"), asked.text_at("approval"))
    expect done.status() == 200 and records_in(done) == ["all@old"]
    expect effects_in(done)
      == ["ann@old +ann@new#1", "bob@old +bob@new#2", "team@old +ann@new#1 +bob@new#2"]
    expect stored_entries().filter(line => line.starts_with("all@"))
      == ["all@new.test forward team@new.test"]
  })
}

test "an answer that isn't needed is still followed" {
  with_server(() => {
    (ann, change) = (add_team(), merge("old", "new", [answer("all", :source)]))
    expect send(ann, change, preview(ann, change).text_at("approval")).status() == 200
    expect stored_entries().has("all@new.test forward bob@new.test ann@new.test")
  })
}

test "a merger asks only about the names whose recipients differ" {
  with_server(() => {
    ann = add_customer("ann", ["old", "new"])
    make(ann, ["abuse@old", "abuse@new", "info@old"].map(from => set_forward(from, ["x@far"])))
    make(ann, [
      set_forward("info@new", ["x@far", "y@far"]),
      add_mailbox("pat@old"),
      add_mailbox("pat@new"),
    ])
    asked = send(ann, merge("old", "new"))
    expect refusal_in(asked) == (409, "clashes", none) and clashes_in(asked) == ["info", "pat"]

    answers = [answer("info", :both), answer("pat", :target, source: "pat-old")]
    expect preview(ann, merge("old", "new", answers)).status() == 200
  })
}

test "two catch-alls need no answer until they differ" {
  with_server(() => {
    ann = add_customer("ann", ["old", "new"])
    make(ann, [set_forward("*@old", ["x@far"]), set_forward("*@new", ["x@far"])])
    shown = send(ann, merge("old", "new"))
    expect refusal_in(shown) == (409, "needs_approval", none)
    expect effects_in(shown) == [] and records_in(shown) == ["*@old"]

    make(ann, [set_forward("*@new", ["y@far"])])
    asked = send(ann, merge("old", "new"), shown.text_at("approval"))
    expect refusal_in(asked) == (409, "clashes", none) and clashes_in(asked) == ["*"]
  })
}

test "a batch's earlier change can leave a clash with no need of an answer" {
  with_server(() => {
    ann = add_customer("ann", ["old", "new"])
    make(ann, [set_forward("info@old", ["x@far"]), set_forward("info@new", ["y@far"])])
    shown = preview(ann, batch([set_forward("info@new", ["x@far"]), merge("old", "new")]))
    expect shown.status() == 200 and effects_in(shown) == ["info@new +x@far -y@far"]
  })
}

test "a batch's earlier change can make a clash need an answer" {
  with_server(() => {
    ann = add_customer("ann", ["old", "new"])
    make(ann, [set_forward("info@old", ["x@far"]), set_forward("info@new", ["x@far"])])
    asked = send(ann, batch([set_forward("info@new", ["y@far"]), merge("old", "new")]))
    expect refusal_in(asked) == (409, "clashes", 1) and clashes_in(asked) == ["info"]
  })
}

// Both of help's entries lead to boss, and so does one of sales's. Eve's mail goes to both names.
fn add_succeeded_by_sales() -> TestClient {
  ann = add_customer("ann", ["old", "new"])
  make(ann, [
    set_forward("boss@old", ["y@far"]),
    set_forward("boss@new", ["x@far"]),
    set_forward("sales@old", ["x@far"]),
  ])
  make(ann, ["sales@new", "help@old", "help@new"].map(from => set_forward(from, ["boss@new"])))
  make(ann, [add_mailbox("eve@new"), delete_mailbox("eve@new", ["sales@new", "help@new"])])
  ann
}

test "a name keeps its recipients though it succeeds a deleted mailbox" {
  with_server(() => {
    (ann, change) = (add_succeeded_by_sales(), merge("old", "new", [answer("boss", :source)]))
    expect effects_in(preview(ann, change)) == [
      "boss@new +y@far -x@far",
      "eve@new +y@far",
      "eve@old +x@far +y@far",
      "help@new +y@far -x@far",
      "help@old +y@far -x@far",
    ]

    make(ann, [change])
    expect stored_entries().has("sales@new.test forward x@far.test")
    expect stored_entries().has("help@new.test forward boss@new.test")
  })
}

test "a name gives up its recipients to keep a deleted mailbox's mail out of the catch-all" {
  with_server(() => {
    (ann, change) = (add_succeeded_by_sales(), merge("old", "new", [answer("boss", :source)]))
    make(ann, [
      set_forward("ghost@old", ["x@far"]),
      set_forward("sales@old", ["ghost@old"]),
      set_forward("*@old", ["x@far"]),
      remove_forward("ghost@old"),
    ])
    expect effects_in(preview(ann, change)).filter(line => line.starts_with("sales"))
      == ["sales@new +y@far -x@far", "sales@old +y@far -x@far"]

    make(ann, [change])
    expect stored_entries().has("sales@new.test forward boss@new.test")
  })
}

// Neither of n's entries will keep its recipients, and the target's will lead to q@other.
fn add_loop_through_other() -> (TestClient, Change) {
  (ann, bo) = (add_customer("ann", ["old", "new"]), add_customer("bo", ["other"]))
  make(ann, [
    set_forward("a@old", ["x@far"]),
    set_forward("a@new", ["p@far"]),
    set_forward("b@old", ["q@other"]),
    set_forward("b@new", ["x@far"]),
    set_forward("n@old", ["a@old"]),
    set_forward("n@new", ["b@new"]),
  ])
  make(bo, [set_forward("q@other", ["n@old"])])
  (ann, merge("old", "new", [answer("a", :target), answer("b", :source)]))
}

test "the source's entry is kept if the target's would loop through another customer" {
  with_server(() => {
    (ann, change) = add_loop_through_other()
    shown = preview(ann, change)
    expect shown.status() == 200
    expect effects_in(shown) == [
      "a@old +p@far -x@far",
      "b@new +q@other -x@far",
      "n@new +p@far -x@far",
      "n@old +p@far -x@far",
    ]

    batched = preview(ann, batch([change]))
    expect ["effects", "records"].all(part => batched.json_at(part) == shown.json_at(part))

    make(ann, [change])
    expect stored_entries().has("n@new.test forward a@new.test")
  })
}

test "in a batch that choice sees the earlier changes, and not the later ones" {
  (target, kept) = each(("y@far", "b"), ("q@other", "a"))
  with_server(() => {
    (ann, change) = add_loop_through_other()
    make(ann, [set_forward("b@old", ["z@far"])])
    make(ann, [batch([set_forward("b@old", [target]), change, set_forward("b@new", ["z@far"])])])
    expect stored_entries().has("n@new.test forward {kept}@new.test")
  })
}

// Ann and Bo have to be the scene's first two customers.
fn replace_forwards(of_ann: Directory, of_bo: Directory) {
  with db.Pool = db.new_pool(), db.Db = test_db.of_scene() {
    _ = db.execute("delete from entry where not is_reserved")
    for insert in entry_inserts(2, of_ann) + entry_inserts(3, of_bo) { _ = db.execute(insert) }
  }
}

fn with_forwards_shown(known: Directory, preview_reply: Reply) -> Directory {
  var after = copy known
  for record in json.decode<List<reports.Rewrite>>(preview_reply.json_at("records")) {
    match record.after?.to {
      some(to) => after.entries[record.address] = directory.Entry {
        route: :forward(to),
        is_reserved: false,
      }
      none => _ = after.entries.swap_remove(record.address)
    }
  }

  after
}

test "a merger is only refused for a loop if every choice of entries would be refused" (seed: u64) {
  set_time_limit(5m)
  var rng = random.new(seed)
  with_server(() => {
    (ann, _) = (add_customer("ann", ["old", "new"]), add_customer("bo", ["shop"]))
    for _ in 0..25 {
      crossing = tangles.any_crossing(edit rng)
      replace_forwards(crossing.own, crossing.other)
      (all, change) = (crossing.choices(), Change.merge(crossing.merger))
      shown = preview(ann, change)
      if shown.status() != 200 {
        expect not shown.contains("shop.test")

        // A way round a loop isn't sure to be one that also avoids the catch-all.
        is_hard = shown.text_at("code") == "falls_into_catch_all"
          and tangles.choice_made(all, crossing.merger.applied_to(crossing.own)).loops
        expect is_hard or all.all(choice => choice.is_refused())
        continue
      }

      made = tangles.choice_made(all, with_forwards_shown(crossing.own, shown))
      expect not made.is_refused()
      tangles.expect_no_better_entry(all, made)
      expect preview(ann, batch([change])).json_at("records") == shown.json_at("records")
    }
  })
}

// README.md gives this limit.
test "a name keeps the target's entry if both lead through another whose recipients change" {
  with_server(() => {
    ann = add_customer("ann", ["old", "new"])
    make(ann, [
      set_forward("boss@old", ["x@far", "y@far"]),
      set_forward("boss@new", ["x@far"]),
      set_forward("desk@old", ["boss@old"]),
      set_forward("desk@new", ["boss@old"]),
      set_forward("sales@old", ["desk@old", "y@far"]),
      set_forward("sales@new", ["desk@new"]),
    ])

    losses =
      ["boss@old", "desk@new", "desk@old", "sales@new", "sales@old"].map(loser => "{loser} -y@far")
    expect effects_in(preview(ann, merge("old", "new", [answer("boss", :target)]))) == losses

    answers = [answer("boss", :target), answer("sales", :source)]
    expect effects_in(preview(ann, merge("old", "new", answers))) == losses[..3]
  })
}
