// These tests run the real server beside an empty database, on a simulated network and clock.
import json
import random
import server/db
import server/scenarios { Reply, TestClient }
import server/test_db
import ./changes { Change }
import ./directory { Directory }
import ./reports
import ./rows { entry_inserts, expect_stored, stored_entries }
import ./samples { add_mailbox, answer, batch, delete_mailbox, merge, remove_forward, set_forward }
import ./scenes/clients { add_account, add_customer, admin, grant, make, preview, send, with_token }
import ./scenes/office { add_office, with_office_by_shop }
import ./scenes/replies { clashes_in, effects_in, records_in, refusal_in }
import ./tangles

with main

test "deleting a mailbox shows who loses it, and its mail never reaches the catch-all" {
  with_server(() => {
    ann = add_office()
    make(ann, [set_forward("*@old", ["bo@old"])])
    asked = send(ann, delete_mailbox("ann@old"))
    expect asked.text_at("code") == "needs_approval"
    lost = `"gains":[],"loses":[{"address":"ann@old.test","mailbox":1}]}`
    expect asked.json_at("effects")
      == `[{"address":"ann@old.test",` + lost + `,{"address":"sales@old.test",` + lost + "]"

    make(ann, [delete_mailbox("ann@old"), set_forward("ann@old", ["pat@far"])])
    removal = preview(ann, remove_forward("ann@old"))
    expect removal.int_at("effects.0.gains.size") == 0
    expect removal.text_at("records.0.after.kind") == "deleted_mailbox"
  })
}

test "a merger asks about clashes, shows whose mail moves, and rewrites the records" {
  with_server(() => {
    ann = add_office()
    make(ann, [add_mailbox("ann@new"), delete_mailbox("bo@old"), set_forward("*@new", ["ann@new"])])
    asked = preview(ann, merge("old", "new"))
    expect asked.status() == 409
      and asked.json_at("clashes")
        == `[{"name":"ann",`
          + `"source":{"kind":"mailbox","mailbox":1},"target":{"kind":"mailbox","mailbox":3}}]`

    change = merge("old", "new", [answer("ann", :source, target: "ann2")])
    shown = preview(ann, change)
    moved = List.filled_by(shown.int_at("effects.size"), i => shown.text_at("effects.{i}.address"))
    expect moved
      == ["*@old", "ann@new", "ann2@old", "bo@new", "sales@new"].map(short => "{short}.test")
    expect send(ann, change, shown.text_at("approval")).status() == 200

    expect stored_entries() == [
      "*@new.test forward ann2@new.test",
      "ann@new.test mailbox 1 reserved",
      "ann2@new.test mailbox 3 reserved",
      "bo@new.test deleted_mailbox reserved",
      "sales@new.test forward ann@new.test",
    ]
    expect send(ann, add_mailbox("ANN2@old")).text_at("code") == "taken"
  })
}

test "the first change that doesn't fit refuses a batch, which saves nothing and uses no number" {
  with_server(() => {
    ann = add_customer("ann", ["old", "new"])
    (mailbox, alias) = (add_mailbox("a@old"), set_forward("b@old", ["a@old"]))
    expect refusal_in(send(ann, batch([mailbox, alias, add_mailbox("A@old")]))) == (409, "taken", 2)
    expect refusal_in(send(ann, batch([alias, mailbox]))) == (422, "unknown_target", 0)
    expect refusal_in(send(ann, alias)) == (422, "unknown_target", none)

    asked = send(ann, batch([mailbox, add_mailbox("a@new"), merge("old", "new")]))
    expect refusal_in(asked) == (409, "clashes", 2)
    expect asked.int_at("clashes.size") == 1 and asked.text_at("clashes.0.name") == "a"

    expect stored_entries() == []
    expect send(ann, mailbox).int_at("records.0.after.mailbox") == 1
  })
}

test "only a batch's outcome is judged for a fall into the catch-all" {
  with_server(() => {
    ann = add_customer("ann", ["old", "new"])
    make(
      ann,
      ["boss@old", "sam@old", "eve@old"].map(add_mailbox) + [
        set_forward("*@old", ["boss@old"]),
        set_forward("sales@old", ["sam@old"]),
        delete_mailbox("eve@old", forward_to: ["sales@old"]),
      ],
    )

    removal = remove_forward("sales@old")
    expect refusal_in(send(ann, batch([removal]))) == (409, "falls_into_catch_all", none)

    asked = send(ann, batch([removal, set_forward("eve@old", ["sam@old"])]))
    expect refusal_in(asked) == (409, "needs_approval", none)
    expect asked.json_at("effects")
      == `[{"address":"sales@old.test","gains":[{"address":"boss@old.test","mailbox":1}],`
        + `"loses":[{"address":"sam@old.test","mailbox":2}]}]`
  })
}

fn batch_json(parts: [Text]) -> Text { `{"type":"batch","changes":[` + parts.join(",") + "]}" }

test "a batch has 1 to 1,000 changes, at most 10 of them mergers, and no batch" {
  with_server(() => {
    ann = add_customer("ann", ["old", "new"])
    path = each("/previews", "/changes")
    mailboxes = List.filled_by(1001, n => json.encode(add_mailbox("m{n}@old")))
    mergers = List.filled(11, json.encode(merge("old", "new")))
    for parts in [[], mailboxes, mergers, [batch_json(mailboxes[..1])]] {
      expect ann.post(path, `{"change":` + batch_json(parts) + "}").status() == 400
    }

    expect refusal_in(ann.post(path, `{"change":` + batch_json(mergers[..10]) + "}"))
      == (409, "already_merged", 1)
    expect ann.post(path, `{"change":` + batch_json(mailboxes[..1000]) + "}").status() == 200
  })
}

test "the addresses of a domain that a batch adds had bounced until now" {
  with_server(() => {
    ann = add_account("ann", "customer")
    expect grant(admin(), "shop.test", ann.id).status() == 204
    done = send(ann.client, batch([
      samples.add_domain("shop"),
      add_mailbox("boss@shop"),
      set_forward("*@shop", ["boss@shop"]),
      add_mailbox("kim@shop"),
    ]))

    expect done.status() == 200
    expect effects_in(done)
      == ["*@shop +boss@shop#1", "boss@shop +boss@shop#1", "kim@shop +kim@shop#2"]
  })
}

test "a merger and the deletion that finishes it have one preview and one approval" {
  with_server(() => {
    ann = add_customer("ann", ["old", "new"])
    make(ann, [
      add_mailbox("pat@old"),
      add_mailbox("pat@new"),
      set_forward("team@old", ["pat@old"]),
    ])
    job = batch([
      merge("old", "new", [answer("pat", :target, source: "pat-old")]),
      delete_mailbox("pat-old@new", forward_to: ["pat@new"]),
    ])

    shown = preview(ann, job)
    expect effects_in(shown) == [
      "pat@old +pat@new#2 -pat@old#1",
      "pat-old@new +pat@new#2",
      "pat-old@old +pat@new#2",
      "team@new +pat@new#2",
      "team@old +pat@new#2 -pat@old#1",
    ]

    records = json.decode<List<reports.Rewrite>>(shown.json_at("records"))
    expect records.map(record => record.address)
      == ["pat@old", "pat-old@new", "team@new", "team@old"].map(samples.at)
    expect shown.json_at("deleted_mailboxes") == `[{"address":"pat@old.test","mailbox":1}]`

    expect refusal_in(send(ann, job)) == (409, "needs_approval", none)
    done = send(ann, job, shown.text_at("approval"))
    expect done.status() == 200
    expect done.json_at("deleted_mailboxes") == shown.json_at("deleted_mailboxes")
    expect ann.get("/traces/team@old.test").json_at("recipients") == `["pat@new.test"]`
  })
}

test "a batch that replaces a mailbox lists it as deleted, and its approval can go stale" {
  with_server(() => {
    ann = add_customer("ann", ["old", "new"])
    make(ann, [add_mailbox("eve@old")])
    job = batch([delete_mailbox("eve@old"), add_mailbox("eve@old")])
    shown = preview(ann, job)
    expect effects_in(shown) == ["eve@old +eve@old#2 -eve@old#1"]
    expect shown.json_at("deleted_mailboxes") == `[{"address":"eve@old.test","mailbox":1}]`

    make(ann, [set_forward("info@old", ["eve@old"])])
    stale = send(ann, job, shown.text_at("approval"))
    expect refusal_in(stale) == (409, "stale_approval", none)
    expect effects_in(stale) == ["eve@old +eve@old#2 -eve@old#1", "info@old +eve@old#2 -eve@old#1"]
    expect stored_entries().has("eve@old.test mailbox 1 reserved")
    expect not preview(ann, delete_mailbox("eve@old")).contains("deleted_mailboxes")
  })
}

test "a mailbox that a batch adds and deletes leaves its address behind, and isn't listed" {
  with_server(() => {
    ann = add_customer("ann", ["old"])
    done = send(ann, batch([add_mailbox("eve@old"), delete_mailbox("eve@old")]))
    expect done.status() == 200 and done.json_at("deleted_mailboxes") == "[]"
    expect done.int_at("effects.size") == 0 and done.int_at("records.size") == 1
    expect stored_entries() == ["eve@old.test deleted_mailbox reserved"]
    expect send(ann, add_mailbox("bo@old")).int_at("records.0.after.mailbox") == 2
  })
}

test "a batch that adds a domain and merges twice is saved with its deleted mailboxes' addresses" {
  with_office_by_shop(() => {
    expect grant(admin(), "late.test", 2).status() == 204
    make(with_token("ann", "ann"), [
      batch([
        delete_mailbox("bo@old"),
        merge("old", "new"),
        samples.add_domain("late"),
        add_mailbox("ann@late"),
        merge("new", "late", [answer("ann", :target, source: "ann1")]),
      ]),
    ])

    expect_stored(samples.directory_of([
      "late",
      "new = late",
      "old = late",
      "shop",
      "ann1@late #1",
      "ann@late #3",
      "bo@late gone",
      "out@late > in@shop",
      "sales@late > ann1@late",
    ]))
  })
}

test "a merger doesn't ask about a name that both domains forward to one mailbox" {
  with_server(() => {
    ann = add_customer("ann", ["old", "new"])
    make(ann, [
      add_mailbox("boss@old"),
      set_forward("postmaster@old", ["boss@old"]),
      set_forward("postmaster@new", ["boss@old"]),
    ])
    shown = preview(ann, merge("old", "new"))
    expect shown.status() == 200 and effects_in(shown) == ["boss@new +boss@new#1"]
    expect records_in(shown) == ["boss@new", "boss@old", "postmaster@new", "postmaster@old"]

    expect send(ann, merge("old", "new"), shown.text_at("approval")).status() == 200
    expect stored_entries().has("postmaster@new.test forward boss@new.test")
    expect ann.get("/traces/postmaster@old.test").json_at("recipients") == `["boss@new.test"]`
  })
}

fn add_team() -> TestClient {
  ann = add_customer("ann", ["old", "new"])
  make(ann, [
    add_mailbox("ann@new"),
    add_mailbox("bob@new"),
    set_forward("team@new", ["ann@new", "bob@new"]),
    set_forward("all@new", ["team@new"]),
    set_forward("all@old", ["bob@new", "ann@new"]),
  ])
  ann
}

test "a name that reaches the same people by two routes keeps the target's" {
  with_server(() => {
    ann = add_team()
    asked = send(ann, merge("old", "new"))
    expect refusal_in(asked) == (409, "needs_approval", none)

    done = send(ann, merge("old", "new"), asked.text_at("approval"))
    expect done.status() == 200 and records_in(done) == ["all@old"]
    expect effects_in(done)
      == ["ann@old +ann@new#1", "bob@old +bob@new#2", "team@old +ann@new#1 +bob@new#2"]
    expect stored_entries().filter(line => line.starts_with("all@"))
      == ["all@new.test forward team@new.test"]
  })
}

test "an answer that isn't needed is still followed" {
  with_server(() => {
    (ann, change) = (add_team(), merge("old", "new", [answer("all", :source)]))
    expect send(ann, change, preview(ann, change).text_at("approval")).status() == 200
    expect stored_entries().has("all@new.test forward bob@new.test ann@new.test")
  })
}

test "a merger asks only about the names whose recipients differ" {
  with_server(() => {
    ann = add_customer("ann", ["old", "new"])
    make(ann, ["abuse@old", "abuse@new", "info@old"].map(from => set_forward(from, ["x@far"])))
    make(ann, [
      set_forward("info@new", ["x@far", "y@far"]),
      add_mailbox("pat@old"),
      add_mailbox("pat@new"),
    ])
    asked = send(ann, merge("old", "new"))
    expect refusal_in(asked) == (409, "clashes", none) and clashes_in(asked) == ["info", "pat"]

    answers = [answer("info", :both), answer("pat", :target, source: "pat-old")]
    expect preview(ann, merge("old", "new", answers)).status() == 200
  })
}

test "two catch-alls need no answer until they differ" {
  with_server(() => {
    ann = add_customer("ann", ["old", "new"])
    make(ann, [set_forward("*@old", ["x@far"]), set_forward("*@new", ["x@far"])])
    shown = send(ann, merge("old", "new"))
    expect refusal_in(shown) == (409, "needs_approval", none)
    expect effects_in(shown) == [] and records_in(shown) == ["*@old"]

    make(ann, [set_forward("*@new", ["y@far"])])
    asked = send(ann, merge("old", "new"), shown.text_at("approval"))
    expect refusal_in(asked) == (409, "clashes", none) and clashes_in(asked) == ["*"]
  })
}

test "a batch's earlier change can leave a clash with no need of an answer" {
  with_server(() => {
    ann = add_customer("ann", ["old", "new"])
    make(ann, [set_forward("info@old", ["x@far"]), set_forward("info@new", ["y@far"])])
    shown = preview(ann, batch([set_forward("info@new", ["x@far"]), merge("old", "new")]))
    expect shown.status() == 200 and effects_in(shown) == ["info@new +x@far -y@far"]
  })
}

test "a batch's earlier change can make a clash need an answer" {
  with_server(() => {
    ann = add_customer("ann", ["old", "new"])
    make(ann, [set_forward("info@old", ["x@far"]), set_forward("info@new", ["x@far"])])
    asked = send(ann, batch([set_forward("info@new", ["y@far"]), merge("old", "new")]))
    expect refusal_in(asked) == (409, "clashes", 1) and clashes_in(asked) == ["info"]
  })
}

// Both of help's entries lead to boss, and so does one of sales's. Eve's mail goes to both names.
fn add_succeeded_by_sales() -> TestClient {
  ann = add_customer("ann", ["old", "new"])
  make(ann, [
    set_forward("boss@old", ["y@far"]),
    set_forward("boss@new", ["x@far"]),
    set_forward("sales@old", ["x@far"]),
  ])
  make(ann, ["sales@new", "help@old", "help@new"].map(from => set_forward(from, ["boss@new"])))
  make(ann, [add_mailbox("eve@new"), delete_mailbox("eve@new", ["sales@new", "help@new"])])
  ann
}

test "a name keeps its recipients though it succeeds a deleted mailbox" {
  with_server(() => {
    (ann, change) = (add_succeeded_by_sales(), merge("old", "new", [answer("boss", :source)]))
    expect effects_in(preview(ann, change)) == [
      "boss@new +y@far -x@far",
      "eve@new +y@far",
      "eve@old +x@far +y@far",
      "help@new +y@far -x@far",
      "help@old +y@far -x@far",
    ]

    make(ann, [change])
    expect stored_entries().has("sales@new.test forward x@far.test")
    expect stored_entries().has("help@new.test forward boss@new.test")
  })
}

test "a name gives up its recipients to keep a deleted mailbox's mail out of the catch-all" {
  with_server(() => {
    (ann, change) = (add_succeeded_by_sales(), merge("old", "new", [answer("boss", :source)]))
    make(ann, [
      set_forward("ghost@old", ["x@far"]),
      set_forward("sales@old", ["ghost@old"]),
      set_forward("*@old", ["x@far"]),
      remove_forward("ghost@old"),
    ])
    expect effects_in(preview(ann, change)).filter(line => line.starts_with("sales"))
      == ["sales@new +y@far -x@far", "sales@old +y@far -x@far"]

    make(ann, [change])
    expect stored_entries().has("sales@new.test forward boss@new.test")
  })
}

// Neither of n's entries will keep its recipients, and the target's will lead to q@other.
fn add_loop_through_other() -> (TestClient, Change) {
  (ann, bo) = (add_customer("ann", ["old", "new"]), add_customer("bo", ["other"]))
  make(ann, [
    set_forward("a@old", ["x@far"]),
    set_forward("a@new", ["p@far"]),
    set_forward("b@old", ["q@other"]),
    set_forward("b@new", ["x@far"]),
    set_forward("n@old", ["a@old"]),
    set_forward("n@new", ["b@new"]),
  ])
  make(bo, [set_forward("q@other", ["n@old"])])
  (ann, merge("old", "new", [answer("a", :target), answer("b", :source)]))
}

test "the source's entry is kept if the target's would loop through another customer" {
  with_server(() => {
    (ann, change) = add_loop_through_other()
    shown = preview(ann, change)
    expect shown.status() == 200
    expect effects_in(shown) == [
      "a@old +p@far -x@far",
      "b@new +q@other -x@far",
      "n@new +p@far -x@far",
      "n@old +p@far -x@far",
    ]

    batched = preview(ann, batch([change]))
    expect ["effects", "records"].all(part => batched.json_at(part) == shown.json_at(part))

    make(ann, [change])
    expect stored_entries().has("n@new.test forward a@new.test")
  })
}

test "in a batch that choice sees the earlier changes, and not the later ones" {
  (target, kept) = each(("y@far", "b"), ("q@other", "a"))
  with_server(() => {
    (ann, change) = add_loop_through_other()
    make(ann, [set_forward("b@old", ["z@far"])])
    make(ann, [batch([set_forward("b@old", [target]), change, set_forward("b@new", ["z@far"])])])
    expect stored_entries().has("n@new.test forward {kept}@new.test")
  })
}

// Ann and Bo have to be the scene's first two customers.
fn replace_forwards(of_ann: Directory, of_bo: Directory) {
  with db.Pool = db.new_pool(), db.Db = test_db.of_scene() {
    _ = db.execute("delete from entry where not is_reserved")
    for insert in entry_inserts(2, of_ann) + entry_inserts(3, of_bo) { _ = db.execute(insert) }
  }
}

fn with_forwards_shown(known: Directory, preview_reply: Reply) -> Directory {
  var after = copy known
  for record in json.decode<List<reports.Rewrite>>(preview_reply.json_at("records")) {
    match record.after?.to {
      some(to) => after.entries[record.address] = directory.Entry {
        route: :forward(to),
        is_reserved: false,
      }
      none => _ = after.entries.swap_remove(record.address)
    }
  }

  after
}

test "a merger is only refused for a loop if every choice of entries would be refused" (seed: u64) {
  set_time_limit(5m)
  var rng = random.new(seed)
  with_server(() => {
    (ann, _) = (add_customer("ann", ["old", "new"]), add_customer("bo", ["shop"]))
    for _ in 0..25 {
      crossing = tangles.any_crossing(edit rng)
      replace_forwards(crossing.own, crossing.other)
      (all, change) = (crossing.choices(), Change.merge(crossing.merger))
      shown = preview(ann, change)
      if shown.status() != 200 {
        expect not shown.contains("shop.test")

        // A way round a loop isn't sure to be one that also avoids the catch-all.
        is_hard = shown.text_at("code") == "falls_into_catch_all"
          and tangles.choice_made(all, crossing.merger.applied_to(crossing.own)).loops
        expect is_hard or all.all(choice => choice.is_refused())
        continue
      }

      made = tangles.choice_made(all, with_forwards_shown(crossing.own, shown))
      expect not made.is_refused()
      tangles.expect_no_better_entry(all, made)
      expect preview(ann, batch([change])).json_at("records") == shown.json_at("records")
    }
  })
}

// README.md gives this limit.
test "a name keeps the target's entry if both lead through another whose recipients change" {
  with_server(() => {
    ann = add_customer("ann", ["old", "new"])
    make(ann, [
      set_forward("boss@old", ["x@far", "y@far"]),
      set_forward("boss@new", ["x@far"]),
      set_forward("desk@old", ["boss@old"]),
      set_forward("desk@new", ["boss@old"]),
      set_forward("sales@old", ["desk@old", "y@far"]),
      set_forward("sales@new", ["desk@new"]),
    ])

    losses =
      ["boss@old", "desk@new", "desk@old", "sales@new", "sales@old"].map(loser => "{loser} -y@far")
    expect effects_in(preview(ann, merge("old", "new", [answer("boss", :target)]))) == losses

    answers = [answer("boss", :target), answer("sales", :source)]
    expect effects_in(preview(ann, merge("old", "new", answers))) == losses[..3]
  })
}
