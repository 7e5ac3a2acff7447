// Which entry a name keeps if its clash has no answer (rule 12).
import json
import random
import server/db
import server/scenarios { Reply, TestClient }
import server/test_db
import ../changes { Change }
import ../directory { Directory }
import ../main { with_server }
import ../reports
import ../rows { entry_inserts, stored_entries }
import ../samples {
  add_mailbox, alone, answer, batch, delete_mailbox, merge, remove_forward, set_forward,
}
import ../tangles
import ./clients { add_customer, make, preview, send }
import ./replies { effects_in, records_in, refusal_in }

with main

fn add_team() -> TestClient {
  ann = add_customer("ann", ["old", "new"])
  make(ann, [
    add_mailbox("ann@new"),
    add_mailbox("bob@new"),
    set_forward("team@new", ["ann@new", "bob@new"]),
    set_forward("all@new", ["team@new"]),
    set_forward("all@old", ["bob@new", "ann@new"]),
  ])
  ann
}

test "a name that reaches the same people by two routes keeps the target's" {
  with_server(() => {
    ann = add_team()
    asked = send(ann, merge("old", "new"))
    expect refusal_in(asked) == (409, "needs_approval", none)

    done = send(ann, merge("old", "new"), asked.text_at("approval"))
    expect done.status() == 200 and records_in(done) == ["all@old"]
    expect effects_in(done)
      == ["ann@old +ann@new#1", "bob@old +bob@new#2", "team@old +ann@new#1 +bob@new#2"]
    expect stored_entries().filter(line => line.starts_with("all@"))
      == ["all@new.test forward team@new.test"]
  })
}

test "an answer that isn't needed is still followed" {
  with_server(() => {
    (ann, change) = (add_team(), merge("old", "new", [answer("all", :source)]))
    expect send(ann, change, preview(ann, change).text_at("approval")).status() == 200
    expect stored_entries().has("all@new.test forward bob@new.test ann@new.test")
  })
}

test "of three names whose target's entries would make a ring, the first keeps the source's" {
  with_server(() => {
    ann = add_customer("ann", ["old", "new"])
    make(ann, ["a@old", "b@old", "c@old"].map(from => set_forward(from, ["x@far"])))
    make(ann, [
      set_forward("a@new", ["b@old"]),
      set_forward("b@new", ["c@old"]),
      set_forward("c@new", ["a@old"]),
    ])
    expect effects_in(preview(ann, merge("old", "new"))) == []

    make(ann, [merge("old", "new")])
    expect stored_entries() == [
      "a@new.test forward x@far.test",
      "b@new.test forward c@new.test",
      "c@new.test forward a@new.test",
    ]
  })
}

// README.md gives this limit.
test "a name keeps the target's entry if both lead through another whose recipients change" {
  with_server(() => {
    ann = add_customer("ann", ["old", "new"])
    make(ann, [
      set_forward("boss@old", ["x@far", "y@far"]),
      set_forward("boss@new", ["x@far"]),
      set_forward("desk@old", ["boss@old"]),
      set_forward("desk@new", ["boss@old"]),
      set_forward("sales@old", ["desk@old", "y@far"]),
      set_forward("sales@new", ["desk@new"]),
    ])

    losses =
      ["boss@old", "desk@new", "desk@old", "sales@new", "sales@old"].map(loser => "{loser} -y@far")
    expect effects_in(preview(ann, merge("old", "new", [answer("boss", :target)]))) == losses

    answers = [answer("boss", :target), answer("sales", :source)]
    expect effects_in(preview(ann, merge("old", "new", answers))) == losses[..3]
  })
}

// ## Beside a deleted mailbox

// Both of help's entries lead to boss, and so does one of sales's. Eve's mail goes to both names.
fn add_succeeded_by_sales() -> TestClient {
  ann = add_customer("ann", ["old", "new"])
  make(ann, [
    set_forward("boss@old", ["y@far"]),
    set_forward("boss@new", ["x@far"]),
    set_forward("sales@old", ["x@far"]),
  ])
  make(ann, ["sales@new", "help@old", "help@new"].map(from => set_forward(from, ["boss@new"])))
  make(ann, [add_mailbox("eve@new"), delete_mailbox("eve@new", ["sales@new", "help@new"])])
  ann
}

test "a name keeps its recipients though it succeeds a deleted mailbox" {
  with_server(() => {
    (ann, change) = (add_succeeded_by_sales(), merge("old", "new", [answer("boss", :source)]))
    expect effects_in(preview(ann, change)) == [
      "boss@new +y@far -x@far",
      "eve@new +y@far",
      "eve@old +x@far +y@far",
      "help@new +y@far -x@far",
      "help@old +y@far -x@far",
    ]

    make(ann, [change])
    expect stored_entries().has("sales@new.test forward x@far.test")
    expect stored_entries().has("help@new.test forward boss@new.test")
  })
}

test "a name gives up its recipients to keep a deleted mailbox's mail out of the catch-all" {
  with_server(() => {
    (ann, change) = (add_succeeded_by_sales(), merge("old", "new", [answer("boss", :source)]))
    make(ann, [
      set_forward("ghost@old", ["x@far"]),
      set_forward("sales@old", ["ghost@old"]),
      set_forward("*@old", ["x@far"]),
      remove_forward("ghost@old"),
    ])
    expect effects_in(preview(ann, change)).filter(line => line.starts_with("sales"))
      == ["sales@new +y@far -x@far", "sales@old +y@far -x@far"]

    make(ann, [change])
    expect stored_entries().has("sales@new.test forward boss@new.test")
  })
}

// ## Beside a loop through another customer

// Neither of n's entries will keep its recipients, and the target's will lead to q@other.
fn add_loop_through_other() -> (TestClient, Change) {
  (ann, bo) = (add_customer("ann", ["old", "new"]), add_customer("bo", ["other"]))
  make(ann, [
    set_forward("a@old", ["x@far"]),
    set_forward("a@new", ["p@far"]),
    set_forward("b@old", ["q@other"]),
    set_forward("b@new", ["x@far"]),
    set_forward("n@old", ["a@old"]),
    set_forward("n@new", ["b@new"]),
  ])
  make(bo, [set_forward("q@other", ["n@old"])])
  (ann, merge("old", "new", [answer("a", :target), answer("b", :source)]))
}

test "the source's entry is kept if the target's would loop through another customer" {
  with_server(() => {
    (ann, change) = add_loop_through_other()
    shown = preview(ann, change)
    expect shown.status() == 200
    expect effects_in(shown) == [
      "a@old +p@far -x@far",
      "b@new +q@other -x@far",
      "n@new +p@far -x@far",
      "n@old +p@far -x@far",
    ]

    batched = preview(ann, batch([change]))
    expect ["effects", "records"].all(part => batched.json_at(part) == shown.json_at(part))

    make(ann, [change])
    expect stored_entries().has("n@new.test forward a@new.test")
  })
}

test "in a batch that choice sees the earlier changes, and not the later ones" {
  (target, kept) = each(("y@far", "b"), ("q@other", "a"))
  with_server(() => {
    (ann, change) = add_loop_through_other()
    make(ann, [set_forward("b@old", ["z@far"])])
    make(ann, [batch([set_forward("b@old", [target]), change, set_forward("b@new", ["z@far"])])])
    expect stored_entries().has("n@new.test forward {kept}@new.test")
  })
}

// Ann and Bo have to be the scene's first two customers.
fn replace_forwards(of_ann: Directory, of_bo: Directory) {
  with db.Pool = db.new_pool(), db.Db = test_db.of_scene() {
    _ = db.execute("delete from entry where not is_reserved")
    for insert in entry_inserts(2, of_ann) + entry_inserts(3, of_bo) { _ = db.execute(insert) }
  }
}

fn with_forwards_shown(known: Directory, preview_reply: Reply) -> Directory {
  var after = copy known
  for record in json.decode<List<reports.Rewrite>>(preview_reply.json_at("records")) {
    match record.after?.to {
      some(to) => after.entries[record.address] = directory.Entry {
        route: :forward(to),
        is_reserved: false,
      }
      none => _ = after.entries.swap_remove(record.address)
    }
  }

  after
}

test "a merger is only refused for a loop if every choice of entries would be refused" (seed: u64) {
  set_time_limit(5m)
  var rng = random.new(seed)
  with_server(() => {
    (ann, _) = (add_customer("ann", ["old", "new"]), add_customer("bo", ["shop"]))
    for _ in 0..25 {
      crossing = tangles.any_crossing(edit rng)
      replace_forwards(crossing.own, crossing.other)
      (all, change) = (crossing.choices(), Change.merge(crossing.merger))
      shown = preview(ann, change)
      if shown.status() != 200 {
        expect not shown.contains("shop.test")

        // A way round a loop isn't sure to be one that also avoids the catch-all.
        is_hard = shown.text_at("code") == "falls_into_catch_all"
          and tangles.choice_made(all, crossing.merger.applied_to(crossing.own, alone)).loops
        expect is_hard or all.all(choice => choice.is_refused())
        continue
      }

      made = tangles.choice_made(all, with_forwards_shown(crossing.own, shown))
      expect not made.is_refused()
      tangles.expect_no_better_entry(all, made)
      expect preview(ann, batch([change])).json_at("records") == shown.json_at("records")
    }
  })
}
