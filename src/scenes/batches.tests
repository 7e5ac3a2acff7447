// What a batch does and shows (rules 8 and 9). Its loops, catch-alls, clashes and races are with
// those of single changes.
import json
import ../main { with_server }
import ../reports
import ../rows { expect_stored, stored_entries }
import ../samples { add_mailbox, answer, batch, delete_mailbox, merge, set_forward }
import ./clients { add_account, add_customer, admin, grant, make, preview, send, with_token }
import ./office { with_office_by_shop }
import ./replies { effects_in, refusal_in }

with main

fn batch_json(parts: [Text]) -> Text { `{"type":"batch","changes":[` + parts.join(",") + "]}" }

test "a batch has 1 to 1,000 changes, at most 10 of them mergers, and no batch" {
  with_server(() => {
    ann = add_customer("ann", ["old", "new"])
    path = each("/previews", "/changes")
    mailboxes = List.filled_by(1001, n => json.encode(add_mailbox("m{n}@old")))
    mergers = List.filled(11, json.encode(merge("old", "new")))
    for parts in [[], mailboxes, mergers, [batch_json(mailboxes[..1])]] {
      expect ann.post(path, `{"change":` + batch_json(parts) + "}").status() == 400
    }

    expect refusal_in(ann.post(path, `{"change":` + batch_json(mergers[..10]) + "}"))
      == (409, "already_merged", 1)
    expect ann.post(path, `{"change":` + batch_json(mailboxes[..1000]) + "}").status() == 200
  })
}

test "the first change that doesn't fit refuses a batch, which saves nothing and uses no number" {
  with_server(() => {
    ann = add_customer("ann", ["old", "new"])
    (mailbox, alias) = (add_mailbox("a@old"), set_forward("b@old", ["a@old"]))
    expect refusal_in(send(ann, batch([mailbox, alias, add_mailbox("A@old")]))) == (409, "taken", 2)
    expect refusal_in(send(ann, batch([alias, mailbox]))) == (422, "unknown_target", 0)
    expect refusal_in(send(ann, alias)) == (422, "unknown_target", none)

    asked = send(ann, batch([mailbox, add_mailbox("a@new"), merge("old", "new")]))
    expect refusal_in(asked) == (409, "clashes", 2)
    expect asked.int_at("clashes.size") == 1 and asked.text_at("clashes.0.name") == "a"

    expect stored_entries() == []
    expect send(ann, mailbox).int_at("records.0.after.mailbox") == 1
  })
}

test "the addresses of a domain that a batch adds had bounced until now" {
  with_server(() => {
    ann = add_account("ann", "customer")
    expect grant(admin(), "shop.test", ann.id).status() == 204
    done = send(ann.client, batch([
      samples.add_domain("shop"),
      add_mailbox("boss@shop"),
      set_forward("*@shop", ["boss@shop"]),
      add_mailbox("kim@shop"),
    ]))

    expect done.status() == 200
    expect effects_in(done)
      == ["*@shop +boss@shop#1", "boss@shop +boss@shop#1", "kim@shop +kim@shop#2"]
  })
}

test "a merger and the deletion that finishes it have one preview and one approval" {
  with_server(() => {
    ann = add_customer("ann", ["old", "new"])
    make(ann, [
      add_mailbox("pat@old"),
      add_mailbox("pat@new"),
      set_forward("team@old", ["pat@old"]),
    ])
    job = batch([
      merge("old", "new", [answer("pat", :target, source: "pat-old")]),
      delete_mailbox("pat-old@new", forward_to: ["pat@new"]),
    ])

    shown = preview(ann, job)
    expect effects_in(shown) == [
      "pat@old +pat@new#2 -pat@old#1",
      "pat-old@new +pat@new#2",
      "pat-old@old +pat@new#2",
      "team@new +pat@new#2",
      "team@old +pat@new#2 -pat@old#1",
    ]

    records = json.decode<List<reports.Rewrite>>(shown.json_at("records"))
    expect records.map(record => record.address)
      == ["pat@old", "pat-old@new", "team@new", "team@old"].map(samples.at)
    expect shown.json_at("deleted_mailboxes") == `[{"address":"pat@old.test","mailbox":1}]`

    expect refusal_in(send(ann, job)) == (409, "needs_approval", none)
    done = send(ann, job, shown.text_at("approval"))
    expect done.status() == 200
    expect done.json_at("deleted_mailboxes") == shown.json_at("deleted_mailboxes")
    expect ann.get("/traces/team@old.test").json_at("recipients") == `["pat@new.test"]`
  })
}

test "a batch that replaces a mailbox lists it as deleted, and its approval can go stale" {
  with_server(() => {
    ann = add_customer("ann", ["old", "new"])
    make(ann, [add_mailbox("eve@old")])
    job = batch([delete_mailbox("eve@old"), add_mailbox("eve@old")])
    shown = preview(ann, job)
    expect effects_in(shown) == ["eve@old +eve@old#2 -eve@old#1"]
    expect shown.json_at("deleted_mailboxes") == `[{"address":"eve@old.test","mailbox":1}]`

    make(ann, [set_forward("info@old", ["eve@old"])])
    stale = send(ann, job, shown.text_at("approval"))
    expect refusal_in(stale) == (409, "stale_approval", none)
    expect effects_in(stale) == ["eve@old +eve@old#2 -eve@old#1", "info@old +eve@old#2 -eve@old#1"]
    expect stored_entries().has("eve@old.test mailbox 1 reserved")
    expect not preview(ann, delete_mailbox("eve@old")).contains("deleted_mailboxes")
  })
}

test "a mailbox that a batch adds and deletes leaves its address behind, and isn't listed" {
  with_server(() => {
    ann = add_customer("ann", ["old"])
    done = send(ann, batch([add_mailbox("eve@old"), delete_mailbox("eve@old")]))
    expect done.status() == 200 and done.json_at("deleted_mailboxes") == "[]"
    expect done.int_at("effects.size") == 0 and done.int_at("records.size") == 1
    expect stored_entries() == ["eve@old.test deleted_mailbox reserved"]
    expect send(ann, add_mailbox("bo@old")).int_at("records.0.after.mailbox") == 2
  })
}

test "a batch that adds a domain and merges twice is saved with its deleted mailboxes' addresses" {
  with_office_by_shop(() => {
    expect grant(admin(), "late.test", 2).status() == 204
    make(with_token("ann", "ann"), [
      batch([
        delete_mailbox("bo@old"),
        merge("old", "new"),
        samples.add_domain("late"),
        add_mailbox("ann@late"),
        merge("new", "late", [answer("ann", :target, source: "ann1")]),
      ]),
    ])

    expect_stored(samples.directory_of([
      "late",
      "new = late",
      "old = late",
      "shop",
      "ann1@late #1",
      "ann@late #3",
      "bo@late gone",
      "out@late > in@shop",
      "sales@late > ann1@late",
    ]))
  })
}
