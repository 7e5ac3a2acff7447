// What an owner is shown, and what their approval fits (rules 1 and 2).
import server/scenarios { kill, start }
import ../main { with_server }
import ../rows { stored_entries }
import ../samples { add_mailbox, delete_mailbox, remove_forward, set_forward }
import ./clients { add_customer, make, preview, send }
import ./office { add_office }
import ./replies { refusal_in }

with main

test "mail only moves once its owner sends the approval that they were shown" {
  with_server(() => {
    (ann, change) = (add_office(), set_forward("sales@old", ["bo@old"]))
    before = stored_entries()
    shown = preview(ann, change)
    expect shown.text_at("effects.0.loses.0.address") == "ann@old.test"
    expect send(ann, change).text_at("code") == "needs_approval"
    expect send(ann, change, "yes").status() == 409
    expect stored_entries() == before

    kill()
    start([])
    done = send(ann, change, shown.text_at("approval"))
    expect done.status() == 200 and done.json_at("effects") == shown.json_at("effects")
    expect preview(ann, change).int_at("records.size") == 0
  })
}

test "an approval is stale once the change would touch someone else" {
  with_server(() => {
    (ann, change) = (add_office(), set_forward("sales@old", ["bo@old"]))
    code = preview(ann, change).text_at("approval")
    make(ann, [set_forward("all@new", ["sales@old"])])
    refused = send(ann, change, code)
    expect refused.text_at("code") == "stale_approval" and refused.int_at("effects.size") == 2
  })
}

test "an approval is stale once the change needs none" {
  with_server(() => {
    (ann, change) = (add_customer("ann", ["old", "new"]), add_mailbox("kim@old"))
    make(ann, [set_forward("*@old", ["x@far"])])
    code = preview(ann, change).text_at("approval")
    make(ann, [remove_forward("*@old")])

    stale = send(ann, change, code)
    expect refusal_in(stale) == (409, "stale_approval", none) and not stale.contains(`"approval"`)
    expect send(ann, change).status() == 200
  })
}

test "an approval to delete a mailbox doesn't fit the next one at its address" {
  with_server(() => {
    (ann, change) = (add_office(), delete_mailbox("bo@old"))
    code = preview(ann, change).text_at("approval")
    make(ann, [change, add_mailbox("bo@old")])
    expect send(ann, change, code).text_at("code") == "stale_approval"
  })
}

test "a refusal says why, and names the addresses" {
  with_server(() => {
    ann = add_office()
    make(ann, [set_forward("all@new", ["sales@old"])])
    looped = send(ann, set_forward("sales@old", ["all@new"]))
    expect looped.status() == 409 and looped.text_at("code") == "forwarding_loop"
    expect looped.int_at("addresses.size") == 2

    taken = ann.post("/changes", `{"change":{"type":"add_mailbox","address":"ANN@Old.Test"}}`)
    expect taken.text_at("code") == "taken"
    expect ann.post("/changes", `{"change":{"type":"add_mailbox","address":"ann"}}`).status() == 400
    expect send(add_customer("bo", []), add_mailbox("bo@new")).status() == 404
  })
}
