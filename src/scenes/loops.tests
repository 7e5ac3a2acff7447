// Mail is never forwarded in a loop (rule 3). unanswered_names.tests has the mergers that avoid one
// by their choice of entries.
import tasks
import ../main { with_server }
import ../plans { Plan }
import ../rows { stored_entries }
import ../samples { alone, answer, batch, merge, remove_forward, set_forward }
import ./clients { add_account, add_customer, admin, grant, make, preview, send, with_token }
import ./office { add_office, office_by_shop, with_office_by_shop }
import ./replies { refusal_in }

with main

// ## Within one customer's domains

test "only a batch's outcome is judged for loops" {
  with_server(() => {
    ann = add_customer("ann", ["old", "new"])
    make(ann, [set_forward("b@old", ["x@far"]), set_forward("a@old", ["b@old"])])
    back = set_forward("b@old", ["a@old"])
    expect refusal_in(send(ann, batch([back]))) == (409, "forwarding_loop", none)

    done = send(ann, batch([back, set_forward("a@old", ["x@far"])]))
    expect done.status() == 200
    expect done.int_at("effects.size") == 0 and done.int_at("records.size") == 2
    expect done.json_at("deleted_mailboxes") == "[]"
  })
}

test "two forwards that lead only to each other are still a loop once they're merged into one" {
  with_server(() => {
    ann = add_customer("ann", ["old", "new"])
    make(ann, [set_forward("a@new", ["x@far"]), set_forward("a@old", ["a@new"])])
    looped = [set_forward("a@new", ["a@old"]), merge("old", "new", [answer("a", :both)])]
    expect refusal_in(send(ann, batch(looped))) == (409, "forwarding_loop", none)

    make(ann, [batch(looped + [set_forward("a@new", ["y@far"])])])
    expect stored_entries() == ["a@new.test forward y@far.test"]
  })
}

test "two changes at once can't close a loop between them" {
  with_server(() => {
    ann = add_office()
    make(ann, [set_forward("help@old", ["ann@old"])])
    halves = [set_forward("sales@old", ["help@old"]), set_forward("help@old", ["sales@old"])]
    statuses = simulate(only: [], () => tasks.map_index(2, i => send(ann, halves[i]).status()))
    expect statuses.sorted() == [200, 409]
  })
}

// ## Through other customers

test "a loop through other customers is refused, and their addresses aren't shown" {
  with_server(() => {
    (ann, bo, cy) = (add_office(), add_customer("bo", ["shop"]), add_customer("cy", ["depot"]))
    make(bo, [set_forward("*@shop", ["secret@depot"])])
    make(cy, [set_forward("secret@depot", ["sales@new"])])
    looped = send(ann, set_forward("sales@new", ["anyone@shop"]))
    expect looped.text_at("code") == "forwarding_loop"
    expect looped.json_at("addresses") == `["sales@new.test"]`

    // These close one with no new forward to the outside.
    make(ann, [set_forward("sales@old", ["anyone@shop"])])
    expect preview(ann, merge("old", "new")).text_at("code") == "forwarding_loop"
    make(ann, [set_forward("sales@new", ["ann@old"]), set_forward("*@new", ["sales@old"])])
    expect send(ann, remove_forward("sales@new")).text_at("code") == "forwarding_loop"
  })
}

test "a removal or a merger can close a loop with a forward that it leaves as it is" {
  (forwards, change) = each(
    (
      batch([set_forward("n@old", ["x@far"]), set_forward("*@old", ["q@other"])]),
      remove_forward("n@old"),
    ),
    (set_forward("n@new", ["q@other"]), merge("old", "new")),
  )

  with_server(() => {
    (ann, bo) = (add_customer("ann", ["old", "new"]), add_customer("bo", ["other"]))
    make(bo, [set_forward("q@other", ["n@old"])])
    make(ann, [forwards])
    expect refusal_in(send(ann, change)) == (409, "forwarding_loop", none)
  })
}

test "a loop is refused though its mail comes back to the owner and leaves again" {
  with_server(() => {
    (ann, bo) = (add_customer("ann", ["old", "new"]), add_customer("bo", ["shop", "store"]))
    make(ann, [set_forward("b@old", ["2@shop"]), set_forward("*@new", ["3@store"])])
    make(bo, [
      set_forward("1@shop", ["b@old"]),
      set_forward("2@shop", ["c@new"]),
      set_forward("*@store", ["a@old"]),
    ])

    closing = set_forward("a@old", ["1@shop"])
    expect send(ann, closing).int_at("addresses.size") == 3
    expect preview(ann, batch([closing, set_forward("c@new", ["x@far"])])).status() == 200
  })
}

test "only a batch's outcome is judged for loops through other customers" {
  with_server(() => {
    (ann, bo) = (add_customer("ann", ["old"]), add_customer("bo", ["shop"]))
    make(bo, [set_forward("in@shop", ["out@old"])])
    out = set_forward("out@old", ["in@shop"])
    expect refusal_in(send(ann, batch([out]))) == (409, "forwarding_loop", none)
    expect send(ann, batch([out, set_forward("out@old", ["x@far"])])).status() == 200
  })
}

test "a batch can't close a loop through another customer by a domain that it adds" {
  with_server(() => {
    (account, bo) = (add_account("ann", "customer"), add_customer("bo", ["other"]))
    ann = account.client
    for short in ["old", "new", "late"] {
      expect grant(admin(), "{short}.test", account.id).status() == 204
    }

    make(ann, [
      samples.add_domain("old"),
      samples.add_domain("new"),
      set_forward("m@old", ["q@other"]),
    ])
    make(bo, [set_forward("q@other", ["n@late"])])

    looped = send(ann, batch([samples.add_domain("late"), set_forward("*@late", ["m@old"])]))
    expect refusal_in(looped) == (409, "forwarding_loop", none)
    expect looped.json_at("addresses") == `["*@late.test","m@old.test"]`
    expect ann.get("/domains").json_at("items")
      == `[{"name":"late.test"},`
        + `{"name":"new.test","home":"new.test"},{"name":"old.test","home":"old.test"}]`
  })
}

test "two customers at once can't close a loop between them" {
  with_server(() => {
    owners = [add_customer("ann", ["old"]), add_customer("bo", ["shop"])]
    halves = [set_forward("a@old", ["b@shop"]), set_forward("b@shop", ["a@old"])]
    statuses =
      simulate(only: [], () => tasks.map_index(2, i => send(owners[i], halves[i]).status()))
    expect statuses.sorted() == [200, 409]
  })
}

test "a merger and another customer's forward can't close a loop between them" {
  with_office_by_shop(() => {
    halves = [merge("old", "new"), set_forward("in@shop", ["out@new"])]
    owners = [with_token("ann", "ann"), with_token("bo", "bo")]
    codes = [Plan.of(office_by_shop(), halves[0], alone).approval, none]
    replies =
      simulate(only: [], () => tasks.map_index(2, i => send(owners[i], halves[i], codes[i])))
    refused = replies.filter(reply => reply.status() != 200)
    expect refused.map(reply => reply.text_at("code")) == ["forwarding_loop"]
  })
}
