// A deleted mailbox's mail never falls into a catch-all (rule 5).
import ../main { with_server }
import ../samples { add_mailbox, answer, batch, delete_mailbox, merge, remove_forward, set_forward }
import ./clients { add_customer, make, preview, send }
import ./office { add_office }
import ./replies { records_in, refusal_in }

with main

test "deleting a mailbox shows who loses it, and its mail never reaches the catch-all" {
  with_server(() => {
    ann = add_office()
    make(ann, [set_forward("*@old", ["bo@old"])])
    asked = send(ann, delete_mailbox("ann@old"))
    expect asked.text_at("code") == "needs_approval"
    lost = `"gains":[],"loses":[{"address":"ann@old.test","mailbox":1}]}`
    expect asked.json_at("effects")
      == `[{"address":"ann@old.test",` + lost + `,{"address":"sales@old.test",` + lost + "]"

    make(ann, [delete_mailbox("ann@old"), set_forward("ann@old", ["pat@far"])])
    removal = preview(ann, remove_forward("ann@old"))
    expect removal.int_at("effects.0.gains.size") == 0
    expect removal.text_at("records.0.after.kind") == "deleted_mailbox"
  })
}

test "only a batch's outcome is judged for a fall into the catch-all" {
  with_server(() => {
    ann = add_customer("ann", ["old", "new"])
    make(
      ann,
      ["boss@old", "sam@old", "eve@old"].map(add_mailbox) + [
        set_forward("*@old", ["boss@old"]),
        set_forward("sales@old", ["sam@old"]),
        delete_mailbox("eve@old", forward_to: ["sales@old"]),
      ],
    )

    removal = remove_forward("sales@old")
    expect refusal_in(send(ann, batch([removal]))) == (409, "falls_into_catch_all", none)

    asked = send(ann, batch([removal, set_forward("eve@old", ["sam@old"])]))
    expect refusal_in(asked) == (409, "needs_approval", none)
    expect asked.json_at("effects")
      == `[{"address":"sales@old.test","gains":[{"address":"boss@old.test","mailbox":1}],`
        + `"loses":[{"address":"sam@old.test","mailbox":2}]}]`
  })
}

test "a name that a mailbox gives up in a merger is reserved, so its record is shown" {
  with_server(() => {
    ann = add_customer("ann", ["old", "new"])
    make(ann, [
      add_mailbox("a@old"),
      set_forward("a@new", ["x@far"]),
      set_forward("*@new", ["y@far"]),
    ])
    change = merge("old", "new", [answer("a", :target, source: "a2")])
    shown = preview(ann, change)
    expect records_in(shown) == ["a@new", "a@old", "a2@new"]
    for side in ["before", "after"] {
      expect shown.json_at("records.0.{side}") == `{"kind":"forward","to":["x@far.test"]}`
    }

    make(ann, [change])
    asked = send(ann, remove_forward("a@new"))
    expect send(ann, remove_forward("a@new"), asked.text_at("approval")).status() == 200
    traced = ann.get("/traces/a@new.test")
    expect traced.json_at("recipients") == "[]" and traced.int_at("steps.size") == 1
    expect traced.text_at("steps.0.outcome") == "deleted_mailbox"
  })
}
