// A deleted mailbox's mail never falls into a catch-all (rule 5).
import ../main { with_server }
import ../samples { add_mailbox, batch, delete_mailbox, remove_forward, set_forward }
import ./clients { add_customer, make, preview, send }
import ./office { add_office }
import ./replies { refusal_in }

with main

test "deleting a mailbox shows who loses it, and its mail never reaches the catch-all" {
  with_server(() => {
    ann = add_office()
    make(ann, [set_forward("*@old", ["bo@old"])])
    asked = send(ann, delete_mailbox("ann@old"))
    expect asked.text_at("code") == "needs_approval"
    lost = `"gains":[],"loses":[{"address":"ann@old.test","mailbox":1}]}`
    expect asked.json_at("effects")
      == `[{"address":"ann@old.test",` + lost + `,{"address":"sales@old.test",` + lost + "]"

    make(ann, [delete_mailbox("ann@old"), set_forward("ann@old", ["pat@far"])])
    removal = preview(ann, remove_forward("ann@old"))
    expect removal.int_at("effects.0.gains.size") == 0
    expect removal.text_at("records.0.after.kind") == "deleted_mailbox"
  })
}

test "only a batch's outcome is judged for a fall into the catch-all" {
  with_server(() => {
    ann = add_customer("ann", ["old", "new"])
    make(
      ann,
      ["boss@old", "sam@old", "eve@old"].map(add_mailbox) + [
        set_forward("*@old", ["boss@old"]),
        set_forward("sales@old", ["sam@old"]),
        delete_mailbox("eve@old", forward_to: ["sales@old"]),
      ],
    )

    removal = remove_forward("sales@old")
    expect refusal_in(send(ann, batch([removal]))) == (409, "falls_into_catch_all", none)

    asked = send(ann, batch([removal, set_forward("eve@old", ["sam@old"])]))
    expect refusal_in(asked) == (409, "needs_approval", none)
    expect asked.json_at("effects")
      == `[{"address":"sales@old.test","gains":[{"address":"boss@old.test","mailbox":1}],`
        + `"loses":[{"address":"sam@old.test","mailbox":2}]}]`
  })
}
