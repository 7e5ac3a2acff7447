// What a merger does, and which clashes it asks about (rules 6, 10 and 11).
import ../main { with_server }
import ../rows { stored_entries }
import ../samples { add_mailbox, answer, batch, delete_mailbox, merge, set_forward }
import ./clients { add_customer, make, preview, send }
import ./office { add_office }
import ./replies { clashes_in, effects_in, records_in, refusal_in }

with main

test "a merger asks about clashes, shows whose mail moves, and rewrites the records" {
  with_server(() => {
    ann = add_office()
    make(ann, [add_mailbox("ann@new"), delete_mailbox("bo@old"), set_forward("*@new", ["ann@new"])])
    asked = preview(ann, merge("old", "new"))
    expect asked.status() == 409
      and asked.json_at("clashes")
        == `[{"name":"ann",`
          + `"source":{"kind":"mailbox","mailbox":1},"target":{"kind":"mailbox","mailbox":3}}]`

    change = merge("old", "new", [answer("ann", :source, target: "ann2")])
    shown = preview(ann, change)
    moved = List.filled_by(shown.int_at("effects.size"), i => shown.text_at("effects.{i}.address"))
    expect moved
      == ["*@old", "ann@new", "ann2@old", "bo@new", "sales@new"].map(short => "{short}.test")
    expect send(ann, change, shown.text_at("approval")).status() == 200

    expect stored_entries() == [
      "*@new.test forward ann2@new.test",
      "ann@new.test mailbox 1 reserved",
      "ann2@new.test mailbox 3 reserved",
      "bo@new.test deleted_mailbox reserved",
      "sales@new.test forward ann@new.test",
    ]
    expect send(ann, add_mailbox("ANN2@old")).text_at("code") == "taken"
  })
}

test "a merger asks only about the names whose recipients differ" {
  with_server(() => {
    ann = add_customer("ann", ["old", "new"])
    make(ann, ["abuse@old", "abuse@new", "info@old"].map(from => set_forward(from, ["x@far"])))
    make(ann, [
      set_forward("info@new", ["x@far", "y@far"]),
      add_mailbox("pat@old"),
      add_mailbox("pat@new"),
    ])
    asked = send(ann, merge("old", "new"))
    expect refusal_in(asked) == (409, "clashes", none) and clashes_in(asked) == ["info", "pat"]

    answers = [answer("info", :both), answer("pat", :target, source: "pat-old")]
    expect preview(ann, merge("old", "new", answers)).status() == 200
  })
}

test "a merger doesn't ask about a name that both domains forward to one mailbox" {
  with_server(() => {
    ann = add_customer("ann", ["old", "new"])
    make(ann, [
      add_mailbox("boss@old"),
      set_forward("postmaster@old", ["boss@old"]),
      set_forward("postmaster@new", ["boss@old"]),
    ])
    shown = preview(ann, merge("old", "new"))
    expect shown.status() == 200 and effects_in(shown) == ["boss@new +boss@new#1"]
    expect records_in(shown) == ["boss@new", "boss@old", "postmaster@new", "postmaster@old"]

    expect send(ann, merge("old", "new"), shown.text_at("approval")).status() == 200
    expect stored_entries().has("postmaster@new.test forward boss@new.test")
    expect ann.get("/traces/postmaster@old.test").json_at("recipients") == `["boss@new.test"]`
  })
}

test "a name that one domain leaves to its catch-all isn't asked about, but its effects are shown" {
  with_server(() => {
    ann = add_customer("ann", ["old", "new"])
    make(ann, [set_forward("info@old", ["x@far"]), set_forward("*@new", ["y@far"])])
    shown = preview(ann, merge("old", "new"))
    expect shown.status() == 200
    expect effects_in(shown) == ["*@old +y@far", "info@new +x@far -y@far"]
  })
}

test "two catch-alls need no answer until they differ" {
  with_server(() => {
    ann = add_customer("ann", ["old", "new"])
    make(ann, [set_forward("*@old", ["x@far"]), set_forward("*@new", ["x@far"])])
    shown = send(ann, merge("old", "new"))
    expect refusal_in(shown) == (409, "needs_approval", none)
    expect effects_in(shown) == [] and records_in(shown) == ["*@old"]

    make(ann, [set_forward("*@new", ["y@far"])])
    asked = send(ann, merge("old", "new"), shown.text_at("approval"))
    expect refusal_in(asked) == (409, "clashes", none) and clashes_in(asked) == ["*"]
  })
}

test "a batch's earlier change can leave a clash with no need of an answer" {
  with_server(() => {
    ann = add_customer("ann", ["old", "new"])
    make(ann, [set_forward("info@old", ["x@far"]), set_forward("info@new", ["y@far"])])
    shown = preview(ann, batch([set_forward("info@new", ["x@far"]), merge("old", "new")]))
    expect shown.status() == 200 and effects_in(shown) == ["info@new +x@far -y@far"]
  })
}

test "a batch's earlier change can make a clash need an answer" {
  with_server(() => {
    ann = add_customer("ann", ["old", "new"])
    make(ann, [set_forward("info@old", ["x@far"]), set_forward("info@new", ["x@far"])])
    asked = send(ann, batch([set_forward("info@new", ["y@far"]), merge("old", "new")]))
    expect refusal_in(asked) == (409, "clashes", 1) and clashes_in(asked) == ["info"]
  })
}
