// What the database refuses by itself, and what it has to store faithfully (rules 4 and 5).
import error
import server/db
import server/test_db
import ../main { with_server }
import ../rows { stored_entries }
import ../samples { delete_mailbox, remove_forward, set_forward }
import ./clients { add_customer, make, send }
import ./office { add_office }

with main

test "the database refuses an address in a second letter case" {
  with_server(() => {
    _ = add_office()
    with db.Pool = db.new_pool(), db.Db = test_db.of_scene() {
      expect db.execute("update entry set name = 'ANN' where name = 'bo'") fails error.Error {
        cause: :constraint(_),
        ..,
      }

      expect db.execute("update entry set name = 'ann' where name = 'bo'") fails error.Error {
        cause: :duplicate(_),
        ..,
      }
    }
  })
}

test "the database refuses a second mailbox with the same number" {
  with_server(() => {
    _ = add_office()
    before = stored_entries()
    with db.Pool = db.new_pool(), db.Db = test_db.of_scene() {
      expect db.execute("update entry set mailbox = 1 where name = 'bo'") fails error.Error {
        status: 409,
        ..,
      }
    }

    expect stored_entries() == before
  })
}

test "the database won't let a deleted mailbox's address go" {
  with_server(() => {
    make(add_office(), [delete_mailbox("bo@old")])
    before = stored_entries()
    with db.Pool = db.new_pool(), db.Db = test_db.of_scene() {
      expect db.execute("delete from entry where name = 'bo'") fails error.Error {
        cause: :rejected,
        ..,
      }

      expect db.execute("""
        update entry set kind = 'forward', targets = array['pat@far.test'], is_reserved = false where name = 'bo'
        """) fails error.Error { cause: :rejected, .. }
      expect db.execute(
        "update entry set is_reserved = false where name = 'ann'"
      ) fails error.Error { cause: :constraint(_), .. }
      expect db.execute("update entry set name = 'cy' where name = 'bo'") fails error.Error {
        cause: :rejected,
        ..,
      }
    }

    expect stored_entries() == before
  })
}

// Each of these means something in a Postgres array or pattern.
test "a name with odd characters is saved, followed and removed like any other" {
  with_server(() => {
    (ann, bo) = (add_customer("ann", ["old"]), add_customer("bo", ["shop"]))
    for name in ["null", `{a}`, "o'neil", "%", "_", "a.b"] {
      make(ann, [set_forward("{name}@old", ["{name}@shop"])])
      expect send(bo, set_forward("{name}@shop", ["{name}@old"])).text_at("code")
        == "forwarding_loop"
      make(bo, [set_forward("{name}@shop", ["x@old"])])
      expect stored_entries().has("{name}@old.test forward {name}@shop.test")
      make(ann, [remove_forward("{name}@old")])
      make(bo, [remove_forward("{name}@shop")])
      expect stored_entries() == []
    }
  })
}
