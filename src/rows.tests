// Writes and reads the tables directly, with none of the server's own SQL.
import sql
import server/test_db
import ./directory { Directory }
import ./reports

// Returns the statements that add a customer who has `known`. Their token is their name.
pub fn customer_inserts(id: Int, name: Str, known: Directory) -> List<sql.Statement> {
  var inserts: List<sql.Statement> = [
    """
      insert into account values
        ({id}, {name}, 'customer', sha256(convert_to({name}, 'utf8')), {known.mailboxes_made})
      """,
  ]

  for domain in known.granted {
    inserts.push("insert into domain values ({domain}, {id}, null)")
  }

  for domain, home in known.homes {
    inserts.push("insert into domain values ({domain}, {id}, {home})")
  }

  inserts + entry_inserts(id, known)
}

// A reserved address's row can't be deleted first, so one that's there just gets its new targets.
pub fn entry_inserts(id: Int, known: Directory) -> List<sql.Statement> {
  var inserts = List<sql.Statement>()
  for key, entry in known.entries {
    shown = reports.show_entry(entry)
    inserts.push("""
      insert into entry values ({id}, {key.domain}, {key.name}, {shown.kind}, {shown.mailbox},
        {entry.targets()}::text[], {entry.is_reserved})
      on conflict (account_id, domain, name) do update set targets = excluded.targets
      """)
  }

  inserts
}

// Returns a line for each entry in a scene's database, as in "ann@old.test mailbox 1 reserved".
pub fn stored_entries() -> List<Text> {
  lines_from("""
    select concat_ws(' ', name || '@' || domain, kind, mailbox,
      nullif(array_to_string(targets, ' '), ''), case when is_reserved then 'reserved' end)
    from entry order by domain, name
    """)
}

// Expects a scene's database to have just the added domains and the entries of `known`.
pub fn expect_stored(known: Directory) {
  entries = known.entries.map((key, entry) => {
    route = match entry.route {
      :mailbox(number) => "mailbox {number}"
      :forward(targets) => "forward {targets.map(target => "{target}").join(" ")}"
      :deleted => "deleted_mailbox"
    }

    "{key} {route}{if entry.is_reserved { " reserved" } else { "" }}"
  })

  expect stored_entries().sorted() == entries.sorted()
  expect lines_from("select name || ' = ' || home from domain where home is not null").sorted()
    == known.homes.map((domain, home) => "{domain} = {home}").sorted()
}

fn lines_from(query: Sql) -> List<Text> {
  test_db.rows(query).map(row => row[0] else panic("a line is never null"))
}
