// Loads a customer's directory from the tables, and saves an approved plan to them.
import json { Json }
import sql { Row }
import server/db { Tx }
import server/http { SignedIn }
import server/row
import ./access
import ./directory { Directory, Entry, MailboxNumber, Route }
import ./names { Address, Domain, Name }
import ./plans { Approved }
import ./reports { Kind }

pub data DomainRow is Json, Row { name: Domain, home: Domain? }

pub data EntryRow is Row {
  domain: Domain,
  name: Name,
  kind: Kind,
  mailbox: MailboxNumber?,
  targets: List<Address>,
  is_reserved: Bool,
}

fn EntryRow.of(key: Address, entry: Entry) -> EntryRow {
  shown = reports.show_entry(entry)
  EntryRow {
    domain: key.domain,
    name: key.name,
    kind: shown.kind,
    mailbox: shown.mailbox,
    targets: entry.targets(),
    is_reserved: entry.is_reserved,
  }
}

pub fn EntryRow.key(self) -> Address { Address { name: @name, domain: @domain } }

pub fn EntryRow.entry(self) -> Entry {
  route: Route = match @kind {
    :mailbox => :mailbox(@mailbox else panic("a constraint gives each mailbox a number"))
    :forward => :forward(@targets)
    :deleted_mailbox => :deleted
  }

  Entry { route, is_reserved: @is_reserved }
}

// The rows are sorted, so that the same directory always gives the same plan.
pub fn load(edit tx: Tx, owner: SignedIn<Text>) -> Directory {
  made = row.required(tx.one<Size>("select mailboxes_made from {access.own_account(owner)}"))
  var known = Directory { mailboxes_made: made }
  for domain in tx.all<DomainRow>("select * from {access.own_domains(owner)} order by name") {
    match domain.home {
      some(home) => known.homes[domain.name] = home
      none => known.granted.add(domain.name)
    }
  }

  for found in tx.all<EntryRow>("select * from {access.own_entries(owner)} order by domain, name") {
    known.entries[found.key()] = found.entry()
  }

  known
}

// The plan has to start from what `load` returned in this transaction, since only the difference is
// written.
pub fn save(edit tx: Tx, owner: SignedIn<Text>, approved: Approved) {
  (before, after) = (approved.plan.before, approved.plan.after)
  if after.mailboxes_made != before.mailboxes_made {
    tx.must_change(access.set_mailboxes_made(owner, after.mailboxes_made))
  }

  for domain, home in after.homes {
    if before.homes.get(domain) != home {
      tx.must_change("update {access.own_domains(owner)} set home = {home} where name = {domain}")
    }
  }

  entries = access.own_entries(owner)
  changed = directory.changed_keys(before, after)
  removed = changed.filter(key => not after.entries.has(key))
  if not removed.is_empty() {
    tx.must_change("""
      delete from {entries} where (domain, name) in (
        select * from unnest({removed.map(key => key.domain)}::text[], {removed.map(key => key.name)}::text[]))
      """)
  }

  rows = changed.filter_map(key => EntryRow.of(key, try after.entries.get(key)))
  _ = tx.insert_all(entries, rows, on_conflict: """
    (domain, name) do update set kind = excluded.kind, mailbox = excluded.mailbox,
      targets = excluded.targets, is_reserved = excluded.is_reserved
    """)
}
