// Follows mail from one customer's domains into another's. Nothing else reads across customers.
import server/db { Tx }
import ./access { HostedDomain, Support }
import ./directory { Directory }
import ./loops
import ./names { Address }
import ./refusals { refuse }
import ./storage { EntryRow }
import ./traces { Trace }

pub fn trace(edit tx: Tx, _: Support, start: Address) -> Trace {
  Trace.of(reached_from(edit tx, [start]), start)
}

// Fails if `own`, a customer's directory after a change, would close a loop through other
// customers' addresses. The failure names only their own.
pub fn refuse_loops(edit tx: Tx, own: Directory) {
  var exits = Set<Address>()
  for _, entry in own.entries {
    for target in entry.targets() {
      if not own.homes.has(target.domain) { exits.add(target) }
    }
  }

  if exits.is_empty() { return }
  var joined = reached_from(edit tx, exits.into_list())
  if joined.entries.is_empty() { return }

  // What's stored of the customer's own domains is from before the change.
  joined.entries.retain((key, _) => not own.homes.has(key.domain))
  for domain, home in own.homes { joined.homes[domain] = home }
  for key, entry in own.entries { joined.entries[key] = entry }

  _ = loops.forwarding_order(joined) catch refusal {
    fail refuse(refusal.reason, refusal.addresses.filter(key => own.homes.has(key.domain)))
  }
}

// Returns as much of every customer's directory as mail for `starts` would pass through. Each
// customer numbers their own mailboxes, so here only an address tells two apart.
fn reached_from(edit tx: Tx, starts: [Address]) -> Directory {
  (domains, entries) = (access.hosted_domains(), access.hosted_entries())

  // The first row of `reached` names no entry, and stands for a forward to `starts`. Each other has
  // the key that would handle a target: its own, or else its catch-all's, which may not be there.
  //
  // Every entry is fetched by its whole key, in a subquery of its own. Given a join or a choice of
  // names, Postgres may read a whole domain for each target, or the whole table.
  rows = tx.all<EntryRow>("""
    with recursive reached (account_id, domain, name) as (
      select null::bigint, null::text, null::text
      union
      select d.account_id, d.home, coalesce(
        (select e.name from {entries} e
          where e.account_id = d.account_id and e.domain = d.home
            and e.name = split_part(t.address, '@', 1)),
        '*')
      from reached r
      cross join unnest(case when r.account_id is null then {starts}::text[] else
        (select f.targets from {entries} f
          where f.account_id = r.account_id and f.domain = r.domain and f.name = r.name)
        end) as t (address)
      cross join lateral (
        select * from {domains} d where d.name = split_part(t.address, '@', 2) limit 1) d)
    select e.* from reached r cross join lateral (
      select * from {entries} e
      where e.account_id = r.account_id and e.domain = r.domain and e.name = r.name limit 1) e
    """)

  var known = Directory {}, named = Set.of(starts.map(start => start.domain))
  for found in rows {
    known.entries[found.key()] = found.entry()
    for target in found.targets { named.add(target.domain) }
  }

  for domain in tx.all<HostedDomain>("select * from {domains} where name = any({named})") {
    home = domain.home else panic("a hosted domain has a home")
    known.homes[domain.name] = home
    known.homes[home] = home
  }

  known
}
