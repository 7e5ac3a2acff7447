// Follows mail from one customer's domains into another's. Nothing else reads across customers.
import json
import server/db { Tx }
import ./access { HostedDomain, Support }
import ./directory { Directory, Entry }
import ./loops
import ./names { Address }
import ./refusals { refuse }
import ./reroutes
import ./storage { EntryRow }
import ./traces { Trace }

pub fn trace(edit tx: Tx, _: Support, start: Address) -> Trace {
  Trace.of(reached_from(edit tx, [start]), start)
}

// Fails if a change would close a loop through other customers' addresses. What's stored has none,
// so this follows only the mail that the change reroutes. The failure names only the owner's own.
pub fn refuse_loops(edit tx: Tx, edit neighbors: Neighbors, before: Directory, after: Directory) {
  starts = reroutes.new_targets(before, after).into_list()
  passed = neighbors.follow(edit tx, after, starts) else return

  _ = loops.forwarding_order(passed) catch refusal {
    fail refuse(refusal.reason, refusal.addresses.filter(key => after.homes.has(key.domain)))
  }
}

// What one transaction has read of other customers' forwarding.
pub type Neighbors {
  // Each target is one of the owner's addresses, or the key of the entry that handles it.
  known: Directory = Directory {},

  // The addresses whose mail `known` follows until it ends, or comes back to the owner.
  followed: Set<Address> = Set(),
}

pub fn Neighbors.new() -> Neighbors { Neighbors {} }

// Returns the entries that mail for `starts` would pass if `own` were saved, or none if all of them
// are the owner's. It reads no others.
pub fn Neighbors.follow(edit self, edit tx: Tx, own: Directory, starts: [Address]) -> Directory? {
  var keys = Set<Address>()
  var exits = @walk(own, starts, edit keys)
  if not exits.is_empty() {
    @fetch(edit tx, exits, Directory { homes: own.homes, granted: own.granted })
    exits = @walk(own, exits, edit keys)
  }

  // The mail came back, and left again. It may do that thousands of times, so the database is now
  // given the owner's entries, and follows it to the end.
  if not exits.is_empty() { @fetch(edit tx, exits, own) }
  while not exits.is_empty() {
    @followed.extend(exits)
    exits = @walk(own, exits, edit keys)
  }

  if keys.all(key => own.homes.has(key.domain)) { none } else { some(@joined(own, keys)) }
}

// Those that the owner forwards to come first, in the order of the owner's records. That decides
// where a refusal starts to name a loop.
fn Neighbors.joined(self, own: Directory, keys: Set<Address>) -> Directory {
  var all = Directory { homes: @known.homes }, order = Set<Address>()
  for domain, home in own.homes { all.homes[domain] = home }
  for _, entry in own.entries {
    for target in entry.targets() {
      if @followed.has(target) and @known.hop(target) is :handled_by(key) { order.add(key) }
    }
  }

  order.extend(@known.entries.keys() + own.entries.keys())
  for key in order {
    if keys.has(key) {
      all.entries[key] = own.entries.get(key) else @known.entries[key]
    }
  }

  all
}

// Adds the entries that mail for `starts` passes to `keys`. Returns where it couldn't be followed.
fn Neighbors.walk(
  self,
  own: Directory,
  starts: [Address],
  edit keys: Set<Address>,
) -> List<Address> {
  var pending = copy starts, exits = Set<Address>()
  while pending.pop() is some(address) {
    is_own = own.homes.has(address.domain)
    if not is_own and not @followed.has(address) {
      exits.add(address)
      continue
    }

    known = if is_own { own } else { @known }
    if known.hop(address) is :handled_by(key) and keys.add(key) {
      pending.extend(known.entries[key].targets())
    }
  }

  exits.into_list()
}

fn Neighbors.fetch(edit self, edit tx: Tx, exits: [Address], own: Directory) {
  found = reached_from(edit tx, exits, own)
  @followed.extend(exits)
  for domain, home in found.homes { @known.homes[domain] = home }
  for key, entry in found.entries {
    targets = entry.targets().filter_map(target => {
      if own.homes.has(target.domain) or own.granted.has(target.domain) { return some(target) }
      if found.hop(target) is :handled_by(next) { some(next) } else { none }
    })

    @known.entries[key] = Entry { ..entry, route: directory.forward_to(targets) }
    @followed.add(key)
  }
}

// Returns as much of the stored directories as mail for `starts` would pass through. Each customer
// numbers their own mailboxes, so here only an address tells two apart.
//
// In the domains of `unsaved`, the mail follows its entries instead, and those aren't returned.
fn reached_from(edit tx: Tx, starts: [Address], unsaved: Directory = Directory {}) -> Directory {
  (domains, entries) = (access.hosted_domains(), access.hosted_entries())
  homes = json.encode(unsaved.homes)
  forwards =
    json.encode(Map.of(unsaved.entries.keys(), key => (key, copy unsaved.entries[key].targets())))

  // The first row of `reached` names no entry, and stands for a forward to `starts`. Each other has
  // the key that would handle a target: its own, or else its catch-all's, which may not be there.
  // A key of `unsaved` has no account.
  //
  // Every entry is fetched by its whole key, in a subquery of its own. Given a join or a choice of
  // names, Postgres may read a whole domain for each target, or the whole table.
  rows = tx.all<EntryRow>("""
    with recursive unsaved (homes, forwards) as (select {homes}::text::jsonb, {forwards}::text::jsonb),
    reached (account_id, domain, name) as (
      select null::bigint, null::text, null::text
      union
      select d.account_id, d.home, case
        when d.account_id is null then
          case when (select forwards from unsaved) -> (split_part(t.address, '@', 1) || '@' || d.home) is null
            then '*' else split_part(t.address, '@', 1) end
        else coalesce(
          (select e.name from {entries} e
            where e.account_id = d.account_id and e.domain = d.home
              and e.name = split_part(t.address, '@', 1)),
          '*')
        end
      from reached r
      cross join unnest(case
        when r.domain is null then {starts}::text[]
        when r.account_id is null then
          array(select jsonb_array_elements_text((select forwards from unsaved) -> (r.name || '@' || r.domain)))
        else (select f.targets from {entries} f
          where f.account_id = r.account_id and f.domain = r.domain and f.name = r.name)
        end) as t (address)
      cross join lateral (
        select null::bigint as account_id, (select homes from unsaved) ->> split_part(t.address, '@', 2) as home
        where (select homes from unsaved) -> split_part(t.address, '@', 2) is not null
        union all
        select d.account_id, d.home from {domains} d where d.name = split_part(t.address, '@', 2)
          and (select homes from unsaved) -> d.name is null
        limit 1) d)
    select e.* from reached r cross join lateral (
      select * from {entries} e
      where e.account_id = r.account_id and e.domain = r.domain and e.name = r.name limit 1) e
    """)

  var known = Directory {}, named = Set.of(starts.map(start => start.domain))
  for _, entry in unsaved.entries { named.extend(entry.targets().map(target => target.domain)) }
  for found in rows {
    known.entries[found.key()] = found.entry()
    for target in found.targets { named.add(target.domain) }
  }

  for domain in tx.all<HostedDomain>("select * from {domains} where name = any({named})") {
    home = domain.home else panic("a hosted domain has a home")
    known.homes[domain.name] = home
    known.homes[home] = home
  }

  known
}
