// Follows mail from one customer's domains into another's. Nothing else reads across customers.
import json
import sql
import server/db { Tx }
import ./access { HostedDomain, Support }
import ./directory { Directory }
import ./loops
import ./names { Address, Domain }
import ./outlines { Outline }
import ./refusals { refuse }
import ./reroutes
import ./storage { EntryRow }
import ./traces { Trace }

pub fn trace(edit tx: Tx, _: Support, start: Address) -> Trace {
  Trace.of(reached_from(edit tx, [start]), start)
}

// Fails if a change would close a loop through other customers' addresses. What's stored has none,
// so this follows only the mail that the change reroutes. The failure names only the owner's own.
pub fn refuse_loops(edit tx: Tx, edit neighbors: Neighbors, before: Directory, after: Directory) {
  starts = reroutes.new_targets(before, after).into_list()
  passed = neighbors.follow(edit tx, after, starts) else return

  _ = loops.forwarding_order(passed) catch refusal {
    fail refuse(refusal.reason, refusal.addresses.filter(key => after.homes.has(key.domain)))
  }
}

// ## Following an owner's mail before it's saved

// What one transaction has read of other customers' forwarding.
pub type Neighbors {
  outline: Outline = Outline(),

  // The addresses whose mail `outline` follows until it ends, or comes back to the owner.
  followed: Set<Address> = Set(),
}

pub fn Neighbors.new() -> Neighbors { Neighbors {} }

// Returns the entries that mail for `starts` would pass if `own` were saved, or none if all of them
// are the owner's. Other customers' are only in outline. It reads no others, and makes at most two
// fetches.
pub fn Neighbors.follow(edit self, edit tx: Tx, own: Directory, starts: [Address]) -> Directory? {
  var keys = Set<Address>()
  var exits = @walk(own, starts, edit keys)

  // Mail seldom comes back and leaves again, and the owner's forwards can be large. So the database
  // isn't sent those at first, and stops where the mail comes back.
  if not exits.is_empty() {
    @fetch(edit tx, exits, own, Unsaved.domains_of(own))
    exits = @walk(own, exits, edit keys)
  }

  // The mail did leave again. It may do that thousands of times, so the database is now sent the
  // owner's forwards too, and follows it to the end.
  if not exits.is_empty() {
    @fetch(edit tx, exits, own, Unsaved.all_of(own))
    @walk_to_the_end(own, exits, edit keys)
  }

  if keys.all(key => own.homes.has(key.domain)) { return none }
  @outline.joined(own, keys, first: @forwarded_to_by(own))
}

// Adds the entries that mail for `starts` passes to `keys`. Returns its exits, which are the
// addresses outside the owner's domains that haven't been followed yet.
fn Neighbors.walk(
  self,
  own: Directory,
  starts: [Address],
  edit keys: Set<Address>,
) -> List<Address> {
  var pending = copy starts, exits = Set<Address>()
  while pending.pop() is some(address) {
    if own.homes.has(address.domain) {
      if own.hop(address) is :handled_by(key) and keys.add(key) {
        pending.extend(own.entries[key].targets())
      }
    } else if not @followed.has(address) {
      exits.add(address)
    } else if @outline.handler_of(address) is some(key) and keys.add(key) {
      pending.extend(@outline.onward_from(key))
    }
  }

  exits.into_list()
}

// The database has already followed this mail through every exit, but it returns entries and
// doesn't say which exits it took. So each one that the walk meets is marked as followed, with no
// fetch.
fn Neighbors.walk_to_the_end(
  edit self,
  own: Directory,
  starts: [Address],
  edit keys: Set<Address>,
) {
  var exits = @walk(own, starts, edit keys)
  while not exits.is_empty() {
    @followed.extend(exits)
    exits = @walk(own, exits, edit keys)
  }
}

fn Neighbors.fetch(edit self, edit tx: Tx, exits: [Address], own: Directory, unsaved: Unsaved) {
  stored = reached_from(edit tx, exits, unsaved)
  @outline.add(stored, own)
  @followed.extend(exits)
  for key, _ in stored.entries { @followed.add(key) }
}

// Returns the keys of the outline's entries that the owner forwards to, in the order of the owner's
// records. That decides where a refusal starts to name a loop.
fn Neighbors.forwarded_to_by(self, own: Directory) -> Set<Address> {
  var keys = Set<Address>()
  for _, entry in own.entries {
    for target in entry.targets() {
      if @followed.has(target) and @outline.handler_of(target) is some(key) { keys.add(key) }
    }
  }

  keys
}

// ## Reading the rows

// An owner's records as a change would leave them. In these domains, mail follows `forwards` and
// not the stored entries, and it stops if they don't handle it.
data Unsaved { homes: Map<Domain, Domain> = Map(), forwards: Map<Address, [Address]> = Map() }

fn Unsaved.domains_of(own: Directory) -> Unsaved { Unsaved { homes: own.homes } }

// An entry that isn't a forward has no targets, but still keeps its mail from the catch-all.
fn Unsaved.all_of(own: Directory) -> Unsaved {
  var unsaved = Unsaved.domains_of(own)
  for key, entry in own.entries { unsaved.forwards[key] = entry.targets() }
  unsaved
}

// Returns as much of the stored directories as mail for `starts` would pass through. Each customer
// numbers their own mailboxes, so here only an address tells two apart.
fn reached_from(edit tx: Tx, starts: [Address], unsaved: Unsaved = Unsaved {}) -> Directory {
  var known = Directory {}, named = Set.of(starts.map(start => start.domain))
  for _, targets in unsaved.forwards { named.extend(targets.map(target => target.domain)) }
  for found in tx.all<EntryRow>(entries_passed(starts, unsaved)) {
    known.entries[found.key()] = found.entry()
    for target in found.targets { named.add(target.domain) }
  }

  known.homes = homes_of(edit tx, named)
  known
}

// Returns the home of each of `domains` that's hosted here, and has each home as its own.
fn homes_of(edit tx: Tx, domains: Set<Domain>) -> Map<Domain, Domain> {
  var homes = Map<Domain, Domain>()
  hosted = access.hosted_domains()
  for domain in tx.all<HostedDomain>("select * from {hosted} where name = any({domains})") {
    home = domain.home else panic("a hosted domain has a home")
    homes[domain.name] = home
    homes[home] = home
  }

  homes
}

// The query for the stored entries that mail for `starts` passes. Each row of `reached` has a kind:
// - 'start' is the first, which stands for a forward to `starts`.
// - 'stored' has the account and the key that would handle a target. That's the target's own, or
//   else its catch-all's, which may not be there.
// - 'unsaved' has such a key in the domains of `unsaved`. It's followed, but isn't returned.
//
// Each step lists a row's targets as `t`, finds each one's domain as `d`, and selects its key.
//
// Every entry is fetched by its whole key, in a subquery of its own. Given a join or a choice of
// names, Postgres may read a whole domain for each target, or the whole table.
fn entries_passed(starts: [Address], unsaved: Unsaved) -> sql.Statement<EntryRow> {
  (domains, entries) = (access.hosted_domains(), access.hosted_entries())
  (homes, forwards) = (json.encode(unsaved.homes), json.encode(unsaved.forwards))
  """
    with recursive unsaved (homes, forwards) as (select {homes}::text::jsonb, {forwards}::text::jsonb),
    reached (kind, account_id, domain, name) as (
      select 'start'::text, null::bigint, null::text, null::text
      union
      select d.kind, d.account_id, d.home, case d.kind
        when 'unsaved' then
          case when (select forwards from unsaved) -> (split_part(t.address, '@', 1) || '@' || d.home) is null
            then '*' else split_part(t.address, '@', 1) end
        when 'stored' then coalesce(
          (select e.name from {entries} e
            where e.account_id = d.account_id and e.domain = d.home
              and e.name = split_part(t.address, '@', 1)),
          '*')
        end
      from reached r
      cross join unnest(case r.kind
        when 'start' then {starts}::text[]
        when 'unsaved' then
          array(select jsonb_array_elements_text((select forwards from unsaved) -> (r.name || '@' || r.domain)))
        when 'stored' then (select f.targets from {entries} f
          where f.account_id = r.account_id and f.domain = r.domain and f.name = r.name)
        end) as t (address)
      cross join lateral (
        select 'unsaved'::text as kind, null::bigint as account_id,
          (select homes from unsaved) ->> split_part(t.address, '@', 2) as home
        where (select homes from unsaved) -> split_part(t.address, '@', 2) is not null
        union all
        select 'stored'::text, d.account_id, d.home from {domains} d
        where d.name = split_part(t.address, '@', 2) and (select homes from unsaved) -> d.name is null
        limit 1) d)
    select e.* from reached r cross join lateral (
      select * from {entries} e
      where e.account_id = r.account_id and e.domain = r.domain and e.name = r.name limit 1) e
    where r.kind = 'stored'
    """
}
