// The query in entries_passed is a second copy of how an address is routed. These tests put random
// rows of four customers straight into the tables, and compare it with the plain model.
import fake_net
import random { Rng }
import server/db { Db, Schema }
import server/test_db
import ./database
import ./directory { Entry, Route }
import ./plain_routing
import ./refusals { Refusal }
import ./rows
import ./samples { at, domain }

with fake_net.Network = test_db.network(),
  Net = fake_net.FakeNet {},
  test_db.TestDb = test_db.new(database.Migrations.steps)

const owned_domains: [[Str]] = [["a1", "a2", "a3"], ["b1", "b2"], ["c1", "c2"], ["d1"]]

// One of these names sorts before `*`, and the others after it.
const entry_names: [Str] = ["*", "#", "x", "y"]
const target_names: [Str] = ["#", "x", "y", "stranger"]

fn every_address() -> List<Address> {
  domains = owned_domains.flat_map(own => copy own) + ["far"]
  domains.flat_map(short => target_names.map(name => at("{name}@{short}")))
}

// Each domain is its own home, or is merged into the first, or is only granted.
fn any_directory(edit rng: Rng, own: [Str]) -> Directory {
  var known = samples.directory_of(own[..1])
  for short in own[1..] {
    match rng.below(5) {
      0 => known.granted.add(domain(short))
      1 | 2 => known.homes[domain(short)] = domain(own[0])
      else => known.homes[domain(short)] = domain(short)
    }
  }

  addresses = every_address()
  for short in own.filter(short => known.homes.get(domain(short)) == domain(short)) {
    for name in entry_names {
      route: Route = match rng.below(10) {
        0 if name != "*" => :deleted
        1 if name != "*" => :mailbox(known.entries.size + 1)
        2..=7 => directory.forward_to(
          List.filled_by(1 + rng.below(2), _ => addresses[rng.below(addresses.size)])
        )
        else => continue
      }

      known.entries[at("{name}@{short}")] = Entry { route, is_reserved: route is not :forward(_) }
    }
  }

  known
}

// What's stored never has a loop.
fn any_world(edit rng: Rng) -> List<Directory> {
  var world = List<Directory>()
  while world.size < owned_domains.size {
    world.push(any_directory(edit rng, owned_domains[world.size]))
    if plain_routing.has_loop(plain_routing.joined(world)) { world.pop() }
  }

  world
}

fn store(edit tx: Tx, world: [Directory]) {
  for at, known in world {
    for insert in rows.customer_inserts(2 + at, "customer {at}", known) { tx.execute(insert) }
  }
}

test "the query fetches just the entries that mail passes, and its trace is the whole world's" (
  seed: u64,
) {
  set_time_limit(5m)
  var rng = random.new(seed)
  world = any_world(edit rng)
  everyone = plain_routing.joined(world)
  test_db.connect(connection => with db.Pool = db.new_pool(), Db = connection {
    db.transaction(tx => store(edit tx, world))
    db.snapshot(
      tx => for address in every_address() {
        fetched = reached_from(edit tx, [address])
        expect fetched.entries == Map.of(
          plain_routing.entries_passed(everyone, address),
          key => (key, everyone.entries[key]),
        )
        expect Trace.of(fetched, address) == Trace.of(everyone, address)
      }
    )
  })
}

// The owner's new directory is unrelated to the stored one, so no stale row can stand in for it.
test "a directory is refused just when it would close a loop among all the customers" (seed: u64) {
  set_time_limit(5m)
  var rng = random.new(seed)
  world = any_world(edit rng)
  test_db.connect(connection => with db.Pool = db.new_pool(), Db = connection {
    db.transaction(tx => store(edit tx, world))
    for _ in 0..40 {
      who = rng.below(world.size)
      own = any_directory(edit rng, owned_domains[who])

      // A domain is never removed, and Plan.of has already refused a loop of the owner's own.
      if world[who].homes.any((name, _) => not own.homes.has(name)) { continue }
      if plain_routing.has_loop(own) { continue }

      var next = copy world
      next[who] = own
      everyone = plain_routing.joined(next)
      named = db.snapshot(tx => loop_named(edit tx, world[who], own))
      expect (named is not none) == plain_routing.has_loop(everyone)
      if named is some(keys) {
        expect not keys.is_empty()
        expect keys.all(
          key => own.entries.has(key) and plain_routing.deliver(everyone, key) is none
        )
      }
    }
  })
}

fn loop_named(edit tx: Tx, before: Directory, after: Directory) -> List<Address>? {
  var neighbors = Neighbors()
  refuse_loops(edit tx, edit neighbors, before, after) catch Refusal(refusal) {
    return refusal.addresses
  }

  none
}
