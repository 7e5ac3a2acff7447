// Keeps a deleted mailbox's mail out of the catch-alls. Its address always has an entry, but if
// that's a forward, it could lead to an address that has none.
import graph
import ./deliveries { Deliveries }
import ./directory { Directory }
import ./meaning { Hops, adds_no_fall, falls, forwarded_to, gets_caught, meets_catch_all }
import ./names { Address }
import ./refusals { refuse }

// An earlier release may have let an address fall already. A change isn't refused for that one, or
// its owner couldn't mend two of them one at a time.
pub fn refuse_new_falls(before: Deliveries, after: Deliveries) {
  claim fails == not adds_no_fall(before.known, after.known)

  falling = falling_addresses(after)
  if falling.is_empty() { return }

  added = falling.difference(falling_addresses(before))
  if not added.is_empty() {
    // Naming one of them spares the prover a long search.
    prove falls(after.known, added.keys()[0]) and not falls(before.known, added.keys()[0])
    fail refuse(:falls_into_catch_all, caught_targets(after.known, added.into_list()))
  }
}

// For each entry, whether a catch-all takes any of the mail that it forwards.
type Leaks = Map<Address, Bool>

spec fn are_right(known: Directory, leaks: Leaks) -> Bool {
  every key, has_leak in leaks {
    known.entries.get(key) is some(entry)
      and has_leak == any target in entry.targets() { gets_caught(known, target) }
  }
}

fn falling_addresses(deliveries: Deliveries) -> Set<Address> {
  claim every address: Address { result.has(address) == falls(deliveries.known, address) }

  known = deliveries.known
  var leaks = Leaks()
  for key in deliveries.order {
    invariant are_right(known, leaks)

    leaks[key] = known.entries[key].targets().any(target => is_leaky(known, leaks, target))
  }

  var falling = Set<Address>()
  for address in known.addresses() {
    if known.is_reserved(address) and is_leaky(known, leaks, address) { falling.add(address) }
  }

  falling
}

// The address's own entry, if it has one, has to be in `leaks` already.
fn is_leaky(known: Directory, leaks: Leaks, address: Address) -> Bool {
  proved require are_right(known, leaks)
  claim result == gets_caught(known, address)

  proof one_hop(known, address)
  :handled_by(key) = known.hop(address) else return false
  known.entry_of(address) is none or leaks[key]
}

// Returns the addresses at which a catch-all first takes mail that was sent to one of `starts`.
// Going on from each would read that catch-all's targets again, and no quota limits that product.
fn caught_targets(known: Directory, starts: [Address]) -> List<Address> {
  passed = graph.reachable(starts, address => own_targets(known, address))
  passed.keys().filter(address => {
    known.entry_of(address) is none and known.hop(address) is :handled_by(_)
  })
}

fn own_targets(known: Directory, address: Address) -> List<Address> {
  if known.entry_of(address) is some(entry) { copy entry.targets() } else { [] }
}

// Says whether mail gets caught in terms of the address's targets, with no count of hops.
proof fn one_hop(known: Directory, address: Address) {
  claim gets_caught(known, address)
    == (meaning.is_caught(known, address)
      or any next in forwarded_to(known, address) { gets_caught(known, next) })

  caught_in(known, address, Hops { count: 0 })
  prove every next in forwarded_to(known, address) {
    if gets_caught(known, next) { gets_caught(known, address) }
  } by {
    prove every hops: Hops {
      if meets_catch_all(known, next, hops.count) { gets_caught(known, address) }
    } by {
      caught_in(known, address, Hops { count: max(hops.count, 0) + 1 })
    }
  }

  prove every hops: Hops {
    if meets_catch_all(known, address, hops.count) and not meaning.is_caught(known, address) {
      any next in forwarded_to(known, address) { gets_caught(known, next) }
    }
  } by {
    prove every next in forwarded_to(known, address) {
      if meets_catch_all(known, next, hops.count - 1) { gets_caught(known, next) }
    } by {
      caught_in(known, next, Hops { count: hops.count - 1 })
    }
  }
}

proof fn caught_in(known: Directory, address: Address, hops: Hops) {
  claim if meets_catch_all(known, address, hops.count) { gets_caught(known, address) }
}
