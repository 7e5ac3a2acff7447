// Keeps a deleted mailbox's mail out of the catch-alls. Its address always has an entry, but if
// that's a forward, it could lead to an address that has none.
import graph
import ./directory { Directory }
import ./meaning { Hops, avoids_catch_alls, forwarded_to, is_caught, meets_catch_all }
import ./names { Address }
import ./refusals { refuse }

// A directory that an earlier release saved may have such a path already. Its changes aren't
// refused for that, or its owner couldn't mend two paths one at a time.
pub fn refuse_new_falls(before: Directory, after: Directory) {
  claim fails == (avoids_catch_alls(before) and not avoids_catch_alls(after))

  caught = caught_targets(after)
  if not caught.is_empty() and caught_targets(before).is_empty() {
    fail refuse(:falls_into_catch_all, caught)
  }
}

// Returns the addresses at which a catch-all takes mail that was sent to a reserved one.
fn caught_targets(known: Directory) -> List<Address> {
  claim result.is_empty() == avoids_catch_alls(known)

  reserved = known.addresses().into_list().filter(address => known.is_reserved(address))
  passed = graph.reachable(reserved, address => next_addresses(known, address))
  caught = passed.keys().filter(address => {
    known.entry_of(address) is none and known.hop(address) is :handled_by(_)
  })

  if caught.is_empty() {
    prove every address in passed {
      every next in forwarded_to(known, address) { passed.has(next) }
    }

    prove every address: Address, hops: Hops {
      if passed.has(address) { not meets_catch_all(known, address, hops.count) }
    } by {
      closed_set_is_clear(known, passed, address, hops.count)
    }
  } else {
    prove if avoids_catch_alls(known) {
      every at in 0..passed.keys().size { not is_caught(known, passed.keys()[at]) }
    } by {
      prove every at in 0..passed.keys().size { not is_caught(known, passed.keys()[at]) } by {
        search_stays_clear(known, passed.keys(), at, Hops { count: 0 })
      }
    }
  }

  caught
}

fn next_addresses(known: Directory, address: Address) -> List<Address> {
  claim result == forwarded_to(known, address)

  if known.hop(address) is :handled_by(key) { copy known.entries[key].targets() } else { [] }
}

// Mail can't leave a set that has all of its members' targets.
proof fn closed_set_is_clear(known: Directory, passed: Set<Address>, from: Address, hops: Int) {
  require every address in passed {
    not is_caught(known, address)
      and every next in forwarded_to(known, address) { passed.has(next) }
  }

  claim if passed.has(from) { not meets_catch_all(known, from, hops) }
  decreases hops

  if hops > 0 and passed.has(from) {
    prove every next in forwarded_to(known, from) {
      not meets_catch_all(known, next, hops - 1)
    } by {
      closed_set_is_clear(known, passed, next, hops - 1)
    }
  }
}

// If an address that the search found met a catch-all, so would the one that led to it.
proof fn search_stays_clear(known: Directory, found: [Address], at: Int, hops: Hops) {
  require avoids_catch_alls(known), 0 <= at < found.size, hops.count >= 0
  require every i, address in found {
    meaning.is_reserved(known, address)
      or any earlier in 0..i { forwarded_to(known, found[earlier]).has(address) }
  }

  claim not meets_catch_all(known, found[at], hops.count)
  decreases at

  prove every earlier in 0..at { not meets_catch_all(known, found[earlier], hops.count + 1) } by {
    search_stays_clear(known, found, earlier, Hops { count: hops.count + 1 })
  }
}
