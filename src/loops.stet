// Finds forwarding loops.
import graph
import ./directory { Directory }
import ./meaning { forwarded_to, has_no_loop, leads_to }
import ./names { Address }
import ./refusals { refuse }

// Returns the entries' keys, each after all of those that it forwards to. Fails if there's a loop.
pub fn forwarding_order(known: Directory) -> List<Address> {
  claim if succeeds { has_no_loop(known) }

  var edges = List<(Address, Address)>()
  for key, entry in known.entries {
    for target in entry.targets() {
      if known.hop(target) is :handled_by(next) { edges.push((key, next)) }
    }
  }

  order = match graph.dependency_order(known.entries.keys(), edges) {
    :sorted(keys) => keys
    :cycle(addresses) => fail refuse(:forwarding_loop, addresses)
  }

  var ranks = Map<Address, Int>()
  for rank, key in order { ranks[key] = rank }
  if not always_descends(known, ranks) { panic("the entries were sorted wrongly") }

  proof descent_has_no_loop(known, ranks)
  order
}

// An address that no entry handles ranks below them all.
fn rank_of(known: Directory, ranks: Map<Address, Int>, address: Address) -> Int {
  if known.hop(address) is :handled_by(key) { ranks.get(key) else -1 } else { -1 }
}

fn always_descends(known: Directory, ranks: Map<Address, Int>) -> Bool {
  every key, entry in known.entries {
    ranks.get(key) is some(rank)
      and entry.targets().all(target => rank_of(known, ranks, target) < rank)
  }
}

proof fn descent_has_no_loop(known: Directory, ranks: Map<Address, Int>) {
  require always_descends(known, ranks)
  claim has_no_loop(known)

  prove every address: Address, hops: meaning.Hops {
    not leads_to(known, address, address, hops.count)
  } by {
    path_descends(known, ranks, address, address, hops.count)
  }
}

proof fn path_descends(
  known: Directory,
  ranks: Map<Address, Int>,
  from: Address,
  to: Address,
  hops: Int,
) {
  require always_descends(known, ranks)
  claim if leads_to(known, from, to, hops) {
    rank_of(known, ranks, to) < rank_of(known, ranks, from)
  }

  decreases hops

  if hops > 0 {
    // The first forward lowers the rank, and by induction so does the rest of the path.
    prove every next in forwarded_to(known, from) {
      rank_of(known, ranks, next) < rank_of(known, ranks, from)
    }

    prove every next in forwarded_to(known, from) {
      if leads_to(known, next, to, hops - 1) {
        rank_of(known, ranks, to) < rank_of(known, ranks, next)
      }
    } by {
      path_descends(known, ranks, next, to, hops - 1)
    }
  }
}
