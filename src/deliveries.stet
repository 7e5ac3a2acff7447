// The final recipients of every address in a directory.
part proofs/deliveries

import ./directory { Directory, Recipient, Route }
import ./loops
import ./meaning { Hops, has_no_loop, reaches, reaches_within, route_for }
import ./names { Address }
import ./refusals { refuse }

// A customer's quota. Each target of a forward counts once for each of its final recipients, and
// that's repeated for each domain that shares the forward. So it limits the work of any change.
pub const max_deliveries = 100_000

type RecipientsByKey = Map<Address, Set<Recipient>>

pub type Deliveries {
  pub readonly known: Directory,

  // The entries' keys, each after all of those that it forwards to.
  pub readonly order: List<Address>,
  by_key: RecipientsByKey,
}
  claim has_no_loop(@known)
  claim is_right(@known, @by_key)

// Fails if the directory has a loop, or is over the quota.
pub fn Deliveries.of(take known: Directory, quota: Size = max_deliveries) -> Deliveries {
  claim if succeeds { identical(result.known, known) }

  order = loops.forwarding_order(known)
  var by_key = RecipientsByKey(), used = 0
  for key in order {
    route = known.entries[key].route
    if route is :forward(targets) {
      spellings = known.homes.count((_, home) => home == key.domain)
      used += spellings * targets.sum(target => deliveries_through(known, by_key, target))
      if used > quota { fail refuse(:too_many_deliveries) }
    }

    by_key[key] = route_recipients(known, by_key, route)
  }

  Deliveries { known, order, by_key }
}

pub fn Deliveries.recipients(self, address: Address) -> Set<Recipient> {
  claim every recipient: Recipient { result.has(recipient) == reaches(@known, address, recipient) }

  address_recipients(@known, @by_key, address)
}

// A target that reaches nobody still counts.
fn deliveries_through(known: Directory, by_key: RecipientsByKey, target: Address) -> Int {
  if known.hop(target) is :handled_by(key) { max(by_key[key].size, 1) } else { 1 }
}

fn route_recipients(known: Directory, by_key: RecipientsByKey, route: Route) -> Set<Recipient> {
  proved require is_right(known, by_key)
  claim every recipient: Recipient {
    result.has(recipient) == route_reaches(known, route, recipient)
  }

  var found = Set<Recipient>()
  match route {
    :mailbox(number) => found.add(:mailbox(number))
    :forward(targets) => for at, target in targets {
      invariant every recipient: Recipient {
        found.has(recipient) == any done in targets[..at] { reaches(known, done, recipient) }
      }

      found.add_all(address_recipients(known, by_key, target))
    }
    :deleted => {}
  }

  found
}

// The entry that handles the address has to be in `by_key` already.
fn address_recipients(
  known: Directory,
  by_key: RecipientsByKey,
  address: Address,
) -> Set<Recipient> {
  proved require is_right(known, by_key)
  claim every recipient: Recipient { result.has(recipient) == reaches(known, address, recipient) }

  proof one_hop(known, address)
  match known.hop(address) {
    :leaves => Set.of([Recipient.outside(address)])
    :bounces => Set()
    :handled_by(key) => by_key[key]
  }
}
