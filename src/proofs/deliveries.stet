part of deliveries

spec fn route_reaches(known: Directory, route: Route, recipient: Recipient) -> Bool {
  match route {
    :mailbox(number) => recipient is :mailbox(end) and end == number
    :forward(targets) => any target in targets { reaches(known, target, recipient) }
    :deleted => false
  }
}

// Each entry that has been worked out has exactly the recipients that its route reaches.
spec fn is_right(known: Directory, by_key: RecipientsByKey) -> Bool {
  every key: Address, recipient: Recipient {
    if by_key.get(key) is some(found) {
      known.entries.get(key) is some(entry)
        and found.has(recipient) == route_reaches(known, entry.route, recipient)
    }
  }
}

// Says what an address reaches in terms of what its targets reach, with no count of hops.
proof fn one_hop(known: Directory, address: Address) {
  claim every recipient: Recipient {
    reaches(known, address, recipient)
      == if known.homes.has(address.domain) {
        route_for(known, address) is some(route) and route_reaches(known, route, recipient)
      } else {
        recipient is :outside(end) and end == address
      }
  } by {
    one_hop_to(known, address, recipient)
  }
}

proof fn one_hop_to(known: Directory, address: Address, recipient: Recipient) {
  claim reaches(known, address, recipient)
    == if known.homes.has(address.domain) {
      route_for(known, address) is some(route) and route_reaches(known, route, recipient)
    } else {
      recipient is :outside(end) and end == address
    }

  reached_in(known, address, recipient, Hops { count: 0 })
  if route_for(known, address) is some(:forward(targets)) {
    prove every target in targets {
      if reaches(known, target, recipient) { reaches(known, address, recipient) }
    } by {
      prove every hops: Hops {
        if reaches_within(known, target, recipient, hops.count) {
          reaches(known, address, recipient)
        }
      } by {
        reached_in(known, address, recipient, Hops { count: max(hops.count, 0) + 1 })
      }
    }

    prove every hops: Hops {
      if reaches_within(known, address, recipient, hops.count) {
        any target in targets { reaches(known, target, recipient) }
      }
    } by {
      prove every target in targets {
        if reaches_within(known, target, recipient, hops.count - 1) {
          reaches(known, target, recipient)
        }
      } by {
        reached_in(known, target, recipient, Hops { count: hops.count - 1 })
      }
    }
  }
}

proof fn reached_in(known: Directory, address: Address, recipient: Recipient, hops: Hops) {
  claim if reaches_within(known, address, recipient, hops.count) {
    reaches(known, address, recipient)
  }
}
