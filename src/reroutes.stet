// Says where a change sends mail that it didn't before. Any new loop passes one of those addresses,
// so no other forward has to be followed through other customers.
import ./directory { Directory }
import ./meaning { forwarded_to }
import ./names { Address, Domain }

pub fn new_targets(before: Directory, after: Directory) -> Set<Address> {
  claim every address: Address, target: Address {
    if forwarded_to(after, address).has(target) and not forwarded_to(before, address).has(target) {
      result.has(target)
    }
  }

  // A home's entries serve each domain that joins it, and its catch-all each name that's removed.
  var joined = Set<Domain>(), vacated = Set<Domain>()
  for domain, home in after.homes {
    invariant every done, now in after.homes {
      _rest.has(done) or before.homes.get(done) == now or joined.has(now)
    }

    if before.homes.get(domain) != home { joined.add(home) }
  }

  for key, _ in before.entries {
    invariant every done, _ in before.entries {
      _rest.has(done) or after.entries.has(done) or vacated.has(done.domain)
    }

    if not after.entries.has(key) { vacated.add(key.domain) }
  }

  var found = Set<Address>()
  for key, entry in after.entries {
    invariant every done, now in after.entries {
      _rest.has(done) or every target in now.targets() {
        found.has(target)
          or (not joined.has(done.domain)
            and not (done.name.is_unknown() and vacated.has(done.domain))
            and targets_at(before, done).has(target))
      }
    }

    serves_more = joined.has(key.domain) or (key.name.is_unknown() and vacated.has(key.domain))
    had = if serves_more { [] } else { targets_at(before, key) }
    if had != entry.targets() {
      found.add_all(Set.of(entry.targets()).difference(Set.of(had)))
    }
  }

  prove every address: Address, target: Address {
    if forwarded_to(after, address).has(target) and not found.has(target) {
      forwarded_to(before, address).has(target)
    }
  } by {
    spec home = after.homes[address.domain]
    spec own = Address { name: address.name, domain: home }
    spec key = if after.entries.has(own) { own } else { names.catch_all_of(home) }
    prove after.entries.has(key) and after.entries[key].targets().has(target)
    prove not joined.has(home) and targets_at(before, key).has(target)
    prove before.homes.get(address.domain) == home
    prove key == own or not before.entries.has(own)
  }

  found
}

fn targets_at(known: Directory, key: Address) -> [Address] {
  if known.entries.get(key) is some(entry) { entry.targets() } else { [] }
}
