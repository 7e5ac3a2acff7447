// Compares where mail goes before a change and after it.
import ./deliveries { Deliveries }
import ./directory { Directory, Recipient }
import ./meaning { Hops, delivers, has_own_entry, reaches, reaches_within }
import ./names { Address, Name, catch_all_of }
import ./refusals { refuse }

// The most gains and losses that one change can have. A customer's quotas keep them below this,
// unless a merger moves thousands of names out of a catch-all that has many recipients.
const max_differences = 250_000

pub data Effect { gains: Set<Recipient>, loses: Set<Recipient> }

pub type Effects = Map<Address, Effect>

// An address that has no entry, before or after, is listed as the `*` of its domain.
pub spec fn listed_as(before: Directory, after: Directory, address: Address) -> Address {
  if has_own_entry(before, address) or has_own_entry(after, address) { return address }
  Address { name: Name.unknown(), domain: address.domain }
}

// Whether the effects that are listed under `listed` are just what happens to `address`.
spec fn describes(
  effects: Effects,
  listed: Address,
  before: Directory,
  after: Directory,
  address: Address,
) -> Bool {
  every recipient: Recipient {
    (effects.get(listed) is some(effect) and effect.gains.has(recipient))
        == (delivers(after, address, recipient) and not delivers(before, address, recipient))
      and (effects.get(listed) is some(effect) and effect.loses.has(recipient))
        == (delivers(before, address, recipient) and not delivers(after, address, recipient))
  }
}

// Every address that could be written in one of the owner's domains, even a new one, has its gains
// and losses listed, and nothing is listed that isn't so.
pub spec fn are_exact(effects: Effects, before: Directory, after: Directory) -> Bool {
  every address: Address {
    describes(effects, listed_as(before, after, address), before, after, address)
      and if effects.get(address) is some(effect) {
        describes(effects, address, before, after, address)
          and not (effect.gains.is_empty() and effect.loses.is_empty())
      }
  }
}

pub fn compare(before: Deliveries, after: Deliveries, limit: Size = max_differences) -> Effects {
  require every domain, _ in before.known.homes { after.known.homes.has(domain) }
  claim if succeeds { are_exact(result, before.known, after.known) }

  addresses = addresses_to_compare(before.known, after.known).into_list()
  var effects = Effects(), differences = 0
  for at, address in addresses {
    invariant every done in addresses[..at] {
      describes(effects, done, before.known, after.known, done)
    }

    invariant every listed, effect in effects {
      describes(effects, listed, before.known, after.known, listed)
        and not (effect.gains.is_empty() and effect.loses.is_empty())
    }

    effect = effect_on(before, after, address)
    differences += effect.gains.size + effect.loses.size
    if differences > limit { fail refuse(:too_many_effects) }
    if not (effect.gains.is_empty() and effect.loses.is_empty()) { effects[address] = effect }
  }

  prove every address: Address {
    if after.known.homes.has(address.domain) {
      describes(
        effects,
        listed_as(before.known, after.known, address),
        before.known,
        after.known,
        address,
      )
    }
  } by {
    prove addresses.has(listed_as(before.known, after.known, address))
    unknown_names_are_alike(before.known, address)
    unknown_names_are_alike(after.known, address)
  }

  effects
}

fn effect_on(before: Deliveries, after: Deliveries, address: Address) -> Effect {
  claim every recipient: Recipient {
    result.gains.has(recipient)
      == (delivers(after.known, address, recipient)
        and not delivers(before.known, address, recipient))
  }

  claim every recipient: Recipient {
    result.loses.has(recipient)
      == (delivers(before.known, address, recipient)
        and not delivers(after.known, address, recipient))
  }

  (was, now) = (own_recipients(before, address), own_recipients(after, address))
  Effect { gains: now.difference(was), loses: was.difference(now) }
}

// An address in a domain that's being added counts as having bounced until now.
fn own_recipients(deliveries: Deliveries, address: Address) -> Set<Recipient> {
  claim every recipient: Recipient {
    result.has(recipient) == delivers(deliveries.known, address, recipient)
  }

  if deliveries.known.homes.has(address.domain) { deliveries.recipients(address) } else { Set() }
}

fn addresses_to_compare(before: Directory, after: Directory) -> Set<Address> {
  claim every address: Address {
    if after.homes.has(address.domain) { result.has(listed_as(before, after, address)) }
  }

  var addresses = before.addresses().union(after.addresses())
  for domain, _ in after.homes {
    invariant every address: Address {
      if after.homes.has(address.domain) {
        if has_own_entry(before, address) or has_own_entry(after, address) {
          addresses.has(address)
        }
      }
    }

    invariant every done, _ in after.homes { _rest.has(done) or addresses.has(catch_all_of(done)) }

    addresses.add(catch_all_of(domain))
  }

  addresses
}

proof fn unknown_names_are_alike(known: Directory, address: Address) {
  claim if known.homes.has(address.domain) and not has_own_entry(known, address) {
    every recipient: Recipient {
      reaches(known, address, recipient)
        == reaches(known, Address { name: Name.unknown(), domain: address.domain }, recipient)
    }
  }
}
