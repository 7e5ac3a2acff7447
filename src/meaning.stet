// What it means for mail to arrive, or to loop. These definitions are only for claims, and they
// call none of the code that they judge.
import ./directory { Directory, MailboxNumber, Recipient, Route }
import ./names { Address, Domain, Name }

// An address's own entry decides, and without one, the catch-all of its home domain does.
pub spec fn route_for(known: Directory, address: Address) -> Route? {
  home = known.homes.get(address.domain) else return none
  if known.entries.get(Address { name: address.name, domain: home }) is some(own) {
    return own.route
  }

  known.entries.get(Address { name: Name.unknown(), domain: home })?.route
}

pub spec fn forwarded_to(known: Directory, address: Address) -> [Address] {
  if route_for(known, address) is some(:forward(targets)) { targets } else { [] }
}

// Whether mail for `from` gets to `to` after at least one forward, and at most `hops`.
pub spec fn leads_to(known: Directory, from: Address, to: Address, hops: Int) -> Bool {
  decreases hops

  hops > 0
    and any next in forwarded_to(known, from) { next == to or leads_to(known, next, to, hops - 1) }
}

// A number of forwards, which has no upper limit.
pub spec data Hops { count: Int }

pub spec fn has_no_loop(known: Directory) -> Bool {
  every address: Address, hops: Hops { not leads_to(known, address, address, hops.count) }
}

pub spec fn reaches_within(
  known: Directory,
  address: Address,
  recipient: Recipient,
  hops: Int,
) -> Bool {
  decreases hops

  if not known.homes.has(address.domain) { return recipient is :outside(end) and end == address }
  match route_for(known, address) {
    some(:mailbox(number)) => recipient is :mailbox(end) and end == number
    some(:forward(targets)) => hops > 0
      and any next in targets { reaches_within(known, next, recipient, hops - 1) }
    some(:deleted) | none => false
  }
}

// Whether `recipient` is one of the final recipients of mail for `address`.
pub spec fn reaches(known: Directory, address: Address, recipient: Recipient) -> Bool {
  any hops: Hops { reaches_within(known, address, recipient, hops.count) }
}

// The same, as the owner is shown it: a domain that isn't theirs yet counts as bouncing its mail.
pub spec fn delivers(known: Directory, address: Address, recipient: Recipient) -> Bool {
  known.homes.has(address.domain) and reaches(known, address, recipient)
}

pub spec fn has_own_entry(known: Directory, address: Address) -> Bool {
  known.homes.get(address.domain) is some(home)
    and known.entries.has(Address { name: address.name, domain: home })
}

// An address exists if it has an entry, or if a catch-all takes its mail.
pub spec fn exists(known: Directory, address: Address) -> Bool {
  route_for(known, address) is not none
}

pub spec fn keeps_recipients(before: Directory, after: Directory) -> Bool {
  every address: Address, recipient: Recipient {
    if exists(before, address) {
      reaches(after, address, recipient) == reaches(before, address, recipient)
    }
  }
}

// Each address that has ever been a mailbox's still has an entry of its own, which says so.
pub spec fn keeps_reservations(before: Directory, after: Directory) -> Bool {
  every address: Address {
    if is_reserved(before, address) { is_reserved(after, address) }
  }
}

pub spec fn is_reserved(known: Directory, address: Address) -> Bool {
  known.homes.get(address.domain) is some(home)
    and known.entries.get(Address { name: address.name, domain: home }) is some(entry)
    and entry.is_reserved
}

pub spec fn is_caught(known: Directory, address: Address) -> Bool {
  exists(known, address) and not has_own_entry(known, address)
}

// Whether a catch-all takes mail for `address`, at once or after at most `hops` forwards.
pub spec fn meets_catch_all(known: Directory, address: Address, hops: Int) -> Bool {
  decreases hops

  is_caught(known, address)
    or (hops > 0
      and any next in forwarded_to(known, address) { meets_catch_all(known, next, hops - 1) })
}

pub spec fn gets_caught(known: Directory, address: Address) -> Bool {
  any hops: Hops { meets_catch_all(known, address, hops.count) }
}

// Whether this address has ever been a mailbox's, and a catch-all takes its mail.
pub spec fn falls(known: Directory, address: Address) -> Bool {
  is_reserved(known, address) and gets_caught(known, address)
}

pub spec fn adds_no_fall(before: Directory, after: Directory) -> Bool {
  every address: Address {
    if falls(after, address) { falls(before, address) }
  }
}

// Returns the mailbox that has this address as its own.
pub spec fn mailbox_at(known: Directory, address: Address) -> MailboxNumber? {
  home = known.homes.get(address.domain) else return none
  entry = known.entries.get(Address { name: address.name, domain: home }) else return none
  if entry.route is :mailbox(number) { some(number) } else { none }
}

// A record isn't enough: one of the owner's addresses has to deliver to it.
pub spec fn has_mailbox(known: Directory, number: MailboxNumber) -> Bool {
  any address: Address { mailbox_at(known, address) == number }
}

pub spec fn keeps_mailboxes(before: Directory, after: Directory) -> Bool {
  every address: Address {
    if mailbox_at(before, address) is some(number) { has_mailbox(after, number) }
  }
}

// Each mailbox still has all of its addresses, except the one at `deleted`.
pub spec fn leaves_mailboxes(before: Directory, after: Directory, deleted: Address?) -> Bool {
  every address: Address {
    if mailbox_at(before, address) is some(number) {
      mailbox_at(after, address) == number
        or (deleted is some(named)
          and named.name == address.name
          and are_merged(before, named.domain, address.domain))
    }
  }
}

pub spec fn behave_as_one(known: Directory, first: Domain, second: Domain) -> Bool {
  every name: Name, recipient: Recipient {
    reaches(known, Address { name, domain: first }, recipient)
      == reaches(known, Address { name, domain: second }, recipient)
  }
}

// Each name that both of these homes have is among `answered`, or has the same recipients in both.
pub spec fn differences_are_answered(
  known: Directory,
  first: Domain,
  second: Domain,
  answered: [Name],
) -> Bool {
  every name: Name, recipient: Recipient {
    (one, other) = (Address { name, domain: first }, Address { name, domain: second })
    if known.entries.has(one) and known.entries.has(other) and not answered.has(name) {
      reaches(known, one, recipient) == reaches(known, other, recipient)
    }
  }
}

// Two domains that share a home have the same entries, now and after any that are added.
pub spec fn are_merged(known: Directory, first: Domain, second: Domain) -> Bool {
  known.homes.has(first) and known.homes.get(first) == known.homes.get(second)
}

pub spec fn merged_domains_are_one(known: Directory) -> Bool {
  every first: Domain, second: Domain {
    if are_merged(known, first, second) { behave_as_one(known, first, second) }
  }
}

// No domain is dropped, and those that were merged stay so.
pub spec fn keeps_mergers(before: Directory, after: Directory) -> Bool {
  every first: Domain, second: Domain {
    if are_merged(before, first, second) { are_merged(after, first, second) }
  }
}

// The two domains are merged, with all that were merged into either, and no other domain moves.
pub spec fn unites(before: Directory, after: Directory, source: Domain, target: Domain) -> Bool {
  are_merged(after, source, target) and every domain: Domain {
    if are_merged(before, domain, source) or are_merged(before, domain, target) {
      after.homes.get(domain) == target
    } else {
      after.homes.get(domain) == before.homes.get(domain)
    }
  }
}

pub proof fn one_home_behaves_as_one(known: Directory) { claim merged_domains_are_one(known) }
