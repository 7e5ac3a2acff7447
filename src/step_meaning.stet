// Where a batch's changes send each domain and each mailbox. Like meaning.stet, this is only for
// claims. It reads what the owner sent, and none of the states in between.
import ./changes { Step }
import ./directory { Directory }
import ./meaning { mailbox_at }
import ./mergers { name_given }
import ./names { Address, Domain, Name }

// A domain that hasn't been added will be its own home.
pub spec fn home_in(known: Directory, domain: Domain) -> Domain {
  known.homes.get(domain) else domain
}

pub spec fn next_home(step: Step, home: Domain) -> Domain {
  if step is :merge(merger) and home == merger.source { merger.target } else { home }
}

pub spec fn home_after(steps: [Step], before: Directory, domain: Domain) -> Domain {
  last = steps.last() else return home_in(before, domain)
  next_home(last, home_after(steps[..steps.size - 1], before, domain))
}

pub spec fn next_name(step: Step, key: Address) -> Name {
  if step is :merge(merger) {
    name_given(merger, merger.answers, key) else key.name
  } else {
    key.name
  }
}

// Returns the name that the mailbox at `address` ends with, or none if a deletion names it. A
// deletion uses the name that it has at that point, in any domain that's been merged with its own.
pub spec fn name_after(steps: [Step], before: Directory, address: Address) -> Name? {
  last = steps.last() else return address.name
  earlier = steps[..steps.size - 1]
  name = name_after(earlier, before, address) else return none
  home = home_after(earlier, before, address.domain)
  if last is :delete_mailbox(deletion)
      and deletion.address.name == name
      and home_after(earlier, before, deletion.address.domain) == home {
    return none
  }

  next_name(last, Address { name, domain: home })
}

// Each domain is where the mergers send it, so no other is moved.
pub spec fn places_domains(steps: [Step], before: Directory, after: Directory) -> Bool {
  every domain: Domain {
    home_in(after, domain) == home_after(steps, before, domain)
      and if before.homes.has(domain) { after.homes.has(domain) }
  }
}

// Each mailbox that no deletion names is at its address, or at the one that the mergers give it.
pub spec fn places_mailboxes(steps: [Step], before: Directory, after: Directory) -> Bool {
  every address: Address {
    if mailbox_at(before, address) is some(number)
        and name_after(steps, before, address) is some(name) {
      mailbox_at(after, Address { name, domain: address.domain }) == number
    }
  }
}

pub spec fn joins_domains(steps: [Step], after: Directory) -> Bool {
  every step in steps {
    if step is :merge(merger) { meaning.are_merged(after, merger.source, merger.target) }
  }
}

pub spec fn marks_deletions(steps: [Step], after: Directory) -> Bool {
  every step in steps {
    if step is :delete_mailbox(deletion) { meaning.is_reserved(after, deletion.address) }
  }
}

// The same for one step, from the state that it starts in.
pub spec fn moves_domains(step: Step, before: Directory, after: Directory) -> Bool {
  every domain: Domain {
    home_in(after, domain) == next_home(step, home_in(before, domain))
  }
}

pub spec fn moves_mailboxes(step: Step, before: Directory, after: Directory) -> Bool {
  every address: Address {
    if mailbox_at(before, address) is some(number) {
      key = Address { name: address.name, domain: home_in(before, address.domain) }
      mailbox_at(after, Address { name: next_name(step, key), domain: address.domain }) == number
        or (step is :delete_mailbox(deletion)
          and deletion.address.name == key.name
          and home_in(before, deletion.address.domain) == key.domain)
    }
  }
}
