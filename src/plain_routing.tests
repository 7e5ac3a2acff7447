// Where mail should go, found by walking the records one by one, and what that means for a change.
// With plain_changes.tests, this is the plain model. It calls nothing that it judges.
import ./changes { Change }
import ./directory { Directory, Route }
import ./names { Address }
import ./plain_changes { own_route }
import ./reports { ShownRecipient }
import ./samples { name_of }

fn route(known: Directory, address: Address) -> Route? {
  own_route(known, address) else own_route(known, Address { ..address, name: name_of("*") })
}

// Returns where the mail ends up, or none if it meets a loop.
pub fn deliver(known: Directory, address: Address, passed: [Address] = []) -> Set<ShownRecipient>? {
  if passed.has(address) { return none }
  home = known.homes.get(address.domain) else return Set.of([ShownRecipient { address }])

  var ends = Set<ShownRecipient>()
  match route(known, address) {
    some(:mailbox(mailbox)) =>
      ends.add(ShownRecipient { address: Address { ..address, domain: home }, mailbox })
    some(:forward(targets)) => for target in targets {
      ends.add_all(try deliver(known, target, passed + [address]))
    }
    some(:deleted) | none => {}
  }

  ends
}

pub fn ends_of(known: Directory, address: Address) -> List<ShownRecipient> {
  (deliver(known, address) else panic("a loop was let through")).into_list()
    .sorted_by(end => end.address)
}

// A mailbox is the same recipient at any address.
pub fn without(ends: [ShownRecipient], others: [ShownRecipient]) -> List<ShownRecipient> {
  ends.filter(end => not others.any(other => {
    other.mailbox == end.mailbox and (end.mailbox is not none or other.address == end.address)
  }))
}

pub fn meets_catch_all(known: Directory, address: Address) -> Bool {
  some(:forward(targets)) = route(known, address) else return false
  own_route(known, address) is none or targets.any(target => meets_catch_all(known, target))
}

pub fn has_loop(known: Directory) -> Bool {
  known.entries.keys().any(key => deliver(known, key) is none)
}

// Returns several customers' directories as one, as their mail sees them.
pub fn joined(directories: [Directory]) -> Directory {
  var all = Directory {}
  for known in directories {
    for domain, home in known.homes { all.homes[domain] = home }
    for key, entry in known.entries { all.entries[key] = entry }
  }

  all
}

// Returns the key of each entry that handles mail for `address` on its way.
pub fn entries_passed(known: Directory, address: Address) -> List<Address> {
  ([address] + plain_changes.all_stops(known, address)).filter_map(stop => {
    name = if own_route(known, stop) is none { name_of("*") } else { stop.name }
    key = Address { name, domain: try known.homes.get(stop.domain) }
    if known.entries.has(key) { some(key) } else { none }
  })
}

// ## What a change does to mail

// Returns the code of each refusal that fits a change. It has to be accepted if there's none.
pub fn refusals_for(known: Directory, change: Change) -> List<Text> {
  faults = plain_changes.faults(known, change)
  if not faults.is_empty() { return faults }
  after = plain_changes.changed(known, change)
  if has_loop(after) { return ["forwarding_loop"] }
  falls = after.entries.any((key, entry) => entry.is_reserved and meets_catch_all(after, key))
  if falls { ["falls_into_catch_all"] } else { [] }
}

// Whether any of `world` that exists would gain or lose a recipient.
pub fn needs_approval(before: Directory, after: Directory, world: [Address]) -> Bool {
  world.any(address => {
    (was, now) = (ends_of(before, address), ends_of(after, address))
    route(before, address) is not none and not (without(now, was) + without(was, now)).is_empty()
  })
}

// Returns the addresses that a change reroutes. For a merger, that's every address of its domains.
pub fn rerouted(before: Directory, change: Change) -> List<Address> {
  after = plain_changes.changed(before, change)
  merged = plain_changes.parts_of(change).filter_map(part => {
    if part is :merge(merger) { some(after.homes[merger.target]) } else { none }
  })

  (before.entries.keys() + after.entries.keys()).filter(key => {
    merged.has(after.homes[key.domain]) or before.entries.get(key) != after.entries.get(key)
  })
}

// Returns each directory that a merger of this change could leave, if it has a choice of entries,
// with the addresses that it chooses for.
pub fn open_choices(before: Directory, change: Change) -> List<(Directory, List<Address>)> {
  var known = copy before, found = List<(Directory, List<Address>)>()
  for part in plain_changes.parts_of(change) {
    if not plain_changes.faults(known, part).is_empty() { break }
    if part is :merge(merger) {
      open = plain_changes.unanswered_names(known, merger)
        .map(name => Address { name, domain: merger.target })
      all = plain_changes.choices(known, merger)
      if all.size > 1 { found += all.map(choice => (choice.after, copy open)) }
    }

    known = plain_changes.changed(known, part)
  }

  found
}
