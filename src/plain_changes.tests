// What each change should do to the records, and when it should be refused, as README.md and
// NOTES.md tell it. This is slow and obvious, and calls nothing that it judges.
import ./changes { Change }
import ./directory { Directory, Entry, Recipient, Route }
import ./mergers { Answer, Keep, Merger }
import ./names { Address, Domain, Name }
import ./samples { name_of }

// Returns the code of each refusal that fits. A change that has none is valid.
pub fn faults(known: Directory, change: Change) -> List<Text> {
  match change {
    :add_domain(new) => those([
      ("already_added", known.homes.has(new.domain)),
      ("not_granted", not known.homes.has(new.domain) and not known.granted.has(new.domain)),
    ])
    :add_mailbox(new) => address_faults(known, new.address, [
      ("catch_all_only", new.address.name == name_of("*")),
      ("taken", takes_mail(own_route(known, new.address))),
    ])
    :set_forward(forward) => address_faults(known, forward.address, [
      ("taken", own_route(known, forward.address) is some(:mailbox(_))),
    ]) + target_faults(known, forward.to)
    :remove_forward(forward) => address_faults(known, forward.address, [
      ("not_a_forward", own_route(known, forward.address) is not some(:forward(_))),
    ])
    :delete_mailbox(deletion) => address_faults(known, deletion.address, [
      ("not_a_mailbox", own_route(known, deletion.address) is not some(:mailbox(_))),
    ]) + (deletion.forward_to.map(to => target_faults(known, to)) else [])
    :merge(merger) => merger_faults(known, merger)
    :batch(_) => {
      (index, left) = first_misfit(known, change) else return []
      faults(left, parts_of(change)[index])
    }
  }
}

// Returns a batch's changes, each as it would be sent alone.
pub fn parts_of(change: Change) -> List<Change> {
  :batch(batch) = change else return [change]
  batch.changes.map(step => match step {
    :add_domain(new) => Change.add_domain(new)
    :add_mailbox(new) => :add_mailbox(new)
    :set_forward(forward) => :set_forward(forward)
    :remove_forward(forward) => :remove_forward(forward)
    :delete_mailbox(deletion) => :delete_mailbox(deletion)
    :merge(merger) => :merge(merger)
  })
}

// Returns the place of the first change that has a fault, and what the earlier ones leave.
pub fn first_misfit(before: Directory, change: Change) -> (Int, Directory)? {
  var known = copy before
  for index, part in parts_of(change) {
    if not faults(known, part).is_empty() { return (index, known) }
    known = changed(known, part)
  }

  none
}

fn those(checks: [(Str, Bool)]) -> List<Text> {
  checks.filter(check => check.1).map(check => "{check.0}")
}

fn at_home(known: Directory, address: Address) -> Address {
  Address { ..address, domain: known.homes.get(address.domain) else address.domain }
}

pub fn own_route(known: Directory, address: Address) -> Route? {
  known.entries.get(Address { ..address, domain: try known.homes.get(address.domain) })?.route
}

fn next_stops(known: Directory, address: Address) -> List<Address> {
  route = own_route(known, address) else own_route(known, Address { ..address, name: name_of("*") })
  if route is some(:forward(targets)) { targets } else { [] }
}

// Returns each address that mail for `address` is forwarded to on its way, even around a loop.
pub fn all_stops(known: Directory, address: Address) -> List<Address> {
  var stops = next_stops(known, address), done = 0
  while done < stops.size {
    for stop in next_stops(known, stops[done]) { stops.push_unique(stop) }
    done += 1
  }

  stops
}

pub fn final_recipients(known: Directory, address: Address) -> Set<Recipient> {
  var ends = Set<Recipient>()
  for stop in [address] + all_stops(known, address) {
    if not known.homes.has(stop.domain) { ends.add(:outside(stop)) }
    if own_route(known, stop) is some(:mailbox(number)) { ends.add(:mailbox(number)) }
  }

  ends
}

fn takes_mail(route: Route?) -> Bool { route is some(:mailbox(_) | :forward(_)) }

fn address_faults(known: Directory, address: Address, checks: [(Str, Bool)]) -> List<Text> {
  if known.homes.has(address.domain) { those(checks) } else { ["unknown_domain"] }
}

fn target_faults(known: Directory, targets: [Address]) -> List<Text> {
  own = targets.filter(target => known.homes.has(target.domain))
  those([
    ("no_targets", targets.is_empty()),
    ("catch_all_only", targets.any(target => target.name == name_of("*"))),
    ("unknown_target", own.any(target => not takes_mail(own_route(known, target)))),
  ])
}

// Returns the routes that a name has in the source and in the target, or in just one, or neither.
pub fn sides(known: Directory, merger: Merger, name: Name) -> List<Route> {
  [merger.source, merger.target].filter_map(domain => own_route(known, Address { name, domain }))
}

pub fn clashing_names(known: Directory, merger: Merger) -> List<Name> {
  Set.of(known.entries.keys().map(key => key.name)).into_list().sorted().filter(name => {
    routes = sides(known, merger, name)
    routes.size == 2 and routes.any(route => route is not :deleted)
  })
}

pub fn unanswered_names(known: Directory, merger: Merger) -> List<Name> {
  clashing_names(known, merger).filter(name => not merger.answers.any(given => given.name == name))
}

pub fn needs_answer(known: Directory, merger: Merger, name: Name) -> Bool {
  final_recipients(known, Address { name, domain: merger.source })
    != final_recipients(known, Address { name, domain: merger.target })
}

pub fn asked_names(known: Directory, merger: Merger) -> List<Name> {
  unanswered_names(known, merger).filter(name => needs_answer(known, merger, name))
}

fn merger_faults(known: Directory, merger: Merger) -> List<Text> {
  domains = [merger.source, merger.target]
  var found = those([
    ("same_domain", merger.source == merger.target),
    ("unknown_domain", domains.any(domain => not known.homes.has(domain))),
    ("already_merged", domains.any(domain => (known.homes.get(domain) else domain) != domain)),
  ])
  if not found.is_empty() { return found }

  clashing = clashing_names(known, merger)
  for answer in merger.answers {
    if not clashing.has(answer.name) or merger.answers.count(a => a.name == answer.name) > 1 {
      found.push("needless_answer")
    }

    if not clashing.has(answer.name) { continue }
    routes = sides(known, merger, answer.name)
    found += side_faults(routes[0], answer.keep, :source, answer.rename_source)
    found += side_faults(routes[1], answer.keep, :target, answer.rename_target)
  }

  given = merger.answers.flat_map(a => [a.rename_source, a.rename_target].filter_map(name => name))
  found + those([
    ("clashes", not asked_names(known, merger).is_empty()),
    ("catch_all_only", given.has(name_of("*"))),
    ("taken", given.any(name => not sides(known, merger, name).is_empty())),
    ("taken", Set.of(given).size < given.size),
  ])
}

fn side_faults(route: Route, keep: Keep, side: Keep, rename: Name?) -> List<Text> {
  those([
    ("nothing_to_share", route is :deleted and keep == :both),
    ("needless_rename", rename is not none and (route is :deleted or keep == side)),
    ("mailbox_needs_name", route is :mailbox(_) and keep != side and rename is none),
  ])
}

// Returns the directory after a change that has no faults.
pub fn changed(before: Directory, change: Change) -> Directory {
  var known = copy before
  match change {
    :add_domain(new) => {
      known.granted.retain(domain => domain != new.domain)
      known.homes[new.domain] = new.domain
    }
    :add_mailbox(new) => {
      known.mailboxes_made += 1
      put(edit known, new.address, :mailbox(known.mailboxes_made))
    }
    :set_forward(forward) => put(edit known, forward.address, list_of(forward.to))
    :remove_forward(forward) => {
      put(edit known, forward.address, :deleted)
      known.entries.retain((_, entry) => entry.is_reserved or entry.route is not :deleted)
    }
    :delete_mailbox(deletion) => match deletion.forward_to {
      some(successors) => put(edit known, deletion.address, list_of(successors))
      none => {
        put(edit known, deletion.address, :deleted)
        for key, entry in before.entries {
          :forward(to) = entry.route else continue
          rest = to.filter(target => at_home(before, target) != at_home(before, deletion.address))
          if not rest.is_empty() { put(edit known, key, :forward(rest)) }
        }
      }
    }
    :merge(merger) => {
      [only] = best_choices(before, merger) else panic("the rules leave the choice open")
      known = only.after
    }
    :batch(_) => for part in parts_of(change) { known = changed(known, part) }
  }

  known
}

// An address is reserved from the moment that it's a mailbox's.
fn put(edit known: Directory, address: Address, route: Route) {
  key = at_home(known, address)
  is_reserved = route is :mailbox(_) or (known.entries.get(key)?.is_reserved else false)
  known.entries[key] = Entry { route, is_reserved }
}

fn list_of(targets: [Address]) -> Route {
  var once = List<Address>()
  for target in targets { once.push_unique(target) }
  :forward(once)
}

// One way to answer the clashes that need no answer, and what comes of it. `sources` keep the
// source's entry, and `moved` end with other recipients.
pub data Choice { sources: Set<Name>, after: Directory, loops: Bool, falls: Bool, moved: Set<Name> }

// Tries each way that drops no mailbox.
pub fn choices(before: Directory, merger: Merger) -> List<Choice> {
  open = unanswered_names(before, merger)
  var found = List<Choice>()
  for bits in 0..1 << open.size {
    more = List.filled_by(open.size, i => Answer { name: open[i], keep: Keep.all[(bits >> i) & 1] })
    full = Merger { ..merger, answers: merger.answers + more }
    if not merger_faults(before, full).is_empty() { continue }

    after = merged(before, full)
    found.push(Choice {
      sources: Set.of(more.filter(given => given.keep == :source).map(given => given.name)),
      after,
      loops: after.entries.any((key, _) => {
        next_stops(after, key).any(stop => all_stops(after, stop).has(stop))
      }),
      falls: after.entries.any((key, entry) => {
        entry.is_reserved and all_stops(after, key).any(stop => {
          own_route(after, stop) is none and not next_stops(after, stop).is_empty()
        })
      }),
      moved: Set.of(open.filter(name => {
        address = Address { name, domain: merger.target }
        final_recipients(after, address) != final_recipients(before, address)
      })),
    })
  }

  found
}

pub fn Choice.is_refused(self) -> Bool { @loops or @falls }

pub fn Choice.serves(self) -> Bool { not @is_refused() and @moved.is_empty() }

// A name only counts as keeping its recipients if each such name on its way keeps its own.
pub fn Choice.keeps_recipients(self, address: Address) -> Bool {
  ([address] + all_stops(@after, address)).all(stop => {
    name = if own_route(@after, stop) is none { name_of("*") } else { stop.name }
    at_home(@after, stop).domain != address.domain or not @moved.has(name)
  })
}

// Returns the choices that serve with none of the source's entries to spare, or the only choice.
pub fn best_choices(before: Directory, merger: Merger) -> List<Choice> {
  all = choices(before, merger)
  if all.size == 1 { return all }
  serving = all.filter(choice => choice.serves())
  serving.filter(choice => serving.count(other => choice.sources.has_all(other.sources)) == 1)
}

// Returns the address that a forward to `address` names after the merger.
fn followed(before: Directory, merger: Merger, address: Address) -> Address {
  home = at_home(before, address).domain
  if home != merger.source and home != merger.target { return address }
  answer = merger.answers.first_where(given => given.name == address.name)
  rename = if home == merger.source { answer?.rename_source } else { answer?.rename_target }
  Address { name: rename else address.name, domain: merger.target }
}

// Each entry moves to where its forwards are sent, unless it has lost that name to the other side.
fn merged(before: Directory, merger: Merger) -> Directory {
  var after = Directory { ..before, entries: Map() }
  for domain, home in before.homes {
    if home == merger.source { after.homes[domain] = merger.target }
  }

  var members = Map<Address, List<Address>>()
  for domain in Set.of([merger.source] + before.homes.keys()) {
    for key, entry in before.entries {
      if key.domain != domain { continue }
      (old_place, place) = (at_home(after, key), followed(before, merger, key))
      targets = entry.targets().map(target => followed(before, merger, target))
      route = if entry.route is :forward(_) { list_of(targets) } else { entry.route }

      side = if domain == merger.source { Keep.source } else { :target }
      answer = merger.answers.first_where(a => a.name == key.name and place.domain == merger.target)
      keep = answer?.keep else side
      if place != old_place or keep == side { put(edit after, place, route) }
      if keep == :both {
        members.get_or_insert(old_place, [])
          .append(if place != old_place { [place] } else { targets })
      }
    }
  }

  for place, all in members {
    is_loop = all.all(one => one == place)
    put(edit after, place, list_of(all.filter(one => is_loop or one != place)))
  }

  for key, entry in before.entries {
    if entry.is_reserved { after.entries[at_home(after, key)].is_reserved = true }
  }

  after
}
