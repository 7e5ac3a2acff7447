// The changes that an owner can ask for, and what each does to a directory. Nothing here looks for
// loops or asks for approval, since plans.stet does that for all of them.
import json { Json }
import ./batches { Batch }
import ./departures { Departures }
import ./detours { Follow }
import ./directory { Directory, Entry, Route }
import ./meaning
import ./mergers { Merger }
import ./names { Address, Domain }
import ./refusals { refuse }
import ./step_meaning {
  joins_domains, moves_domains, moves_mailboxes, places_domains, places_mailboxes,
}

pub type Change =
  | add_domain(OneDomain)
  | add_mailbox(OneAddress)
  | set_forward(Forward)
  | remove_forward(OneAddress)
  | delete_mailbox(Deletion)
  | merge(Merger)
  | batch(Batch)

pub Change is Json { tag = :member("type") }

// Any change but a batch, so that one batch can't hold another.
pub type Step =
  | add_domain(OneDomain)
  | add_mailbox(OneAddress)
  | set_forward(Forward)
  | remove_forward(OneAddress)
  | delete_mailbox(Deletion)
  | merge(Merger)

pub Step is Json { tag = :member("type") }

pub data OneDomain { domain: Domain }
pub data OneAddress { address: Address }
pub data Forward { address: Address, to: List<Address> }
pub data Deletion { address: Address, forward_to: List<Address>? = none }

pub fn Change.has_merger(self) -> Bool {
  self is :merge(_) or (self is :batch(batch) and batch.changes.any(step => step is :merge(_)))
}

// Only a merger moves a mailbox, and only a deletion takes one, which is the one that it names.
pub spec fn spares_mailboxes(change: Change, before: Directory, after: Directory) -> Bool {
  match change {
    :merge(_) => meaning.keeps_mailboxes(before, after)
    :delete_mailbox(deletion) => meaning.leaves_mailboxes(before, after, deletion.address)
    :batch(batch) => places_mailboxes(batch.changes, before, after)
    else => meaning.leaves_mailboxes(before, after, none)
  }
}

pub fn Change.applied_to(self, before: Directory, follow: Follow) -> Directory {
  claim if succeeds { spares_mailboxes(self, before, result) }
  claim if succeeds { meaning.keeps_mergers(before, result) }
  claim if succeeds and self is :merge(merger) {
    meaning.unites(before, result, merger.source, merger.target)
  }

  claim if succeeds and self is :delete_mailbox(deletion) {
    meaning.is_reserved(result, deletion.address)
  }

  claim if succeeds and self is :batch(batch) {
    places_domains(batch.changes, before, result) and joins_domains(batch.changes, result)
  }

  step: Step = match self {
    :add_domain(new) => :add_domain(new)
    :add_mailbox(new) => :add_mailbox(new)
    :set_forward(forward) => :set_forward(forward)
    :remove_forward(forward) => :remove_forward(forward)
    :delete_mailbox(deletion) => :delete_mailbox(deletion)
    :merge(merger) => :merge(merger)
    :batch(batch) => return batch.applied_to(before, follow)
  }

  var known = copy before, departures = Departures()
  step.apply(edit known, edit departures, follow)
  departures.drop_from_lists(edit known)
  known
}

// The lists in `known` may still name the mailboxes in `departures`. Only a merger reads them.
pub fn Step.apply(self, edit known: Directory, edit departures: Departures, follow: Follow) {
  claim if succeeds { moves_mailboxes(self, old known, known) }
  claim if succeeds { moves_domains(self, old known, known) }
  claim if succeeds { meaning.keeps_mergers(old known, known) }
  claim if succeeds and self is :merge(merger) {
    meaning.unites(old known, known, merger.source, merger.target)
  }

  claim if succeeds and self is :delete_mailbox(deletion) {
    meaning.is_reserved(known, deletion.address)
  }

  match self {
    :add_domain(new) => add_domain(edit known, new.domain)
    :add_mailbox(new) => add_mailbox(edit known, new.address)
    :set_forward(forward) => set_forward(edit known, edit departures, forward.address, forward.to)
    :remove_forward(forward) => remove_forward(edit known, forward.address)
    :delete_mailbox(deletion) => delete_mailbox(edit known, edit departures, deletion)
    :merge(merger) => {
      replace(edit departures, Departures()).drop_from_lists(edit known)
      known = merger.applied_to(known, follow)
    }
  }
}

fn own_key(known: Directory, address: Address) -> Address {
  known.key_of(address) else fail refuse(:unknown_domain, [address])
}

fn add_domain(edit known: Directory, domain: Domain) {
  if known.homes.has(domain) { fail refuse(:already_added) }
  if not known.granted.swap_remove(domain) { fail refuse(:not_granted) }
  known.homes[domain] = domain
}

// At a deleted mailbox's address, this makes another mailbox, with a number of its own.
fn add_mailbox(edit known: Directory, address: Address) {
  key = own_key(known, address)
  if key.name.is_unknown() { fail refuse(:catch_all_only, [address]) }
  if is_in_use(known, address) { fail refuse(:taken, [address]) }

  known.mailboxes_made += 1
  known.entries[key] = Entry { route: :mailbox(known.mailboxes_made), is_reserved: true }
}

fn is_in_use(known: Directory, address: Address) -> Bool {
  known.entry_of(address) is some(entry) and entry.route is not :deleted
}

fn set_forward(
  edit known: Directory,
  edit departures: Departures,
  address: Address,
  targets: [Address],
) {
  key = own_key(known, address)
  current: read Entry? = known.entries.get(key)
  if current?.route is some(:mailbox(_)) { fail refuse(:taken, [address]) }

  is_reserved = current?.is_reserved else false
  known.entries[key] = Entry { route: checked_forward(known, targets), is_reserved }
  departures.exempt(key)
}

// A mistyped target in the owner's own domain would bounce, or land in the catch-all, unnoticed.
fn checked_forward(known: Directory, targets: [Address]) -> Route {
  if targets.is_empty() { fail refuse(:no_targets) }

  stars = targets.filter(target => target.name.is_unknown())
  if not stars.is_empty() { fail refuse(:catch_all_only, stars) }

  missing =
    targets.filter(target => known.homes.has(target.domain) and not is_in_use(known, target))
  if not missing.is_empty() { fail refuse(:unknown_target, missing) }

  directory.forward_to(targets)
}

fn remove_forward(edit known: Directory, address: Address) {
  key = own_key(known, address)
  some(Entry { route: :forward(_), is_reserved }) =
    known.entries.get(key) else fail refuse(:not_a_forward, [address])

  if is_reserved {
    known.entries[key] = Entry { route: :deleted, is_reserved }
  } else {
    known.entries.swap_remove(key)
  }
}

// The address keeps an entry, which rejects its mail or forwards it to the successors.
fn delete_mailbox(edit known: Directory, edit departures: Departures, deletion: Deletion) {
  address = deletion.address
  key = own_key(known, address)
  if known.entries.get(key)?.route is not some(:mailbox(_)) {
    fail refuse(:not_a_mailbox, [address])
  }

  if deletion.forward_to is some(targets) {
    known.entries[key] = Entry { route: checked_forward(known, targets), is_reserved: true }
    departures.exempt(key)
  } else {
    known.entries[key] = Entry { route: :deleted, is_reserved: true }
    departures.add(key)
  }
}
