// Folds one domain, the source, into another, the target. The source's entries move to the target,
// and from then on each name means the same in both.
part proofs/mergers

import json { Json }
import ./detours { Follow }
import ./directory { Directory, Entry, Route }
import ./flows { Flows }
import ./layouts { Alternative }
import ./meaning { behave_as_one, has_mailbox, keeps_mailboxes, keeps_mergers, mailbox_at, unites }
import ./moot
import ./names { Address, Domain, Name }
import ./refusals { refuse }
import ./step_meaning { moves_domains, moves_mailboxes }

pub data Merger is Json { source: Domain, target: Domain, answers: List<Answer> = [] }

pub type Keep = source | target | both

// Says who gets the mail of a name that both domains have. An entry that doesn't keep the name is
// dropped, unless it's given a new one.
pub data Answer { name: Name, keep: Keep, rename_source: Name? = none, rename_target: Name? = none }

pub data Clash { name: Name, source: Entry, target: Entry }

fn Clash.is_of_mailboxes(self) -> Bool {
  @source.route is :mailbox(_) and @target.route is :mailbox(_)
}

// The failure of a merger whose clashes need answers. `index` is its place in a batch.
pub data Unanswered { clashes: List<Clash>, index: Size? = none }

// The new name of each entry that's renamed, by its key before the merger.
type Renames = Map<Address, Name>
type Entries = Map<Address, Entry>

// Returns the new name that `answers` give the entry at `key`, if they give it one.
pub spec fn name_given(merger: Merger, answers: [Answer], key: Address) -> Name? {
  last = answers.last() else return none
  if last.name == key.name {
    if key.domain == merger.source and last.rename_source is some(name) { return name }
    if key.domain == merger.target and last.rename_target is some(name) { return name }
  }

  name_given(merger, answers[..answers.size - 1], key)
}

pub fn Merger.applied_to(self, before: Directory, follow: Follow) -> Directory {
  claim if succeeds { behave_as_one(result, @source, @target) }
  claim if succeeds { keeps_mailboxes(before, result) }
  claim if succeeds { moves_mailboxes(:merge(self), before, result) }
  claim if succeeds { moves_domains(:merge(self), before, result) }
  claim if succeeds {
    unites(before, result, @source, @target) and keeps_mergers(before, result)
  }

  @check_domains(before)
  given = @checked_answers(before)
  unanswered = @unanswered_clashes(before, given)
  @require_moot(before, unanswered)
  renames = @checked_renames(before)
  answers = @with_draft_answers(before, given, unanswered)

  // Each entry's record is rewritten first, wherever it is, and the two domains' are then folded.
  rewritten = @rewritten_entries(before, renames)
  entries = @with_renamed(@folded(rewritten, answers), rewritten, renames)

  var after = Directory { ..copy before, homes: @merged_homes(before.homes), entries }

  // A mailbox is found at its new name if it was given one, and otherwise where it was.
  prove every address: Address {
    if mailbox_at(before, address) is some(number) {
      name = renames.get(Address { name: address.name, domain: before.homes[address.domain] })
        else address.name
      mailbox_at(after, Address { name, domain: address.domain }) == number
    }
  } by {
    spec key = Address { name: address.name, domain: before.homes[address.domain] }
    if renames.get(key) is some(name) {
      prove mailbox_at(after, Address { name, domain: @target }) == mailbox_at(before, address)
    } else {
      prove holds_its_place(self, rewritten, answers, key)
      prove every _, name in renames { place_of(self, key) != @in_target(name) }
      prove mailbox_at(after, address) == mailbox_at(before, address)
    }
  }

  @choose_for_moot(edit after, before, unanswered, rewritten, follow)
  after
}

// The draft answers kept the target's entry wherever neither is a mailbox, and that may not serve.
fn Merger.choose_for_moot(
  self,
  edit after: Directory,
  before: Directory,
  unanswered: [Clash],
  rewritten: Entries,
  follow: Follow,
) {
  claim identical(after.homes, old after.homes)
  claim every address: Address { mailbox_at(after, address) == mailbox_at(old after, address) }

  sources = unanswered.map(clash => clash.name).sorted().filter_map(name => {
    source = Alternative { key: @in_target(name), route: rewritten[@in_source(name)].route }
    is_forced = source.route is :mailbox(_) or after.entries[source.key].route is :mailbox(_)
    if is_forced { none } else { some(source) }
  })

  for source in moot.sources_to_keep(before, after, sources, follow) {
    invariant every address: Address {
      mailbox_at(after, address) == mailbox_at(old after, address)
    }

    after.entries[source.key].route = source.route
  }
}

fn Merger.rewritten_entries(self, known: Directory, renames: Renames) -> Entries {
  claim every key: Address { result.has(key) == known.entries.has(key) }
  claim every key, entry in known.entries { entry.route is :forward(_) or result.get(key) == entry }

  var rewritten = Entries()
  for key, entry in known.entries { rewritten[key] = @rewrite(entry, known, renames) }
  rewritten
}

// Moves the source's entries to the target. An entry that loses its name is left out.
fn Merger.folded(self, rewritten: Entries, answers: Map<Name, Answer>) -> Entries {
  proved require @source != @target
  proved require every name, answer in answers { answer.name == name }
  claim every key, entry in rewritten {
    if holds_its_place(self, rewritten, answers, key) {
      result.get(place_of(self, key))?.route == entry.route
    }
  }

  var entries = Entries()
  for key, entry in rewritten {
    invariant every done, was in rewritten {
      if not _rest.has(done) and holds_its_place(self, rewritten, answers, done) {
        entries.get(place_of(self, done))?.route == was.route
      }
    }

    if not @covers(key.domain) {
      entries[key] = entry
    } else if answers.get(key.name) is some(answer) {
      entries[@in_target(key.name)] = @settle(answer, rewritten)
    } else {
      entries[@in_target(key.name)] = entry
    }
  }

  entries
}

fn Merger.with_renamed(
  self,
  take folded: Entries,
  rewritten: Entries,
  renames: Renames,
) -> Entries {
  proved require are_distinct(renames)
  claim every key, name in renames {
    result.get(@in_target(name))?.route == rewritten.get(key)?.route
  }

  claim every key: Address {
    result.get(key) == folded.get(key) or any _, name in renames { key == @in_target(name) }
  }

  var entries = folded
  for key, name in renames {
    invariant every done, given in renames {
      _rest.has(done) or entries.get(@in_target(given))?.route == rewritten.get(done)?.route
    }

    route = rewritten[key].route
    entries[@in_target(name)] = Entry { route, is_reserved: route is :mailbox(_) }
  }

  entries
}

// The source takes along the domains that were merged into it.
fn Merger.merged_homes(self, homes: Map<Domain, Domain>) -> Map<Domain, Domain> {
  claim every domain, home in homes {
    result.get(domain) == if home == @source { @target } else { home }
  }

  claim every domain, _ in result { homes.has(domain) }

  var merged = Map<Domain, Domain>()
  for domain, home in homes {
    merged[domain] = if home == @source { @target } else { home }
  }

  merged
}

fn Merger.covers(self, home: Domain) -> Bool { home == @source or home == @target }

fn Merger.in_source(self, name: Name) -> Address { Address { name, domain: @source } }

fn Merger.in_target(self, name: Name) -> Address { Address { name, domain: @target } }

fn Merger.check_domains(self, known: Directory) {
  if @source == @target { fail refuse(:same_domain) }
  for domain in [@source, @target] {
    home = known.homes.get(domain) else fail refuse(:unknown_domain)
    if home != domain { fail refuse(:already_merged) }
  }
}

// Two deleted mailboxes don't clash, since there's nothing to choose between them.
fn Merger.clash_at(self, known: Directory, name: Name) -> Clash? {
  source = try known.entries.get(@in_source(name))
  target = try known.entries.get(@in_target(name))
  if source.route is :deleted and target.route is :deleted { return none }
  Clash { name, source, target }
}

// Returns the owner's answers by name. Fails unless each fits a clash of its own.
fn Merger.checked_answers(self, known: Directory) -> Map<Name, Answer> {
  claim if succeeds {
    every name, answer in result { fits(self, known, name, answer) }
  }

  var answers = Map<Name, Answer>()
  for answer in @answers {
    invariant every name, given in answers { fits(self, known, name, given) }

    (in_source, in_target) = (@in_source(answer.name), @in_target(answer.name))
    clash = @clash_at(known, answer.name) else fail refuse(:needless_answer, [in_target])
    if answers.put(answer.name, answer) is not none { fail refuse(:needless_answer, [in_target]) }

    check_side(in_source, clash.source.route, answer.keep, :source, answer.rename_source)
    check_side(in_target, clash.target.route, answer.keep, :target, answer.rename_target)
  }

  answers
}

fn Merger.unanswered_clashes(self, known: Directory, given: Map<Name, Answer>) -> List<Clash> {
  claim are_unanswered(self, known, given, result)

  known.entries.filter_map((key, _) => {
    if key.domain == @source and not given.has(key.name) {
      @clash_at(known, key.name)
    } else {
      none
    }
  })
}

// Only a moot clash may go unanswered, which is one whose name has the same final recipients in
// both domains. Two mailboxes are never the same recipient.
fn Merger.require_moot(self, known: Directory, clashes: [Clash]) {
  claim if succeeds {
    every clash in clashes { not clash.is_of_mailboxes() }
  }

  if clashes.is_empty() { return }

  (mail, nodes) = Flows.of(known)
  is_moot = mail.are_alike(clashes.map(clash => {
    (nodes[@in_source(clash.name)], nodes[@in_target(clash.name)])
  }))

  var asked = List<Clash>()
  for at, clash in clashes {
    invariant not asked.is_empty() or every done in clashes[..at] { not done.is_of_mailboxes() }

    if clash.is_of_mailboxes() or not is_moot[at] { asked.push(clash) }
  }

  if not asked.is_empty() { fail Unanswered { clashes: asked } }
}

// Adds an answer for each moot clash, which keeps its mailbox or else the target's entry.
fn Merger.with_draft_answers(
  self,
  known: Directory,
  take given: Map<Name, Answer>,
  unanswered: [Clash],
) -> Map<Name, Answer> {
  proved require every name, answer in given { fits(self, known, name, answer) }
  proved require are_unanswered(self, known, given, unanswered)
  proved require every clash in unanswered { not clash.is_of_mailboxes() }
  claim every name, answer in result { fits(self, known, name, answer) }
  claim every name: Name { @clash_at(known, name) is none or result.has(name) }

  spec sent = given
  var answers = given
  for clash in unanswered {
    invariant every name, _ in sent { answers.has(name) }

    keep: Keep = if clash.source.route is :mailbox(_) { :source } else { :target }
    answers[clash.name] = Answer { name: clash.name, keep }
  }

  answers
}

fn check_side(key: Address, route: Route, keep: Keep, side: Keep, rename: Name?) {
  if keep == :both and route is :deleted { fail refuse(:nothing_to_share, [key]) }

  if keep == side or route is :deleted {
    if rename is not none { fail refuse(:needless_rename, [key]) }
  } else if route is :mailbox(_) and rename is none {
    fail refuse(:mailbox_needs_name, [key])
  }
}

// A new name has to be one that neither domain has, even for a deleted mailbox.
fn Merger.checked_renames(self, known: Directory) -> Renames {
  proved require @source != @target
  claim if succeeds {
    every key: Address { result.get(key) == name_given(self, @answers, key) }
  }

  claim if succeeds {
    are_distinct(result) and every answer in @answers { has_renames_of(self, result, answer) }
  }

  claim if succeeds {
    every _, name in result { is_free(self, known, name) }
  }

  var renames = Renames()
  for at, answer in @answers {
    invariant every done in @answers[..at] { has_renames_of(self, renames, done) }
    invariant every key: Address { renames.get(key) == name_given(self, @answers[..at], key) }

    if answer.rename_source is some(name) { renames[@in_source(answer.name)] = name }
    if answer.rename_target is some(name) { renames[@in_target(answer.name)] = name }
  }

  var given = Set<Name>()
  for _, name in renames {
    invariant every done, taken in renames {
      _rest.has(done) or (given.has(taken) and is_free(self, known, taken))
    }

    invariant every first, taken in renames {
      every second, other in renames {
        _rest.has(first) or _rest.has(second) or first == second or taken != other
      }
    }

    if name.is_unknown() { fail refuse(:catch_all_only, [@in_target(name)]) }
    is_taken = known.entries.has(@in_source(name)) or known.entries.has(@in_target(name))
    if is_taken or not given.add(name) { fail refuse(:taken, [@in_target(name)]) }
  }

  renames
}

// A forward to either domain names the target afterward, and follows an entry that's renamed.
fn Merger.rewrite(self, entry: Entry, known: Directory, renames: Renames) -> Entry {
  :forward(targets) = entry.route else return entry
  moved = targets.map(address => match known.key_of(address) {
    some(key) if @covers(key.domain) => @in_target(renames.get(key) else key.name)
    else => address
  })

  Entry { route: directory.forward_to(moved), is_reserved: entry.is_reserved }
}

// Returns the entry that a clashing name has after the merger.
fn Merger.settle(self, answer: Answer, entries: Entries) -> Entry {
  shared_address = @in_target(answer.name)
  (source, target) = (entries[@in_source(answer.name)], entries[shared_address])
  route = match answer.keep {
    :source => source.route
    :target => target.route
    :both => {
      members = @members(source, answer.rename_source) + @members(target, answer.rename_target)

      // If one side forwarded to the other, the list already has that side's members.
      // Partway through a batch, each may lead only to the other. That stays a loop.
      others = members.filter(member => member != shared_address)
      directory.forward_to(if others.is_empty() { members } else { others })
    }
  }

  Entry { route, is_reserved: source.is_reserved or target.is_reserved }
}

// Returns what one side of a clash adds to the list that both sides share.
fn Merger.members(self, entry: Entry, rename: Name?) -> List<Address> {
  if rename is some(name) { [@in_target(name)] } else { copy entry.targets() }
}
