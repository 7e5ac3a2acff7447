// Random changes to a small world, judged by a plain model that walks the records one by one.
import error
import json
import random { Rng }
import ./changes { Change, Deletion }
import ./directory { Directory, Route }
import ./mergers { Answer, Keep, Merger, Unanswered }
import ./names { Address }
import ./plain_changes { own_route }
import ./plans { Plan }
import ./refusals { Reason, Refusal }
import ./reports { Report, ShownMailbox, ShownRecipient }
import ./samples { at, domain, name_of }
import ./traces { Trace }

const common_names: [Str] = ["a", "b", "c", "d"]

// The names that changes use, those that mergers give, and one that never has an entry.
const all_names: [Str] = ["a", "b", "c", "d", "*", "n0", "n1", "n2", "n3", "stranger"]

pub fn addresses_in(domains: [Str]) -> List<Address> {
  domains.flat_map(short => all_names.map(name => at("{name}@{short}")))
}

fn pick(edit rng: Rng, choices: [Str]) -> Text { rng.choice(choices) else panic("no choices") }

fn any_name(edit rng: Rng) -> Text {
  pick(edit rng, if rng.below(12) == 0 { all_names[..all_names.size - 1] } else { common_names })
}

// Returns a change to the domains `own`, which may forward to `others` too. Many aren't valid.
pub fn any_change(edit rng: Rng, known: Directory, own: [Str], others: [Str]) -> Change {
  name = if rng.below(5) == 0 { "*" } else { any_name(edit rng) }
  address = "{name}@{any_domain(edit rng, own, others)}"
  targets = List.filled_by(if rng.below(40) == 0 { 0 } else { 1 + rng.below(3) }, _ => {
    any_target(edit rng, known, own + others)
  })

  match rng.below(21) {
    0..=3 => samples.add_mailbox(address)
    4..=12 => samples.set_forward(address, targets.map(target => target[..]))
    13..=14 => samples.remove_forward(address)
    15..=16 => samples.delete_mailbox(address)
    17 => :delete_mailbox(Deletion { address: at(address), forward_to: targets.map(to => at(to)) })
    18 => samples.add_domain(any_domain(edit rng, own, others))
    else => any_merger(edit rng, known, any_domain(edit rng, own, others), pick(edit rng, own))
  }
}

// Returns up to 20 changes, each made for what the earlier ones leave. Nearly all of them fit, or
// few batches would be accepted. They may make loops on the way.
pub fn any_batch(edit rng: Rng, before: Directory, own: [Str], others: [Str]) -> Change {
  var known = copy before, parts = List<Change>()
  size = 1 + rng.below(if rng.below(3) == 0 { 20 } else { 5 })
  while parts.size < size {
    part = any_change(edit rng, known, own, others)
    fits = plain_changes.faults(known, part).is_empty()
    if fits { known = plain_changes.changed(known, part) }
    if fits or rng.below(25) == 0 { parts.push(part) }
  }

  samples.batch(parts)
}

fn any_domain(edit rng: Rng, own: [Str], others: [Str]) -> Text {
  pick(edit rng, if rng.below(30) == 0 { others } else { own })
}

// Tries twice for an address that has an entry, or few lists would be valid.
fn any_target(edit rng: Rng, known: Directory, domains: [Str]) -> Text {
  tries = List.filled_by(2, _ => "{any_name(edit rng)}@{pick(edit rng, domains)}")
  tries.first_where(target => own_route(known, at(target)) is not none) else tries[0]
}

// A walk has to know the outcome, so this draws again if the rules leave a choice of entries open.
// moot.tests has those mergers.
fn any_merger(edit rng: Rng, known: Directory, source: Str, target: Str) -> Change {
  loop {
    var merger = fitting_merger(edit rng, known, source, target)
    if rng.below(4) == 0 { spoil(edit rng, edit merger.answers) }
    if not plain_changes.faults(known, :merge(merger)).is_empty()
        or plain_changes.best_choices(known, merger).size == 1 {
      return :merge(merger)
    }
  }
}

// Answers each clash that needs it, and some that don't.
pub fn fitting_merger(edit rng: Rng, known: Directory, source: Str, target: Str) -> Merger {
  var merger = Merger { source: domain(source), target: domain(target) }
  var free = all_names.filter(name => name.starts_with("n")).map(name_of)
  free.retain(name => plain_changes.sides(known, merger, name).is_empty())
  for name in plain_changes.clashing_names(known, merger) {
    if not plain_changes.needs_answer(known, merger, name) and rng.below(4) > 0 { continue }

    var answer = Answer { name, keep: Keep.all[rng.below(3)] }
    for i, route in plain_changes.sides(known, merger, name) {
      wants_name = route is :mailbox(_) or (route is :forward(_) and rng.below(2) == 0)
      if answer.keep == Keep.all[i] or not wants_name { continue }
      if i == 0 { answer.rename_source = free.pop() } else { answer.rename_target = free.pop() }
    }

    merger.answers.push(answer)
  }

  merger
}

fn spoil(edit rng: Rng, edit answers: List<Answer>) {
  name = name_of(pick(edit rng, all_names[..all_names.size - 1]))
  var last = answers.pop() else Answer { name, keep: :source }
  match rng.below(5) {
    0 => return
    1 => answers.push(last)
    2 => last.rename_source = name
    3 => last.rename_target = name
    else => last = Answer { name: last.name, keep: Keep.all[rng.below(3)] }
  }

  answers.push(last)
}

fn route(known: Directory, address: Address) -> Route? {
  own_route(known, address) else own_route(known, Address { ..address, name: name_of("*") })
}

// Returns where the mail ends up, or none if it meets a loop.
pub fn deliver(known: Directory, address: Address, passed: [Address] = []) -> Set<ShownRecipient>? {
  if passed.has(address) { return none }
  home = known.homes.get(address.domain) else return Set.of([ShownRecipient { address }])

  var ends = Set<ShownRecipient>()
  match route(known, address) {
    some(:mailbox(mailbox)) =>
      ends.add(ShownRecipient { address: Address { ..address, domain: home }, mailbox })
    some(:forward(targets)) => for target in targets {
      ends.add_all(try deliver(known, target, passed + [address]))
    }
    some(:deleted) | none => {}
  }

  ends
}

pub fn ends_of(known: Directory, address: Address) -> List<ShownRecipient> {
  (deliver(known, address) else panic("a loop was let through")).into_list()
    .sorted_by(end => end.address)
}

// A mailbox is the same recipient at any address.
fn without(ends: [ShownRecipient], others: [ShownRecipient]) -> List<ShownRecipient> {
  ends.filter(end => not others.any(other => {
    other.mailbox == end.mailbox and (end.mailbox is not none or other.address == end.address)
  }))
}

fn expect_honest(plan: Plan, address: Address) {
  was = if plan.before.homes.has(address.domain) { ends_of(plan.before, address) } else { [] }
  now = ends_of(plan.after, address)
  is_known =
    own_route(plan.before, address) is not none or own_route(plan.after, address) is not none
  listed = if is_known { address } else { Address { ..address, name: name_of("*") } }
  shown = plan.report.effects.first_where(effect => effect.address == listed)

  expect (shown?.gains else []) == without(now, was)
  expect (shown?.loses else []) == without(was, now)
  expect Trace.of(plan.after, address).recipients == now.map(end => end.address)
}

// Returns the code of each refusal that fits a change. It has to be accepted if there's none.
pub fn refusals_for(known: Directory, change: Change) -> List<Text> {
  faults = plain_changes.faults(known, change)
  if not faults.is_empty() { return faults }
  after = plain_changes.changed(known, change)
  if has_loop(after) { return ["forwarding_loop"] }
  falls = after.entries.any((key, entry) => entry.is_reserved and meets_catch_all(after, key))
  if falls { ["falls_into_catch_all"] } else { [] }
}

fn meets_catch_all(known: Directory, address: Address) -> Bool {
  some(:forward(targets)) = route(known, address) else return false
  own_route(known, address) is none or targets.any(target => meets_catch_all(known, target))
}

pub fn has_loop(known: Directory) -> Bool {
  known.entries.keys().any(key => deliver(known, key) is none)
}

// Returns several customers' directories as one, as their mail sees them.
pub fn joined(directories: [Directory]) -> Directory {
  var all = Directory {}
  for known in directories {
    for domain, home in known.homes { all.homes[domain] = home }
    for key, entry in known.entries { all.entries[key] = entry }
  }

  all
}

// Returns the key of each entry that handles mail for `address` on its way.
pub fn entries_passed(known: Directory, address: Address) -> List<Address> {
  ([address] + plain_changes.all_stops(known, address)).filter_map(stop => {
    name = if own_route(known, stop) is none { name_of("*") } else { stop.name }
    key = Address { name, domain: try known.homes.get(stop.domain) }
    if known.entries.has(key) { some(key) } else { none }
  })
}

// Returns the addresses that a change reroutes. For a merger, that's every address of its domains.
pub fn rerouted(before: Directory, change: Change) -> List<Address> {
  after = plain_changes.changed(before, change)
  merged = plain_changes.parts_of(change).filter_map(part => {
    if part is :merge(merger) { some(after.homes[merger.target]) } else { none }
  })

  (before.entries.keys() + after.entries.keys()).filter(key => {
    merged.has(after.homes[key.domain]) or before.entries.get(key) != after.entries.get(key)
  })
}

// Returns each directory that a merger of this change could leave, if it has a choice of entries,
// with the addresses that it chooses for.
pub fn open_choices(before: Directory, change: Change) -> List<(Directory, List<Address>)> {
  var known = copy before, found = List<(Directory, List<Address>)>()
  for part in plain_changes.parts_of(change) {
    if not plain_changes.faults(known, part).is_empty() { break }
    if part is :merge(merger) {
      open = plain_changes.unanswered_names(known, merger)
        .map(name => Address { name, domain: merger.target })
      all = plain_changes.choices(known, merger)
      if all.size > 1 { found += all.map(choice => (choice.after, copy open)) }
    }

    known = plain_changes.changed(known, part)
  }

  found
}

fn needs_approval(before: Directory, after: Directory, world: [Address]) -> Bool {
  world.any(address => {
    (was, now) = (ends_of(before, address), ends_of(after, address))
    route(before, address) is not none and not (without(now, was) + without(was, now)).is_empty()
  })
}

const four_domains: [Str] = ["old", "new", "shop", "late"]

// Counts each refusal by its code, and each change that's made by its type. `approved` has what
// each approval code has stood for.
fn walk(
  seed: u64,
  has_batches: Bool,
  edit seen: Map<Text, Int>,
  edit approved: Map<Text, (Change, Report)>,
) {
  var rng = random.new(seed), known = samples.directory_of(four_domains[..3])
  known.granted.add(domain("late"))
  var were_mailboxes = Set<Address>()
  world = addresses_in(four_domains)
  for _ in 0..if has_batches { 20 } else { 80 } {
    change = if has_batches {
      any_batch(edit rng, known, four_domains, ["far"])
    } else {
      any_change(edit rng, known, four_domains, ["far"])
    }

    (refusals, parts) = (refusals_for(known, change), plain_changes.parts_of(change))
    misfit = plain_changes.first_misfit(known, change)
    index = if has_batches { misfit.map(found => found.0) } else { none }
    plan = Plan.of(known, change) catch e {
      code = match e {
        Refusal(refusal) => {
          expect refusal.index == index
          refusal.reason.name
        }
        Unanswered(asked) => {
          (place, left) = misfit else panic("only a change that doesn't fit asks")
          :merge(merger) = parts[place] else panic("only a merger asks")
          expect asked.index == index
          expect asked.clashes.map(clash => clash.name).sorted()
            == plain_changes.asked_names(left, merger)
          "clashes"
        }
        error.Error(failure) => fail failure
      }

      expect refusals.has(code)
      seen.increment(code)
      continue
    }

    expect refusals == []
    after = plain_changes.changed(known, change)
    expect plan.after == after
    expect (plan.approval is not none)
      == (parts.any(part => part is :merge(_)) or needs_approval(known, after, world))
    if plan.approval is some(code) {
      expect approved.get_or_insert(code, (change, plan.report)) == (change, plan.report)
    }

    for address in world {
      if after.homes.has(address.domain) { expect_honest(plan, address) }
    }

    expect plan.report.records.map(record => record.address)
      == world.filter(key => known.entries.get(key) != after.entries.get(key)).sorted()

    // The mailboxes that the deletions name, each at its turn.
    var named = Set<Int>(), between = copy known
    for part in parts {
      if part is :delete_mailbox(deletion)
          and own_route(between, deletion.address) is some(:mailbox(number)) {
        named.add(number)
      }

      between = plain_changes.changed(between, part)
      were_mailboxes.extend(
        world.filter(address => own_route(between, address) is some(:mailbox(_)))
      )
    }

    for address in were_mailboxes {
      expect own_route(after, address) is not none and not meets_catch_all(after, address)
    }

    had = known.mailboxes().map((mailbox, address) => ShownMailbox { address, mailbox })
    lost = had.filter(one => not after.mailboxes().has(one.mailbox)).sorted_by(one => one.address)
    expect lost == had.filter(one => named.has(one.mailbox)).sorted_by(one => one.address)
    expect plan.report.deleted_mailboxes == if has_batches { some(lost) } else { none }
    if parts.count(part => part is :merge(_)) > 1 { seen.increment("several mergers") }
    seen.increment(json.parse(json.encode(change)).at("type").text())
    known = after
  }
}

test "every plan and every refusal agrees with the plain model" {
  set_time_limit(240s)
  var seen = Map<Text, Int>(), approved = Map<Text, (Change, Report)>()
  for seed in 0..1000 {
    walk(u64(seed), has_batches: false, edit seen, edit approved)
  }

  // The walks make each of the six kinds of change, and meet every refusal but a quota's.
  codes = Reason.all.map(reason => reason.name).filter(code => not code.starts_with("too_many"))
  expect codes.all(code => seen.has(code)) and seen.has("clashes")
  expect seen.size == codes.size + 1 + 6 and seen["merge"] >= 300
}

test "every batch's plan or refusal agrees with the plain model, which makes its changes one by one" {
  set_time_limit(240s)
  var seen = Map<Text, Int>(), approved = Map<Text, (Change, Report)>()
  for seed in 0..1000 { walk(u64(seed), has_batches: true, edit seen, edit approved) }

  codes = Reason.all.map(reason => reason.name).filter(code => not code.starts_with("too_many"))
  expect codes.all(code => seen.has(code)) and seen.has("clashes")
  expect seen["batch"] >= 5000 and seen["several mergers"] >= 100
}

// The walks seldom delete several members of one list, or use an address again in between.
test "a batch of many deletions leaves the lists as the plain model does" {
  set_time_limit(240s)
  for seed in 0..2000 {
    var rng = random.new(u64(seed)), parts = List<Change>()
    before = samples.directory_of(["new", "shop", "old = new"])
    var known = copy before
    for _ in 0..60 {
      drawn = List.filled_by(
        2 + rng.below(4),
        _ => "{pick(edit rng, common_names)}@{pick(edit rng, four_domains[..3])}",
      )
      targets = drawn[1..].map(target => target[..])
      part = match rng.below(30) {
        0..=10 => samples.add_mailbox(drawn[0])
        11..=18 => samples.delete_mailbox(drawn[0])
        19 => samples.delete_mailbox(drawn[0], forward_to: targets)
        20 => samples.set_forward(drawn[0], targets)
        21..=22 => samples.remove_forward(drawn[0])
        23..=28 => samples.set_forward("list{rng.below(3)}@new", targets)
        else => any_merger(edit rng, known, "shop", "new")
      }

      if not plain_changes.faults(known, part).is_empty() { continue }
      known = plain_changes.changed(known, part)
      parts.push(part)
    }

    expect samples.batch(parts).applied_to(before) == known
  }
}
