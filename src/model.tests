// Compares the plans for random changes with the plain model. The rules' numbers are those in
// NOTES.md.
import error
import json
import random { Rng }
import ./changes { Change }
import ./directory { Directory }
import ./mergers { Unanswered }
import ./names { Address }
import ./plain_changes { first_misfit, own_route, parts_of }
import ./plain_routing { ends_of, meets_catch_all, needs_approval, refusals_for, without }
import ./plans { Plan }
import ./random_changes { addresses_in, any_batch, any_change }
import ./refusals { Reason, Refusal }
import ./reports { Report, ShownMailbox }
import ./samples { alone, domain, name_of }
import ./traces { Trace }

const four_domains: [Str] = ["old", "new", "shop", "late"]

test "every plan and every refusal agrees with the plain model" {
  set_time_limit(240s)
  var tally = Tally {}
  for seed in 0..1000 {
    walk(u64(seed), 80, edit tally, (rng, known) => any_change(edit rng, known, four_domains, [
      "far",
    ]))
  }

  // The walks make each of the six kinds of change.
  tally.expect_every_refusal()
  expect tally.made.size == 6 and tally.made["merge"] >= 300
}

test "every batch's plan or refusal agrees with the plain model, which makes its changes one by one" {
  set_time_limit(240s)
  var tally = Tally {}
  for seed in 0..1000 {
    walk(u64(seed), 20, edit tally, (rng, known) => any_batch(edit rng, known, four_domains, [
      "far",
    ]))
  }

  tally.expect_every_refusal()
  expect tally.made["batch"] >= 5000 and tally.with_several_mergers >= 100
}

// The walks seldom delete several members of one list, or use an address again in between.
test "a batch of many deletions leaves the lists as the plain model does" {
  set_time_limit(240s)
  for seed in 0..2000 {
    var rng = random.new(u64(seed))
    before = samples.directory_of(["new", "shop", "old = new"])
    change = random_changes.many_deletions(edit rng, before)
    expect change.applied_to(before, alone) == plain_changes.changed(before, change)
  }
}

// ## A walk

// Draws `length` changes, each for what the earlier ones leave, and checks every rule on each.
fn walk(seed: u64, length: Size, edit tally: Tally, draw: fn(edit Rng, Directory) -> Change) {
  var rng = random.new(seed), known = samples.directory_of(four_domains[..3])
  known.granted.add(domain("late"))
  var were_mailboxes = Set<Address>()
  world = addresses_in(four_domains)
  for _ in 0..length {
    change = draw(edit rng, known)
    plan = Plan.of(known, change, alone) catch e {
      code = match e {
        Refusal(refusal) => checked_refusal(known, change, refusal)
        Unanswered(asked) => checked_questions(known, change, asked)
        error.Error(failure) => fail failure
      }

      tally.refused.add(code)
      continue
    }

    // A change is only accepted if it has no fault or loop (3), and does what the model does (8).
    expect refusals_for(known, change) == []
    expected = Outcome.of(known, change)
    expect plan.after == expected.after

    expect_approval_just_if_needed(expected, plan, world)
    expect_code_for_one_report(plan, edit tally.approvals)
    expect_effects_shown(plan, world)
    expect_records_shown(expected, plan, world)
    expect_only_named_mailboxes_lost(expected, plan)
    were_mailboxes.extend(expected.mailbox_addresses(world))
    expect_no_fall(expected.after, were_mailboxes)

    tally.count(change)
    known = expected.after
  }
}

// What the walks of one test have met.
type Tally {
  // The codes of the refusals.
  refused: Set<Text> = Set(),

  // How many changes of each type were made.
  made: Map<Text, Int> = Map(),
  with_several_mergers: Int = 0,
  approvals: Approvals = Map(),
}

// What each approval code has stood for.
type Approvals = Map<Text, (Change, Report)>

fn Tally.count(edit self, change: Change) {
  @made.increment(json.parse(json.encode(change)).at("type").text())
  if parts_of(change).count(part => part is :merge(_)) > 1 { @with_several_mergers += 1 }
}

// The world is too small for a quota's.
fn Tally.expect_every_refusal(self) {
  codes = Reason.all.map(reason => "{reason.name}").filter(code => not code.starts_with("too_many"))
  expect @refused == Set.of(codes + ["clashes"])
}

// An accepted change, as the model makes it. `on_the_way` has what each of its parts leaves.
data Outcome { before: Directory, change: Change, on_the_way: List<Directory>, after: Directory }

fn Outcome.of(before: Directory, change: Change) -> Outcome {
  var after = copy before, on_the_way = List<Directory>()
  for part in parts_of(change) {
    after = plain_changes.changed(after, part)
    on_the_way.push(after)
  }

  Outcome { before, change, on_the_way, after }
}

// Returns those of `world` that are a mailbox's at any point.
fn Outcome.mailbox_addresses(self, world: [Address]) -> List<Address> {
  world.filter(address => @on_the_way.any(known => own_route(known, address) is some(:mailbox(_))))
}

// Returns the numbers of the mailboxes that the deletions name, each at its turn.
fn Outcome.named_mailboxes(self) -> Set<Int> {
  var named = Set<Int>()
  for turn, part in parts_of(@change) {
    :delete_mailbox(deletion) = part else continue
    known = if turn == 0 { @before } else { @on_the_way[turn - 1] }
    if own_route(known, deletion.address) is some(:mailbox(number)) { named.add(number) }
  }

  named
}

// ## The rules for a change that's refused

// The refusal is one that fits. Returns its code.
fn checked_refusal(known: Directory, change: Change, refusal: Refusal) -> Text {
  expect refusals_for(known, change).has(refusal.reason.name)
  expect refusal.index == index_of_misfit(known, change)
  refusal.reason.name
}

// A merger asks about just the unanswered clashes whose recipients differ (10). Returns the code.
fn checked_questions(known: Directory, change: Change, asked: Unanswered) -> Text {
  expect refusals_for(known, change).has("clashes")
  expect asked.index == index_of_misfit(known, change)

  (place, left) = first_misfit(known, change) else panic("only a change that doesn't fit asks")
  :merge(merger) = parts_of(change)[place] else panic("only a merger asks")
  expect asked.clashes.map(clash => clash.name).sorted() == plain_changes.asked_names(left, merger)
  "clashes"
}

// Only a batch's refusal has an index, and only if one of its changes doesn't fit.
fn index_of_misfit(known: Directory, change: Change) -> Int? {
  if change is :batch(_) { first_misfit(known, change).map(found => found.0) } else { none }
}

// ## The rules for a change that's accepted

// A change needs approval just if it has a merger, or changes an existing address's recipients (1).
fn expect_approval_just_if_needed(expected: Outcome, plan: Plan, world: [Address]) {
  has_merger = parts_of(expected.change).any(part => part is :merge(_))
  expect (plan.approval is not none)
    == (has_merger or needs_approval(expected.before, expected.after, world))
}

// A code never stands for two changes, or two reports (1).
fn expect_code_for_one_report(plan: Plan, edit approvals: Approvals) {
  code = plan.approval else return
  expect approvals.get_or_insert(code, (plan.change, plan.report)) == (plan.change, plan.report)
}

// Each address is shown with just its gains and losses (2), and its trace agrees.
fn expect_effects_shown(plan: Plan, world: [Address]) {
  for address in world {
    if not plan.after.homes.has(address.domain) { continue }

    was = if plan.before.homes.has(address.domain) { ends_of(plan.before, address) } else { [] }
    now = ends_of(plan.after, address)
    is_known =
      own_route(plan.before, address) is not none or own_route(plan.after, address) is not none
    listed = if is_known { address } else { Address { ..address, name: name_of("*") } }
    shown = plan.report.effects.first_where(effect => effect.address == listed)

    expect (shown?.gains else []) == without(now, was)
    expect (shown?.loses else []) == without(was, now)
    expect Trace.of(plan.after, address).recipients == now.map(end => end.address)
  }
}

// Just the records that differ are shown, in order (2).
fn expect_records_shown(expected: Outcome, plan: Plan, world: [Address]) {
  expect plan.report.records.map(record => record.address)
    == world
      .filter(key => expected.before.entries.get(key) != expected.after.entries.get(key))
      .sorted()
}

// Just the mailboxes that deletions name are lost, and a batch's report lists them (6, 9).
fn expect_only_named_mailboxes_lost(expected: Outcome, plan: Plan) {
  (kept, named) = (expected.after.mailboxes(), expected.named_mailboxes())
  had = expected.before.mailboxes()
    .map((mailbox, address) => ShownMailbox { address, mailbox })
    .sorted_by(one => one.address)
  lost = had.filter(one => not kept.has(one.mailbox))
  expect lost == had.filter(one => named.has(one.mailbox))
  expect plan.report.deleted_mailboxes
    == if expected.change is :batch(_) { some(lost) } else { none }
}

// An address that has ever been a mailbox's has an entry, and its mail meets no catch-all (5).
fn expect_no_fall(known: Directory, were_mailboxes: Set<Address>) {
  for address in were_mailboxes {
    expect own_route(known, address) is not none and not meets_catch_all(known, address)
  }
}
