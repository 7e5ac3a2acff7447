// Compares the plans for random changes with the plain model.
import error
import json
import random
import ./changes { Change }
import ./mergers { Unanswered }
import ./names { Address }
import ./plain_changes { own_route }
import ./plain_routing { ends_of, meets_catch_all, needs_approval, refusals_for, without }
import ./plans { Plan }
import ./random_changes { addresses_in, any_batch, any_change }
import ./refusals { Reason, Refusal }
import ./reports { Report, ShownMailbox }
import ./samples { domain, name_of }
import ./traces { Trace }

fn expect_honest(plan: Plan, address: Address) {
  was = if plan.before.homes.has(address.domain) { ends_of(plan.before, address) } else { [] }
  now = ends_of(plan.after, address)
  is_known =
    own_route(plan.before, address) is not none or own_route(plan.after, address) is not none
  listed = if is_known { address } else { Address { ..address, name: name_of("*") } }
  shown = plan.report.effects.first_where(effect => effect.address == listed)

  expect (shown?.gains else []) == without(now, was)
  expect (shown?.loses else []) == without(was, now)
  expect Trace.of(plan.after, address).recipients == now.map(end => end.address)
}

const four_domains: [Str] = ["old", "new", "shop", "late"]

// Counts each refusal by its code, and each change that's made by its type. `approved` has what
// each approval code has stood for.
fn walk(
  seed: u64,
  has_batches: Bool,
  edit seen: Map<Text, Int>,
  edit approved: Map<Text, (Change, Report)>,
) {
  var rng = random.new(seed), known = samples.directory_of(four_domains[..3])
  known.granted.add(domain("late"))
  var were_mailboxes = Set<Address>()
  world = addresses_in(four_domains)
  for _ in 0..if has_batches { 20 } else { 80 } {
    change = if has_batches {
      any_batch(edit rng, known, four_domains, ["far"])
    } else {
      any_change(edit rng, known, four_domains, ["far"])
    }

    (refusals, parts) = (refusals_for(known, change), plain_changes.parts_of(change))
    misfit = plain_changes.first_misfit(known, change)
    index = if has_batches { misfit.map(found => found.0) } else { none }
    plan = Plan.of(known, change) catch e {
      code = match e {
        Refusal(refusal) => {
          expect refusal.index == index
          refusal.reason.name
        }
        Unanswered(asked) => {
          (place, left) = misfit else panic("only a change that doesn't fit asks")
          :merge(merger) = parts[place] else panic("only a merger asks")
          expect asked.index == index
          expect asked.clashes.map(clash => clash.name).sorted()
            == plain_changes.asked_names(left, merger)
          "clashes"
        }
        error.Error(failure) => fail failure
      }

      expect refusals.has(code)
      seen.increment(code)
      continue
    }

    expect refusals == []
    after = plain_changes.changed(known, change)
    expect plan.after == after
    expect (plan.approval is not none)
      == (parts.any(part => part is :merge(_)) or needs_approval(known, after, world))
    if plan.approval is some(code) {
      expect approved.get_or_insert(code, (change, plan.report)) == (change, plan.report)
    }

    for address in world {
      if after.homes.has(address.domain) { expect_honest(plan, address) }
    }

    expect plan.report.records.map(record => record.address)
      == world.filter(key => known.entries.get(key) != after.entries.get(key)).sorted()

    // The mailboxes that the deletions name, each at its turn.
    var named = Set<Int>(), between = copy known
    for part in parts {
      if part is :delete_mailbox(deletion)
          and own_route(between, deletion.address) is some(:mailbox(number)) {
        named.add(number)
      }

      between = plain_changes.changed(between, part)
      were_mailboxes.extend(
        world.filter(address => own_route(between, address) is some(:mailbox(_)))
      )
    }

    for address in were_mailboxes {
      expect own_route(after, address) is not none and not meets_catch_all(after, address)
    }

    had = known.mailboxes().map((mailbox, address) => ShownMailbox { address, mailbox })
    lost = had.filter(one => not after.mailboxes().has(one.mailbox)).sorted_by(one => one.address)
    expect lost == had.filter(one => named.has(one.mailbox)).sorted_by(one => one.address)
    expect plan.report.deleted_mailboxes == if has_batches { some(lost) } else { none }
    if parts.count(part => part is :merge(_)) > 1 { seen.increment("several mergers") }
    seen.increment(json.parse(json.encode(change)).at("type").text())
    known = after
  }
}

test "every plan and every refusal agrees with the plain model" {
  set_time_limit(240s)
  var seen = Map<Text, Int>(), approved = Map<Text, (Change, Report)>()
  for seed in 0..1000 {
    walk(u64(seed), has_batches: false, edit seen, edit approved)
  }

  // The walks make each of the six kinds of change, and meet every refusal but a quota's.
  codes = Reason.all.map(reason => reason.name).filter(code => not code.starts_with("too_many"))
  expect codes.all(code => seen.has(code)) and seen.has("clashes")
  expect seen.size == codes.size + 1 + 6 and seen["merge"] >= 300
}

test "every batch's plan or refusal agrees with the plain model, which makes its changes one by one" {
  set_time_limit(240s)
  var seen = Map<Text, Int>(), approved = Map<Text, (Change, Report)>()
  for seed in 0..1000 { walk(u64(seed), has_batches: true, edit seen, edit approved) }

  codes = Reason.all.map(reason => reason.name).filter(code => not code.starts_with("too_many"))
  expect codes.all(code => seen.has(code)) and seen.has("clashes")
  expect seen["batch"] >= 5000 and seen["several mergers"] >= 100
}

// The walks seldom delete several members of one list, or use an address again in between.
test "a batch of many deletions leaves the lists as the plain model does" {
  set_time_limit(240s)
  for seed in 0..2000 {
    var rng = random.new(u64(seed))
    before = samples.directory_of(["new", "shop", "old = new"])
    change = random_changes.many_deletions(edit rng, before)
    expect change.applied_to(before) == plain_changes.changed(before, change)
  }
}
