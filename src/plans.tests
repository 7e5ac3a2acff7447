import json
import ./refusals { Refusal }
import ./samples { add_mailbox, alone, at, directory_of, domain, remove_forward, set_forward }

fn office(more: [Str] = []) -> Directory {
  directory_of((["old", "ann@old #1", "bo@old #2", "sales@old > ann@old"][..] + more))
}

test "a new address needs no approval, unless its mail went somewhere before" {
  change = each(add_mailbox("cy@old"), set_forward("cy@old", ["pat@far"]))
  expect Plan.of(office(), change, alone).approve(none) is not none
  expect Plan.of(office(["*@old > bo@old"]), change, alone).approve(none) is none
  expect Plan.of(office(["cy@old gone"]), change, alone).approve(none) is none
  expect Plan.of(office(["all@old > bo@old cy@old"]), change, alone).approve(none) is none
}

test "a report names who gains and loses, and the records that change" {
  plan = Plan.of(office(), set_forward("sales@old", ["pat@far"]), alone)
  expect json.encode(plan.report.effects)
    == `[{"address":"sales@old.test",`
      + `"gains":[{"address":"pat@far.test"}],"loses":[{"address":"ann@old.test","mailbox":1}]}]`
  expect json.encode(plan.report.records)
    == `[{"address":"sales@old.test",`
      + `"before":{"kind":"forward","to":["ann@old.test"]},`
      + `"after":{"kind":"forward","to":["pat@far.test"]}}]`
}

test "an approval only fits while the change would do the same" {
  change = set_forward("sales@old", ["bo@old"])
  code = Plan.of(office(), change, alone).approval
  expect Plan.of(office(["other@old > bo@old"]), change, alone).approve(code) is not none
  expect Plan.of(office(["all@old > sales@old"]), change, alone).approve(code) is none
  expect Plan.of(office(), set_forward("sales@old", ["pat@far"]), alone).approve(code) is none
}

test "adding a domain that the owner forwards to needs approval" {
  var known = office(["pat@old > pat@shop"])
  known.granted.add(domain("shop"))
  plan = Plan.of(known, samples.add_domain("shop"), alone)
  expect plan.approval is not none and plan.effects.keys() == [at("pat@old")]
}

test "removing the catch-all's own target would make a loop" {
  expect Plan.of(office(["*@old > sales@old"]), remove_forward("sales@old"), alone) fails Refusal {
    reason: :forwarding_loop,
    ..,
  }
}

test "the check of reservations refuses one that's dropped or forgotten" {
  expect are_reservations_kept(office(), office(["ann@old gone"]))
  expect not are_reservations_kept(office(["cy@old gone"]), office())
  expect not are_reservations_kept(office(), office(["bo@old > ann@old"]))
}

test "the quotas count each domain, and each address under each of them" {
  var known = directory_of(["new"])
  for n in 1..max_domains { known.homes[domain("old{n}")] = domain("new") }
  for n in 0..max_addresses / max_domains {
    known = add_mailbox("m{n}@new").applied_to(known, alone)
  }

  check_quotas(known)
  expect Plan.of(known, add_mailbox("last@new"), alone) fails Refusal {
    reason: :too_many_addresses,
    ..,
  }

  known.granted.add(domain("shop"))
  expect Plan.of(known, samples.add_domain("shop"), alone) fails Refusal {
    reason: :too_many_domains,
    ..,
  }
}

test "a mailbox can't be succeeded by its own alias" {
  expect Plan.of(
    office(),
    samples.delete_mailbox("ann@old", forward_to: [each("sales@old", "ann@old")]),
    alone,
  ) fails Refusal { reason: :forwarding_loop, .. }
}

test "a merger needs approval even if no existing address changes" {
  expect Plan.of(office(["new"]), samples.merge("old", "new"), alone).approve(none) is none
}

test "a merger that would close a loop is refused" {
  known = office(["new", "a@old > b@old", "b@old > a@new", "a@new > ann@old"])
  expect Plan.of(
    known,
    samples.merge("old", "new", [samples.answer("a", :source)]),
    alone,
  ) fails Refusal { reason: :forwarding_loop, .. }
}

fn succeeded_by_help(more: [Str] = []) -> Directory {
  known = office(["help@old > bo@old", "desk@old > help@old"][..] + more)
  samples.delete_mailbox("ann@old", forward_to: ["desk@old"]).applied_to(known, alone)
}

test "a deleted mailbox's mail can't reach the catch-all through its successor" {
  caught = succeeded_by_help(["new", "*@new > pat@far"])
  dangling = Plan.of(caught, remove_forward("help@old"), alone).after
  cases = [
    (succeeded_by_help(["*@old > pat@far"]), remove_forward("help@old")),
    (dangling, set_forward("*@old", ["pat@far"])),
    (dangling, samples.merge("new", "old")),
    (
      office(["desk@old > help@old", "*@old > pat@far"]),
      samples.delete_mailbox("ann@old", forward_to: ["desk@old"]),
    ),
  ]

  (known, change) = cases[each(0..4)]
  expect Plan.of(known, change, alone) fails Refusal { reason: :falls_into_catch_all, .. }
}

test "a directory that already leaks a deleted mailbox's mail can be mended a step at a time" {
  known = succeeded_by_help(["*@old > pat@far", "help@old > x@old y@old"])
  half = Plan.of(known, add_mailbox("x@old"), alone).after
  whole = Plan.of(half, set_forward("y@old", ["bo@old"]), alone).after
  expect Plan.of(whole, remove_forward("y@old"), alone) fails Refusal {
    reason: :falls_into_catch_all,
    addresses: [_],
    index: none,
  }
}

test "one deleted mailbox's leak doesn't let another's mail into the catch-all" {
  known = succeeded_by_help(["*@old > pat@far", "help@old > x@old", "cy@old #3"])
  expect Plan.of(
    known,
    samples.delete_mailbox("cy@old", forward_to: ["desk@old"]),
    alone,
  ) fails Refusal { reason: :falls_into_catch_all, addresses: [_], index: none }
}

test "a batch needs approval for a merger, or for its outcome, and not for its changes" {
  (away, back) = (set_forward("sales@old", ["bo@old"]), set_forward("sales@old", ["ann@old"]))
  undone = Plan.of(office(), samples.batch([away, back]), alone)
  expect undone.approval is none and undone.report.records.is_empty()
  expect Plan.of(office(), samples.batch([back, away]), alone).approval is not none

  merged = samples.batch([add_mailbox("cy@old"), samples.merge("old", "new")])
  expect Plan.of(office(["new"]), merged, alone).approval is not none
}

test "an approval fits only the batch that was shown, even if another would do the same" {
  away = set_forward("sales@old", ["bo@old"])
  alike = [away, samples.batch([away]), samples.batch([away, away])]
  expect Set.of(alike.filter_map(change => Plan.of(office(), change, alone).approval)).size == 3
}

test "only a batch's outcome has to be within the quotas" {
  var known = directory_of(["new", "spare@new > pat@far"])
  for n in 1..max_domains { known.homes[domain("old{n}")] = domain("new") }
  for n in 1..max_addresses / max_domains {
    known = add_mailbox("m{n}@new").applied_to(known, alone)
  }

  one_more = add_mailbox("last@new")
  expect Plan.of(known, samples.batch([one_more]), alone) fails Refusal {
    reason: :too_many_addresses,
    index: none,
    ..,
  }

  expect Plan.of(
    known,
    samples.batch([one_more, remove_forward("spare@new")]),
    alone,
  ).report.records.size == 2
}

test "a forward into a domain that a batch adds loses its outside recipient, so it needs approval" {
  var known = office(["pat@old > pat@shop"])
  known.granted.add(domain("shop"))
  plan = Plan.of(known, samples.batch([samples.add_domain("shop"), add_mailbox("pat@shop")]), alone)
  gains = Set.of([Recipient.mailbox(3)])
  expect plan.approval is not none
  expect plan.effects == Map.of_pairs([
    (at("pat@old"), effects.Effect { gains, loses: Set.of([Recipient.outside(at("pat@shop"))]) }),
    (at("pat@shop"), effects.Effect { gains, loses: Set() }),
  ])
}

test "the check of a batch's deletions refuses an address that isn't marked" {
  :batch(batch) = samples.batch([samples.delete_mailbox("cy@old")]) else panic("not a batch")
  expect are_deletions_marked(batch.changes, office(["cy@old gone"]))
  expect not are_deletions_marked(batch.changes, each(office(), office(["cy@old > ann@old"])))
}

test "the check of a merger's answers refuses a name that differs and has none" {
  known = office(["new", "sales@new > ann@old", "a@old > x@far", "a@new > x@far y@far"])
  merger = Merger { source: domain("old"), target: domain("new") }
  expect not are_unanswered_alike(merger, Deliveries.of(known))

  answered = Merger { ..merger, answers: [samples.answer("a", :both)] }
  expect are_unanswered_alike(answered, Deliveries.of(known))
}
