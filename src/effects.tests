import ./samples { at, directory_of }

fn effects_of(before: [Str], after: [Str], limit: Size = max_differences) -> Effects {
  compare(Deliveries.of(directory_of(before)), Deliveries.of(directory_of(after)), limit)
}

fn effect(gains: [Recipient], loses: [Recipient]) -> Effect {
  Effect { gains: Set.of(gains), loses: Set.of(loses) }
}

test "a mailbox that moves, or a new way to it, changes nobody's mail" {
  before = ["old", "ann@old #1", "boss@old > ann@old", "all@old > ann@old"]
  after = ["old", "boss@old #1", "ann@old > boss@old", "all@old > ann@old boss@old"]
  expect effects_of(before, after).is_empty()
}

test "a change shows at each address that leads to it" {
  before = ["old", "ann@old #1", "sales@old > ann@old", "*@old > sales@old"]
  after = ["old", "ann@old #1", "sales@old > pat@far", "*@old > sales@old"]
  moved = effect(gains: [:outside(at("pat@far"))], loses: [:mailbox(1)])
  expect effects_of(before, after) == Map.of_pairs([(at("sales@old"), moved), (at("*@old"), moved)])
  expect effects_of(before, after, limit: 4).size == 2
  expect effects_of(before, after, limit: 3) fails refusals.Refusal {
    reason: :too_many_effects,
    ..,
  }
}

test "a name that only the other domain had leaves the catch-all" {
  before = ["old", "new", "ann@new #1", "*@old > pat@far"]
  after = ["new", "old = new", "ann@new #1", "*@new > pat@far"]
  pat = Recipient.outside(at("pat@far"))
  expect effects_of(before, after) == Map.of_pairs([
    (at("ann@old"), effect(gains: [:mailbox(1)], loses: [pat])),
    (at("*@new"), effect(gains: [pat], loses: [])),
  ])
}
