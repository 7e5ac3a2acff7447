import ./samples { at, directory_of }

const office: List<Text> = [
  "new",
  "old = new",
  "ann@new #1",
  "bo@new #2",
  "cy@new gone",
  "sales@new > ann@old cy@new pat@far",
  "all@new > sales@new ann@new typo@new",
  "*@new > bo@new",
]

fn in_office(quota: Size = max_deliveries) -> Deliveries {
  Deliveries.of(directory_of(office.map(line => line[..])), quota)
}

test "lists, catch-alls and merged domains are followed to the end" {
  expect in_office().recipients(at("all@old"))
    == Set.of([Recipient.mailbox(1), Recipient.mailbox(2), Recipient.outside(at("pat@far"))])
  expect in_office().recipients(at("anyone@old")) == Set.of([Recipient.mailbox(2)])
  expect in_office().recipients(at("cy@old")).is_empty()
}

test "a directory with a loop has no deliveries" {
  expect Deliveries.of(directory_of(["old", "a@old > a@old"])) fails refusals.Refusal {
    reason: :forwarding_loop,
    ..,
  }
}

// sales counts 3, all counts 4 and the catch-all 1, under each of two domains.
test "the quota counts each delivery under each domain" {
  _ = in_office(quota: 16)
  expect in_office(quota: 15) fails refusals.Refusal { reason: :too_many_deliveries, .. }
}
