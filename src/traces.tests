import ./samples { at, directory_of }

test "a trace explains each step, including those that bounce" {
  known = directory_of([
    "new",
    "shop",
    "old = new",
    "ann@new #1",
    "bo@new gone",
    "*@new > ann@new pat@far",
    "all@new > typo@new ann@new bo@new x@shop",
  ])
  found = Trace.of(known, at("all@old"))
  expect found.recipients == ["ann@new", "pat@far"].map(at)
  expect found.steps.map(step => "{step.address} {step.outcome}") == [
    "all@old.test merged_domain",
    "all@new.test forward",
    "typo@new.test catch_all",
    "ann@new.test mailbox",
    "bo@new.test deleted_mailbox",
    "x@shop.test no_such_address",
    "*@new.test forward",
    "pat@far.test outside",
  ]
}
