import ./samples { at, directory_of }

fn loop_in(lines: [Str]) -> List<Address> {
  _ = forwarding_order(directory_of(lines)) catch refusal { return refusal.addresses.sorted() }
  []
}

test "two ways to one mailbox aren't a loop" {
  known = directory_of(["old", "all@old > team@old ann@old", "team@old > ann@old", "ann@old #1"])
  expect forwarding_order(known) == ["ann@old", "team@old", "all@old"].map(at)
}

test "a loop is named, without the addresses that only lead to it" {
  expect loop_in(["old", "a@old > a@old"]) == [at("a@old")]
  expect loop_in(["old", "new", "in@old > a@old", "a@old > x@far b@new", "b@new > a@old"])
    == ["a@old", "b@new"].map(at)
}

test "a loop can pass through a catch-all or a merged domain" {
  expect loop_in(["old", "*@old > nobody@old"]) == [at("*@old")]
  expect loop_in(["new", "old = new", "a@new > a@old"]) == [at("a@new")]
}

test "the check of the order refuses a wrong one" {
  known = directory_of(["old", "all@old > ann@old", "ann@old #1"])
  expect always_descends(known, Map.of_pairs([(at("ann@old"), 0), (at("all@old"), 1)]))
  expect not always_descends(known, Map.of_pairs([(at("ann@old"), 1), (at("all@old"), 1)]))
  expect not always_descends(known, Map.of_pairs([(at("all@old"), 1)]))
}
