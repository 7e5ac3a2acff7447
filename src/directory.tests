import ./samples { at, directory_of }

test "a name without an entry goes to the catch-all, and a deleted mailbox's doesn't" {
  known = directory_of(["old", "new", "ann@old #1", "bo@old gone", "*@old > ann@old"])
  expect known.hop(at("ann@old")) == :handled_by(at("ann@old"))
  expect known.hop(at("bo@old")) == :handled_by(at("bo@old"))
  expect known.hop(at("cy@old")) == :handled_by(at("*@old"))
  expect known.hop(at("ann@new")) == :bounces
  expect known.hop(at("ann@far")) == :leaves
}

test "a merged domain shares its home's entries" {
  known = directory_of(["new", "old = new", "ann@new #1", "*@new > ann@new"])
  expect known.hop(at("ann@old")) == :handled_by(at("ann@new"))
  expect known.hop(at("cy@old")) == :handled_by(at("*@new"))
  expect known.addresses() == Set.of(["ann@new", "ann@old", "*@new", "*@old"].map(at))
}
