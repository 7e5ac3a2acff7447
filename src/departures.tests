import ./samples { at, directory_of }

// Each event is the name of a mailbox that's deleted, or "set" if the list is set at that point.
fn list_after(targets: Str, events: [Str]) -> List<Address> {
  var known = directory_of(["new", "old = new", "all@new > {targets}"]), departures = Departures()
  for event in events {
    if event == "set" {
      departures.exempt(at("all@new"))
    } else {
      departures.add(at("{event}@new"))
    }
  }

  departures.drop_from_lists(edit known)
  copy known.entries[at("all@new")].targets()
}

test "a list loses each deleted mailbox, under any of its domains, and keeps its order" {
  expect list_after("d@new a@old a@far b@new c@new a@new", ["a", "b"])
    == ["d@new", "a@far", "c@new"].map(at)
}

test "a list whose members are all deleted keeps the last of them" {
  expect list_after("a@new b@new a@old", ["a", "b"]) == [at("b@new")]
  expect list_after("a@new b@new a@old", ["b", "a"]) == ["a@new", "a@old"].map(at)
  expect list_after("a@new b@new a@old", ["a", "b", "a"]) == [at("b@new")]
}

test "only the deletions since a list was set apply to it" {
  expect list_after("a@new b@new", ["a", "set"]) == ["a@new", "b@new"].map(at)
  expect list_after("a@new b@new", ["a", "set", "a"]) == [at("b@new")]
  expect list_after("a@new b@new", ["a", "set", "b", "a"]) == [at("a@new")]
}
