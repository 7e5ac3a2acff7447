import ./refusals { Refusal }
import ./samples { alone, answer, at, directory_of, domain, name_of }

fn merged(lines: [Str], answers: [Answer] = []) -> Directory {
  merger = Merger { source: domain("old"), target: domain("new"), answers: copy answers }
  merger.applied_to(directory_of(["old", "new"][..] + lines), alone)
}

fn entries(lines: [Str], reserved: [Str] = []) -> Map<Address, Entry> {
  var made = directory_of(lines).entries
  for address in reserved { made[at(address)].is_reserved = true }
  made
}

test "entries move to the target, and forwards in any of the owner's domains are rewritten" {
  after = merged([
    "shop",
    "older = old",
    "ann@old #1",
    "bo@old gone",
    "bo@new gone",
    "*@old > ann@older",
    "all@shop > ann@old ann@older pat@far",
  ])
  expect after.entries
    == entries(["ann@new #1", "bo@new gone", "*@new > ann@new", "all@shop > ann@new pat@far"])
  expect after.homes == directory_of(["new", "shop", "old = new", "older = new"]).homes
}

test "each clash that needs an answer is asked about, including catch-alls and deleted mailboxes" {
  lines = ["a@old #1", "a@new #2", "b@old gone", "b@new #3", "*@old > x@far", "*@new > y@far"]
  _ = merged(lines, [answer("a", :target, source: "z")]) catch Unanswered(asked) {
    expect asked.clashes.map(clash => clash.name) == ["b", "*"].map(name_of)
    return
  }

  expect false
}

const two_anns: [Str] = ["ann@old #1", "ann@new #2", "a@old > ann@old", "b@new > ann@new"]

test "a forward follows the mailbox that gives up its name" {
  expect merged(two_anns, [answer("ann", :target, source: "ann1")]).entries
    == entries(["ann1@new #1", "ann@new #2", "a@new > ann1@new", "b@new > ann@new"])
  expect merged(two_anns, [answer("ann", :source, target: "ann2")]).entries
    == entries(["ann@new #1", "ann2@new #2", "a@new > ann@new", "b@new > ann2@new"])
}

test "a name that both keep becomes a list" {
  expect merged(two_anns, [answer("ann", :both, "ann1", "ann2")]).entries
    == entries(
      [
        "ann1@new #1",
        "ann2@new #2",
        "ann@new > ann1@new ann2@new",
        "a@new > ann1@new",
        "b@new > ann2@new",
      ],
      reserved: ["ann@new"],
    )
  expect merged(["info@old > info@new x@far", "info@new > y@far"], [answer("info", :both)]).entries
    == entries(["info@new > x@far y@far"])
}

test "a deleted mailbox's name stays reserved when the other side takes it" {
  expect merged(["bo@old gone", "bo@new > x@far"], [answer("bo", :target)]).entries
    == entries(["bo@new > x@far"], reserved: ["bo@new"])
}

test "an answer can't drop a mailbox, or give it a name that isn't free" {
  expect merged(two_anns, [answer("ann", each(Keep.all))]) fails Refusal {
    reason: :mailbox_needs_name,
    ..,
  }

  expect merged(two_anns + ["c@old gone"], [
    answer("ann", :target, each("a", "B", "c", "ann")),
  ]) fails Refusal { reason: :taken, .. }
  expect merged(two_anns, [answer("ann", :both, "z", "Z")]) fails Refusal { reason: :taken, .. }
  expect merged(two_anns, [answer("ann", :target, "*")]) fails Refusal {
    reason: :catch_all_only,
    ..,
  }
}

test "an answer has to make sense for its clash" {
  fair = answer("ann", :target, "z")
  expect merged(two_anns, [fair, each(fair, answer("a", :source))]) fails Refusal {
    reason: :needless_answer,
    ..,
  }

  expect merged(two_anns, [answer("ann", :target, "y", "z")]) fails Refusal {
    reason: :needless_rename,
    ..,
  }

  lines = ["bo@old gone", "bo@new > x@far"]
  expect merged(lines, [answer("bo", :target, "z")]) fails Refusal { reason: :needless_rename, .. }
  expect merged(lines, [answer("bo", :both)]) fails Refusal { reason: :nothing_to_share, .. }
}

test "only two separate domains of the owner's can be merged" {
  expect merged([each("old = new", "new = old")]) fails Refusal { reason: :already_merged, .. }

  known = directory_of(["old"])
  expect Merger { source: domain("old"), target: domain("old") }.applied_to(
    known, alone,
  ) fails Refusal { reason: :same_domain, .. }

  expect Merger { source: domain("old"), target: domain("far") }.applied_to(
    known, alone,
  ) fails Refusal { reason: :unknown_domain, .. }
}

// ## Clashes that need no answer

test "a mailbox keeps its name if the other side only leads to it" {
  lines = each(["pat@old #1", "pat@new > pat@old"], ["pat@new #1", "pat@old > pat@new"])
  expect merged(lines).entries == entries(["pat@new #1"])
}

test "a name that bounces in both domains needs no answer, and stays reserved" {
  expect merged(["bo@old > ghost@old", "bo@new gone"]).entries == entries(["bo@new gone"])
  expect merged(["bo@old gone", "bo@new > ghost@new"]).entries
    == entries(["bo@new > ghost@new"], reserved: ["bo@new"])
}

test "an answer that wasn't needed still has to fit" {
  lines = ["pat@old #1", "pat@new > pat@old"]
  expect merged(lines, [answer("pat", :target)]) fails Refusal { reason: :mailbox_needs_name, .. }
  expect merged(lines, [answer("pat", :target, "z")]).entries
    == entries(["z@new #1", "pat@new > z@new"], reserved: ["pat@new"])
}
