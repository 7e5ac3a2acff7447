import random
import ./plain_changes
import ./samples { at, directory_of }

fn are_alike(lines: [Str], first: Str, second: Str) -> Bool {
  (flows, nodes) = Flows.of(directory_of(["old", "new"][..] + lines))
  flows.are_alike([(nodes[at(first)], nodes[at(second)])])[0]
}

test "only the final recipients count, and not the way to them" {
  lines = ["ann@old #1", "*@new > x@far", "a@old > x@far ann@old", "b@old > ann@old ghost@new"]
  expect are_alike(lines, "a@old", "b@old")
  expect not are_alike(lines, "a@old", each("ann@old", "*@new"))
}

test "mail that bounces or only loops has no recipients" {
  lines = ["bo@old gone", "a@old > ghost@new", "b@old > c@old", "c@old > b@old"]
  expect are_alike(lines, "bo@old", each("a@old", "b@old"))
}

test "one recipient among hundreds tells two lists apart" {
  missing = each(0, 63, 64, 199, 511, 512, 599)
  members = List.filled_by(600, n => "m{n}@old")
  lines = List.filled_by(600, n => "m{n}@old #{n + 1}") + [
    "all@old > {members.join(" ")}",
    "all@new > {members.reversed().join(" ")}",
    "most@new > {members.filter(member => member != members[missing]).join(" ")}",
  ]

  expect are_alike(lines.map(line => line[..]), "all@old", "all@new")
  expect not are_alike(lines.map(line => line[..]), "all@old", "most@new")
}

test "any two entries compare as the plain model says, even among loops" {
  for seed in 0..1000 {
    var rng = random.new(u64(seed))
    known = samples.any_directory(edit rng)
    (flows, nodes) = Flows.of(known)
    ends = known.entries.keys().map(key => plain_changes.final_recipients(known, key))
    for _, first in nodes {
      expect flows.are_alike(nodes.values().map(second => (first, second)))
        == ends.map(others => others == ends[first])
    }
  }
}
