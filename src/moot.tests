import random { Rng }
import ./changes { Change }
import ./mergers { Merger, Unanswered }
import ./names { Address, Name }
import ./plain_changes
import ./plain_routing
import ./plans { Plan }
import ./random_changes
import ./samples { alone, answer, at, batch, directory_of, domain, merge, name_of, set_forward }
import ./tangles { Crossing, any_succession, choice_made, expect_no_better_entry }

// Returns what each name forwards to once the change is made, as in "a > b@new x@far".
fn forwards_after(lines: [Str], change: Change = merge("old", "new")) -> List<Text> {
  after = Plan.of(directory_of(["old", "new"][..] + lines), change, alone).after
  after.entries
    .filter_map((key, entry) => {
      :forward(targets) = entry.route else return none
      "{key.name} > {targets.map(target => "{target}").join(" ")}".replace(".test", "")
    })
    .sorted()
}

test "the source's entry is kept if the target's leads through it" {
  expect forwards_after(["a@old > x@far", "a@new > a@old"]) == ["a > x@far"]
  expect forwards_after(["a@old > x@far", "a@new > b@new", "b@new > a@old"])
    == ["a > x@far", "b > a@new"]
  expect forwards_after(["*@old > x@far", "*@new > a@new", "a@new > ghost@old"])
    == ["* > x@far", "a > ghost@new"]
}

test "a name that only leads to such a clash keeps the target's entry" {
  expect forwards_after(["a@old > x@far", "a@new > b@new", "b@old > x@far", "b@new > b@old"])
    == ["a > b@new", "b > x@far"]
}

test "of two targets' entries that would make a loop together, one is kept" {
  expect forwards_after(["a@old > x@far", "a@new > b@old", "b@old > x@far", "b@new > a@old"])
    == ["a > x@far", "b > a@new"]
}

test "the source's entry is kept if the target's would loop with an answer" {
  lines = ["a@old > x@far", "a@new > b@new", "b@old > a@old y@far", "b@new > x@far"]
  expect forwards_after(lines, merge("old", "new", [answer("b", :source)]))
    == ["a > x@far", "b > a@new y@far"]
}

test "the source's entry is kept if the target's would send a deleted mailbox's mail to a catch-all" {
  lines = ["*@new > x@far", "a@old > x@far", "a@new > ghost@new"]
  expect forwards_after(lines).has("a > ghost@new")

  succeeded = batch([samples.delete_mailbox("bo@old", forward_to: ["a@old"]), merge("old", "new")])
  expect forwards_after(lines + ["bo@old #1"], succeeded).has("a > x@far")
  expect forwards_after(["*@old > x@far", "bo@old gone", "bo@new > ghost@new"]) == ["* > x@far"]
}

test "the source's entry is kept if only the target's would reach other people" {
  expect forwards_after(["bo@old gone", "bo@new > ann@new", "ann@old #1"]) == []

  lines = ["a@new > b@new", "b@old > y@far", "b@new > x@far"]
  change = merge("old", "new", [answer("b", :source)])
  expect forwards_after(lines + ["a@old > x@far"], change) == ["a > x@far", "b > y@far"]
  expect forwards_after(lines + ["a@old > c@new", "c@new > b@new"], change).has("a > b@new")
}

test "a loop that a later change mends doesn't sway the choice" {
  lines = ["a@old > x@far", "a@new > l@new", "b@old > l@new", "b@new > b@old", "m@new > x@far"]
  change = batch([
    set_forward("m@new", ["l@new", "x@far"]),
    merge("old", "new"),
    set_forward("m@new", ["x@far"]),
  ])
  expect forwards_after(lines + ["l@new > m@new"], change)
    == ["a > l@new", "b > l@new", "l > m@new", "m > x@far"]
}

test "any merger asks what the plain model does, and keeps the best entries that it could" {
  set_time_limit(240s)
  var seen = Map<Text, Int>()
  for seed in 0..10_000 {
    var rng = random.new(u64(seed))
    known = samples.any_directory(edit rng)
    bare = Merger { source: domain("old"), target: domain("new") }
    var asked = List<Name>()
    _ = bare.applied_to(known, alone) catch Unanswered(unanswered) {
      asked = unanswered.clashes.map(clash => clash.name).sorted()
    }

    expect asked == plain_changes.asked_names(known, bare)

    merger = random_changes.fitting_merger(edit rng, known, "old", "new")
    if not plain_changes.faults(known, :merge(merger)).is_empty() { continue }
    (after, all) = (merger.applied_to(known, alone), plain_changes.choices(known, merger))

    // The merger does what some answers would, and is only refused if all of them would be.
    made = all.last_where(choice => choice.after == after) else panic("no answers do that")
    expect not made.loops or all.all(choice => choice.loops)
    expect not made.falls or all.all(choice => choice.loops or choice.falls)

    best = plain_changes.best_choices(known, merger)
    expect best.is_empty() or best.any(choice => choice.after == after)
    if all.size > 1 {
      seen.increment(match best {
        [] => "none serves"
        [only] => if only.sources.is_empty() { "targets" } else { "sources" }
        else => "a tie"
      })
    }

    // A batch has the entries in another order than one change would.
    var shuffled = known.entries.keys()
    rng.shuffle(edit shuffled)
    entries = Map.of(shuffled, key => (key, known.entries[key]))
    expect merger.applied_to(Directory { ..known, entries }, alone) == after
  }

  expect seen.size == 4 and seen.values().all(count => count >= 20)
}

// ## Mergers in which some names can't keep their recipients

// Each of `ends` goes to x@far. After the merger, boss goes elsewhere, and ghost to the catch-all.
const ends: [Str] = ["x@far", "x@far", "boss@new", "ghost@old"]
const around_tangle: [Str] = ["old", "new", "*@old > x@far", "boss@old > y@far", "boss@new > x@far"]

fn tangle_merger() -> Merger {
  Merger { source: domain("old"), target: domain("new"), answers: [answer("boss", :source)] }
}

// Each of `leavers` is a deleted mailbox's address.
fn tangled(lines: [Text], leavers: [Str]) -> Directory {
  var known = directory_of(around_tangle + lines.map(line => line[..]))
  for leaver in leavers { known.entries[at(leaver)].is_reserved = true }
  known
}

test "a deleted mailbox sways the choice only to keep its mail out of a catch-all" {
  set_time_limit(240s)
  var swayed = 0
  for seed in 0..3000 {
    var rng = random.new(u64(seed))
    names: [Str] = ["a", "b", "c", "d", "e"]
    lines = any_succession(edit rng, names, ends, "eve@new")
    (known, merger) = (tangled(lines, ["eve@new"]), tangle_merger())
    all = plain_changes.choices(known, merger)
    made = choice_made(all, merger.applied_to(known, alone))
    ordinary = choice_made(all, merger.applied_to(tangled(lines, []), alone))

    if not ordinary.falls { expect made == ordinary }
    if all.all(choice => choice.is_refused()) { continue }
    expect not made.is_refused()
    expect_no_better_entry(all, made)

    // Nobody's mail goes elsewhere for the deleted mailbox's sake, if there's any other way.
    kept = names.map(name => at("{name}@new")).filter(name => ordinary.keeps_recipients(name))
    if all.any(other => not other.is_refused() and kept.all(name => other.keeps_recipients(name))) {
      expect kept.all(name => made.keeps_recipients(name))
    }

    if made != ordinary { swayed += 1 }
  }

  expect swayed >= 300
}

test "of two targets' entries that loop together, one is kept if the other would fall anyway" {
  (further, successors) = each(("", "a@new b@new"), (" ghost@old", "b@new"))
  lines: List<Text> = [
    "a@old > x@far",
    "a@new > b@old{further}",
    "b@old > x@far",
    "b@new > a@old ghost@old",
    "eve@new > {successors}",
  ]
  (known, merger) = (tangled(lines, ["eve@new"]), tangle_merger())
  all = plain_changes.choices(known, merger)
  expect choice_made(all, merger.applied_to(tangled(lines, []), alone)).sources.keys()
    == [name_of("a")]
  expect choice_made(all, merger.applied_to(known, alone)).sources.keys() == [name_of("b")]
}

test "what one deleted mailbox needs doesn't sway the choice among names that it can't reach" {
  set_time_limit(240s)
  for seed in 0..3000 {
    var rng = random.new(u64(seed))
    first = any_succession(edit rng, ["a", "c", "e", "g", "i"], ends, "eve@new")
    second = any_succession(edit rng, ["b", "d", "f", "h", "j"], ends, "joe@new")
    apart = tangle_merger().applied_to(tangled(first, ["eve@new"]), alone)
    together = tangle_merger().applied_to(tangled(first + second, ["eve@new", "joe@new"]), alone)
    expect apart.entries.all((key, entry) => together.entries[key] == entry)
  }
}

// What hosted.stet would return, if `other` were the only other customer.
fn passed(other: Directory, own: Directory, starts: [Address]) -> Directory? {
  var everyone = plain_routing.joined([own, other])
  keys = starts.flat_map(start => plain_routing.entries_passed(everyone, start))
  everyone.entries.retain((key, _) => keys.has(key))
  if keys.any(key => other.entries.has(key)) { some(everyone) } else { none }
}

fn merged(crossing: Crossing) -> Directory {
  crossing.merger.applied_to(crossing.own, (own, starts) => passed(crossing.other, own, starts))
}

test "a loop through another customer is avoided if it can be, at the least cost" {
  set_time_limit(240s)
  var swayed = 0

  // With each of the last three, an entry that's ruled out turns out to have no loop.
  for seed in List.filled_by(3000, n => n) + [10_577, 35_663, 65_047] {
    var rng = random.new(u64(seed))
    crossing = tangles.any_crossing(edit rng)
    all = crossing.choices()
    unaware = choice_made(all, crossing.merger.applied_to(crossing.own, alone))
    made = choice_made(all, merged(crossing))
    var plain = copy crossing
    plain.own.entries[at("eve@new")].is_reserved = false
    ordinary = choice_made(all, merged(plain))

    if not ordinary.is_refused() { expect made == ordinary }
    if not choice_made(all, plain.merger.applied_to(plain.own, alone)).loops and not unaware.loops {
      expect made == unaware
    }

    expect not made.loops or all.all(choice => choice.loops)
    if all.all(choice => choice.is_refused()) { continue }
    expect not made.is_refused()
    expect_no_better_entry(all, made)
    if made != unaware { swayed += 1 }
  }

  expect swayed >= 300
}

// README.md gives this limit. Only a search of every choice would be sure to find the way.
test "where avoiding such a loop sends a deleted mailbox's mail to a catch-all, an answer settles it" {
  own = tangled(
    [
      "hub@old > q@shop",
      "hub@new > x@far",
      "depot@old > r@shop",
      "depot@new > x@far",
      "a@old > b@new",
      "a@new > d@new",
      "b@old > boss@new ghost@old",
      "b@new > hub@new",
      "d@old > depot@new x@far",
      "d@new > hub@new boss@new",
      "eve@new > a@new",
    ],
    ["eve@new"],
  )
  other = directory_of(["shop", "q@shop > a@new", "r@shop > b@new"])
  var crossing = Crossing { own, other, merger: tangle_merger() }
  crossing.merger.answers += [answer("hub", :source), answer("depot", :source)]
  expect choice_made(crossing.choices(), merged(crossing)).falls

  crossing.merger.answers.push(answer("a", :target))
  expect not choice_made(crossing.choices(), merged(crossing)).is_refused()
}
