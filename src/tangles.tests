// Random mergers that are dense with clashes that need no answer, and how their outcome is judged.
import random { Rng }
import ./directory { Directory }
import ./mergers { Merger }
import ./names { Address, Name }
import ./plain_changes { Choice }
import ./plain_routing
import ./samples { answer, at, directory_of, domain }

// Returns the lines of forwards at `names` in old and new, which have no loop and all go to one
// person. They lead there through each other or through `ends`, which the caller sends there too.
fn any_tangle(edit rng: Rng, names: [Str], ends: [Str]) -> List<Text> {
  var keys = names.flat_map(name => ["{name}@old", "{name}@new"])
  rng.shuffle(edit keys)
  List.filled_by(keys.size, place => {
    targets = List.filled_by(1 + rng.below(3) / 2, _ => {
      if place > 0 and rng.below(2) == 0 {
        keys[rng.below(place)]
      } else {
        "{ends[rng.below(ends.size)]}"
      }
    })

    "{keys[place]} > {Set.of(targets).into_list().join(" ")}"
  })
}

// Returns a tangle at `names`, and a forward at `leaver` that leads into it.
pub fn any_succession(edit rng: Rng, names: [Str], ends: [Str], leaver: Str) -> List<Text> {
  successors = Set.of(List.filled_by(1 + rng.below(3), _ => "{names[rng.below(names.size)]}@new"))
  any_tangle(edit rng, names, ends) + ["{leaver} > {successors.into_list().join(" ")}"]
}

// A merger that could close loops through another customer, who has shop.
pub data Crossing { own: Directory, other: Directory, merger: Merger }

pub fn any_crossing(edit rng: Rng) -> Crossing {
  names: [Str] = ["a", "b", "c", "d"]

  // Every name goes to `first` for now. The answers send boss to y@far, and the hubs to shop.
  first = if rng.below(3) == 0 { "r@shop" } else { "x@far" }
  lines = any_succession(
    edit rng,
    names,
    [first, "boss@new", "boss@new", "ghost@old", "hub1@new", "hub2@new"],
    "eve@new",
  )
    + [
      "old",
      "new",
      "*@old > {first}",
      "boss@old > y@far",
      "boss@new > {first}",
      "hub1@old > q1@shop",
      "hub1@new > {first}",
      "hub2@old > q2@shop",
      "hub2@new > {first}",
      "back@old > y@far",
      "back@new > {any_of(edit rng, names)}",
    ]

  var own = directory_of(lines.map(line => line[..]))
  own.entries[at("eve@new")].is_reserved = true
  other = directory_of([
    "shop",
    "r@shop > back@old",
    "q1@shop > {any_of(edit rng, names)}",
    "*@shop > {any_of(edit rng, names)} {if rng.below(4) == 0 { "q1@shop" } else { "z@far" }}",
  ])

  answers = ["boss", "hub1", "hub2"].map(name => answer(name, :source)) + [answer("back", :target)]
  Crossing { own, other, merger: Merger { source: domain("old"), target: domain("new"), answers } }
}

fn any_of(edit rng: Rng, names: [Str]) -> Text { "{names[rng.below(names.size)]}@new" }

// Mail that comes back from the other customer can make a loop, and counts for nothing else.
pub fn Crossing.choices(self) -> List<Choice> {
  plain_changes.choices(@own, @merger).map(choice => {
    Choice { ..choice, loops: plain_routing.has_loop(plain_routing.joined([choice.after, @other])) }
  })
}

// Returns the choice whose routes are those of `after`.
pub fn choice_made(all: [Choice], after: Directory) -> Choice {
  all
      .filter(choice => after.entries.all((key, entry) => {
        choice.after.entries[key].route == entry.route
      }))
      .min_by(choice => choice.sources.size)
    else panic("no answers do that")
}

fn in_new(name: Name) -> Address { Address { name, domain: domain("new") } }

// The rule in NOTES.md, for one name at a time.
pub fn expect_no_better_entry(all: [Choice], made: Choice) {
  for other in all.filter(choice => not choice.is_refused()) {
    differing = made.sources.difference(other.sources).union(other.sources.difference(made.sources))
    [name] = differing.keys() else continue
    expect (made.keeps_recipients(in_new(name)), not made.sources.has(name))
      > (other.keeps_recipients(in_new(name)), not other.sources.has(name))
  }
}
