// Finds which names should take their other entry, so that no loop passes through another customer.
import error
import ./directory { Directory }
import ./layouts { Alternative, Layout }
import ./names { Address }

// Given the owner's directory, returns the entries that mail for some addresses passes, or none if
// all of them are the owner's.
pub type Follow = fn(Directory, [Address]) -> Directory? fails error.Error

// Returns those of `keys` that are in a loop, if the mail of any passes another customer.
pub fn looping(own: Directory, keys: [Address], follow: Follow) -> List<Address> {
  passed = follow(own, keys) else return []
  in_loops = Layout.of(passed, []).keys_in_loops()
  keys.filter(key => in_loops.has(key))
}

// An entry that can't be clear of loops is in neither.
pub data Detour {
  // The keys of the entries that have to take their alternative.
  switched: List<Address> = [],

  // The keys of those that can then stay as they are.
  unswitched: Set<Address> = Set(),
}

// Takes mail for `starts` clear of loops. No alternative is taken needlessly, and the cheaper go
// first.
pub fn plan(
  own: Directory,
  alternatives: [Alternative],
  starts: [Address],
  follow: Follow,
) -> Detour {
  if starts.is_empty() { return Detour {} }

  // The mail could take either route, so it's followed along both.
  var either = copy own
  for alternative in alternatives {
    :forward(targets) = alternative.route else continue
    either.entries[alternative.key].route =
      :forward(own.entries[alternative.key].targets() + targets)
  }

  var world = follow(either, starts) else either
  near = alternatives.filter(alternative => world.entries.has(alternative.key))
  keys = near.map(alternative => alternative.key)
  for key in keys { world.entries[key] = own.entries[key] }

  Layout { nodes, ways, .. } = Layout.of(world, near)
  picks = ways.pick(ways.all.map(_ => true))
  Detour {
    switched: keys.filter(key => ways.takes_alternative(picks, nodes[key])),
    unswitched: Set.of(keys.filter(key => ways.takes_first(picks, nodes[key]))),
  }
}
