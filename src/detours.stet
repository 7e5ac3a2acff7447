// Finds which names should take their other entry, so that no loop passes through another customer.
import error
import ./directory { Directory }
import ./layouts { Layout, Spare }
import ./names { Address }

// Given the owner's directory, returns the entries that mail for some addresses passes, or none if
// all of them are the owner's.
pub type Follow = fn(Directory, [Address]) -> Directory? fails error.Error

// Returns the spares' keys that are in a loop, if the mail of any passes another customer.
pub fn looping(own: Directory, spares: [Spare], follow: Follow) -> List<Address> {
  keys = spares.map(spare => spare.key)
  passed = follow(own, keys) else return []
  in_loops = Layout.of(passed, []).keys_in_loops()
  keys.filter(key => in_loops.has(key))
}

// The keys of the spares to use and to leave. One that can't be clear of loops is in neither.
pub data Detour { used: List<Address> = [], left: Set<Address> = Set() }

// Takes mail for `starts` clear of loops. No spare is used needlessly, and the cheaper go first.
pub fn plan(own: Directory, spares: [Spare], starts: [Address], follow: Follow) -> Detour {
  if starts.is_empty() { return Detour {} }

  // The mail could take either route.
  var either = copy own
  for spare in spares {
    :forward(targets) = spare.route else continue
    either.entries[spare.key].route = :forward(own.entries[spare.key].targets() + targets)
  }

  var world = follow(either, starts) else either
  near = spares.filter(spare => world.entries.has(spare.key))
  for spare in near { world.entries[spare.key] = own.entries[spare.key] }

  Layout { nodes, ways, .. } = Layout.of(world, near)
  picks = ways.pick(ways.all.map(_ => true))
  keys = near.map(spare => spare.key)
  Detour {
    used: keys.filter(key => ways.falls_back(picks, nodes[key])),
    left: Set.of(keys.filter(key => picks[nodes[key]] == nodes[key])),
  }
}
