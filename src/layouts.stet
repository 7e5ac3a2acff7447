// Turns a directory into numbered ways, so that one can be picked for each entry.
import graph { Graph }
import ./directory { Directory, Route }
import ./flows { Nodes, numbered }
import ./names { Address }
import ./ways { Way, Ways }

// A route that the entry at `key` could have instead. `cost` is its Way's.
pub data Spare { key: Address, route: Route, cost: Int = 0 }

// The ways that mail could go after the merger. The spares are the fallbacks, in their order.
pub data Layout { nodes: Nodes, ways: Ways, is_caught: List<Bool> }

// Each entry is a node, but those on a loop that no choice touches share one, since a later change
// of the batch may mend it. They're sorted, as a batch has them in another order than the database.
pub fn Layout.of(draft: Directory, spares: [Spare]) -> Layout {
  keys = draft.entries.keys().sorted()
  var nodes = numbered(keys), is_fixed = List.filled(keys.size, true)
  for spare in spares { is_fixed[nodes[spare.key]] = false }

  exits = keys.map(key => exit_of(draft, nodes, draft.entries[key].route))
  loops = Graph
    .filled_by(keys.size, (edges, at) => {
      if is_fixed[at] { edges.add_all(exits[at].to) }
    })
    .strongly_connected_components()
  labels = loops.labels.map(label => Int(label))

  var all = List.filled_by(loops.count, from => Way { from })
  var is_caught = List.filled(loops.count, false)
  for at, exit in exits {
    node = labels[at]
    nodes[keys[at]] = node
    all[node].to += exit.to.map(to => labels[to]).filter(to => to != node or not is_fixed[at])
    if exit.is_caught { is_caught[node] = true }
  }

  for spare in spares {
    exit = exit_of(draft, nodes, spare.route)
    all.push(Way { from: nodes[spare.key], to: exit.to, cost: spare.cost })
    is_caught.push(exit.is_caught)
  }

  Layout { nodes, ways: Ways.of(loops.count, all), is_caught }
}

pub fn Layout.keys_in_loops(self) -> Set<Address> {
  var sizes = List.filled(@ways.node_count, 0)
  for _, node in @nodes { sizes[node] += 1 }
  Set.of(@nodes.keys().filter(key => sizes[@nodes[key]] > 1))
}

// The nodes that a route leads straight to, and whether a catch-all takes any of its targets.
data Exit { to: List<Int> = [], is_caught: Bool = false }

fn exit_of(known: Directory, nodes: Nodes, route: Route) -> Exit {
  var exit = Exit {}
  :forward(targets) = route else return exit
  for target in targets {
    :handled_by(key) = known.hop(target) else continue
    exit.to.push(nodes[key])
    if key.name.is_unknown() { exit.is_caught = true }
  }

  exit
}
