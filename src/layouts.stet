// Turns a directory into numbered ways, so that one can be picked for each entry.
import graph { Graph }
import ./directory { Directory, Route }
import ./flows { Nodes, numbered }
import ./names { Address }
import ./ways { Way, Ways }

// A route that the entry at `key` could have, in place of the one that a directory gives it. `cost`
// is its Way's.
pub data Alternative { key: Address, route: Route, cost: Int = 0 }

// An entry's first way is the route that it has in the directory.
pub data Layout {
  nodes: Nodes,
  ways: Ways,

  // For each way, whether a catch-all takes any of its targets.
  is_caught: List<Bool>,
}

// Each entry is a node, but those on a loop that no choice touches share one, since a later change
// of the batch may mend it. They're sorted, as a batch has them in another order than the database.
pub fn Layout.of(known: Directory, alternatives: [Alternative]) -> Layout {
  keys = known.entries.keys().sorted()
  var nodes = numbered(keys), is_fixed = List.filled(keys.size, true)
  for alternative in alternatives { is_fixed[nodes[alternative.key]] = false }

  exits = keys.map(key => exit_of(known, nodes, known.entries[key].route))
  loops = Graph
    .filled_by(keys.size, (edges, at) => {
      if is_fixed[at] { edges.add_all(exits[at].to) }
    })
    .strongly_connected_components()
  labels = loops.labels.map(label => Int(label))

  var firsts = List.filled_by(loops.count, from => Way { from })
  for at, exit in exits {
    node = labels[at]
    nodes[keys[at]] = node
    firsts[node].to += exit.to.map(to => labels[to]).filter(to => to != node or not is_fixed[at])
  }

  var others = List<Way>(), caught_others = List<Int>()
  for alternative in alternatives {
    (from, exit) = (nodes[alternative.key], exit_of(known, nodes, alternative.route))
    others.push(Way { from, to: exit.to, cost: alternative.cost })
    if exit.is_caught { caught_others.push(from) }
  }

  ways = Ways.of(firsts, others)
  var is_caught = List.filled(ways.all.size, false)
  for node in caught_others { is_caught[ways.alternative_of(node)] = true }
  for at, exit in exits {
    if exit.is_caught { is_caught[ways.first_of(labels[at])] = true }
  }

  Layout { nodes, ways, is_caught }
}

pub fn Layout.keys_in_loops(self) -> Set<Address> {
  var sizes = List.filled(@ways.node_count, 0)
  for _, node in @nodes { sizes[node] += 1 }
  Set.of(@nodes.keys().filter(key => sizes[@nodes[key]] > 1))
}

// The nodes that a route leads straight to, and whether a catch-all takes any of its targets.
data Exit { to: List<Int> = [], is_caught: Bool = false }

fn exit_of(known: Directory, nodes: Nodes, route: Route) -> Exit {
  var exit = Exit {}
  :forward(targets) = route else return exit
  for target in targets {
    :handled_by(key) = known.hop(target) else continue
    exit.to.push(nodes[key])
    if key.name.is_unknown() { exit.is_caught = true }
  }

  exit
}
