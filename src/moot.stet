// Chooses which entry a moot clash keeps. Both had the same final recipients, but the merger
// changes what their targets mean. So the target's might now loop, fall into a catch-all or reach
// other people, where the source's wouldn't. This only proposes, and plans.stet judges the outcome.
import graph { Graph }
import ./directory { Directory, Route }
import ./flows { Flows, Nodes, numbered }
import ./names { Address }
import ./preferences { Preferences }
import ./ways { Way, Ways }

// The route of a source's entry that could be kept, under its key in the target.
pub data Spare { key: Address, route: Route }

// Returns the spares to use. `draft` is the merger's outcome with none of them.
pub fn needed_spares(before: Directory, draft: Directory, spares: [Spare]) -> List<Spare> {
  claim every spare in result { spares.has(spare) }

  if spares.is_empty() { return [] }

  Layout { nodes, ways: options, is_caught } = Layout.of(draft, spares)
  node_count = options.node_count
  var is_same = List.filled(node_count + spares.size, true)
  for at, (by_target, by_source) in keep_recipients(before, draft, spares) {
    is_same[nodes[spares[at].key]] = by_target
    is_same[node_count + at] = by_source
  }

  reserved = draft.entries.filter_map((key, entry) => if entry.is_reserved {
    some(nodes[key])
  } else {
    none
  })

  kept = Preferences { ways: options, is_caught, is_same, reserved }.best()
  spares.filter(spare => kept[nodes[spare.key]] is some(number) and number >= node_count)
}

// The ways that mail could go after the merger. The spares are the fallbacks, in their order.
data Layout { nodes: Nodes, ways: Ways, is_caught: List<Bool> }

// Each entry is a node, but those on a loop that no choice touches share one, since a later change
// of the batch may mend it. They're sorted, as a batch has them in another order than the database.
fn Layout.of(draft: Directory, spares: [Spare]) -> Layout {
  keys = draft.entries.keys().sorted()
  var nodes = numbered(keys), is_fixed = List.filled(keys.size, true)
  for spare in spares { is_fixed[nodes[spare.key]] = false }

  exits = keys.map(key => exit_of(draft, nodes, draft.entries[key].route))
  loops = Graph
    .filled_by(keys.size, (edges, at) => {
      if is_fixed[at] { edges.add_all(exits[at].to) }
    })
    .strongly_connected_components()
  labels = loops.labels.map(label => Int(label))

  var all = List.filled_by(loops.count, from => Way { from })
  var is_caught = List.filled(loops.count, false)
  for at, exit in exits {
    node = labels[at]
    nodes[keys[at]] = node
    all[node].to += exit.to.map(to => labels[to]).filter(to => to != node or not is_fixed[at])
    if exit.is_caught { is_caught[node] = true }
  }

  for spare in spares {
    exit = exit_of(draft, nodes, spare.route)
    all.push(Way { from: nodes[spare.key], to: exit.to })
    is_caught.push(exit.is_caught)
  }

  Layout { nodes, ways: Ways.of(loops.count, all), is_caught }
}

// The nodes that a route leads straight to, and whether a catch-all takes any of its targets.
data Exit { to: List<Int> = [], is_caught: Bool = false }

fn exit_of(known: Directory, nodes: Nodes, route: Route) -> Exit {
  var exit = Exit {}
  :forward(targets) = route else return exit
  for target in targets {
    :handled_by(key) = known.hop(target) else continue
    exit.to.push(nodes[key])
    if key.name.is_unknown() { exit.is_caught = true }
  }

  exit
}

// For each spare, returns whether the target's entry would keep the name's recipients, and whether
// the source's would, supposing that every moot clash on the way keeps its own.
fn keep_recipients(before: Directory, draft: Directory, spares: [Spare]) -> List<(Bool, Bool)> {
  var (mail, was) = Flows.of(before)
  now = numbered(draft.entries.keys(), first: was.size)
  var supposed = copy now
  for spare in spares { supposed[spare.key] = was[spare.key] }
  for _, entry in draft.entries { _ = mail.add(entry.route, draft, supposed) }

  var pairs = List<(Int, Int)>()
  for spare in spares {
    pairs.push((was[spare.key], now[spare.key]))
    pairs.push((was[spare.key], mail.add(spare.route, draft, supposed)))
  }

  mail.are_alike(pairs).chunks(2).map(both => (both[0], both[1])).list()
}
