// Chooses which entry a moot clash keeps. Both had the same final recipients, but the merger
// changes what their targets mean. So the target's might now loop, fall into a catch-all or reach
// other people, where the source's wouldn't. This only proposes, and plans.stet judges the outcome.
import graph { Graph }
import ./directory { Directory, Route }
import ./flows { Flows, Nodes, numbered }
import ./names { Address }
import ./ways { Picks, Way, Ways }

// The route of a source's entry that could be kept, under its key in the target.
pub data Spare { key: Address, route: Route }

// What a round of choosing asks of the entries that mail passes. Each round decides what it can of
// what's left. One that rules out catch-alls decides only for mail to a reserved address.
table Round         | avoids_catch_alls: Bool | keeps_recipients: Bool {
  safe_and_the_same | true                    | true
  safe              | true                    | false
  the_same          | false                   | true
  without_loops     | false                   | false
}

// Returns the spares to use. `draft` is the merger's outcome with none of them.
pub fn needed_spares(before: Directory, draft: Directory, spares: [Spare]) -> List<Spare> {
  if spares.is_empty() { return [] }

  (nodes, node_count) = nodes_of(draft, spares)
  (all, is_caught) = ways_of(draft, spares, nodes, node_count)
  var is_same = List.filled(node_count + spares.size, true)
  for at, (by_target, by_source) in keep_recipients(before, draft, spares) {
    is_same[nodes[spares[at].key]] = by_target
    is_same[node_count + at] = by_source
  }

  reserved = draft.entries.filter_map((key, entry) => if entry.is_reserved {
    some(nodes[key])
  } else {
    none
  })

  every_node = nodes.values()
  var kept: Picks = List.filled(node_count, none)
  for round in Round.all {
    picks = all.pick(List.filled_by(all.all.size, number => {
      (kept[all.all[number].from] else number) == number
        and not (round.avoids_catch_alls and is_caught[number])
        and (is_same[number] or not round.keeps_recipients)
    }))

    starts = if round.avoids_catch_alls { reserved[..] } else { every_node[..] }
    for node in graph.reachable(starts, node => picks[node].map(way => all.all[way].to) else []) {
      kept[node] = picks[node] else kept[node]
    }
  }

  spares.filter(spare => kept[nodes[spare.key]] is some(number) and number >= node_count)
}

// Each entry is a node, but those on a loop that no choice touches share one, since a later change
// of the batch may mend it. They're sorted, as a batch has them in another order than the database.
fn nodes_of(draft: Directory, spares: [Spare]) -> (Nodes, Size) {
  keys = draft.entries.keys().sorted()
  var nodes = numbered(keys)
  open = Set.of(spares.map(spare => spare.key))
  fixed = Graph.of(keys, (edges, key) => {
    if not open.has(key) {
      edges.add_all(next_nodes(draft, nodes, draft.entries[key].route))
    }
  })

  loops = fixed.strongly_connected_components()
  for at, key in keys { nodes[key] = Int(loops.labels[at]) }
  (nodes, loops.count)
}

// The spares are the fallbacks. Also returns whether each way leads straight into a catch-all.
fn ways_of(
  draft: Directory,
  spares: [Spare],
  nodes: Nodes,
  node_count: Size,
) -> (Ways, List<Bool>) {
  var all = List.filled_by(node_count, from => Way { from })
  var is_caught = List.filled(node_count, false)
  open = Set.of(spares.map(spare => spare.key))
  for key, entry in draft.entries {
    node = nodes[key]
    all[node].to += next_nodes(draft, nodes, entry.route).filter(to => to != node or open.has(key))
    if has_caught_target(draft, entry.route) { is_caught[node] = true }
  }

  for spare in spares {
    all.push(Way { from: nodes[spare.key], to: next_nodes(draft, nodes, spare.route) })
    is_caught.push(has_caught_target(draft, spare.route))
  }

  (Ways.of(node_count, all), is_caught)
}

fn next_nodes(known: Directory, nodes: Nodes, route: Route) -> List<Int> {
  :forward(targets) = route else return []
  targets.filter_map(target => {
    if known.hop(target) is :handled_by(key) { some(nodes[key]) } else { none }
  })
}

fn has_caught_target(known: Directory, route: Route) -> Bool {
  route is :forward(targets)
    and targets.any(target => known.hop(target) is :handled_by(key) and key.name != target.name)
}

// For each spare, returns whether the target's entry would keep the name's recipients, and whether
// the source's would, supposing that every moot clash on the way keeps its own.
fn keep_recipients(before: Directory, draft: Directory, spares: [Spare]) -> List<(Bool, Bool)> {
  var (mail, was) = Flows.of(before)
  now = numbered(draft.entries.keys(), first: was.size)
  var supposed = copy now
  for spare in spares { supposed[spare.key] = was[spare.key] }
  for _, entry in draft.entries { _ = mail.add(entry.route, draft, supposed) }

  var pairs = List<(Int, Int)>()
  for spare in spares {
    pairs.push((was[spare.key], now[spare.key]))
    pairs.push((was[spare.key], mail.add(spare.route, draft, supposed)))
  }

  mail.are_alike(pairs).chunks(2).map(both => (both[0], both[1])).list()
}
