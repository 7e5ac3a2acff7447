// Says whether two routes have the same final recipients, without listing them. Unlike
// deliveries.stet, it works partway through a batch, where there may be loops and no quota holds.
import graph { Graph }
import ./directory { Directory, Recipient, Route }
import ./names { Address }

// The node that mail goes on to, by the key of the entry that handles it.
pub type Nodes = Map<Address, Int>

// Each route is a node, and they're numbered in the order that they're added.
pub type Flows {
  next: List<List<Int>> = [],

  // The nodes that deliver straight to each recipient.
  senders: Map<Recipient, List<Int>> = Map(),
}

// Gives the entries the numbers from `first` on, in order.
pub fn numbered(keys: [Address], first: Int = 0) -> Nodes {
  var nodes = Nodes()
  for at, key in keys { nodes[key] = first + at }
  nodes
}

pub fn Flows.of(known: Directory) -> (Flows, Nodes) {
  var made = Flows {}
  nodes = numbered(known.entries.keys())
  for _, entry in known.entries { _ = made.add(entry.route, known, nodes) }
  (made, nodes)
}

// Returns the new node. Those that it leads to may be added later.
pub fn Flows.add(edit self, route: Route, known: Directory, nodes: Nodes) -> Int {
  node = @next.size
  var next = Set<Int>()
  match route {
    :mailbox(number) => @senders.get_or_insert(:mailbox(number), []).push(node)
    :forward(targets) => for target in targets {
      match known.hop(target) {
        :leaves => @senders.get_or_insert(:outside(target), []).push(node)
        :handled_by(key) => next.add(nodes[key])
        :bounces => {}
      }
    }
    :deleted => {}
  }

  @next.push(next.into_list())
  node
}

const words = 8

// Returns whether the two nodes of each pair have the same final recipients.
//
// A set for each node could take the product of two long lists. So recipients that have the same
// senders share a bit, and the bits are spread a few words at a time.
pub fn Flows.are_alike(self, pairs: [(Int, Int)]) -> List<Bool> {
  edges = Graph.of_lists(@next)

  // allow(slow-guard): it's one pass over the pairs, as is each chunk's below.
  matters = edges.reached(pairs.flat_map(((first, second)) => [first, second]))

  // The nodes of a loop have the same recipients, so they share a label and its bits. Each link
  // comes after all that lead on from its end.
  components = edges.strongly_connected_components()
  labels = components.labels
  var links = List<(u32, u32)>()
  for node in components.order {
    if not matters[node] { continue }
    for next in @next[node] { links.push((labels[node], labels[next])) }
  }

  var groups = Set<List<u32>>()
  for _, senders in @senders {
    group = senders.filter(node => matters[node]).map(node => labels[node])
    if not group.is_empty() { groups.add(group) }
  }

  var alike = List.filled(pairs.size, true)
  for chunk in groups.into_list().chunks(64 * words) {
    var bits = List.filled(components.count, [u64(0); words])
    for at, group in chunk {
      for label in group { bits[label][at / 64] |= u64(1) << (at % 64) }
    }

    for (from, to) in links {
      for word in 0..words { bits[from][word] |= bits[to][word] }
    }

    for at, (first, second) in pairs {
      if bits[labels[first]] != bits[labels[second]] { alike[at] = false }
    }
  }

  alike
}
