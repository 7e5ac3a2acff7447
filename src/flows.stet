// Says whether two routes have the same final recipients, without listing them. Unlike
// deliveries.stet, it works partway through a batch, where there may be loops and no quota holds.
import graph { Graph }
import ./directory { Directory, Recipient, Route }
import ./names { Address }

// The node that mail goes on to, by the key of the entry that handles it.
pub type Nodes = Map<Address, Int>

// Each route is a node, and they're numbered in the order that they're added.
pub type Flows {
  next: List<List<Int>> = [],

  // The nodes that deliver straight to each recipient.
  senders: Map<Recipient, List<Int>> = Map(),
}

// Gives the entries the numbers from `first` on, in order.
pub fn numbered(keys: [Address], first: Int = 0) -> Nodes {
  var nodes = Nodes()
  for at, key in keys { nodes[key] = first + at }
  nodes
}

pub fn Flows.of(known: Directory) -> (Flows, Nodes) {
  var made = Flows {}
  nodes = numbered(known.entries.keys())
  for _, entry in known.entries { _ = made.add(entry.route, known, nodes) }
  (made, nodes)
}

// Returns the new node. Those that it leads to may be added later.
pub fn Flows.add(edit self, route: Route, known: Directory, nodes: Nodes) -> Int {
  node = @next.size
  var next = Set<Int>()
  match route {
    :mailbox(number) => @senders.get_or_insert(:mailbox(number), []).push(node)
    :forward(targets) => for target in targets {
      match known.hop(target) {
        :leaves => @senders.get_or_insert(:outside(target), []).push(node)
        :handled_by(key) => next.add(nodes[key])
        :bounces => {}
      }
    }
    :deleted => {}
  }

  @next.push(next.into_list())
  node
}

// Returns whether the two nodes of each pair have the same final recipients.
//
// A set for each node could take the product of two long lists. So recipients that have the same
// senders share a bit, and the bits are spread 64 at a time.
pub fn Flows.are_alike(self, pairs: [(Int, Int)]) -> List<Bool> {
  whole = Graph.of_lists(@next)

  // allow(slow-guard): it's one pass over the pairs, as is each chunk's below.
  matters = whole.reached(pairs.flat_map(((first, second)) => [first, second]))
  edges = whole.filter_edges((from, _) => matters[from])
  components = edges.strongly_connected_components()

  var groups = Set<List<Int>>()
  for _, senders in @senders {
    group = senders.filter(node => matters[node])
    if not group.is_empty() { groups.add(group) }
  }

  var alike = List.filled(pairs.size, true)
  for chunk in groups.into_list().chunks(64) {
    var sent = List.filled(@next.size, u64(0))
    for bit, group in chunk {
      for node in group { sent[node] |= u64(1) << bit }
    }

    reached = edges.gather_bits(components, sent)
    for at, (first, second) in pairs {
      if reached[first] != reached[second] { alike[at] = false }
    }
  }

  alike
}
