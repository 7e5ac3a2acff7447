// Picks one way onward from each node of a graph, so that there's no loop.
import bitset { BitSet }
import graph { Graph }

// If either of two fallbacks would end a loop, the one that costs less is picked.
pub data Way { from: Int, to: List<Int> = [], cost: Int = 0 }

// Way n is node n's first choice. Any ways after those are fallbacks, at most one for a node.
pub type Ways {
  pub readonly node_count: Size,
  pub readonly all: List<Way>,

  // For each node, the ways that lead straight to it.
  into: List<List<Int>>,
}

// For each node, the number of its way.
pub type Picks = List<Int?>

pub fn Ways.of(node_count: Size, take all: List<Way>) -> Ways {
  var into = List.filled(node_count, List<Int>())
  for number, way in all {
    for node in way.to { into[node].push(number) }
  }

  Ways { node_count, all, into }
}

pub fn Ways.falls_back(self, picks: Picks, node: Int) -> Bool {
  picks[node] is some(way) and way != node
}

pub fn Ways.no_picks(self) -> Picks { List.filled(@node_count, none) }

// Returns each node's pick from `first`, or else from `second`.
pub fn either(first: Picks, second: Picks) -> Picks {
  List.filled_by(first.size, node => first[node] else second[node])
}

// Whether `way` is its node's pick, or that node has none yet.
pub fn Ways.fits(self, picks: Picks, way: Int) -> Bool { (picks[@all[way].from] else way) == way }

// Picks among the ways that fit `picks`. A node gets none if its path there has a way that isn't
// allowed.
pub fn Ways.pick_within(self, picks: Picks, is_allowed: fn(Int) -> Bool) -> Picks {
  @pick(List.filled_by(@all.size, way => @fits(picks, way) and is_allowed(way)))
}

// A node gets none if the allowed ways can't take it clear of every loop, and of every node that
// has none. It only gets its fallback if its first choice can't be used with the other picks.
// `at_once` only affects the speed.
pub fn Ways.pick(self, is_allowed: [Bool], at_once: Size = 512) -> Picks {
  var picks = @no_picks(), order = List<Int>()

  // A way is ready once each node that it leads to has a pick.
  var waits_for = @all.map(way => way.to.size), ready = Ready {}
  for number, way in @all {
    if not is_allowed[number] or not way.to.is_empty() { continue }
    if number < @node_count {
      ready.firsts.push_back(number)
    } else {
      ready.add_fallback(number, way)
    }
  }

  while ready.next() is some(number) {
    node = @all[number].from
    if picks[node] is not none { continue }
    picks[node] = number
    order.push(node)
    for next in @into[node] {
      waits_for[next] -= 1
      if not is_allowed[next] or waits_for[next] > 0 { continue }
      if next < @node_count {
        ready.firsts.push_front(next)
      } else {
        ready.add_fallback(next, @all[next])
      }
    }
  }

  // A fallback may have been picked for a node that was only waiting for another. All that lead to
  // a node were picked after it, so going backward, one pass finds each of those.
  doubtful = order.reversed().filter(node => {
    picks[node] != node and is_allowed[node] and waits_for[node] == 0
  })

  for nodes in doubtful.chunks(at_once) { @restore_first_choices(nodes, edit picks) }
  picks
}

// The ways that could be picked now. A fallback waits until there's no first choice, and then they
// go in order of cost, and of arrival.
type Ready {
  firsts: Deque<Int> = Deque(),
  fallbacks: Heap<(Int, Int, Int)> = Heap(),
  arrivals: Int = 0,
}

fn Ready.add_fallback(edit self, number: Int, way: Way) {
  @arrivals += 1
  @fallbacks.push((way.cost, @arrivals, number), (one, other) => one < other)
}

fn Ready.next(edit self) -> Int? {
  @firsts.pop_front() else @fallbacks.pop((one, other) => one < other).map(ready => ready.2)
}

// Gives each of `nodes` in turn its first choice, unless that leads back to it. A search for each
// could read the whole graph thousands of times, so they share one.
fn Ways.restore_first_choices(self, nodes: [Int], edit picks: Picks) {
  meets = @first_met(nodes, picks)

  // For each first choice, the nodes that it meets before any other whose turn is still to come.
  var by_first = nodes.map(node => union_at(meets, @all[node].to))
  for turn, node in nodes {
    if not by_first[turn].has(turn) { picks[node] = node }

    // A fallback only leads to nodes that were picked earlier, whose turns are later.
    onward = match picks[node] {
      some(way) if way != node => union_at(meets, @all[way].to)
      else => by_first[turn]
    }

    for edit later in by_first[turn + 1..] {
      if later.has(turn) { later.add_all(onward) }
    }
  }
}

// For each node, returns the places in `stops` that its picks lead to without passing another.
fn Ways.first_met(self, stops: [Int], picks: Picks) -> List<BitSet> {
  var meets = List.filled(@node_count, BitSet())
  for at, node in stops { meets[node].add(at) }

  var others = copy picks
  for node in stops { others[node] = none }
  for node in @downstream_first(others) {
    if others[node] is some(way) { meets[node] = union_at(meets, @all[way].to) }
  }

  meets
}

// Returns the nodes, each after all that its pick leads to.
pub fn Ways.downstream_first(self, picks: Picks) -> List<u32> {
  edges = Graph.of(picks, (made, pick) => if pick is some(way) { made.add_all(@all[way].to) })
  edges.reverse_toposort() catch _ { panic("the picks have no loop") }
}

fn union_at(sets: [BitSet], places: [Int]) -> BitSet {
  var union = BitSet()
  for at in places { union.add_all(sets[at]) }
  union
}
