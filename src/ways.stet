// Picks one way onward from each node of a graph, so that there's no loop. Each node has a first
// way, which is preferred, and may have one alternative. Nothing here knows about mail.
import bitset { BitSet }
import graph { Graph }

// If either of two alternatives would end a loop, the one that costs less is picked.
pub data Way { from: Int, to: List<Int> = [], cost: Int = 0 }

// A way's number is its place in `all`. Only this module knows which place that is.
pub type Ways {
  pub readonly node_count: Size,

  // Way n is node n's first, and the alternatives come after those.
  pub readonly all: List<Way>,

  // For each node, the number of its alternative.
  alternatives: List<Int?>,

  // For each node, the ways that lead straight to it.
  into: List<List<Int>>,
}

// For each node, the number of its way.
pub type Picks = List<Int?>

// `firsts` has a way from each node, in the nodes' order. The alternatives' order settles ties.
pub fn Ways.of(take firsts: List<Way>, take others: List<Way>) -> Ways {
  node_count = firsts.size
  var all = firsts
  all.append(others)

  var alternatives = List<Int?>.filled(node_count, none)
  var into = List.filled(node_count, List<Int>())
  for number, way in all {
    if number >= node_count { alternatives[way.from] = number }
    for node in way.to { into[node].push(number) }
  }

  Ways { node_count, all, alternatives, into }
}

pub fn Ways.first_of(self, node: Int) -> Int { node }

pub fn Ways.alternative_of(self, node: Int) -> Int {
  @alternatives[node] else panic("this node has no alternative")
}

pub fn Ways.is_first(self, way: Int) -> Bool { way < @node_count }

pub fn Ways.is_picked(self, picks: Picks, way: Int) -> Bool { picks[@all[way].from] == way }

// A node that has no pick takes neither way.
pub fn Ways.takes_first(self, picks: Picks, node: Int) -> Bool { picks[node] == @first_of(node) }

pub fn Ways.takes_alternative(self, picks: Picks, node: Int) -> Bool {
  picks[node] is some(way) and not @is_first(way)
}

pub fn Ways.no_picks(self) -> Picks { List.filled(@node_count, none) }

// Returns each node's pick from `first`, or else from `second`.
pub fn either(first: Picks, second: Picks) -> Picks {
  List.filled_by(first.size, node => first[node] else second[node])
}

// Whether `way` is its node's pick, or that node has none yet.
pub fn Ways.fits(self, picks: Picks, way: Int) -> Bool { (picks[@all[way].from] else way) == way }

// Picks among the ways that fit `picks`. A node gets none if its path there has a way that isn't
// allowed.
pub fn Ways.pick_within(self, picks: Picks, is_allowed: fn(Int) -> Bool) -> Picks {
  @pick(List.filled_by(@all.size, way => @fits(picks, way) and is_allowed(way)))
}

// A node gets none if the allowed ways can't take it clear of every loop, and of every node that
// has none. It only gets its alternative if its first way can't be used with the other picks.
// `at_once` only affects the speed.
pub fn Ways.pick(self, is_allowed: [Bool], at_once: Size = 512) -> Picks {
  var picks = @no_picks(), order = List<Int>()

  // A way is ready once each node that it leads to has a pick.
  var waits_for = @all.map(way => way.to.size), ready = Ready {}
  for number, way in @all {
    if not is_allowed[number] or not way.to.is_empty() { continue }
    if @is_first(number) {
      ready.firsts.push_back(number)
    } else {
      ready.add_alternative(number, way)
    }
  }

  while ready.next() is some(number) {
    node = @all[number].from
    if picks[node] is not none { continue }
    picks[node] = number
    order.push(node)
    for next in @into[node] {
      waits_for[next] -= 1
      if not is_allowed[next] or waits_for[next] > 0 { continue }
      if @is_first(next) {
        ready.firsts.push_front(next)
      } else {
        ready.add_alternative(next, @all[next])
      }
    }
  }

  // An alternative may have been picked for a node that was only waiting for another. All that lead
  // to a node were picked after it, so going backward, one pass finds each of those.
  doubtful = order.reversed().filter(node => {
    first = @first_of(node)
    picks[node] != first and is_allowed[first] and waits_for[first] == 0
  })

  for nodes in doubtful.chunks(at_once) { @restore_firsts(nodes, edit picks) }
  picks
}

// The ways that could be picked now. An alternative waits until there's no first way, and then they
// go in order of cost, and of arrival.
type Ready {
  firsts: Deque<Int> = Deque(),
  alternatives: Heap<(Int, Int, Int)> = Heap(),
  arrivals: Int = 0,
}

fn Ready.add_alternative(edit self, number: Int, way: Way) {
  @arrivals += 1
  @alternatives.push((way.cost, @arrivals, number), (one, other) => one < other)
}

fn Ready.next(edit self) -> Int? {
  @firsts.pop_front() else @alternatives.pop((one, other) => one < other).map(ready => ready.2)
}

// Gives each of `nodes` in turn its first way, unless that leads back to it. A search for each
// could read the whole graph thousands of times, so they share one.
fn Ways.restore_firsts(self, nodes: [Int], edit picks: Picks) {
  meets = @first_met(nodes, picks)

  // For each first way, the nodes that it meets before any other whose turn is still to come.
  var by_first = nodes.map(node => union_at(meets, @all[@first_of(node)].to))
  for turn, node in nodes {
    if not by_first[turn].has(turn) { picks[node] = @first_of(node) }

    // An alternative only leads to nodes that were picked earlier, whose turns are later.
    onward = match picks[node] {
      some(way) if not @is_first(way) => union_at(meets, @all[way].to)
      else => by_first[turn]
    }

    for edit later in by_first[turn + 1..] {
      if later.has(turn) { later.add_all(onward) }
    }
  }
}

// For each node, returns the places in `stops` that its picks lead to without passing another.
fn Ways.first_met(self, stops: [Int], picks: Picks) -> List<BitSet> {
  var meets = List.filled(@node_count, BitSet())
  for at, node in stops { meets[node].add(at) }

  var others = copy picks
  for node in stops { others[node] = none }
  for node in @downstream_first(others) {
    if others[node] is some(way) { meets[node] = union_at(meets, @all[way].to) }
  }

  meets
}

// Returns the nodes, each after all that its pick leads to.
pub fn Ways.downstream_first(self, picks: Picks) -> List<u32> {
  edges = Graph.of(picks, (made, pick) => if pick is some(way) { made.add_all(@all[way].to) })
  edges.reverse_toposort() catch _ { panic("the picks have no loop") }
}

fn union_at(sets: [BitSet], places: [Int]) -> BitSet {
  var union = BitSet()
  for at in places { union.add_all(sets[at]) }
  union
}
