// Picks one way onward from each node of a graph, so that there's no loop.

pub data Way { from: Int, to: List<Int> = [] }

// Way n is node n's first choice. Any ways after those are fallbacks, at most one for a node.
pub type Ways {
  pub readonly node_count: Size,
  pub readonly all: List<Way>,

  // For each node, the ways that lead straight to it.
  into: List<List<Int>>,
}

// For each node, the number of its way.
pub type Picks = List<Int?>

pub fn Ways.of(node_count: Size, take all: List<Way>) -> Ways {
  var into = List.filled(node_count, List<Int>())
  for number, way in all {
    for node in way.to { into[node].push(number) }
  }

  Ways { node_count, all, into }
}

pub fn Ways.no_picks(self) -> Picks { List.filled(@node_count, none) }

// Returns each node's pick from `first`, or else from `second`.
pub fn either(first: Picks, second: Picks) -> Picks {
  List.filled_by(first.size, node => first[node] else second[node])
}

// Whether `way` is its node's pick, or that node has none yet.
pub fn Ways.fits(self, picks: Picks, way: Int) -> Bool { (picks[@all[way].from] else way) == way }

// Picks among the ways that fit `picks`. A node gets none if its path there has a way that isn't
// allowed.
pub fn Ways.pick_within(self, picks: Picks, is_allowed: fn(Int) -> Bool) -> Picks {
  @pick(List.filled_by(@all.size, way => @fits(picks, way) and is_allowed(way)))
}

// Adds what picks it can to `picks`, and drops none.
pub fn Ways.extended(self, picks: Picks, is_allowed: fn(Int) -> Bool) -> Picks {
  either(picks, @pick_within(picks, is_allowed))
}

// A node gets none if the allowed ways can't take it clear of every loop, and of every node that
// has none. It only gets its fallback if its first choice can't be used with the other picks.
pub fn Ways.pick(self, is_allowed: [Bool]) -> Picks {
  var picks = @no_picks(), order = List<Int>()

  // A way is ready once each node that it leads to has a pick.
  var waits_for = @all.map(way => way.to.size), ready = Deque<Int>()
  for number, way in @all {
    if is_allowed[number] and way.to.is_empty() { ready.push_back(number) }
  }

  while ready.pop_front() is some(number) {
    node = @all[number].from
    if picks[node] is not none { continue }
    picks[node] = number
    order.push(node)
    for next in @into[node] {
      waits_for[next] -= 1
      if not is_allowed[next] or waits_for[next] > 0 { continue }
      if next < @node_count { ready.push_front(next) } else { ready.push_back(next) }
    }
  }

  // A fallback may have been picked for a node that was only waiting for another. All that lead to
  // a node were picked after it, so going backward, one pass finds each of those.
  var seen_for = List.filled(@node_count, -1)
  for _, node in reverse order {
    if picks[node] == node or not is_allowed[node] or waits_for[node] > 0 { continue }
    if not @would_loop(node, picks, edit seen_for) { picks[node] = node }
  }

  picks
}

// Whether the first choice of `start` leads back to it. `seen_for` has the last start that each
// node was found to lead to.
fn Ways.would_loop(self, start: Int, picks: Picks, edit seen_for: [Int]) -> Bool {
  var pending: List<Int> = [start]
  while pending.pop() is some(node) {
    for number in @into[node] {
      if number == start { return true }
      from = @all[number].from
      if picks[from] == number and seen_for[from] != start {
        seen_for[from] = start
        pending.push(from)
      }
    }
  }

  false
}
