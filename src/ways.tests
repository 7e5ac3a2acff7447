import random

// The alternatives come last in `all`, so each way's number is its place there.
fn ways_of(node_count: Size, all: [Way]) -> Ways {
  Ways.of(copy all[..node_count], copy all[node_count..])
}

fn picks_of(node_count: Size, all: [(Int, List<Int>)]) -> Picks {
  ways_of(node_count, all.map(((from, to)) => Way { from, to })).pick(all.map(_ => true))
}

test "of two nodes that lead to each other, only one takes its alternative" {
  expect picks_of(2, [(0, [1]), (1, [0]), (0, []), (1, [])]) == [some(2), some(1)]
}

test "a node that only leads to a loop keeps its first way" {
  expect picks_of(2, [(0, [1]), (1, [1]), (0, []), (1, [])]) == [some(0), some(3)]
}

// Whether every path from `node` ends, along the picked ways.
fn is_clear(all: [Way], picks: Picks, node: Int, passed: [Int] = []) -> Bool {
  number = picks[node] else return false
  not passed.has(node) and all[number].to.all(next => is_clear(all, picks, next, passed + [node]))
}

test "every node that could be clear of loops is, and no alternative is needless" {
  for seed in 0..3000 {
    var rng = random.new(u64(seed))
    count = 1 + rng.below(6)
    all = List.filled_by(2 * count, number => {
      Way { from: number % count, to: List.filled_by(rng.below(3), _ => rng.below(count)) }
    })

    is_allowed = List.filled_by(all.size, _ => rng.below(6) > 0)
    picks = ways_of(count, all).pick(is_allowed)
    for at_once in 1..=3 {
      expect ways_of(count, all).pick(is_allowed, at_once) == picks
    }

    every_choice = List.filled_by(1 << count, bits => List.filled_by(count, node => {
      number = node + count * ((bits >> node) & 1)
      if is_allowed[number] { some(number) } else { none }
    }))

    for node, picked in picks {
      expect (picked is not none) == every_choice.any(choice => is_clear(all, choice, node))
      number = picked else continue
      expect is_allowed[number] and all[number].from == node and is_clear(all, picks, node)

      var first = copy picks
      first[node] = node
      expect number == node or not is_allowed[node] or not is_clear(all, first, node)
    }
  }
}

test "among many nodes too, there's no loop and no needless alternative" {
  at_once = each(7, 512)
  for seed in 0..100 {
    var rng = random.new(u64(seed))
    count = 100 + rng.below(100)
    all = List.filled_by(2 * count, number => {
      (node, is_first) = (number % count, number < count)
      size = if is_first { 1 + rng.below(2) } else { min(node, rng.below(2)) }
      Way {
        from: node,
        to: List.filled_by(size, _ => rng.below(if is_first { count } else { node })),
      }
    })

    picks = ways_of(count, all).pick(all.map(_ => true), at_once)
    picked = picks.map(way => way else panic("the alternatives have no loop"))
    for node, number in picked {
      loops = [number, node].map(way => {
        graph.reachable(all[way].to, next => copy all[picked[next]].to).has(node)
      })

      expect loops == [false, number != node]
    }
  }
}
