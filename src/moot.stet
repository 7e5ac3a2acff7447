// Chooses which entry a moot clash keeps. Both had the same final recipients, but the merger
// changes what their targets mean. So the target's might now loop, fall into a catch-all or reach
// other people, where the source's wouldn't. This only proposes, and plans.stet judges the outcome.
import ./detours { Follow }
import ./directory { Directory }
import ./flows { Flows, Nodes, numbered }
import ./layouts { Layout, Spare }
import ./names { Address }
import ./preferences { Guard, Preferences }
import ./ways { Picks }

// Returns the spares to use. Each is a source's entry, under its key in the target, and `draft` is
// the merger's outcome with none of them.
pub fn needed_spares(
  before: Directory,
  draft: Directory,
  spares: [Spare],
  follow: Follow,
) -> List<Spare> {
  claim if succeeds {
    every spare in result { spares.has(spare) }
  }

  if spares.is_empty() { return [] }

  Layout { nodes, ways: options, is_caught } = Layout.of(draft, spares)
  node_count = options.node_count
  var is_same = List.filled(node_count + spares.size, true)
  for at, (by_target, by_source) in keep_recipients(before, draft, spares) {
    is_same[nodes[spares[at].key]] = by_target
    is_same[node_count + at] = by_source
  }

  // A deleted mailbox's forward is like any other, unless its mail would fall.
  choices = Choices { draft, spares, nodes }
  var preferences = Preferences { ways: options, is_caught, is_same }
  var kept = choices.settle(edit preferences, follow)
  preferences.reserved = draft.entries.filter_map((key, entry) => if entry.is_reserved {
    some(nodes[key])
  } else {
    none
  })

  if preferences.falls(kept) > 0 { kept = choices.settle(edit preferences, follow) }

  // The entries that were ruled out for a loop may be the ones that the deleted mailbox needs.
  if preferences.falls(kept) > 0 and not preferences.ruled_out.is_empty() {
    preferences.ruled_out = Set()
    afresh = choices.settle(edit preferences, follow)
    if preferences.falls(afresh) < preferences.falls(kept) { kept = afresh }
  }

  spares.filter(spare => preferences.ways.falls_back(kept, nodes[spare.key]))
}

data Choices { draft: read Directory, spares: [Spare], nodes: read Nodes }

// Other customers are only asked about the mail of the entries that are picked. Where that loops,
// an entry is ruled out, and the rest are picked again.
fn Choices.settle(self, edit preferences: Preferences, follow: Follow) -> Picks {
  loop {
    picks = preferences.best()
    (outcome, unused) = @outcome(picks, preferences.costs(picks))
    looping = detours.looping(outcome, unused, follow)
    switched = detours.plan(outcome, unused, looping, follow).used
    if switched.is_empty() {
      return if preferences.ruled_out.is_empty() {
        picks
      } else {
        @improve(preferences, picks, follow)
      }
    }

    preferences.ruled_out.extend(switched.filter_map(key => picks[@nodes[key]]))
  }
}

// A later switch may have ended the loop that an entry was ruled out for.
fn Choices.improve(self, preferences: Preferences, take first: Picks, follow: Follow) -> Picks {
  var picks = first
  loop {
    start = copy picks
    for guard in Guard.all {
      var better = preferences.improved(picks, guard)
      costs = List.filled_by(preferences.ways.all.size, way => {
        if picks[preferences.ways.all[way].from] == way { some(0) } else { none }
      })

      (outcome, undoing) = @outcome(better, costs)
      keys = undoing.map(spare => spare.key)
      clear = detours.plan(outcome, undoing, keys, follow).left
      for key in keys {
        if not clear.has(key) { better[@nodes[key]] = picks[@nodes[key]] }
      }

      picks = better
    }

    if picks == start { return picks }
  }
}

// Returns the directory that `picks` would leave, and each other entry whose way has a cost.
fn Choices.outcome(self, picks: Picks, costs: [Int?]) -> (Directory, List<Spare>) {
  var outcome = copy @draft, unused = List<Spare>()
  for at, spare in @spares {
    (first, fallback) = (@nodes[spare.key], picks.size + at)
    var route = copy spare.route
    edit kept = outcome.entries[spare.key]
    if picks[first] == fallback { swap(edit kept.route, edit route) }
    cost = costs[if picks[first] == fallback { first } else { fallback }] else continue
    if route != kept.route { unused.push(Spare { key: spare.key, route, cost }) }
  }

  (outcome, unused)
}

// For each spare, returns whether the target's entry would keep the name's recipients, and whether
// the source's would, supposing that every moot clash on the way keeps its own.
fn keep_recipients(before: Directory, draft: Directory, spares: [Spare]) -> List<(Bool, Bool)> {
  var (mail, was) = Flows.of(before)
  now = numbered(draft.entries.keys(), first: was.size)
  var supposed = copy now
  for spare in spares { supposed[spare.key] = was[spare.key] }
  for _, entry in draft.entries { _ = mail.add(entry.route, draft, supposed) }

  var pairs = List<(Int, Int)>()
  for spare in spares {
    pairs.push((was[spare.key], now[spare.key]))
    pairs.push((was[spare.key], mail.add(spare.route, draft, supposed)))
  }

  mail.are_alike(pairs).chunks(2).map(both => (both[0], both[1])).list()
}
