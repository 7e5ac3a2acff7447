// Chooses which entry a moot clash keeps. Both had the same final recipients, but the merger
// changes what their targets mean. So the target's might now loop, fall into a catch-all or reach
// other people, where the source's wouldn't. This only proposes, and plans.stet judges the outcome.
import ./detours { Follow }
import ./directory { Directory }
import ./flows { Flows, Nodes, numbered }
import ./layouts { Alternative, Layout }
import ./names { Address }
import ./preferences { Guard, Preferences }
import ./ways { Picks, Ways }

// Returns those of `sources` that their names keep. Each is a source's entry, under its key in the
// target, and `draft` is the merger's outcome with none of them.
pub fn sources_to_keep(
  before: Directory,
  draft: Directory,
  sources: [Alternative],
  follow: Follow,
) -> List<Alternative> {
  claim if succeeds {
    every source in result { sources.has(source) }
  }

  if sources.is_empty() { return [] }

  Layout { nodes, ways: options, is_caught } = Layout.of(draft, sources)
  var is_same = List.filled(options.all.size, true)
  for at, (by_target, by_source) in keep_recipients(before, draft, sources) {
    node = nodes[sources[at].key]
    is_same[options.first_of(node)] = by_target
    is_same[options.alternative_of(node)] = by_source
  }

  // A deleted mailbox's forward is like any other, unless its mail would fall.
  choices = Choices { draft, sources, nodes }
  var preferences = Preferences { ways: options, is_caught, is_same }
  var kept = choices.settle(edit preferences, follow)
  preferences.reserved = draft.entries.filter_map((key, entry) => if entry.is_reserved {
    some(nodes[key])
  } else {
    none
  })

  if preferences.falls(kept) > 0 { kept = choices.settle(edit preferences, follow) }

  // The entries that were ruled out for a loop may be the ones that the deleted mailbox needs.
  if preferences.falls(kept) > 0 and not preferences.ruled_out.is_empty() {
    preferences.ruled_out = Set()
    afresh = choices.settle(edit preferences, follow)
    if preferences.falls(afresh) < preferences.falls(kept) { kept = afresh }
  }

  sources.filter(source => preferences.ways.takes_alternative(kept, nodes[source.key]))
}

data Choices { draft: read Directory, sources: [Alternative], nodes: read Nodes }

// Other customers are only asked about the mail of the entries that are picked. Where that loops,
// an entry is ruled out, and the rest are picked again.
fn Choices.settle(self, edit preferences: Preferences, follow: Follow) -> Picks {
  loop {
    picks = preferences.best()
    (outcome, unused) = @outcome(preferences.ways, picks, preferences.costs(picks))
    looping = detours.looping(outcome, unused.map(other => other.key), follow)
    switched = detours.plan(outcome, unused, looping, follow).switched
    if switched.is_empty() {
      return if preferences.ruled_out.is_empty() {
        picks
      } else {
        @improve(preferences, picks, follow)
      }
    }

    preferences.ruled_out.extend(switched.filter_map(key => picks[@nodes[key]]))
  }
}

// A later switch may have ended the loop that an entry was ruled out for.
fn Choices.improve(self, preferences: Preferences, take first: Picks, follow: Follow) -> Picks {
  var picks = first
  loop {
    start = copy picks
    for guard in Guard.all {
      var better = preferences.improved(picks, guard)
      costs = List.filled_by(preferences.ways.all.size, way => {
        if preferences.ways.is_picked(picks, way) { some(0) } else { none }
      })

      (outcome, undoing) = @outcome(preferences.ways, better, costs)
      keys = undoing.map(other => other.key)
      clear = detours.plan(outcome, undoing, keys, follow).unswitched
      for key in keys {
        if not clear.has(key) { better[@nodes[key]] = picks[@nodes[key]] }
      }

      picks = better
    }

    if picks == start { return picks }
  }
}

// Returns the directory that `picks` would leave, and each other entry whose way has a cost.
fn Choices.outcome(
  self,
  ways: Ways,
  picks: Picks,
  costs: [Int?],
) -> (Directory, List<Alternative>) {
  var outcome = copy @draft, unused = List<Alternative>()
  for source in @sources {
    node = @nodes[source.key]
    is_source = ways.takes_alternative(picks, node)
    var route = copy source.route
    edit kept = outcome.entries[source.key]
    if is_source { swap(edit kept.route, edit route) }
    cost =
      costs[if is_source { ways.first_of(node) } else { ways.alternative_of(node) }] else continue
    if route != kept.route { unused.push(Alternative { key: source.key, route, cost }) }
  }

  (outcome, unused)
}

// For each name, returns whether the target's entry would keep the name's recipients, and whether
// the source's would, supposing that every moot clash on the way keeps its own.
fn keep_recipients(
  before: Directory,
  draft: Directory,
  sources: [Alternative],
) -> List<(Bool, Bool)> {
  var (mail, was) = Flows.of(before)
  now = numbered(draft.entries.keys(), first: was.size)
  var supposed = copy now
  for source in sources { supposed[source.key] = was[source.key] }
  for _, entry in draft.entries { _ = mail.add(entry.route, draft, supposed) }

  var pairs = List<(Int, Int)>()
  for source in sources {
    pairs.push((was[source.key], now[source.key]))
    pairs.push((was[source.key], mail.add(source.route, draft, supposed)))
  }

  mail.are_alike(pairs).chunks(2).map(both => (both[0], both[1])).list()
}
