// Chooses which entry a name keeps if its clash has no answer. Such a clash is moot, since both
// entries had the same final recipients. But the merger changes what their targets mean, so the
// target's might now loop, fall into a catch-all or reach other people, where the source's
// wouldn't. This only proposes, and plans.stet judges the outcome.
//
// Each name is a node of a Layout. The target's entry is its first way, and the source's is its
// alternative. The passes are nested, from the outside in:
// - `choose` makes up to three attempts, and each is only needed if the last lets a deleted
//   mailbox's mail fall into a catch-all.
// - An `attempt` picks by the owner's records alone, with `Preferences.best`. If those picks loop
//   through another customer, detours.stet says which to rule out, and it picks again.
// - `reconsidered` ends an attempt that ruled any out, and takes back those that it needn't have.
import ./detours { Follow }
import ./directory { Directory }
import ./flows { Flows, Nodes, numbered }
import ./layouts { Alternative, Layout }
import ./preferences { KeptSafe, Preferences, RuledOut }
import ./ways { Picks, Ways }

// Returns those of `sources` that their names keep. Each is a source's entry, under its key in the
// target, and `draft` is the merger's outcome with none of them.
pub fn sources_to_keep(
  before: Directory,
  draft: Directory,
  sources: [Alternative],
  follow: Follow,
) -> List<Alternative> {
  claim if succeeds {
    every source in result { sources.has(source) }
  }

  if sources.is_empty() { return [] }

  layout = Layout.of(draft, sources)
  choices = Choices { draft, sources, nodes: layout.nodes, ways: layout.ways }
  is_same = choices.keep_recipients(before)
  reserved = draft.entries.filter_map((key, entry) => {
    if entry.is_reserved { some(layout.nodes[key]) } else { none }
  })

  preferences = Preferences { ways: layout.ways, is_caught: layout.is_caught, is_same, reserved }
  picks = choices.choose(preferences, follow)
  sources.filter(source => choices.keeps_source(picks, source))
}

// The entries that there are to choose between.
data Choices { draft: read Directory, sources: [Alternative], nodes: read Nodes, ways: read Ways }

fn Choices.choose(self, preferences: Preferences, follow: Follow) -> Picks {
  // A deleted mailbox's forward mustn't sway the choice unless its mail would fall (rule 12). So
  // the first attempt is made as if no address were reserved.
  ordinary = @attempt(Preferences { ..preferences, reserved: [] }, RuledOut(), follow)
  if preferences.falls(ordinary.picks) == 0 { return ordinary.picks }

  // The second keeps that mail safe. It starts with the same ways ruled out, so that names which
  // the mail doesn't pass are picked as before.
  careful = @attempt(preferences, ordinary.ruled_out, follow)
  falls = preferences.falls(careful.picks)
  if falls == 0 or careful.ruled_out.is_empty() { return careful.picks }

  // The ways that were ruled out may be the very ones that the mail needs, and the same loops may
  // be broken elsewhere. So the third starts with none.
  afresh = @attempt(preferences, RuledOut(), follow)
  if preferences.falls(afresh.picks) < falls { afresh.picks } else { careful.picks }
}

// `ruled_out` has the ways that the attempt started without, and those that it gave up.
data Attempt { picks: Picks, ruled_out: RuledOut }

// Other customers are only asked about the mail of the entries that are picked, unless that loops
// (rule 13). So their loops can't be known beforehand, and are found a round at a time.
fn Choices.attempt(
  self,
  preferences: Preferences,
  take known: RuledOut,
  follow: Follow,
) -> Attempt {
  var ruled_out = known
  loop {
    picks = preferences.best(ruled_out)
    switched = @switches_for_loops(picks, preferences.costs(picks, ruled_out), follow)
    if switched.is_empty() {
      if ruled_out.is_empty() { return Attempt { picks, ruled_out } }
      return Attempt { picks: @reconsidered(preferences, picks, follow), ruled_out }
    }

    ruled_out.extend(switched.filter_map(node => picks[node]))
  }
}

// Returns the nodes that should give up their picks, so that no loop passes through another
// customer.
fn Choices.switches_for_loops(self, picks: Picks, costs: [Int?], follow: Follow) -> List<Int> {
  (outcome, others) = (@outcome(picks), @unpicked(picks, way => costs[way]))
  looping = detours.looping(outcome, others.map(other => other.key), follow)
  detours.plan(outcome, others, looping, follow).switched.map(key => @nodes[key])
}

// A later switch may have ended the loop that a way was ruled out for. So this gives each name its
// better way, undoes that wherever it loops, and goes on until nothing changes.
fn Choices.reconsidered(
  self,
  preferences: Preferences,
  take first: Picks,
  follow: Follow,
) -> Picks {
  var picks = first
  loop {
    start = copy picks
    for kept_safe in KeptSafe.all {
      picks = @undone_where_looping(preferences.better_ways(picks, kept_safe), picks, follow)
    }

    if picks == start { return picks }
  }
}

// Returns `wanted`, but with the pick from `earlier` for each name that would otherwise loop.
fn Choices.undone_where_looping(self, take wanted: Picks, earlier: Picks, follow: Follow) -> Picks {
  undoings = @unpicked(wanted, way => if @ways.is_picked(earlier, way) { some(0) } else { none })
  keys = undoings.map(undoing => undoing.key)
  clear = detours.plan(@outcome(wanted), undoings, keys, follow).unswitched

  var picks = wanted
  for key in keys {
    if not clear.has(key) { picks[@nodes[key]] = earlier[@nodes[key]] }
  }

  picks
}

fn Choices.keeps_source(self, picks: Picks, source: Alternative) -> Bool {
  @ways.takes_alternative(picks, @nodes[source.key])
}

// Returns the directory that `picks` would leave.
fn Choices.outcome(self, picks: Picks) -> Directory {
  var outcome = copy @draft
  for source in @sources {
    if @keeps_source(picks, source) { outcome.entries[source.key].route = source.route }
  }

  outcome
}

// Returns the alternatives to that outcome: the target's entry where the source's is picked, and
// the other way round. One is left out if its way has no cost, or if both entries are the same.
fn Choices.unpicked(self, picks: Picks, cost_of: fn(Int) -> Int?) -> List<Alternative> {
  @sources.filter_map(source => {
    (key, node) = (source.key, @nodes[source.key])
    target_route = @draft.entries[key].route
    if source.route == target_route { return none }

    if @ways.takes_alternative(picks, node) {
      Alternative { key, route: target_route, cost: try cost_of(@ways.first_of(node)) }
    } else {
      Alternative { key, route: source.route, cost: try cost_of(@ways.alternative_of(node)) }
    }
  })
}

// For each way, returns whether it would keep its name's recipients, supposing that every
// unanswered name after it keeps its own. A way with no rival counts as keeping them.
fn Choices.keep_recipients(self, before: Directory) -> List<Bool> {
  var (mail, was) = Flows.of(before)
  now = numbered(@draft.entries.keys(), first: was.size)
  var supposed = copy now
  for source in @sources { supposed[source.key] = was[source.key] }
  for _, entry in @draft.entries { _ = mail.add(entry.route, @draft, supposed) }

  // Each way is compared with what its name had before.
  var compared = List<Int>(), pairs = List<(Int, Int)>()
  for source in @sources {
    (node, had) = (@nodes[source.key], was[source.key])
    compared.push(@ways.first_of(node))
    pairs.push((had, now[source.key]))
    compared.push(@ways.alternative_of(node))
    pairs.push((had, mail.add(source.route, @draft, supposed)))
  }

  var is_same = List.filled(@ways.all.size, true)
  for at, is_alike in mail.are_alike(pairs) { is_same[compared[at]] = is_alike }
  is_same
}
