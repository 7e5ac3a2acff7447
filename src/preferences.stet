// Picks the way that mail goes from each entry after a merger. No loop comes first, then keeping a
// deleted mailbox's mail out of the catch-alls, then keeping recipients, and then the first way.
import graph
import ./ways { Picks, Ways }

pub data Preferences {
  ways: Ways,

  // For each way, whether a catch-all takes any of its targets.
  is_caught: List<Bool>,

  // For each way, whether it keeps its node's recipients, if all the nodes after it keep theirs.
  is_same: List<Bool>,

  // The nodes of reserved addresses.
  reserved: List<Int> = [],

  // The ways that `best` may not pick.
  ruled_out: Set<Int> = Set(),
}

// This starts from what would be picked if no address were reserved, and changes only what it must.
pub fn Preferences.best(self) -> Picks {
  ordinary = @completed(@ways.no_picks())
  guarded = @for_reserved(@made_safe(ordinary))
  untouched = @ways.pick_within(ordinary, way => @ways.fits(guarded, way))
  var picks = @completed(ways.either(guarded, untouched))

  // An alternative that avoided a loop may have become needless.
  for guard in Guard.all {
    better = @improved(picks, guard)
    picks = @ways.pick(List.filled_by(@ways.all.size, way => {
      @ways.is_picked(picks, way)
        or (@ways.is_first(way) and @ways.is_picked(better, way) and not @ruled_out.has(way))
    }))
  }

  picks
}

// Which nodes have to stay safe while picks are improved. With the first, a reserved address's mail
// can be moved to any that's safe. With the second, the rest can lead to a catch-all.
pub type Guard = all_that_are | those_in_use

// Gives each node its other way if that's better, even if it's ruled out or makes a loop.
pub fn Preferences.improved(self, picks: Picks, guard: Guard) -> Picks {
  (same, safe) = (@same_part(picks), @safe_part(picks))
  guarded = if guard is :all_that_are { safe } else { @for_reserved(safe) }
  var better = copy picks
  for number, way in @ways.all {
    if picks[way.from] is none or not @stays_in(guarded, number, not @is_caught[number]) {
      continue
    }

    is_same = @is_same[number] and way.to.all(next => same[next] is not none)
    was_same = same[way.from] is not none
    if (is_same, @ways.is_first(number)) > (was_same, @ways.takes_first(picks, way.from)) {
      better[way.from] = number
    }
  }

  better
}

// Returns how many reserved addresses aren't safe.
pub fn Preferences.falls(self, picks: Picks) -> Size {
  safe = @safe_part(picks)
  @reserved.count(node => safe[node] is none)
}

// What a node would give up by taking another way, from the least to the most.
type Harm = nothing | recipients | later_picks | safety

// Returns what it would cost to take each way instead, or none if it can't be taken. Any harm
// spreads to the nodes that lead there, so it's cheaper to switch one of those.
pub fn Preferences.costs(self, picks: Picks) -> List<Int?> {
  (same, safe, savable) = (@same_part(picks), @safe_part(picks), @made_safe(picks))
  guarded = @for_reserved(safe)
  var places = List.filled(@ways.node_count, 0)
  for place, node in @ways.downstream_first(picks).reversed() { places[node] = place }

  List.filled_by(@ways.all.size, way => {
    from = @ways.all[way].from
    if picks[from] is none or @ruled_out.has(way) { return none }
    harm: Harm = if guarded[from] is none or @stays_in(safe, way, not @is_caught[way]) {
      if same[from] is none { :nothing } else { :recipients }
    } else if @stays_in(savable, way, not @is_caught[way]) {
      :later_picks
    } else {
      :safety
    }

    some(Int(harm) * @ways.node_count + places[from])
  })
}

// Adds what picks it can to `picks`, and drops none.
fn Preferences.extended(self, picks: Picks, is_allowed: fn(Int) -> Bool) -> Picks {
  ways.either(picks, @ways.pick_within(picks, way => is_allowed(way) and not @ruled_out.has(way)))
}

// Picks for the other nodes, so that as many as can keep their recipients.
fn Preferences.completed(self, picks: Picks) -> Picks {
  @extended(@extended(picks, way => @is_same[way]), _ => true)
}

fn Preferences.same_part(self, picks: Picks) -> Picks {
  @ways.pick_within(picks, way => @is_same[way])
}

// A node is safe if none of its mail reaches a catch-all.
fn Preferences.safe_part(self, picks: Picks) -> Picks {
  @ways.pick_within(picks, way => not @is_caught[way])
}

// Returns a safe pick for each node that can have one. Giving up recipients is the last resort.
fn Preferences.made_safe(self, ordinary: Picks) -> Picks {
  same = @same_part(ordinary)
  still_same = @extended(@safe_part(ordinary), way => not @is_caught[way] and @is_same[way])
  no_worse = @extended(still_same, way => {
    from = @ways.all[way].from
    not @is_caught[way] and (still_same[from] is not none or same[from] is none)
  })

  @extended(no_worse, way => not @is_caught[way])
}

// Returns just the picks that mail for a reserved address follows.
fn Preferences.for_reserved(self, picks: Picks) -> Picks {
  var passed = @ways.no_picks()
  for node in graph.reachable(
    @reserved,
    node => picks[node].map(way => @ways.all[way].to) else [],
  ) {
    passed[node] = picks[node]
  }

  passed
}

// Whether a node of `part` would still belong there if it took `way`.
fn Preferences.stays_in(self, part: Picks, way: Int, is_fit: Bool) -> Bool {
  part[@ways.all[way].from] is none
    or (is_fit and @ways.all[way].to.all(next => part[next] is not none))
}
