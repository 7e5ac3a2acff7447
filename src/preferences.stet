// Picks the way that mail goes from each entry after a merger, by the owner's records alone. Having
// no loop comes first, then keeping a deleted mailbox's mail out of the catch-alls, then keeping
// recipients, and then the first way, which is the target's entry.
//
// A node is safe if none of its mail reaches a catch-all.
import graph
import ./ways { Picks, Ways }

pub data Preferences {
  ways: read Ways,

  // For each way, whether a catch-all takes any of its targets.
  is_caught: [Bool],

  // For each way, whether it keeps its node's recipients, if all the nodes after it keep theirs.
  is_same: [Bool],

  // The nodes of reserved addresses, which have to be safe.
  reserved: [Int],
}

// The ways that may not be picked, because they looped through another customer.
pub type RuledOut = Set<Int>

pub fn Preferences.best(self, ruled_out: RuledOut) -> Picks {
  // 1. Pick as if no address were reserved.
  ordinary = @completed(@ways.no_picks(), ruled_out)

  // 2. Change just the picks that a reserved address's mail needs to be safe.
  needed = @for_reserved(@made_safe(ordinary, ruled_out))

  // 3. Keep each other pick that doesn't lead to one that changed, and pick the rest again.
  untouched = @ways.pick_within(ordinary, way => @ways.fits(needed, way))
  var picks = @completed(ways.either(needed, untouched), ruled_out)

  // 4. An alternative that avoided a loop may now be needless, so offer the first way back wherever
  // it's better. `pick` takes it unless it loops.
  for kept_safe in KeptSafe.all {
    better = @better_ways(picks, kept_safe)
    picks = @ways.pick(List.filled_by(@ways.all.size, way => {
      @ways.is_picked(picks, way)
        or (@ways.is_first(way) and @ways.is_picked(better, way) and not ruled_out.has(way))
    }))
  }

  picks
}

// `better_ways` moves many nodes at once, so a reserved address's mail can only be moved to a node
// that's sure to stay safe. Each case says which those are. Each allows a move that the other
// forbids, so callers try both, in this order.
pub type KeptSafe =
  // Every node that's safe stays so. A reserved address's mail can then move to any of them.
  | every_safe_node

  // Only the nodes that a reserved address's mail passes stay safe, so it has to keep to those. The
  // rest can then take a way that leads to a catch-all.
  | those_for_reserved

// Gives each node its other way if that's better: it keeps recipients that the pick loses, or else
// is no worse for them and is the first way. That way may be ruled out, or make a loop, so the
// caller has to check.
pub fn Preferences.better_ways(self, picks: Picks, kept_safe: KeptSafe) -> Picks {
  (same, safe) = (@same_part(picks), @safe_part(picks))
  guarded = match kept_safe {
    :every_safe_node => safe
    :those_for_reserved => @for_reserved(safe)
  }

  var better = copy picks
  for number, way in @ways.all {
    if picks[way.from] is none or not @stays_safe(guarded, number) { continue }

    is_same = @is_same[number] and way.to.all(next => same[next] is not none)
    was_same = same[way.from] is not none
    if (is_same, @ways.is_first(number)) > (was_same, @ways.takes_first(picks, way.from)) {
      better[way.from] = number
    }
  }

  better
}

// Returns how many reserved addresses aren't safe.
pub fn Preferences.falls(self, picks: Picks) -> Size {
  safe = @safe_part(picks)
  @reserved.count(node => safe[node] is none)
}

// What a node would give up by taking another way, from the least to the most.
type Harm =
  | nothing
  | recipients

  // A reserved address's mail would only stay safe if nodes after this one changed their picks too.
  | later_picks
  | safety

// Returns what it would cost to take each way instead, or none if it can't be taken. Any harm
// spreads to the nodes that lead there, so it's cheaper to switch one of those.
pub fn Preferences.costs(self, picks: Picks, ruled_out: RuledOut) -> List<Int?> {
  (same, safe, savable) = (@same_part(picks), @safe_part(picks), @made_safe(picks, ruled_out))
  guarded = @for_reserved(safe)
  var places = List.filled(@ways.node_count, 0)
  for place, node in @ways.downstream_first(picks).reversed() { places[node] = place }

  List.filled_by(@ways.all.size, way => {
    from = @ways.all[way].from
    if picks[from] is none or ruled_out.has(way) { return none }
    harm: Harm = if guarded[from] is none or @stays_safe(safe, way) {
      if same[from] is none { :nothing } else { :recipients }
    } else if @stays_safe(savable, way) {
      :later_picks
    } else {
      :safety
    }

    some(Int(harm) * @ways.node_count + places[from])
  })
}

// Adds what picks it can to `picks`, and drops none.
fn Preferences.extended(
  self,
  picks: Picks,
  ruled_out: RuledOut,
  is_allowed: fn(Int) -> Bool,
) -> Picks {
  ways.either(picks, @ways.pick_within(picks, way => is_allowed(way) and not ruled_out.has(way)))
}

// Picks for the other nodes, so that as many as can keep their recipients.
fn Preferences.completed(self, picks: Picks, ruled_out: RuledOut) -> Picks {
  same = @extended(picks, ruled_out, way => @is_same[way])
  @extended(same, ruled_out, _ => true)
}

// Returns just the picks of the nodes that keep their recipients.
fn Preferences.same_part(self, picks: Picks) -> Picks {
  @ways.pick_within(picks, way => @is_same[way])
}

// Returns just the picks of the nodes that are safe.
fn Preferences.safe_part(self, picks: Picks) -> Picks {
  @ways.pick_within(picks, way => not @is_caught[way])
}

// Returns a safe pick for each node that can have one. It adds the ways that keep recipients, then
// those of nodes that lose theirs anyway, and only then any that give recipients up.
fn Preferences.made_safe(self, ordinary: Picks, ruled_out: RuledOut) -> Picks {
  same = @same_part(ordinary)
  still_same =
    @extended(@safe_part(ordinary), ruled_out, way => not @is_caught[way] and @is_same[way])
  no_worse = @extended(still_same, ruled_out, way => {
    from = @ways.all[way].from
    not @is_caught[way] and (still_same[from] is not none or same[from] is none)
  })

  @extended(no_worse, ruled_out, way => not @is_caught[way])
}

// Returns just the picks that mail for a reserved address follows.
fn Preferences.for_reserved(self, picks: Picks) -> Picks {
  var passed = @ways.no_picks()
  for node in graph.reachable(
    @reserved,
    node => picks[node].map(way => @ways.all[way].to) else [],
  ) {
    passed[node] = picks[node]
  }

  passed
}

// `part` has picks for some safe nodes. Returns whether such a node could take `way`, and still
// lead only to those. Any other node may take any way.
fn Preferences.stays_safe(self, part: Picks, way: Int) -> Bool {
  part[@ways.all[way].from] is none
    or (not @is_caught[way] and @ways.all[way].to.all(next => part[next] is not none))
}
