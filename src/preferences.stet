// Picks the way that mail goes from each entry after a merger. No loop comes first, then keeping a
// deleted mailbox's mail out of the catch-alls, then keeping recipients, and then the first choice.
import graph
import ./ways { Picks, Ways }

pub data Preferences {
  ways: Ways,

  // For each way, whether a catch-all takes any of its targets.
  is_caught: List<Bool>,

  // For each way, whether it keeps its node's recipients, if all the nodes after it keep theirs.
  is_same: List<Bool>,

  // The nodes of reserved addresses.
  reserved: List<Int>,
}

// This starts from what would be picked if no address were reserved, and changes only what it must.
pub fn Preferences.best(self) -> Picks {
  ordinary = @completed(@ways.no_picks())
  guarded = @for_reserved(@made_safe(ordinary))
  untouched = @ways.pick_within(ordinary, way => @ways.fits(guarded, way))
  changed = @completed(ways.either(guarded, untouched))

  // A fallback that avoided a loop may have become needless. One that a reserved address's mail
  // doesn't pass may give way to a first choice that leads to a catch-all.
  tidier = @tidied(changed, @safe_part(changed))
  @tidied(tidier, @for_reserved(@safe_part(tidier)))
}

// Picks for the other nodes, so that as many as can keep their recipients.
fn Preferences.completed(self, picks: Picks) -> Picks {
  @ways.extended(@ways.extended(picks, way => @is_same[way]), _ => true)
}

fn Preferences.same_part(self, picks: Picks) -> Picks {
  @ways.pick_within(picks, way => @is_same[way])
}

// A node is safe if none of its mail reaches a catch-all.
fn Preferences.safe_part(self, picks: Picks) -> Picks {
  @ways.pick_within(picks, way => not @is_caught[way])
}

// Returns a safe pick for each node that can have one. Giving up recipients is the last resort.
fn Preferences.made_safe(self, ordinary: Picks) -> Picks {
  same = @same_part(ordinary)
  still_same = @ways.extended(@safe_part(ordinary), way => not @is_caught[way] and @is_same[way])
  no_worse = @ways.extended(still_same, way => {
    from = @ways.all[way].from
    not @is_caught[way] and (still_same[from] is not none or same[from] is none)
  })

  @ways.extended(no_worse, way => not @is_caught[way])
}

// Returns just the picks that mail for a reserved address follows.
fn Preferences.for_reserved(self, picks: Picks) -> Picks {
  var passed = @ways.no_picks()
  for node in graph.reachable(
    @reserved,
    node => picks[node].map(way => @ways.all[way].to) else [],
  ) {
    passed[node] = picks[node]
  }

  passed
}

// Goes back to first choices, wherever no node would lose its recipients or leave `safe`.
fn Preferences.tidied(self, picks: Picks, safe: Picks) -> Picks {
  same = @same_part(picks)
  @ways.pick(List.filled_by(@ways.all.size, way => {
    picks[@ways.all[way].from] == way
      or (way < @ways.node_count
        and @stays_in(same, way, @is_same[way])
        and @stays_in(safe, way, not @is_caught[way]))
  }))
}

// Whether a node of `part` would still belong there if it took `way`.
fn Preferences.stays_in(self, part: Picks, way: Int, is_fit: Bool) -> Bool {
  part[@ways.all[way].from] is none
    or (is_fit and @ways.all[way].to.all(next => part[next] is not none))
}
