// Takes mailboxes that were deleted with no successor off the lists that name them. Otherwise each
// message to one of those lists would also get a bounce.
//
// That means reading every list, so it's done once for any number of deletions. Each list ends as
// it would have if it had been done after each of them.
import ./directory { Directory }
import ./meaning { is_reserved, mailbox_at }
import ./names { Address }

// The deletions that the lists haven't caught up with. Each has a turn, counted from 0.
pub type Departures {
  next_turn: Size = 0,

  // By the mailbox's key, in order. An address can be used again, and so be deleted again.
  turns: Map<Address, List<Size>> = Map(),

  // For each list that has been set meanwhile, the first turn that applies to it.
  first_turns: Map<Address, Size> = Map(),
}

pub fn Departures.new() -> Departures { Departures {} }

pub fn Departures.add(edit self, deleted: Address) {
  @turns.get_or_insert(deleted, []).push(@next_turn)
  @next_turn += 1
}

// The list at `key` has just been set, so no earlier deletion touches it.
pub fn Departures.exempt(edit self, key: Address) { @first_turns[key] = @next_turn }

// The deletions mustn't span a merger, which changes keys and reads the lists.
pub fn Departures.drop_from_lists(self, edit known: Directory) {
  claim identical(known.homes, old known.homes)
  claim every key, entry in old known.entries {
    entry.route is :forward(_) or known.entries.get(key) == entry
  }

  claim every address: Address {
    is_reserved(known, address) == is_reserved(old known, address)
  }

  claim every address: Address { mailbox_at(known, address) == mailbox_at(old known, address) }

  if @turns.is_empty() { return }
  for key in known.entries.keys() {
    invariant every other, entry in old known.entries {
      entry.route is :forward(_) or known.entries.get(other) == entry
    }

    invariant every address: Address {
      is_reserved(known, address) == is_reserved(old known, address)
    }

    invariant every address: Address {
      mailbox_at(known, address) == mailbox_at(old known, address)
    }

    // A list keeps the targets that last longest, even if they're deleted too. Removing it would
    // send its mail to the catch-all.
    (targets, first_turn) = (known.entries[key].targets(), @first_turns.get(key) else 0)
    turns = targets.map(target => @turn_of(known, target, first_turn))
    last_turn = turns.max() else continue
    if turns.all(turn => turn == last_turn) { continue }

    var kept = List<Address>()
    for at, target in targets {
      if turns[at] == last_turn { kept.push(target) }
    }

    known.entries[key].route = :forward(kept)
  }
}

// Returns when a target is next deleted, from `first_turn` on. One that never is outlasts them all.
fn Departures.turn_of(self, known: Directory, target: Address, first_turn: Size) -> Size {
  turns = @turns.get(known.key_of(target) else return @next_turn) else return @next_turn
  turns.get(turns.partition_point(turn => turn < first_turn)) else @next_turn
}
