part of mergers

// The answer is one that was sent or renames nothing, and each mailbox of that name keeps it or is
// given another.
spec fn fits(merger: Merger, known: Directory, name: Name, answer: Answer) -> Bool {
  answer.name == name
    and (merger.answers.has(answer)
      or (answer.rename_source is none and answer.rename_target is none))
    and (if known.entries.get(merger.in_source(name))?.route is some(:mailbox(_)) {
      answer.keep == :source or answer.rename_source is not none
    })
    and if known.entries.get(merger.in_target(name))?.route is some(:mailbox(_)) {
      answer.keep == :target or answer.rename_target is not none
    }
}

// Each of `clashes` is a real one, and with `given` they cover all that there are.
spec fn are_unanswered(
  merger: Merger,
  known: Directory,
  given: Map<Name, Answer>,
  clashes: [Clash],
) -> Bool {
  (every clash in clashes { merger.clash_at(known, clash.name) == clash }) and every name: Name {
    merger.clash_at(known, name) is none
      or given.has(name)
      or any clash in clashes { clash.name == name }
  }
}

spec fn has_renames_of(merger: Merger, renames: Renames, answer: Answer) -> Bool {
  (answer.rename_source is none or renames.has(merger.in_source(answer.name)))
    and (answer.rename_target is none or renames.has(merger.in_target(answer.name)))
}

spec fn is_free(merger: Merger, known: Directory, name: Name) -> Bool {
  not known.entries.has(merger.in_source(name)) and not known.entries.has(merger.in_target(name))
}

spec fn are_distinct(renames: Renames) -> Bool {
  every first, name in renames {
    every second, other in renames { first == second or name != other }
  }
}

// Where an entry is kept after the merger, if it keeps its name.
spec fn place_of(merger: Merger, key: Address) -> Address {
  if merger.covers(key.domain) { merger.in_target(key.name) } else { key }
}

// Whether the entry at `key` has no rival for its name, or was chosen over it.
spec fn holds_its_place(
  merger: Merger,
  entries: Entries,
  answers: Map<Name, Answer>,
  key: Address,
) -> Bool {
  if not merger.covers(key.domain) { return true }
  match answers.get(key.name) {
    some(answer) => if key.domain == merger.source {
      answer.keep == :source
    } else {
      answer.keep == :target
    }
    none =>
      not (entries.has(merger.in_source(key.name)) and entries.has(merger.in_target(key.name)))
  }
}
