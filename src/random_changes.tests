// Draws random changes to a world with so few names that they often meet.
import random { Rng }
import ./changes { Change, Deletion }
import ./directory { Directory }
import ./mergers { Answer, Keep, Merger }
import ./names { Address }
import ./plain_changes { own_route }
import ./samples { at, domain, name_of }

const common_names: [Str] = ["a", "b", "c", "d"]

// The names that changes use, those that mergers give, and one that never has an entry.
const all_names: [Str] = ["a", "b", "c", "d", "*", "n0", "n1", "n2", "n3", "stranger"]

pub fn addresses_in(domains: [Str]) -> List<Address> {
  domains.flat_map(short => all_names.map(name => at("{name}@{short}")))
}

fn pick(edit rng: Rng, choices: [Str]) -> Text { rng.choice(choices) else panic("no choices") }

fn any_name(edit rng: Rng) -> Text {
  pick(edit rng, if rng.below(12) == 0 { all_names[..all_names.size - 1] } else { common_names })
}

// Returns a change to the domains `own`, which may forward to `others` too. Many aren't valid.
pub fn any_change(edit rng: Rng, known: Directory, own: [Str], others: [Str]) -> Change {
  name = if rng.below(5) == 0 { "*" } else { any_name(edit rng) }
  address = "{name}@{any_domain(edit rng, own, others)}"
  targets = List.filled_by(if rng.below(40) == 0 { 0 } else { 1 + rng.below(3) }, _ => {
    any_target(edit rng, known, own + others)
  })

  match rng.below(21) {
    0..=3 => samples.add_mailbox(address)
    4..=12 => samples.set_forward(address, targets.map(target => target[..]))
    13..=14 => samples.remove_forward(address)
    15..=16 => samples.delete_mailbox(address)
    17 => :delete_mailbox(Deletion { address: at(address), forward_to: targets.map(to => at(to)) })
    18 => samples.add_domain(any_domain(edit rng, own, others))
    else => any_merger(edit rng, known, any_domain(edit rng, own, others), pick(edit rng, own))
  }
}

// Returns up to 20 changes, each made for what the earlier ones leave. Nearly all of them fit, or
// few batches would be accepted. They may make loops on the way.
pub fn any_batch(edit rng: Rng, before: Directory, own: [Str], others: [Str]) -> Change {
  var known = copy before, parts = List<Change>()
  size = 1 + rng.below(if rng.below(3) == 0 { 20 } else { 5 })
  while parts.size < size {
    part = any_change(edit rng, known, own, others)
    fits = plain_changes.faults(known, part).is_empty()
    if fits { known = plain_changes.changed(known, part) }
    if fits or rng.below(25) == 0 { parts.push(part) }
  }

  samples.batch(parts)
}

fn any_domain(edit rng: Rng, own: [Str], others: [Str]) -> Text {
  pick(edit rng, if rng.below(30) == 0 { others } else { own })
}

// Tries twice for an address that has an entry, or few lists would be valid.
fn any_target(edit rng: Rng, known: Directory, domains: [Str]) -> Text {
  tries = List.filled_by(2, _ => "{any_name(edit rng)}@{pick(edit rng, domains)}")
  tries.first_where(target => own_route(known, at(target)) is not none) else tries[0]
}

// A walk has to know the outcome, so this draws again if the rules leave a choice of entries open.
// moot.tests has those mergers.
fn any_merger(edit rng: Rng, known: Directory, source: Str, target: Str) -> Change {
  loop {
    var merger = fitting_merger(edit rng, known, source, target)
    if rng.below(4) == 0 { spoil(edit rng, edit merger.answers) }
    if not plain_changes.faults(known, :merge(merger)).is_empty()
        or plain_changes.best_choices(known, merger).size == 1 {
      return :merge(merger)
    }
  }
}

// Answers each clash that needs it, and some that don't.
pub fn fitting_merger(edit rng: Rng, known: Directory, source: Str, target: Str) -> Merger {
  var merger = Merger { source: domain(source), target: domain(target) }
  var free = all_names.filter(name => name.starts_with("n")).map(name_of)
  free.retain(name => plain_changes.sides(known, merger, name).is_empty())
  for name in plain_changes.clashing_names(known, merger) {
    if not plain_changes.needs_answer(known, merger, name) and rng.below(4) > 0 { continue }

    var answer = Answer { name, keep: Keep.all[rng.below(3)] }
    for i, route in plain_changes.sides(known, merger, name) {
      wants_name = route is :mailbox(_) or (route is :forward(_) and rng.below(2) == 0)
      if answer.keep == Keep.all[i] or not wants_name { continue }
      if i == 0 { answer.rename_source = free.pop() } else { answer.rename_target = free.pop() }
    }

    merger.answers.push(answer)
  }

  merger
}

fn spoil(edit rng: Rng, edit answers: List<Answer>) {
  name = name_of(pick(edit rng, all_names[..all_names.size - 1]))
  var last = answers.pop() else Answer { name, keep: :source }
  match rng.below(5) {
    0 => return
    1 => answers.push(last)
    2 => last.rename_source = name
    3 => last.rename_target = name
    else => last = Answer { name: last.name, keep: Keep.all[rng.below(3)] }
  }

  answers.push(last)
}

// Returns a batch that fits, and that adds and deletes the members of a few lists again and again.
// `before` has to have old, new and shop.
pub fn many_deletions(edit rng: Rng, before: Directory) -> Change {
  var known = copy before, parts = List<Change>()
  for _ in 0..60 {
    drawn = List.filled_by(
      2 + rng.below(4),
      _ => "{pick(edit rng, common_names)}@{pick(edit rng, ["old", "new", "shop"])}",
    )
    targets = drawn[1..].map(target => target[..])
    part = match rng.below(30) {
      0..=10 => samples.add_mailbox(drawn[0])
      11..=18 => samples.delete_mailbox(drawn[0])
      19 => samples.delete_mailbox(drawn[0], forward_to: targets)
      20 => samples.set_forward(drawn[0], targets)
      21..=22 => samples.remove_forward(drawn[0])
      23..=28 => samples.set_forward("list{rng.below(3)}@new", targets)
      else => any_merger(edit rng, known, "shop", "new")
    }

    if not plain_changes.faults(known, part).is_empty() { continue }
    known = plain_changes.changed(known, part)
    parts.push(part)
  }

  samples.batch(parts)
}
