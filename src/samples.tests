// Short ways to write a directory in a test. `ann@old` stands for ann@old.test.
import json
import random { Rng }
import ./batches { Batch }
import ./changes { Change }
import ./directory { Directory, Entry, Route }
import ./mergers { Answer, Keep }
import ./names { Address, Domain, Name }

pub fn domain(short: Str) -> Domain { Domain.read("{short}.test") else panic("not a domain") }

pub fn at(short: Str) -> Address { Address.read("{short}.test") else panic("not an address") }

// Each line is one of "old", "old = new", "ann@old #1", "all@old > ann@old bo@far" and "bo@old
// gone".
pub fn directory_of(lines: [Str]) -> Directory {
  var made = Directory {}
  for line in lines {
    words = line.words().list()
    match words {
      [name] => made.homes[domain(name)] = domain(name)
      [name, "=", home] => made.homes[domain(name)] = domain(home)
      [address, "gone"] => made.entries[at(address)] = Entry { route: :deleted, is_reserved: true }
      [address, ">", ..] => {
        made.entries[at(address)] = Entry {
          route: :forward(words[2..].map(at)),
          is_reserved: false,
        }
      }
      [address, number] => {
        route = Route.mailbox(number[1..].to_int() else panic("not a number"))
        made.entries[at(address)] = Entry { route, is_reserved: true }
        made.mailboxes_made += 1
      }
      else => panic("not a line of a directory")
    }
  }

  made
}

// Returns any records for old and new, as a batch might leave them on its way. They have so few
// recipients that many names share theirs, and some have loops.
pub fn any_directory(edit rng: Rng) -> Directory {
  (names, domains) = (["a", "b", "c", "d", "e", "*"], ["old", "new"])
  var made = directory_of(domains)
  for short in domains {
    for name in names {
      targets = List.filled_by(1 + rng.below(3) / 2, _ => match rng.below(20) {
        0 => at("y@far")
        1..=8 => at("x@far")
        else => at("{names[rng.below(5)]}@{domains[rng.below(2)]}")
      })

      key = at("{name}@{short}")
      can_be_reserved = name != "*"
      match rng.below(20) {
        0..=3 => {}
        4 if can_be_reserved => made.entries[key] = Entry { route: :deleted, is_reserved: true }
        5 if can_be_reserved => {
          made.mailboxes_made += 1
          made.entries[key] = Entry { route: :mailbox(made.mailboxes_made), is_reserved: true }
        }
        else => {
          is_reserved = can_be_reserved and rng.below(8) == 0
          made.entries[key] = Entry { route: directory.forward_to(targets), is_reserved }
        }
      }
    }
  }

  made
}

// The Follow of an owner whose mail reaches no other customer.
pub fn alone(_own: Directory, _starts: [Address]) -> Directory? { none }

pub fn add_mailbox(address: Str) -> Change {
  :add_mailbox(changes.OneAddress { address: at(address) })
}

pub fn set_forward(address: Str, to: [Str]) -> Change {
  :set_forward(changes.Forward { address: at(address), to: to.map(at) })
}

pub fn remove_forward(address: Str) -> Change {
  :remove_forward(changes.OneAddress { address: at(address) })
}

pub fn add_domain(name: Str) -> Change { :add_domain(changes.OneDomain { domain: domain(name) }) }

pub fn delete_mailbox(address: Str, forward_to: [Str] = []) -> Change {
  successors = if forward_to.is_empty() { none } else { some(forward_to.map(at)) }
  :delete_mailbox(changes.Deletion { address: at(address), forward_to: successors })
}

pub fn batch(parts: [Change]) -> Change {
  steps = json.try_decode<List<changes.Step>>(json.encode(copy parts))
    else panic("a batch holds no batch")
  :batch(Batch { changes: steps })
}

pub fn answer(name: Str, keep: Keep, source: Str? = none, target: Str? = none) -> Answer {
  Answer {
    name: name_of(name),
    keep,
    rename_source: source.map(name_of),
    rename_target: target.map(name_of),
  }
}

pub fn name_of(text: Str) -> Name { Name.read(text) else panic("not a name") }

pub fn merge(source: Str, target: Str, answers: [Answer] = []) -> Change {
  :merge(mergers.Merger { source: domain(source), target: domain(target), answers: copy answers })
}
