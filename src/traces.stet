// Follows an address to its final recipients, a step at a time, without sending any mail.
import graph
import json { Json }
import ./directory { Directory }
import ./names { Address }

pub type Outcome =
  | mailbox
  | outside
  | forward
  | merged_domain
  | catch_all
  | deleted_mailbox
  | no_such_address

pub data Step { address: Address, outcome: Outcome, to: List<Address> = [] }

// Each address that the mail passes has one step, nearest first.
pub data Trace is Json { recipients: List<Address>, steps: List<Step> }

pub fn Trace.of(known: Directory, start: Address) -> Trace {
  passed = graph.reachable([start], address => step_at(known, address).to)
  steps = passed.map(address => step_at(known, address))
  ends = steps.filter(step => step.outcome is :mailbox | :outside)
  Trace { recipients: ends.map(step => step.address).sorted(), steps }
}

fn step_at(known: Directory, address: Address) -> Step {
  key = known.key_of(address) else return Step { address, outcome: :outside }
  if key != address { return Step { address, outcome: :merged_domain, to: [key] } }

  :handled_by(handler) = known.hop(key) else return Step { address, outcome: :no_such_address }
  if handler != key { return Step { address, outcome: :catch_all, to: [handler] } }

  match known.entries[key].route {
    :mailbox(_) => Step { address, outcome: :mailbox }
    :forward(targets) => Step { address, outcome: :forward, to: targets }
    :deleted => Step { address, outcome: :deleted_mailbox }
  }
}
