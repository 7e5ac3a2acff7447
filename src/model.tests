// Random changes to a small world, judged by a plain model that walks the records one by one.
import random { Rng }
import ./changes { Change }
import ./directory { Directory, Route }
import ./mergers { Answer, Keep }
import ./names { Address }
import ./plans { Plan }
import ./refusals { Refusal }
import ./reports { ShownRecipient }
import ./samples { at, domain }
import ./traces { Trace }

const common_names: [Str] = ["a", "b", "c", "d"]

// The names that changes use, those that mergers give, and one that never has an entry.
const all_names: [Str] = ["a", "b", "c", "d", "*", "n0", "n1", "n2", "n3", "stranger"]

pub fn addresses_in(domains: [Str]) -> List<Address> {
  domains.flat_map(short => all_names.map(name => at("{name}@{short}")))
}

fn pick(edit rng: Rng, choices: [Str]) -> Text { rng.choice(choices) else panic("no choices") }

// Returns a change to the domains `own`, which may forward to `others` too.
pub fn any_change(edit rng: Rng, known: Directory, own: [Str], others: [Str]) -> Change {
  name = if rng.below(5) == 0 { "*" } else { pick(edit rng, common_names) }
  address = "{name}@{pick(edit rng, own)}"
  targets = List.filled_by(1 + rng.below(2), _ => {
    "{pick(edit rng, common_names)}@{pick(edit rng, own + others)}"
  })

  match rng.below(20) {
    0..=3 => samples.add_mailbox(address)
    4..=12 => samples.set_forward(address, targets.map(target => target[..]))
    13..=14 => samples.remove_forward(address)
    15..=16 => samples.delete_mailbox(address)
    17 => samples.delete_mailbox(address, targets.map(target => target[..]))
    else => any_merger(edit rng, known, pick(edit rng, own), pick(edit rng, own))
  }
}

fn any_merger(edit rng: Rng, known: Directory, source: Str, target: Str) -> Change {
  var answers = List<Answer>(), renamed = 0
  for name in common_names + ["*"] {
    sides = [source, target].filter_map(side => known.entries.get(at("{name}@{side}"))?.route)
    if sides.size < 2 or sides.all(route => route is :deleted) { continue }

    var answer = samples.answer(name, Keep.all[rng.below(3)])
    for i, route in sides {
      wants_name = route is :mailbox(_) or (route is :forward(_) and rng.below(2) == 0)
      if answer.keep == Keep.all[i] or not wants_name { continue }
      new_name = samples.name_of("n{renamed % 4}")
      renamed += 1
      if i == 0 { answer.rename_source = new_name } else { answer.rename_target = new_name }
    }

    answers.push(answer)
  }

  samples.merge(source, target, answers)
}

fn own_route(known: Directory, address: Address) -> Route? {
  known.entries.get(Address { ..address, domain: try known.homes.get(address.domain) })?.route
}

fn route(known: Directory, address: Address) -> Route? {
  own_route(known, address) else own_route(known, Address { ..address, name: samples.name_of("*") })
}

// Returns where the mail ends up, or none if it meets a loop.
pub fn deliver(known: Directory, address: Address, passed: [Address] = []) -> Set<ShownRecipient>? {
  if passed.has(address) { return none }
  home = known.homes.get(address.domain) else return Set.of([ShownRecipient { address }])

  var ends = Set<ShownRecipient>()
  match route(known, address) {
    some(:mailbox(mailbox)) =>
      ends.add(ShownRecipient { address: Address { ..address, domain: home }, mailbox })
    some(:forward(targets)) => for target in targets {
      ends.add_all(try deliver(known, target, passed + [address]))
    }
    some(:deleted) | none => {}
  }

  ends
}

pub fn ends_of(known: Directory, address: Address) -> List<ShownRecipient> {
  (deliver(known, address) else panic("a loop was let through")).into_list()
    .sorted_by(end => end.address)
}

// A mailbox is the same recipient at any address.
fn without(ends: [ShownRecipient], others: [ShownRecipient]) -> List<ShownRecipient> {
  ends.filter(end => not others.any(other => {
    other.mailbox == end.mailbox and (end.mailbox is not none or other.address == end.address)
  }))
}

fn expect_honest(plan: Plan, address: Address) {
  (was, now) = (ends_of(plan.before, address), ends_of(plan.after, address))
  is_known =
    own_route(plan.before, address) is not none or own_route(plan.after, address) is not none
  listed = if is_known { address } else { Address { ..address, name: samples.name_of("*") } }
  shown = plan.report.effects.first_where(effect => effect.address == listed)

  expect (shown?.gains else []) == without(now, was)
  expect (shown?.loses else []) == without(was, now)
  if shown is not none and route(plan.before, address) is not none {
    expect plan.approval is not none
  }

  expect Trace.of(plan.after, address).recipients == now.map(end => end.address)
}

const three_domains: [Str] = ["old", "new", "shop"]

// Returns how many mergers were made.
fn walk(seed: u64) -> Int {
  var rng = random.new(seed), known = samples.directory_of(three_domains)
  var were_mailboxes = Set<Address>(), mergers_made = 0
  world = addresses_in(three_domains)
  for _ in 0..60 {
    change = any_change(edit rng, known, three_domains, ["far"])
    after = change.applied_to(known) catch Refusal(_) { continue }
    has_loop = world.any(address => deliver(after, address) is none)
    plan = Plan.of(known, change) catch Refusal(refusal) {
      expect has_loop and refusal.reason == :forwarding_loop
      continue
    }

    for address in world {
      expect_honest(plan, address)
      if own_route(after, address) is some(:mailbox(_)) { were_mailboxes.add(address) }
    }

    for address in were_mailboxes { expect own_route(after, address) is not none }
    lost = if change is :delete_mailbox(_) { 1 } else { 0 }
    expect Set.of(known.mailboxes().keys()).difference(Set.of(after.mailboxes().keys())).size
      == lost
    if change is :merge(_) { mergers_made += 1 }
    known = after
  }

  mergers_made
}

test "every plan agrees with the plain model" {
  set_time_limit(120s)
  expect List.filled_by(300, seed => walk(u64(seed))).sum() >= 300
}
