// Random changes through the server, compared with the plain model (rules 3, 8 and 13).
import json
import random
import server/db
import server/scenarios { Reply }
import server/test_db
import ../main { with_server }
import ../names { Address }
import ../plain_changes
import ../plain_routing
import ../plans { Plan }
import ../random_changes
import ../rows { expect_stored }
import ../samples { alone }
import ./clients { add_customer, admin, send }

with main

const customers_domains: [[Str]] = [["old", "new", "late"], ["shop", "store"], ["depot", "yard"]]

// The model's directories are never stored, so this checks the SQL that loads, saves and follows
// them. Each change may read only the other customers' rows that the mail it reroutes would pass.
test "three customers' random changes leave what the plain model expects" (seed: u64) {
  set_time_limit(5m)
  var rng = random.new(seed)
  with_server(() => {
    owners = customers_domains.map(own => add_customer(own[0], own))
    every_domain = customers_domains.flat_map(own => copy own)
    var held = customers_domains.map(own => samples.directory_of(own))
    for round in 0..150 {
      who = rng.below(owners.size)
      own = customers_domains[who]
      others = every_domain.filter(short => not own.has(short))
      change = if round % 5 == 4 {
        random_changes.any_batch(edit rng, held[who], own, others)
      } else {
        random_changes.any_change(edit rng, held[who], own, others)
      }

      var refusals = plain_routing.refusals_for(held[who], change), next = copy held
      var readable = held[who].entries.keys(), is_swayed = false
      for (choice, open) in plain_routing.open_choices(held[who], change) {
        var supposed = copy held
        supposed[who] = choice
        world = plain_routing.joined(supposed)
        passed = open
          .flat_map(address => plain_routing.entries_passed(world, address))
          .filter(key => not choice.entries.has(key))
        readable += passed
        if not passed.is_empty() and plain_routing.has_loop(world) { is_swayed = true }
      }

      // This model chooses entries as if there were no other customer. A later test has the rest.
      if is_swayed { continue }

      if plain_changes.faults(held[who], change).is_empty() {
        next[who] = plain_changes.changed(held[who], change)
        outcome = plain_routing.joined(next)
        if plain_routing.has_loop(outcome) { refusals.push("forwarding_loop") }
        readable += plain_routing.rerouted(held[who], change)
          .flat_map(address => plain_routing.entries_passed(outcome, address))
      }

      if not refusals.is_empty() {
        expect refusals.has(reading_only(readable, () => send(owners[who], change)).text_at("code"))
        continue
      }

      plan = Plan.of(held[who], change, alone)
      expect reading_only(readable, () => send(owners[who], change, plan.approval)).body
        == json.encode(plan.report)
      held = next
      expect_stored(plain_routing.joined(held))
    }

    everyone = plain_routing.joined(held)
    for address in random_changes.addresses_in(every_domain) {
      ends = plain_routing.ends_of(everyone, address).map(end => "{end.address}")
      expect admin().get("/support/traces/{address}").json_at("recipients") == json.encode(ends)
    }
  })
}

// Meanwhile every other forward has a target that isn't an address, so reading its row fails.
fn reading_only(keys: [Address], request: fn() -> Reply) -> Reply {
  with db.Pool = db.new_pool(), db.Db = test_db.of_scene() {
    _ = db.execute("""
      update entry set targets = array_append(targets, '?')
      where kind = 'forward' and name || '@' || domain <> all({keys}::text[])
      """)
    reply = request()
    _ = db.execute("update entry set targets = array_remove(targets, '?') where '?' = any(targets)")
    reply
  }
}
