// Changes that are made at the same time, or while something fails, or sent again (rules 1 and 8).
// loops.tests has the races to close a loop.
import json
import tasks
import ../changes { Change }
import ../directory { Directory }
import ../main { with_server }
import ../plain_changes
import ../plain_routing
import ../plans { Plan }
import ../routes
import ../rows { stored_entries }
import ../samples { add_mailbox, alone, batch, delete_mailbox, merge, set_forward }
import ./clients { add_customer, admin, preview, send, with_token }
import ./office { add_office, expect_stored_by_shop, office_by_shop, with_office_by_shop }
import ./replies { refusal_in }

with main

// Returns each reply's code, or its report if the change is made, and the directory that's left.
fn one_at_a_time(proposals: [routes.Proposal], order: [Int]) -> (List<Text>, Directory) {
  var known = office_by_shop(), replies = List.filled(proposals.size, Text())
  for i in order {
    if plain_routing.refusals_for(known, proposals[i].change).first() is some(code) {
      replies[i] = code
      continue
    }

    plan = Plan.of(known, proposals[i].change, alone)
    if plan.approval != proposals[i].approval {
      replies[i] = if proposals[i].approval is none { "needs_approval" } else { "stale_approval" }
      continue
    }

    replies[i] = json.encode(plan.report)
    known = plain_changes.changed(known, proposals[i].change)
  }

  (replies, known)
}

// Both changes have the approval that was shown before either was made.
fn race(approved: Change, rival: Change) {
  proposals = [approved, rival].map(change => {
    routes.Proposal { change, approval: Plan.of(office_by_shop(), change, alone).approval }
  })

  (if_first, if_second) = (one_at_a_time(proposals, [0, 1]), one_at_a_time(proposals, [1, 0]))
  expect if_first.0[0].starts_with(`{"effects"`) and not if_second.0[0].starts_with(`{"effects"`)

  with_office_by_shop(() => {
    ann = with_token("ann", "ann")
    replies = simulate(only: [], () => tasks.map_index(2, i => {
      reply = ann.post("/changes", json.encode(proposals[i]))
      if reply.status() == 200 { reply.body } else { reply.text_at("code") }
    }))

    (expected, left) = if replies[0] == if_first.0[0] { if_first } else { if_second }
    expect replies == expected
    expect_stored_by_shop(left)
  })
}

test "an approved merger that races with another change does what was shown, or nothing" {
  set_time_limit(5m)
  race(
    merge("old", "new"),
    each(
      add_mailbox("cy@old"),
      add_mailbox("ann@new"),
      set_forward("*@new", ["bo@old"]),
      set_forward("sales@new", ["ann@old"]),
      set_forward("sales@old", ["bo@old"]),
      delete_mailbox("bo@old"),
      merge("new", "old"),
    ),
  )
}

test "an approved deletion that races with another change does what was shown, or nothing" {
  set_time_limit(5m)
  race(
    delete_mailbox("ann@old"),
    each(
      set_forward("all@new", ["ann@old"]),
      set_forward("all@new", ["sales@old"]),
      set_forward("sales@old", ["ann@old", "bo@old"]),
      delete_mailbox("ann@old", forward_to: ["bo@old"]),
      merge("old", "new"),
    ),
  )
}

// Saving this writes to each of the three tables, and adds, changes and removes entries.
fn move_out() -> Change {
  batch([
    add_mailbox("cy@new"),
    merge("old", "new"),
    delete_mailbox("ann@new", forward_to: ["cy@new"]),
  ])
}

test "an approved batch that races with another change does what was shown, or nothing" {
  set_time_limit(5m)
  race(
    move_out(),
    each(
      add_mailbox("cy@old"),
      add_mailbox("di@old"),
      set_forward("all@new", ["ann@old"]),
      merge("new", "old"),
      batch([delete_mailbox("ann@old"), add_mailbox("ann@old")]),
      move_out(),
    ),
  )
}

test "a reply that's made during a batch shows all of it or none" {
  set_time_limit(5m)
  path = each("/addresses", "/traces/sales@old.test", "/support/traces/sales@old.test")
  with_office_by_shop(() => {
    ann = with_token("ann", "ann")
    reader = if path.starts_with("/support") { admin() } else { ann }
    (before, code) = (reader.get(path).body, preview(ann, move_out()).text_at("approval"))
    replies = simulate(only: [], () => tasks.map_index(2, i => {
      if i == 0 { [send(ann, move_out(), code)] } else { List.filled_by(3, _ => reader.get(path)) }
    }))

    after = reader.get(path).body
    expect replies[0][0].status() == 200 and after != before
    expect replies[1].all(reply => reply.body == before or reply.body == after)
  })
}

// ## Failures

test "a merger is saved whole or not at all, whatever fails" {
  set_time_limit(5m)
  with_server(() => {
    (ann, change) = (add_office(), merge("old", "new"))
    (before, code) = (stored_entries(), preview(ann, change).text_at("approval"))
    first = simulate(() => send(ann, change, code))

    is_saved = stored_entries() != before
    if first.end is :status(200) { expect is_saved }
    expect send(ann, change, code).status() == if is_saved { 409 } else { 200 }
    expect stored_entries() == before.map(line => line.replace("@old", "@new"))
  })
}

test "a batch is saved whole or not at all, whatever fails" {
  set_time_limit(5m)
  with_office_by_shop(() => {
    ann = with_token("ann", "ann")
    (before, code) = (stored_entries(), preview(ann, move_out()).text_at("approval"))
    first = simulate(() => send(ann, move_out(), code))

    is_saved = stored_entries() != before
    if first.end is :status(200) { expect is_saved }
    if not is_saved {
      expect_stored_by_shop(office_by_shop())
      expect send(ann, move_out(), code).status() == 200
    }

    expect_stored_by_shop(plain_changes.changed(office_by_shop(), move_out()))
    expect send(ann, add_mailbox("di@new")).int_at("records.0.after.mailbox") == 4
  })
}

test "a change that's repeated with its idempotency key is made once" {
  with_server(() => {
    (ann, change) = (add_customer("ann", ["old", "new"]), add_mailbox("kim@old"))
    keyed = ann.with_header("idempotency-key", "add-kim-1")
    expect send(keyed, change).status() == 200
    expect refusal_in(send(keyed, change)) == (409, "already_done", none)
    expect refusal_in(send(ann, change)) == (409, "taken", none)
    expect send(ann, add_mailbox("lee@old")).int_at("records.0.after.mailbox") == 2
  })
}
