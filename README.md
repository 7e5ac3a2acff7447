# Folding mail domains together

An HTTP service on Postgres that merges email domains and deletes mailboxes, and first shows exactly whose incoming mail would go somewhere different. It keeps the routing records. It doesn't send or store mail.

## Running it
Build it with `stet build`, and run it on Postgres 14 or later:

    export ADMIN_TOKEN=$(openssl rand -hex 16)
    DATABASE_URL=postgres://… tmp/main

It listens on 127.0.0.1:8080, unless HOST or PORT says otherwise. For a development database, run `kit/bin/with-database tmp/main` with no DATABASE_URL.

## A merger, from the start
In a shell that has the same ADMIN_TOKEN:

```sh
call() { curl -s "127.0.0.1:8080$2" -H "Authorization: Bearer $1" ${3:+--json "$3"}; echo; }
field() { python3 -c "import json, sys; print(json.load(sys.stdin)['$1'])"; }

# An admin adds a customer and grants two domains. The customer adds info@ to each.
id=$(call $ADMIN_TOKEN /accounts '{"name": "Ann", "role": "customer"}' | field id)
ann=$(call $ADMIN_TOKEN /accounts/$id/token '{}' | field token)
for d in old.test new.test; do
  call $ADMIN_TOKEN /grants '{"domain": "'$d'", "account_id": '$id'}'
  call $ann /changes '{"change": {"type": "add_domain", "domain": "'$d'"}}'
  call $ann /changes '{"change": {"type": "add_mailbox", "address": "info@'$d'"}}'
done

# The service asks about the clash.
merge='"type": "merge", "source": "old.test", "target": "new.test"'
call $ann /previews '{"change": {'"$merge"'}}'

# With an answer, it shows that info@old.test would lose one mailbox and gain the other.
change='{'"$merge"', "answers": [{"name": "info", "keep": "target", "rename_source": "old-info"}]}'
shown=$(call $ann /previews '{"change": '"$change"'}'); echo "$shown"

# Ann approves just that, and support can see where the mail now goes.
call $ann /changes '{"change": '"$change"', "approval": "'$(echo "$shown" | field approval)'"}'
call $ADMIN_TOKEN /support/traces/info@old.test
```

## Routes
Each takes a bearer token. An account's role is `customer`, `support` or `admin`.

| Route | Who | What it does |
|-|-|-|
| `POST /accounts` | admin | Adds an account, from `name` and `role` |
| `POST /accounts/:id/token` | admin | Gives it a new token, and ends the last. ADMIN_TOKEN isn't ended that way |
| `POST /grants` | admin | Lets the customer `account_id` add `domain` |
| `DELETE /grants/:domain` | admin | Withdraws a grant that hasn't been used |
| `POST /previews` | owner | Shows what `change` would do, and saves nothing |
| `POST /changes` | owner | Makes `change`, given its `approval` if it needs one |
| `GET /domains`, `GET /addresses` | owner | Lists them. Pass a page's `next` as `?after=`. A domain's `home` is the one that has its entries, and is missing until it's added |
| `GET /traces/:address` | owner | Follows mail as far as the edge of their own domains |
| `GET /support/traces/:address` | support, admin | Follows mail through every customer, to its final `recipients`, with the `steps` on the way |
| `GET /traces?address=`, `GET /support/traces?address=` | as above | The same, even for a name that no path can hold, such as `a/./b` |
| `GET /healthz` | anyone, with no token | Says that the server is up |

### Changes
An alias is a forward with one target, and a list has several. A catch-all is the forward at `*@domain`.

| `type` | Its other fields |
|-|-|
| `add_domain` | `domain` |
| `add_mailbox` | `address` |
| `set_forward` | `address`, and a list `to` |
| `remove_forward` | `address` |
| `delete_mailbox` | `address`, and optionally a list `forward_to`. Without that, its mail bounces |
| `merge` | `source`, `target` and `answers`. The source's entries move to the target, and every name then works in both |

A merger needs an answer for each name that both domains have, including `*`. An answer has the `name`, and says who is to `keep` it: `source`, `target`, or `both`, which makes it a list. A side that doesn't keep the name to itself can move to a free one, by `rename_source` or `rename_target`. A mailbox has to, since a merger never deletes one.

### Previews and approval
A preview has `effects`, which are each address's `gains` and `loses`, and the `records` that would be rewritten. Among the effects, `*@domain` stands for every name that has no entry before or after. A mailbox has a number, and is the same recipient when its address changes.

A merger, and any change that alters an existing address's recipients, also has an `approval` code. Sent without it, the change gets 409 `needs_approval`. The code stops fitting if the effects or the records would now be different, and the change then gets 409 `stale_approval`. Both replies have the current preview. Other refusals have an `error` and a `code`, such as `clashes`, `forwarding_loop` or `falls_into_catch_all`, and src/refusals.stet lists the rest.

### Quotas
A customer has up to 100 domains, 20,000 addresses and 100,000 deliveries. A delivery is one final recipient of one target of a forward. Addresses and deliveries count once under each merged domain. A change has at most 250,000 gains and losses, and a body of 4 MiB. At those sizes a change takes up to about three seconds, for which it holds one of the server's cores. If it keeps conflicting with other customers' changes, they wait while it's made.

Each copy of the server runs two of an account's requests at a time. The rest wait their turn, and get 429 `busy` after 15 s.

### Limits of the rules
- You approve only what happens in your own domains. If you forward to another customer's address, they can delete or redirect it without asking you.
- Mail that another customer forwards back to you isn't followed. So a deleted mailbox's mail can reach your catch-all that way, and nobody is warned. It can also reach theirs.
- An address that only bounced can be given recipients without approval.
- Every change follows all of the other customers' forwarding that your addresses lead through, to look for loops, and no quota limits that. Each list of 100,000 long addresses on the way adds about 0.4 s, and support's trace gets 507 at six of them.
- An admin can issue your token, and approve with it. A token that's issued for an admin's account, even the first, outlasts a new ADMIN_TOKEN until it's replaced.
- The service takes an admin's word for who has a domain, and doesn't look at DNS.

## What's proved
These hold for every directory and every change that's accepted, and are about the definitions in src/meaning.stet. The numbers are those of the rules in NOTES.md.
- **Approval (1).** A change is let through with no approval only if it isn't a merger, and every existing address in the owner's domains keeps its recipients. Another customer's address that forwards there isn't covered. Otherwise the request has to carry the code of that change and its report. That the code differs when either does is only tested.
- **What's shown (2).** A report has exactly the final recipients that each address in the owner's domains would gain and lose, even an address that nobody has used. It has exactly the records that would differ, as they are and as they'd be. A preview, a request for approval and the reply to a change each send that report. Writing it as JSON, and the order of its lists, are only tested.
- **Saving.** Only `POST /changes` saves a change, and its handler answers 200 just when it has. A 5xx from a lost commit may still have been saved, and a repeat under an `idempotency-key` gets 409 `already_done`. It saves the one that was sent, in the transaction that loaded the owner's addresses and looked for loops through other customers. Nothing else writes, apart from the admin's routes and the library. What those statements do to the rows is only tested.
- **Letter case (4).** No name or domain has a capital letter once it's read.
- **Deleted mailboxes (5).** A deletion marks its address. No change lets one of the owner's catch-alls take mail for a marked address, however many of their own forwards lie between, unless one already took that address's. Mail that leaves their domains isn't followed, even if it comes back. That the mark stays is checked on every change.
- **Mergers (6).** A merger joins its two domains, with all that were merged into either, and no others. Each name has the same final recipients in all of them, and no later change parts them.
- **Mailboxes (6).** After a merger, each mailbox still has an address that delivers to it. After any other change each has all of its addresses, except the one that a deletion names.

## What's checked on every change
- There's no loop among the owner's addresses (3). It's proved that this check misses none. The same check covers other customers' addresses, but fetching those and joining them to the owner's is only tested.
- Each address that has been a mailbox's keeps an entry, with its mark (5). It's proved that this check misses none. The database refuses to drop the mark too, and refuses a mailbox without one.
- The database refuses an address that isn't in lower case, or that's there twice (4).

## What's only tested
- **What each change does to the records, and that a valid one is accepted.** Random changes, valid or not, are compared with a plain model that shares no logic with them (src/plain_changes.tests). That's done in memory, and through the server with three customers, whose rows are read back after each change.
- **Following mail through other customers (3).** That query is a second copy of how an address is routed. src/hosted.tests compares it, and the refusal of loops, with the model on four customers' random rows.
- **Races and failures.** Approved mergers and deletions race changes that would alter their effects, and forwards race to close a loop. That's in simulations, which try only some orders, and on two real servers in test/races.py. Crashes and lost replies are injected into a merger.
- **Who may see and change what (7).** Each route but the admin's is tried as another customer, and scenes cover the admin's and each kind of change. Other tests check that a customer's replies don't depend on another's addresses. The exception is that a refusal for a loop tells them that their own mail would come back.
- Reading addresses, traces and the quotas. test/largest.py runs the built server at its quotas, and test/planner.py does so among many small accounts. test/crowding.py and test/turns.py have customers compete for it.

## Where things are
In src/, changes.stet and mergers.stet edit a directory.stet. plans.stet keeps the rules, using loops.stet, catch_alls.stet, deliveries.stet and effects.stet, and reports.stet makes what the owner is shown. storage.stet and hosted.stet have their SQL, access.stet says who reaches which rows, turns.stet shares the server between accounts, and routes.stet, lookups.stet and accounts.stet have the routes.
