# Folding mail domains together

An HTTP service on Postgres that merges email domains and deletes mailboxes, and first shows exactly whose incoming mail would go somewhere different. It keeps the routing records. It doesn't send or store mail.

## Running it
Build it with `stet build`, and run it on Postgres 14 or later:

    export ADMIN_TOKEN=$(openssl rand -hex 16)
    DATABASE_URL=postgres://… tmp/main

It listens on 127.0.0.1:8080, unless HOST or PORT says otherwise. For a development database, run `kit/bin/with-database tmp/main` with no DATABASE_URL.

## A merger, from the start
In a shell that has the same ADMIN_TOKEN:

```sh
call() { curl -s "127.0.0.1:8080$2" -H "Authorization: Bearer $1" ${3:+--json "$3"}; echo; }
field() { python3 -c "import json, sys; print(json.load(sys.stdin)['$1'])"; }

# An admin adds a customer and grants two domains. The customer adds info@ to each.
id=$(call $ADMIN_TOKEN /accounts '{"name": "Ann", "role": "customer"}' | field id)
ann=$(call $ADMIN_TOKEN /accounts/$id/token '{}' | field token)
for d in old.test new.test; do
  call $ADMIN_TOKEN /grants '{"domain": "'$d'", "account_id": '$id'}'
  call $ann /changes '{"change": {"type": "add_domain", "domain": "'$d'"}}'
  call $ann /changes '{"change": {"type": "add_mailbox", "address": "info@'$d'"}}'
done

# The service asks about the clash.
merge='"type": "merge", "source": "old.test", "target": "new.test"'
call $ann /previews '{"change": {'"$merge"'}}'

# With an answer, it shows that info@old.test would lose one mailbox and gain the other.
change='{'"$merge"', "answers": [{"name": "info", "keep": "target", "rename_source": "old-info"}]}'
shown=$(call $ann /previews '{"change": '"$change"'}'); echo "$shown"

# Ann approves just that, and support can see where the mail now goes.
call $ann /changes '{"change": '"$change"', "approval": "'$(echo "$shown" | field approval)'"}'
call $ADMIN_TOKEN /support/traces/info@old.test
```

## A merger and a deletion, as one batch
Pat has a mailbox in each domain, and wants to keep just one. On an empty database, with `call` and `field` from above:

```sh
id=$(call $ADMIN_TOKEN /accounts '{"name": "Pat", "role": "customer"}' | field id)
pat=$(call $ADMIN_TOKEN /accounts/$id/token '{}' | field token)
for d in old.test new.test; do call $ADMIN_TOKEN /grants '{"domain": "'$d'", "account_id": '$id'}'; done

# Setting up is one batch. It changes nobody's mail, so it needs no approval.
call $pat /changes '{"change": {"type": "batch", "changes": [
  {"type": "add_domain", "domain": "old.test"},
  {"type": "add_domain", "domain": "new.test"},
  {"type": "add_mailbox", "address": "pat@old.test"},
  {"type": "add_mailbox", "address": "pat@new.test"},
  {"type": "set_forward", "address": "team@old.test", "to": ["pat@old.test"]}]}}'

# The deletion uses the name that the merger gives.
job='{"type": "batch", "changes": [
  {"type": "merge", "source": "old.test", "target": "new.test",
   "answers": [{"name": "pat", "keep": "target", "rename_source": "pat-old"}]},
  {"type": "delete_mailbox", "address": "pat-old@new.test", "forward_to": ["pat@new.test"]}]}'
shown=$(call $pat /previews '{"change": '"$job"'}'); echo "$shown"

# One approval makes both, and team@old.test then goes to pat@new.test alone.
call $pat /changes '{"change": '"$job"', "approval": "'$(echo "$shown" | field approval)'"}'
call $pat /traces/team@old.test
```

The preview has these effects, and its `deleted_mailboxes` is `[{"address": "pat@old.test", "mailbox": 1}]`.

| Address | Gains | Loses |
|-|-|-|
| pat@old.test, team@old.test | pat@new.test (mailbox 2) | pat@old.test (mailbox 1) |
| pat-old@new.test, pat-old@old.test, team@new.test | pat@new.test (mailbox 2) | |

## Routes
Each takes a bearer token. An account's role is `customer`, `support` or `admin`.

| Route | Who | What it does |
|-|-|-|
| `POST /accounts` | admin | Adds an account, from `name` and `role` |
| `POST /accounts/:id/token` | admin | Gives it a new token, and ends the last. ADMIN_TOKEN isn't ended that way |
| `POST /grants` | admin | Lets the customer `account_id` add `domain` |
| `DELETE /grants/:domain` | admin | Withdraws a grant that hasn't been used |
| `POST /previews` | owner | Shows what `change` would do, and saves nothing |
| `POST /changes` | owner | Makes `change`, given its `approval` if it needs one |
| `GET /domains`, `GET /addresses` | owner | Lists them, with addresses in order of domain and then name. Pass a page's `next` as `?after=`. A domain's `home` is the one that has its entries, and is missing until it's added |
| `GET /traces/:address` | owner | Follows mail as far as the edge of their own domains. In a trace's path, a slash in a name is written `%2F` |
| `GET /support/traces/:address` | support, admin | Follows mail through every customer, to its final `recipients`, with the `steps` on the way |
| `GET /traces?address=`, `GET /support/traces?address=` | as above | The same, even for a name that no path can hold, such as `a/./b` |
| `GET /healthz` | anyone, with no token | Says that the server is up |

### Changes
An alias is a forward with one target, and a list has several. A catch-all is the forward at `*@domain`.

| `type` | Its other fields |
|-|-|
| `add_domain` | `domain` |
| `add_mailbox` | `address` |
| `set_forward` | `address`, and a list `to` |
| `remove_forward` | `address` |
| `delete_mailbox` | `address`, and optionally a list `forward_to`. Without that, its mail bounces |
| `merge` | `source`, `target` and `answers`. The source's entries move to the target, and every name then works in both |
| `batch` | `changes`, a list of 1 to 1,000 of the other six types, with at most 10 mergers |

A name that both domains have is a clash, including `*`. A merger needs an answer for each clash whose final recipients differ between the two, and 409 `clashes` lists those that have none. An answer has the `name`, and says who is to `keep` it: `source`, `target`, or `both`, which makes it a list. A side that doesn't keep the name to itself can move to a free one, by `rename_source` or `rename_target`. A mailbox has to, since a merger never deletes one.

A clash needs no answer if the name has exactly the same final recipients in both domains, by whatever route, or if its mail bounces in both. That's judged just before the merger, which in a batch is after the earlier changes. You may still answer it, like any other.

With no answer, the name keeps one of its two entries, the other is dropped, and nothing is renamed. It keeps the target's, unless only the source's would serve. An entry serves if no mailbox is lost, it makes no loop, even through another customer, it sends no deleted mailbox's mail to a catch-all, and it still reaches the same people. If neither would reach the same people, the name keeps the target's, unless that would loop or send a deleted mailbox's mail to a catch-all. `records` and `effects` show the outcome, and the merger still needs approval.

So the name's recipients can still change, as when both entries forward to a name that you answer for. And an entry that leads through another unanswered name whose recipients change doesn't count as reaching the same people, even if it would. If both entries do that, you get the target's, and may lose a recipient that the source's would have kept. The preview shows the loss, and answering the name settles it.

A name that has an entry in just one domain isn't a clash. You aren't asked about it, even if the other's catch-all sends its mail elsewhere, but the preview shows its gains and losses.

### Previews and approval
A preview has `effects`, which are each address's `gains` and `loses`, and the `records` that would be rewritten, in order of name and then domain. Among the effects, `*@domain` stands for every name that has no entry before or after. A mailbox has a number, and is the same recipient when its address changes.

A merger, and any change that alters an existing address's recipients, also has an `approval` code. Sent without it, the change gets 409 `needs_approval`. The code stops fitting if the effects or the records would now be different, and the change then gets 409 `stale_approval`. Both replies have the current preview. Other refusals have an `error` and a `code`, such as `clashes`, `forwarding_loop` or `falls_into_catch_all`, and src/refusals.stet lists the rest.

To retry a change safely, send it with an `idempotency-key` header. If it was already made, the repeat gets 409 `already_done`.

### Batches
A batch is made whole or not at all. Its changes apply in order, each to what the earlier ones leave. The first that doesn't fit refuses the batch, with its usual refusal and its `index`, counted from 0. Loops, `falls_into_catch_all` and the quotas are judged only on the outcome, and those refusals have no `index`.

Its `effects` and `records` compare now with the outcome. An address in a domain that it adds counts as having bounced until now. Its report also has `deleted_mailboxes`, which has the present `address` and the `mailbox` number of each one that would go. It needs one approval if it has a merger, or if an existing address would end with different recipients, and otherwise none.

### Quotas
A customer has up to 100 domains, 20,000 addresses and 100,000 deliveries. A delivery is one final recipient of one target of a forward. Addresses and deliveries count once under each merged domain. A change has at most 250,000 gains and losses, and a body of 4 MiB. At those sizes a change takes up to about three seconds, for which it holds one of the server's cores. If it keeps conflicting with other customers' changes, they wait while it's made.

A full batch has the same quotas, and also takes up to about three seconds, or six if each of its 10 mergers leaves a clash unanswered. If it keeps conflicting, it's tried three times. That came to 9.6 s for the largest with no clash, whose addresses were all as long as they can be, and to 12 s when it followed straight on another like it.

Each copy of the server runs two of an account's requests at a time. The rest wait their turn, and get 429 `busy` after 15 s.

### Limits of the rules
- You approve only what happens in your own domains. If you forward to another customer's address, they can delete or redirect it without asking you.
- Mail that another customer forwards back to you isn't followed. So a deleted mailbox's mail can reach your catch-all that way, and nobody is warned. It can also reach theirs.
- An address that only bounced can be given recipients without approval.
- Other customers' forwarding can slow or stop a change only if the change reroutes an address whose mail would then lead there. A merger counts as rerouting every address of its domains. That mail is followed to look for loops, and no quota limits it, so such a change can fail. Each list of 100,000 long addresses on the way adds about 0.5 s, and at about 14 of them a preview gets 507, and a change 500 or 503. Support's trace gets 507 at five.
- For a name that you don't answer, "would then lead there" means just after its merger, even in a batch. It also covers an entry that's tried and then dropped, because of a loop through another customer or a deleted mailbox's mail. Answering the name avoids both.
- If unanswered names have to avoid both a loop through another customer and a catch-all, not every choice of entries is tried. So the merger can get 409 `falls_into_catch_all` where some answers would be accepted.
- No quota holds partway through a batch, so comparing recipients there can pass a request's 10 s of CPU time. The batch then gets 500 and saves nothing, and answering its clashes avoids that. It took 10 mergers, each with clashes that led through 18,000 forwards to 120,000 recipients, no two of which were on the same lists.
- An admin can issue your token, and approve with it. A token that's issued for an admin's account, even the first, outlasts a new ADMIN_TOKEN until it's replaced.
- The service takes an admin's word for who has a domain, and doesn't look at DNS.

## What's proved
These hold for every change that's accepted. A batch counts as one change, from before it to after it (9). The numbers are those of the rules in NOTES.md, and src/meaning.stet and src/step_meaning.stet define the terms.

They share two gaps. They follow mail only as far as the edge of your own domains, so they say nothing of another customer's addresses, or of mail that comes back from one. And they're about your records as the server holds them in memory: reading the request, reading and writing the database's rows, and writing the reply as JSON are only tested.
- **Approval (1).** A change needs approval if it has a merger, or if any of your existing addresses would gain or lose a final recipient. It's then saved only if the request carries the code for that change and its report. That the code differs when either does is only tested.
- **What's shown (2).** A report has exactly the final recipients that each of your addresses would gain and lose, even an address that nobody has used, or one in a domain that's being added. It has exactly the records that would differ, as they are and as they'd be. A batch's report also has exactly the mailboxes that would go. A preview, a request for approval and the reply to a change each send that report. The order of its lists is only tested.
- **Saving.** Only `POST /changes` saves a change, and it saves the one that was sent. It does so in the transaction that loaded your addresses and looked for loops through other customers. Nothing else writes, apart from the admin's routes and the server library. The handler answers 200 just when it has saved. The commit comes after that, so a change that gets a 5xx may still have been saved.
- **Letter case (4).** No address or domain has a capital letter once it's read.
- **Deleted mailboxes (5).** A deleted mailbox's address is marked as reserved. No change lets one of your catch-alls take mail for a reserved address, however many of your forwards lie between, unless that address's mail was already going to one. That a batch's deletions leave the mark, and that it stays, are checked on every change.
- **Mergers (6).** A merger joins its two domains, with all that were merged into either, and no others. Each name then has the same final recipients in all of them, and no later change parts them. After a batch, each domain is where its mergers send it, in their order. That a clashing name goes to the side that you chose is only tested.
- **Mailboxes (6, 9).** You lose no mailbox but those that a deletion names. Each other keeps its addresses, except that a merger may move it to another, which delivers to it. That the named ones do go is only tested.

## What's checked on every change
- There's no loop among your addresses (3). It's proved that this check misses none. The same check covers other customers' addresses, wherever the change sends mail that it didn't before. It's proved that no address's new target is left out of those. Following them, and joining what's fetched to your addresses, is only tested, and relies on the stored addresses having no loop.
- Each reserved address keeps an entry and stays reserved, and each that a batch's deletions name ends up so (5). It's proved that these checks miss none. The database refuses to drop the mark too, and refuses a mailbox without one.
- A merger that's sent alone has an answer for each clash whose final recipients differ (10). It's proved that this check misses none. In a batch, that's only tested.
- The database refuses an address that isn't in lower case, or that's there twice (4).

## What's only tested
- **What each change does to the records, and that a valid one is accepted.** Random changes, valid or not, are compared with a plain model that shares no logic with them (src/plain_changes.tests). That's done in memory, and through the server with three customers, whose rows are read back after each change.
- **That a batch leaves what its changes would, one by one (8).** Random batches are compared with that model in the same ways, along with each refusal's `index`, and that no approval is asked for needlessly.
- **Which clashes are asked about, and which entry the others keep (10, 11, 12).** src/moot.tests merges random records, some with loops, deleted mailboxes or another customer who forwards mail back, and compares with the model, which tries every choice of entries. The last kind also go through the server, alone and as a batch. A merger that has every answer has only one outcome there.
- **Following mail through other customers (3).** That query is a second copy of how an address is routed. src/hosted.tests compares it, and the refusal of loops, with the model on four customers' random rows.
- **That other customers' forwarding only holds up a change that sends mail there (13).** While the three customers' random changes are made, the rows that they shouldn't need are unreadable. test/neighbors.py times changes beside a forward to 2 million addresses.
- **Races and failures.** Approved mergers, deletions and batches race changes that would alter their effects, and forwards race to close a loop. That's in simulations, which try only some orders, and on two real servers in test/races.py. Crashes and lost replies are injected into a merger and a batch, and lists and traces are read while a batch is saved (8).
- **Who may see and change what (7).** Each route but the admin's is tried as another customer, and scenes cover the admin's and each kind of change. Other tests check that a customer's replies don't depend on another's addresses. The exception is that a refusal for a loop tells them that their own mail would come back.
- Reading addresses, traces and the quotas. test/largest.py runs the built server at its quotas, and test/planner.py does so among many small accounts. test/batches.py times full batches, and test/moot.py mergers whose clashes need no answer. test/crowding.py and test/turns.py have customers compete for it.

## Where things are
In src/, changes.stet, batches.stet, mergers.stet and departures.stet edit a directory.stet. For a clash with no answer, flows.stet compares its recipients, and moot.stet chooses its entry. For that, layouts.stet turns entries into ways.stet's graph, preferences.stet picks among them, and detours.stet gets round loops through other customers. plans.stet keeps the rules, using loops.stet, catch_alls.stet, deliveries.stet and effects.stet, and reports.stet makes what the owner is shown. storage.stet and hosted.stet have their SQL, reroutes.stet says which mail to follow through other customers, access.stet says who reaches which rows, turns.stet shares the server between accounts, and routes.stet, lookups.stet and accounts.stet have the routes.
