# Folding mail domains together

This is an HTTP service for a mail hosting company. A customer can use it to merge two email domains, or to delete a mailbox. Before anything changes, it shows exactly whose incoming mail would go somewhere different, and asks for approval. Support staff can trace where an address leads.

It keeps the routing records in Postgres. It doesn't send or store mail.

## Terms
- An **entry** is the record for one address. It's a mailbox, a forward to other addresses, or what's left of a deleted mailbox. An alias is a forward with one target, and a list has several.
- A **catch-all** is the forward at `*@domain`. It takes the mail for every name that has no entry.
- An address's **final recipients** are where its mail ends up after every forward. Each is one of your mailboxes, or an address outside your domains, even if another customer has it.
- An address is **reserved** once it has been a mailbox's. It then keeps an entry for good, so that the catch-all never takes its mail.
- A **merger** moves the entries of one domain, the source, into another, the target. Every name then works in both. A name that has an entry in both is a **clash**.

## Your first merger
You need Stet, Postgres 14 or later, bash, curl and Python 3. Build the server and start it on a development database:

```sh
stet build
export ADMIN_TOKEN=$(openssl rand -hex 16)
kit/bin/with-database tmp/main 2> server.log &
until curl -s 127.0.0.1:8080/healthz; do sleep 1; done; echo
```

Then, in the same shell, merge two domains that each have a mailbox called info:

```sh
call() { curl -s "127.0.0.1:8080$2" -H "Authorization: Bearer $1" ${3:+--json "$3"}; echo; }
field() { python3 -c "import json, sys; print(json.load(sys.stdin)['$1'])"; }

# An admin adds Ann and grants her two domains. She adds each, with its mailbox.
id=$(call $ADMIN_TOKEN /accounts '{"name": "Ann", "role": "customer"}' | field id)
ann=$(call $ADMIN_TOKEN /accounts/$id/token '{}' | field token)
for d in old.test new.test; do
  call $ADMIN_TOKEN /grants '{"domain": "'$d'", "account_id": '$id'}'
  call $ann /changes '{"change": {"type": "add_domain", "domain": "'$d'"}}'
  call $ann /changes '{"change": {"type": "add_mailbox", "address": "info@'$d'"}}'
done

# She previews the merger, and the service asks about the clash.
merge='"type": "merge", "source": "old.test", "target": "new.test"'
call $ann /previews '{"change": {'"$merge"'}}'

# With her answer, it shows that info@old.test would lose one mailbox and gain the other.
change='{'"$merge"', "answers": [{"name": "info", "keep": "target", "rename_source": "old-info"}]}'
shown=$(call $ann /previews '{"change": '"$change"'}'); echo "$shown"

# She approves just that, and a trace shows where the mail now goes.
call $ann /changes '{"change": '"$change"', "approval": "'$(echo "$shown" | field approval)'"}'
call $ann /traces/info@old.test
```

The last reply begins with `{"recipients":["info@new.test"]`. Stop the server with `kill %1`, and remove the folder data/ to start afresh.

To use a database of your own, set DATABASE_URL and run `tmp/main`. It listens on 127.0.0.1:8080, unless HOST or PORT says otherwise.

## Making changes
Send a `change` to `POST /previews` to see what it would do, and to `POST /changes` to make it.

| `type` | Its other fields |
|-|-|
| `add_domain` | `domain`, which an admin has granted to you. It can't be removed later |
| `add_mailbox` | `address` |
| `set_forward` | `address`, and a list `to` |
| `remove_forward` | `address` |
| `delete_mailbox` | `address`, and optionally a list of successors, `forward_to`. Without that, its mail bounces |
| `merge` | `source`, `target` and `answers`. It can't be undone |
| `batch` | `changes`, a list of 1 to 1,000 of the other six types, with at most 10 mergers |

### Previews and approval
A preview has `effects`, which say what final recipients each address `gains` and `loses`, and the `records` that would be rewritten. Both are in order of name and then of domain. Among the effects, `*@domain` stands for every name that has no entry before or after. A mailbox has a number, and is the same recipient when its address changes.

A merger needs approval, and so does any change that alters an existing address's recipients. Its preview then has an `approval` code, which you send with the change. Without the code you get 409 `needs_approval`, and if the effects or the records would now be different, 409 `stale_approval`. Both replies have the current preview.

Some changes are refused whatever you approve, such as those that get `forwarding_loop` or `falls_into_catch_all`. src/refusals.stet lists the codes.

To retry a change safely, send it with an `idempotency-key` header. If it was already made, the repeat gets 409 `already_done`.

### Clashes
A merger needs an answer for each clash, including `*`, whose final recipients differ between the two domains. The reply 409 `clashes` lists those that have none. An answer has the `name`, and says who is to `keep` it: `source`, `target`, or `both`, which makes it a list. A side that doesn't keep the name to itself can move to a free one, by `rename_source` or `rename_target`. A mailbox has to, since a merger never deletes one.

You needn't answer if, just before the merger, the name has the same final recipients in both domains, or bounces in both. It then keeps one entry, and the other is dropped. It keeps the target's, unless only the source's would serve. An entry serves if it loses no mailbox, makes no loop, sends no deleted mailbox's mail to a catch-all, and still reaches the same people. If neither reaches the same people, the name keeps the target's, unless that would loop or send such mail to a catch-all. The preview shows the outcome, and you can always answer the name instead.

A name that has an entry in just one domain isn't a clash, even if the other's catch-all sends its mail elsewhere. The preview shows its gains and losses.

### Batches
A batch is made whole or not at all. Its changes apply in order, each to what the earlier ones leave. The first that doesn't fit refuses the batch, and the refusal has its `index`, counted from 0. Loops, catch-alls and quotas are judged only on the outcome, so those refusals have no `index`.

Its preview compares now with the outcome, and an address in a domain that it adds counts as having bounced until now. The preview also has `deleted_mailboxes`, with the present `address` and the `mailbox` number of each that would go. A batch needs one approval if it has a merger, or if an existing address would end with different recipients.

## Routes
Each takes a bearer token. An account's role is `customer`, `support` or `admin`.

| Route | Who | What it does |
|-|-|-|
| `POST /previews`, `POST /changes` | owner | Shows a change, or makes it |
| `GET /domains` | owner | Lists domains. Each one's `home` is the domain that has its entries, and is missing until it's added |
| `GET /addresses` | owner | Lists entries, by domain and then name. For more of either list, pass its `next` as `?after=` |
| `GET /traces/:address` | owner | Follows mail to the edge of their own domains, and gives its `recipients` and the `steps` on the way |
| `GET /support/traces/:address` | support, admin | Follows mail through every customer |
| `GET /traces?address=`, `GET /support/traces?address=` | as above | The same, for any name. In a path a slash is written `%2F`, and `a/./b` can't be written at all |
| `POST /accounts` | admin | Adds an account, from `name` and `role` |
| `POST /accounts/:id/token` | admin | Gives it a new token, and ends the last, unless that's ADMIN_TOKEN |
| `POST /grants` | admin | Lets the customer `account_id` add `domain` |
| `DELETE /grants/:domain` | admin | Withdraws a grant that hasn't been used |
| `GET /healthz` | anyone, with no token | Says that the server is up |

## What's proved, and what's only tested
`stet prove` checks the proofs, and `stet test --scripts` runs the tests. The numbers below are those of the rules in NOTES.md.

### Proved
These hold for every change that's accepted, and a batch counts as one change (9). They follow mail only to the edge of your own domains. They're about your records in the server's memory, so reading the request, reading and writing rows, and writing JSON are only tested.
- **Approval (1).** A change needs approval if it has a merger, or if an existing address would gain or lose a final recipient. It's then saved only with the code for that change and its preview. That the code differs when either does is only tested.
- **What's shown (2).** A preview has exactly the final recipients that each of your addresses would gain and lose, and exactly the records that would differ. A batch's has exactly the mailboxes that would go. A request for approval and the reply to a change show the same. The order of the lists is only tested.
- **Saving.** Only `POST /changes` saves a change, and it saves the one that was sent, in the transaction that loaded your addresses and looked for loops. Its handler answers 200 just when it has saved. The commit comes after that, so a change that gets a 5xx may still have been saved. Nothing else writes, apart from the admin's routes and the server library.
- **Letter case (4).** No address or domain has a capital letter once it's read.
- **Deleted mailboxes (5).** A mailbox that's deleted alone leaves its address reserved. No change lets one of your catch-alls take a reserved address's mail, however many of your forwards lie between, unless that mail already went to one.
- **Mergers (6).** A merger joins its two domains, with all that were merged into either, and no others. Each name then has the same final recipients in all of them, and no later change parts them. After a batch, each domain is where its mergers send it. That a clashing name goes to the side that you chose is only tested.
- **Mailboxes (6, 9).** You lose no mailbox but those that a deletion names. Each other keeps its addresses, unless a merger moves it to another. That the named ones do go is only tested.

### Checked on every change
The server checks these before it saves. It's proved that the first three checks miss nothing.
- There's no loop among your addresses (3).
- Each reserved address stays reserved, and each that a batch's deletions name ends up so (5). The database also refuses to drop a reservation.
- A merger that's sent alone has an answer for each clash that needs one (10). In a batch, that's only tested.
- There's no loop through other customers (3). It's proved that no new target of a change is overlooked. Following the mail from those is only tested, and relies on the stored addresses having no loop.
- The database refuses an address that isn't in lower case, or that's there twice (4).

### Only tested
- **What a change or a batch does to the records, and that a valid one is accepted (8, 11).** Random ones are compared with a plain model, both in memory and through the server.
- **Which clashes are asked about, and which entry the others keep (10, 12).** Random mergers are compared with every choice of entries.
- **That other customers' forwarding only holds up a change that sends mail there (13).** Random changes are made while the rows that they shouldn't need are unreadable.
- **Races and failures (3, 8).** Changes race in simulations, which try only some orders, and on two real servers. Crashes and lost replies are injected into a merger and a batch.
- **Who may see and change what (7).** Each route that needs a token is tried by someone who may not use it, and a customer's replies are compared while another's addresses differ. A refusal for a loop does tell them that their own mail would come back.
- **Lists, traces, quotas and speed.** The scripts in test/ run the built server at its quotas.

## Where things are
The code is in src/. A module's own tests are beside it, in a .tests file of the same name.

| Subject | Files |
|-|-|
| Starting up, and routes | main, routes, lookups, accounts |
| Who may reach which rows, and how often | access, turns |
| The records | names, directory, storage, database |
| What each change does | changes, batches, mergers, departures, refusals |
| The rules that every change must pass | plans, loops, catch_alls |
| What the owner is shown | deliveries, effects, reports, traces |
| Whether a clash needs an answer | flows |
| Which entry an unanswered name keeps | moot, which explains the others: preferences, detours, layouts, ways |
| Mail that passes other customers | hosted, outlines, reroutes |
| The terms that claims use | meaning, step_meaning, proofs/ |

| Other tests | Files |
|-|-|
| The whole server, with a file for each subject | src/scenes/, started by main.fakes |
| Random changes, judged by the plain model | model.tests |
| The plain model | plain_changes.tests, plain_routing.tests |
| Inputs and stored rows | samples.tests, random_changes.tests, tangles.tests, rows.tests |
| The built server, under load | test/, whose helpers are in harness.py |

## Limits
### Trust
- You approve only what happens in your own domains. If you forward to another customer's address, they can delete or redirect it without asking you.
- Mail that another customer forwards back to you is followed only to look for loops. So a deleted mailbox's mail can reach your catch-all that way, or theirs, and nobody is warned.
- An address that only bounced can be given recipients without approval.
- An admin can issue your token, and approve with it. A token that's issued for an admin's account, even the first, outlasts a new ADMIN_TOKEN until it's replaced.
- The service takes an admin's word for who has a domain, and doesn't look at DNS. A mistaken grant can't be withdrawn once its domain is added, and that customer then gets the mail that others forward there.

### Names that you don't answer
Answering the name avoids each of these.
- Its recipients can still change, as when both its entries forward to a name that you do answer.
- An entry doesn't count as reaching the same people if it leads through another unanswered name whose recipients change. If both entries do that, you get the target's, and may lose a recipient that the source's would have kept. The preview shows the loss.
- A loop through another customer counts against an entry. If names have to avoid both such a loop and a catch-all, not every choice is tried. So the merger can get `falls_into_catch_all` where some answers would be accepted.
- No quota holds partway through a batch, so comparing recipients there can pass a request's 10 s of CPU time. The batch then gets 500, and saves nothing. That took 10 mergers whose clashes led through 18,000 forwards to 120,000 recipients.

### Quotas and timings
- A customer has up to 100 domains, 20,000 addresses and 100,000 deliveries. A delivery is one final recipient of one target of a forward. Addresses and deliveries count once under each merged domain.
- A change has at most 250,000 gains and losses, and a body of 4 MiB.
- At those sizes, a change or a batch holds one of the server's cores for up to about 3 s, or 6 s if each of 10 mergers leaves a clash unanswered.
- A change that keeps conflicting with other customers' is tried three times, and they wait while it's made. The largest batch then took 9.6 s, or 12 s straight after another like it. So the promise of a reply to a batch within 10 s is for one that meets no conflict.
- Each copy of the server runs two of an account's requests at a time. The rest wait, and get 429 `busy` after 15 s.
- If a change reroutes mail into other customers' forwarding, that's followed to look for loops (rule 13). No quota limits it, since you would then be refused for what another customer has done. Each list of 100,000 long addresses on the way adds about 0.5 s. At about 14 of them a preview gets 507, and a change 500 or 503. Support's trace gets 507 at five.
