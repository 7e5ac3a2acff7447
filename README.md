# Folding mail domains together

An HTTP service on Postgres that merges email domains and deletes mailboxes, and first shows exactly whose incoming mail would go somewhere different. It keeps the routing records. It doesn't send or store mail.

## Running it
Build it with `stet build`, and run it on Postgres 14 or later:

    export ADMIN_TOKEN=$(openssl rand -hex 16)
    DATABASE_URL=postgres://… tmp/main

It listens on 127.0.0.1:8080, unless HOST or PORT says otherwise. For a development database, run `kit/bin/with-database tmp/main` with no DATABASE_URL.

## A merger, from the start
In a shell that has the same ADMIN_TOKEN:

```sh
call() { curl -s "127.0.0.1:8080$2" -H "Authorization: Bearer $1" ${3:+--json "$3"}; echo; }
field() { python3 -c "import json, sys; print(json.load(sys.stdin)['$1'])"; }

# An admin adds a customer and grants two domains. The customer adds info@ to each.
id=$(call $ADMIN_TOKEN /accounts '{"name": "Ann", "role": "customer"}' | field id)
ann=$(call $ADMIN_TOKEN /accounts/$id/token '{}' | field token)
for d in old.test new.test; do
  call $ADMIN_TOKEN /grants '{"domain": "'$d'", "account_id": '$id'}'
  call $ann /changes '{"change": {"type": "add_domain", "domain": "'$d'"}}'
  call $ann /changes '{"change": {"type": "add_mailbox", "address": "info@'$d'"}}'
done

# The service asks about the clash.
merge='"type": "merge", "source": "old.test", "target": "new.test"'
call $ann /previews '{"change": {'"$merge"'}}'

# With an answer, it shows that info@old.test would lose one mailbox and gain the other.
change='{'"$merge"', "answers": [{"name": "info", "keep": "target", "rename_source": "old-info"}]}'
shown=$(call $ann /previews '{"change": '"$change"'}'); echo "$shown"

# Ann approves just that, and support can see where the mail now goes.
call $ann /changes '{"change": '"$change"', "approval": "'$(echo "$shown" | field approval)'"}'
call $ADMIN_TOKEN /support/traces/info@old.test
```

## Routes
Each takes a bearer token. An account's role is `customer`, `support` or `admin`.

| Route | Who | What it does |
|-|-|-|
| `POST /accounts` | admin | Adds an account, from `name` and `role` |
| `POST /accounts/:id/token` | admin | Gives it a new token, and ends the last |
| `POST /grants` | admin | Lets the customer `account_id` add `domain` |
| `DELETE /grants/:domain` | admin | Withdraws a grant that hasn't been used |
| `POST /previews` | owner | Shows what `change` would do, and saves nothing |
| `POST /changes` | owner | Makes `change`, given its `approval` if it needs one |
| `GET /domains`, `GET /addresses` | owner | Lists them. Pass a page's `next` as `?after=`. A domain's `home` is the one that has its entries, and is missing until it's added |
| `GET /traces/:address` | owner | Follows mail as far as the edge of their own domains |
| `GET /support/traces/:address` | support, admin | Follows mail through every customer, to its final `recipients`, with the `steps` on the way |
| `GET /healthz` | anyone, with no token | Says that the server is up |

### Changes
An alias is a forward with one target, and a list has several. A catch-all is the forward at `*@domain`.

| `type` | Its other fields |
|-|-|
| `add_domain` | `domain` |
| `add_mailbox` | `address` |
| `set_forward` | `address`, and a list `to` |
| `remove_forward` | `address` |
| `delete_mailbox` | `address`, and optionally a list `forward_to`. Without that, its mail bounces |
| `merge` | `source`, `target` and `answers`. The source's entries move to the target, and every name then works in both |

A merger needs an answer for each name that both domains have, including `*`. An answer has the `name`, and says who is to `keep` it: `source`, `target`, or `both`, which makes it a list. A side that doesn't keep the name to itself can move to a free one, by `rename_source` or `rename_target`. A mailbox has to, since a merger never deletes one.

### Previews and approval
A preview has `effects`, which are each address's `gains` and `loses`, and the `records` that would be rewritten. Among the effects, `*@domain` stands for every name that has no entry before or after. A mailbox has a number, and is the same recipient when its address changes.

A merger, and any change that alters an existing address's recipients, also has an `approval` code. Sent without it, the change gets 409 `needs_approval`. The code stops fitting if the effects or the records would now be different, and the change then gets 409 `stale_approval`. Both replies have the current preview. Other refusals have an `error` and a `code`, such as `clashes` or `forwarding_loop`, and src/refusals.stet lists the rest.

### Quotas
A customer has up to 100 domains, 20,000 addresses and 100,000 deliveries. A delivery is one final recipient of one target of a forward. Addresses and deliveries count once under each merged domain. A change has at most 250,000 gains and losses, and a body of 4 MiB. At those sizes a change takes about a second, for which it holds one of the server's cores.

## What's proved
These hold for every directory, and are about the definitions in src/meaning.stet.
- The final recipients that a change works out for an address are exactly those that its mail reaches.
- The effects that it works out are exact for every address in the owner's domains, even one that nobody has used. Turning them into the reply is only tested.
- A change is let through with no approval only if every existing address keeps its recipients. Otherwise it needs the plan's own code. That the code differs when the effects do is only tested.
- A change is only saved in the transaction that loaded its addresses and looked for loops through other customers. Nothing else writes, apart from the admin's routes and the library.
- After a merger, each name has the same final recipients in both domains.

## What's checked on every change
- There's no loop among the owner's addresses. It's proved that this check misses none. The same check covers other customers' addresses, but fetching those is only tested.
- Each address that has been a mailbox's keeps an entry, so it can't fall into the catch-all. It's proved that no plan drops such an address's mark. The database refuses that too, and a mailbox without the mark.
- No mailbox is lost, except the one that a deletion names.
- The database refuses an address that isn't in lower case, or that's there twice.

## What's only tested
Reading addresses, what each change does to the records, loading and saving, traces, and who may see and change what. Random changes are compared with a plain model, in memory and through the server. Other tests race changes against each other, and inject crashes and lost replies into a merger. test/largest.py runs the built server at its quotas.

## Where things are
In src/, changes.stet and mergers.stet edit a directory.stet. plans.stet keeps the rules, using loops.stet, deliveries.stet and effects.stet. storage.stet and hosted.stet have their SQL, access.stet says who reaches which rows, and routes.stet, lookups.stet and accounts.stet have the routes.
