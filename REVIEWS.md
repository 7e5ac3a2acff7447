# Reviews

## 2027-01-09, of 6c05cd0
All of this went through HTTP, to the server that `stet run` starts. `pat@old` is short for pat@old.test, and each merger is of old into new.

**Tried, with nothing wrong found**
- 1,500 random histories, each with up to two mergers, against a model written for this review. It compared effects, approval, traces, falls into a catch-all and which clashes are asked about. Each unanswered merger was compared with every way of answering it, and each history was sent again as one batch.
- Odd names, letter case, bad JSON, paging, a stranger, support, and repeats under an `idempotency-key`.
- 40 races of three customers closing a loop, and 40 of two mergers against a forward that makes their clash differ.
- A kill during an approved batch on 8,000 mailboxes, then a restart and a retry. Nothing was half saved.
- A merger of 19,998 addresses with 9,999 unanswered clashes (1 s to preview), and a chain of 9,999 forwards.

### Bugs, worst first

**1. An unanswered clash keeps the entry that sends its mail to someone else, though the other entry wouldn't.**

| Name | In old, forwards to | In new, forwards to |
|-|-|-|
| boss | y@far.test | x@far.test |
| sales | x@far.test | boss@new |
| help | boss@new | boss@new |

Add the mailbox eve@new, and delete it with `forward_to` sales@new and help@new. Merge, answering only `boss`, with `keep: source`.
- **Right:** `sales` keeps the source's entry, and still goes to x@far.test. README.md and NOTES.md say that the source's is kept when only the target's would no longer reach the same people. There's no loop or catch-all here, and the program does keep the source's if eve's mailbox isn't deleted.
- **Seen:** `sales` keeps the target's entry. sales@old and sales@new each lose x@far.test and gain y@far.test, and so does eve@new. The preview shows that, and it needs approval, but the owner was never asked about `sales`, and a merger can't be undone.

**2. A merger is refused for a loop through another customer, though an unanswered clash's other entry has none.**

| Name | In old, forwards to | In new, forwards to |
|-|-|-|
| a | x@far.test | p@far.test |
| b | q@other.test | x@far.test |
| n | a@old | b@new |

Another customer has other.test, and forwards q@other.test to n@old. Merge, answering `a` with `keep: target` and `b` with `keep: source`.
- **Right:** 200, with `n` keeping the source's entry. Neither entry keeps its recipients, and NOTES.md says that such a name then keeps the target's "unless that loops". Loops through other customers count as loops.
- **Seen:** 409 `forwarding_loop`, for n@new and b@new. With `keep: source` for `n` as well, it previews with 200. Nothing is lost.

**3. `GET /addresses` isn't in the order that the notes give.** Add the mailboxes pat@old, pat-old@new and zed@new, and list them.
- **Right:** pat@old, pat-old@new, zed@new. NOTES.md and the last ticket say by name and then by domain, with no exception for this list.
- **Seen:** pat-old@new, zed@new, pat@old. If the owner meant only previews, it's NOTES.md that needs mending.

### For the owner to decide
Each was seen. The first four are limits that README.md already names, and the owner has accepted the first two.
- **A deleted mailbox's mail can reach its owner's catch-all through another customer.** `*@a` forwards to boss@a, and another customer's q@b to ghost@a, which has no entry. eve@a is deleted with `forward_to` q@b. The preview shows only q@b, and support's trace of eve@a ends at boss@a.
- **A merger can redirect another customer's mail without asking them.** Their bills@b forwards to pat@old. Once pat@new keeps that name, bills@b goes to the other Pat's mailbox.
- **Changing ADMIN_TOKEN doesn't shut out whoever had it.** A token from `POST /accounts/1/token` still added an admin after a restart with a new ADMIN_TOKEN.
- **A contrived batch misses the 10 seconds that the batch ticket promises.** README.md's 10 mergers through 18,000 forwards to 120,000 recipients got 500 after 10.2 s. With its clashes answered, it took 1.3 s.
- **A name that only a catch-all serves on one side isn't asked about.** info@old forwards to x@far.test and `*@new` to y@far.test. The merger needs no answer, and info@new goes from y to x, which is shown and needs approval. That isn't a clash as README.md defines one, but rule 10 in NOTES.md speaks of any name whose recipients differ.
- **A trace by path can answer for another address.** `/support/traces//a@new`, for the allowed name `/a`, is redirected to the trace of a@new, and `/traces/a/b@new` gets 404. Both work with `%2F` or with `?address=`.

## 2027-01-09, second review, of 0025c47
The code is as it was for the review above, so its three bugs are still open, and they aren't repeated here. This one looked elsewhere. Everything went through HTTP, and the timings are of `stet build`'s program.

**Tried, with nothing wrong found**
- 54,000 random changes and batches by three customers who forward to each other, with late domains and chains of mergers. A model checked effects, records, approval, loops, falls and support's traces. Each preview was also the same as that of the release before the last ticket (f237050), unless that one asked about a clash. About 4,500 of those had a merger.
- 55,000 small mergers that are dense with unanswered clashes, each against every way of answering them. None was refused needlessly, and the few odd choices are under "For the owner to decide".
- An upgrade from the first release (44cdb50) while that was still running, with its data and one of its approval codes.
- 257 database connections cut during batches, which were retried under an `idempotency-key` on two servers. Each was made just once.
- 100 customers writing at once, one approval sent four times at once, and a grant withdrawn while its domain is added.
- Callers who hang up, a token replaced during its request, misspelled and repeated fields, the admin's routes with odd input, and paging through the longest names.
- 10,000 mailboxes added by batches and merged at once, while Postgres still took the table to be tiny (0.7 s).

### Bug

**4. One merger within the quotas takes 8 s or more, and sometimes gets 500, if its clashes aren't answered.** The input is contrived, and nothing is lost. The customer also has shop.test, and makes these forwards in batches. That's 19,902 addresses and under 98,000 deliveries.

| Address | Forwards to |
|-|-|
| s0@old to s6999@old | x@far.test |
| all@shop | s0@old to s6999@old |
| b@shop | all@shop |
| s0@new to s6999@new | b@shop |
| l0@shop to l5899@shop | 13 picked at random from all@shop and the earlier `l` lists, or all of those if there are fewer |

Preview a merger with no answers.
- **Right:** 200 within about three seconds, which README.md gives for a change at the quotas. Each `s` name keeps the source's entry, and there are no effects. README.md warns of a 500 only for a batch that passes the quotas partway.
- **Seen:** two previews each got 500 after 10.1 s, for passing the limit on CPU time. Two more tries finished, in 8.0 and 7.7 s. With 6,000 names and 7,900 lists of 10, it took 6.8 to 9.6 s. With `keep: source` for each name, either previews in 0.3 s.

### For the owner to decide
Each was seen, and each follows from a rule or a limit that README.md or NOTES.md names.
- **An unanswered name can lose a recipient that its other entry would keep, if both lead through another unanswered name.** boss@old forwards to x@far.test and y@far.test, and boss@new to x alone. desk@old and desk@new forward to boss@old. sales@old forwards to desk@old and y, and sales@new to desk@new. Merge, answering only `boss`, with `keep: target`. `sales` keeps the target's entry and loses y, which is shown and needs approval. With `keep: source` it loses nobody. NOTES.md allows this, but README.md promises the source's entry, with no such exception. The same rule sometimes keeps the source's where the target's would reach the same people, though the ticket asks for the target's.
- **A mistaken grant is for good once the customer adds the domain, and it takes other customers' mail.** eve@a is deleted with `forward_to` eve@ext.test, which isn't hosted here. Another customer is granted ext.test, and adds it with a catch-all, which needs no approval. Eve's mail now goes to their mailbox, and her owner's trace still says `outside`. Withdrawing the grant gets 404, and granting it to anyone else gets 409 `taken`.
- **Other customers' lists can stop a customer's changes, which README.md says they only slow.** A customer with a few mailboxes forwards one address to another customer's list. That leads to 15 more customers, who each then add 100,000 of the longest addresses. Adding a mailbox gets 500 and previewing a deletion gets 507, both for memory, and neither reply names the forward that's the cause. Removing it still previews with 200. Support's trace got 507 at five such customers, where README.md says six.
- **Nothing points out a deleted mailbox whose mail the first release let into a catch-all.** There, delete eve@old with `forward_to` sales@old, and remove sales@old under a catch-all. After the upgrade, Eve's mail still goes to the catch-all, and `GET /addresses` shows an ordinary forward. It takes a trace, a change's effects or a refused merger to find it. This only matters if that release had customers.
