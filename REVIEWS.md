# Reviews

## 2027-01-09, of 6c05cd0
All of this went through HTTP, to the server that `stet run` starts. `pat@old` is short for pat@old.test, and each merger is of old into new.

**Tried, with nothing wrong found**
- 1,500 random histories, each with up to two mergers, against a model written for this review. It compared effects, approval, traces, falls into a catch-all and which clashes are asked about. Each unanswered merger was compared with every way of answering it, and each history was sent again as one batch.
- Odd names, letter case, bad JSON, paging, a stranger, support, and repeats under an `idempotency-key`.
- 40 races of three customers closing a loop, and 40 of two mergers against a forward that makes their clash differ.
- A kill during an approved batch on 8,000 mailboxes, then a restart and a retry. Nothing was half saved.
- A merger of 19,998 addresses with 9,999 unanswered clashes (1 s to preview), and a chain of 9,999 forwards.

### Bugs, worst first

**1. An unanswered clash keeps the entry that sends its mail to someone else, though the other entry wouldn't.**

| Name | In old, forwards to | In new, forwards to |
|-|-|-|
| boss | y@far.test | x@far.test |
| sales | x@far.test | boss@new |
| help | boss@new | boss@new |

Add the mailbox eve@new, and delete it with `forward_to` sales@new and help@new. Merge, answering only `boss`, with `keep: source`.
- **Right:** `sales` keeps the source's entry, and still goes to x@far.test. README.md and NOTES.md say that the source's is kept when only the target's would no longer reach the same people. There's no loop or catch-all here, and the program does keep the source's if eve's mailbox isn't deleted.
- **Seen:** `sales` keeps the target's entry. sales@old and sales@new each lose x@far.test and gain y@far.test, and so does eve@new. The preview shows that, and it needs approval, but the owner was never asked about `sales`, and a merger can't be undone.

**2. A merger is refused for a loop through another customer, though an unanswered clash's other entry has none.**

| Name | In old, forwards to | In new, forwards to |
|-|-|-|
| a | x@far.test | p@far.test |
| b | q@other.test | x@far.test |
| n | a@old | b@new |

Another customer has other.test, and forwards q@other.test to n@old. Merge, answering `a` with `keep: target` and `b` with `keep: source`.
- **Right:** 200, with `n` keeping the source's entry. Neither entry keeps its recipients, and NOTES.md says that such a name then keeps the target's "unless that loops". Loops through other customers count as loops.
- **Seen:** 409 `forwarding_loop`, for n@new and b@new. With `keep: source` for `n` as well, it previews with 200. Nothing is lost.

**3. `GET /addresses` isn't in the order that the notes give.** Add the mailboxes pat@old, pat-old@new and zed@new, and list them.
- **Right:** pat@old, pat-old@new, zed@new. NOTES.md and the last ticket say by name and then by domain, with no exception for this list.
- **Seen:** pat-old@new, zed@new, pat@old. If the owner meant only previews, it's NOTES.md that needs mending.

### For the owner to decide
Each was seen. The first four are limits that README.md already names, and the owner has accepted the first two.
- **A deleted mailbox's mail can reach its owner's catch-all through another customer.** `*@a` forwards to boss@a, and another customer's q@b to ghost@a, which has no entry. eve@a is deleted with `forward_to` q@b. The preview shows only q@b, and support's trace of eve@a ends at boss@a.
- **A merger can redirect another customer's mail without asking them.** Their bills@b forwards to pat@old. Once pat@new keeps that name, bills@b goes to the other Pat's mailbox.
- **Changing ADMIN_TOKEN doesn't shut out whoever had it.** A token from `POST /accounts/1/token` still added an admin after a restart with a new ADMIN_TOKEN.
- **A contrived batch misses the 10 seconds that the batch ticket promises.** README.md's 10 mergers through 18,000 forwards to 120,000 recipients got 500 after 10.2 s. With its clashes answered, it took 1.3 s.
- **A name that only a catch-all serves on one side isn't asked about.** info@old forwards to x@far.test and `*@new` to y@far.test. The merger needs no answer, and info@new goes from y to x, which is shown and needs approval. That isn't a clash as README.md defines one, but rule 10 in NOTES.md speaks of any name whose recipients differ.
- **A trace by path can answer for another address.** `/support/traces//a@new`, for the allowed name `/a`, is redirected to the trace of a@new, and `/traces/a/b@new` gets 404. Both work with `%2F` or with `?address=`.
