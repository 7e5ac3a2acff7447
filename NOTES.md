# Notes
README.md explains the terms, such as "entry", "final recipient" and "reserved".

## Open questions
None.

## Rules that must always hold
1. None of my existing addresses gains or loses a final recipient unless I approved exactly that change. An address exists if it has an entry, even a deleted mailbox's, or if a catch-all takes its mail.
2. What I'm shown before a change is exactly whose mail would go somewhere different.
3. My mail is never forwarded in a loop, even through other customers, and even if we change things at the same moment.
4. No two addresses in a domain differ only by letter case.
5. Mail for a mailbox that I deleted never falls into one of my catch-alls, even with my approval, or through a successor that's later removed. I can still forward it to the same people by name.
6. After a merger both domains behave as one, and I still have every mailbox.
7. No other customer can see or change my addresses, and support can only look. A refusal for a loop names only my own addresses in it.
8. A batch is made whole or not at all, even in a race or a crash, and no reply ever shows part of one. One that's made leaves exactly what its changes would, if they could be made one by one.
9. Every rule that holds for one change holds from before a batch to after it. The only mailboxes that I lose are those that its deletions name, and its preview lists exactly those of mine that go.
10. A clash whose final recipients differ between the two domains is never settled without my answer.
11. A merger that answers every clash does just what its answers say, whether or not they were needed.
12. A deleted mailbox's forward affects which entry an unanswered name keeps just as any other forward would, except as needed to keep its mail out of a catch-all.
13. Other customers' forwarding can slow or stop a change only if the change reroutes an address whose mail would then lead there. A merger counts as rerouting every address of its domains. Rules 8 and 12 outrank this one for an unanswered name: its mail is followed just after its merger, even by an entry that's then dropped, or that a later change of the batch replaces.

## Other rules
### Addresses and forwards
- Every address is lowered, including one outside the service, and is shown that way.
- Names and domains are ASCII, so an international domain is written in its `xn--` form. A name can't be quoted, and `+` in it means nothing special.
- A new forward's targets in the owner's own domains must each be a mailbox or a forward. Removing a forward doesn't touch the forwards that name it.
- If a change adds a domain that the owner already forwards to, that forward's recipient was an outside address until now. So the forward shows it as lost, and the change needs approval.

### Deleted mailboxes
- A mailbox that's deleted with no successor is taken off each forward that has other targets. One that has no other target stays, and its mail bounces.
- A deleted mailbox's address can be used again, with approval. It counts toward the quota for good.
- If an earlier release already let a deleted mailbox's mail reach a catch-all through a successor, a change isn't refused for that address. It's refused if any other would join it, so its domain can't be merged until that's mended.
- A record is shown when its address becomes reserved, even if its `before` and `after` are the same forward. A batch does that if it adds and deletes a mailbox there, and a merger if the other domain's mailbox gives up that name.

### Mergers
- A merged domain can't be merged again, but it follows its target into a later merger.
- A catch-all that only one of two merged domains had serves both.
- A deleted mailbox clashes with a mailbox or a forward of the same name, but not with another deleted one.
- A forward follows an entry that a merger renames. If the entry is dropped, the forward keeps the name.
- Partway through a batch there may be loops. A name that leads into one has the recipients that its mail can reach, which may be none. If `both` keep the name of two forwards that lead only to each other, the list forwards to itself, and the batch is refused as a loop unless a later change mends that.
- Where README.md leaves an unanswered name's entry open, the same records always give the same choice, and a batch's later changes don't sway it. If several of the target's entries serve alone but not together, enough of those names keep the source's. Names only give up their recipients to keep a deleted mailbox's mail out of a catch-all if no choice of entries would keep both. Mail that comes back from another customer counts only if it makes a loop.
