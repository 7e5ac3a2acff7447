# Notes

## Open questions
None.

## Rules that must always hold
1. None of my addresses gains or loses a final recipient unless I approved exactly that change.
2. What I'm shown before a change is exactly whose mail would go somewhere different.
3. My mail is never forwarded in a loop, even through other customers, and even if we change things at the same moment.
4. No two addresses in a domain differ only by letter case.
5. Mail for a mailbox that I deleted never falls into the catch-all.
6. After a merger both domains behave as one, and I still have every mailbox.
7. No other customer can see or change my addresses, and support can only look.
8. A batch is made whole or not at all, even in a race or a crash, and no reply ever shows part of one. One that's made leaves exactly what its changes would, if they could be made one by one.
9. Every rule that holds for one change holds from before a batch to after it. The only mailboxes that I lose are those that its deletions name, and its preview lists exactly those of mine that go.
10. A clash whose final recipients differ between the two domains is never settled without my answer.
11. A merger that answers every clash does just what its answers say, whether or not they were needed.
12. A deleted mailbox's forward affects which entry an unanswered name keeps just as any other forward would, except as needed to keep its mail out of a catch-all.
13. Other customers' forwarding can slow or stop a change only if the change reroutes an address whose mail would then lead there. A merger counts as rerouting every address of its domains.

## Other rules
- Each customer approves only what happens in their own domains. To them, an address anywhere else is a final recipient, even if it's hosted here. Loops are still refused across customers, and support's trace follows the mail all the way.
- An address "exists" if it has an entry (a deleted mailbox's counts), or a catch-all delivers its mail. So a new mailbox under a catch-all needs approval, and one at an address that only bounced doesn't.
- A deleted mailbox's mail never reaches one of its owner's catch-alls, even with approval, or through a successor that's later removed. The owner can forward it to the same people by name. Mail that another customer forwards back isn't followed.
- No quota limits how much of other customers' forwarding an address leads through, since one customer's change would then be refused for what another has done.
- An admin can issue a customer's token, and so act as them.
- An admin's grant decides that a domain is a customer's.
- In a preview, addresses are in order of name and then of domain, so pat@old comes before pat-old@new.
- A batch's 10 seconds are for one that meets no conflict.
- Every address is lowered, including one outside the service, and is shown that way.
- Names and domains are ASCII, so an international domain is written in its `xn--` form. A name can't be quoted, and `+` in it means nothing special.
- A new forward's targets in the owner's own domains must each be a mailbox or a forward. Removing a forward doesn't touch the forwards that name it.
- If an earlier release already let a deleted mailbox's mail reach a catch-all through a successor, a change isn't refused for that address. It's refused if any other would join it, so its domain can't be merged until that's mended.
- A mailbox that's deleted with no successor is taken off each forward that has other targets. One that has no other target stays, and its mail bounces.
- A deleted mailbox's address can be used again, with approval. It counts toward the quota for good.
- A merger can't be undone, and a domain can't be removed once it's added. A merged domain can't be merged again, but it follows its target into a later merger.
- A deleted mailbox clashes with a mailbox or a forward of the same name, but not with another deleted one.
- A name that has an entry in just one domain isn't a clash, so it isn't asked about, even if the other's catch-all sends its mail elsewhere.
- A clash needs no answer if the name has the same final recipients in both domains just before the merger. Another customer's address is a final recipient here too. Partway through a batch, a name that leads into a loop has the recipients that its mail can reach, which may be none.
- Such a name keeps the target's entry, unless only the source's serves. An entry serves if after the merger no mailbox is lost, there's no loop or fall into a catch-all, and the name's mail still goes to the same people. If neither keeps its recipients, it keeps the target's too, unless that loops or falls. An entry that leads through another such name only counts as keeping its recipients if that name keeps its own. If several of the target's entries serve alone but not together, enough of those names keep the source's, and the same records always give the same choice. In a batch, the choice doesn't look at later changes.
- Such names only give up their recipients to keep a deleted mailbox's mail out of a catch-all if no choice of entries would keep both.
- A loop through another customer counts in that choice, and mail that comes back from one counts for nothing else. Where rules 8 and 12 need it, that outranks rule 13: the choice follows a name's mail just after its merger, even by an entry that's then dropped, or that a later change of the batch replaces.
- If a way round such a loop is found only by sending a deleted mailbox's mail to a catch-all, the merger is refused for that. Not every choice is tried, so answers may still find a way.
- A forward follows an entry that a merger renames. If the entry is dropped, the forward keeps the name.
- A catch-all that only one of two merged domains had serves both.
- A refusal for a loop names only the owner's own addresses in it.
- If a batch adds a domain that the owner already forwards to, that forward's recipient was an outside address until now. So the forward shows it as lost, and the batch needs approval.
- Partway through a batch, two forwards may lead only to each other. If a merger has `both` keep their name, the list forwards to itself, and the batch is refused as a loop unless a later change mends that.
- If a batch adds and deletes a mailbox at a forward's address, and leaves the same forward there, that record is still shown, since it's now a deleted mailbox's address.
