# Notes

## Open questions
- **Whose approval counts when a forward crosses to another customer?** Each customer approves what happens inside their own domains. To them, an address anywhere else is a final recipient, even if it's hosted here, so its owner can redirect it without asking them. Loops are still refused across customers, and support's trace follows the mail all the way.
- **What is an "existing" address?** One that has an entry (a deleted mailbox's counts), or whose mail a catch-all delivers. So a new mailbox under a catch-all needs approval, since it takes mail from someone. An address that only bounced can be given recipients without it.
- **May a deleted mailbox's address ever reach the catch-all?** The spec only says "never silently". Here it never does, even through a successor that's later removed, so a change that would let it is refused with `falls_into_catch_all`. The owner can forward it to the same people by name. Another customer's catch-all doesn't count, since their address is a final recipient. Nor does mail that they forward back into the owner's own catch-all, which nobody is warned of. Refusing that would tell them about the owner's addresses.
- **Should there be a limit on how much of other customers' forwarding one address leads through?** There's none, and every change by its owner follows it all to look for loops. Each list of 100,000 long addresses on the way adds about 0.4 s, and support's trace gets 507 at six of them. A limit would let one customer's change be refused for what another has done.
- **Should an admin be able to act as a customer?** They can issue a customer's token, and approve with it. A token that's issued for an admin's account, even the first, outlasts a new ADMIN_TOKEN until it's replaced.
- **Who decides that a domain is a customer's?** An admin, who grants it. The service doesn't look at DNS.

## Rules that must always hold
1. None of my addresses gains or loses a final recipient unless I approved exactly that change.
2. What I'm shown before a change is exactly whose mail would go somewhere different.
3. My mail is never forwarded in a loop.
4. No two addresses in a domain differ only by letter case.
5. Mail for a mailbox that I deleted never falls into the catch-all.
6. After a merger both domains behave as one, and I still have every mailbox.
7. No other customer can see or change my addresses, and support can only look.

## Other rules
- Every address is lowered, including one outside the service, and is shown that way.
- Names and domains are ASCII, so an international domain is written in its `xn--` form. A name can't be quoted, and `+` in it means nothing special.
- A new forward's targets in the owner's own domains must each be a mailbox or a forward. Removing a forward doesn't touch the forwards that name it.
- If an earlier release already let a deleted mailbox's mail reach a catch-all through a successor, a change isn't refused for that address. It's refused if any other would join it, so its domain can't be merged until that's mended.
- A mailbox that's deleted with no successor is taken off each forward that has other targets. One that has no other target stays, and its mail bounces.
- A deleted mailbox's address can be used again, with approval. It counts toward the quota for good.
- A merger can't be undone, and a domain can't be removed once it's added. A merged domain can't be merged again, but it follows its target into a later merger.
- A deleted mailbox clashes with a mailbox or a forward of the same name, but not with another deleted one.
- A forward follows an entry that a merger renames. If the entry is dropped, the forward keeps the name.
- A catch-all that only one of two merged domains had serves both.
- A refusal for a loop names only the owner's own addresses in it.
