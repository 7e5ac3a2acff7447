# Notes

## Open questions
- **Whose approval counts when a forward crosses to another customer?** Each customer approves what happens inside their own domains. To them, an address anywhere else is a final recipient, even if it's hosted here, so its owner can redirect it without asking them. Loops are still refused across customers, and support's trace follows the mail all the way.
- **What is an "existing" address?** One that has an entry (a deleted mailbox's counts), or whose mail a catch-all delivers. So a new mailbox under a catch-all needs approval, since it takes mail from someone. An address that only bounced can be given recipients without it.
- **May a deleted mailbox's address ever reach the catch-all?** The spec only says "never silently". Here it never does. The owner can forward it to the same people by name.
- **Who decides that a domain is a customer's?** An admin, who grants it. The service doesn't look at DNS.

## Rules that must always hold
1. None of my addresses gains or loses a final recipient unless I approved exactly that change.
2. What I'm shown before a change is exactly whose mail would go somewhere different.
3. My mail is never forwarded in a loop.
4. No two addresses in a domain differ only by letter case.
5. Mail for a mailbox that I deleted never falls into the catch-all.
6. After a merger both domains behave as one, and I still have every mailbox.
7. No other customer can see or change my addresses, and support can only look.

## Other rules
