# Folding mail domains together

An HTTP service on Postgres that merges email domains and deletes mailboxes, and first shows exactly whose incoming mail would go somewhere different.
