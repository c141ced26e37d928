# Notes

## Open questions
- **Who may call?** The spec names clients and an operator, but no way to sign in. Each has a bearer token. Files belong to the application as a whole, so any client that knows a file's id may read or delete it.
- **Does a record's header count against the copying budget?** Here it does, since it's copied too.
- **Should a volume with nothing alive go by itself?** Here nothing is removed until the operator asks. A budget of 0 removes just those volumes.
- **Should a damaged volume stop the service?** A damaged record header does, at startup, since the records after it may be deletions. Damage to a file's own bytes only affects that file.

## Rules that must always hold
1. Once my upload is acknowledged, its id gives me the same bytes until I delete it or it expires, through any compaction, crash or power cut.
2. A file that I've deleted never comes back, even when the index is rebuilt from the volumes alone.
3. I never get a file after its expiry, and I never get damaged bytes.
4. A volume's live, dead and bookkeeping bytes add up exactly to the size of its file.
5. A compaction never copies more than the budget that I granted, and spends it first on the volumes that recover the most per byte moved.
6. The gain that a compaction reports is the space that it really gave back.
