# Notes

## Open questions
- **Who may call?** The spec names clients and an operator, but no way to sign in. Each has a bearer token. Files belong to the application as a whole, so any client that knows a file's id may read or delete it.
- **Does a record's header count against the copying budget?** Here it does, since it's copied too.
- **Should a volume with nothing alive go by itself?** Here nothing is removed until the operator asks. A budget of 0 removes just those volumes.
- **Should a damaged volume stop the service?** A damaged record header does, at startup, since the records after it may be deletions. So does a commit mark that's past recognition, since nothing then shows that the volume still has its end. That includes one that a power cut has filled with garbage, which a second mark in the format would get past. Wrong bytes in a file's own content only affect that file. But a sector that can't be read stops the start too, if the scan meets it.
- **Should a missing or out-of-date volume be noticed?** Here it isn't, since the volumes are all that's saved. A start on the wrong folder, or without a volume, answers 404 for its files and 204 for their deletion, and they return if it's put back. Noticing would take a list of the volumes, kept beside them.
- **Should one volume that can't be written stop all changes?** Here it does, from the first failed write until it can be written again, while the health check still says 200. Refusing only that volume's changes would keep uploads going, but needs new rules for what a compaction may remove meanwhile.
- **Should a repeated upload be recognized?** Here it isn't, so a retry after a lost reply leaves a file whose id nobody has. It stays until it expires, which may be never.

## Rules that must always hold
1. Once my upload is acknowledged, its id gives me the same bytes until I delete it or it expires, through any compaction, crash or power cut.
2. A file that I've deleted never comes back, even when the index is rebuilt from the volumes alone.
3. I never get a file after its expiry, and I never get damaged bytes.
4. A volume's live, dead and bookkeeping bytes add up exactly to the size of its file.
5. A compaction never copies more than the budget that I granted, and spends it first on the volumes that recover the most per byte moved.
6. The gain that a compaction reports is the space that it really gave back.

## Other rules
- A file's expiry is judged by the server's clock. If that goes back, an expired file returns, unless it was deleted or every copy of it was compacted away. An older copy that an unfinished compaction left may only bring it back after a restart.
- A reply shows any time after the year 9999 as a time in the last millisecond of that year.
- A compaction judges expiry at the time that it starts. Its chosen volumes take no more uploads, and survivors stay in their group.
- Of two volumes with the same ratio, the older is compacted first. A volume with no holes is left alone, however small it is.
- A volume that has a damaged file or can't be read is still chosen, and its share of the budget doesn't pass to others.
- While a failed write can't be undone, all changes are refused, and downloads go on. What it left in a volume counts as bookkeeping.
- A volume's number may be used again after a restart, if it was the highest and has been removed.
- Files in the data folder that aren't named like volumes are ignored.
