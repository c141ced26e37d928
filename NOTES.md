# Notes

## Open questions
- **Is five seconds owed after a start on a bad disk, however many volumes there are?** A start has to sync every volume before any change, and the health check says 503 until it has. With 20,000 volumes that took 1.3 to 4.4 s, so more of them, or a slower disk, can take over five.
- **Should a disk with no room even for a deletion fail the health check?** Here it only does if a volume then can't be put right. If another program fills the disk, every change may get 507 while the check says 200.

## Rules that must always hold
1. Once my upload is acknowledged, its id gives me the same bytes until I delete it or it expires, through any compaction, crash or power cut.
2. A file that I've deleted never comes back, even when the index is rebuilt from the volumes alone.
3. I never get a file after its expiry, and I never get damaged bytes.
4. A volume's live, dead and bookkeeping bytes add up exactly to the size of its file.
5. A compaction never copies more than the budget that I granted, and spends it first on the volumes that recover the most per byte moved. A volume that has to stay costs me only what was copied from it.
6. The gain that a compaction reports is the space that it really gave back.
7. The health check doesn't go on saying 200 while every change is refused because a volume can't be put right, or 503 once the disk is well.
8. An upload that gets 400 leaves the volumes as they were.

## Other rules
- Files belong to the application as a whole, so any client that knows a file's id may read or delete it.
- No volume is removed for its space until the operator asks.
- A sector that can't be read stops the start, if the scan meets it, since it might hide a deletion.
- A missing or out-of-date volume isn't noticed. A start without a volume answers 404 for its files and 204 for their deletion, and they return if it's put back.
- A file's expiry is judged by the server's clock. If that goes back, an expired file returns, unless it was deleted or every copy of it was compacted away. An older copy that an unfinished compaction left may only bring it back after a restart.
- An upload with several unknown query parameters is told of the first, even if its `expires_at` is wrong too.
- A reply shows any time after the year 9999 as a time in the last millisecond of that year.
- A compaction judges expiry at the time that it starts. If the clock goes back meanwhile, and a new upload expires before that time, it leaves that upload's volume alone, to keep rule 1.
- A chosen volume takes no more uploads, even if the compaction then chooses again without it. Survivors stay in their group.
- Of two volumes with the same ratio, the older is compacted first. A volume with no holes is left alone, however small it is.
- A volume that has a damaged file or can't be read is still chosen by each compaction, at its usual cost.
- When a compaction chooses again, it may take a volume that it has just copied files into. Those files then move twice, and count twice.
- While a failed write can't be undone, all changes are refused, and downloads go on. What it left in a volume counts as bookkeeping. The server tries again every half second, and doesn't log those tries.
- A start on a disk that can't sync exits if the folder has no volumes yet.
- A volume's number may be used again after a restart, if it was the highest and has been removed.
- Files in the data folder that aren't named like volumes are ignored.
