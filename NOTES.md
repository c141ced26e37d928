# Notes

## Open questions
None.

## Rules that must always hold
1. Once my upload is acknowledged, its id gives me the same bytes until I delete it or it expires. Once a change of expiry is acknowledged, the file lasts until that expiry and no longer, unless I change it again or delete it. Both hold through any compaction, crash, power cut or rebuild.
2. A file that's gone stays gone. One that I've deleted never comes back, through a change or when the index is rebuilt from the volumes alone. I never get a file after its expiry, and while the clock goes forward, neither an earlier setting nor an unfinished change brings it back. There are two exceptions:
   - A change of expiry that's under way as the file expires may still succeed, so the file can get 404 and then 200.
   - A power cut after a start on a disk that can't sync may undo a change or a deletion that was never acknowledged.
3. I never get damaged bytes.
4. A volume's live, dead and bookkeeping bytes add up exactly to the size of its file, and no live file outlasts its `expires_by`.
5. A compaction never copies more than the budget that I granted, and spends it first on the volumes that recover the most per byte moved. A volume that has to stay costs me only what was copied from it.
6. The gain that a compaction reports is the space that it really gave back.
7. A compaction never copies a file that expires at or before the time that I gave it, even if the expiry is changed while it runs.
8. No compaction, whatever damage it meets, takes the disk or memory that I need to download and delete my files.
9. Files that I've deleted don't stop me from uploading for lack of memory.
10. An upload, a deletion or a compaction that gets 400, or a change of expiry that gets 400 or 404, leaves the volumes as they were.
11. No change is acknowledged, and no file is moved, by writing to a volume that was already cut short.
12. The health check doesn't go on saying 200 while every change is refused because a volume can't be put right, or 503 once the disk is well.

## Other rules
- Files belong to the application as a whole, so any client that knows a file's id may read or delete it.
- No volume is removed for its space until the operator asks.
- A start doesn't notice a missing or out-of-date volume. A start without a volume answers 404 for its files and 204 for their deletion, and they return if it's put back.
- A file's expiry is judged by the server's clock. If that goes back, an expired file returns, unless it was deleted or every copy of it was compacted away. An older copy that an unfinished compaction left may only bring it back after a restart.
- A request with an unknown query parameter is told of that, even if its `expires_at` or its JSON is wrong too.
- A change of expiry first cancels each older copy of the file, which adds 37 bytes to that copy's volume, once.
- A path whose id isn't a UUID gets 404, whatever the query or the body is.
- A reply shows any time after the year 9999 as a time in the last millisecond of that year.
- `skip_expiring_by` takes the forms of time that an upload takes, so a year like `+020000` is accepted, although RFC 3339 has none.
- A compaction judges expiry at the time that it starts. If the clock goes back meanwhile, and a new upload expires before that time, it leaves that upload's volume alone, to keep rule 1. So it does with a file's volume if the file's expiry is changed from or to such a time, and it then chooses again.
- If a file in a chosen volume is changed to expire by `skip_expiring_by` before it's copied, the compaction copies no more from that volume, and chooses again. A volume that was passed over is only looked at afresh if the compaction chooses again.
- A chosen volume takes no more uploads, even if the compaction then chooses again without it.
- A survivor counts as changed even if its expiry was changed back. If its new group's volume is older than the one that it leaves, it starts a new volume, which then takes that group's uploads.
- Of two volumes with the same ratio, the older is compacted first. A volume with no holes and no changes of expiry is left alone, however small it is.
- A volume that has a damaged file or can't be read is still chosen by each compaction, at its usual cost, unless it's passed over, for `skip_expiring_by` or for lack of room or memory. The report then doesn't mention it.
- A compaction doesn't go back to a volume that it lacked the room or the memory for, even if it then frees enough. If either runs short partway through a volume, it leaves the rest, and what it copied still counts. The report doesn't name such a volume.
- When a compaction chooses again, it may take a volume that it has just copied files into. Those files then move twice, and count twice.
- While a failed write can't be undone, what it left in a volume counts as bookkeeping. The server tries again every half second, and doesn't log those tries.
- Meanwhile a change of an unknown file still gets 404. Asking for the expiry that a file already has gets 200, or 500 if its own volume is one that can't be put right.
- The list of volumes gets 500 while one that can't be put right is missing or cut short, since its bytes wouldn't add up.
- A start on a disk that can't sync exits if the folder has no volumes yet.
- A volume's number may be used again after a restart, if it was the highest and has been removed.
- Files in the data folder that aren't named like volumes are ignored.
