# Small File Volume Store

An HTTP service that keeps huge numbers of small uploads in a few large volume files. Files that expire at about the same time share a volume. Deletions leave holes, and an operator grants a copying budget to get that space back.

## Running it

    stet build
    export CLIENT_TOKENS=app:[REDACTED] OPERATOR_TOKENS=olga:[REDACTED]
    tmp/main &

Once it has printed `ready`:

    client='Authorization: Bearer [REDACTED]'
    operator='Authorization: Bearer [REDACTED]'
    id=$(curl -s -H "$client" --data-binary 'a receipt' '127.0.0.1:8080/files?expires_at=2040-01-01T00:00:00Z' | cut -d'"' -f4)
    curl -H "$client" 127.0.0.1:8080/files/$id
    curl -H "$client" -X PATCH 127.0.0.1:8080/files/$id --json '{"expires_at": null}'
    curl -H "$client" 127.0.0.1:8080/files/$id/info
    curl -H "$client" -X DELETE 127.0.0.1:8080/files/$id
    curl -H "$operator" 127.0.0.1:8080/volumes
    curl -H "$operator" 127.0.0.1:8080/compactions --json '{"budget_bytes": 1000000}'

| Setting | Default | Meaning |
|-|-|-|
| `CLIENT_TOKENS`, `OPERATOR_TOKENS` | required | `name:token` pairs, with commas between. An operator may also do what a client does |
| `HOST`, `PORT` | 127.0.0.1, 8080 | Where it listens |
| `DATA` | data | The folder for the volumes |
| `VOLUME_BYTES` | 268435456 | A volume takes no more files once it's this large, or holds 250,000 |
| `STET_MEMORY` | all there is | The memory limit. Allow about 250 bytes for each file, and 100 MB besides |

## The API

| Request | Who | Reply |
|-|-|-|
| `POST /files`, with up to 4 MiB as the body, and optionally `?expires_at=` a future time in RFC 3339 | client | 201 with `id`, `size` and `expires_at`, once it's on the disk. Any other query parameter gets 400 `unknown_parameter`, with its name in `field` |
| `GET /files/ID` | client | The bytes, as application/octet-stream. 404 if it's unknown, deleted or expired, and 500 `damaged` if its checksum is wrong |
| `GET /files/ID/info` | client | `id`, `size` and `expires_at`, as for an upload. 404 if it's unknown, deleted or expired |
| `PATCH /files/ID` with `{"expires_at": T}`, where T is a future time, or null for never | client | The same, with the new expiry, once that's on the disk. The expiry that the file already has gets 200, and writes nothing. A missing `expires_at`, any other field, or a time that an upload would refuse gets 400. Otherwise, 404 if it's unknown, deleted or expired |
| `DELETE /files/ID` | client | 204 once it's gone for good, even if it was gone already |
| `GET /volumes` | operator | `volumes`, each with `number`, `expires_by`, `size`, `live_files`, `live_bytes`, `dead_bytes` and `bookkeeping_bytes` |
| `POST /compactions` with `{"budget_bytes": N}`, and optionally `"skip_expiring_by": T`, a time in RFC 3339 | operator | `volumes_removed`, `files_moved`, `bytes_moved`, `bytes_recovered`, `damaged_files` and `unreadable_volumes`, when it's done. 409 if one is running. A T that's null or in the past is the same as none, and anything else that isn't a time gets 400, with `skip_expiring_by` in `field` |
| `GET /healthz` | anyone | 200, or 503 while all changes are refused because a volume can't be put right |

Live bytes are the content of files that can be downloaded. Dead bytes are that of files that were deleted, have expired or have moved. Bookkeeping is 32 bytes for the volume, and 37 for each upload, deletion and change of expiry. `expires_by` is the later of the end of the volume's group and the latest expiry of its live files, where null is latest of all.

A compaction takes volumes by space recovered per byte moved, and passes over those that don't fit what's left of the budget. Moving a file costs its size and its 37 bytes, and the bytes of its changes are recovered. A survivor whose expiry has been changed since it was uploaded or last moved goes to the group that an upload with that expiry would get at the compaction's start. Others stay in their group. A budget of 0 removes just the volumes with nothing alive. Other requests go on meanwhile, and so does the compaction if its caller hangs up. `bytes_recovered` is the net gain. A volume with a damaged file stays until you delete that file, so the gain can then be negative. If the disk gives an error in reading a volume, it stays too: the compaction lists it as unreadable, and the log names any file that it was reading. A volume that stays costs only what was copied from it. The compaction then chooses afresh from the volumes that it hasn't tried, with the budget less the bytes that it has moved.

With `skip_expiring_by`, that one compaction copies no file whose own expiry, with any changes, is at or before T. Such a file can still be downloaded until it expires, so its volume can't be removed yet, and is passed over even if it also has files that last longer. That volume costs nothing and goes on taking uploads, and the budget goes to the others. A volume with nothing alive is removed as usual.

Uploads get 507 when the index is near the memory limit, or when they'd leave the disk with less than 37 bytes for each file, 8 MiB, and twice `VOLUME_BYTES` or twice the largest volume, whichever is more. That room is kept for deletions and compactions, so a change of expiry that would use it gets 507 too. A change that gets a 5xx or no reply may still have been made, and a change of expiry that's under way as the file expires may still succeed. Deletions, changes of expiry and compactions are safe to repeat, and a repeated upload may leave a second file.

After a failed write, and at each start, the volumes concerned are cut to their committed size and synced. While that fails, all changes are refused and the health check says 503, but downloads go on. The server keeps trying, and recovers by itself once the disk works. Until then, if a change of expiry failed just as it was being committed, a restart might find either expiry. So a file that's past the old one and not the new gets 500 `disk_failed`, and not 404. A start on a disk that can't sync doesn't hold back its 404s, though. It obeys what it reads, so a power cut before the disk is well may undo a change of expiry or a deletion that was never acknowledged, and bring back a file that got 404. A lack of room for uploads and changes of expiry, or a damaged file, leaves the check at 200. It doesn't probe the disk, so it only knows of a fault that a change or a start has met. If something else fills the disk, every change may get 507 while the check says 200. Recovery after a start takes as long as syncing every volume does, which was 1.3 to 4.4 s for 20,000 volumes.

## On the disk

The volumes are all that's saved, and each start rebuilds the index by scanning them. src/layout.stet has their format. An unfinished write is cut off then. A commit mark that has one wrong byte, or that a power cut left half old and half new, is mended and logged. Worse damage to a mark, a damaged label or record header, or a volume that's shorter than its mark says, stops the start with exit code 4, and the message names the volume. Restore that volume, or move it out of the folder to go on without its files. Moving it out revives nothing, since a deletion is written in every volume that has the file. But a volume that's restored or put back revives the files that were deleted meanwhile, and may bring back their earlier expiries, and if it was the highest, a new volume may have its name by then, so never write over one that isn't damaged. A second server on the same folder exits with 3.

## What's proved, and what's tested

Each proof is about one part: the index, the plan, or what a function of the store asks of the disk and the index. No proof covers a crash, what a file holds, or a whole request. Those are tested.

### Proved, for every input

Uploads and downloads:
- The store only reports an upload as stored once an append with its record has succeeded. An append only succeeds once its bytes, and then the mark that commits them, have been synced. Only then does the index take in its records, all of them and in order.
- When the writer answers a batch of uploads and deletions, it only says that one is done if the store has reported that for the same id. Those routes only succeed if the writer reports no failure. That a request reaches the store unchanged, and that its reply gets back to the right caller, are only tested.
- After a start or a failed write, no record is written and no volume is removed until the volumes concerned have been cut to what the index says, and synced.
- Every try at that records whether it failed, and nothing else changes that record. That the health check reports it, and that the tries go on with no requests, are only tested.
- If the disk says how much is free, an upload is only accepted if that leaves room for one deletion of every file, and for a copy of any one volume. This counts records' bytes, and not the disk's blocks or the headers of new volumes.
- The index never finds a file that has expired, and a download asks it at the clock's time. A record never affects another file.

Deletions and rebuilds:
- A deletion only succeeds once the index lists no volume with a copy of the file. The copies are deleted oldest first, and no other file's are. That list has exactly the volumes that have a copy with no deletion after it.
- Once it's empty, no index that's built from those records finds the file, whichever volumes are missing.
- A start puts each file in the highest volume that it was written to, unless it was deleted there. Two indexes that do that, with the same records, find the same files in the same places.
- Each change to the index keeps that true, provided that a copy never goes to a lower volume than an earlier one, and that copies are deleted oldest first. The store is proved to ask for that order in moves and deletions. That the two proofs fit together over a whole run is only tested, and a new file's random id is assumed to be unused.
- That leaves out one case. If an expired file's newer copy is removed before its older one, a rebuild knows the older one. That it's still expired, and can be deleted, is only tested.
- A record's header and a commit mark read back as they were written. That a scan finds the records that were appended, and that a file's own bytes follow its header, are only tested.

Changes of expiry:
- Once the index has a change in a file's volume, it finds the file in the same place until the new expiry, and no longer. No change brings back a deleted copy.

Compactions:
- A volume's file is only removed once the index has found no live file in it, and everything in the index has been synced by then, or if the store failed to make it. Removing a volume from the index loses no live file.
- A compaction only copies files that the index has just found live, as they were read and checked but with the index's expiry, and to a higher volume than their own.
- A compaction never copies a file whose expiry in the index is at or before its `skip_expiring_by`, which stays the same throughout. Each step that copies has first found no such live file in that volume. That the time is the one that the operator sent is only tested.
- The volumes that are passed over for that time are exactly those with a live file that expires by then. So none is if there's no time or it has passed, and nor is one with nothing alive. The choice is made among the others.
- A volume's cost is its live files with their headers, and its gain is how much smaller it would be with only those. The chosen volumes cost no more than the budget, and come best ratio first, each once. One with anything to gain is only left out if those at least as good left no room for it, so one with nothing alive never is. That the older wins a tie is only tested.
- A compaction takes the chosen volumes in that order, and they take no more files. If one can't be read, is spared because the clock went back, has come to have a file to skip, or still has a live file at the end, it chooses again, with exactly the budget less the bytes moved, at the time of its start, and without the volumes that it has taken. It only fails if a write or a removal does. That it considers all the other volumes again, empties the sound ones, and lists nothing twice, is only tested.
- The report is charged for each copy and each new volume's header, and credited with a volume's size once its file is removed. That the total is what the files shrank by is only tested.

Accounts, groups and callers:
- In the index, a volume's live, dead and bookkeeping bytes add up to its size, and that is 32 bytes and the sizes of its records. An append writes just as many bytes as its records say, where the index says that the volume ends. That the file then has that size is only tested.
- No live file outlasts its volume's `expires_by`, which is the group's end or else the later expiry of a live file.
- A file's group ends less than an hour, or a quarter of its lifetime, after it expires. One that never expires isn't grouped with any that do. That it's put in a volume of that group is only tested.
- Every route but the health check needs a token, and all but the five for files are for operators. Telling the tokens apart is only tested.

### Checked at run time

- On every download and every move: the file's id and checksums.
- On every step of a compaction: that its copies fit what's left of that volume's planned cost. Given that check, it's proved that a compaction never copies more than its budget. If it failed, the server would stop before it copied. That it never fails, and that the budget is the one that the operator sent, are only tested.

### Only tested

- Valid requests succeed, and files keep their ids and bytes, and deleted ones stay deleted, through compactions, crashes and rebuilds. The tests simulate kills, shutdowns, power cuts, disk faults and races, and kill the built program during compactions.
- An acknowledged change of expiry lasts through all of those, and an expired file stays gone. A refused or repeated change writes nothing, and a changed survivor goes to its new group.
- Every listing and report agrees with a plain model, down to the volumes chosen, the bytes moved, the gain and the size of each file, even with damaged files, unreadable volumes and skipped files.
- After every change, an index that's rebuilt from the volumes' bytes agrees with the running one, wherever compactions stop.
- An upload with an unknown query parameter or a bad expiry gets 400, and stores nothing. A compaction with a bad `skip_expiring_by` gets 400, and compacts nothing.
- A volume that's passed over goes on taking uploads, and no later compaction remembers the time.
- Damaged labels, marks and records are noticed, and a mark is mended where that's safe.
- That deletions and compactions succeed on a disk that uploads have filled.
- The room that's kept in memory. The built program is filled to limits of 64 to 128 MB, and then has to delete, compact and restart. Larger limits were only tried by hand.

### Assumed

All of it assumes that the disk keeps what it has synced, and that an interrupted write harms no bytes outside its own range. If one leaves garbage in a commit mark, no file is lost or revived, but the start stops until you deal with that volume. A volume that's put back from an older backup can't be told from a current one, so it revives what was deleted since, and undoes changes of expiry.
