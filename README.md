# Small File Volume Store

An HTTP service that keeps huge numbers of small uploads in a few large volume files. Files that expire at about the same time share a volume. Deletions leave holes, and an operator grants a copying budget to get that space back.

## Running it

    stet build
    export CLIENT_TOKENS=app:[REDACTED] OPERATOR_TOKENS=olga:[REDACTED]
    tmp/main &

Once it has printed `ready`:

    client='Authorization: Bearer [REDACTED]'
    operator='Authorization: Bearer [REDACTED]'
    id=$(curl -s -H "$client" --data-binary 'a receipt' '127.0.0.1:8080/files?expires_at=2040-01-01T00:00:00Z' | cut -d'"' -f4)
    curl -H "$client" 127.0.0.1:8080/files/$id
    curl -H "$client" -X PATCH 127.0.0.1:8080/files/$id --json '{"expires_at": null}'
    curl -H "$client" 127.0.0.1:8080/files/$id/info
    curl -H "$client" -X DELETE 127.0.0.1:8080/files/$id
    curl -H "$operator" 127.0.0.1:8080/volumes
    curl -H "$operator" 127.0.0.1:8080/compactions --json '{"budget_bytes": 1000000}'

| Setting | Default | Meaning |
|-|-|-|
| `CLIENT_TOKENS`, `OPERATOR_TOKENS` | required | `name:token` pairs, with commas between. An operator may also do what a client does |
| `HOST`, `PORT` | 127.0.0.1, 8080 | Where it listens |
| `DATA` | data | The folder for the volumes |
| `VOLUME_BYTES` | 268435456 | A volume takes no more files once it's this large, or holds 250,000 |
| `STET_MEMORY` | all there is | The memory limit. Allow about 250 bytes for each file, and 100 MB besides. Deleted files don't count, but expired ones do until their volume is removed. Each volume takes a few hundred bytes, and one that has had to stay about 50 more for each file that was copied from it |

## The API

| Request | Who | Reply |
|-|-|-|
| `POST /files`, with up to 4 MiB as the body, and optionally `?expires_at=` a future time in RFC 3339 | client | 201 with `id`, `size` and `expires_at`, once it's on the disk. Any other query parameter gets 400 `unknown_parameter`, with its name in `field` |
| `GET /files/ID` | client | The bytes, as application/octet-stream. 404 if it's unknown, deleted or expired, and 500 `damaged` if its checksum is wrong |
| `GET /files/ID/info` | client | `id`, `size` and `expires_at`, as for an upload. 404 if it's unknown, deleted or expired |
| `PATCH /files/ID` with `{"expires_at": T}`, where T is a future time, or null for never | client | The same, with the new expiry, once that's on the disk. The expiry that the file already has gets 200, and writes nothing. A missing `expires_at`, any other field, or a time that an upload would refuse gets 400. Otherwise, 404 if it's unknown, deleted or expired |
| `DELETE /files/ID` | client | 204 once it's gone for good, even if it was gone already |
| `GET /volumes` | operator | `volumes`, each with `number`, `expires_by`, `size`, `live_files`, `live_bytes`, `dead_bytes` and `bookkeeping_bytes` |
| `POST /compactions` with `{"budget_bytes": N}`, and optionally `"skip_expiring_by": T`, a time in RFC 3339 | operator | `volumes_removed`, `files_moved`, `bytes_moved`, `bytes_recovered`, `damaged_files` and `unreadable_volumes`, when it's done. 409 if one is running. A T that's null or in the past is the same as none, and anything else that isn't a time gets 400, with `skip_expiring_by` in `field` |
| `GET /healthz` | anyone | 200, or 503 while all changes are refused because a volume can't be put right |

A compaction, a change of expiry or a deletion with any query parameter gets 400 `unknown_parameter`, with the first one's name in `field`, and changes nothing. A bare `?` is accepted, and requests that only read ignore their query.

Live bytes are the content of files that can be downloaded. Dead bytes are that of files that were deleted, have expired or have moved. Bookkeeping is 32 bytes for the volume, and 37 for each upload, deletion and change of expiry. `expires_by` is the later of the end of the volume's group and the latest expiry of its live files, where null is latest of all.

A compaction takes volumes by space recovered per byte moved, and passes over those that don't fit what's left of the budget. Moving a file costs its size and its 37 bytes, and the bytes of its changes are recovered. A survivor whose expiry has been changed since it was uploaded or last moved goes to the group that an upload with that expiry would get at the compaction's start. Others stay in their group. A budget of 0 removes just the volumes with nothing alive. Other requests go on meanwhile, and so does the compaction if its caller hangs up. `bytes_recovered` is the net gain. A volume with a damaged file stays until you delete that file, so the gain can then be negative. If the disk gives an error in reading a volume, it stays too: the compaction lists it as unreadable, and the log names any file that it was reading. A volume that stays costs only what was copied from it. The compaction then chooses afresh from the volumes that it hasn't tried, with the budget less the bytes that it has moved.

A compaction only copies from a volume while there's room for the rest of its survivors, and then to delete every copy of every file, with up to 2 MiB more for the disk's blocks. It also needs the memory to make the copies and still serve the largest download. That's 11 to 45 MB, and has to fit with the index in three quarters of `STET_MEMORY`. Otherwise it passes the volume over, says so in the log, and gives its share of the budget to the others. It still answers 200 with its report, and still removes the volumes with nothing alive. Uploads leave enough for any one volume, so this happens once damaged or unreadable ones have had to stay, or if something else has used the disk, or the memory limit has been lowered or is under 100 MB. Delete the bad files, and compact again.

With `skip_expiring_by`, that one compaction copies no file whose own expiry, with any changes, is at or before T. Such a file can still be downloaded until it expires, so its volume can't be removed yet, and is passed over even if it also has files that last longer. That volume costs nothing and goes on taking uploads, and the budget goes to the others. A volume with nothing alive is removed as usual.

Uploads get 507 when the index is near the memory limit, or when they'd leave the disk with less than 37 bytes for each copy of each file, 8 MiB, and twice `VOLUME_BYTES` or twice the largest volume, whichever is more. That room is kept for deletions and compactions, so a change of expiry that would use it gets 507 too. A change that gets a 5xx or no reply may still have been made, and a change of expiry that's under way as the file expires may still succeed. Deletions, changes of expiry and compactions are safe to repeat, and a repeated upload may leave a second file.

After a failed write, and at each start, the volumes concerned are cut to their committed size and synced. While that fails, all changes are refused and the health check says 503, but downloads go on. The server keeps trying, and recovers by itself once the disk works. Until then, if a change of expiry failed just as it was being committed, a restart might find either expiry. So a file that's past the old one and not the new gets 500 `disk_failed`, and not 404. A start on a disk that can't sync doesn't hold back its 404s, though. It obeys what it reads, so a power cut before the disk is well may undo a change of expiry or a deletion that was never acknowledged, and bring back a file that got 404. A lack of room for uploads and changes of expiry, or a damaged file, leaves the check at 200. It doesn't probe the disk, so it only knows of a fault that a change or a start has met. If something else fills the disk, every change may get 507 while the check says 200. Recovery after a start takes as long as syncing every volume does, which was 1.3 to 4.4 s for 20,000 volumes.

A volume that's about to be written, and is shorter than the server left it, is left untouched, and counts as one that can't be put right. So changes get 500, the health check says 503, and the log names the volume, until the whole of it is back. The server doesn't notice that a volume has been cut short any sooner than that, and doesn't notice a replacement that's no shorter.

## On the disk

The volumes are all that's saved, and each start rebuilds the index by scanning them. src/layout.stet has their format. An unfinished write is cut off then. A commit mark that has one wrong byte, or that a power cut left half old and half new, is mended and logged. Worse damage to a mark, a damaged label or record header, or a volume that's shorter than its mark says, stops the start with exit code 4, and the message names the volume. Restore that volume, or move it out of the folder to go on without its files. Moving it out revives nothing, since a deletion is written in every volume that has the file. But a volume that's restored or put back revives the files that were deleted meanwhile, and may bring back their earlier expiries, and if it was the highest, a new volume may have its name by then, so never write over one that isn't damaged. A second server on the same folder exits with 3.

## What's proved, and what's tested

Each proof is about one part of the server, such as the choice of volumes, or the index, which is its list in memory of where each file is. No proof covers a crash or a whole request. So for every rule below, these are only tested:
- that a request's id, bytes, times and budget reach that part unchanged, and that the right caller gets its answer
- that a start reads every volume, and finds the records that were written there
- that the files on the disk have the contents and sizes that the index says

A record is one upload, deletion or change of expiry in a volume. A file has copies in several volumes while it's being moved, or if a compaction left its old volume in place.

### Proved, for every input

Uploads and downloads:
- An upload only succeeds once its record has been synced, and then the mark that commits it. The index takes in records only after that, all of them and in order.
- An upload is only accepted if it leaves room to delete every copy of every file and to copy any one volume, provided that the disk says how much is free. That leaves out the disk's blocks and the headers of new volumes. Counting the copies is only tested.
- A download never finds a file that has expired by the server's clock.
- One file's record never affects another file.
- A record's header and a commit mark read back as they were written.

Disk faults:
- After a start or a failed write, no record is written and no volume is removed until the volumes concerned have been cut to what the index says, and synced.
- A volume is only written or cut once its file has been seen to be at least as long as the index says. A cut that comes between that look and the write isn't noticed.
- The server always knows whether its last try at that failed. That it keeps trying, and that the health check reports it, are only tested.

Deletions and restarts:
- A deletion only succeeds once every copy of the file has been deleted, oldest first. It deletes no other file.
- No index that's rebuilt from those records finds the file again, whichever volumes are missing.
- A start puts each file in the highest volume that it was written to, unless it was deleted there.
- The running index agrees with a rebuilt one after each record, provided that files only move to higher volumes and lose their oldest copies first. Moves and deletions are proved to keep that order, but that the two proofs fit together over a whole run is only tested. A new file's random id is assumed to be unused.
- The two can differ if an expired file's newer copy is removed before its older one. That the file then stays expired, and can be deleted, is only tested.

Changes of expiry:
- Once the index has a change, it finds the file in the same place until the new expiry, and no longer. No change brings back a deleted copy.
- All the rest is only tested: that a change is on the disk before its 200, goes to the right volume, cancels the older copies, and leaves the room that's kept.

Choosing volumes to compact:
- A volume's cost is its live files with their headers, and its gain is how much smaller it would be with only those.
- The chosen volumes fit the budget, and come best gain per byte first, each once. That the older wins a tie is only tested.
- With `skip_expiring_by`, exactly the volumes with a live file that expires by then are passed over. So none is if there's no time, or it has passed.
- Any other volume with something to gain is only left out of the first choice if those at least as good left no room for it. So one with nothing alive is always chosen.

Carrying out a compaction:
- It takes the chosen volumes in order, and they take no more files.
- It copies only live files, with the bytes that it read and checked and with their present expiry, and always to a higher volume.
- It never copies a file that expires at or before `skip_expiring_by`, and copies nothing from a volume while that has such a live file.
- It only copies files if that leaves room to delete every copy of every file, provided that the disk says how much is free. That leaves out the disk's blocks and the headers of new volumes. Counting the copies is only tested, and so is that it copies a volume when there is room.
- A volume is only removed once it has no live file and all copies have been synced, or if making it failed.
- If a volume has to stay, the compaction chooses again, with exactly the budget less the bytes moved, and without the volumes that it has tried. That it considers all the others, empties the sound ones and lists nothing twice is only tested.
- It only fails if a write or a removal does.
- Its report is charged for each copy and each new volume's header, and credited with a volume's size once that's removed.

A compaction judges what's live at the time that it starts. If the clock then goes back, a file that's uploaded or changed meanwhile may be live and yet look expired to it. That it keeps such a file is only tested.

Accounts, groups and callers:
- A volume's live, dead and bookkeeping bytes add up to its size, which is 32 bytes and its records. Each write adds just its records' bytes, at that end.
- No live file outlasts its volume's `expires_by`, which is the end of its group or the later expiry of a live file.
- The group that's picked for an expiry ends soon after it: within an hour, or a quarter of the file's lifetime if that's longer. Files with no expiry get a group of their own. That a file goes to a volume of its group is only tested, and a change of expiry leaves it in its old group until it's moved.
- Every route but the health check needs a token, and all but the five for files are for operators. Telling the tokens apart is only tested.
- No route asks for a change until its query has passed the check for unknown parameters. What that check refuses is only tested.

### Checked at run time

- On every download and every move: the file's id and checksums.
- On every step of a compaction: that its copies fit what's left of that volume's planned cost. Given that check, it's proved that a compaction never copies more than its budget, or than it found room for. If it failed, the server would stop before it copied. That it never fails is only tested.

### Only tested

- Valid requests succeed, and files keep their ids and bytes, and deleted ones stay deleted, through compactions, crashes and rebuilds. The tests simulate kills, shutdowns, power cuts, disk faults and races, and kill the built program during compactions.
- An acknowledged change of expiry lasts through all of those, and an expired file stays gone. A refused or repeated change writes nothing, and a changed survivor goes to its new group.
- Every listing and report agrees with a plain model, down to the volumes chosen, the bytes moved, the gain and the size of each file, even with damaged files, unreadable volumes and skipped files.
- After every change, an index that's rebuilt from the volumes' bytes agrees with the running one, wherever compactions stop.
- Any change with an unknown query parameter gets 400, as does an upload with a bad expiry, and nothing is written. A compaction with a bad `skip_expiring_by` gets 400, and compacts nothing.
- A volume that's passed over for a file to skip goes on taking uploads, and no later compaction remembers the time.
- A volume that's been cut short is named in the log, and the server recovers once it's back.
- Damaged labels, marks and records are noticed, and a mark is mended where that's safe.
- That deletions and compactions succeed on a disk that uploads have filled, however many volumes have to stay.
- That uploads leave enough memory for deletions and compactions. The built program is filled to limits of 64 to 128 MB, and then has to delete, compact and restart. Larger limits were only tried by hand.
- That deleted files give their memory back, with no compaction or restart.
- That the memory which a compaction checks for is enough. At limits of 64 to 300 MB, the built program has every volume of a full index stay, and then has to serve the largest file, restart and delete.

The scripts in slow/ take minutes, so `stet test --scripts` doesn't run them. Run each in an empty folder, with the built program's path in `PROGRAM` and a free port in `PORT`.

### Assumed

All of it assumes that the disk keeps what it has synced, and that an interrupted write harms no bytes outside its own range. If one leaves garbage in a commit mark, no file is lost or revived, but the start stops until you deal with that volume. A volume that's put back from an older backup can't be told from a current one, so it revives what was deleted since, and undoes changes of expiry.
