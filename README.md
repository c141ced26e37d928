# Small File Volume Store

This is an HTTP service for an application that has huge numbers of small files, such as thumbnails and receipts. Storing each one separately would waste the disk, so the service appends them to a few large files, called volumes. An upload may have an expiry, and files that expire at about the same time share a volume.

Deleted and expired files leave holes. To get that space back, an operator asks for a compaction, and gives it a budget of bytes that it may copy. It picks the volumes that recover the most per byte, moves their surviving files elsewhere, and removes them. A file keeps its id and its bytes throughout, even if the server crashes.

## Try it

Build the server, and start it with a token for a client and one for an operator. It keeps its volumes in the folder `data`, which should be empty or missing for this example.

    stet build
    export CLIENT_TOKENS=app:[REDACTED] OPERATOR_TOKENS=olga:[REDACTED]
    tmp/main 2> server.log &

Once it has printed `ready`, upload two files and delete one of them. In these examples, `$` marks what you type.

    $ client() { curl -s -w '\n' -H 'Authorization: Bearer [REDACTED]' "$@"; }
    $ operator() { curl -s -w '\n' -H 'Authorization: Bearer [REDACTED]' "$@"; }
    $ receipt=$(client 127.0.0.1:8080/files --data-binary 'a receipt' | cut -d'"' -f4)
    $ draft=$(client 127.0.0.1:8080/files --data-binary 'a draft that nobody needs' | cut -d'"' -f4)
    $ client -X DELETE -w '%{http_code}\n' 127.0.0.1:8080/files/$draft
    204

The draft's 25 bytes are now a hole in volume 1. A compaction moves the receipt to a new volume, and removes the old one. The receipt still has the same id.

    $ operator 127.0.0.1:8080/volumes
    {"volumes":[{"number":1,"expires_by":null,"size":177,"live_files":1,"live_bytes":9,"dead_bytes":25,"bookkeeping_bytes":143}]}
    $ operator 127.0.0.1:8080/compactions --json '{"budget_bytes": 1000}'
    {"volumes_removed":[1],"files_moved":1,"bytes_moved":46,"bytes_recovered":99,"damaged_files":[],"unreadable_volumes":[]}
    $ operator 127.0.0.1:8080/volumes
    {"volumes":[{"number":2,"expires_by":null,"size":78,"live_files":1,"live_bytes":9,"dead_bytes":0,"bookkeeping_bytes":69}]}
    $ client 127.0.0.1:8080/files/$receipt
    a receipt

You can give a file an expiry as you upload it, or change that later. Ids are random, so yours will differ from these.

    $ client '127.0.0.1:8080/files?expires_at=2040-01-01T00:00:00Z' --data-binary 'a thumbnail'
    {"id":"0cb6bdb1-4bbf-468f-a2dc-99baf1eca81a","size":11,"expires_at":"2040-01-01T00:00:00.000Z"}
    $ client -X PATCH 127.0.0.1:8080/files/$receipt --json '{"expires_at": "2035-01-01T00:00:00Z"}'
    {"id":"11a21f11-0a61-4c83-ba08-3a746d507665","size":9,"expires_at":"2035-01-01T00:00:00.000Z"}

Stop the server with `kill $!`.

## Settings

The server reads these from its environment.

| Setting | Default | Meaning |
|-|-|-|
| `CLIENT_TOKENS`, `OPERATOR_TOKENS` | required | `name:token` pairs, with commas between. An operator may also do what a client does |
| `HOST`, `PORT` | 127.0.0.1, 8080 | Where it listens |
| `DATA` | data | The folder for the volumes |
| `VOLUME_BYTES` | 268435456 | A volume takes no more files once it's this large, or holds 250,000 |
| `STET_MEMORY` | all there is | The memory limit. Allow about 250 bytes for each file, and 100 MB besides. Deleted files don't count, but expired ones do until their volume is removed. Each volume takes a few hundred bytes, and one that has had to stay about 50 more for each file that was copied from it |

## The API

A caller sends its token as `Authorization: Bearer TOKEN`.

| Request | Who | Reply |
|-|-|-|
| `POST /files`, with up to 4 MiB as the body, and optionally `?expires_at=` a future time in RFC 3339 | client | 201 with `id`, `size` and `expires_at`, once it's on the disk. Any other query parameter gets 400 `unknown_parameter`, with its name in `field` |
| `GET /files/ID` | client | The bytes, as application/octet-stream. 404 if it's unknown, deleted or expired, and 500 `damaged` if its checksum is wrong |
| `GET /files/ID/info` | client | `id`, `size` and `expires_at`, as for an upload. 404 if it's unknown, deleted or expired |
| `PATCH /files/ID` with `{"expires_at": T}`, where T is a future time, or null for never | client | The same, with the new expiry, once that's on the disk. The expiry that the file already has gets 200, and writes nothing. A missing `expires_at`, any other field, or a time that an upload would refuse gets 400. Otherwise, 404 if it's unknown, deleted or expired |
| `DELETE /files/ID` | client | 204 once it's gone for good, even if it was gone already |
| `GET /volumes` | operator | `volumes`, each with `number`, `expires_by`, `size`, `live_files`, `live_bytes`, `dead_bytes` and `bookkeeping_bytes` |
| `POST /compactions` with `{"budget_bytes": N}`, and optionally `"skip_expiring_by": T`, a time in RFC 3339 | operator | `volumes_removed`, `files_moved`, `bytes_moved`, `bytes_recovered`, `damaged_files` and `unreadable_volumes`, when it's done. 409 if one is running. A T that's null or in the past is the same as none, and anything else that isn't a time gets 400, with `skip_expiring_by` in `field` |
| `GET /healthz` | anyone | 200, or 503 while all changes are refused because a volume can't be put right |

A compaction, a change of expiry or a deletion with any query parameter gets 400 `unknown_parameter`, with the first one's name in `field`, and changes nothing. A bare `?` is accepted, and requests that only read ignore their query.

A change that gets a 5xx or no reply may still have been made. Deletions, changes of expiry and compactions are safe to repeat, but a repeated upload may leave a second file. A change of expiry that's under way as the file expires may still succeed, so that file can get 404 and then 200.

## Getting space back

### Reading the list of volumes

Each volume's size is the sum of three kinds of bytes:
- Live bytes are the content of the files that can be downloaded.
- Dead bytes are the content of the files that were deleted, have expired or have moved.
- Bookkeeping is 32 bytes for the volume, and 37 for each upload, deletion and change of expiry.

Files that expire at about the same time form a group, and each volume belongs to one. Its `expires_by` is the later of the end of its group and the latest expiry of its live files, where null is latest of all.

### What a compaction does

A compaction takes volumes by space recovered per byte moved, and passes over those that don't fit what's left of the budget. Moving a file costs its size and its 37 bytes, and the bytes of its changes of expiry are recovered. A budget of 0 removes just the volumes with nothing alive. Other requests go on meanwhile, and so does the compaction if its caller hangs up.

A survivor stays in its group, unless its expiry has been changed since it was uploaded or last moved. It then goes to the group that an upload with that expiry would get at the compaction's start.

Sometimes a chosen volume has to stay, as when it has a damaged file. It then costs only what was copied from it. The compaction chooses afresh from the volumes that it hasn't tried, with the budget less the bytes that it has moved.

### Skipping files that will soon expire

With `skip_expiring_by`, that one compaction copies no file whose own expiry, with any changes, is at or before the time that you give. Such a file can still be downloaded until it expires, so its volume is passed over, even if it also has files that last longer. That volume costs nothing and goes on taking uploads, and the budget goes to the others. A volume with nothing alive is removed as usual.

### When the gain is negative

`bytes_recovered` is the net gain, after paying for the copies and for any new volumes. It can be negative in these cases:
- A volume had to stay after some of its files were copied, because of a fault or a shortage.
- A volume had to stay because, while it was being copied, one of its files was changed to expire by `skip_expiring_by`. The report doesn't give that reason.
- `VOLUME_BYTES` has been lowered, so that one volume's survivors need many new ones.

## When something goes wrong

Start with the health check and the log, which is on standard error. The check says 503 while every change is refused because a volume can't be put right. It doesn't probe the disk, so it only knows of a fault that a change or a start has met. A lack of room or a damaged file leaves it at 200.

### Uploads get 507

The reply's `error` says what's short. In either case, delete files and compact, or give the server more room.
- `index_full` means that the index, which is the server's list in memory of where each file is, is near the memory limit.
- `disk_full` means that the upload would use the room that's kept for deletions and compactions. That's 37 bytes for each copy of each file, 8 MiB, and twice `VOLUME_BYTES` or twice the largest volume, whichever is more. A change of expiry that would use it gets 507 too.

If something else fills the disk, every change may get 507 while the health check says 200. Free some space outside the data folder.

### The log says that a compaction is passing over a volume

A compaction only copies from a volume while it has both of these:
- It needs the disk for the rest of that volume's survivors, and then to delete every copy of every file, with up to 2 MiB more for the disk's blocks.
- It needs the memory to make the copies and still serve the largest download. That's 11 to 45 MB, and has to fit with the index in three quarters of `STET_MEMORY`.

Otherwise it passes the volume over, and gives its share of the budget to the others. It still answers 200 with its report, and still removes the volumes with nothing alive.

Uploads leave enough for any one volume, so the usual cause is that damaged or unreadable ones have had to stay. Delete the bad files, and compact again. It can also happen if something else has used the disk, or if the memory limit has been lowered or is under 100 MB. Then give the server more of whichever the log names.

### A file is damaged

Its download gets 500 `damaged`, and a compaction lists it in `damaged_files`. Its volume stays until the file is deleted, so delete it and compact again.

### A sector can't be read

If the sector is in a file's content, that file's download gets 503. A compaction lists the volume in `unreadable_volumes` and leaves it, and the log names any file that it was reading.

Delete that file and compact **before you restart**, which saves the volume's other files. Until the volume has gone, the sector can stop a start with exit code 1, even if the file was deleted.

### Changes get 500, and the health check says 503

After a failed write, and at each start, the server cuts the volumes concerned to their committed size and syncs them. While that fails, all changes are refused, but downloads go on. Mend the disk, and the server recovers by itself. After a start that takes as long as syncing every volume, which was 1.3 to 4.4 s for 20,000 of them.

If the log says that a volume has been cut short, put the whole of it back. The server leaves it untouched until then. It only notices the cut when it's about to write to that volume, and never notices a replacement that's no shorter.

Two odd things can happen before the disk is well:
- If a change of expiry failed just as it was being committed, a restart might find either expiry. So a file that's past the old one and not the new gets 500 `disk_failed`, and not 404.
- A start on a disk that can't sync obeys what it reads, and doesn't hold back its 404s. So a power cut may undo a change of expiry or a deletion that was never acknowledged, and bring back a file that got 404.

### Some uploads get 500, and the health check says 200

A volume that can't grow blocks its group's uploads, since the server doesn't start another in its place. Deletions and changes of expiry in that volume fail too. Mend the disk under the volume that the log names.

### A compaction gets 500 or 507

A write or a removal failed. The reply reports none of what the compaction did, although that work is kept, so list the volumes to see where it got to. Compact again once the disk is well, and bear in mind that the new one has its whole budget to spend.

### The server won't start

Each start rebuilds the index by scanning the volumes, and cuts off any unfinished write. Each volume has a commit mark, which says how much of it was finished. A mark that has one wrong byte, or that a power cut left half old and half new, is mended and logged. Other trouble stops the start:

| Exit code | Cause | What to do |
|-|-|-|
| 1 | The disk gave an error, as for an unreadable sector. The scan can't skip one, since it might hide a deletion | Mend the disk, or else treat that volume as damaged |
| 3 | Another server has the folder open | Stop that one |
| 4 | The volume that the message names has a damaged label, mark or record header, or is shorter than its mark says | Restore that volume, or move it out of the folder to go on without its files |

Moving a volume out revives nothing, since a deletion is written in every volume that has the file. But a volume that's restored or put back revives the files that were deleted meanwhile, and may bring back their earlier expiries. If it was the highest, a new volume may have its name by then, so never write over one that isn't damaged.

### Deletions are slow

Deletions get slower with thousands of volumes. In one trial, 100,000 of them took 2.5 s with one volume, 4.2 s with 2,000 and 29 s with 20,000. A larger `VOLUME_BYTES` makes for fewer volumes.

## Working on the code

The volumes are all that's saved, and src/layout.stet has their format. A request goes from src/routes.stet to src/writer.stet, which is the one task that makes changes. That calls src/store.stet, whose parts are in src/store/, and src/compaction.stet. The index is in src/catalog.stet, and every sum about room on the disk or in memory is in src/room.stet. NOTES.md has the rules that a change has to keep.

To check a change, run `stet prove --thorough`, and then `stet test --thorough --scripts`. The scripts in slow/ take minutes, so that leaves them out. Run each in an empty folder, with the built program's path in `PROGRAM` and a free port in `PORT`.

## What's proved, and what's tested

Each proof is about one part of the server, such as the choice of volumes or the index. No proof covers a crash or a whole request. So every rule below also rests on these three, which are only tested:
- A request's id, bytes, times and budget reach that part unchanged, and the right caller gets its answer.
- A start reads every volume, and finds the records that were written there.
- The files on the disk have the contents and sizes that the index says.

A record is one upload, deletion or change of expiry in a volume. A file has copies in several volumes while it's being moved, or if a compaction left its old volume in place.

### Proved, for every input

Uploads and downloads:
- An upload only succeeds once its record has been synced, and then the mark that commits it. The index takes in records only after that, all of them and in order.
- An upload is only accepted if it leaves room to delete every copy of every file and to copy any one volume, provided that the disk says how much is free. That leaves out the disk's blocks and the headers of new volumes. Counting the copies is only tested.
- A download never finds a file that has expired by the server's clock.
- One file's record never affects another file.
- A record's header and a commit mark read back as they were written.

Disk faults:
- After a start or a failed write, no record is written and no volume is removed until the volumes concerned have been cut to what the index says, and synced.
- A volume is only written or cut once its file has been seen to be at least as long as the index says. A cut that comes between that look and the write isn't noticed.
- The server always knows whether its last try at that failed. That it keeps trying, and that the health check reports it, are only tested.

Deletions and restarts:
- A deletion only succeeds once every copy of the file has been deleted, oldest first. It deletes no other file.
- No index that's rebuilt from those records finds the file again, whichever volumes are missing.
- A start puts each file in the highest volume that it was written to, unless it was deleted there.
- The running index agrees with a rebuilt one after each record, provided that files only move to higher volumes and lose their oldest copies first. Moves and deletions are proved to keep that order, but that the two proofs fit together over a whole run is only tested. A new file's random id is assumed to be unused.
- The two can differ if an expired file's newer copy is removed before its older one. That the file then stays expired, and can be deleted, is only tested.

Changes of expiry:
- Once the index has a change, it finds the file in the same place until the new expiry, and no longer. No change brings back a deleted copy.
- All the rest is only tested: that a change is on the disk before its 200, goes to the right volume, cancels the older copies, and leaves the room that's kept.

Choosing volumes to compact:
- A volume's cost is its live files with their headers, and its gain is how much smaller it would be with only those.
- The chosen volumes fit the budget, and come best gain per byte first, each once. That the older wins a tie is only tested.
- With `skip_expiring_by`, exactly the volumes with a live file that expires by then are passed over. So none is if there's no time, or it has passed.
- Any other volume with something to gain is only left out of the first choice if those at least as good left no room for it. So one with nothing alive is always chosen.

Carrying out a compaction:
- It takes the chosen volumes in order, and they take no more files.
- It copies only live files, with the bytes that it read and checked and with their present expiry, and always to a higher volume.
- It never copies a file that expires at or before `skip_expiring_by`, and copies nothing from a volume while that has such a live file.
- It only copies files if that leaves room to delete every copy of every file, provided that the disk says how much is free. That leaves out the disk's blocks and the headers of new volumes. Counting the copies is only tested, and so is that it copies a volume when there is room.
- A volume is only removed once it has no live file and all copies have been synced, or if making it failed.
- If a volume has to stay, the compaction chooses again, with exactly the budget less the bytes moved, and without the volumes that it has tried. That it considers all the others, empties the sound ones and lists nothing twice is only tested.
- It only fails if a write or a removal does.
- Its report is charged for each copy and each new volume's header, and credited with a volume's size once that's removed.

A compaction judges what's live at the time that it starts. If the clock then goes back, a file that's uploaded or changed meanwhile may be live and yet look expired to it. That it keeps such a file is only tested.

Room for a compaction:
- The disk that uploads keep is at least what a compaction asks for to copy any one volume, provided that no volume goes past its size by more than one file. That none does is only tested.
- The memory that uploads keep is at least what a compaction estimates for copying one volume of up to 250,000 files, less 15 MiB for the content that it holds at one time. That the limit leaves enough for that content and for a download is only tested.
- Both of those compare the sums in src/room.stet. That the server gives the sums the right counts is only tested.

Accounts, groups and callers:
- A volume's live, dead and bookkeeping bytes add up to its size, which is 32 bytes and its records. Each write adds just its records' bytes, at that end.
- No live file outlasts its volume's `expires_by`, which is the end of its group or the later expiry of a live file.
- The group that's picked for an expiry ends soon after it: within an hour, or a quarter of the file's lifetime if that's longer. Files with no expiry get a group of their own. That a file goes to a volume of its group is only tested, and a change of expiry leaves it in its old group until it's moved.
- Every route but the health check needs a token, and all but the five for files are for operators. Telling the tokens apart is only tested.
- No route asks for a change until its query has passed the check for unknown parameters. What that check refuses is only tested.

### Checked at run time

- Every download and every move checks the file's id and checksums.
- Every step of a compaction checks that its copies fit what's left of that volume's planned cost. Given that check, it's proved that a compaction never copies more than its budget, or than it found room for. If it failed, the server would stop before it copied. That it never fails is only tested.

### Only tested

- Valid requests succeed, and files keep their ids and bytes, and deleted ones stay deleted, through compactions, crashes and rebuilds. The tests simulate kills, shutdowns, power cuts, disk faults and races, and kill the built program during compactions.
- An acknowledged change of expiry lasts through all of those, and an expired file stays gone. A refused or repeated change writes nothing, and a changed survivor goes to its new group.
- Every listing and report agrees with a plain model, down to the volumes chosen, the bytes moved, the gain and the size of each file, even with damaged files, unreadable volumes and skipped files.
- After every change, an index that's rebuilt from the volumes' bytes agrees with the running one, wherever compactions stop.
- Any change with an unknown query parameter gets 400, as does an upload with a bad expiry, and nothing is written. A compaction with a bad `skip_expiring_by` gets 400, and compacts nothing.
- A volume that's passed over for a file to skip goes on taking uploads, and no later compaction remembers the time.
- A volume that's been cut short is named in the log, and the server recovers once it's back.
- Damaged labels, marks and records are noticed, and a mark is mended where that's safe.
- Deletions and compactions succeed on a disk that uploads have filled, however many volumes have to stay.
- Uploads leave enough memory for deletions and compactions. The built program is filled to limits of 64 to 128 MB, and then has to delete, compact and restart. Larger limits were only tried by hand.
- Deleted files give their memory back, with no compaction or restart.
- The memory which a compaction checks for is enough. At limits of 64 to 300 MB, the built program has every volume of a full index stay, and then has to serve the largest file, restart and delete.

### Assumed

All of it assumes that the disk keeps what it has synced, and that an interrupted write harms no bytes outside its own range. If one leaves garbage in a commit mark, no file is lost or revived, but the start stops until you deal with that volume. A volume that's put back from an older backup can't be told from a current one, so it revives what was deleted since, and undoes changes of expiry.
