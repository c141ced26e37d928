# Small File Volume Store

An HTTP service that keeps huge numbers of small uploads in a few large volume files. Files that expire at about the same time share a volume. Deletions leave holes, and an operator grants a copying budget to get that space back.

## Running it

    stet build
    export CLIENT_TOKENS=app:[REDACTED] OPERATOR_TOKENS=olga:[REDACTED]
    tmp/main &

Once it has printed `ready`:

    client='Authorization: Bearer [REDACTED]'
    operator='Authorization: Bearer [REDACTED]'
    id=$(curl -s -H "$client" --data-binary 'a receipt' '127.0.0.1:8080/files?expires_at=2040-01-01T00:00:00Z' | cut -d'"' -f4)
    curl -H "$client" 127.0.0.1:8080/files/$id
    curl -H "$client" -X DELETE 127.0.0.1:8080/files/$id
    curl -H "$operator" 127.0.0.1:8080/volumes
    curl -H "$operator" 127.0.0.1:8080/compactions --json '{"budget_bytes": 1000000}'

| Setting | Default | Meaning |
|-|-|-|
| `CLIENT_TOKENS`, `OPERATOR_TOKENS` | required | `name:token` pairs, with commas between. An operator may also do what a client does |
| `HOST`, `PORT` | 127.0.0.1, 8080 | Where it listens |
| `DATA` | data | The folder for the volumes |
| `VOLUME_BYTES` | 268435456 | A volume takes no more files once it's this large, or holds 250,000 |
| `STET_MEMORY` | all there is | The memory limit. Allow about 250 bytes for each file, and 100 MB besides |

## The API

| Request | Who | Reply |
|-|-|-|
| `POST /files`, with up to 4 MiB as the body, and optionally `?expires_at=` a future time in RFC 3339 | client | 201 with `id`, `size` and `expires_at`, once it's on the disk |
| `GET /files/ID` | client | The bytes, as application/octet-stream. 404 if it's unknown, deleted or expired, and 500 `damaged` if its checksum is wrong |
| `DELETE /files/ID` | client | 204 once it's gone for good, even if it was gone already |
| `GET /volumes` | operator | `volumes`, each with `number`, `expires_by`, `size`, `live_files`, `live_bytes`, `dead_bytes` and `bookkeeping_bytes` |
| `POST /compactions` with `{"budget_bytes": N}` | operator | `volumes_removed`, `files_moved`, `bytes_moved`, `bytes_recovered` and `damaged_files`, when it's done. 409 if one is running |
| `GET /healthz` | anyone | 200 |

Live bytes are the content of files that can be downloaded. Dead bytes are that of files that were deleted, have expired or have moved. Bookkeeping is 32 bytes for the volume, and 37 for each upload and each deletion.

A compaction takes volumes by space recovered per byte moved, and passes over those that don't fit what's left of the budget. Moving a file costs its size and its 37 bytes. A budget of 0 removes just the volumes with nothing alive. Other requests go on meanwhile, and so does the compaction if its caller hangs up. `bytes_recovered` is the net gain. A volume with a damaged file stays until you delete that file, so the gain can then be negative.

Uploads get 507 when the index is near the memory limit, or when they'd leave the disk with less than twice `VOLUME_BYTES` and 8 MiB. That room is kept for deletions and compactions. A change that gets a 5xx or no reply may still have been made. Deletions and compactions are safe to repeat, and a repeated upload may leave a second file.

## On the disk

The volumes are all that's saved, and each start rebuilds the index by scanning them. src/layout.stet has their format. An unfinished write is cut off then. A commit mark that has one wrong byte, or that a power cut left half old and half new, is mended and logged. Worse damage to a mark, a damaged label or record header, or a volume that's shorter than its mark says, stops the start with exit code 4, and the message names the volume. Restore that volume, or move it out of the folder to go on without its files. That revives nothing, since a deletion is written in every volume that has the file. A second server on the same folder exits with 3.

## What's proved, and what's tested

Proved, for every input:
- In the index, a volume's live, dead and bookkeeping bytes add up to its size. That this is the size of its file is only tested.
- The volumes that are chosen cost no more than the budget, and come best ratio first. One is only left out if those at least as good left no room for it, so a free one never is. The estimate of each gain, and that the copying keeps to the plan, are only tested.
- In the index, a record never affects another file, a moved file's old copy is remembered, and removing a volume loses no live file. The index never finds a file that has expired.
- An append only succeeds once its records, and then the mark that commits them, have been synced. Only then does the index take them in.
- A record's header and a commit mark read back as they were written.
- A file's group ends less than an hour, or a quarter of its lifetime, after it expires. One that never expires isn't grouped with any that do.

Checked on every download and every move: the file's id and checksums.

Only tested:
- Files keep their ids and bytes, and deleted ones stay deleted, through compactions and rebuilds. The tests simulate kills, power cuts, disk faults and races, compare the server with a plain list, and kill the built program during compactions.
- The reported gain is what the volumes shrank by.
- Who may call what, and the room that's kept on the disk and in memory. The built program is filled to limits of 64 to 128 MB, and then has to delete, compact and restart.

All of it assumes that the disk keeps what it has synced, and that an interrupted write harms no bytes outside its own range. If one leaves garbage in a commit mark, no file is lost or revived, but the start stops until you deal with that volume. A volume that's put back from an older backup can't be told from a current one, so it revives what was deleted since.
