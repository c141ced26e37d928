# Reviews

## 2027-01-07, at 33c758e

There's one bug, which loses no data. All of this was seen on the built program.

### Bug: deleted files use up the memory limit, so uploads get 507 on a nearly empty store

- **Input.** Start on an empty folder with `STET_MEMORY=150M`. For n from 0 to 15, upload 150,000 files of 3 bytes, or as many as are accepted, to expire in 2^n days, and then delete them all. No file is live now. Restart, and upload files with no expiry.
- **Right answer.** About 200,000 get 201. README.md says to allow about 250 bytes for each file and 100 MB besides, and doesn't say that deleted files count.
- **What it did.** It gave 507 after 9,664 files, while the health check said 200. The refusals, with `index_full`, began in the fifth round, and each later round got in about a sixth fewer. After a compaction with a budget of 0, the same server took 300,000 more.

### For the owner to decide

README.md or NOTES.md names all but the last of these, but they could hurt a user.

1. **One change of expiry can waste most of a budget, and the report doesn't say why.** A volume had 9,000 live files of 10,000 bytes, and 1,000 deleted ones. The budget was 100,000,000, with `skip_expiring_by` of 2030. Late in the run, a client changed the last file to 2030. The report had 80,095,260 bytes moved, -80,095,292 recovered, no volume removed, and nothing damaged or unreadable. It also happened unplanned, in 4 of 2,586 compactions under random traffic. README.md only warns of a negative gain for a damaged file.
2. **One file to skip holds back its whole volume** (the open question in NOTES.md). A 10 MB volume had two live files of 100,000 bytes, and one expired by T. An ample budget did nothing, and the report gave no reason. Without T, it recovered 9,807,257 bytes.
3. **A volume that's cut short or replaced while the server runs goes on taking uploads.** Upload two files of 100 bytes, cut the volume to 100 bytes, and upload a third. That gets 201 and downloads, and the health check says 200, but the next start exits with 4. Restoring the volume or moving it out then loses the third file too. Putting an older copy of the volume in its place does the same. Until the next write, the listing also gives a size that the file doesn't have.
4. **One wrong byte in a record's header keeps the server from starting,** even if that file has since been deleted. Without a backup, the only remedy gives up all of the volume's files, which may be 250,000.
5. **A missing volume isn't noticed at a start.** Its file got 404, and deleting it got 204. With the volume put back, the file downloaded again.
6. **A file can get 404 and then 200.** With a change to null sent in the last 2 ms before the expiry, another client saw that in 100 of 200 tries. README.md allows it, but rule 10 in NOTES.md doesn't list it as an exception.
7. **Lowering `VOLUME_BYTES` can make a compaction lose space.** A 10 MB volume with one empty file deleted, compacted at 1,000,000, moved 10,003,700 bytes and recovered -214.

### What else was tried, with nothing found

- Most of the ticket's cases, 26 forms of time on all three routes that take one, odd queries and bodies, strangers, and clients on the operator's routes.
- Ten clients and two operators at once, checked against a model, at three volume sizes. That was 86,000 uploads, 59,000 changes of expiry, 3,300 compactions and 208 kills or shutdowns. No file was lost, altered or revived, no budget was exceeded, and the sizes added up after each restart.
- A small volume cut at every length and damaged at every byte, writes that fail partway, a volume taken away and put back while running, a volume uploaded as a file, stray files, and a second server through a link. A linked folder works, and a linked volume stops the start with exit code 1.
- 60,000 volumes, 2,100,000 files at the memory that README.md advises, and 200 callers with 4 MiB files during a compaction. The server shed load and stayed up. A 4 GB volume compacted in 13 s, or 15 s with a T.

Not tried: a power cut, a failing sync or read, a full disk, or a clock that goes back.

## 2027-01-07, second review, at c847e21

This looked where the first didn't: power cuts, failing syncs and reads, a full disk, and a clock that goes back. There are two bugs, and neither loses data. All of it was seen on the built program. The disk's size and faults, the power cuts and the clock were simulated, by answering the program's system calls.

### Bug 1: with two damaged files, a compaction fills the disk, and then nothing can be deleted

- **Input.** Use the default settings, on a disk of 2,000,000,000 bytes. Upload files of 10,000 bytes until they get 507, which leaves 144,402 files and 550 MB free. Delete every 20th. Change one byte in the content of a live file in volume 1, and of one in volume 2. Compact with a budget of 10,000,000,000. Then delete nine in ten of the other files, in random order, and last the two damaged ones.
- **Right answer.** Every deletion gets 204, and a compaction with a budget of 0 then removes volumes 1 and 2. README.md says that room is kept for deletions and compactions, that they succeed on a disk that uploads have filled, and that a damaged file's volume stays until you delete that file. Nothing but the server wrote to this disk.
- **What it did.** The compaction got 507 `disk_full`, and left 394 KB free. So there was no report, and only the log named the damaged files. A second try got 507 too. Of the deletions, 8,021 got 204, and the other 115,441 got 507, as did both damaged files. After that a budget of 0 removed nothing, and an ample one got 507. A restart changed nothing, and uploads got 507 too. The health check said 200 throughout. The store was stuck, with 700 MB of dead bytes.
- **Also seen** with `VOLUME_BYTES=20000000` on a disk of 200,000,000 bytes. There, an unreadable sector near the end of two volumes also made the compaction fill the disk. One damaged file didn't, and deleting the two straight after the 507 got the store out of it.

### Bug 2: with damaged files and a full index, a compaction leaves sound files unreadable

- **Input.** Start with `STET_MEMORY=300M`. Upload a file of 4 MiB and one of 1 MiB to expire in 2035. Upload files of 3 bytes until they get 507, which takes about 1,099,000 in five volumes. Delete every 1,000th of those, and change one byte in a live file in each of the five. Compact with an ample budget, and restart.
- **Right answer.** The two large files download, as they did just before the compaction. They're undamaged, and rule 1 in NOTES.md keeps them readable through any compaction.
- **What it did.** After the compaction, the 4 MiB file got 503. After the restart both did, with no other caller, while the health check said 200. The log blamed the memory limit. Small files still downloaded. It did the same at 600M with ten such volumes. With no damage, both files got 200 throughout.

### For the owner to decide

1. **One unreadable sector in a file's content stops the start, even if that file was deleted** (named in NOTES.md). Of ten files of 20,000 bytes, the fourth had a bad sector that touched no header. The running server served the other nine. After that file was deleted, a start exited with 1, and not with README.md's 4. Compacting the volume after the deletion and before the restart saves the nine, but README.md doesn't say so. A download of the bad file gets 503 `unsure`, and the log names neither the file nor its volume, so an operator may not know to do that.
2. **One volume that can't grow blocks its whole group, and the health check says 200.** Writes at the end of volume 1 gave an I/O error, while its mark could still be written. All 20 uploads with no expiry got 500, as did a deletion and a change there, and an upload after a restart. The server never started another volume. README.md only promises a 503 when all changes are refused.
3. **A compaction that fails reports none of what it did.** One failed sync gave a bare 500, after eight volumes had been removed and their survivors copied. The log doesn't give the bytes moved either, so a retry spends the whole budget afresh.
4. **Deletions get slower with the number of volumes.** 100,000 of them took 2.5 s with one volume, 4.2 s with 2,000, and 29 s with the 20,000 that README.md mentions. Uploads took only half as long again.
5. **Two limits that README.md or NOTES.md names are real.** A file that got 404 for its expiry downloaded again once the clock went back. One that got 404 after an unacknowledged deletion and a start on a disk that couldn't sync came back after a power cut.

### What else was tried, with nothing found

- Six clients and an operator at once, checked against a model, at three volume sizes, with 146,000 failed calls to sync, write, read, open, cut, rename or remove. There were 2,900 power cuts, which dropped or tore unsynced writes and undid unsynced names. Over 117,000 uploads, 71,000 changes, 58,000 deletions and 5,400 compactions, no file was lost, altered or revived, and no budget was exceeded. Every start on a well disk succeeded, with sizes that added up.
- The clock going back in 25 compactions, with uploads and changes meanwhile, and a clock at 1970.
- A sync that takes 35 s, a change of expiry left in doubt, a full disk with no damage, and limits of 256 and 1,024 open files with too many connections.
- Chunked, cut-off, gzipped and form bodies, `HEAD`, `Range` and conditional headers, other spellings of an id, and a reply's own microsecond expiry used as `skip_expiring_by`.

Not tried: a real full disk or power cut, a copy-on-write file system, or HTTP/2.
