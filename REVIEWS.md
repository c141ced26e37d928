# Reviews

## 2027-01-07, at 33c758e

There's one bug, which loses no data. All of this was seen on the built program.

### Bug: deleted files use up the memory limit, so uploads get 507 on a nearly empty store

- **Input.** Start on an empty folder with `STET_MEMORY=150M`. For n from 0 to 15, upload 150,000 files of 3 bytes, or as many as are accepted, to expire in 2^n days, and then delete them all. No file is live now. Restart, and upload files with no expiry.
- **Right answer.** About 200,000 get 201. README.md says to allow about 250 bytes for each file and 100 MB besides, and doesn't say that deleted files count.
- **What it did.** It gave 507 after 9,664 files, while the health check said 200. The refusals, with `index_full`, began in the fifth round, and each later round got in about a sixth fewer. After a compaction with a budget of 0, the same server took 300,000 more.

### For the owner to decide

README.md or NOTES.md names all but the last of these, but they could hurt a user.

1. **One change of expiry can waste most of a budget, and the report doesn't say why.** A volume had 9,000 live files of 10,000 bytes, and 1,000 deleted ones. The budget was 100,000,000, with `skip_expiring_by` of 2030. Late in the run, a client changed the last file to 2030. The report had 80,095,260 bytes moved, -80,095,292 recovered, no volume removed, and nothing damaged or unreadable. It also happened unplanned, in 4 of 2,586 compactions under random traffic. README.md only warns of a negative gain for a damaged file.
2. **One file to skip holds back its whole volume** (the open question in NOTES.md). A 10 MB volume had two live files of 100,000 bytes, and one expired by T. An ample budget did nothing, and the report gave no reason. Without T, it recovered 9,807,257 bytes.
3. **A volume that's cut short or replaced while the server runs goes on taking uploads.** Upload two files of 100 bytes, cut the volume to 100 bytes, and upload a third. That gets 201 and downloads, and the health check says 200, but the next start exits with 4. Restoring the volume or moving it out then loses the third file too. Putting an older copy of the volume in its place does the same. Until the next write, the listing also gives a size that the file doesn't have.
4. **One wrong byte in a record's header keeps the server from starting,** even if that file has since been deleted. Without a backup, the only remedy gives up all of the volume's files, which may be 250,000.
5. **A missing volume isn't noticed at a start.** Its file got 404, and deleting it got 204. With the volume put back, the file downloaded again.
6. **A file can get 404 and then 200.** With a change to null sent in the last 2 ms before the expiry, another client saw that in 100 of 200 tries. README.md allows it, but rule 10 in NOTES.md doesn't list it as an exception.
7. **Lowering `VOLUME_BYTES` can make a compaction lose space.** A 10 MB volume with one empty file deleted, compacted at 1,000,000, moved 10,003,700 bytes and recovered -214.

### What else was tried, with nothing found

- Most of the ticket's cases, 26 forms of time on all three routes that take one, odd queries and bodies, strangers, and clients on the operator's routes.
- Ten clients and two operators at once, checked against a model, at three volume sizes. That was 86,000 uploads, 59,000 changes of expiry, 3,300 compactions and 208 kills or shutdowns. No file was lost, altered or revived, no budget was exceeded, and the sizes added up after each restart.
- A small volume cut at every length and damaged at every byte, writes that fail partway, a volume taken away and put back while running, a volume uploaded as a file, stray files, and a second server through a link. A linked folder works, and a linked volume stops the start with exit code 1.
- 60,000 volumes, 2,100,000 files at the memory that README.md advises, and 200 callers with 4 MiB files during a compaction. The server shed load and stayed up. A 4 GB volume compacted in 13 s, or 15 s with a T.

Not tried: a power cut, a failing sync or read, a full disk, or a clock that goes back.
