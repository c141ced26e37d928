#!/usr/bin/env python3
"""Fills the index up to a memory limit, and then deletes, compacts and restarts at that limit."""
import shutil

from service import call, compact, delete, in_parallel, running, upload_until_refused, volumes


def delete_and_compact(doomed):
    """Leaves holes all through the volumes, so that their survivors have to move."""
    in_parallel(delete, doomed)
    deleted.update(doomed)
    survivors = sum(volume["live_files"] for volume in volumes() if volume["dead_bytes"] > 0)
    assert compact(1 << 40)["files_moved"] == survivors
    assert all(volume["dead_bytes"] == 0 for volume in volumes())


def check_files():
    assert sum(volume["live_files"] for volume in volumes()) == len(ids) - len(deleted)
    for id in ids[::500]:
        status, body = call("GET", f"/files/{id}")
        assert status == 404 if id in deleted else (status, body) == (200, b"tea"), id


# The index's tables grow by doubling, so one limit alone may happen to leave room to spare.
for limit_mb in (64, 80, 128):
    shutil.rmtree("data", ignore_errors=True)
    deleted = set()
    with running(STET_MEMORY=f"{limit_mb}M"):
        ids = upload_until_refused()
        assert len(ids) < 3_000_000, "the limit was never reached"

        # README.md says to allow 250 bytes for each file, and 100 MB besides.
        assert len(ids) > max(limit_mb - 100, 0) * 2**20 // 250, len(ids)
        check_files()
        delete_and_compact(ids[::1000])
        check_files()

    with running(STET_MEMORY=f"{limit_mb}M"):
        check_files()
        ids += upload_until_refused()
        delete_and_compact(ids[1::1000])
        check_files()
