#!/usr/bin/env python3
"""Has every volume of a full index stay, again and again, until compactions run out of memory.

The largest file has to download all the while, and every file has to be deletable at the end.
"""
import os
import shutil
from concurrent.futures import ThreadPoolExecutor

from service import (
    call, compact, damage_first_live_file, delete_many, running, upload, upload_until_refused,
    volumes,
)

CONTENT = os.urandom(4 << 20)


def check_download():
    status, body = call("GET", f"/files/{large[0]}")
    assert status == 200 and body == CONTENT, (status, limit_mb, turn)


def compact_while_downloading():
    with ThreadPoolExecutor(1) as pool:
        compaction = pool.submit(compact, 1 << 40)
        while not compaction.done():
            check_download()
    check_download()
    return compaction.result()


def delete_some(doomed):
    delete_many(doomed)
    sound.difference_update(doomed)


# The second has lost an eighth of its files, so a start doesn't lay its index out as it was.
for limit_mb, deleted_share in ((64, 0), (140, 0.13)):
    shutil.rmtree("data", ignore_errors=True)
    with running(STET_MEMORY=f"{limit_mb}M"):
        large = [upload(CONTENT, "2035-01-01T00:00:00Z") for _ in range(3)]
        ids = upload_until_refused()
        sound, damaged = set(ids), []
        delete_some(ids[: int(len(ids) * deleted_share)])

        for turn in range(1000):
            delete_some(ids[turn::1000])
            for volume in volumes()[1:]:
                if id := damage_first_live_file(volume["number"], sound.__contains__):
                    sound.remove(id)
                    damaged.append(id)
            if compact_while_downloading()["files_moved"] == 0:
                break
        assert turn > 0, "it should have had the memory at first"

        # Copying large files takes the most memory at one time.
        delete_many([large.pop()])
        compact_while_downloading()

    with running(STET_MEMORY=f"{limit_mb}M"):
        check_download()
        delete_many(damaged)
        compact_while_downloading()
        assert all(volume["dead_bytes"] == 0 for volume in volumes())

        delete_many(large + list(sound))
        compact(0)
        assert volumes() == []
