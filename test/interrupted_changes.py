#!/usr/bin/env python3
"""Changes expiries during a compaction, kills the built program, and checks every file."""
import contextlib
import json
import shutil
import threading

from service import (
    NO_REPLY, call, compact, compact_until_killed, delete, in_parallel, running, upload, volumes,
)

FIRST_EXPIRY = "2040-01-01T00:00:00.000Z"


def content(number):
    return b"%0100d" % number


def new_expiry(number):
    return None if number % 4 == 1 else "2035-01-01T00:00:00.000Z"


def change_until_killed(number):
    change = json.dumps({"expires_at": new_expiry(number)})
    with contextlib.suppress(*NO_REPLY):
        reply = call("PATCH", f"/files/{ids[number]}", change, content_type="application/json")
        assert reply[0] == 200, reply
        acknowledged.add(number)
    if len(acknowledged) >= kill_after:
        server.kill()


def check_file(number):
    download, info = (call("GET", f"/files/{ids[number]}{end}") for end in ("", "/info"))
    if number % 2 == 0:
        assert (download[0], info[0]) == (404, 404), number
        return
    assert download == (200, content(number)), number
    expiry = json.loads(info[1])["expires_at"]
    assert expiry == new_expiry(number) or (expiry == FIRST_EXPIRY and number not in acknowledged)


# With small volumes the compaction has many steps, so changes and kills fall between them.
for settings in ({}, {"VOLUME_BYTES": "10000"}):
    for kill_after in (1, 200, 1000):
        shutil.rmtree("data", ignore_errors=True)
        acknowledged = set()
        with running(**settings) as server:
            ids = in_parallel(lambda number: upload(content(number), FIRST_EXPIRY), range(2000))
            in_parallel(delete, ids[::2])
            compaction = threading.Thread(target=compact_until_killed)
            compaction.start()
            in_parallel(change_until_killed, range(1, len(ids), 2))
            compaction.join()
            assert len(acknowledged) >= kill_after

        with running(**settings):
            compact(1 << 40)

        with running(**settings):
            in_parallel(check_file, range(len(ids)))
            assert sum(volume["size"] - 32 for volume in volumes()) == 1000 * 137
