#!/usr/bin/env python3
"""Compacts a full index whose volumes have to stay, and then downloads the largest files."""
import os

from service import (
    call, compact, damage_first_live_file, delete_many, running, upload, upload_until_refused,
    volumes,
)

AMPLE = 10_000_000_000


def check_downloads(files):
    for id, content in files.items():
        status, body = call("GET", f"/files/{id}")
        assert status == 200 and body == content, (status, len(content))


with running(STET_MEMORY="300M"):
    contents = [os.urandom(4 << 20), os.urandom(1 << 20)]
    large = {upload(content, "2035-01-01T00:00:00Z"): content for content in contents}
    ids = upload_until_refused()
    delete_many(ids[::1000])
    live = set(ids) - set(ids[::1000])
    damaged = [damage_first_live_file(v["number"], live.__contains__) for v in volumes()[1:]]
    compact(AMPLE)
    check_downloads(large)

with running(STET_MEMORY="300M"):
    check_downloads(large)
    delete_many(damaged)
    compact(AMPLE)
    assert all(volume["dead_bytes"] == 0 for volume in volumes())
