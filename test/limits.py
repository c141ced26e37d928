#!/usr/bin/env python3
"""Tries the largest file, budget and time to skip by, and a second server on the same folder."""
import http.client
import os

from service import CLIENT, call, compact, delete, in_parallel, launch, running, upload, volumes

LARGEST = 4 << 20

with running(VOLUME_BYTES="20000000"):
    content = os.urandom(LARGEST)
    ids = in_parallel(upload, [content] * 10)
    in_parallel(delete, ids[::2])
    compact(1 << 56)
    assert sum(volume["size"] for volume in volumes()) < 5 * LARGEST + 1000
    assert all(call("GET", f"/files/{id}") == (200, content) for id in ids[1::2])

    # Only the volume of the files that expire keeps its hole.
    expiring = [upload(content, "9999-12-31T23:59:59Z") for _ in range(2)]
    delete(expiring[0])
    delete(ids[1])
    report = compact(1 << 56, skip_expiring_by="9999-12-31T23:59:59Z")
    assert report["bytes_recovered"] > LARGEST
    assert [volume["live_files"] for volume in volumes() if volume["dead_bytes"] > 0] == [1]
    assert call("GET", f"/files/{expiring[1]}") == (200, content)

    # The refusal comes before the body, so none is sent.
    connection = http.client.HTTPConnection("127.0.0.1", os.environ["PORT"], timeout=60)
    headers = {"Authorization": f"Bearer {CLIENT}", "Content-Length": str(LARGEST + 1)}
    connection.request("POST", "/files", headers=headers)
    assert connection.getresponse().status == 413

    second = launch(PORT=str(int(os.environ["PORT"]) + 1))
    try:
        assert second.wait(60) == 3
    finally:
        second.kill()
