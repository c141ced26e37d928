#!/usr/bin/env python3
"""Kills the built program in the middle of compactions, and checks every file afterward."""
import os
import random
import threading
import time

from service import (
    call, compact, compact_until_killed, delete, in_parallel, running, upload, volumes,
)

SETTINGS = {"VOLUME_BYTES": "500000"}


def content(number):
    return random.Random(number).randbytes(number % 2000)


def check_file(number):
    status, body = call("GET", f"/files/{ids[number]}")
    assert status == 404 if number in deleted else (status, body) == (200, content(number)), number


def delete_some(numbers):
    in_parallel(delete, [ids[number] for number in numbers])
    deleted.update(numbers)


deleted = set()
with running(**SETTINGS):
    ids = in_parallel(lambda number: upload(content(number)), range(6000))

for turn in range(4):
    with running(**SETTINGS) as server:
        delete_some(range(turn, len(ids), 6))
        newest = f"{volumes()[-1]['number']:08}.vol"
        compaction = threading.Thread(target=compact_until_killed)
        compaction.start()
        while compaction.is_alive() and max(os.listdir("data")) <= newest:
            time.sleep(0.001)
        time.sleep(0.002 * turn)
        server.kill()
        compaction.join()

with running(**SETTINGS) as server:
    in_parallel(check_file, range(len(ids)))
    size_before = sum(volume["size"] for volume in volumes())
    report = compact(1 << 40)
    after = volumes()
    assert report["bytes_recovered"] == size_before - sum(volume["size"] for volume in after)
    assert all(volume["dead_bytes"] == 0 for volume in after)
    server.terminate()
    assert server.wait(30) == 0

with running(**SETTINGS):
    assert volumes() == after
    in_parallel(check_file, range(len(ids)))
