#!/usr/bin/env python3
"""However files are deleted, the index then holds about as many as it did in an empty folder."""
import random

from service import (
    compact, damage_first_live_file, delete_many, in_days, running, upload_until_refused, volumes,
)


def refill(expires_at):
    live.extend(upload_until_refused(expires_at=expires_at))

    # The tables grow by doubling, which by itself can cost nearly a fifth of the files.
    assert len(live) > 0.8 * in_empty_folder, (len(live), in_empty_folder, expires_at)


def delete_all_but(share):
    random.Random(len(live)).shuffle(live)
    kept = int(len(live) * share)
    delete_many(live[kept:])
    del live[kept:]


def leave_older_copies():
    delete_all_but(0.999)
    for volume in volumes():
        damage_first_live_file(volume["number"], set(live).__contains__)
    assert compact(1 << 40)["files_moved"] > len(live) / 2


with running(STET_MEMORY="64M"):
    live = upload_until_refused()
    in_empty_folder = len(live)

    # Each refill has its own group, so it can't reuse the last one's table.
    for n, share in enumerate((0, 0.01, 0.3, 0.3)):
        delete_all_but(share)
        refill(in_days(2**n))

    for n in (4, 5):
        leave_older_copies()
        delete_all_but(0)
        refill(in_days(2**n))
    delete_all_but(0.01)

with running(STET_MEMORY="64M"):
    refill(None)
