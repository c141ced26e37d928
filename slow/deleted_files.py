#!/usr/bin/env python3
"""Uploads and deletes 2,400,000 files, and then uploads as many as README.md says will fit."""
import os
import sys

sys.path.insert(0, os.path.join(os.path.dirname(__file__), "..", "test"))
from service import delete_many, in_days, running, upload_until_refused

with running(STET_MEMORY="150M"):
    for n in range(16):
        ids = upload_until_refused(150_000, in_days(2**n))
        assert len(ids) == 150_000, (n, len(ids))
        delete_many(ids)

with running(STET_MEMORY="150M"):
    assert len(upload_until_refused(200_000)) == 200_000
