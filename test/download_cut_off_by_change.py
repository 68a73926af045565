#!/usr/bin/env python3
"""Has slow downloads of 20 MiB under way, on real sockets, as their replacements fall due."""
import contextlib
import http.client
import os
import time

from helpers.filling import add_fillers, overfill_store
from helpers.service import connect, edit, running
from helpers.steps import (
    WHEN_COPIES_EXPIRE, add_change, add_forms, register_cache, report_path, schedule,
    schedule_either, upload_drafts, wait_until_due,
)

SIZE = 20 << 20


def begin(form, headers):
    connection = connect()
    connection.request("GET", f"/files/{form}/form.pdf", headers=headers)
    response = connection.getresponse()
    assert "max-age" in response.headers["cdn-cache-control"]
    return response


def is_whole(response):
    try:
        return len(response.read()) == SIZE
    except (http.client.IncompleteRead, ConnectionResetError):
        return False


def check(form, is_release, meanwhile):
    add_forms([form], 3600)
    add_change(form, ["form.pdf"], WHEN_COPIES_EXPIRE, b"x" * SIZE)
    drafts = upload_drafts(form, ["form.pdf"])
    east, public = begin(form, {"x-cache-key": key}), begin(form, {})

    change = schedule_either(form, drafts, time.time() + 5, is_release)
    meanwhile()
    wait_until_due(change)
    assert not is_whole(east) and is_whole(public)

    cleared = edit("POST", f"{report_path(change, form)}/clearings", 200, {"cache": "east"})
    assert cleared["caches_to_clear"] == []


def check_slow_reader(form):
    """What east has read of the old version isn't followed by any of the new."""
    add_forms([form], 3600)
    add_change(form, ["form.pdf"], WHEN_COPIES_EXPIRE, b"o" * SIZE)
    drafts = upload_drafts(form, ["form.pdf"], b"n" * SIZE)
    east, began = begin(form, {"x-cache-key": key}), time.time()
    schedule(form, drafts, began + 2)

    received = bytearray()
    with contextlib.suppress(ConnectionResetError):
        while piece := east.read(25_000):
            received += piece
            if time.time() < began + 4:
                time.sleep(0.1)

    assert len(received) < SIZE and set(received) == set(b"o")
    assert begin(form, {"x-cache-key": key}).read() == b"n" * SIZE


os.environ["STET_MEMORY"] = "320M"
with running():
    add_fillers()
    key = register_cache("east")
    check_slow_reader("w7")
    check("w4", is_release=False, meanwhile=lambda: None)
    check("w9", is_release=True, meanwhile=lambda: None)
    check("w2", is_release=False, meanwhile=overfill_store)
