#!/usr/bin/env python3
"""Has slow downloads of 20 MiB under way, on real sockets, as their replacements fall due."""
import contextlib
import http.client
import os
import time

from helpers.filling import add_fillers, overfill_store
from helpers.service import edit, running, time_text, upload

SIZE = 20 << 20


def begin(form, headers):
    connection = http.client.HTTPConnection("127.0.0.1", os.environ["PORT"], timeout=120)
    connection.request("GET", f"/files/{form}/form.pdf", headers=headers)
    response = connection.getresponse()
    assert "max-age" in response.headers["cdn-cache-control"]
    return response


def is_whole(response):
    try:
        return len(response.read()) == SIZE
    except (http.client.IncompleteRead, ConnectionResetError):
        return False


def check(form, is_release, meanwhile):
    edit("PUT", f"/forms/{form}", 200, {"reuse_seconds": 3600})
    old = upload(form, "form.pdf", b"x" * SIZE)["id"]
    edit("POST", f"/forms/{form}/changes", 201, {"versions": [old]})
    drafts = {"versions": [upload(form, "form.pdf")["id"]]}
    east, public = begin(form, {"x-cache-key": key}), begin(form, {})

    due = time.time() + 5
    path = "/releases" if is_release else f"/forms/{form}/changes"
    body = {"forms": [{"form": form, **drafts}]} if is_release else drafts
    change = edit("POST", path, 201, {**body, "at": time_text(due)})
    meanwhile()
    time.sleep(max(due + 0.1 - time.time(), 0))
    assert not is_whole(east) and is_whole(public)

    cleared = edit("POST", f"{path}/{change['id']}/clearings", 200, {"cache": "east"})
    assert cleared["caches_to_clear"] == []


def check_slow_reader(form):
    """What east has read of the old version isn't followed by any of the new."""
    edit("PUT", f"/forms/{form}", 200, {"reuse_seconds": 3600})
    old, new = (upload(form, "form.pdf", byte * SIZE)["id"] for byte in [b"o", b"n"])
    edit("POST", f"/forms/{form}/changes", 201, {"versions": [old]})
    east, began = begin(form, {"x-cache-key": key}), time.time()
    edit("POST", f"/forms/{form}/changes", 201, {"versions": [new], "at": time_text(began + 2)})

    received = bytearray()
    with contextlib.suppress(ConnectionResetError):
        while piece := east.read(25_000):
            received += piece
            if time.time() < began + 4:
                time.sleep(0.1)

    assert len(received) < SIZE and set(received) == set(b"o")
    assert begin(form, {"x-cache-key": key}).read() == b"n" * SIZE


os.environ["STET_MEMORY"] = "320M"
with running():
    add_fillers()
    key = edit("POST", "/caches", 201, {"name": "east", "how_to_clear": "Ask"})["key"]
    check_slow_reader("w7")
    check("w4", is_release=False, meanwhile=lambda: None)
    check("w9", is_release=True, meanwhile=lambda: None)
    check("w2", is_release=False, meanwhile=overfill_store)
