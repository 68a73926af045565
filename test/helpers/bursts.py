"""Has many people download at once, when a change is due that nobody has asked about yet."""
import contextlib
import http.client
import os
import socket
import time

from .filling import add_fillers, overfill_store
from .service import running
from .steps import (
    IMMEDIATELY, add_change, add_forms, fetch_everywhere, register_every_cache, schedule,
    upload_drafts, wait_until_due,
)


def check_bursts(memory, file_count, name_of):
    """Tries a missing file while the store has room, and then a new version once it's full."""
    os.environ["STET_MEMORY"] = memory
    form, files = name_of("w"), [name_of(n) for n in range(file_count)]
    with running():
        add_fillers()
        add_forms([form, "other"])
        add_change("other", ["form.pdf"], IMMEDIATELY, b"other")
        add_change(form, files, IMMEDIATELY, b"old")
        fetch_everywhere(form, files, register_every_cache("c{}".format, "Ask"))
        drafts = upload_drafts(form, files, b"new")
        wait_until_due(schedule(form, drafts, time.time() + 5))

        # A 404 saves nothing, so the change is still due when the store has been filled.
        for _ in range(2):
            assert {status for status, _ in burst(f"/files/{form}/missing")} == {404}
        overfill_store()
        for _ in range(2):
            assert set(burst(f"/files/{form}/{files[-1]}")) == {(200, b"new")}


def burst(path):
    """Returns the status and the body of 400 downloads, which mustn't hold up another form's."""
    with contextlib.ExitStack() as opened:

        def ask(path):
            connection = socket.create_connection(("127.0.0.1", os.environ["PORT"]), 120)
            opened.enter_context(connection)
            connection.sendall(f"GET {path} HTTP/1.1\r\nhost: localhost\r\n\r\n".encode())
            return connection

        began = time.time()
        asked = [ask(path) for _ in range(400)]
        time.sleep(0.3)
        other = reply_on(ask("/files/other/form.pdf"))
        replies = list(map(reply_on, asked))
        seconds = time.time() - began

    print(f"{seconds:.2f} s")
    assert other == (200, b"other") and seconds < 3, (other, seconds)
    return replies


def reply_on(connection):
    response = http.client.HTTPResponse(connection)
    response.begin()
    return response.status, response.read()
