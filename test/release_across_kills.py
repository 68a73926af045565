#!/usr/bin/env python3
"""Kills the built server while it schedules a release of 300 forms, and again once it has."""
import json
import time

from helpers.service import EDITOR, call, connect, edit, in_parallel, kill_and_restart, running
from helpers.steps import (
    FAR_OFF, WHEN_COPIES_EXPIRE, add_forms, schedule_release, timing, upload_parts,
)

forms = [f"w{n}" for n in range(300)]


def pending_releases(form):
    changes = edit("GET", f"/forms/{form}/changes", 200)["changes"]
    return [change["release"] for change in changes if change["is_pending"]]


def kill_while_scheduling(parts, delay):
    """Checks that all of the release was saved or none, and leaves none."""
    connection = connect()
    body = json.dumps({"forms": parts, **timing(FAR_OFF)})
    connection.request("POST", "/releases", body, EDITOR)
    time.sleep(delay)
    kill_and_restart()
    connection.close()

    listed = [each["id"] for each in edit("GET", "/releases", 200)["releases"] if each["is_pending"]]
    assert all(found == listed for found in in_parallel(pending_releases, forms))
    print(f"killed after {delay} s: {'saved' if listed else 'not saved'}")
    for id in listed:
        call("DELETE", f"/releases/{id}", 204, headers=EDITOR)


with running():
    add_forms(forms)
    schedule_release(upload_parts(forms, ["form.pdf"], b"old"), WHEN_COPIES_EXPIRE)
    parts = upload_parts(forms, ["form.pdf"], b"new")
    for delay in [0, 0.002, 0.004, 0.006, 0.008, 0.012, 0.025, 0.1]:
        kill_while_scheduling(parts, delay)

    due = time.time() + 5
    schedule_release(parts, due)
    kill_and_restart(not_before=due)
    for form in forms:
        assert call("GET", f"/files/{form}/form.pdf", 200)[1] == b"new"
