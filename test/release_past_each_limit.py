#!/usr/bin/env python3
"""Takes a release just past each of its limits, by each route that can make one larger."""
import time

from helpers.service import call, edit, running
from helpers.steps import (
    FAR_OFF, IMMEDIATELY, MAX_RELEASE_FILES, MAX_RELEASE_FORMS, add_forms, schedule_release, timing,
    upload_parts, wait_until_due,
)


def check_too_large(method, path, body):
    assert edit(method, path, 409, body)["error"] == "release_too_large"


def check_release(parts, extra):
    """`parts` are at a limit, so `extra` only fits in place of one of them. Publishes them all."""
    check_too_large("POST", "/releases", {"forms": parts + [extra], **timing(FAR_OFF)})
    path = "/releases/" + schedule_release(parts, FAR_OFF)["id"]
    check_too_large("PUT", f"{path}/forms/{extra['form']}", {"versions": extra["versions"]})
    edit("PUT", f"{path}/forms/{parts[0]['form']}", 200, {"versions": parts[0]["versions"]})
    edit("PATCH", path, 200, timing(IMMEDIATELY))

    # Nothing applies this change until a withdrawal has to count its file.
    wait_until_due(schedule_release([extra], time.time() + 2))


def withdrawal(forms):
    return {"reason": "A misprint", "forms": forms}


def most_forms():
    forms = [f"w{n}" for n in range(MAX_RELEASE_FORMS + 1)]
    add_forms(forms)
    *parts, extra = upload_parts(forms, ["form.pdf"])
    check_release(parts, extra)

    listed = [{"form": form} for form in forms]
    check_too_large("POST", "/withdrawals", withdrawal(listed))
    call("GET", "/files/w0/form.pdf", 200)
    edit("POST", "/withdrawals", 201, withdrawal(listed[1:]))


def most_files():
    files = [f"f{n}" for n in range(MAX_RELEASE_FILES)]
    add_forms(["wide", "narrow"])
    check_release(upload_parts(["wide"], files), *upload_parts(["narrow"], files[:1]))

    for wide in [{"form": "wide"}, {"form": "wide", "files": files}]:
        check_too_large("POST", "/withdrawals", withdrawal([wide, {"form": "narrow"}]))
    call("GET", "/files/wide/f0", 200)

    # A file that's named twice counts once.
    twice = {"form": "wide", "files": files[1:] * 2}
    edit("POST", "/withdrawals", 201, withdrawal([twice, {"form": "narrow"}]))
    call("GET", "/files/wide/f0", 200)
    call("GET", "/files/narrow/f0", 410)


with running():
    most_forms()
    most_files()
