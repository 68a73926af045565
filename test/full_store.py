#!/usr/bin/env python3
"""Withdraws 300 forms at once, when the store has used its share of memory."""
import json
import os

from service import (
    EDITOR, LONGEST_REMARK, add_forms, call, edit, kill_and_restart, running, upload_parts,
)


def publish(forms, files=("form.pdf", "sheet.pdf")):
    add_forms(forms)
    edit("POST", "/releases", 201, {"forms": upload_parts(forms, files)})


def withdrawal(forms, reason):
    return {"reason": reason, "forms": [{"form": form} for form in forms]}


def fill_store(fillers):
    """Each part of a withdrawal keeps the reason, so that's a quick way to use memory."""
    body = json.dumps(withdrawal(fillers, LONGEST_REMARK)).encode()
    while (status := call("POST", "/withdrawals", None, body, EDITOR)[0].status) == 201:
        pass
    assert status == 507


os.environ["STET_MEMORY"] = "256M"
with running():
    forms, fillers = [f"w{n}" for n in range(300)], [f"filler-{n}" for n in range(20)]

    # Half of the forms spend their spare room, which is refilled as the server starts.
    publish(forms[:150])
    edit("POST", "/withdrawals", 201, withdrawal(forms[:150], "An earlier misprint"))
    kill_and_restart()
    publish(forms + fillers)
    publish(forms[:1], [f"f{n}" for n in range(400)])

    fill_store(fillers)
    edit("POST", "/withdrawals", 201, withdrawal(forms, LONGEST_REMARK))
    for form in forms:
        call("GET", f"/files/{form}/form.pdf", 410)
