#!/usr/bin/env python3
"""Withdraws forms of each shape, when the store has used its share of memory."""
import json
import os
import time

from helpers.filling import add_fillers, fill_store, withdrawal
from helpers.service import (
    EDITOR, LONGEST_REMARK, MAX_PENDING, MAX_VERSIONS, add_forms, call, edit, fetch_everywhere,
    in_parallel, kill_and_restart, longest_name, running, time_text, upload, upload_parts,
)

files_of = {}


def publish(forms, files=("form.pdf", "sheet.pdf")):
    add_forms(forms)
    edit("POST", "/releases", 201, {"forms": upload_parts(forms, files)})
    files_of.update({form: files for form in forms})


def add_change(form, files, timing):
    drafts = in_parallel(lambda file: upload(form, file)["id"], files)
    edit("POST", f"/forms/{form}/changes", 201, {"versions": drafts, **timing})
    files_of[form] = files


def check_withdrawal(*forms):
    """Fills the store, since the last withdrawal may have made room, and withdraws these forms."""
    fill_store()
    if len(forms) == 1:
        body = json.dumps({"reason": LONGEST_REMARK}).encode()
        headers = {**EDITOR, "idempotency-key": forms[0]}
        call("POST", f"/forms/{forms[0]}/withdrawals", 201, body, headers)
    else:
        edit("POST", "/withdrawals", 201, withdrawal(forms))

    for form in forms:
        for file in files_of[form]:
            call("GET", f"/files/{form}/{file}", 410)


# A request to a full store may use 1/72 of this, which is enough for the widest form.
os.environ["STET_MEMORY"] = "640M"
with running():
    key = edit("POST", "/caches", 201, {"name": "edge", "how_to_clear": "Ask"})["key"]
    many = [f"w{n}" for n in range(300)]
    add_fillers()
    publish(many)
    publish(many[:1], [f"f{n}" for n in range(400)])
    for form, count in [("first", 2), ("second", 50), ("third", 50), ("fourth", 500)]:
        publish([form], [f"f{n}" for n in range(count)])
    publish(["twice"], [f"f{n}" for n in range(50)])

    widest, deepest = longest_name("widest"), longest_name("deepest")
    add_forms([widest, deepest])
    add_change(widest, [longest_name(n) for n in range(MAX_VERSIONS)], {"immediately": True})

    # The withdrawal will have to apply 100 changes, which each list 130 old versions.
    for _ in range(130):
        add_change(deepest, ["form.pdf"], {"immediately": True})
        fetch_everywhere(deepest, ["form.pdf"], {"edge": key})
    due = time.time() + 30
    for i in range(MAX_PENDING):
        add_change(deepest, ["form.pdf"], {"at": time_text(due + i / 1000)})

    # A withdrawal from before the store fills doesn't use up the form's turn.
    early = {"reason": "A misprint", "forms": [{"form": "twice", "files": ["f0"]}]}
    edit("POST", "/withdrawals", 201, early)
    for forms in [["twice"], ["first"], ["second"], ["third", "fourth"], many, [widest]]:
        check_withdrawal(*forms)

    time.sleep(max(due + 0.2 - time.time(), 0))
    check_withdrawal(deepest)
    fill_store()
    call("DELETE", "/caches/edge", 204, headers=EDITOR)

    # With more memory, the room that was spent is set aside again as the server starts.
    os.environ["STET_MEMORY"] = "720M"
    kill_and_restart()
    time.sleep(5)
    check_withdrawal("third", "fourth")
