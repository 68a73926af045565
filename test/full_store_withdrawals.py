#!/usr/bin/env python3
"""Withdraws forms of each shape, when the store has used its share of memory."""
import json
import os
import time

from helpers.filling import add_fillers, fill_store, withdrawal
from helpers.service import EDITOR, call, edit, kill_and_restart, running
from helpers.steps import (
    IMMEDIATELY, LONGEST_REMARK, MAX_PENDING, MAX_VERSIONS, WHEN_COPIES_EXPIRE, add_change,
    add_forms, fetch_everywhere, longest_name, register_cache, schedule_release, upload_parts,
    wait_until_due,
)

files_of = {}


def publish(forms, files=("form.pdf", "sheet.pdf")):
    add_forms(forms)
    schedule_release(upload_parts(forms, files), WHEN_COPIES_EXPIRE)
    files_of.update({form: files for form in forms})


def check_withdrawal(*forms):
    """Fills the store, since the last withdrawal may have made room, and withdraws these forms."""
    fill_store()
    if len(forms) == 1:
        body = json.dumps({"reason": LONGEST_REMARK}).encode()
        headers = {**EDITOR, "idempotency-key": forms[0]}
        call("POST", f"/forms/{forms[0]}/withdrawals", 201, body, headers)
    else:
        edit("POST", "/withdrawals", 201, withdrawal(forms))

    for form in forms:
        for file in files_of[form]:
            call("GET", f"/files/{form}/{file}", 410)


# A request to a full store may use 1/72 of this, which is enough for the widest form.
os.environ["STET_MEMORY"] = "640M"
with running():
    key = register_cache("edge")
    many = [f"w{n}" for n in range(300)]
    add_fillers()
    publish(many)
    publish(many[:1], [f"f{n}" for n in range(400)])
    for form, count in [("first", 2), ("second", 50), ("third", 50), ("fourth", 500)]:
        publish([form], [f"f{n}" for n in range(count)])
    publish(["twice"], [f"f{n}" for n in range(50)])

    widest, deepest = longest_name("widest"), longest_name("deepest")
    add_forms([widest, deepest])
    files_of[widest] = [longest_name(n) for n in range(MAX_VERSIONS)]
    files_of[deepest] = ["form.pdf"]
    add_change(widest, files_of[widest], IMMEDIATELY)

    # The withdrawal will have to apply 100 changes, which each list 130 old versions.
    for _ in range(130):
        add_change(deepest, ["form.pdf"], IMMEDIATELY)
        fetch_everywhere(deepest, ["form.pdf"], {"edge": key})
    due = time.time() + 30
    for i in range(MAX_PENDING):
        last_change = add_change(deepest, ["form.pdf"], due + i / 1000)

    # A withdrawal from before the store fills doesn't use up the form's turn.
    early = {"reason": "A misprint", "forms": [{"form": "twice", "files": ["f0"]}]}
    edit("POST", "/withdrawals", 201, early)
    for forms in [["twice"], ["first"], ["second"], ["third", "fourth"], many, [widest]]:
        check_withdrawal(*forms)

    wait_until_due(last_change)
    check_withdrawal(deepest)
    fill_store()
    call("DELETE", "/caches/edge", 204, headers=EDITOR)

    # With more memory, the room that was spent is set aside again as the server starts.
    os.environ["STET_MEMORY"] = "720M"
    kill_and_restart()
    time.sleep(5)
    check_withdrawal("third", "fourth")
