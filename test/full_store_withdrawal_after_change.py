#!/usr/bin/env python3
"""Withdraws forms whose first files were published by a change that fell due on a full store."""
import os
import time

from helpers.filling import add_fillers, overfill_store
from helpers.service import call, edit, kill_and_restart, running
from helpers.steps import add_forms, longest_name, schedule, upload_drafts, wait_until_due


def check_withdrawn():
    for form, files in files_of.items():
        for file in files:
            call("GET", f"/files/{form}/{file}", 410)


files_of = {longest_name(size): [longest_name(n) for n in range(size)] for size in [600, 800, 2000]}
os.environ["STET_MEMORY"] = "1G"
with running():
    add_fillers()
    add_forms(files_of)
    for form, files in files_of.items():
        drafts = upload_drafts(form, files)
        last_change = schedule(form, drafts, time.time() + 10)

    # A change isn't saved until its form is asked about, so filling the store may outlast its time.
    for form in files_of:
        overfill_store()
        wait_until_due(last_change)
        edit("POST", f"/forms/{form}/withdrawals", 201, {"reason": "x" * 2000})

    check_withdrawn()
    kill_and_restart()
    check_withdrawn()
