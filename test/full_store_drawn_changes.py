#!/usr/bin/env python3
"""Has changes of drawn shapes fall due on a store that has no room at all. SEED draws others."""
import os
import random
import time

from helpers.filling import add_fillers, overfill_store
from helpers.service import call, edit, kill_and_restart, running
from helpers.steps import (
    IMMEDIATELY, LONGEST_REMARK, add_change, add_forms, fetch_everywhere, longest_name,
    register_cache, report_path, schedule, upload_drafts, wait_until_due,
)

draw = random.Random(os.environ.get("SEED", "1"))


class Form:
    """It has files that are served, withdrawn or new, and changes that are about to be due."""

    def __init__(self, number):
        name_of = draw.choice([str, longest_name, longest_name])
        self.name = name_of(number)
        files = [name_of(n) for n in range(draw.choice([1, 2, 10, 50, draw.randint(50, 300)]))]
        self.held = draw.choice([[], some_of(files), files])
        self.caches = some_of(sorted(keys))

        add_forms([self.name])
        for _ in range(draw.randint(1, 3) if self.held else 0):
            add_change(self.name, self.held, IMMEDIATELY)
            fetch_everywhere(self.name, self.held, {name: keys[name] for name in self.caches})
        if self.held and draw.random() < 0.3:
            self.withdraw(some_of(self.held))

        listed = [draw.choice([files, some_of(files)]) for _ in range(draw.randint(1, 3))]
        drafts = [upload_drafts(self.name, each) for each in listed]
        due = time.time() + 10
        self.changes = [schedule(self.name, ids, due - i / 100) for i, ids in enumerate(drafts)]
        self.files = set(self.held).union(*listed)

    def withdraw(self, files=None):
        body = {"reason": LONGEST_REMARK, "files": files}
        edit("POST", f"/forms/{self.name}/withdrawals", 201, body)

    def check_report(self):
        for change in self.changes:
            report = edit("GET", report_path(change, self.name), 200)
            holders = self.caches if set(change["files"]) & set(self.held) else []
            assert [cache["name"] for cache in report["caches_to_clear"]] == sorted(holders)
            assert report["status"] == ("old_copies_remain" if holders else "complete")

    def check_changes(self):
        changes = edit("GET", f"/forms/{self.name}/changes", 200)["changes"]
        assert not any(change["is_pending"] for change in changes)

    def check_versions(self):
        versions = edit("GET", f"/forms/{self.name}/versions", 200)["versions"]
        assert all(version["stage"] != "scheduled" for version in versions)

    def check_clearings(self):
        for change in self.changes:
            path = report_path(change, self.name)
            for cache in self.caches:
                overfill_store()
                report = edit("POST", f"{path}/clearings", 200, {"cache": cache})
            assert report["status"] == "complete"

    def check_withdrawal(self):
        self.withdraw()
        for file in self.files:
            call("GET", f"/files/{self.name}/{file}", 410)


def some_of(items):
    return draw.sample(items, draw.randint(1, len(items)))


os.environ["STET_MEMORY"] = "320M"
with running():
    add_fillers()
    keys = {name: register_cache(name) for name in ["east", "north", "west"]}

    # Rows that were read back from the disk may take other sizes than those that were just saved.
    forms = [Form(number) for number in range(20)]
    kill_and_restart()
    forms += [Form(number) for number in range(20, 40)]

    # A change isn't saved until its form is asked about, so filling the store may outlast its time.
    overfill_store()
    wait_until_due(forms[-1].changes[0])  # It's the last to fall due.
    for form in forms:
        checks = [form.check_changes, form.check_versions, form.check_report, form.check_clearings]
        for check in [check for check in checks if draw.random() < 0.3] + [form.check_withdrawal]:
            overfill_store()
            check()
