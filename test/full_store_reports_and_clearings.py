#!/usr/bin/env python3
"""Reports on and clears changes and a release that fell due on a full store."""
import os
import time

from helpers.filling import add_fillers, overfill_store
from helpers.service import edit, running
from helpers.steps import (
    WHEN_COPIES_EXPIRE, add_forms, fetch_everywhere, register_cache, report_path, schedule,
    schedule_release, upload_parts, wait_until_due,
)


def set_up(forms, count):
    """Has east fetch that many files of each form, and schedules new versions of them all."""
    files = [f"f{n}" for n in range(count)]
    add_forms(forms, 3600)
    schedule_release(upload_parts(forms, files), WHEN_COPIES_EXPIRE)
    for form in forms:
        fetch_everywhere(form, files, {"east": key})

    parts, at = upload_parts(forms, files), time.time() + 10
    if len(forms) == 1:
        return forms, files, schedule(forms[0], parts[0]["versions"], at)
    return forms, files, schedule_release(parts, at)


def check(forms, files, scheduled):
    overfill_store()
    wait_until_due(scheduled)

    path = report_path(scheduled, forms[0])
    report = edit("GET", path, 200)
    assert report["status"] == "old_copies_remain"
    assert report["reaches_everyone_at"] == scheduled["reaches_everyone_at"] > scheduled["at"]
    [cache] = report["caches_to_clear"]
    assert cache["name"] == "east"
    assert sorted(cache["paths"]) == sorted(f"/files/{a}/{b}" for a in forms for b in files)

    for form in forms:
        changes = edit("GET", f"/forms/{form}/changes", 200)["changes"]
        assert [change["is_pending"] for change in changes] == [False, False]
        versions = edit("GET", f"/forms/{form}/versions?limit=200", 200)["versions"]
        assert [v["stage"] for v in versions] == ["current"] * len(files) + ["replaced"] * len(files)

    overfill_store()
    cleared = edit("POST", f"{path}/clearings", 200, {"cache": "east"})
    assert cleared["status"] == "complete"
    for form in forms:
        overfill_store()
        edit("POST", f"/forms/{form}/withdrawals", 201, {"reason": "x" * 2000})


os.environ["STET_MEMORY"] = "256M"
with running():
    add_fillers()
    key = register_cache("east")
    cases = [
        set_up([f"{name}-{count}" for name in names], count)
        for names in [["w4"], ["w2", "w9"]]
        for count in [2, 50]
    ]

    # A change isn't saved until its form is asked about, so filling the store may outlast its time.
    for case in cases:
        check(*case)
