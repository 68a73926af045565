#!/usr/bin/env python3
"""Reports on and clears changes and a release that fell due on a full store."""
import datetime
import os
import time

from helpers.filling import add_fillers, overfill_store
from helpers.service import edit, fetch_everywhere, running, time_text, upload_parts


def schedule(forms, count):
    """Has east fetch that many files of each form, and schedules new versions of them all."""
    files = [f"f{n}" for n in range(count)]
    for form in forms:
        edit("PUT", f"/forms/{form}", 200, {"reuse_seconds": 3600})
    edit("POST", "/releases", 201, {"forms": upload_parts(forms, files)})
    for form in forms:
        fetch_everywhere(form, files, {"east": key})

    parts, at = upload_parts(forms, files), time_text(time.time() + 10)
    if len(forms) == 1:
        path, body = f"/forms/{forms[0]}/changes", {"versions": parts[0]["versions"], "at": at}
    else:
        path, body = "/releases", {"forms": parts, "at": at}
    return forms, files, path, edit("POST", path, 201, body)


def check(forms, files, path, scheduled):
    overfill_store()
    due = datetime.datetime.fromisoformat(scheduled["at"].replace("Z", "+00:00")).timestamp()
    time.sleep(max(due + 0.1 - time.time(), 0))

    report = edit("GET", f"{path}/{scheduled['id']}", 200)
    assert report["status"] == "old_copies_remain"
    assert report["reaches_everyone_at"] == scheduled["reaches_everyone_at"] > scheduled["at"]
    [cache] = report["caches_to_clear"]
    assert cache["name"] == "east"
    assert sorted(cache["paths"]) == sorted(f"/files/{a}/{b}" for a in forms for b in files)

    for form in forms:
        changes = edit("GET", f"/forms/{form}/changes", 200)["changes"]
        assert [change["is_pending"] for change in changes] == [False, False]
        versions = edit("GET", f"/forms/{form}/versions?limit=200", 200)["versions"]
        assert [v["stage"] for v in versions] == ["current"] * len(files) + ["replaced"] * len(files)

    overfill_store()
    cleared = edit("POST", f"{path}/{scheduled['id']}/clearings", 200, {"cache": "east"})
    assert cleared["status"] == "complete"
    for form in forms:
        overfill_store()
        edit("POST", f"/forms/{form}/withdrawals", 201, {"reason": "x" * 2000})


os.environ["STET_MEMORY"] = "256M"
with running():
    add_fillers()
    key = edit("POST", "/caches", 201, {"name": "east", "how_to_clear": "Ask"})["key"]
    cases = [
        schedule([f"{name}-{count}" for name in names], count)
        for names in [["w4"], ["w2", "w9"]]
        for count in [2, 50]
    ]

    # A change isn't saved until its form is asked about, so filling the store may outlast its time.
    for case in cases:
        check(*case)
