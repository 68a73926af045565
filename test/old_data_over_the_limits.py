#!/usr/bin/env python3
"""Opens data that's over today's limits.

The program saved it when they were higher. It has the caches c0 to c100, and a form w4 with 2,001
versions of form.pdf, of which one is served and has been fetched by every cache.
"""
import os
import tarfile

from helpers.service import EDITOR, call, edit, kill_and_restart, running
from helpers.steps import (
    add_forms, check_no_room_for_cache, fetch_everywhere, register_cache, report_path, upload,
)


def all_versions():
    versions, cursor = [], ""
    while cursor is not None:
        page = edit("GET", f"/forms/w4/versions?limit=200&from={cursor}", 200)
        versions += page["versions"]
        cursor = page.get("next")
    return versions


with tarfile.open(os.path.join(os.path.dirname(__file__), "fixtures/over_the_limits.tar.xz")) as old:
    old.extractall()

with running():
    names = [cache["name"] for cache in edit("GET", "/caches", 200)["caches"]]
    assert names == sorted(f"c{n}" for n in range(101))
    assert len({version["id"] for version in all_versions()}) == 2001

    [change] = edit("GET", "/forms/w4/changes", 200)["changes"]
    assert "release" not in change
    assert "release" not in edit("GET", report_path(change, "w4"), 200)
    assert edit("GET", "/releases", 200)["releases"] == []

    check_no_room_for_cache()
    assert upload("w4", "form.pdf", status=409)["error"] == "too_many_versions"
    add_forms(["w9"], 60)
    upload("w9", "form.pdf")

    # The saved promises run out one day, so every cache takes a new one.
    keys = {name: edit("POST", f"/caches/{name}/key", 200)["key"] for name in names}
    fetch_everywhere("w4", ["form.pdf"], keys)
    assert call("GET", "/files/w4/form.pdf", 200)[1] == b"old"

    report = edit("POST", "/forms/w4/withdrawals", 201, {"reason": "A misprint"})
    assert [cache["name"] for cache in report["caches_to_clear"]] == names
    kill_and_restart()
    call("GET", "/files/w4/form.pdf", 410)
    assert len(all_versions()) == 2001

    release = edit("POST", "/withdrawals", 201, {"reason": "Again", "forms": [{"form": "w4"}]})
    assert [cache["name"] for cache in release["caches_to_clear"]] == names

    # A cache from before they had ids is removed, and its name makes a new one, which holds nothing.
    call("DELETE", "/caches/c0", 204, headers=EDITOR)
    check_no_room_for_cache("c0")  # There are still 100.
    path = f"/releases/{release['id']}"
    edit("POST", f"{path}/clearings", 200, {"cache": "c1"})
    call("DELETE", "/caches/c1", 204, headers=EDITOR)
    register_cache("c0")
    kill_and_restart()
    call("GET", "/files/w4/form.pdf", 403, headers={"x-cache-key": keys["c0"]})
    report = edit("POST", f"{path}/clearings", 200, {"cache": "c0"})
    assert [cache["name"] for cache in report["caches_to_clear"]] == names[2:]
    assert report["public_copies_valid_until"] >= release["caches_to_clear"][0]["valid_until"]
