#!/usr/bin/env python3
"""Runs the built server at its limits, on real sockets and files, and kills it along the way."""
import os
import time

from helpers.service import call, edit, in_parallel, kill_and_restart, running
from helpers.steps import (
    IMMEDIATELY, LONGEST_REMARK, MAX_CACHES, MAX_FILE_BYTES, MAX_PENDING, MAX_VERSIONS,
    WHEN_COPIES_EXPIRE, add_change, add_forms, longest_name, register_every_cache, report_path,
    schedule, upload, upload_drafts, wait_until_due,
)


def largest_file():
    content = os.urandom(MAX_FILE_BYTES)
    add_forms(["big"], 31_536_000)
    upload("big", "form.pdf", content + b"x", 413)
    add_change("big", ["form.pdf"], WHEN_COPIES_EXPIRE, content)
    response, received = call("GET", "/files/big/form.pdf", 200)
    assert received == content and response.headers["content-type"] == "application/pdf"
    assert "public, max-age=3153" in response.headers["cache-control"]


def most_caches():
    def fetch(key):
        for file in files:
            call("GET", f"/files/popular/{file}", 200, headers={"x-cache-key": key})

    files = ["form.pdf", "sheet.pdf"]
    add_forms(["popular"], 3600)
    add_change("popular", files, WHEN_COPIES_EXPIRE)
    in_parallel(fetch, register_every_cache("c{}".format, "x" * 2000).values())

    kill_and_restart()
    report = edit("POST", "/forms/popular/withdrawals", 201, {"reason": "A misprint"})
    assert len(report["caches_to_clear"]) == MAX_CACHES
    path = report_path(report, "popular") + "/clearings"
    assert len(edit("POST", path, 200, {"cache": "c7"})["caches_to_clear"]) == MAX_CACHES - 1


def most_versions():
    """Every version is scheduled for one moment, so a single download has to apply them all."""
    add_forms(["wide"], 3600)
    spare, *drafts = upload_drafts("wide", [f"f{n}" for n in range(MAX_VERSIONS)])
    assert upload("wide", "extra", status=409)["error"] == "too_many_versions"
    upload("popular", "extra")  # Another form still has room.

    at = time.time() + 15
    for i in range(MAX_PENDING):
        change = schedule("wide", drafts[i::MAX_PENDING], at)
    schedule("wide", [spare], at, status=409)

    wait_until_due(change)
    response, _ = call("GET", "/files/wide/f1", 200)
    assert "max-age" in response.headers["cache-control"]
    report = edit("POST", "/forms/wide/withdrawals", 201, {"reason": "All wrong"})
    assert len(report["old_versions"]) == len(drafts) and report["status"] == "old_copies_remain"


def longest_requests():
    """One change lists all of a form's drafts, and one withdrawal names all their files."""
    files = [longest_name(n) for n in range(MAX_VERSIONS)]
    add_forms(["long"], 3600)
    add_change("long", files, IMMEDIATELY)
    edit("POST", "/forms/long/withdrawals", 201, {"reason": LONGEST_REMARK, "files": files})
    call("GET", f"/files/long/{files[-1]}", 410)


with running():
    for check in [largest_file, longest_requests, most_caches, most_versions]:
        began = time.time()
        check()
        print(f"{check.__name__}: {time.time() - began:.1f} s")
