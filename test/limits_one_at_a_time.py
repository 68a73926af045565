#!/usr/bin/env python3
"""Runs the built server at its limits, on real sockets and files, and kills it along the way."""
import os
import time

from helpers.service import (
    LONGEST_REMARK, MAX_CACHES, MAX_FILE_BYTES, MAX_PENDING, MAX_VERSIONS, call, edit, in_parallel,
    kill_and_restart, longest_name, running, time_text, upload,
)


def largest_file():
    content = os.urandom(MAX_FILE_BYTES)
    edit("PUT", "/forms/big", 200, {"reuse_seconds": 31_536_000})
    upload("big", "form.pdf", content + b"x", 413)
    edit("POST", "/forms/big/changes", 201, {"versions": [upload("big", "form.pdf", content)["id"]]})
    response, received = call("GET", "/files/big/form.pdf", 200)
    assert received == content and response.headers["content-type"] == "application/pdf"
    assert "public, max-age=3153" in response.headers["cache-control"]


def most_caches():
    def register(number, status=201):
        return edit("POST", "/caches", status, {"name": f"c{number}", "how_to_clear": "x" * 2000})

    def fetch(cache):
        for file in files:
            call("GET", f"/files/popular/{file}", 200, headers={"x-cache-key": cache["key"]})

    files = ["form.pdf", "sheet.pdf"]
    edit("PUT", "/forms/popular", 200, {"reuse_seconds": 3600})
    drafts = [upload("popular", file)["id"] for file in files]
    edit("POST", "/forms/popular/changes", 201, {"versions": drafts})
    in_parallel(fetch, in_parallel(register, range(MAX_CACHES)))
    assert register(MAX_CACHES, 409)["error"] == "too_many_caches"

    kill_and_restart()
    report = edit("POST", "/forms/popular/withdrawals", 201, {"reason": "A misprint"})
    assert len(report["caches_to_clear"]) == MAX_CACHES
    path = f"/forms/popular/changes/{report['id']}/clearings"
    assert len(edit("POST", path, 200, {"cache": "c7"})["caches_to_clear"]) == MAX_CACHES - 1


def most_versions():
    """Every version is scheduled for one moment, so a single download has to apply them all."""
    edit("PUT", "/forms/wide", 200, {"reuse_seconds": 3600})
    spare, *drafts = in_parallel(lambda n: upload("wide", f"f{n}")["id"], range(MAX_VERSIONS))
    assert upload("wide", "extra", status=409)["error"] == "too_many_versions"
    upload("popular", "extra")  # Another form still has room.

    at = time.time() + 15
    at_text = time_text(at)
    for i in range(MAX_PENDING):
        edit("POST", "/forms/wide/changes", 201, {"versions": drafts[i::MAX_PENDING], "at": at_text})
    edit("POST", "/forms/wide/changes", 409, {"versions": [spare], "at": at_text})

    time.sleep(max(at - time.time(), 0) + 0.1)
    response, _ = call("GET", "/files/wide/f1", 200)
    assert "max-age" in response.headers["cache-control"]
    report = edit("POST", "/forms/wide/withdrawals", 201, {"reason": "All wrong"})
    assert len(report["old_versions"]) == len(drafts) and report["status"] == "old_copies_remain"


def longest_requests():
    """One change lists all of a form's drafts, and one withdrawal names all their files."""
    files = [longest_name(n) for n in range(MAX_VERSIONS)]
    edit("PUT", "/forms/long", 200, {"reuse_seconds": 3600})
    drafts = in_parallel(lambda file: upload("long", file)["id"], files)
    edit("POST", "/forms/long/changes", 201, {"versions": drafts, "immediately": True})
    edit("POST", "/forms/long/withdrawals", 201, {"reason": LONGEST_REMARK, "files": files})
    call("GET", f"/files/long/{files[-1]}", 410)


with running():
    for check in [largest_file, longest_requests, most_caches, most_versions]:
        began = time.time()
        check()
        print(f"{check.__name__}: {time.time() - began:.1f} s")
