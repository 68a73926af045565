#!/usr/bin/env python3
"""Downloads a file within the millisecond of each change's time. A scene's requests take longer."""
import itertools
import math
import time

from helpers.service import add_forms, call, edit, running, time_text, upload


def schedule(draft, at, is_release):
    part = {"versions": [draft]}
    path = "/releases" if is_release else "/forms/w4/changes"
    body = {"forms": [{"form": "w4", **part}]} if is_release else part
    edit("POST", path, 201, {**body, "at": time_text(at)})


with running():
    add_forms(["w4"])
    east = {"x-cache-key": edit("POST", "/caches", 201, {"name": "east", "how_to_clear": "Ask"})["key"]}
    edit("POST", "/forms/w4/changes", 201, {"versions": [upload("w4", "form.pdf", b"-1")["id"]]})

    downloaders = [("", {}), ("", east), ("?from=mail", east)]
    cases = list(itertools.product([0, 1, 10, 250, 500, 999], [False, True], downloaders))
    drafts = [upload("w4", "form.pdf", b"%d" % n)["id"] for n in range(len(cases))]
    start = math.ceil(time.time()) + 4
    times = [start + n * 0.1 + microseconds / 1e6 for n, (microseconds, _, _) in enumerate(cases)]
    for draft, at, (_, is_release, _) in zip(drafts, times, cases):
        schedule(draft, at, is_release)

    for n, (microseconds, _, (query, headers)) in enumerate(cases):
        time.sleep(max(times[n] + 0.00001 - time.time(), 0))
        response, content = call("GET", f"/files/w4/form.pdf{query}", 200, headers=headers)
        assert int(content) >= n, f"{microseconds} us into a millisecond, {n} was still {content}"
        assert query or "max-age" in response.headers["cdn-cache-control"]
