#!/usr/bin/env python3
"""Downloads a file within the millisecond of each change's time. A scene's requests take longer."""
import itertools
import math
import time

from helpers.service import call, running, sleep_until
from helpers.steps import (
    WHEN_COPIES_EXPIRE, add_change, add_forms, register_cache, schedule_either, upload,
)

with running():
    add_forms(["w4"])
    east = {"x-cache-key": register_cache("east")}
    add_change("w4", ["form.pdf"], WHEN_COPIES_EXPIRE, b"-1")

    downloaders = [("", {}), ("", east), ("?from=mail", east)]
    cases = list(itertools.product([0, 1, 10, 250, 500, 999], [False, True], downloaders))
    drafts = [upload("w4", "form.pdf", b"%d" % n)["id"] for n in range(len(cases))]
    start = math.ceil(time.time()) + 4
    times = [start + n * 0.1 + microseconds / 1e6 for n, (microseconds, _, _) in enumerate(cases)]
    for draft, at, (_, is_release, _) in zip(drafts, times, cases):
        schedule_either("w4", [draft], at, is_release)

    for n, (microseconds, _, (query, headers)) in enumerate(cases):
        sleep_until(times[n] + 0.00001)
        response, content = call("GET", f"/files/w4/form.pdf{query}", 200, headers=headers)
        assert int(content) >= n, f"{microseconds} us into a millisecond, {n} was still {content}"
        assert query or "max-age" in response.headers["cdn-cache-control"]
