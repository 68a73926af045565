#!/usr/bin/env python3
"""Downloads a file within the millisecond of each change's time. A scene's requests take longer."""
import math
import time

from service import add_forms, call, edit, running, time_text, upload

with running():
    add_forms(["w4"])
    drafts = [upload("w4", "form.pdf", b"%d" % n)["id"] for n in range(21)]
    edit("POST", "/forms/w4/changes", 201, {"versions": [drafts[0]], "immediately": True})
    start = math.ceil(time.time()) + 4
    times = {n: start + n * 0.05 + 0.00001 for n in range(1, 21)}
    for n, at in times.items():
        edit("POST", "/forms/w4/changes", 201, {"versions": [drafts[n]], "at": time_text(at)})

    for n, at in times.items():
        time.sleep(max(at + 0.00001 - time.time(), 0))
        served = int(call("GET", "/files/w4/form.pdf", 200)[1])
        assert served >= n, (served, n)
