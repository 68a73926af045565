#!/usr/bin/env python3
"""Takes a release to every limit at once, with the longest names and remarks."""
import time
from concurrent.futures import ThreadPoolExecutor

from helpers.service import EDITOR, call, edit, kill_and_restart, running
from helpers.steps import (
    FAR_OFF, IMMEDIATELY, LONGEST_REMARK, MAX_RELEASE_FILES, MAX_RELEASE_FORMS, WHEN_COPIES_EXPIRE,
    add_forms, fetch_paths_everywhere, longest_name, register_every_cache, report_path,
    schedule_release, timing, upload_parts,
)

forms = [longest_name(n) for n in range(MAX_RELEASE_FORMS)]
files = [longest_name(n) for n in range(MAX_RELEASE_FILES // MAX_RELEASE_FORMS)]
paths = sorted(f"/files/{form}/{file}" for form in forms for file in files)


def check_listed(report, names):
    listed = report["caches_to_clear"]
    assert [cache["name"] for cache in listed] == names
    assert all(cache["paths"] == paths for cache in listed)
    assert all(cache["how_to_clear"] == LONGEST_REMARK for cache in listed)
    assert [part["form"] for part in report["parts"]] == sorted(forms)


def while_downloading(method, path, status, body=None):
    """Makes an editor's request, and checks that another form is served throughout."""
    began = time.time()
    with ThreadPoolExecutor(1) as pool:
        reply = pool.submit(edit, method, path, status, body)
        while not reply.done():
            call("GET", "/files/other/form.pdf", 200)
            time.sleep(0.05)
    print(f"{method} {path}: {time.time() - began:.1f} s")
    return reply.result()


with running():
    keys = register_every_cache()
    names = sorted(keys)
    add_forms(forms + ["other"])
    schedule_release(upload_parts(["other"], ["form.pdf"]), WHEN_COPIES_EXPIRE)
    schedule_release(upload_parts(forms, files), WHEN_COPIES_EXPIRE)
    fetch_paths_everywhere(paths, keys)

    body = {"forms": upload_parts(forms, files), **timing(IMMEDIATELY)}
    check_listed(while_downloading("POST", "/releases", 201, body), names)
    fetch_paths_everywhere(paths, keys)

    # With no time, this waits a day for the copies of 2,000 old versions.
    pending = while_downloading("POST", "/releases", 201, {"forms": upload_parts(forms, files)})
    while_downloading("PATCH", f"/releases/{pending['id']}", 200, timing(FAR_OFF))

    body = {"reason": LONGEST_REMARK, "forms": [{"form": form, "files": files} for form in forms]}
    report = while_downloading("POST", "/withdrawals", 201, body)
    check_listed(report, names)
    assert [change["form"] for change in report["later_changes"]] == sorted(forms)

    path = f"/releases/{report['id']}"
    check_listed(while_downloading("POST", f"{path}/clearings", 200, {"cache": names[0]}), names[1:])
    kill_and_restart()
    check_listed(while_downloading("GET", path, 200), names[1:])
    for withdrawn in paths:
        call("GET", withdrawn, 410)

    # A part is still reported on and cleared alone.
    part = report["parts"][0]
    clearings = report_path(part, part["form"]) + "/clearings"
    alone = edit("POST", clearings, 200, {"cache": names[1]})
    assert len(alone["old_versions"]) == 2 * len(files)
    assert [cache["name"] for cache in alone["caches_to_clear"]] == names[2:]

    assert len(edit("GET", "/releases?limit=200", 200)["releases"]) == 5
    call("DELETE", f"/releases/{pending['id']}", 204, headers=EDITOR)
