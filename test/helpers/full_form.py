"""Takes a form to every limit at once, with the longest names and remarks."""
import time

from .service import EDITOR, call, edit, running
from .steps import (
    IMMEDIATELY, LONGEST_REMARK, MAX_PENDING, MAX_VERSIONS, add_change, add_forms, fetch_everywhere,
    longest_name, register_every_cache, report_path, upload, wait_until_due,
)

FORM = longest_name("form")


def check_full_form(published, pending=(), names_files=False, downloads_first=True):
    """Checks that a full form is downloaded, changed on time, withdrawn, reported on and cleared.

    `published` and `pending` are changes, each given as the numbers of its files. Every cache
    fetches every version that's published. The pending changes then all fall due together, so one
    request has to apply them: a download, or else the withdrawal.
    """
    assert sum(map(len, [*published, *pending])) == MAX_VERSIONS and len(pending) <= MAX_PENDING
    with running():
        add_forms([FORM])
        keys = register_every_cache()

        held = set()
        for numbers in published:
            report = add_change(FORM, map(longest_name, numbers), IMMEDIATELY, b"old")
            fetch_everywhere(FORM, report["files"], keys)
            held.update(report["new_versions"])

        due = time.time() + 5 + len(pending) / 4
        latest = {}
        for i, numbers in enumerate(pending):
            content = f"new {i}".encode()
            report = add_change(FORM, map(longest_name, numbers), due + i / 1000, content)
            for file, id in zip(report["files"], report["new_versions"]):
                latest[file] = (content, id)

        assert upload(FORM, "extra", status=409)["error"] == "too_many_versions"
        wait_until_due(report)
        if downloads_first:
            for file, (content, _) in latest.items():
                assert call("GET", f"/files/{FORM}/{file}", 200)[1] == content

        held_files = {longest_name(n) for numbers in published for n in numbers}
        report = check_withdrawal(held_files, held_files | latest.keys(), keys, names_files)
        assert set(report["old_versions"]) == held | {id for _, id in latest.values()}
        for listing in ["changes", "versions"]:
            assert edit("GET", f"/forms/{FORM}/{listing}?limit=200", 200)[listing]


def check_withdrawal(held_files, all_files, keys, names_files):
    """Withdraws the form, clears one cache, removes another, and returns the first report."""
    paths = sorted(f"/files/{FORM}/{file}" for file in held_files)

    def check_listed(report, names):
        listed = report["caches_to_clear"]
        assert [cache["name"] for cache in listed] == names
        assert all(sorted(cache["paths"]) == paths for cache in listed)
        assert all(cache["how_to_clear"] == LONGEST_REMARK for cache in listed)

    body = {"reason": LONGEST_REMARK, "files": sorted(all_files) if names_files else None}
    report = edit("POST", f"/forms/{FORM}/withdrawals", 201, body)
    names = sorted(keys)
    check_listed(report, names)
    for file in all_files:
        call("GET", f"/files/{FORM}/{file}", 410)

    change = report_path(report, FORM)
    check_listed(edit("POST", f"{change}/clearings", 200, {"cache": names[0]}), names[1:])
    check_listed(edit("GET", change, 200), names[1:])

    call("DELETE", f"/caches/{names[1]}", 204, headers=EDITOR)
    after_removal = edit("GET", change, 200)
    check_listed(after_removal, names[2:])
    ends = [report.get("public_copies_valid_until", ""), report["caches_to_clear"][1]["valid_until"]]
    assert after_removal["public_copies_valid_until"] == max(ends)
    return report
