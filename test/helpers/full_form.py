"""Takes a form to every limit at once, with the longest names and remarks."""
import time

from .service import (
    EDITOR, LONGEST_REMARK, MAX_CACHES, MAX_PENDING, MAX_VERSIONS, call, edit, fetch_everywhere,
    in_parallel, longest_name, running, time_text, upload,
)

FORM = longest_name("form")


def check_full_form(published, pending=(), names_files=False, downloads_first=True):
    """Checks that a full form is downloaded, changed on time, withdrawn, reported on and cleared.

    `published` and `pending` are changes, each given as the numbers of its files. Every cache
    fetches every version that's published. The pending changes then all fall due together, so one
    request has to apply them: a download, or else the withdrawal.
    """
    assert sum(map(len, [*published, *pending])) == MAX_VERSIONS and len(pending) <= MAX_PENDING
    with running():
        edit("PUT", f"/forms/{FORM}", 200, {"reuse_seconds": 86_400})
        keys = register_every_cache()

        held = set()
        for numbers in published:
            report = add_change(numbers, b"old", {"immediately": True})
            fetch_everywhere(FORM, report["files"], keys)
            held.update(report["new_versions"])

        due = time.time() + 5 + len(pending) / 4 if pending else 0
        latest = {}
        for i, numbers in enumerate(pending):
            content = f"new {i}".encode()
            report = add_change(numbers, content, {"at": time_text(due + i / 1000)})
            for file, id in zip(report["files"], report["new_versions"]):
                latest[file] = (content, id)

        assert upload(FORM, "extra", status=409)["error"] == "too_many_versions"
        time.sleep(max(due + 0.2 - time.time(), 0))
        if downloads_first:
            for file, (content, _) in latest.items():
                assert call("GET", f"/files/{FORM}/{file}", 200)[1] == content

        held_files = {longest_name(n) for numbers in published for n in numbers}
        report = check_withdrawal(held_files, held_files | latest.keys(), keys, names_files)
        assert set(report["old_versions"]) == held | {id for _, id in latest.values()}
        for listing in ["changes", "versions"]:
            assert edit("GET", f"/forms/{FORM}/{listing}?limit=200", 200)[listing]


def register_every_cache():
    """Returns each cache's key by its name."""

    def register(name, status):
        return edit("POST", "/caches", status, {"name": name, "how_to_clear": LONGEST_REMARK})

    keys = {name: register(name, 201)["key"] for name in map(longest_name, range(MAX_CACHES))}
    assert register("extra", 409)["error"] == "too_many_caches"
    return keys


def add_change(numbers, content, timing):
    drafts = in_parallel(lambda n: upload(FORM, longest_name(n), content)["id"], numbers)
    return edit("POST", f"/forms/{FORM}/changes", 201, {"versions": drafts, **timing})


def check_withdrawal(held_files, all_files, keys, names_files):
    """Withdraws the form, clears one cache, removes another, and returns the first report."""
    paths = sorted(f"/files/{FORM}/{file}" for file in held_files)

    def check_listed(report, names):
        listed = report["caches_to_clear"]
        assert [cache["name"] for cache in listed] == names
        assert all(sorted(cache["paths"]) == paths for cache in listed)
        assert all(cache["how_to_clear"] == LONGEST_REMARK for cache in listed)

    body = {"reason": LONGEST_REMARK, "files": sorted(all_files) if names_files else None}
    report = edit("POST", f"/forms/{FORM}/withdrawals", 201, body)
    names = sorted(keys)
    check_listed(report, names)
    for file in all_files:
        call("GET", f"/files/{FORM}/{file}", 410)

    change = f"/forms/{FORM}/changes/{report['id']}"
    check_listed(edit("POST", f"{change}/clearings", 200, {"cache": names[0]}), names[1:])
    check_listed(edit("GET", change, 200), names[1:])

    call("DELETE", f"/caches/{names[1]}", 204, headers=EDITOR)
    after_removal = edit("GET", change, 200)
    check_listed(after_removal, names[2:])
    ends = [report.get("public_copies_valid_until", ""), report["caches_to_clear"][1]["valid_until"]]
    assert after_removal["public_copies_valid_until"] == max(ends)
    return report
