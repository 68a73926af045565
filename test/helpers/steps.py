"""What editors and caches do, and the limits on it."""
import datetime
import json
import os
import socket
from concurrent.futures import ThreadPoolExecutor

from .service import EDITOR, call, edit, forget_connection, in_parallel, sleep_until

MAX_FILE_BYTES, MAX_VERSIONS, MAX_PENDING, MAX_CACHES = 50 << 20, 2000, 100, 100
MAX_RELEASE_FORMS, MAX_RELEASE_FILES = 500, 1000
LONGEST_REMARK = "\x01" * 2000  # JSON takes six bytes for each of these.

# A change's `when` is one of these, or a time as `time.time()` gives it.
IMMEDIATELY, WHEN_COPIES_EXPIRE = "immediately", "when copies expire"
FAR_OFF = datetime.datetime(2099, 1, 1, tzinfo=datetime.timezone.utc).timestamp()


def longest_name(start):
    return f"{start}-".ljust(100, "x")


def add_forms(forms, reuse_seconds=86_400):
    body = {"reuse_seconds": reuse_seconds}
    in_parallel(lambda form: edit("PUT", f"/forms/{form}", 200, body), forms)


def upload(form, file, content=b"content", status=201):
    headers = {**EDITOR, "content-type": "application/pdf"}
    return json.loads(call("POST", f"/forms/{form}/files/{file}", status, content, headers)[1])


def upload_drafts(form, files, content=b"content"):
    """Returns the drafts' ids."""
    return in_parallel(lambda file: upload(form, file, content)["id"], files)


def upload_parts(forms, files, content=b"content"):
    """Uploads these files to each form, and returns a release's `forms`."""

    def upload_part(form):
        return {"form": form, "versions": [upload(form, file, content)["id"] for file in files]}

    return in_parallel(upload_part, forms)


def timing(when):
    """The members of a request's body that say when."""
    if when == IMMEDIATELY:
        return {"immediately": True}
    if when == WHEN_COPIES_EXPIRE:
        return {}
    return {"at": datetime.datetime.fromtimestamp(when, datetime.timezone.utc).isoformat()}


def schedule(form, drafts, when, status=201):
    return edit("POST", f"/forms/{form}/changes", status, {"versions": drafts, **timing(when)})


def schedule_release(parts, when):
    return edit("POST", "/releases", 201, {"forms": parts, **timing(when)})


def schedule_either(form, drafts, when, is_release):
    """Schedules one form's drafts, as a change or as a release."""
    if is_release:
        return schedule_release([{"form": form, "versions": drafts}], when)
    return schedule(form, drafts, when)


def add_change(form, files, when, content=b"content"):
    """Uploads a draft of each file, and schedules them."""
    return schedule(form, upload_drafts(form, files, content), when)


def report_path(report, form):
    """The path of the release that a report is about, or else of its change to the form."""
    if "parts" in report:
        return f"/releases/{report['id']}"
    return f"/forms/{form}/changes/{report['id']}"


def wait_until_due(report):
    """Waits until just after the time of a change or a release, and doesn't ask about it."""
    at = datetime.datetime.fromisoformat(report["at"].replace("Z", "+00:00"))
    sleep_until(at.timestamp() + 0.1)


def register_cache(name, how_to_clear="Ask"):
    """Returns its key."""
    return edit("POST", "/caches", 201, {"name": name, "how_to_clear": how_to_clear})["key"]


def check_no_room_for_cache(name="extra"):
    refusal = edit("POST", "/caches", 409, {"name": name, "how_to_clear": "Ask"})
    assert refusal["error"] == "too_many_caches"


def register_every_cache(name_of=longest_name, how_to_clear=LONGEST_REMARK):
    """Returns each cache's key by its name."""
    names = [name_of(n) for n in range(MAX_CACHES)]
    keys = in_parallel(lambda name: register_cache(name, how_to_clear), names)
    check_no_room_for_cache()
    return dict(zip(names, keys))


def fetch_everywhere(form, files, keys):
    fetch_paths_everywhere([f"/files/{form}/{file}" for file in files], keys)


def fetch_paths_everywhere(paths, keys):
    """Has every cache take a promise about every path. To be quick, each sends many HEADs at once."""

    def fetch(key):
        with socket.create_connection(("127.0.0.1", os.environ["PORT"]), 120) as connection:
            replies = connection.makefile("rb")
            for first in range(0, len(paths), 50):
                batch = paths[first : first + 50]
                headers = f"host: localhost\r\nx-cache-key: {key}\r\n\r\n"
                requests = [f"HEAD {path} HTTP/1.1\r\n{headers}" for path in batch]
                connection.sendall("".join(requests).encode())
                for _ in batch:
                    head = b""
                    while (line := replies.readline()).strip():
                        head += line
                    assert head.startswith(b"HTTP/1.1 200") and b"max-age" in head, head

    with ThreadPoolExecutor(len(keys)) as pool:
        list(pool.map(fetch, keys.values()))
    forget_connection()  # This thread's connection may have been closed as idle.
