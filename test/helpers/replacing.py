"""Replaces a file 60 times, while a registered cache downloads it over and over."""
import collections
import http.client
import json
import threading
import time
from concurrent.futures import ThreadPoolExecutor

from .service import connect, edit, sleep_until
from .steps import IMMEDIATELY, add_forms, register_cache, report_path, schedule, timing, upload

COUNT, GAP = 60, 0.25
Download = collections.namedtuple("Download", "began ended status tag body")


def check_replacements(form, connections, is_scheduled, size=2000, once_scheduled=lambda: None):
    """The form is withdrawn after the last one, while the cache goes on asking."""
    add_forms([form], 3600)
    key = register_cache(f"east-{form}")
    contents = [b"%04d" % n * (size // 4) for n in range(COUNT + 1)]
    ids = [upload(form, "form.pdf", content)["id"] for content in contents]

    schedule(form, ids[:1], IMMEDIATELY)
    changes = []
    if is_scheduled:
        # They're moved to their real times afterward, since this may take any time.
        changes = [schedule(form, [id], time.time() + 3600) for id in ids[1:]]
        once_scheduled()

    start = time.time() + (3 if is_scheduled else GAP)
    replaced_at = [start + n * GAP for n in range(COUNT)]
    for change, at in zip(changes, replaced_at):
        edit("PATCH", report_path(change, form), 200, timing(at))
    sleep_until(start - GAP)

    stop = threading.Event()
    with ThreadPoolExecutor(connections) as pool:
        try:
            runs = [pool.submit(download_until, stop, form, key) for _ in range(connections)]
            for n, id in enumerate(ids[1:]):
                sleep_until(replaced_at[n])
                if not is_scheduled:
                    schedule(form, [id], IMMEDIATELY)
                    replaced_at[n] = time.time()

            time.sleep(GAP)
            asked_to_withdraw = time.time()
            edit("POST", f"/forms/{form}/withdrawals", 201, {"reason": "A misprint"})
            withdrawn = time.time()
            time.sleep(1)
        finally:
            stop.set()

    downloads = [download for run in runs for download in run.result()]
    numbers = {f'"{id}"': n for n, id in enumerate(ids)}
    ends = replaced_at + [withdrawn]
    for download in downloads:
        if download.status == 410:
            assert download.ended >= asked_to_withdraw
            assert json.loads(download.body)["error"] == "withdrawn"
            continue

        assert download.status == 200, download
        number = numbers[download.tag]
        assert download.began < ends[number], (download.began, ends[number])
        if download.body is None:
            # Only a reply of over 64 KiB is sent in pieces, and so can be cut off.
            assert size > 64 << 10
        else:
            assert download.body == contents[number]

    assert {download.status for download in downloads} == {200, 410}


def download_until(stop, form, key):
    """A download's body is None if it was cut off."""
    connection = connect()
    downloads = []
    while not stop.is_set():
        began = time.time()
        connection.request("GET", f"/files/{form}/form.pdf", headers={"x-cache-key": key})
        response = connection.getresponse()
        try:
            body = response.read()
        except (http.client.IncompleteRead, ConnectionResetError):
            body = None
            connection.close()
        tag = response.headers["etag"]
        downloads.append(Download(began, time.time(), response.status, tag, body))
    return downloads
