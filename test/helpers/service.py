"""Runs the built server on real sockets and files, and calls it."""
import contextlib
import datetime
import http.client
import json
import os
import socket
import subprocess
import threading
import time
from concurrent.futures import ThreadPoolExecutor

TOKEN = "the-token-of-the-editor-ann"
EDITOR = {"authorization": f"Bearer {TOKEN}", "content-type": "application/json"}
MAX_FILE_BYTES, MAX_VERSIONS, MAX_PENDING, MAX_CACHES = 50 << 20, 2000, 100, 100
MAX_RELEASE_FORMS, MAX_RELEASE_FILES = 500, 1000
LONGEST_REMARK = "\x01" * 2000  # JSON takes six bytes for each of these.

local = threading.local()
server = None


def start():
    global server
    with open("server.log", "a") as log:
        environment = {**os.environ, "EDITOR_TOKENS": f"ann:{TOKEN}"}
        server = subprocess.Popen(
            os.environ["PROGRAM"], env=environment, stdout=subprocess.PIPE, stderr=log
        )
    assert server.stdout.readline().startswith(b"ready")


def kill_and_restart(not_before=0):
    server.kill()
    server.wait()
    time.sleep(max(not_before - time.time(), 0))
    start()


@contextlib.contextmanager
def running():
    start()
    try:
        yield
        server.terminate()
        assert server.wait(20) == 0
    finally:
        server.kill()


def call(method, path, status, body=None, headers={}):
    """Checks the reply's `status`, unless that's None."""
    if getattr(local, "server", None) is not server:
        local.server = server
        local.connection = http.client.HTTPConnection("127.0.0.1", os.environ["PORT"], timeout=120)
    local.connection.request(method, path, body, headers)
    response = local.connection.getresponse()
    content = response.read()
    assert status in (response.status, None), (method, path, response.status, content[:200])
    if response.status >= 400:
        local.server = None  # The server may close the connection.
    return response, content


def edit(method, path, status, body=None):
    encoded = None if body is None else json.dumps(body).encode()
    return json.loads(call(method, path, status, encoded, EDITOR)[1])


def upload(form, file, content=b"content", status=201):
    headers = {**EDITOR, "content-type": "application/pdf"}
    return json.loads(call("POST", f"/forms/{form}/files/{file}", status, content, headers)[1])


def add_forms(forms):
    in_parallel(lambda form: edit("PUT", f"/forms/{form}", 200, {"reuse_seconds": 86_400}), forms)


def upload_parts(forms, files, content=b"content"):
    """Uploads these files to each form, and returns a release's `forms`."""

    def upload_part(form):
        return {"form": form, "versions": [upload(form, file, content)["id"] for file in files]}

    return in_parallel(upload_part, forms)


def in_parallel(work, items):
    with ThreadPoolExecutor(16) as pool:
        return list(pool.map(work, items))


def time_text(seconds):
    return datetime.datetime.fromtimestamp(seconds, datetime.timezone.utc).isoformat()


def longest_name(start):
    return f"{start}-".ljust(100, "x")


def fetch_everywhere(form, files, keys):
    fetch_paths_everywhere([f"/files/{form}/{file}" for file in files], keys)


def fetch_paths_everywhere(paths, keys):
    """Has every cache take a promise about every path. To be quick, each sends many HEADs at once."""

    def fetch(key):
        with socket.create_connection(("127.0.0.1", os.environ["PORT"]), 120) as connection:
            replies = connection.makefile("rb")
            for first in range(0, len(paths), 50):
                batch = paths[first : first + 50]
                headers = f"host: localhost\r\nx-cache-key: {key}\r\n\r\n"
                requests = [f"HEAD {path} HTTP/1.1\r\n{headers}" for path in batch]
                connection.sendall("".join(requests).encode())
                for _ in batch:
                    head = b""
                    while (line := replies.readline()).strip():
                        head += line
                    assert head.startswith(b"HTTP/1.1 200") and b"max-age" in head, head

    with ThreadPoolExecutor(len(keys)) as pool:
        list(pool.map(fetch, keys.values()))
    local.server = None  # This thread's connection may have been closed as idle.
