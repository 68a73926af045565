#!/usr/bin/env python3
"""Runs the built server at its limits, on real sockets and files, and kills it along the way."""
import datetime
import http.client
import json
import os
import subprocess
import threading
import time
from concurrent.futures import ThreadPoolExecutor

TOKEN = "the-token-of-the-editor-ann"
EDITOR = {"authorization": f"Bearer {TOKEN}", "content-type": "application/json"}
MAX_FILE_BYTES, MAX_VERSIONS, MAX_PENDING, MAX_CACHES = 50 << 20, 10_000, 100, 1000

local = threading.local()
server = None


def start():
    global server
    with open("server.log", "a") as log:
        environment = {**os.environ, "EDITOR_TOKENS": f"ann:{TOKEN}"}
        server = subprocess.Popen(
            os.environ["PROGRAM"], env=environment, stdout=subprocess.PIPE, stderr=log
        )
    assert server.stdout.readline().startswith(b"ready")


def call(method, path, status, body=None, headers={}):
    if getattr(local, "server", None) is not server:
        local.server = server
        local.connection = http.client.HTTPConnection("127.0.0.1", os.environ["PORT"], timeout=120)
    local.connection.request(method, path, body, headers)
    response = local.connection.getresponse()
    content = response.read()
    assert response.status == status, (method, path, response.status, content[:200])
    if status >= 400:
        local.server = None  # The server may close the connection.
    return response, content


def edit(method, path, status, body=None):
    encoded = None if body is None else json.dumps(body).encode()
    return json.loads(call(method, path, status, encoded, EDITOR)[1])


def upload(form, file, content=b"content", status=201):
    headers = {**EDITOR, "content-type": "application/pdf"}
    return json.loads(call("POST", f"/forms/{form}/files/{file}", status, content, headers)[1])


def in_parallel(work, items):
    with ThreadPoolExecutor(16) as pool:
        return list(pool.map(work, items))


def largest_file():
    content = os.urandom(MAX_FILE_BYTES)
    edit("PUT", "/forms/big", 200, {"reuse_seconds": 31_536_000})
    upload("big", "form.pdf", content + b"x", 413)
    edit("POST", "/forms/big/changes", 201, {"versions": [upload("big", "form.pdf", content)["id"]]})
    response, received = call("GET", "/files/big/form.pdf", 200)
    assert received == content and response.headers["content-type"] == "application/pdf"
    assert "public, max-age=3153" in response.headers["cache-control"]


def most_caches():
    def register(number, status=201):
        return edit("POST", "/caches", status, {"name": f"c{number}", "how_to_clear": "x" * 2000})

    def fetch(cache):
        for file in files:
            call("GET", f"/files/popular/{file}", 200, headers={"x-cache-key": cache["key"]})

    files = ["form.pdf", "sheet.pdf"]
    edit("PUT", "/forms/popular", 200, {"reuse_seconds": 3600})
    drafts = [upload("popular", file)["id"] for file in files]
    edit("POST", "/forms/popular/changes", 201, {"versions": drafts})
    in_parallel(fetch, in_parallel(register, range(MAX_CACHES)))
    register(MAX_CACHES, 409)

    server.kill()
    server.wait()
    start()
    report = edit("POST", "/forms/popular/withdrawals", 201, {"reason": "A misprint"})
    assert len(report["caches_to_clear"]) == MAX_CACHES
    path = f"/forms/popular/changes/{report['id']}/clearings"
    assert len(edit("POST", path, 200, {"cache": "c7"})["caches_to_clear"]) == MAX_CACHES - 1


def most_versions():
    """Every version is scheduled for one moment, so a single download has to apply them all."""
    edit("PUT", "/forms/wide", 200, {"reuse_seconds": 3600})
    spare, *drafts = in_parallel(lambda n: upload("wide", f"f{n}")["id"], range(MAX_VERSIONS))
    upload("wide", "extra", status=409)

    at = time.time() + 15
    at_text = datetime.datetime.fromtimestamp(at, datetime.timezone.utc).isoformat()
    for i in range(MAX_PENDING):
        edit("POST", "/forms/wide/changes", 201, {"versions": drafts[i::MAX_PENDING], "at": at_text})
    edit("POST", "/forms/wide/changes", 409, {"versions": [spare], "at": at_text})

    time.sleep(max(at - time.time(), 0) + 0.1)
    response, _ = call("GET", "/files/wide/f1", 200)
    assert "max-age" in response.headers["cache-control"]
    report = edit("POST", "/forms/wide/withdrawals", 201, {"reason": "All wrong"})
    assert len(report["old_versions"]) == len(drafts) and report["status"] == "old_copies_remain"


start()
try:
    for check in [largest_file, most_caches, most_versions]:
        began = time.time()
        check()
        print(f"{check.__name__}: {time.time() - began:.1f} s")
    server.terminate()
    assert server.wait(20) == 0
finally:
    server.kill()
