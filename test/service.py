"""What the scripts share. They run the built server on real sockets and files."""
import contextlib
import datetime
import http.client
import json
import os
import subprocess
import threading
from concurrent.futures import ThreadPoolExecutor

TOKEN = "the-token-of-the-editor-ann"
EDITOR = {"authorization": f"Bearer {TOKEN}", "content-type": "application/json"}

local = threading.local()
server = None


def start():
    global server
    with open("server.log", "a") as log:
        environment = {**os.environ, "EDITOR_TOKENS": f"ann:{TOKEN}"}
        server = subprocess.Popen(
            os.environ["PROGRAM"], env=environment, stdout=subprocess.PIPE, stderr=log
        )
    assert server.stdout.readline().startswith(b"ready")


def kill_and_restart():
    server.kill()
    server.wait()
    start()


@contextlib.contextmanager
def running():
    start()
    try:
        yield
        server.terminate()
        assert server.wait(20) == 0
    finally:
        server.kill()


def call(method, path, status, body=None, headers={}):
    if getattr(local, "server", None) is not server:
        local.server = server
        local.connection = http.client.HTTPConnection("127.0.0.1", os.environ["PORT"], timeout=120)
    local.connection.request(method, path, body, headers)
    response = local.connection.getresponse()
    content = response.read()
    assert response.status == status, (method, path, response.status, content[:200])
    if status >= 400:
        local.server = None  # The server may close the connection.
    return response, content


def edit(method, path, status, body=None):
    encoded = None if body is None else json.dumps(body).encode()
    return json.loads(call(method, path, status, encoded, EDITOR)[1])


def upload(form, file, content=b"content", status=201):
    headers = {**EDITOR, "content-type": "application/pdf"}
    return json.loads(call("POST", f"/forms/{form}/files/{file}", status, content, headers)[1])


def in_parallel(work, items):
    with ThreadPoolExecutor(16) as pool:
        return list(pool.map(work, items))


def time_text(seconds):
    return datetime.datetime.fromtimestamp(seconds, datetime.timezone.utc).isoformat()
