"""Runs the built server on real sockets and files, and calls it."""
import contextlib
import http.client
import json
import os
import subprocess
import threading
import time
from concurrent.futures import ThreadPoolExecutor

TOKEN = "the-token-of-the-editor-ann"
EDITOR = {"authorization": f"Bearer {TOKEN}", "content-type": "application/json"}

local = threading.local()
server = None


def start():
    global server
    with open("server.log", "a") as log:
        environment = {**os.environ, "EDITOR_TOKENS": f"ann:{TOKEN}"}
        server = subprocess.Popen(
            os.environ["PROGRAM"], env=environment, stdout=subprocess.PIPE, stderr=log
        )
    assert server.stdout.readline().startswith(b"ready")


def kill_and_restart(not_before=0):
    server.kill()
    server.wait()
    sleep_until(not_before)
    start()


@contextlib.contextmanager
def running():
    start()
    try:
        yield
        server.terminate()
        assert server.wait(20) == 0
    finally:
        server.kill()


def connect():
    return http.client.HTTPConnection("127.0.0.1", os.environ["PORT"], timeout=120)


def forget_connection():
    """Has this thread's next `call` open a new one."""
    local.server = None


def call(method, path, status, body=None, headers={}):
    """Checks the reply's `status`, unless that's None."""
    if getattr(local, "server", None) is not server:
        local.server = server
        local.connection = connect()
    local.connection.request(method, path, body, headers)
    response = local.connection.getresponse()
    content = response.read()
    assert status in (response.status, None), (method, path, response.status, content[:200])
    if response.status >= 400:
        forget_connection()  # The server may close the connection.
    return response, content


def edit(method, path, status, body=None):
    encoded = None if body is None else json.dumps(body).encode()
    return json.loads(call(method, path, status, encoded, EDITOR)[1])


def in_parallel(work, items):
    with ThreadPoolExecutor(16) as pool:
        return list(pool.map(work, items))


def sleep_until(moment):
    time.sleep(max(moment - time.time(), 0))
