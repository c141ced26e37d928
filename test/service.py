"""Starts and calls the built program, for the scripts beside this file."""
import contextlib
import http.client
import json
import os
import subprocess
import threading
import time
from concurrent.futures import ThreadPoolExecutor

CLIENT = "client-token-0123456789"
OPERATOR = "operator-token-0123456789"
local = threading.local()


def launch(**settings):
    environment = dict(os.environ, DATA="data", **settings)
    environment.update(CLIENT_TOKENS=f"app:{CLIENT}", OPERATOR_TOKENS=f"olga:{OPERATOR}")
    with open("server.log", "ab") as log:
        return subprocess.Popen([os.environ["PROGRAM"]], env=environment, stdout=log, stderr=log)


@contextlib.contextmanager
def running(**settings):
    """Yields the server's process once it's ready, and kills it afterward."""
    server = launch(**settings)
    try:
        deadline = time.monotonic() + 120
        while not is_ready():
            assert server.poll() is None, open("server.log").read()[-2000:]
            assert time.monotonic() < deadline, "the server didn't start"
            time.sleep(0.05)
        yield server
    finally:
        server.kill()
        server.wait()


def is_ready():
    local.connection = None
    try:
        return call("GET", "/healthz")[0] == 200
    except ConnectionError:
        return False


def call(method, path, body=None, token=CLIENT, content_type="application/octet-stream"):
    if getattr(local, "connection", None) is None:
        local.connection = http.client.HTTPConnection("127.0.0.1", os.environ["PORT"], timeout=300)
    headers = {"Authorization": f"Bearer {token}", "Content-Type": content_type}
    local.connection.request(method, path, body, headers)
    reply = local.connection.getresponse()
    return reply.status, reply.read()


def in_parallel(function, items):
    with ThreadPoolExecutor(32) as pool:
        return list(pool.map(function, items))


def upload(content, expires_at=None):
    query = f"?expires_at={expires_at}" if expires_at else ""
    status, body = call("POST", f"/files{query}", content)
    assert status == 201, (status, body)
    return json.loads(body)["id"]


def delete(id):
    assert call("DELETE", f"/files/{id}")[0] == 204


def compact(budget, **options):
    grant = json.dumps({"budget_bytes": budget, **options})
    status, body = call("POST", "/compactions", grant, OPERATOR, "application/json")
    assert status == 200, (status, body)
    return json.loads(body)


def volumes():
    """Lists the volumes, and checks that the list accounts for every byte in the folder."""
    listed = json.loads(call("GET", "/volumes", token=OPERATOR)[1])["volumes"]
    accounted = {
        f"{volume['number']:08}.vol":
        volume["live_bytes"] + volume["dead_bytes"] + volume["bookkeeping_bytes"]
        for volume in listed
    }
    assert accounted == {entry.name: entry.stat().st_size for entry in os.scandir("data")}
    return listed
