"""Starts and calls the built program, for the scripts beside this file."""
import contextlib
import http.client
import itertools
import json
import os
import socket
import subprocess
import threading
import time
import uuid
from concurrent.futures import ThreadPoolExecutor

CLIENT = "client-token-0123456789"
OPERATOR = "operator-token-0123456789"
CONNECTIONS = 64  # fewer than the requests that the server runs at once, so that it sheds none
NO_REPLY = (ConnectionError, http.client.HTTPException)  # how a call ends if the server is killed
local = threading.local()


def launch(**settings):
    environment = dict(os.environ, DATA="data", **settings)
    environment.update(CLIENT_TOKENS=f"app:{CLIENT}", OPERATOR_TOKENS=f"olga:{OPERATOR}")
    with open("server.log", "ab") as log:
        return subprocess.Popen([os.environ["PROGRAM"]], env=environment, stdout=log, stderr=log)


@contextlib.contextmanager
def running(**settings):
    """Yields the server's process once it's ready, and kills it afterward."""
    server = launch(**settings)
    try:
        deadline = time.monotonic() + 120
        while not is_ready():
            assert server.poll() is None, open("server.log").read()[-2000:]
            assert time.monotonic() < deadline, "the server didn't start"
            time.sleep(0.05)
        yield server
    finally:
        server.kill()
        server.wait()


def is_ready():
    local.connection = None
    try:
        return call("GET", "/healthz")[0] == 200
    except ConnectionError:
        return False


def call(method, path, body=None, token=CLIENT, content_type="application/octet-stream"):
    if getattr(local, "connection", None) is None:
        local.connection = http.client.HTTPConnection("127.0.0.1", os.environ["PORT"], timeout=300)
    headers = {"Authorization": f"Bearer {token}", "Content-Type": content_type}
    local.connection.request(method, path, body, headers)
    reply = local.connection.getresponse()
    return reply.status, reply.read()


def in_parallel(function, items):
    with ThreadPoolExecutor(32) as pool:
        return list(pool.map(function, items))


def in_days(days):
    return time.strftime("%Y-%m-%dT%H:%M:%SZ", time.gmtime(time.time() + days * 86400))


def upload(content, expires_at=None):
    query = f"?expires_at={expires_at}" if expires_at else ""
    status, body = call("POST", f"/files{query}", content)
    assert status == 201, (status, body)
    return json.loads(body)["id"]


def delete(id):
    assert call("DELETE", f"/files/{id}")[0] == 204


def read_reply(stream):
    status = int(stream.readline().split()[1])
    headers = dict(line.lower().split(b":", 1) for line in iter(stream.readline, b"\r\n"))
    return status, stream.read(int(headers.get(b"content-length", 0)))


def call_in_rounds(requests):
    """Yields the replies to each round of (method and path, body) pairs.

    It uses plain sockets, since http.client would take minutes.
    """
    address = ("127.0.0.1", int(os.environ["PORT"]))
    with contextlib.ExitStack() as stack:
        connections = [
            stack.enter_context(socket.create_connection(address, timeout=60))
            for _ in range(CONNECTIONS)
        ]
        streams = [stack.enter_context(connection.makefile("rb")) for connection in connections]
        requests = iter(requests)
        while batch := list(itertools.islice(requests, CONNECTIONS)):
            for connection, (target, body) in zip(connections, batch):
                connection.sendall(
                    f"{target} HTTP/1.1\r\nHost: 127.0.0.1\r\nAuthorization: Bearer {CLIENT}\r\n"
                    f"Content-Length: {len(body)}\r\n\r\n{body}".encode()
                )
            yield [read_reply(stream) for stream in streams[: len(batch)]]


def upload_until_refused(most=5_000_000, expires_at=None):
    """Uploads files of 3 bytes until the index is full, or there are `most`. Returns their ids."""
    query = f"?expires_at={expires_at}" if expires_at else ""
    ids = []
    for replies in call_in_rounds(itertools.repeat((f"POST /files{query}", "tea"), most)):
        ids += [json.loads(body)["id"] for status, body in replies if status == 201]
        refusals = {(status, json.loads(body)["error"]) for status, body in replies if status != 201}
        if refusals:
            assert refusals == {(507, "index_full")}, refusals
            break
    return ids


def delete_many(ids):
    for replies in call_in_rounds((f"DELETE /files/{id}", "") for id in ids):
        assert all(status == 204 for status, _ in replies), replies


def damage_first_live_file(number, is_live):
    """Changes a byte of the first file in a volume that `is_live` accepts, and returns its id."""
    with open(f"data/{number:08}.vol", "r+b") as volume:
        volume.seek(32)
        while header := volume.read(37):
            id, size = str(uuid.UUID(bytes=header[1:17])), int.from_bytes(header[25:29], "big")
            if header.startswith(b"F") and is_live(id):
                volume.write(b"\0")
                return id
            volume.seek(size, os.SEEK_CUR)


def compact(budget, **options):
    grant = json.dumps({"budget_bytes": budget, **options})
    status, body = call("POST", "/compactions", grant, OPERATOR, "application/json")
    assert status == 200, (status, body)
    return json.loads(body)


def compact_until_killed():
    with contextlib.suppress(*NO_REPLY):
        compact(1 << 40)


def volumes():
    """Lists the volumes, and checks that the list accounts for every byte in the folder."""
    listed = json.loads(call("GET", "/volumes", token=OPERATOR)[1])["volumes"]
    accounted = {
        f"{volume['number']:08}.vol":
        volume["live_bytes"] + volume["dead_bytes"] + volume["bookkeeping_bytes"]
        for volume in listed
    }
    assert accounted == {entry.name: entry.stat().st_size for entry in os.scandir("data")}
    return listed
