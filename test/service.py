"""Starts the built server and calls it, for the scripts in test/ and slow/."""
import contextlib
import json
import os
import subprocess
import time
import urllib.error
import urllib.request

TOKEN = "the-admin-token-for-this-script"
URL = f"http://127.0.0.1:{os.environ.get('PORT', 8080)}"


@contextlib.contextmanager
def running(stderr=None, **settings):
    """Runs the server on $DATABASE_URL, with any other settings, for the length of a `with` block."""
    server = subprocess.Popen(
        [os.environ.get("PROGRAM", "tmp/main")],
        env={**os.environ, "ADMIN_TOKEN": TOKEN, **settings},
        stderr=stderr,
    )
    try:
        wait_until_ready()
        yield
    finally:
        server.terminate()
        server.wait()


def wait_until_ready():
    for _ in range(300):
        try:
            return call("GET", "/releases")
        except urllib.error.URLError:
            time.sleep(0.1)
    raise SystemExit("the server didn't start")


def call(method, path, body=None, limit=None):
    """Returns the reply's JSON. Fails if it's an error, or takes `limit` seconds."""
    request = urllib.request.Request(
        URL + path,
        data=None if body is None else json.dumps(body).encode(),
        headers={"Authorization": "Bearer " + TOKEN, "Content-Type": "application/json"},
        method=method,
    )
    started = time.monotonic()
    with urllib.request.urlopen(request, timeout=60) as reply:
        answer = json.loads(reply.read() or "null")
    seconds = time.monotonic() - started
    assert limit is None or seconds < limit, f"{method} {path} took {seconds:.1f} s"
    return answer


def timed(method, path, body=None):
    started = time.monotonic()
    reply = call(method, path, body)
    print(f"{time.monotonic() - started:6.2f} s  {method} {path}", flush=True)
    return reply


def plan(*versions):
    for version in versions:
        call("POST", "/releases", {"channel": "stable", "version": str(version)})


def run_sql(statements):
    subprocess.run(
        ["psql", "-Xq", os.environ["DATABASE_URL"], "-c", statements],
        env={**os.environ, "PGOPTIONS": "-c client_min_messages=error"},
        check=True,
        stdout=subprocess.DEVNULL,
    )
