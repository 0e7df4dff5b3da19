"""Starts the built server, and talks to it and to its database."""
import contextlib
import datetime as dt
import json
import os
import subprocess
import time
import urllib.error
import urllib.request

TOKEN = "the-admin-token-for-this-script"


def call(method, path, body=None):
    request = urllib.request.Request(
        os.environ["URL"] + path,
        data=None if body is None else json.dumps(body, default=dt.datetime.isoformat).encode(),
        headers={"authorization": f"Bearer {TOKEN}", "content-type": "application/json"},
        method=method,
    )
    try:
        with urllib.request.urlopen(request, timeout=90) as reply:
            return reply.status, json.loads(reply.read())
    except urllib.error.HTTPError as refusal:
        return refusal.code, json.loads(refusal.read())


def sql(statement):
    command = ["psql", os.environ["DATABASE_URL"], "-qAt", "-v", "ON_ERROR_STOP=1", "-c", statement]
    return subprocess.run(command, check=True, stdout=subprocess.PIPE, text=True).stdout.strip()


def wait_for(what, seconds, is_done):
    began = time.monotonic()
    while not is_done():
        assert time.monotonic() - began < seconds, f"gave up waiting for {what}"
        time.sleep(0.2)
    print(f"{time.monotonic() - began:6.2f} s  {what}", flush=True)


def is_up():
    try:
        return call("GET", "/canals")[0] == 200
    except OSError:
        return False


@contextlib.contextmanager
def running_server():
    server = subprocess.Popen([os.environ["PROGRAM"]], env={**os.environ, "ADMIN_TOKEN": TOKEN})
    try:
        wait_for("the server", 60, is_up)
        yield
    finally:
        server.terminate()
        server.wait()
