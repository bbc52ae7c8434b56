"""Starts two copies of the built server on one database for a script, and calls them."""
import json
import os
import subprocess
import time
import urllib.error
import urllib.request
from datetime import datetime, timedelta, timezone

TOKEN = "the-admin-token-for-this-script"
PORTS = [int(os.environ["PORT"]), int(os.environ["PORT"]) + 1]


def call(path, body=None, port=PORTS[0], method=None):
    request = urllib.request.Request(
        f"http://127.0.0.1:{port}{path}",
        None if body is None else json.dumps(body, ensure_ascii=False).encode(),
        {"authorization": f"Bearer {TOKEN}", "content-type": "application/json"},
        method=method,
    )
    try:
        with urllib.request.urlopen(request, timeout=60) as reply:
            return reply.status, json.load(reply)
    except urllib.error.HTTPError as reply:
        return reply.code, json.load(reply)


def expect(status, path, body=None):
    started = time.monotonic()
    got, reply = call(path, body)
    assert got == status, (path, got, reply)
    if (took := time.monotonic() - started) > 0.2:
        print(f"{path} took {took:.1f} s")
    return reply


def create(path, body):
    return expect(201, path, body)["id"]


def hours_from_now(hours):
    return (datetime.now(timezone.utc) + timedelta(hours=hours)).strftime("%Y-%m-%dT%H:%M:%S.%fZ")


def every_item(path):
    page = expect(200, path)
    items = page["items"]
    while "next" in page:
        page = expect(200, f"{path}&after={page['next']}")
        items += page["items"]
    return items


def wait_until_up(port):
    for _ in range(600):
        try:
            return urllib.request.urlopen(f"http://127.0.0.1:{port}/healthz").close()
        except OSError:
            time.sleep(0.1)
    raise SystemExit("the server didn't start")


def with_servers(*checks):
    with open("server.log", "w") as log:
        servers = [
            subprocess.Popen(
                [os.environ["PROGRAM"]],
                env={**os.environ, "PORT": str(port), "ADMIN_TOKEN": TOKEN},
                stdout=log,
                stderr=log,
            )
            for port in PORTS
        ]
    try:
        for port in PORTS:
            wait_until_up(port)
        for check in checks:
            check()
    except BaseException:
        print(*open("server.log").readlines()[-20:], sep="")
        raise
    finally:
        for server in servers:
            server.terminate()
            server.wait()
