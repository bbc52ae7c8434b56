#!/usr/bin/env python3
"""Runs two copies of the built server on one database, with the largest requests that it allows."""
import json
import os
import subprocess
import time
import urllib.error
import urllib.request
from concurrent.futures import ThreadPoolExecutor
from datetime import datetime

TOKEN = "the-admin-token-for-this-script"
PORTS = [int(os.environ["PORT"]), int(os.environ["PORT"]) + 1]
MAX_CHANGES, MAX_MODELS, MAX_CHECKS = 100, 50, 50


def call(path, body=None, port=PORTS[0]):
    request = urllib.request.Request(
        f"http://127.0.0.1:{port}{path}",
        None if body is None else json.dumps(body, ensure_ascii=False).encode(),
        {"authorization": f"Bearer {TOKEN}", "content-type": "application/json"},
    )
    try:
        with urllib.request.urlopen(request, timeout=60) as reply:
            return reply.status, json.load(reply)
    except urllib.error.HTTPError as reply:
        return reply.code, json.load(reply)


def expect(status, path, body=None):
    started = time.monotonic()
    got, reply = call(path, body)
    assert got == status, (path, got, reply)
    if (took := time.monotonic() - started) > 0.2:
        print(f"{path} took {took:.1f} s")
    return reply


def create(path, body):
    return expect(201, path, body)["id"]


def every_item(path):
    page = expect(200, path)
    items = page["items"]
    while "next" in page:
        page = expect(200, f"{path}&after={page['next']}")
        items += page["items"]
    return items


def moment(text):
    return datetime.strptime(text, "%Y-%m-%dT%H:%M:%S.%f%z")


def wait_until_up(port):
    for _ in range(600):
        try:
            return urllib.request.urlopen(f"http://127.0.0.1:{port}/healthz").close()
        except OSError:
            time.sleep(0.1)
    raise SystemExit("the server didn't start")


def longest_name(number):
    return str(number).ljust(100, "🔭")


def largest_swap():
    telescope = create("/telescopes", {"name": longest_name(0)})
    setup = {
        "accepts": [longest_name(n) for n in range(MAX_MODELS)],
        "checks": [longest_name(n) for n in range(MAX_CHECKS)],
        "needs_calibration": True,
    }
    names = [longest_name(n) for n in range(MAX_CHANGES)]
    positions = [create(f"/telescopes/{telescope}/positions", {**setup, "name": n}) for n in names]
    parts = [create("/parts", {"model": longest_name(0), "serial": n}) for n in names]
    note = "🔭" * 4000
    for part in parts:
        about = {"part_id": part}
        create("/faults", {"about": about, "title": longest_name(0), "note": note})
        oil = create("/schedules", {"about": about, "title": longest_name(0), "every_days": 36500})
        create(f"/schedules/{oil}/services", {"note": note})

    fill = [{"position_id": at, "install": part} for at, part in zip(positions, parts)]
    expect(400, "/swaps", {"changes": fill + fill[:1]})
    for installation in expect(201, "/swaps", {"changes": fill, "note": note})["installed"]:
        create("/calibrations", {"installation_id": installation["id"], "note": note})

    rotate = [
        {"position_id": at, "remove": parts[i], "install": parts[i - 1]}
        for i, at in enumerate(positions)
    ]
    report = expect(201, "/swaps", {"changes": rotate, "note": note})
    assert len(report["traveled"]["jobs"]) == len(report["traveled"]["schedules"]) == MAX_CHANGES
    assert len(report["voided_calibrations"]) == MAX_CHANGES
    assert len(report["canceled_checks"]) == MAX_CHANGES * MAX_CHECKS
    assert len(report["new_checks"]) == MAX_CHANGES * (MAX_CHECKS + 1)

    # Each position has its checks, a job to calibrate it, a missing calibration and a fault.
    blockers = expect(200, f"/telescopes/{telescope}/readiness")["blockers"]
    assert len(blockers) == MAX_CHANGES * (MAX_CHECKS + 3)
    for path in ["/positions", "/parts", "/jobs", "/schedules", "/calibrations", "/installations"]:
        assert len(expect(200, path)["items"]) == 100


def huge_telescope():
    """It has 1,000 positions and 50,000 open checks, and the operator gets them all."""
    telescope = create("/telescopes", {"name": "ELT"})
    checks = [f"check {n}" for n in range(MAX_CHECKS)]
    setup = {"accepts": ["actuator"], "checks": checks, "needs_calibration": False}
    for first in range(0, 1000, MAX_CHANGES):
        changes = [
            {
                "position_id": create(f"/telescopes/{telescope}/positions", {**setup, "name": name}),
                "install": create("/parts", {"model": "actuator", "serial": name}),
            }
            for name in map(str, range(first, first + MAX_CHANGES))
        ]
        create("/swaps", {"changes": changes})
    assert len(expect(200, f"/telescopes/{telescope}/readiness")["blockers"]) == 1000 * MAX_CHECKS


def race_for_one_spare():
    telescope = create("/telescopes", {"name": "Antu"})
    setup = {"accepts": ["pump"], "checks": ["Leak test"], "needs_calibration": False}
    path = f"/telescopes/{telescope}/positions"
    positions = [create(path, {**setup, "name": f"cooler {n}"}) for n in range(8)]
    part = create("/parts", {"model": "pump", "serial": "the last spare"})

    def install(at):
        return call("/swaps", {"changes": [{"position_id": at, "install": part}]}, PORTS[at % 2])

    for _ in range(10):
        with ThreadPoolExecutor(len(positions)) as pool:
            replies = list(pool.map(install, positions))
        assert sorted(status for status, _ in replies) == [201] + [409] * 7, replies
        at = expect(200, f"/parts/{part}")["position_id"]
        assert len(expect(200, f"/jobs?state=open&at_telescope_id={telescope}")["items"]) == 1
        create("/swaps", {"changes": [{"position_id": at, "remove": part}]})


def race_to_reseat():
    """A swap that has to wait for another is recorded as the later one."""
    telescope = create("/telescopes", {"name": "Kueyen"})
    setup = {"name": "cooler", "accepts": ["pump"], "checks": ["Leak"], "needs_calibration": False}
    at = create(f"/telescopes/{telescope}/positions", setup)
    part = create("/parts", {"model": "pump", "serial": "loose"})
    create("/swaps", {"changes": [{"position_id": at, "install": part}]})
    reseat = {"changes": [{"position_id": at, "remove": part, "install": part}]}
    with ThreadPoolExecutor(16) as pool:
        replies = list(pool.map(lambda _: call("/swaps", reseat), range(600)))
    assert all(status == 201 for status, _ in replies)

    # Nothing ends before it began, and that includes the checks that the swaps canceled.
    for path, began, ended in [
        (f"/installations?part_id={part}", "installed_at", "removed_at"),
        ("/jobs?state=canceled", "opened_at", "closed_at"),
    ]:
        for record in every_item(path):
            assert ended not in record or moment(record[began]) <= moment(record[ended]), record


def main():
    with open("server.log", "w") as log:
        servers = [
            subprocess.Popen(
                [os.environ["PROGRAM"]],
                env={**os.environ, "PORT": str(port), "ADMIN_TOKEN": TOKEN},
                stdout=log,
                stderr=log,
            )
            for port in PORTS
        ]
    try:
        for port in PORTS:
            wait_until_up(port)
        race_to_reseat()
        largest_swap()
        huge_telescope()
        race_for_one_spare()
    except BaseException:
        print(*open("server.log").readlines()[-20:], sep="")
        raise
    finally:
        for server in servers:
            server.terminate()
            server.wait()


main()
