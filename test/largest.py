#!/usr/bin/env python3
"""Runs two copies of the built server on one database, with the largest requests that it allows."""
from concurrent.futures import ThreadPoolExecutor
from urllib.parse import quote

from crew import (
    LONGEST_NOTE, MAX_CHANGES, MAX_CHECKS, MAX_MODELS, exchange, fill_telescope, longest_name,
    new_cooler, new_pump, new_telescope, put_in, swap, take_out,
)
from servers import PORTS, call, create, every_item, expect, hours_from_now, with_servers


def largest_swap():
    telescope = create("/telescopes", {"name": longest_name(0)})
    setup = {
        "accepts": [longest_name(n) for n in range(MAX_MODELS)],
        "checks": [longest_name(n) for n in range(MAX_CHECKS)],
        "needs_calibration": True,
    }
    names = [longest_name(n) for n in range(MAX_CHANGES)]
    positions = [create(f"/telescopes/{telescope}/positions", {**setup, "name": n}) for n in names]
    parts = [create("/parts", {"model": longest_name(0), "serial": n}) for n in names]
    note = LONGEST_NOTE
    for part in parts:
        about = {"part_id": part}
        create("/faults", {"about": about, "title": longest_name(0), "note": note})
        oil = create("/schedules", {"about": about, "title": longest_name(0), "every_days": 36500})
        create(f"/schedules/{oil}/services", {"note": note})

    fill = [put_in(at, part) for at, part in zip(positions, parts)]
    expect(400, "/swaps", {"changes": fill + fill[:1]})
    for installation in expect(201, "/swaps", {"changes": fill, "note": note})["installed"]:
        named = {key: installation[key] for key in ["position_id", "part_id"]}
        create("/calibrations", {"installation_id": installation["id"], **named, "note": note})

    rotate = [exchange(at, parts[i], parts[i - 1]) for i, at in enumerate(positions)]
    report = expect(201, "/swaps", {"changes": rotate, "note": note})
    assert len(report["traveled"]["jobs"]) == len(report["traveled"]["schedules"]) == MAX_CHANGES
    assert len(report["voided_calibrations"]) == MAX_CHANGES
    assert len(report["canceled_checks"]) == MAX_CHANGES * MAX_CHECKS
    assert len(report["new_checks"]) == MAX_CHANGES * (MAX_CHECKS + 1)

    # Each position has its checks, a job to calibrate it, a missing calibration and a fault.
    blockers = expect(200, f"/telescopes/{telescope}/readiness")["blockers"]
    assert len(blockers) == MAX_CHANGES * (MAX_CHECKS + 3)
    for path in ["/positions", "/parts", "/jobs", "/schedules", "/calibrations", "/installations"]:
        assert len(expect(200, path)["items"]) == 100

    # The longest filter is taken, and a stray parameter is found behind thousands of blank ones.
    found = expect(200, f"/parts?serial={quote(names[0])}&model={quote(longest_name(0))}")["items"]
    assert [part["id"] for part in found] == parts[:1]
    assert expect(400, "/parts?" + "after&" * 5000 + "x=1")["field"] == "x"

    # The largest change to a position cancels one job, and the next opens another.
    for is_needed in [False, True]:
        change = {**setup, "name": names[0], "needs_calibration": is_needed}
        assert call(f"/positions/{positions[0]}", change, method="PATCH")[0] == 200

    # Its part has had a fault, the jobs of two stays, and that new one.
    ids = [job["id"] for job in every_item(f"/jobs?part_id={parts[-1]}")]
    assert ids == sorted(set(ids)) and len(ids) == 1 + 2 * (MAX_CHECKS + 1) + 1


def huge_telescope():
    """It has 1,000 positions and 50,000 open checks, and the operator gets them all."""
    telescope = new_telescope()
    checks = [f"check {n}" for n in range(MAX_CHECKS)]
    due_at = hours_from_now(4)
    for _ in range(1000 // MAX_CHANGES):
        for installation in fill_telescope(telescope, checks)["installed"]:
            about = {"part_id": installation["part_id"]}
            create("/schedules", {"about": about, "title": "Oil", "every_days": 1, "due_at": due_at})
    blockers = expect(200, f"/telescopes/{telescope}/readiness")["blockers"]
    assert len(blockers) == 1000 * MAX_CHECKS

    # The longest question adds the schedule that falls due at each position.
    week = expect(200, f"/telescopes/{telescope}/readiness?until={hours_from_now(168)}")["blockers"]
    assert [blocker for blocker in week if "blocks_from" not in blocker] == blockers
    later = [blocker for blocker in week if "blocks_from" in blocker]
    assert len(later) == 1000
    assert all(blocker["blocks_from"] == blocker["schedule"]["due_at"] for blocker in later)


def race_for_one_spare():
    telescope, part = new_telescope(), new_pump()
    positions = [new_cooler(telescope, checks=["Leak test"]) for _ in range(8)]

    def install(at):
        return call("/swaps", {"changes": [put_in(at, part)]}, PORTS[at % 2])

    for _ in range(10):
        with ThreadPoolExecutor(len(positions)) as pool:
            replies = list(pool.map(install, positions))
        assert sorted(status for status, _ in replies) == [201] + [409] * 7, replies
        at = expect(200, f"/parts/{part}")["position_id"]
        assert len(expect(200, f"/jobs?state=open&at_telescope_id={telescope}")["items"]) == 1
        swap(take_out(at, part))


def race_to_change_the_setting():
    at, part = new_cooler(needs_calibration=True), new_pump()
    swap(put_in(at, part))

    for is_needed in [False, True] * 5:
        def change(n):
            return call(f"/positions/{at}", {"needs_calibration": is_needed}, PORTS[n % 2], "PATCH")

        with ThreadPoolExecutor(8) as pool:
            replies = list(pool.map(change, range(8)))
        assert all(status == 200 for status, _ in replies), replies
        assert len(every_item(f"/jobs?part_id={part}&state=open")) == int(is_needed)
    assert len(every_item(f"/jobs?part_id={part}&state=canceled")) == 5


with_servers(largest_swap, huge_telescope, race_for_one_spare, race_to_change_the_setting)
