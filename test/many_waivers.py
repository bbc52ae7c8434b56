#!/usr/bin/env python3
"""Waives all that the largest swap creates, and races waivers with swaps on two servers."""
from concurrent.futures import ThreadPoolExecutor

from crew import (
    LONGEST_NOTE, MAX_CHANGES, MAX_CHECKS, exchange, fill_telescope, longest_name, new_cooler,
    new_pump, new_telescope, put_in, swap, take_out,
)
from servers import PORTS, call, create, every_item, expect, hours_from_now, with_servers


def waiver_for(job, position, reason):
    until = hours_from_now(168)
    return {"about": {"job_id": job}, "position_id": position, "until": until, "reason": reason}


def largest_voiding():
    telescope = new_telescope()
    filled = fill_telescope(telescope, [longest_name(n) for n in range(MAX_CHECKS)])
    jobs = filled["new_checks"]

    def waive(job):
        return create("/waivers", waiver_for(job["id"], job["at_position_id"], LONGEST_NOTE))

    with ThreadPoolExecutor(2) as pool:
        waivers = sorted(pool.map(waive, jobs))
    assert len(waivers) == MAX_CHANGES * MAX_CHECKS

    readiness = expect(200, f"/telescopes/{telescope}/readiness")
    assert readiness["ready"]
    assert sorted(entry["waiver"]["id"] for entry in readiness["waived"]) == waivers
    assert len(expect(200, f"/waivers?status=active&telescope_id={telescope}")["items"]) == 100

    # The waivers last the night, but not the week from now.
    night = expect(200, f"/telescopes/{telescope}/readiness?until={hours_from_now(10)}")
    assert night["ready"] and night["waived"] == readiness["waived"]
    week = expect(200, f"/telescopes/{telescope}/readiness?until={hours_from_now(168)}")
    assert week["waived"] == []
    assert [(entry["job"], entry["blocks_from"]) for entry in week["blockers"]] == [
        (entry["job"], entry["waiver"]["until"]) for entry in readiness["waived"]
    ]

    pairs = [(one["position_id"], one["part_id"]) for one in filled["installed"]]
    report = swap(*[exchange(at, part, part) for at, part in pairs])
    assert [waiver["id"] for waiver in report["voided_waivers"]] == waivers
    readiness = expect(200, f"/telescopes/{telescope}/readiness")
    assert len(readiness["blockers"]) == len(waivers) and readiness["waived"] == []


def race_to_waive_and_remove():
    at, part = new_cooler(), new_pump()
    fault = create("/faults", {"about": {"part_id": part}, "title": "Bearing"})

    def act(n):
        if n == 3:
            return call("/swaps", {"changes": [take_out(at, part)]}, PORTS[n % 2])
        return call("/waivers", waiver_for(fault, at, "Tonight only"), PORTS[n % 2])

    for _ in range(20):
        swap(put_in(at, part))
        with ThreadPoolExecutor(8) as pool:
            replies = list(pool.map(act, range(8)))
        status, report = replies.pop(3)
        assert status == 201, report
        assert all(status == 201 or reply["code"] == "not_waivable" for status, reply in replies)

        # Each waiver replaced the one before it, and the swap voided the last.
        granted = sorted(reply["id"] for status, reply in replies if status == 201)
        assert [waiver["id"] for waiver in report["voided_waivers"]] == granted[-1:]
        assert every_item(f"/waivers?position_id={at}&status=active") == []


with_servers(largest_voiding, race_to_waive_and_remove)
