#!/usr/bin/env python3
"""Sends many swaps for one position at once, and checks the times that they're recorded with."""
from concurrent.futures import ThreadPoolExecutor
from datetime import datetime

from crew import exchange, new_cooler, new_pump, put_in, swap
from servers import call, every_item, with_servers


def moment(text):
    return datetime.strptime(text, "%Y-%m-%dT%H:%M:%S.%f%z")


def race_to_reseat():
    """A swap that has to wait for another is recorded as the later one."""
    at, part = new_cooler(checks=["Leak test"]), new_pump()
    swap(put_in(at, part))
    reseat = {"changes": [exchange(at, part, part)]}
    with ThreadPoolExecutor(16) as pool:
        replies = list(pool.map(lambda _: call("/swaps", reseat), range(600)))
    assert all(status == 201 for status, _ in replies)

    # Nothing ends before it began, and that includes the checks that the swaps canceled.
    for path, began, ended in [
        (f"/installations?part_id={part}", "installed_at", "removed_at"),
        ("/jobs?state=canceled", "opened_at", "closed_at"),
    ]:
        for record in every_item(path):
            assert ended not in record or moment(record[began]) <= moment(record[ended]), record


with_servers(race_to_reseat)
