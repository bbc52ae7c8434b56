#!/usr/bin/env python3
"""Sends writes that compete for one record at the same moment, to one copy of the server or two."""
from concurrent.futures import ThreadPoolExecutor
from itertools import count
from threading import Barrier

from servers import PORTS, call, create, every_item, expect, hours_from_now, with_servers

numbers = count()


def at_once(requests, ports):
    start = Barrier(len(requests))

    def send(n):
        path, body = requests[n]
        start.wait()
        return call(path, body, ports[n % len(ports)])

    with ThreadPoolExecutor(len(requests)) as pool:
        return list(pool.map(send, range(len(requests))))


def new_part():
    return create("/parts", {"model": "P-200", "serial": str(next(numbers))})


def new_cooler():
    telescope = create("/telescopes", {"name": str(next(numbers))})
    setup = {"name": "Cooler", "accepts": ["P-200"], "needs_calibration": True}
    return create(f"/telescopes/{telescope}/positions", setup)


def ready_cooler():
    change = {"position_id": new_cooler(), "install": new_part()}
    [installation] = expect(201, "/swaps", {"changes": [change]})["installed"]
    create("/calibrations", {"installation_id": installation["id"]})
    return expect(200, f"/positions/{change['position_id']}")


def fault(cooler):
    return {"job_id": create("/faults", {"about": {"part_id": cooler["part_id"]}, "title": "Noise"})}


def overdue_schedule(cooler):
    oil = {"about": {"part_id": cooler["part_id"]}, "title": "Oil", "every_days": 1}
    return {"schedule_id": create("/schedules", {**oil, "due_at": hours_from_now(-1)})}


def brief_calibration(cooler):
    brief = {"installation_id": cooler["installation_id"], "valid_until": hours_from_now(1)}
    return {"calibration_id": create("/calibrations", brief)}


def waive_at_once(new_record, ports, senders, rounds):
    cooler = ready_cooler()
    at, dawn = cooler["id"], hours_from_now(10)
    for _ in range(rounds):
        waiver = {"about": new_record(cooler), "position_id": at, "until": dawn, "reason": "Tonight"}
        replies = at_once([("/waivers", waiver)] * senders, ports)
        assert all(status == 201 for status, _ in replies), replies

        granted = sorted(reply["id"] for _, reply in replies)
        statuses = [expect(200, f"/waivers/{one}")["status"] for one in granted]
        assert statuses == ["replaced"] * (senders - 1) + ["active"], statuses

    assert len(every_item(f"/waivers?position_id={at}")) == senders * rounds
    assert expect(200, f"/telescopes/{cooler['telescope_id']}/readiness?until={dawn}")["ready"]


def two_waivers():
    for new_record in [fault, overdue_schedule, brief_calibration]:
        for ports in [PORTS[:1], PORTS]:
            waive_at_once(new_record, ports, senders=2, rounds=100)


def many_waivers():
    """That's more than the two copies have connections, and than the tries that a write gets."""
    for new_record in [fault, overdue_schedule, brief_calibration]:
        waive_at_once(new_record, PORTS, senders=48, rounds=3)


# Each of these returns requests that compete for one of the database's other unique keys.


def one_part_for_two_positions():
    part = new_part()
    changes = [{"position_id": new_cooler(), "install": part} for _ in range(2)]
    return [("/swaps", {"changes": [change]}) for change in changes]


def two_parts_for_one_position():
    at = new_cooler()
    return [("/swaps", {"changes": [{"position_id": at, "install": new_part()}]}) for _ in range(2)]


def one_serial():
    return [("/parts", {"model": "P-200", "serial": str(next(numbers))})] * 2


def one_telescope_name():
    return [("/telescopes", {"name": str(next(numbers))})] * 2


def one_position_name():
    setup = {"name": str(next(numbers)), "accepts": ["P-200"], "needs_calibration": False}
    return [("/telescopes/1/positions", setup)] * 2


def outcomes(replies):
    return sorted((status, reply.get("code", "")) for status, reply in replies)


def as_if_in_turn():
    """Requests that are sent at once get the answers that they'd get in turn."""
    for rivals in [
        one_part_for_two_positions,
        two_parts_for_one_position,
        one_serial,
        one_telescope_name,
        one_position_name,
    ]:
        in_turn = outcomes([call(path, body) for path, body in rivals()])
        assert [status for status, _ in in_turn] == [201, 409], in_turn
        for _ in range(50):
            replies = at_once(rivals(), PORTS)
            assert outcomes(replies) == in_turn, (rivals.__name__, replies)


with_servers(two_waivers, many_waivers, as_if_in_turn)
