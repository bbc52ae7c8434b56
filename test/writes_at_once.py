#!/usr/bin/env python3
"""Sends writes that compete for one record at the same moment, to one copy of the server or two."""
from concurrent.futures import ThreadPoolExecutor
from threading import Barrier

from crew import PUMP, cooler_setup, new_cooler, new_pump, put_in, swap, unused_name
from servers import PORTS, call, create, every_item, expect, hours_from_now, with_servers


def at_once(requests, ports):
    start = Barrier(len(requests))

    def send(n):
        path, body = requests[n]
        start.wait()
        return call(path, body, ports[n % len(ports)])

    with ThreadPoolExecutor(len(requests)) as pool:
        return list(pool.map(send, range(len(requests))))


def ready_cooler():
    at = new_cooler(needs_calibration=True)
    [installation] = swap(put_in(at, new_pump()))["installed"]
    create("/calibrations", {"installation_id": installation["id"]})
    return expect(200, f"/positions/{at}")


def fault(cooler):
    return {"job_id": create("/faults", {"about": {"part_id": cooler["part_id"]}, "title": "Noise"})}


def overdue_schedule(cooler):
    oil = {"about": {"part_id": cooler["part_id"]}, "title": "Oil", "every_days": 1}
    return {"schedule_id": create("/schedules", {**oil, "due_at": hours_from_now(-1)})}


def brief_calibration(cooler):
    brief = {"installation_id": cooler["installation_id"], "valid_until": hours_from_now(1)}
    return {"calibration_id": create("/calibrations", brief)}


def waive_at_once(new_record, ports, senders, rounds):
    cooler = ready_cooler()
    at, dawn = cooler["id"], hours_from_now(10)
    for _ in range(rounds):
        waiver = {"about": new_record(cooler), "position_id": at, "until": dawn, "reason": "Tonight"}
        replies = at_once([("/waivers", waiver)] * senders, ports)
        assert all(status == 201 for status, _ in replies), replies

        granted = sorted(reply["id"] for _, reply in replies)
        statuses = [expect(200, f"/waivers/{one}")["status"] for one in granted]
        assert statuses == ["replaced"] * (senders - 1) + ["active"], statuses

    assert len(every_item(f"/waivers?position_id={at}")) == senders * rounds
    assert expect(200, f"/telescopes/{cooler['telescope_id']}/readiness?until={dawn}")["ready"]


def two_waivers():
    for new_record in [fault, overdue_schedule, brief_calibration]:
        for ports in [PORTS[:1], PORTS]:
            waive_at_once(new_record, ports, senders=2, rounds=100)


def many_waivers():
    """That's more than the two copies have connections, and than the tries that a write gets."""
    for new_record in [fault, overdue_schedule, brief_calibration]:
        waive_at_once(new_record, PORTS, senders=48, rounds=3)


# Each of these returns requests that compete for one of the database's other unique keys.


def one_part_for_two_positions():
    coolers, part = [new_cooler(needs_calibration=True) for _ in range(2)], new_pump()
    return [("/swaps", {"changes": [put_in(at, part)]}) for at in coolers]


def two_parts_for_one_position():
    at = new_cooler(needs_calibration=True)
    return [("/swaps", {"changes": [put_in(at, new_pump())]}) for _ in range(2)]


def one_serial():
    return [("/parts", {"model": PUMP, "serial": unused_name()})] * 2


def one_telescope_name():
    return [("/telescopes", {"name": unused_name()})] * 2


def one_position_name():
    return [("/telescopes/1/positions", cooler_setup())] * 2


def outcomes(replies):
    return sorted((status, reply.get("code", "")) for status, reply in replies)


def as_if_in_turn():
    """Requests that are sent at once get the answers that they'd get in turn."""
    for rivals in [
        one_part_for_two_positions,
        two_parts_for_one_position,
        one_serial,
        one_telescope_name,
        one_position_name,
    ]:
        in_turn = outcomes([call(path, body) for path, body in rivals()])
        assert [status for status, _ in in_turn] == [201, 409], in_turn
        for _ in range(50):
            replies = at_once(rivals(), PORTS)
            assert outcomes(replies) == in_turn, (rivals.__name__, replies)


with_servers(two_waivers, many_waivers, as_if_in_turn)
