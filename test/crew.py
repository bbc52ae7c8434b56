"""What the crew does in several of the scripts. These are like the helpers in src/crew.tests."""
from itertools import count

from servers import create, expect

# The most that one request may have.
MAX_CHANGES, MAX_MODELS, MAX_CHECKS = 100, 50, 50
LONGEST_NOTE = "🔭" * 4000

PUMP = "P-200"
_numbers = count()


def longest_name(number):
    return str(number).ljust(100, "🔭")


def unused_name():
    return str(next(_numbers))


def new_telescope():
    return create("/telescopes", {"name": unused_name()})


def cooler_setup(checks=(), needs_calibration=False):
    return {
        "name": unused_name(),
        "accepts": [PUMP],
        "checks": list(checks),
        "needs_calibration": needs_calibration,
    }


def new_cooler(telescope=None, **setup):
    """Adds a position for a pump, on a telescope of its own unless one is given."""
    return create(f"/telescopes/{telescope or new_telescope()}/positions", cooler_setup(**setup))


def new_pump():
    return create("/parts", {"model": PUMP, "serial": unused_name()})


def put_in(position, part):
    return {"position_id": position, "install": part}


def take_out(position, part):
    return {"position_id": position, "remove": part}


def exchange(position, remove, install):
    return {"position_id": position, "remove": remove, "install": install}


def swap(*changes):
    """Records a swap, and returns its report."""
    return expect(201, "/swaps", {"changes": changes})


def fill_telescope(telescope, checks):
    """Adds as many coolers as one swap can fill, puts a new pump in each, and returns the report."""
    coolers = [new_cooler(telescope, checks=checks) for _ in range(MAX_CHANGES)]
    return swap(*[put_in(at, new_pump()) for at in coolers])
