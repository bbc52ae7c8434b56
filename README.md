# Observatory Part Swaps

An HTTP service on Postgres that decides which faults, schedules and calibrations travel with a
removed part, and which stay with its place on the telescope.
