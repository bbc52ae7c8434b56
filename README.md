# Observatory Part Swaps

An HTTP service on Postgres that decides which faults, schedules and calibrations travel with a
removed part, and which stay with its place on the telescope. Technicians record swaps. The night
operator asks whether a telescope is ready, now or until dawn, and gets every blocking record with
its reason.

| A record about | Such as | When the part is removed |
|-|-|-|
| A part | A worn bearing, or an oil change | It goes with the part, to another position or to the store |
| A position | A cracked bracket, or a bolt inspection | It stays |
| An installation, which is one stay of one part in one position | A calibration, or a leak test | The calibration is void for good, and open checks are canceled |

Each new installation gets its position's checks, and a job to calibrate it if the position needs one.
That job follows the position's `needs_calibration`. Turning the setting off cancels it, and turning
it on opens a new one, unless the installation has had a calibration.

A technician can waive one blocking record at one position for up to a week. The record stays as it
is, the operator is still told of it, and any swap at that position voids the waiver.

## Running it
Postgres 14 or later has to be installed.

    export ADMIN_TOKEN=$(openssl rand -hex 16)
    stet run        # builds it, and serves http://127.0.0.1:8080 on a development database

For production, `stet release` builds it in out/. It reads DATABASE_URL and ADMIN_TOKEN, and
optionally HOST, PORT and HOSTS (the names that it answers to). It creates its own tables, and
several copies can share a database. Create that with the encoding UTF8 and a UTF-8 locale, since
under the plain C locale Postgres doesn't know that Ñ and ñ are one letter.

In a shell with the same ADMIN_TOKEN, this brings a telescope to ready, and then reseats its pump:

    api() { curl -s -w '\n' "127.0.0.1:8080$1" -H "Authorization: Bearer $ADMIN_TOKEN" ${2:+--json} ${2:+"$2"}; }
    api /telescopes '{"name": "Antu"}'
    api /telescopes/1/positions '{"name": "Cooler", "accepts": ["P-200"], "checks": ["Leak test"], "needs_calibration": true}'
    api /parts '{"model": "P-200", "serial": "A-17"}'
    api /swaps '{"changes": [{"position_id": 1, "install": 1}]}'
    api /jobs/1/close '{"resolution": "No leaks"}'
    api /calibrations '{"installation_id": 1, "position_id": 1}'
    api /telescopes/1/readiness    # ready
    api /faults '{"about": {"part_id": 1}, "title": "Bearing noise"}'
    api /swaps '{"changes": [{"position_id": 1, "remove": 1, "install": 1}]}'
    api /telescopes/1/readiness    # not ready: no calibration, the fault, and two new checks

## API
Requests carry a bearer token, and bodies are JSON. A field marked `?` may be left out. The roles are
`operator`, `technician` and `admin`, and each may do all that the one before it may.

| Route | Least role | Body |
|-|-|-|
| `GET /telescopes/:id/readiness` | operator | |
| `POST /faults` | operator | `about`, `title`, `note?`, `blocks?` |
| `POST /waivers/:id/withdraw` | operator | |
| `POST /waivers` | technician | `about`, `position_id`, `until`, `reason` |
| `POST /swaps` | technician | `changes`, `note?`. Each change has a `position_id`, and a part's id in `remove`, `install` or both |
| `POST /jobs/:id/close` | technician | `resolution` |
| `POST /calibrations` | technician | `installation_id`, `position_id?`, `part_id?`, `valid_until?`, `note?` |
| `POST /schedules` | technician | `about`, `title`, `every_days`, `due_at?`, `blocks?` |
| `POST /schedules/:id/services` | technician | `note?`. This records that the work was done |
| `POST /schedules/:id/retire` | technician | |
| `POST /parts` | technician | `model`, `serial` |
| `PATCH /parts/:id` | admin | Either of those, to correct it |
| `POST /telescopes` | admin | `name` |
| `POST /telescopes/:id/positions` | admin | `name`, `accepts` (models), `needs_calibration`, `checks?` (titles), `may_be_empty?` |
| `PATCH /positions/:id` | admin | Any of those |
| `GET /accounts`, `POST /accounts` | admin | `name`, `role` |
| `POST` or `DELETE /accounts/:id/token` | admin | This replaces or revokes the account's token. Account 1's is ADMIN_TOKEN, so it gets 409 |

A fault's or a schedule's `about` is `{"part_id": N}` or `{"position_id": N}`.

Times are in RFC 3339, and in the years 0 to 9999 in UTC. In any time that you send, an offset may also
be written as `-0300` or `-03`. A time that the first release stored outside those years is shown as
the nearest that's allowed.

A query parameter that its route doesn't take, or that has no value, gets 400 with its name in
`field`, and nothing is saved. Case counts, and a 401 or a 403 comes first. Only readiness and the
lists take any.

**Readiness** has `ready`, `blockers` and `waived`. Each blocker has a `reason`, a `message`, its
`position_id`, and the `job`, `schedule` or `calibration` at fault, if there is one. The reasons are
`open_fault`, `open_check`, `overdue_schedule`, `not_calibrated`, `calibration_expired`,
`empty_position` and `no_positions`. What would block now but has an active waiver is in `waived`
instead, in the same form and with its `waiver` added. `ready` is true exactly when `blockers` is
empty. It's meant for a telescope of up to 1,000 positions. Nothing limits their number, but it slows
down beyond that.

**Readiness until a time,** as in `/telescopes/1/readiness?until=2027-03-02T07:00:00-03:00`, says
whether the telescope can observe from now up to then, if nobody records anything more. `until` is in
the future by at most 168 hours, and any other value gets 400, even an empty one. Write an offset's
`+` as `%2B`. The reply repeats `until`, and shows records as they are at `as_of`, the time of asking.
- A schedule that falls due, or a calibration that expires, before `until` counts as overdue or
  expired. One that does so at exactly `until` doesn't.
- A record is in `waived` only if its waiver lasts up to `until`. If that ends sooner, it's a blocker.
- A blocker that isn't stopping the telescope yet has `blocks_from`, the instant at which it will,
  and its message gives that time. That's when it falls due or expires, or when its waiver ends.

**A waiver's** `about` has exactly one of `job_id`, `schedule_id` and `calibration_id`. `until` is in
the future by at most 168 hours, and `reason` is a note that isn't blank. The record has to count at
that position now, and be one of these, or the request gets 409 `not_waivable`:
- An open fault or check that blocks, but not a job to calibrate.
- An unretired schedule that blocks, and is due before `until`.
- The present installation's latest calibration, if one is needed and it expires before `until`.

A waiver shows what was sent, with `id`, `status`, `granted_by` and `granted_at`. It's `active` until
the first of these happens, and then has `ended_at`.

| Status | When |
|-|-|
| `expired` | `until` comes |
| `withdrawn` | Anyone withdraws it, and is shown in `withdrawn_by`. One that isn't active gets 409 `not_active` |
| `replaced` | The same record gets a new waiver, even a shorter one, or one that was sent at the same moment |
| `resolved` | Its job is done, its schedule is serviced or retired, or its calibration is superseded |
| `voided` | A swap removes, installs or reseats a part at its position |

**A swap** makes all of its removals first, so one request can move or exchange parts. A part that's
removed and not installed goes to the store. The reply lists the installations `removed` and
`installed`, the jobs and schedules that `traveled` and `stayed`, and the `voided_calibrations`,
`voided_waivers`, `canceled_checks` and `new_checks`. An impossible swap gets 409, with the `code`
`not_there`, `occupied`, `in_use` or `incompatible`, or 400 if it lists a position or installs a part
twice.
A reseat names only its part, so one that's sent twice without an `idempotency-key` counts twice, and
voids any calibration that was made in between.

**A calibration** is of one installation, whose id is in the swap's report and in its position. Send
`position_id` or `part_id` too, so that a wrong id can't make another telescope ready. If either isn't
that installation's, it gets 409 `not_there` and changes nothing. A 400, a 404 or 409 `part_removed`
comes first. A calibration can't be withdrawn, so after a mistaken one, report a fault on that
position, and leave it open until the part is really calibrated.

**Names** are stored as typed, and compared by how they read. That ignores case, invisible characters
and the kind of space, and counts U+2010 to U+2015 and U+2212 as `-`, and `ς` as `σ`. Other
look-alikes, such as O and 0, stay different. Adding a second part of one model and serial gets 409
`serial_taken`, and a second telescope of one name, or position on one telescope, gets `name_taken`.
If an upgrade finds two that read the same, the later gets `(duplicate N)`, and keeps its records.

**Correcting a part's** model or serial is only for a typing mistake. The part keeps its calibration
and all of its records, and the service can't tell a mistake from a swap that nobody recorded. If
another part was put in, add that part and record the swap.

**Lists** are for any role. Each returns up to 100 `items`, or fewer with `?limit=`, and a `next` to
pass as `?after=`. A blank `after` gives the first page. Positions, parts, jobs, schedules and
waivers can also be read one at a time, as in `GET /jobs/7`.

| `GET` | Filters |
|-|-|
| `/telescopes`, `/swaps`, `/schedules/:id/services` | |
| `/positions` | `telescope_id` |
| `/parts` | `model`, `serial`, `in_store` |
| `/jobs` (faults and checks) | `state` (`open`, `done` or `canceled`), `part_id`, `at_position_id`, `at_telescope_id` |
| `/schedules` | `retired`, `part_id`, `at_position_id`, `at_telescope_id` |
| `/installations`, `/calibrations` | `position_id`, `part_id` |
| `/waivers` | `status`, `position_id`, `telescope_id` |

`/jobs?part_id=` lists a part's faults, and the checks and jobs to calibrate of all of its
installations, past and present, in the order of their ids. It never lists a position's own faults.

To retry a write safely within a day, send it with an `idempotency-key` header. The retry gets the
first reply, or 409 `already_done` if that was over 1 MiB. `GET /healthz` needs no token, ignores any
parameters, and doesn't ask the database.

## What's proved, and what isn't
**Proved,** of the functions that decide, for any records that they're given.

Swaps:
- A swap is accepted exactly when each removed part was where it says, each installed part is
  compatible and free, its position is free, and nothing is listed twice. An accepted swap never
  leaves a part in two positions, or two parts in one.
- The reason for a refusal is true of the part and the position that it names. If several reasons are
  true, it may be any of them.
- A swap is judged against all that was loaded for it, and only accepted changes reach the code that
  saves it. A swap never writes a schedule or a calibration.
- The checks chosen for a new installation are its position's, with a calibration if that's needed.

Readiness now:
- A telescope is ready exactly when it has positions, and nothing blocks them that isn't waived.
- An open job or an overdue schedule blocks, unless it's marked as not blocking or is retired. So does
  a missing part or a missing or expired calibration, at a position that needs one.
- A part's faults and schedules count at the position that holds it now. A position's own count there
  whatever it holds.
- A calibration counts only for the installation that it was made in, and never once it's marked as
  void or superseded.
- A record is waived exactly when it would block, but has a waiver at that position that's marked
  active and hasn't run out. An empty position, an uncalibrated part and a job to calibrate never are.

Readiness until a time:
- A telescope is ready until a time exactly when it would be ready at every instant from now up to
  then. Its blockers are just what would stop it at any of those instants, including now.
- A record is listed as waived only if its waiver lasts through all of that time.
- A blocker's `blocks_from` is the first instant at which it stops the telescope. It has none exactly
  when it does so already.

The operator's reply, with or without `until`:
- All that would block is listed once, as a blocker or as waived, and nothing else is listed.
- It shows the verdict on all that was loaded for the telescope: `ready`, and each entry's position,
  reason, record, and `blocks_from` or waiver. It's for the `until` that was asked, and repeats that.

Waivers:
- A record is judged waivable exactly when it's one of the three kinds listed under API. A waiver is
  saved only after its record has been judged waivable at its position.
- Granting or withdrawing one never writes a job, a schedule or a calibration.

Calibrations:
- A calibration is saved only if any position or part that its request names is that of the
  installation that was loaded for it.

**The proofs don't cover** what goes into those decisions, or what's done with them:
- That the right records are loaded, and rightly marked as void, superseded or ended. The proofs about
  readiness assume that no record is loaded twice. The one about `blocks_from` also assumes at most one
  waiver for each record, and one calibration for each installation.
- That the changes which a swap judges and saves are the ones that the technician sent.
- That "now", which the reply gives as `as_of`, is really the time of asking.
- That a valid request isn't refused for some other reason, or that what was decided is saved.
- A message's wording, a refusal's status and code, or the JSON.

**Checked by the database** on every insert, update and delete, whoever sends it:
- Parts and positions are one to one and compatible, and an installation that has ended never resumes.
- No job, schedule, calibration, waiver, installation or position is deleted.
- A fault or a schedule never moves to another part or position, nor a position to another telescope.
  A fault is never canceled, and a calibration is never edited.
- A new installation has an open, blocking job for each of its position's checks, and for its
  calibration if it needs one. None stays open once the part is removed. Before that, only a job to
  calibrate can be canceled, and only at a position that needs no calibration. It's done only if its
  installation has a calibration. Those last two are only checked when a job is updated, so one that's
  inserted by hand as canceled or done gets past them.
- When a position's `needs_calibration` changes, its part is left with an open job to calibrate just
  if it now needs a calibration and has had none in this installation.
- A schedule's due time moves only when a service of that schedule is saved with it.
- A waiver is about one record, and lasts at most 168 hours. What was granted is never edited, nor is
  an ending once it's saved. A record has at most one active waiver. None stays active through a
  removal or an installation at its position, or through a service of its schedule.
- No two parts have a model and a serial that read the same, and account 1 has no stored token.

**Only tested:** the SQL that loads those records and saves the decisions, including which
calibrations are void or superseded, and that a swap closes no fault; a swap's report and the lists;
how far a service moves a due time; that a change to a position mends a job to calibrate that was out
of step, and touches no other job; which waivers each action ends, and with what status; that a
calibration which has yet to expire is shown as valid; roles and limits, including those on `until`;
which parameters are refused, which names read the same, and how an old time is shown; that a
calibration which names the right position and part is accepted; that waivers sent at once are all
granted; and that, despite races, crashes and retries, a swap is saved whole and once, and a change to
a position is saved together with its job.
- src/main.tests runs generated swaps, faults, services, retirements, calibrations, waivers, changes
  to positions and waits, on the server and on a plain model of the spec with three positions and
  three parts. It compares readiness after each step, each swap's report, and at the end the lists,
  which include every job that each part has had, and each waiver's status. After each step it also
  asks about the next two days and the next week, which the model lives through a day at a time.
- src/readiness_until.tests tries due times, expiries and waivers on each side of `until`, reads the
  messages, and checks that asking changes no record.
- src/waivers.tests races grants and withdrawals with swaps, with the work and with each other.
- src/access.tests tries the routes as each role, and sends generated requests in search of a 500.
- src/parameters.tests tries every route with parameters that aren't its own, and with blank ones.
- The simulations try a sample of the possible crashes and orders, and not all of them.
- src/inputs.tests tries many ways of typing one name, and the times at each end of the calendar.
- src/database.tests upgrades databases with duplicate names, and with times from beyond those ends.
- test/largest.py runs the largest requests and some races on two copies of the built server, and
  test/overlapping_swaps.py checks that swaps which overlap are dated in their order.
  test/many_waivers.py voids 5,000 waivers in one swap, and races grants with a swap on both copies.
  test/writes_at_once.py sends up to 48 waivers for one record at once, which all have to be granted,
  and checks that rival swaps and names get the answers that they'd get in turn.
