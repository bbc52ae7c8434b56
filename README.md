# Observatory Part Swaps

An observatory's crew moves pumps, motors and controllers among its telescopes and the spares store.
This HTTP service keeps track of them in Postgres. When a technician records a swap, it decides which
faults, schedules and calibrations travel with the part, and which stay with its place on the
telescope. The night operator asks it whether a telescope is ready, now or until dawn, and gets every
blocking record with its reason.

| A record about | Such as | When the part is removed |
|-|-|-|
| A part | A worn bearing, or an oil change | It goes with the part, to another position or to the store |
| A position | A cracked bracket, or a bolt inspection | It stays |
| An installation, which is one stay of one part in one position | A calibration, or a leak test | The calibration is void for good, and open checks are canceled |

Each new installation gets its position's checks, and a job to calibrate it if the position needs one.
That job follows the position's `needs_calibration`. Turning the setting off cancels it, and turning
it on opens a new one, unless the installation has had a calibration.

A technician can waive one blocking record at one position for up to a week. The record stays as it
is, the operator is still told of it, and any swap at that position voids the waiver.

## Running it
Postgres 14 or later has to be installed.

    export ADMIN_TOKEN=$(openssl rand -hex 16)
    stet run        # builds it, and serves http://127.0.0.1:8080 on a development database

For production, `stet release` builds it in out/. It reads DATABASE_URL and ADMIN_TOKEN, and
optionally HOST, PORT and HOSTS (the names that it answers to). It creates its own tables, and
several copies can share a database. Create that with the encoding UTF8 and a UTF-8 locale, since
under the plain C locale Postgres doesn't know that Ñ and ñ are one letter.

## An example
Run this on an empty database, in a second shell that has the same ADMIN_TOKEN. It needs curl 7.82 or
later. It adds two telescopes that each have a cooler, and then puts a pump in Antu's and calibrates it.

    api() { curl -s -w '\n' "127.0.0.1:8080$1" -H "Authorization: Bearer $ADMIN_TOKEN" ${2:+--json} ${2:+"$2"}; }
    ready() { api "/telescopes/$1/readiness" | grep -oE '"ready":[a-z]+|"message":"[^"]*"'; }

    api /telescopes '{"name": "Antu"}'
    api /telescopes '{"name": "Kueyen"}'
    api /telescopes/1/positions '{"name": "Cooler", "accepts": ["P-200"], "needs_calibration": true}'
    api /telescopes/2/positions '{"name": "Cooler", "accepts": ["P-200"], "needs_calibration": true}'
    api /parts '{"model": "P-200", "serial": "H-17"}'
    api /swaps '{"changes": [{"position_id": 1, "install": 1}]}'
    api /calibrations '{"installation_id": 1, "position_id": 1}'
    ready 1
    # "ready":true

The crew then reports one fault on the pump and one on its mounting, and moves the pump to Kueyen.

    api /faults '{"about": {"part_id": 1}, "title": "Bearing noise"}'
    api /faults '{"about": {"position_id": 1}, "title": "Cracked bracket"}'
    api /swaps '{"changes": [{"position_id": 1, "remove": 1}, {"position_id": 2, "install": 1}]}'

The cracked bracket has stayed at Antu. The noisy bearing has gone to Kueyen with the pump, which has
to be calibrated again.

    ready 1
    # "ready":false
    # "message":"Cooler: no part is installed"
    # "message":"Cooler: fault in the position: Cracked bracket"
    ready 2
    # "ready":false
    # "message":"Cooler: not calibrated since its part was installed"
    # "message":"Cooler: fault in the part: Bearing noise"
    # "message":"Cooler: check not done: Calibrate"

## API
Requests carry a bearer token, and bodies are JSON. A field marked `?` may be left out. The roles are
`operator`, `technician` and `admin`, and each may do all that the one before it may.

| Route | Least role | Body |
|-|-|-|
| `GET /telescopes/:id/readiness` | operator | |
| `POST /faults` | operator | `about`, `title`, `note?`, `blocks?` |
| `POST /waivers/:id/withdraw` | operator | |
| `POST /waivers` | technician | `about`, `position_id`, `until`, `reason` |
| `POST /swaps` | technician | `changes`, `note?`. Each change has a `position_id`, and a part's id in `remove`, `install` or both |
| `POST /jobs/:id/close` | technician | `resolution` |
| `POST /calibrations` | technician | `installation_id`, `position_id?`, `part_id?`, `valid_until?`, `note?` |
| `POST /schedules` | technician | `about`, `title`, `every_days`, `due_at?`, `blocks?` |
| `POST /schedules/:id/services` | technician | `note?`. This records that the work was done |
| `POST /schedules/:id/retire` | technician | |
| `POST /parts` | technician | `model`, `serial` |
| `PATCH /parts/:id` | admin | Either of those, to correct it |
| `POST /telescopes` | admin | `name` |
| `POST /telescopes/:id/positions` | admin | `name`, `accepts` (models), `needs_calibration`, `checks?` (titles), `may_be_empty?` |
| `PATCH /positions/:id` | admin | Any of those |
| `GET /accounts`, `POST /accounts` | admin | `name`, `role` |
| `POST` or `DELETE /accounts/:id/token` | admin | This replaces or revokes the account's token. Account 1's is ADMIN_TOKEN, so it gets 409 |

A fault's or a schedule's `about` is `{"part_id": N}` or `{"position_id": N}`.

Times are in RFC 3339, and in the years 0 to 9999 in UTC. In any time that you send, an offset may also
be written as `-0300` or `-03`. A time that the first release stored outside those years is shown as
the nearest that's allowed.

A query parameter that its route doesn't take, or that has no value, gets 400 with its name in
`field`, and nothing is saved. Case counts, and a 401 or a 403 comes first. Only readiness and the
lists take any.

**Readiness** has `ready`, `blockers` and `waived`. Each blocker has a `reason`, a `message`, its
`position_id`, and the `job`, `schedule` or `calibration` at fault, if there is one. The reasons are
`open_fault`, `open_check`, `overdue_schedule`, `not_calibrated`, `calibration_expired`,
`empty_position` and `no_positions`. What would block now but has an active waiver is in `waived`
instead, in the same form and with its `waiver` added. `ready` is true exactly when `blockers` is
empty.

**Readiness until a time,** as in `/telescopes/1/readiness?until=2027-03-02T07:00:00-03:00`, says
whether the telescope can observe from now up to then, if nobody records anything more. `until` is in
the future by at most 168 hours, and any other value gets 400, even an empty one. Write an offset's
`+` as `%2B`. The reply repeats `until`, and shows records as they are at `as_of`, the time of asking.
- A schedule that falls due, or a calibration that expires, before `until` counts as overdue or
  expired. One that does so at exactly `until` doesn't.
- A record is in `waived` only if its waiver lasts up to `until`. If that ends sooner, it's a blocker.
- A blocker that isn't stopping the telescope yet has `blocks_from`, the instant at which it will,
  and its message gives that time. That's when it falls due or expires, or when its waiver ends.

**A waiver's** `about` has exactly one of `job_id`, `schedule_id` and `calibration_id`. `until` is in
the future by at most 168 hours, and `reason` is a note that isn't blank. The record has to count at
that position now, and be one of these, or the request gets 409 `not_waivable`:
- An open fault or check that blocks, but not a job to calibrate.
- An unretired schedule that blocks, and is due before `until`.
- The present installation's latest calibration, if one is needed and it expires before `until`.

A waiver shows what was sent, with `id`, `status`, `granted_by` and `granted_at`. It's `active` until
the first of these happens, and then has `ended_at`.

| Status | When |
|-|-|
| `expired` | `until` comes |
| `withdrawn` | Anyone withdraws it, and is shown in `withdrawn_by`. One that isn't active gets 409 `not_active` |
| `replaced` | The same record gets a new waiver, even a shorter one, or one that was sent at the same moment |
| `resolved` | Its job is done, its schedule is serviced or retired, or its calibration is superseded |
| `voided` | A swap removes, installs or reseats a part at its position |

**A swap** makes all of its removals first, so one request can move or exchange parts. A part that's
removed and not installed goes to the store. The reply lists the installations `removed` and
`installed`, the jobs and schedules that `traveled` and `stayed`, and the `voided_calibrations`,
`voided_waivers`, `canceled_checks` and `new_checks`. An impossible swap gets 409, with the `code`
`not_there`, `occupied`, `in_use` or `incompatible`, or 400 if it lists a position or installs a part
twice. A reseat, which takes a part out and puts it straight back, names only that part. So one that's
sent twice without an `idempotency-key` counts twice, and voids any calibration made in between.

**A calibration** is of one installation, whose id is in the swap's report and in its position. Send
`position_id` or `part_id` too, so that a wrong id can't make another telescope ready. If either isn't
that installation's, it gets 409 `not_there` and changes nothing. A 400, a 404 or 409 `part_removed`
comes first. A calibration can't be withdrawn, so after a mistaken one, report a fault on that
position, and leave it open until the part is really calibrated.

**Names** are stored as typed, and compared by how they read. That ignores case, invisible characters
and the kind of space, and counts U+2010 to U+2015 and U+2212 as `-`, and `ς` as `σ`. Other
look-alikes, such as O and 0, stay different. Adding a second part of one model and serial gets 409
`serial_taken`, and a second telescope of one name, or position on one telescope, gets `name_taken`.
If an upgrade finds two that read the same, the later gets `(duplicate N)`, and keeps its records.

**Correcting a part's** model or serial is only for a typing mistake. The part keeps its calibration
and all of its records, and the old values aren't kept. The service can't tell a mistake from a swap
that nobody recorded, so if another part was put in, add that part and record the swap.

**Lists** are for any role. Each returns up to 100 `items`, or fewer with `?limit=`, and a `next` to
pass as `?after=`. A blank `after` gives the first page. Positions, parts, jobs, schedules and
waivers can also be read one at a time, as in `GET /jobs/7`.

| `GET` | Filters |
|-|-|
| `/telescopes`, `/swaps`, `/schedules/:id/services` | |
| `/positions` | `telescope_id` |
| `/parts` | `model`, `serial`, `in_store` |
| `/jobs` (faults and checks) | `state` (`open`, `done` or `canceled`), `part_id`, `at_position_id`, `at_telescope_id` |
| `/schedules` | `retired`, `part_id`, `at_position_id`, `at_telescope_id` |
| `/installations`, `/calibrations` | `position_id`, `part_id` |
| `/waivers` | `status`, `position_id`, `telescope_id` |

`/jobs?part_id=` lists a part's faults, and the checks and jobs to calibrate of all of its
installations, past and present, in the order of their ids. It never lists a position's own faults.

To retry a write safely within a day, send it with an `idempotency-key` header. The retry gets the
first reply, or 409 `already_done` if that was over 1 MiB. `GET /healthz` needs no token, ignores any
parameters, and doesn't ask the database.

## Limits
- Restoring a backup brings back any tokens that were revoked since it was made, so revoke them again.
- Revoking an account's token doesn't end its waivers, or the tokens that it made for others.
  ADMIN_TOKEN can only be revoked by changing that setting.
- Copies of the server that share a database should all be of one release.
- `/schedules` leaves out retired schedules, and `retired=true` lists only those.
- Names and titles have 1 to 100 characters, with no space at either end, and notes have up to 4,000.
  A swap has up to 100 changes, a position up to 50 models and 50 checks, a schedule's interval up to
  36,500 days, and a request's body up to 64 KiB.
- Readiness is meant for a telescope of up to 1,000 positions. A larger one isn't refused, but is slower.
- Readiness lists every blocker in one reply, so about 6,000 open faults with the longest notes get
  507. A waiver's reason counts toward that as a note does.
- With about 12,000 faults with the longest notes on one part, a swap that removes it gets 500. So
  does a swap that voids about 10,000 waivers with the longest reasons, which has to be split up.

## What's proved, and what's only tested
`stet prove` checks the proofs, and `stet test --scripts` runs the tests.

### Proved
These hold of the functions that decide, for any records that they're given.

**Swaps**
- A swap is accepted exactly when each removed part was where it says, each installed part is
  compatible and free, its position is free, and nothing is listed twice. An accepted swap never
  leaves a part in two positions, or two parts in one.
- The reason for a refusal is true of the part and the position that it names.
- Only accepted changes reach the code that saves a swap, and it never writes a schedule or a
  calibration.
- The checks chosen for a new installation are its position's, with a calibration if that's needed.

**Readiness**
- A telescope is ready exactly when it has positions, and nothing that isn't waived blocks them. With
  an `until`, that has to be so at every instant from now up to then.
- An open job or an overdue schedule blocks, unless it's marked as not blocking or is retired. So does
  a missing part or a missing or expired calibration, at a position that needs one.
- A part's faults and schedules count at the position that holds it now. A position's own count there
  whatever it holds. A calibration counts only for the installation that it was made in, and never
  once it's marked as void or superseded.
- All that would block is listed once, as a blocker or as waived, and nothing else is listed. A
  blocker's `blocks_from` is the first instant at which it stops the telescope, and it has none
  exactly when it does so already.
- The reply shows that verdict on all that was loaded for the telescope, for the `until` that was asked.

**Waivers and calibrations**
- What would block is waived exactly when it has a waiver at that position that's marked active, and
  that lasts through all of the time asked about. An empty position, an uncalibrated part and a job to
  calibrate never are.
- A record is judged waivable exactly when it's one of the three kinds listed under API, and a waiver
  is saved only after that. Granting or withdrawing one never writes a job, a schedule or a calibration.
- A calibration is saved only if any position or part that its request names is that of the
  installation that was loaded for it.

The proofs about readiness assume that no record is loaded twice, and the one about `blocks_from` that
only one calibration is loaded for each installation.

### Checked by the database
The database keeps the main rules on every write, whoever sends it. The top of src/database.stet lists
them all.
- Parts and positions are one to one and compatible, and an installation that has ended never resumes.
- No job, schedule, calibration, waiver, installation or position is deleted. A fault or a schedule
  never moves to another part or position, and a calibration is never edited.
- A new installation gets its checks, and none stays open once the part is removed. A job that's still
  needed can't be canceled, and one to calibrate can't be done with no calibration. Those last two are
  only checked on an update, so a job that's inserted by hand as canceled or done gets past them.
- A schedule's due time moves only with a service of that schedule.
- A record has at most one active waiver, which lasts at most 168 hours. None stays active through a
  swap at its position, or through a service of its schedule.

### Only tested
The proofs don't cover what goes into a decision, or what's done with it.

| What's only tested | Where |
|-|-|
| The SQL loads the right records, marks them rightly as void, superseded or ended, and saves what was sent and decided. That includes a swap's report, the lists, due times, the job to calibrate and how each waiver ends. | src/main.tests runs generated work on the server and on a plain model of the spec, and compares them. |
| A valid request isn't refused, and replies have the right status, wording and JSON. `as_of` is the time of asking, and asking changes no record. | Each module's own tests check these, as does src/readiness_until.tests. |
| Each role can do only what it may, and no request breaks a rule of the database's. | src/access.tests tries every route as each role, and sends generated requests in search of a 500. |
| Unknown and blank parameters are refused, names that read the same are one name, and times keep to their limits. | src/parameters.tests tries every route, and src/inputs.tests tries many ways of writing each value. |
| Despite races, crashes and retries, a change is saved whole and once. Waivers that are sent at once are all granted. | Simulations try a sample of the possible crashes and orders. The scripts in test/ race two copies of the built server. |
| The database refuses forbidden writes, and an earlier release's data still opens. | src/database.tests sends those writes, and src/upgrades.tests starts from old rows. |
| The largest requests work. | test/largest.py and test/many_waivers.py send them to the built server. |
