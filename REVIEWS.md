# Reviews

## 2027-01-07, at 8a17041
One small bug. I found no wrong verdict, lost record or panic.

### Bug
**Readiness accepts an `until` that isn't in RFC 3339.**
- Input: `GET /telescopes/1/readiness?until=2027-01-08T07:00:00-0300`, asked the day before. The
  offset `-03` does the same.
- Right answer: 400. RFC 3339 writes that offset as `-03:00`, and both the ticket and README.md say
  that any other value gets 400.
- What it did: 200, with `"until": "2027-01-08T10:00:00.000Z"`. That's the instant that was meant, so
  nobody is misled, and the owner may prefer to allow it and say so.

### For the owner to decide
I saw each of these. They're documented or look deliberate, but could hurt someone.
1. **A misspelled `until` gets an answer about now.** With an oil change due in 4 hours, asking with
   `?untill=` or `?Until=` about 10 hours ahead gives `"ready": true`. The only sign is that the reply
   has no `until`. An empty one is refused for this very reason, and so is a misspelled field in a
   body. Lists do the same: `/jobs?position_id=1` gives every position's jobs.
2. **Enough faults stop both readiness and swaps.** An operator reported 6,000 on one part, each with
   a note of 4,000 emoji, and readiness got 507, as NOTES.md says. At 12,000, a swap that only removed
   that part got 500 and saved nothing. NOTES.md doesn't give that limit, and such a swap can't be
   split. It would take a runaway script.
3. **Correcting a serial keeps the calibration,** and the old serial isn't kept. If it was really
   another part, the telescope is still called ready, and nothing shows the change.
4. **A reseat that's sent twice** with no `idempotency-key` voids a calibration made in between.
5. **A check that's added to a position** isn't asked of the part that's there, so it stays ready.
6. **A waiver outlasts its granter's token.** Revoking a technician leaves their waivers active. Also,
   a `reason` of one zero-width space (U+200B) is accepted, though it reads as blank.
7. **One part can be registered twice,** as `A-1` and as `A‑1` with a non-breaking hyphen (U+2011),
   which text pasted from a document may have. Its faults then stay with the first record. `ΟΔΟΣ` and
   `οδος` also count as two, though they differ only in case.

### What I tried
- A model of my own against the running server: 6,000 random steps of swaps, faults, schedules,
  calibrations, waivers and changes to positions, some with deadlines under a second away. All 36,000
  readiness replies matched on `ready`, both lists and `blocks_from`, with and without `until`.
- About 50 forms of `until`, the ends of the calendar, and unknown, null and repeated fields. Text with
  NULs, quotes, braces and invisible characters, and odd filters and paging.
- Every route that writes, as a stranger and as each role. A revoked token. Repeats under one
  `idempotency-key`, including 12 at once.
- 16 crews working at once, and two swaps racing a waiver on two copies of the server.
- Killing a copy six times during 600 swaps with retries. Each was saved once.
- 1,000 positions with 300,000 jobs, 365,000 calibrations and 10,000 schedules, most of them put in by
  SQL. Readiness a week ahead took 1 s, a swap of 100 parts 0.6 s, and lists under 0.3 s.
- Not tried: setting a clock back, restarting the database while busy, and upgrading old data.

## 2027-01-07, at a3ec7ae
A second look, where the first didn't go. Two small bugs, neither of which changes a verdict. I found
no lost record or panic.

### Bugs
**1. After an upgrade, replies still have times that aren't in RFC 3339.**
- Input: on the first release (957ddfe), record a calibration with
  `"valid_until": "9999-12-31T23:59:59-03:00"`, which it accepts. Start this release on that database,
  and ask for `GET /calibrations`.
- Right answer: a time in RFC 3339. README.md says that times are, and NOTES.md keeps them to the years
  0 to 9999 in UTC. 64f0531 says why: a client that reads times fails on the whole list, and a
  calibration can't be edited or deleted.
- What it did: `"valid_until": "+010000-01-01T02:59:59.000Z"`, there and in the report of the swap that
  removed the part. A schedule's `due_at` does the same in `/schedules`, and one from before the year 0
  is `-000001-12-31T23:00:00.000Z`. It only affects a database that took such a time before a020c11.

**2. The database accepts two inserts that README.md says it checks, "whoever sends it".**
- Input: by psql, for installation 2, whose part is in place and has had no calibration:

      insert into job (kind, title, installation_id, blocks, state, opened_by)
      values ('calibration', 'C', 2, true, 'done', 1)

  The other is the same with `'check'` and `'canceled'`.
- Right answer: both are refused. README.md says that a job to calibrate is "done only if its
  installation has a calibration", and that no other check can be canceled before its part is removed.
- What it did: accepted both, though it refused updates to `done` and `canceled`. No route sends such
  an insert, so it would take an import or a repair by hand.

### For the owner to decide
I saw each of these. They're documented or look deliberate, but could hurt someone.
1. **A calibration with the wrong `installation_id` makes another telescope ready.** It's the only id
   in the request, and a `position_id` beside it gets 400, so nothing catches a slip. I sent position
   1's id in its place. That got 201, and telescope 2, which nobody had calibrated, became ready. It
   can't be withdrawn, and one that has already expired is refused. What's left is to record a reseat
   that didn't happen, or a calibration that's about to expire. README.md gives neither.
2. **An expired waiver can come back after someone has tried to withdraw it.** With the database's
   clock two hours fast, a one-hour waiver was `expired`, and withdrawing it got 409 `not_active`. Once
   the clock was put right, it was `active` and the telescope was ready. NOTES.md allows that under
   "Other rules", but its rule 10 says that a waiver which has ended never counts again.
3. **Restoring a backup brings back a token that was revoked since.** After `pg_restore`, a revoked
   technician could sign in again. README.md says nothing about restoring.
4. **Revoking an admin leaves the tokens that they made.** An admin can make a token for another
   account, and records made with it carry that account's id. It still worked once the admin's own was
   revoked. `/accounts` doesn't show which accounts have a token, or who made it.
5. **An empty filter is ignored.** `/parts?serial=` gives every part, and `/jobs?part_id=` gives every
   part's jobs, so a script with a blank value gets the wrong part's records. Also, `/schedules` leaves
   out retired ones unless it's given `retired=true`, which README.md doesn't say.
6. **During an upgrade, a copy from before waivers gets 500 for a swap** at a position that has one.
   It can also close a waived fault, which leaves that waiver `active`. README.md says that copies can
   share a database, but not that they should be of one release.

### What I tried
- Upgrading from each of the four earlier releases, with the old copy still running. The data had
  duplicate names and jobs that were out of step, and the first release's had a stored token for
  account 1. Records and blockers were as before, apart from the marks on duplicates. That token
  stopped working, and an `idempotency-key` from before the upgrade got its first reply.
- Restarting Postgres three times during 1,735 swaps with retries. Each was saved once.
- Cutting about 3,000 database connections during 900 swaps, over 100 of them at a commit. Each swap
  with a key was saved once, and none that was told to retry had been saved. Readiness was right or 503.
- Moving the database's clock both ways, by replacing its time functions. A waiver stayed expired after
  a swap, a service or a new waiver, as NOTES.md says.
- A dump and a restore, and then 28 writes by psql that should break a rule. All but bug 2's were refused.
- 600 rounds on two copies of a swap racing changes to its part's model and to its position. Where the
  swap won, a calibration, a reseat, a service and a retirement then raced. Also one serial sent in
  three spellings at once.
- `PATCH` with null, unknown and conflicting fields, serials that look like JSON, and odd due times.
- 16 readiness requests at once with 52,000 blockers each, which took up to 9 s. A swap of 100 parts
  took 5 s while four crews worked. With 200,000 waivers, 100,000 services, 100,000 parts and 3,000
  stays at one position, the slowest request took 1.1 s.
- Not tried: setting the server's own clock back, a failover, a pooler, and other database locales.
