# Reviews

## 2027-01-07, at 8a17041
One small bug. I found no wrong verdict, lost record or panic.

### Bug
**Readiness accepts an `until` that isn't in RFC 3339.**
- Input: `GET /telescopes/1/readiness?until=2027-01-08T07:00:00-0300`, asked the day before. The
  offset `-03` does the same.
- Right answer: 400. RFC 3339 writes that offset as `-03:00`, and both the ticket and README.md say
  that any other value gets 400.
- What it did: 200, with `"until": "2027-01-08T10:00:00.000Z"`. That's the instant that was meant, so
  nobody is misled, and the owner may prefer to allow it and say so.

### For the owner to decide
I saw each of these. They're documented or look deliberate, but could hurt someone.
1. **A misspelled `until` gets an answer about now.** With an oil change due in 4 hours, asking with
   `?untill=` or `?Until=` about 10 hours ahead gives `"ready": true`. The only sign is that the reply
   has no `until`. An empty one is refused for this very reason, and so is a misspelled field in a
   body. Lists do the same: `/jobs?position_id=1` gives every position's jobs.
2. **Enough faults stop both readiness and swaps.** An operator reported 6,000 on one part, each with
   a note of 4,000 emoji, and readiness got 507, as NOTES.md says. At 12,000, a swap that only removed
   that part got 500 and saved nothing. NOTES.md doesn't give that limit, and such a swap can't be
   split. It would take a runaway script.
3. **Correcting a serial keeps the calibration,** and the old serial isn't kept. If it was really
   another part, the telescope is still called ready, and nothing shows the change.
4. **A reseat that's sent twice** with no `idempotency-key` voids a calibration made in between.
5. **A check that's added to a position** isn't asked of the part that's there, so it stays ready.
6. **A waiver outlasts its granter's token.** Revoking a technician leaves their waivers active. Also,
   a `reason` of one zero-width space (U+200B) is accepted, though it reads as blank.
7. **One part can be registered twice,** as `A-1` and as `A‑1` with a non-breaking hyphen (U+2011),
   which text pasted from a document may have. Its faults then stay with the first record. `ΟΔΟΣ` and
   `οδος` also count as two, though they differ only in case.

### What I tried
- A model of my own against the running server: 6,000 random steps of swaps, faults, schedules,
  calibrations, waivers and changes to positions, some with deadlines under a second away. All 36,000
  readiness replies matched on `ready`, both lists and `blocks_from`, with and without `until`.
- About 50 forms of `until`, the ends of the calendar, and unknown, null and repeated fields. Text with
  NULs, quotes, braces and invisible characters, and odd filters and paging.
- Every route that writes, as a stranger and as each role. A revoked token. Repeats under one
  `idempotency-key`, including 12 at once.
- 16 crews working at once, and two swaps racing a waiver on two copies of the server.
- Killing a copy six times during 600 swaps with retries. Each was saved once.
- 1,000 positions with 300,000 jobs, 365,000 calibrations and 10,000 schedules, most of them put in by
  SQL. Readiness a week ahead took 1 s, a swap of 100 parts 0.6 s, and lists under 0.3 s.
- Not tried: setting a clock back, restarting the database while busy, and upgrading old data.
