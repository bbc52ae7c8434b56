# Notes

## Open questions about the spec
None.

## Rules that must always hold
1. A part is in at most one position, and a position holds at most one part, of a model it accepts.
2. A part's faults and schedules follow it everywhere, and a position's stay behind. A swap never
   closes or loses one.
3. A calibration stops counting once its part is removed, even if the part comes back.
4. Every part that's put in gets the checks that its position needs.
5. A telescope is never called ready while something blocks it, unless that record has an active
   waiver. The operator is told of everything that would block, with its reason, exactly once: either
   as a blocker or as waived.
6. A swap is recorded whole or not at all, and only if it matches where the parts really were.
7. Turning off `needs_calibration` cancels that position's job to calibrate, and nothing else. Any
   other check is canceled only once its part is removed.
8. Turning that setting off and on again never lets an uncalibrated part pass as calibrated.
9. Every check that a part has had can be found from that part.
10. A waiver excuses only its own record at its own position, and once it has ended it never counts
    again. Nothing excuses an empty position, an uncalibrated part or a job to calibrate.
11. A waiver never closes or changes a fault, a check, a schedule or a calibration.
12. A swap voids every active waiver at its positions, and no other, and that's saved with the swap.
13. A telescope is ready until a time only if, with nothing more recorded, it would be ready at every
    instant from now up to that time. Whatever blocks it now is also a blocker then, and is listed once.
14. Asking about readiness changes no record.
15. A misspelled parameter or a blank filter is never treated as if it had been left out.
16. A calibration is never recorded for another position or part than its request names.
17. A waiver is never refused because another was sent at the same moment, and a record never has two
    that are active.

## Other rules
- There are three roles. Operators read, report faults and withdraw waivers. Technicians also do the
  maintenance and grant waivers. Admins also manage the accounts, telescopes and positions.
- Of several parameters that are unknown or blank, `field` names the first. That 400 comes before one
  for a bad value or body, and before a 404 for a record. A blank `limit` is refused too. A value of
  only spaces isn't blank, so `/parts?serial=%20` finds nothing.
- A fault or a schedule blocks unless whoever enters it says `"blocks": false`.
- Each position lists its own checks, and says whether it needs a calibration. Taking a part out
  creates no check, and a swap creates none at other positions.
- A faulty or overdue part may be installed, since a swap records what the crew did. The telescope
  that receives it is then not ready.
- A swap takes effect when it's recorded. It can't be backdated or undone, and a mistake is put right
  by another swap, which needs its own checks and calibration.
- A part that's taken out and put straight back loses its calibration, like any other. A reseat
  names only its part, so one that's sent twice with no `idempotency-key` counts twice.
- A swap's report lists the open faults and unretired schedules of every part that it removes or
  installs, and of every position that it names. It lists only the latest calibration as voided.
- A fault that was filed against the wrong part or position is closed and reported again.
- A job of the kind `calibration` is done only by recording a calibration. While it's open, readiness
  lists both that job and the position that isn't calibrated.
- Only an installation's latest calibration counts, even if an earlier one would have lasted longer.
  One with no `valid_until` lasts until the part is removed. One that has already expired is refused.
- A calibration's `position_id` or `part_id` that's null counts as left out, like any optional field.
  One that doesn't exist gets 409 `not_there`, and not 404.
- An expired calibration blocks only where the position needs one, and creates no job.
- A calibration expires, and a schedule is overdue, at the very instant given.
- A schedule is next due `every_days` × 24 hours after its latest service was recorded, or after it
  was created if it was given no `due_at`. A part's schedule keeps running in the store.
- A service moves only its own schedule's due time, and nothing else moves it. A retired schedule
  never blocks, and takes no more services.
- A waiver lasts for up to 168 hours, and nothing limits how often it's renewed. It's only granted
  for a record that counts at its position now, and would block there before `until`. So a schedule
  that's due, or a calibration that expires, at exactly `until` can't be waived.
- A request for a waiver is checked for 400 first, then 404, then 409. One that's refused replaces
  nothing. A `reason` of only tabs, line breaks or other kinds of space counts as empty.
- A waiver's status is set by the first thing that ends it. One that had expired stays `expired`
  whatever happens to its record, and isn't among a later swap's `voided_waivers`.
- Waivers go by the database's clock. A request that ends one just before its `until` counts, even if
  it's saved just after, so for that moment a reader can see `expired` and then the other ending.
  Setting that clock back revives a waiver that has only expired, but not once there's been a swap at
  its position, or its work has been done, or its record has had a new waiver.
- Any service resolves its schedule's waiver, even if the schedule falls due again before `until`.
- A calibration's waiver stays active while its position needs no calibration, and counts again if
  the setting is turned back on in time.
- Readiness's `until` is in the future by at most 168 hours, on the server's clock, and is checked for
  400 before 404. It's read to the microsecond, and repeated in UTC. What falls due, expires or loses
  its waiver at exactly `until` doesn't block.
- A record whose waiver ends before readiness's `until` is listed once, as a blocker, even if it's
  waived at the time of asking. `blocks_from` is no sooner than the waiver's end, which the message
  gives. The entry has no `waiver`, like any other blocker.
- A record whose waiver lasts up to that `until`, or to exactly then, is in `waived`, even if it only
  falls due or expires later in the night. It has no `blocks_from`, since it won't stop the telescope.
- A blocker has `blocks_from` just if it isn't stopping the telescope yet. Records are shown as they
  are at `as_of`, and no message says that something has happened before it has.
- An empty position blocks unless it `may_be_empty`. Its own faults and schedules block either way.
- A change to a position's `checks` applies to later installations. One to `needs_calibration` or
  `may_be_empty` affects readiness at once.
- Any accepted change to a position that holds a part, even one that alters nothing, is saved with
  its effect on the job to calibrate, in the admin's name. If the position needs no calibration, an
  open job is canceled. If it needs one, and the installation has neither an open job nor any
  calibration, a new blocking job is opened. A canceled job stays canceled. An upgrade changes no
  job, so one that an earlier release left out of step waits for the next change to its position.
- A change to `accepts`, or to a part's model, is refused if an installed part would no longer fit.
- Correcting a part's model or serial keeps its calibration and all of its records. The old values
  aren't kept.
- A position accepts a model by its exact spelling, and `/parts?model=` finds it by that too.
- A second telescope of one name, a second position of one name on a telescope, or a second part of
  one model and serial is refused if it reads the same. That ignores case, invisible characters, the
  kind and number of spaces between words, and how a letter was typed. U+2010 to U+2015 and U+2212
  count as `-`, and `ς` as `σ`. Accents count. `/parts?serial=` compares in the same way. Of two that
  an earlier release let in, the later is cut to 68 characters and ends in `(duplicate N)`.
- Nothing is deleted. A scrapped part stays in the store, and a disused position is set to
  `may_be_empty`.
- ADMIN_TOKEN signs in as account 1, and is revoked only by changing that setting. That account has
  no other token, and a request to replace or revoke its token gets 409.
- Readiness is meant for a telescope of up to 1,000 positions, but a larger one isn't refused.
  It lists every blocker in one reply, so about 6,000 open faults with the longest notes get 507.
  A waiver's reason counts toward that as a note does. A swap lists every waiver that it voids, so one
  with about 10,000 that have the longest reasons gets 500, and has to be recorded in parts.
- Names and titles have 1 to 100 characters, with no space at either end, and notes have up to 4,000.
  A swap has up to 100 changes, a position up to 50 models and 50 checks, a schedule's interval up to
  36,500 days, and a request's body up to 64 KiB. A time has to fall in the years 0 to 9999 in UTC.
- A due time or an expiry that the first release stored outside those years stays as it's stored, and
  is shown as `0000-01-01T00:00:00.000Z` or `9999-12-31T23:59:59.999999Z`. A retry with an
  `idempotency-key` from before the upgrade still gets its first reply, as that was written.
