# Notes

## Open questions about the spec
None.

## Rules that must always hold
1. A part is in at most one position, and a position holds at most one part, of a model it accepts.
2. A part's faults and schedules follow it everywhere, and a position's stay behind. A swap never
   closes or loses one.
3. A calibration stops counting once its part is removed, even if the part comes back. It's never
   recorded for another position or part than its request names.
4. Every part that's put in gets the checks that its position needs, and every check that it has had
   can be found from that part.
5. A check is canceled only once its part is removed, except that turning off `needs_calibration`
   cancels that position's job to calibrate. Turning it off and on again never lets an uncalibrated
   part pass as calibrated.
6. A swap is recorded whole or not at all, and only if it matches where the parts really were. As part
   of that, it voids every active waiver at its positions, and no other.
7. A telescope is called ready only if nothing without an active waiver blocks it now or, with nothing
   more recorded, at any instant up to the `until` that was asked. The operator is told of everything
   that would block in that time, with its reason, exactly once: either as a blocker or as waived.
   Whatever stops it now is always a blocker.
8. Asking about readiness changes no record.
9. A waiver excuses only its own record at its own position, and never closes or changes that or any
   other fault, check, schedule or calibration. Nothing excuses an empty position, an uncalibrated part
   or a job to calibrate.
10. A waiver that has ended never counts again. The one exception is a clock that's set back, which is
    under [Waivers](#waivers).
11. A record never has two active waivers, and a waiver is never refused because another was sent at
    the same moment.
12. A misspelled parameter or a blank filter is never treated as if it had been left out.

## Other rules
These are the ones that neither SPEC.md nor README.md gives.

### Swaps and positions
- A swap takes effect when it's recorded. It can't be backdated or undone, and a mistake is put right
  by another swap, which needs its own checks and calibration.
- A faulty or overdue part may be installed, since a swap records what the crew did.
- Taking a part out creates no check, and a swap creates none at other positions.
- A swap's report lists the open faults and unretired schedules of every part that it removes or
  installs, and of every position that it names. It lists only the latest calibration as voided, and
  no waiver that had already expired.
- An empty position blocks unless it `may_be_empty`. A change to that or to `needs_calibration` affects
  readiness at once, but one to `checks` only applies to later installations.
- Any accepted change to a position, even one that alters nothing, brings its job to calibrate into
  step with `needs_calibration`, in the admin's name. A canceled job is never reopened. One that an
  earlier release left out of step waits for such a change.
- A change to `accepts`, or to a part's model, is refused if an installed part would no longer fit.
- Nothing is deleted. A scrapped part stays in the store, and a disused position is set to
  `may_be_empty`.

### Faults, schedules and calibrations
- A fault or a schedule blocks unless whoever enters it says `"blocks": false`.
- A fault that was filed against the wrong part or position is closed and reported again.
- A schedule is next due `every_days` × 24 hours after its latest service was recorded, or after it
  was created if it was given no `due_at`. A part's schedule keeps running in the store, and a retired
  one takes no more services.
- A calibration expires, and a schedule is overdue, at the very instant given.
- A job to calibrate is done only by recording a calibration. While it's open, readiness lists both
  that job and the position that isn't calibrated.
- Only an installation's latest calibration counts, even if an earlier one would have lasted longer.
  One with no `valid_until` lasts until the part is removed. One that has already expired is refused,
  and one that expires later creates no job.
- A calibration's `position_id` or `part_id` that's null counts as left out. One that doesn't exist
  gets 409 `not_there`, and not 404.

### Waivers
- Waivers go by the database's clock. Setting that back revives a waiver that has only expired, but not
  once there's been a swap at its position, or its work has been done, or its record has had a new one.
- A request that ends a waiver just before its `until` counts, even if it's saved just after. For that
  moment, a reader can see `expired` and then the other ending.
- A request for a waiver is checked for 400 first, then 404, then 409, and one that's refused replaces
  nothing. A `reason` of only tabs, line breaks or other kinds of space counts as blank.
- Nothing limits how often a waiver is renewed.
- Any service resolves its schedule's waiver, even if the schedule falls due again before `until`.
- A calibration's waiver stays active while its position needs no calibration, and counts again if
  the setting is turned back on in time.

### Readiness until a time
- `until` goes by the server's clock, and is checked for 400 before 404. It's read to the microsecond,
  and repeated in UTC.
- A record whose waiver ends before `until` is a blocker like any other, with no `waiver`. Its message
  says when the waiver ends.
- A record whose waiver lasts up to `until`, or to exactly then, is in `waived`, even if it only falls
  due or expires later in the night. It has no `blocks_from`.
- No message says that something has happened before it has.

### Parameters and names
- Of several parameters that are unknown or blank, `field` names the first. That 400 comes before one
  for a bad value or body, and before a 404 for a record. A value of only spaces isn't blank, so
  `/parts?serial=%20` finds nothing.
- Names also read the same whatever the number of spaces between words, and however a letter was
  typed, but accents count. `/parts?serial=` compares in that way. A duplicate that an upgrade marks
  is first cut to 68 characters.
- A position accepts a model only by its exact spelling, and `/parts?model=` finds it by that too.
