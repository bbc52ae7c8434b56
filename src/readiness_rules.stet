// Decides whether a telescope is ready. It sorts all that would block the telescope into what's
// waived and what isn't.
import ./blocker_rules {
  Blocker, Cause, Records, blockers_of, blocks, concerns, has_expired, has_no_repeats, is_in_force,
  would_block,
}
import ./blocks_from { Unwaived, blocks_from_is_exact, has_no_rivals, starts_as_shown }
import ./positions { Position }
import ./waiver_rules { ActiveWaivers, excuses, has_ended, is_excused, stops }
import ./waivers { Target, Waiver }

pub data Waived { blocker: Blocker, waiver: Waiver }

// All that would block a telescope is in one of these lists.
pub data Findings { blockers: List<Unwaived>, waived: List<Waived> }

// A telescope with no positions hasn't been described yet, so nothing vouches for it.
pub type Verdict = no_positions | judged(Findings)

pub fn Verdict.is_ready(self) -> Bool { self is :judged(found) and found.blockers.is_empty() }

// Judges the time from `now` up to `until`, or just `now` if there's none. While nothing is
// recorded, no cause goes away and no waiver begins, so the last instant has every blocker of the
// others.
pub fn assess_until(
  positions: [Position],
  records: Records,
  now: Moment,
  until: Moment?,
) -> Verdict {
  // It's ready exactly when it has positions, and each is fit at every instant of that time.
  claim result.is_ready()
    == (positions.size > 0 and every instant: Moment {
      if is_within(instant, now, until) {
        every position in positions { is_fit(position, records, instant) }
      }
    })

  // The blockers are just what stops it at some instant, so they include all that stops it now.
  claim (result is :no_positions) == positions.is_empty()
  claim if result is :judged(found) {
    every blocker: Blocker {
      is_blocker(blocker, found) == any instant: Moment {
        is_within(instant, now, until) and stops(blocker, positions, records, instant)
      }
    }
  }

  // All else that would block at some instant is listed as waived, and nothing is in both lists.
  claim if result is :judged(found) {
    every blocker: Blocker, instant: Moment {
      if is_within(instant, now, until) and would_block(blocker, positions, records, instant) {
        is_blocker(blocker, found) != any entry in found.waived { entry.blocker == blocker }
      }
    }
  }

  // What's listed as waived would block at some instant, and its waiver lasts through all of them.
  claim if result is :judged(found) {
    every entry in found.waived {
      records.waivers.has(entry.waiver)
        and (any instant: Moment {
          is_within(instant, now, until) and would_block(entry.blocker, positions, records, instant)
        })
        and every instant: Moment {
          if is_within(instant, now, until) { excuses(entry.waiver, entry.blocker, instant) }
        }
    }
  }

  // A blocker's `blocks_from` is the first instant at which it stops the telescope.
  claim if result is :judged(found) and has_no_rivals(records) {
    every entry in found.blockers { starts_as_shown(entry, positions, records, now) }
  }

  // Nothing is listed twice unless it was given twice.
  claim if result is :judged(found)
      and positions.all_distinct(position => position.id)
      and has_no_repeats(records) {
    found.blockers.all_distinct(entry => entry.blocker)
      and found.waived.all_distinct(entry => entry.blocker)
  }

  if positions.is_empty() { return :no_positions }
  last = last_instant(now, until)
  found = apply_waivers(blockers_of(positions, records, last), records.waivers, now, last)

  // These show that the last instant decides whether it's ready, and that each start is exact.
  prove is_within(last, now, until)
  prove if found.blockers.is_empty() {
    every position in positions { is_fit(position, records, last) }
  } by {
    prove every position in positions { is_fit(position, records, last) } by {
      fit_if_all_excused(position, records, last)
    }
  }

  prove if not found.blockers.is_empty() {
    any position in positions { not is_fit(position, records, last) }
  } by {
    unfit_if_stopped(found.blockers[0].blocker, positions, records, last)
  }

  prove if has_no_rivals(records) {
    every entry in found.blockers { starts_as_shown(entry, positions, records, now) }
  } by {
    prove every entry in found.blockers { starts_as_shown(entry, positions, records, now) } by {
      blocks_from_is_exact(entry, positions, records, now, last)
    }
  }

  :judged(found)
}

// `until` can pass while the records are being loaded, and what blocks now still has to count.
fn last_instant(now: Moment, until: Moment?) -> Moment {
  if until is some(end) and now < end { end - 1us } else { now }
}

// A blocker is waived if its waiver is still in force at the `last` instant.
fn apply_waivers(
  take blockers: List<Blocker>,
  waivers: [Waiver],
  now: Moment,
  last: Moment,
) -> Findings {
  claim every blocker: Blocker {
    is_blocker(blocker, result)
      == ((old blockers).has(blocker) and not is_excused(blocker, waivers, last))
  }

  claim every entry in result.blockers {
    entry == Unwaived(entry.blocker, ActiveWaivers(waivers), now)
  }

  claim every entry in result.waived {
    (old blockers).has(entry.blocker)
      and waivers.has(entry.waiver)
      and excuses(entry.waiver, entry.blocker, last)
  }

  claim every blocker in old blockers {
    if is_excused(blocker, waivers, last) {
      any entry in result.waived { entry.blocker == blocker }
    }
  }

  claim if (old blockers).all_distinct(blocker => blocker) {
    result.blockers.all_distinct(entry => entry.blocker)
      and result.waived.all_distinct(entry => entry.blocker)
  }

  active = ActiveWaivers(waivers)
  var found = Findings { blockers: [], waived: [] }
  for blocker in take blockers {
    if active.excusing(blocker, last) is some(waiver) {
      found.waived.push(Waived { blocker, waiver })
    } else {
      found.blockers.push(Unwaived(blocker, active, now))
    }
  }

  found
}

// ## What the claims mean

// The time that's asked about always has `now`, and stops just short of any `until`.
spec fn is_within(instant: Moment, now: Moment, until: Moment?) -> Bool {
  instant == now or (until is some(end) and now <= instant < end)
}

spec fn is_blocker(blocker: Blocker, found: Findings) -> Bool {
  any entry in found.blockers { entry.blocker == blocker }
}

// What the operator relies on at each position.
spec fn is_fit(position: Position, records: Records, instant: Moment) -> Bool {
  has_part = position.installation_id is not none
  is_calibrated = any calibration in records.calibrations {
    is_in_force(calibration, position) and not has_expired(calibration, instant)
  }

  is_expiry_waived = (any calibration in records.calibrations {
    is_in_force(calibration, position)
  })
    and every calibration in records.calibrations {
      if is_in_force(calibration, position) {
        is_waived(Target { calibration_id: calibration.id }, position, records, instant)
      }
    }

  has_no_work = every job in records.jobs {
    if job.blocks and concerns(job.about, position) {
      job.state != :open
        or (job.kind != :calibration
          and is_waived(Target { job_id: job.id }, position, records, instant))
    }
  }

  is_serviced = every schedule in records.schedules {
    if schedule.blocks and schedule.retired_at is none and concerns(schedule.about, position) {
      instant < schedule.due_at
        or is_waived(Target { schedule_id: schedule.id }, position, records, instant)
    }
  }

  (has_part or position.may_be_empty)
    and (is_calibrated or is_expiry_waived or not has_part or not position.needs_calibration)
    and has_no_work
    and is_serviced
}

spec fn is_waived(record: Target, position: Position, records: Records, instant: Moment) -> Bool {
  any waiver in records.waivers {
    waiver.about == record and waiver.position_id == position.id and not has_ended(waiver, instant)
  }
}

// Each way of being unfit is one of the causes, so a position whose causes are all excused is fit.
proof fn fit_if_all_excused(position: Position, records: Records, instant: Moment) {
  require every cause: Cause {
    if blocks(cause, position, records, instant) {
      is_excused(Blocker { position_id: position.id, cause }, records.waivers, instant)
    }
  }

  claim is_fit(position, records, instant)

  prove not blocks(:empty_position, position, records, instant)
  prove not blocks(:not_calibrated, position, records, instant)
  prove every job in records.jobs {
    if blocks(:open_job(job), position, records, instant) {
      job.kind != :calibration and is_waived(Target { job_id: job.id }, position, records, instant)
    }
  }

  prove every schedule in records.schedules {
    if blocks(:overdue(schedule), position, records, instant) {
      is_waived(Target { schedule_id: schedule.id }, position, records, instant)
    }
  }

  prove every calibration in records.calibrations {
    if blocks(:calibration_expired(calibration), position, records, instant) {
      is_waived(Target { calibration_id: calibration.id }, position, records, instant)
    }
  }
}

// Each cause that no waiver excuses is a way of being unfit.
proof fn unfit_if_stopped(
  blocker: Blocker,
  positions: [Position],
  records: Records,
  instant: Moment,
) {
  require stops(blocker, positions, records, instant)

  claim any position in positions { not is_fit(position, records, instant) }
}
