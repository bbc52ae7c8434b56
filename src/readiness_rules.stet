// Decides whether a telescope is ready, which records block it and from when, and which of those
// are waived.
import ./access { PositionId }
import ./blocker_rules {
  Blocker, Cause, Records, blockers_of, blocks, concerns, has_expired, has_no_repeats, is_in_force,
  would_block,
}
import ./positions { Position }
import ./waivers { Target, Waiver }

pub data Waived { blocker: Blocker, waiver: Waiver }

// All that would block a telescope is in one of these lists.
pub data Findings { blockers: List<Blocker>, waived: List<Waived> }

// A telescope with no positions hasn't been described yet, so nothing vouches for it.
pub type Verdict = no_positions | judged(Findings)

pub fn Verdict.is_ready(self) -> Bool { self is :judged(found) and found.blockers.is_empty() }

// Judges the time from `now` up to `until`, or just `now` if there's none. While nothing is
// recorded, no cause goes away and no waiver begins, so the last instant has every blocker of the
// others.
pub fn assess_until(
  positions: [Position],
  records: Records,
  now: Moment,
  until: Moment?,
) -> Verdict {
  // It's ready exactly when it has positions, and each is fit at every instant of that time.
  claim result.is_ready()
    == (positions.size > 0 and every instant: Moment {
      if is_within(instant, now, until) {
        every position in positions { is_fit(position, records, instant) }
      }
    })

  // The blockers are just what stops it at some instant, so they include all that stops it now.
  claim (result is :no_positions) == positions.is_empty()
  claim if result is :judged(found) {
    every blocker: Blocker {
      found.blockers.has(blocker) == any instant: Moment {
        is_within(instant, now, until) and stops(blocker, positions, records, instant)
      }
    }
  }

  // All else that would block at some instant is listed as waived, and nothing is in both lists.
  claim if result is :judged(found) {
    every blocker: Blocker, instant: Moment {
      if is_within(instant, now, until) and would_block(blocker, positions, records, instant) {
        found.blockers.has(blocker) != any entry in found.waived { entry.blocker == blocker }
      }
    }
  }

  // What's listed as waived would block at some instant, and its waiver lasts through all of them.
  claim if result is :judged(found) {
    every entry in found.waived {
      records.waivers.has(entry.waiver)
        and (any instant: Moment {
          is_within(instant, now, until) and would_block(entry.blocker, positions, records, instant)
        })
        and every instant: Moment {
          if is_within(instant, now, until) { excuses(entry.waiver, entry.blocker, instant) }
        }
    }
  }

  // Nothing is listed twice unless it was given twice.
  claim if result is :judged(found)
      and positions.all_distinct(position => position.id)
      and has_no_repeats(records) {
    found.blockers.all_distinct(blocker => blocker)
      and found.waived.all_distinct(entry => entry.blocker)
  }

  if positions.is_empty() { return :no_positions }
  last = last_instant(now, until)
  found = apply_waivers(blockers_of(positions, records, last), records.waivers, last)
  prove is_within(last, now, until)
  prove if found.blockers.is_empty() {
    every position in positions { is_fit(position, records, last) }
  } by {
    prove every position in positions { is_fit(position, records, last) } by {
      fit_if_all_excused(position, records, last)
    }
  }

  prove every blocker in found.blockers {
    every position in positions {
      if position.id == blocker.position_id and blocks(blocker.cause, position, records, last) {
        not is_fit(position, records, last)
      }
    }
  }

  :judged(found)
}

// `until` can pass while the records are being loaded, and what blocks now still has to count.
fn last_instant(now: Moment, until: Moment?) -> Moment {
  if until is some(end) and now < end { end - 1us } else { now }
}

fn apply_waivers(take blockers: List<Blocker>, waivers: [Waiver], now: Moment) -> Findings {
  claim every blocker: Blocker {
    result.blockers.has(blocker)
      == ((old blockers).has(blocker) and not is_excused(blocker, waivers, now))
  }

  claim every entry in result.waived {
    (old blockers).has(entry.blocker)
      and waivers.has(entry.waiver)
      and excuses(entry.waiver, entry.blocker, now)
  }

  claim every blocker in old blockers {
    if is_excused(blocker, waivers, now) {
      any entry in result.waived { entry.blocker == blocker }
    }
  }

  claim if (old blockers).all_distinct(blocker => blocker) {
    result.blockers.all_distinct(blocker => blocker)
      and result.waived.all_distinct(entry => entry.blocker)
  }

  active = waivers.filter(waiver => waiver.status == :active and now < waiver.until)
  by_record = Map.of(active, waiver => ((waiver.position_id, some(waiver.about)), copy waiver))
  prove every blocker: Blocker {
    by_record.has(blocker.key()) == is_excused(blocker, waivers, now)
  }

  prove every blocker: Blocker {
    if by_record.get(blocker.key()) is some(waiver) {
      waivers.has(waiver) and excuses(waiver, blocker, now)
    }
  }

  waived =
    blockers.filter_map(blocker => Waived { blocker, waiver: try by_record.get(blocker.key()) })

  blockers.retain(blocker => not by_record.has(blocker.key()))
  Findings { blockers, waived }
}

// When the waiver of each record at each position ends, for those that are active.
pub type WaiverEnds { by_record: Map<(PositionId, Target?), Moment> }

pub fn WaiverEnds.new(waivers: [Waiver], now: Moment) -> WaiverEnds {
  active = waivers.filter(waiver => waiver.status == :active and now < waiver.until)
  WaiverEnds {
    by_record: Map.of(active, waiver => ((waiver.position_id, some(waiver.about)), waiver.until)),
  }
}

pub fn WaiverEnds.of(self, blocker: Blocker) -> Moment? { @by_record.get(blocker.key()) }

// Returns the instant at which a blocker will stop the telescope, or none if it does already.
pub fn blocks_from(blocker: Blocker, waiver_ends: WaiverEnds, now: Moment) -> Moment? {
  start = max(blocker.cause.deadline() else now, waiver_ends.of(blocker) else now)
  if now < start { start } else { none }
}

// ## What the claims mean

// The time that's asked about always has `now`, and stops just short of any `until`.
spec fn is_within(instant: Moment, now: Moment, until: Moment?) -> Bool {
  instant == now or (until is some(end) and now <= instant < end)
}

spec fn stops(blocker: Blocker, positions: [Position], records: Records, now: Moment) -> Bool {
  would_block(blocker, positions, records, now) and not is_excused(blocker, records.waivers, now)
}

// What the operator relies on at each position.
spec fn is_fit(position: Position, records: Records, now: Moment) -> Bool {
  has_part = position.installation_id is not none
  is_calibrated = any calibration in records.calibrations {
    is_in_force(calibration, position) and not has_expired(calibration, now)
  }

  is_expiry_waived = (any calibration in records.calibrations {
    is_in_force(calibration, position)
  })
    and every calibration in records.calibrations {
      if is_in_force(calibration, position) {
        is_waived(Target { calibration_id: calibration.id }, position, records, now)
      }
    }

  has_no_work = every job in records.jobs {
    if job.blocks and concerns(job.about, position) {
      job.state != :open
        or (job.kind != :calibration
          and is_waived(Target { job_id: job.id }, position, records, now))
    }
  }

  is_serviced = every schedule in records.schedules {
    if schedule.blocks and schedule.retired_at is none and concerns(schedule.about, position) {
      now < schedule.due_at
        or is_waived(Target { schedule_id: schedule.id }, position, records, now)
    }
  }

  (has_part or position.may_be_empty)
    and (is_calibrated or is_expiry_waived or not has_part or not position.needs_calibration)
    and has_no_work
    and is_serviced
}

spec fn is_waived(record: Target, position: Position, records: Records, now: Moment) -> Bool {
  any waiver in records.waivers {
    waiver.about == record and waiver.position_id == position.id and not has_ended(waiver, now)
  }
}

spec fn is_excused(blocker: Blocker, waivers: [Waiver], now: Moment) -> Bool {
  any waiver in waivers { excuses(waiver, blocker, now) }
}

// A waiver excuses only its own record at its own position, and only until it ends.
spec fn excuses(waiver: Waiver, blocker: Blocker, now: Moment) -> Bool {
  waiver.position_id == blocker.position_id and not has_ended(waiver, now) and match blocker.cause {
    :empty_position | :not_calibrated => false
    :calibration_expired(calibration) => waiver.about == Target { calibration_id: calibration.id }
    :open_job(job) => job.kind != :calibration and waiver.about == Target { job_id: job.id }
    :overdue(schedule) => waiver.about == Target { schedule_id: schedule.id }
  }
}

spec fn has_ended(waiver: Waiver, now: Moment) -> Bool {
  waiver.status != :active or now >= waiver.until
}

// The database allows a record one active waiver, and only an installation's latest calibration is
// loaded.
spec fn has_no_rivals(records: Records) -> Bool {
  records.waivers.all_distinct(waiver => waiver.about)
    and records.calibrations.all_distinct(calibration => calibration.installation_id)
}

// A blocker stops the telescope from its `blocks_from` on, and no sooner. One with none does now.
pub proof fn blocks_from_is_exact(
  blocker: Blocker,
  positions: [Position],
  records: Records,
  now: Moment,
  later: Moment,
) {
  require has_no_rivals(records) and stops(blocker, positions, records, later)

  claim (blocks_from(blocker, WaiverEnds(records.waivers, now), now) is none)
    == stops(blocker, positions, records, now)

  claim if blocks_from(blocker, WaiverEnds(records.waivers, now), now) is some(start) {
    every instant: Moment {
      if now <= instant {
        stops(blocker, positions, records, instant) == (start <= instant)
      }
    }
  }
}

// Each way of being unfit is one of the causes, so a position whose causes are all excused is fit.
proof fn fit_if_all_excused(position: Position, records: Records, now: Moment) {
  require every cause: Cause {
    if blocks(cause, position, records, now) {
      is_excused(Blocker { position_id: position.id, cause }, records.waivers, now)
    }
  }

  claim is_fit(position, records, now)

  prove not blocks(:empty_position, position, records, now)
  prove not blocks(:not_calibrated, position, records, now)
  prove every job in records.jobs {
    if blocks(:open_job(job), position, records, now) {
      job.kind != :calibration and is_waived(Target { job_id: job.id }, position, records, now)
    }
  }

  prove every schedule in records.schedules {
    if blocks(:overdue(schedule), position, records, now) {
      is_waived(Target { schedule_id: schedule.id }, position, records, now)
    }
  }

  prove every calibration in records.calibrations {
    if blocks(:calibration_expired(calibration), position, records, now) {
      is_waived(Target { calibration_id: calibration.id }, position, records, now)
    }
  }
}
