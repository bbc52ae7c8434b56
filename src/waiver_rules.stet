// Decides which records may be waived, and what a waiver excuses.
import ./access { PositionId }
import ./blocker_rules { Blocker, Records, blocks, causes_at, concerns, is_in_force, would_block }
import ./inputs { Deadline }
import ./positions { Position }
import ./waivers { Target, Waiver }

// The records that can be waived are those that would block at the waiver's last instant.
// `records` needs only the one in question, as `waivers.look_up` explains.
pub fn is_waivable(target: Target, position: Position, records: Records, until: Deadline) -> Bool {
  claim result == may_waive(target, position, records, until)

  causes = causes_at(position, records, until - 1us)

  // These give the prover the cause that each kind of record would be.
  prove every job in records.jobs {
    causes.has(:open_job(job)) == blocks(:open_job(job), position, records, until - 1us)
  }

  prove every schedule in records.schedules {
    causes.has(:overdue(schedule)) == blocks(:overdue(schedule), position, records, until - 1us)
  }

  prove every calibration in records.calibrations {
    causes.has(:calibration_expired(calibration))
      == blocks(:calibration_expired(calibration), position, records, until - 1us)
  }

  causes.any(cause => cause.target() == target)
}

// The active waivers, by their position and their record.
pub type ActiveWaivers { by_record: Map<(PositionId, Target), Waiver> }

// The database allows a record only one. If there were more, this would keep the one that ends
// last.
pub fn ActiveWaivers.new(waivers: [Waiver]) -> ActiveWaivers {
  claim every blocker: Blocker, instant: Moment {
    (result.excusing(blocker, instant) is not none) == is_excused(blocker, waivers, instant)
  }

  claim every blocker: Blocker, instant: Moment {
    if result.excusing(blocker, instant) is some(waiver) {
      waivers.has(waiver) and excuses(waiver, blocker, instant)
    }
  }

  var by_record = Map<(PositionId, Target), Waiver>()
  for at, waiver in waivers {
    invariant every key, kept in by_record {
      waivers.has(kept) and kept.status == :active and key == (kept.position_id, kept.about)
    }

    invariant every seen in waivers[..at] {
      if seen.status == :active {
        by_record.get((seen.position_id, seen.about)) is some(kept) and seen.until <= kept.until
      }
    }

    key = (waiver.position_id, waiver.about)
    is_outlasted = by_record.get(key) is some(other) and waiver.until < other.until
    if waiver.status == :active and not is_outlasted { by_record[key] = waiver }
  }

  ActiveWaivers { by_record }
}

// Returns the waiver that excuses this blocker at that instant, if there is one.
pub fn ActiveWaivers.excusing(self, blocker: Blocker, instant: Moment) -> read Waiver? {
  waiver = try @by_record.get((blocker.position_id, try blocker.cause.target()))
  if instant < waiver.until { waiver } else { none }
}

// ## What the claims mean

// The record counts at the position, and is one of the three kinds that the owner lets be waived.
spec fn may_waive(target: Target, position: Position, records: Records, until: Moment) -> Bool {
  is_job = any job in records.jobs {
    target == Target { job_id: job.id }
      and concerns(job.about, position)
      and job.kind != :calibration
      and job.blocks
      and job.state == :open
  }

  is_schedule = any schedule in records.schedules {
    target == Target { schedule_id: schedule.id }
      and concerns(schedule.about, position)
      and schedule.blocks
      and schedule.retired_at is none
      and schedule.due_at < until
  }

  is_calibration = any calibration in records.calibrations {
    target == Target { calibration_id: calibration.id } and is_in_force(calibration, position)
  }

  has_no_cover = every calibration in records.calibrations {
    if is_in_force(calibration, position) { calibration.valid_until is some(end) and end < until }
  }

  is_job or is_schedule or (is_calibration and position.needs_calibration and has_no_cover)
}

pub spec fn stops(
  blocker: Blocker,
  positions: [Position],
  records: Records,
  instant: Moment,
) -> Bool {
  would_block(blocker, positions, records, instant)
    and not is_excused(blocker, records.waivers, instant)
}

pub spec fn is_excused(blocker: Blocker, waivers: [Waiver], instant: Moment) -> Bool {
  any waiver in waivers { excuses(waiver, blocker, instant) }
}

// A waiver excuses only its own record at its own position, and only until it ends.
pub spec fn excuses(waiver: Waiver, blocker: Blocker, instant: Moment) -> Bool {
  waiver.position_id == blocker.position_id
    and not has_ended(waiver, instant)
    and match blocker.cause {
      :empty_position | :not_calibrated => false
      :calibration_expired(calibration) => waiver.about == Target { calibration_id: calibration.id }
      :open_job(job) => job.kind != :calibration and waiver.about == Target { job_id: job.id }
      :overdue(schedule) => waiver.about == Target { schedule_id: schedule.id }
    }
}

pub spec fn has_ended(waiver: Waiver, instant: Moment) -> Bool {
  waiver.status != :active or instant >= waiver.until
}
