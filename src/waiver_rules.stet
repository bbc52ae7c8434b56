// Decides which records may be waived.
import ./blocker_rules { Records, blocks, causes_at, concerns, is_in_force }
import ./inputs { Deadline }
import ./positions { Position }
import ./waivers { Target }

// The records that can be waived are those that would block at the waiver's last instant.
pub fn is_waivable(target: Target, position: Position, records: Records, until: Deadline) -> Bool {
  claim result == may_waive(target, position, records, until)

  causes = causes_at(position, records, until - 1us)

  // These give the prover the cause that each kind of record would be.
  prove every job in records.jobs {
    causes.has(:open_job(job)) == blocks(:open_job(job), position, records, until - 1us)
  }

  prove every schedule in records.schedules {
    causes.has(:overdue(schedule)) == blocks(:overdue(schedule), position, records, until - 1us)
  }

  prove every calibration in records.calibrations {
    causes.has(:calibration_expired(calibration))
      == blocks(:calibration_expired(calibration), position, records, until - 1us)
  }

  causes.any(cause => cause.target() == target)
}

// ## What the claims mean

// The record counts at the position, and is one of the three kinds that the owner lets be waived.
spec fn may_waive(target: Target, position: Position, records: Records, until: Moment) -> Bool {
  is_job = any job in records.jobs {
    target == Target { job_id: job.id }
      and concerns(job.about, position)
      and job.kind != :calibration
      and job.blocks
      and job.state == :open
  }

  is_schedule = any schedule in records.schedules {
    target == Target { schedule_id: schedule.id }
      and concerns(schedule.about, position)
      and schedule.blocks
      and schedule.retired_at is none
      and schedule.due_at < until
  }

  is_calibration = any calibration in records.calibrations {
    target == Target { calibration_id: calibration.id } and is_in_force(calibration, position)
  }

  has_no_cover = every calibration in records.calibrations {
    if is_in_force(calibration, position) { calibration.valid_until is some(end) and end < until }
  }

  is_job or is_schedule or (is_calibration and position.needs_calibration and has_no_cover)
}
