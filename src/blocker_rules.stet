// Finds what would block a telescope at one instant, if nothing were waived. That instant is often
// still to come, such as the last of the night, and the records are taken to stay as they are.
import ./access { PositionId }
import ./calibrations { Calibration }
import ./jobs { Job }
import ./positions { Position }
import ./schedules { Schedule }
import ./subjects { Subject }
import ./waivers { Target, Waiver }

// What was loaded to be judged. Records that don't concern the positions in question are ignored.
pub data Records {
  jobs: List<Job>,
  schedules: List<Schedule>,
  calibrations: List<Calibration>,
  waivers: List<Waiver>,
}

pub type Cause =
  | empty_position
  | not_calibrated
  | calibration_expired(Calibration)
  | open_job(Job)
  | overdue(Schedule)

// Returns the record that a waiver would have to be about, or none if nothing can excuse this.
pub fn Cause.target(self) -> Target? {
  match self {
    :empty_position | :not_calibrated => none
    :calibration_expired(calibration) => Target { calibration_id: calibration.id }
    :open_job(job) => if job.kind == :calibration { none } else { Target { job_id: job.id } }
    :overdue(schedule) => Target { schedule_id: schedule.id }
  }
}

// Returns when it falls due or expires, or none if it doesn't come with time.
pub fn Cause.deadline(self) -> Moment? {
  match self {
    :empty_position | :not_calibrated | :open_job(_) => none
    :calibration_expired(calibration) => calibration.valid_until
    :overdue(schedule) => schedule.due_at
  }
}

pub data Blocker { position_id: PositionId, cause: Cause }

pub fn blockers_of(positions: [Position], records: Records, instant: Moment) -> List<Blocker> {
  claim every blocker: Blocker {
    result.has(blocker) == would_block(blocker, positions, records, instant)
  }

  claim if positions.all_distinct(position => position.id) and has_no_repeats(records) {
    result.all_distinct(blocker => blocker)
  }

  blockers = positions.flat_map(position => blockers_at(position, records, instant))
  proof positions_share_no_blocker(positions, position => blockers_at(position, records, instant))
  blockers
}

fn blockers_at(position: Position, records: Records, instant: Moment) -> List<Blocker> {
  claim every blocker in result { blocker.position_id == position.id }
  claim if has_no_repeats(records) { result.all_distinct(blocker => blocker) }

  causes_at(position, records, instant).map(cause => Blocker { position_id: position.id, cause })
}

pub fn causes_at(position: Position, records: Records, instant: Moment) -> List<Cause> {
  claim every cause: Cause {
    result.has(cause) == blocks(cause, position, records, instant)
  }

  claim if has_no_repeats(records) { result.all_distinct(cause => cause) }

  open_jobs = records.jobs.filter(job => {
    is_at(job.about, position) and job.blocks and job.state == :open
  })

  overdue = records.schedules.filter(schedule => {
    is_at(schedule.about, position)
      and schedule.blocks
      and schedule.retired_at is none
      and schedule.due_at <= instant
  })

  missing_part_or_calibration(position, records.calibrations, instant)
    + open_jobs.map(job => Cause.open_job(job))
    + overdue.map(schedule => Cause.overdue(schedule))
}

// Finds that the position is empty, or that its part has no calibration or only an expired one.
fn missing_part_or_calibration(
  position: Position,
  calibrations: [Calibration],
  instant: Moment,
) -> List<Cause> {
  installation_id = position.installation_id
    else return if position.may_be_empty { [] } else { [:empty_position] }
  if not position.needs_calibration { return [] }

  own = calibrations.filter(calibration => calibration.installation_id == installation_id)
  if own.any(calibration => calibration.status(instant) == :valid) { return [] }
  expired = own.filter(calibration => calibration.status(instant) == :expired)
  if expired.is_empty() { return [:not_calibrated] }
  expired.map(calibration => Cause.calibration_expired(calibration))
}

fn is_at(subject: Subject, position: Position) -> Bool {
  subject.position_id == position.id
    or (subject.part_id is not none and subject.part_id == position.part_id)
    or (subject.installation_id is not none and subject.installation_id == position.installation_id)
}

// ## What the claims mean

pub spec fn would_block(
  blocker: Blocker,
  positions: [Position],
  records: Records,
  instant: Moment,
) -> Bool {
  any position in positions {
    position.id == blocker.position_id and blocks(blocker.cause, position, records, instant)
  }
}

pub spec fn blocks(cause: Cause, position: Position, records: Records, instant: Moment) -> Bool {
  wants_calibration = position.needs_calibration and position.installation_id is not none
  match cause {
    :empty_position => position.installation_id is none and not position.may_be_empty
    :not_calibrated => wants_calibration
      and every other in records.calibrations { not is_in_force(other, position) }
    :calibration_expired(calibration) => wants_calibration
      and records.calibrations.has(calibration)
      and is_in_force(calibration, position)
      and every other in records.calibrations {
        if is_in_force(other, position) { has_expired(other, instant) }
      }
    :open_job(job) =>
      records.jobs.has(job) and concerns(job.about, position) and job.blocks and job.state == :open
    :overdue(schedule) => records.schedules.has(schedule)
      and concerns(schedule.about, position)
      and schedule.blocks
      and schedule.retired_at is none
      and instant >= schedule.due_at
  }
}

// A record concerns a position if it's about that place, the part that's there now, or that stay.
pub spec fn concerns(subject: Subject, position: Position) -> Bool {
  (subject.position_id is some(place) and place == position.id)
    or (position.part_id is some(part) and subject.part_id == some(part))
    or (position.installation_id is some(stay) and subject.installation_id == some(stay))
}

// It's the latest calibration of the part's present stay. One of an earlier stay never is, even if
// the same part was in the same position.
pub spec fn is_in_force(calibration: Calibration, position: Position) -> Bool {
  position.installation_id == some(calibration.installation_id)
    and calibration.voided_in_swap is none
    and calibration.superseded_by is none
}

pub spec fn has_expired(calibration: Calibration, instant: Moment) -> Bool {
  calibration.valid_until is some(end) and instant >= end
}

pub spec fn has_no_repeats(records: Records) -> Bool {
  records.jobs.all_distinct(job => job.id)
    and records.schedules.all_distinct(schedule => schedule.id)
    and records.calibrations.all_distinct(calibration => calibration.id)
}

// Each blocker names its position, so joining the positions' lists repeats none.
proof fn positions_share_no_blocker(
  positions: [Position],
  found_at: fn(Position) -> List<Blocker>,
) {
  claim if positions.all_distinct(position => position.id) and every position in positions {
    found_at(position).all_distinct(blocker => blocker)
      and every blocker in found_at(position) { blocker.position_id == position.id }
  } {
    positions.flat_map(found_at).all_distinct(blocker => blocker)
  }

  if positions.size > 0 {
    positions_share_no_blocker(positions[..positions.size - 1], found_at)
  }
}
