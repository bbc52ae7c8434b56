// Decides whether a telescope is ready, which records block it and from when, and which of those
// are waived.
import ./access { PositionId }
import ./calibrations { Calibration }
import ./inputs { Deadline }
import ./jobs { Job }
import ./positions { Position }
import ./schedules { Schedule }
import ./subjects { Subject }
import ./waivers { Target, Waiver }

// These have to include all that may block the telescope. Any others are ignored.
pub data Records {
  jobs: List<Job>,
  schedules: List<Schedule>,
  calibrations: List<Calibration>,
  waivers: List<Waiver>,
}

pub type Cause =
  | empty_position
  | not_calibrated
  | calibration_expired(Calibration)
  | open_job(Job)
  | overdue(Schedule)

// Returns the record that a waiver would have to be about, or none if nothing can excuse this.
fn Cause.target(self) -> Target? {
  match self {
    :empty_position | :not_calibrated => none
    :calibration_expired(calibration) => Target { calibration_id: calibration.id }
    :open_job(job) => if job.kind == :calibration { none } else { Target { job_id: job.id } }
    :overdue(schedule) => Target { schedule_id: schedule.id }
  }
}

// Returns when it falls due or expires, or none if it doesn't come with time.
fn Cause.deadline(self) -> Moment? {
  match self {
    :empty_position | :not_calibrated | :open_job(_) => none
    :calibration_expired(calibration) => calibration.valid_until
    :overdue(schedule) => schedule.due_at
  }
}

pub data Blocker { position_id: PositionId, cause: Cause }
pub data Waived { blocker: Blocker, waiver: Waiver }

// All that would block a telescope is in one of these lists.
pub data Findings { blockers: List<Blocker>, waived: List<Waived> }

// A telescope with no positions hasn't been described yet, so nothing vouches for it.
pub type Verdict = no_positions | judged(Findings)

pub fn Verdict.is_ready(self) -> Bool { self is :judged(found) and found.blockers.is_empty() }

// Judges the time from `now` up to `until`, or just `now` if there's none. While nothing is
// recorded, no cause goes away and no waiver begins, so the last instant has every blocker of the
// others.
pub fn assess_until(
  positions: [Position],
  records: Records,
  now: Moment,
  until: Moment?,
) -> Verdict {
  // It's ready exactly when it has positions, and each is fit at every instant of that time.
  claim result.is_ready()
    == (positions.size > 0 and every instant: Moment {
      if is_within(instant, now, until) {
        every position in positions { is_fit(position, records, instant) }
      }
    })

  // The blockers are just what stops it at some instant, so they include all that stops it now.
  claim (result is :no_positions) == positions.is_empty()
  claim if result is :judged(found) {
    every blocker: Blocker {
      found.blockers.has(blocker) == any instant: Moment {
        is_within(instant, now, until) and stops(blocker, positions, records, instant)
      }
    }
  }

  // All else that would block at some instant is listed as waived, and nothing is in both lists.
  claim if result is :judged(found) {
    every blocker: Blocker, instant: Moment {
      if is_within(instant, now, until) and would_block(blocker, positions, records, instant) {
        found.blockers.has(blocker) != any entry in found.waived { entry.blocker == blocker }
      }
    }
  }

  // What's listed as waived would block at some instant, and its waiver lasts through all of them.
  claim if result is :judged(found) {
    every entry in found.waived {
      records.waivers.has(entry.waiver)
        and (any instant: Moment {
          is_within(instant, now, until) and would_block(entry.blocker, positions, records, instant)
        })
        and every instant: Moment {
          if is_within(instant, now, until) { excuses(entry.waiver, entry.blocker, instant) }
        }
    }
  }

  // Nothing is listed twice unless it was given twice.
  claim if result is :judged(found)
      and positions.all_distinct(position => position.id)
      and has_no_repeats(records) {
    found.blockers.all_distinct(blocker => blocker)
      and found.waived.all_distinct(entry => entry.blocker)
  }

  assess(positions, records, last_instant(now, until))
}

// `until` can pass while the records are being loaded, and what blocks now still has to count.
fn last_instant(now: Moment, until: Moment?) -> Moment {
  if until is some(end) and now < end { end - 1us } else { now }
}

pub fn assess(positions: [Position], records: Records, now: Moment) -> Verdict {
  // A telescope is ready exactly when it has positions, and each is fit to observe with.
  claim result.is_ready()
    == (positions.size > 0 and every position in positions { is_fit(position, records, now) })

  // The blockers are just what would block it and has no waiver in force.
  claim (result is :no_positions) == positions.is_empty()
  claim if result is :judged(found) {
    every blocker: Blocker {
      found.blockers.has(blocker)
        == (would_block(blocker, positions, records, now)
          and not is_excused(blocker, records.waivers, now))
    }
  }

  // The rest of what would block it is waived, each with a waiver that excuses it.
  claim if result is :judged(found) {
    every entry in found.waived {
      would_block(entry.blocker, positions, records, now)
        and records.waivers.has(entry.waiver)
        and excuses(entry.waiver, entry.blocker, now)
    }
  }

  // The operator is told of all that would block it, in one list and not in the other.
  claim if result is :judged(found) {
    every blocker: Blocker {
      if would_block(blocker, positions, records, now) {
        found.blockers.has(blocker) != any entry in found.waived { entry.blocker == blocker }
      }
    }
  }

  // Nothing is listed twice unless it was given twice.
  claim if result is :judged(found)
      and positions.all_distinct(position => position.id)
      and has_no_repeats(records) {
    found.blockers.all_distinct(blocker => blocker)
      and found.waived.all_distinct(entry => entry.blocker)
  }

  if positions.is_empty() { return :no_positions }
  found = apply_waivers(blockers_of(positions, records, now), records.waivers, now)
  prove if found.blockers.is_empty() {
    every position in positions { is_fit(position, records, now) }
  } by {
    prove every position in positions { is_fit(position, records, now) } by {
      fit_if_all_excused(position, records, now)
    }
  }

  prove every blocker in found.blockers {
    every position in positions {
      if position.id == blocker.position_id and blocks(blocker.cause, position, records, now) {
        not is_fit(position, records, now)
      }
    }
  }

  :judged(found)
}

// Returns all that would block if there were no waivers.
fn blockers_of(positions: [Position], records: Records, now: Moment) -> List<Blocker> {
  claim every blocker: Blocker {
    result.has(blocker) == would_block(blocker, positions, records, now)
  }

  claim if positions.all_distinct(position => position.id) and has_no_repeats(records) {
    result.all_distinct(blocker => blocker)
  }

  blockers = positions.flat_map(position => blockers_at(position, records, now))
  proof positions_share_no_blocker(positions, position => blockers_at(position, records, now))
  blockers
}

fn apply_waivers(take blockers: List<Blocker>, waivers: [Waiver], now: Moment) -> Findings {
  claim every blocker: Blocker {
    result.blockers.has(blocker)
      == ((old blockers).has(blocker) and not is_excused(blocker, waivers, now))
  }

  claim every entry in result.waived {
    (old blockers).has(entry.blocker)
      and waivers.has(entry.waiver)
      and excuses(entry.waiver, entry.blocker, now)
  }

  claim every blocker in old blockers {
    if is_excused(blocker, waivers, now) {
      any entry in result.waived { entry.blocker == blocker }
    }
  }

  claim if (old blockers).all_distinct(blocker => blocker) {
    result.blockers.all_distinct(blocker => blocker)
      and result.waived.all_distinct(entry => entry.blocker)
  }

  active = waivers.filter(waiver => waiver.status == :active and now < waiver.until)
  by_record = Map.of(active, waiver => ((waiver.position_id, some(waiver.about)), copy waiver))
  prove every blocker: Blocker {
    by_record.has(blocker.key()) == is_excused(blocker, waivers, now)
  }

  prove every blocker: Blocker {
    if by_record.get(blocker.key()) is some(waiver) {
      waivers.has(waiver) and excuses(waiver, blocker, now)
    }
  }

  waived =
    blockers.filter_map(blocker => Waived { blocker, waiver: try by_record.get(blocker.key()) })

  blockers.retain(blocker => not by_record.has(blocker.key()))
  Findings { blockers, waived }
}

// A blocker that nothing can excuse has no target, so its key matches no waiver's.
fn Blocker.key(self) -> (PositionId, Target?) { (@position_id, @cause.target()) }

// When the waiver of each record at each position ends, for those that are active.
pub type WaiverEnds { by_record: Map<(PositionId, Target?), Moment> }

pub fn WaiverEnds.new(waivers: [Waiver], now: Moment) -> WaiverEnds {
  active = waivers.filter(waiver => waiver.status == :active and now < waiver.until)
  WaiverEnds {
    by_record: Map.of(active, waiver => ((waiver.position_id, some(waiver.about)), waiver.until)),
  }
}

pub fn WaiverEnds.of(self, blocker: Blocker) -> Moment? { @by_record.get(blocker.key()) }

// Returns the instant at which it will stop the telescope, or none if it does already.
pub fn Blocker.blocks_from(self, waiver_ends: WaiverEnds, now: Moment) -> Moment? {
  start = max(@cause.deadline() else now, waiver_ends.of(self) else now)
  if now < start { start } else { none }
}

// The records that can be waived are those that would block at the waiver's last instant.
pub fn is_waivable(target: Target, position: Position, records: Records, until: Deadline) -> Bool {
  claim result == may_waive(target, position, records, until)

  causes = causes_at(position, records, until - 1us)

  // These give the prover the cause that each kind of record would be.
  prove every job in records.jobs {
    causes.has(:open_job(job)) == blocks(:open_job(job), position, records, until - 1us)
  }

  prove every schedule in records.schedules {
    causes.has(:overdue(schedule)) == blocks(:overdue(schedule), position, records, until - 1us)
  }

  prove every calibration in records.calibrations {
    causes.has(:calibration_expired(calibration))
      == blocks(:calibration_expired(calibration), position, records, until - 1us)
  }

  causes.any(cause => cause.target() == target)
}

fn blockers_at(position: Position, records: Records, now: Moment) -> List<Blocker> {
  claim every blocker in result { blocker.position_id == position.id }
  claim if has_no_repeats(records) { result.all_distinct(blocker => blocker) }

  causes_at(position, records, now).map(cause => Blocker { position_id: position.id, cause })
}

fn causes_at(position: Position, records: Records, now: Moment) -> List<Cause> {
  claim every cause: Cause { result.has(cause) == blocks(cause, position, records, now) }
  claim if records.waivers.is_empty() { result.is_empty() == is_fit(position, records, now) }
  claim if has_no_repeats(records) { result.all_distinct(cause => cause) }

  open_jobs = records.jobs.filter(job => {
    is_at(job.about, position) and job.blocks and job.state == :open
  })

  overdue = records.schedules.filter(schedule => {
    is_at(schedule.about, position)
      and schedule.blocks
      and schedule.retired_at is none
      and schedule.due_at <= now
  })

  fitting_causes(position, records.calibrations, now)
    + open_jobs.map(job => Cause.open_job(job))
    + overdue.map(schedule => Cause.overdue(schedule))
}

// Returns what's wrong with the position's pairing: that it has no part, or no valid calibration.
fn fitting_causes(position: Position, calibrations: [Calibration], now: Moment) -> List<Cause> {
  installation_id = position.installation_id
    else return if position.may_be_empty { [] } else { [:empty_position] }
  if not position.needs_calibration { return [] }

  own = calibrations.filter(calibration => calibration.installation_id == installation_id)
  if own.any(calibration => calibration.status(now) == :valid) { return [] }
  expired = own.filter(calibration => calibration.status(now) == :expired)
  if expired.is_empty() { return [:not_calibrated] }
  expired.map(calibration => Cause.calibration_expired(calibration))
}

fn is_at(subject: Subject, position: Position) -> Bool {
  subject.position_id == position.id
    or (subject.part_id is not none and subject.part_id == position.part_id)
    or (subject.installation_id is not none and subject.installation_id == position.installation_id)
}

// ## What the claims mean

// The time that's asked about always has `now`, and stops just short of any `until`.
spec fn is_within(instant: Moment, now: Moment, until: Moment?) -> Bool {
  instant == now or (until is some(end) and now <= instant < end)
}

spec fn stops(blocker: Blocker, positions: [Position], records: Records, now: Moment) -> Bool {
  would_block(blocker, positions, records, now) and not is_excused(blocker, records.waivers, now)
}

// What the operator relies on at each position.
spec fn is_fit(position: Position, records: Records, now: Moment) -> Bool {
  has_part = position.installation_id is not none
  is_calibrated = any calibration in records.calibrations {
    is_in_force(calibration, position) and not has_expired(calibration, now)
  }

  is_expiry_waived = (any calibration in records.calibrations {
    is_in_force(calibration, position)
  })
    and every calibration in records.calibrations {
      if is_in_force(calibration, position) {
        is_waived(Target { calibration_id: calibration.id }, position, records, now)
      }
    }

  has_no_work = every job in records.jobs {
    if job.blocks and concerns(job.about, position) {
      job.state != :open
        or (job.kind != :calibration
          and is_waived(Target { job_id: job.id }, position, records, now))
    }
  }

  is_serviced = every schedule in records.schedules {
    if schedule.blocks and schedule.retired_at is none and concerns(schedule.about, position) {
      now < schedule.due_at
        or is_waived(Target { schedule_id: schedule.id }, position, records, now)
    }
  }

  (has_part or position.may_be_empty)
    and (is_calibrated or is_expiry_waived or not has_part or not position.needs_calibration)
    and has_no_work
    and is_serviced
}

// The record counts at the position, and is one of the three kinds that the owner lets be waived.
spec fn may_waive(target: Target, position: Position, records: Records, until: Moment) -> Bool {
  is_job = any job in records.jobs {
    target == Target { job_id: job.id }
      and concerns(job.about, position)
      and job.kind != :calibration
      and job.blocks
      and job.state == :open
  }

  is_schedule = any schedule in records.schedules {
    target == Target { schedule_id: schedule.id }
      and concerns(schedule.about, position)
      and schedule.blocks
      and schedule.retired_at is none
      and schedule.due_at < until
  }

  is_calibration = any calibration in records.calibrations {
    target == Target { calibration_id: calibration.id } and is_in_force(calibration, position)
  }

  has_no_cover = every calibration in records.calibrations {
    if is_in_force(calibration, position) { calibration.valid_until is some(end) and end < until }
  }

  is_job or is_schedule or (is_calibration and position.needs_calibration and has_no_cover)
}

spec fn is_waived(record: Target, position: Position, records: Records, now: Moment) -> Bool {
  any waiver in records.waivers {
    waiver.about == record and waiver.position_id == position.id and not has_ended(waiver, now)
  }
}

spec fn is_excused(blocker: Blocker, waivers: [Waiver], now: Moment) -> Bool {
  any waiver in waivers { excuses(waiver, blocker, now) }
}

// A waiver excuses only its own record at its own position, and only until it ends.
spec fn excuses(waiver: Waiver, blocker: Blocker, now: Moment) -> Bool {
  waiver.position_id == blocker.position_id and not has_ended(waiver, now) and match blocker.cause {
    :empty_position | :not_calibrated => false
    :calibration_expired(calibration) => waiver.about == Target { calibration_id: calibration.id }
    :open_job(job) => job.kind != :calibration and waiver.about == Target { job_id: job.id }
    :overdue(schedule) => waiver.about == Target { schedule_id: schedule.id }
  }
}

spec fn has_ended(waiver: Waiver, now: Moment) -> Bool {
  waiver.status != :active or now >= waiver.until
}

spec fn would_block(
  blocker: Blocker,
  positions: [Position],
  records: Records,
  now: Moment,
) -> Bool {
  any position in positions {
    position.id == blocker.position_id and blocks(blocker.cause, position, records, now)
  }
}

spec fn blocks(cause: Cause, position: Position, records: Records, now: Moment) -> Bool {
  wants_calibration = position.needs_calibration and position.installation_id is not none
  match cause {
    :empty_position => position.installation_id is none and not position.may_be_empty
    :not_calibrated => wants_calibration
      and every other in records.calibrations { not is_in_force(other, position) }
    :calibration_expired(calibration) => wants_calibration
      and records.calibrations.has(calibration)
      and is_in_force(calibration, position)
      and every other in records.calibrations {
        if is_in_force(other, position) { has_expired(other, now) }
      }
    :open_job(job) =>
      records.jobs.has(job) and concerns(job.about, position) and job.blocks and job.state == :open
    :overdue(schedule) => records.schedules.has(schedule)
      and concerns(schedule.about, position)
      and schedule.blocks
      and schedule.retired_at is none
      and now >= schedule.due_at
  }
}

// A record concerns a position if it's about that place, the part that's there now, or that stay.
spec fn concerns(subject: Subject, position: Position) -> Bool {
  (subject.position_id is some(place) and place == position.id)
    or (position.part_id is some(part) and subject.part_id == some(part))
    or (position.installation_id is some(stay) and subject.installation_id == some(stay))
}

// It's the latest calibration of the part's present stay. One of an earlier stay never is, even if
// the same part was in the same position.
spec fn is_in_force(calibration: Calibration, position: Position) -> Bool {
  position.installation_id == some(calibration.installation_id)
    and calibration.voided_in_swap is none
    and calibration.superseded_by is none
}

spec fn has_expired(calibration: Calibration, now: Moment) -> Bool {
  calibration.valid_until is some(end) and now >= end
}

spec fn has_no_repeats(records: Records) -> Bool {
  records.jobs.all_distinct(job => job.id)
    and records.schedules.all_distinct(schedule => schedule.id)
    and records.calibrations.all_distinct(calibration => calibration.id)
}

// The database allows a record one active waiver, and only an installation's latest calibration is
// loaded.
spec fn has_no_rivals(records: Records) -> Bool {
  records.waivers.all_distinct(waiver => waiver.about)
    and records.calibrations.all_distinct(calibration => calibration.installation_id)
}

// A blocker stops the telescope from its `blocks_from` on, and no sooner. One with none does now.
pub proof fn blocks_from_is_exact(
  blocker: Blocker,
  positions: [Position],
  records: Records,
  now: Moment,
  later: Moment,
) {
  require has_no_rivals(records) and stops(blocker, positions, records, later)

  claim (blocker.blocks_from(WaiverEnds(records.waivers, now), now) is none)
    == stops(blocker, positions, records, now)

  claim if blocker.blocks_from(WaiverEnds(records.waivers, now), now) is some(start) {
    every instant: Moment {
      if now <= instant {
        stops(blocker, positions, records, instant) == (start <= instant)
      }
    }
  }
}

// Each blocker names its position, so joining the positions' lists repeats none.
proof fn positions_share_no_blocker(
  positions: [Position],
  found_at: fn(Position) -> List<Blocker>,
) {
  claim if positions.all_distinct(position => position.id) and every position in positions {
    found_at(position).all_distinct(blocker => blocker)
      and every blocker in found_at(position) { blocker.position_id == position.id }
  } {
    positions.flat_map(found_at).all_distinct(blocker => blocker)
  }

  if positions.size > 0 {
    positions_share_no_blocker(positions[..positions.size - 1], found_at)
  }
}

// Each way of being unfit is one of the causes, so a position whose causes are all excused is fit.
proof fn fit_if_all_excused(position: Position, records: Records, now: Moment) {
  require every cause: Cause {
    if blocks(cause, position, records, now) {
      is_excused(Blocker { position_id: position.id, cause }, records.waivers, now)
    }
  }

  claim is_fit(position, records, now)

  prove not blocks(:empty_position, position, records, now)
  prove not blocks(:not_calibrated, position, records, now)
  prove every job in records.jobs {
    if blocks(:open_job(job), position, records, now) {
      job.kind != :calibration and is_waived(Target { job_id: job.id }, position, records, now)
    }
  }

  prove every schedule in records.schedules {
    if blocks(:overdue(schedule), position, records, now) {
      is_waived(Target { schedule_id: schedule.id }, position, records, now)
    }
  }

  prove every calibration in records.calibrations {
    if blocks(:calibration_expired(calibration), position, records, now) {
      is_waived(Target { calibration_id: calibration.id }, position, records, now)
    }
  }
}
