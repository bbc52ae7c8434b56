import ./access { CalibrationId, InstallationId, JobId, PartId, ScheduleId, TelescopeId, WaiverId }

const midnight = Moment.epoch()
const nothing = Records { jobs: [], schedules: [], calibrations: [], waivers: [] }
const all_clear = Verdict.judged(Findings { blockers: [], waived: [] })

// Part 5 is in position 1, as installation 2.
const drive = Position {
  id: PositionId(1),
  telescope_id: TelescopeId(1),
  name: "drive",
  accepts: ["motor"],
  checks: [],
  needs_calibration: true,
  may_be_empty: false,
  installation_id: InstallationId(2),
  part_id: PartId(5),
}

const oil = Schedule {
  id: ScheduleId(1),
  title: "Oil",
  about: Subject { part_id: PartId(5) },
  every_days: 30,
  due_at: midnight,
  blocks: true,
  at_position_id: drive.id,
  at_telescope_id: drive.telescope_id,
  retired_by: none,
  retired_at: none,
}

const oil_waiver = Waiver {
  id: WaiverId(1),
  about: Target { schedule_id: oil.id },
  position_id: drive.id,
  until: midnight + 1h,
  reason: "No oil until the morning",
  status: :active,
  granted_by: 1,
  granted_at: midnight,
  ended_at: none,
  withdrawn_by: none,
}

fn calibration_of(installation: Int, valid_until: Moment?) -> Calibration {
  Calibration {
    id: CalibrationId(1),
    installation_id: InstallationId(installation),
    position_id: PositionId(1),
    part_id: PartId(5),
    note: "",
    valid_until,
    recorded_by: 1,
    recorded_at: midnight - 1h,
    superseded_by: none,
    voided_in_swap: none,
  }
}

fn blocked_by(cause: Cause) -> Verdict {
  :judged(Findings { blockers: [Blocker { position_id: drive.id, cause }], waived: [] })
}

expect assess([], nothing, midnight) == :no_positions

test "a calibration of the same part's earlier stay doesn't count" {
  records = Records { ..nothing, calibrations: [calibration_of(1, none)] }
  expect assess([drive], records, midnight) == blocked_by(:not_calibrated)
}

test "a calibration blocks from the instant that it expires" {
  calibration = calibration_of(2, midnight)
  records = Records { ..nothing, calibrations: [calibration] }
  expect assess([drive], records, midnight - 1us) == all_clear
  expect assess([drive], records, midnight) == blocked_by(:calibration_expired(calibration))
}

test "a schedule blocks from the instant that it's due" {
  records = Records { ..nothing, schedules: [oil], calibrations: [calibration_of(2, none)] }
  expect assess([drive], records, midnight - 1us) == all_clear
  expect assess([drive], records, midnight) == blocked_by(:overdue(oil))
}

test "a schedule or a calibration can be waived only past the instant that it starts to block" {
  records = Records { ..nothing, schedules: [oil], calibrations: [calibration_of(2, midnight)] }
  target = each(Target { schedule_id: oil.id }, Target { calibration_id: CalibrationId(1) })
  expect not is_waivable(target, drive, records, midnight)
  expect is_waivable(target, drive, records, midnight + 1us)
  expect not is_waivable(Target { job_id: JobId(1) }, drive, records, midnight + 1us)
}

test "a waiver excuses its own record at its own position, up to the instant that it ends" {
  waiver = oil_waiver
  records = Records {
    ..nothing,
    schedules: [oil],
    calibrations: [calibration_of(2, none)],
    waivers: [waiver],
  }

  waived = Waived { blocker: Blocker { position_id: drive.id, cause: :overdue(oil) }, waiver }
  expect assess([drive], records, midnight - 1us) == all_clear
  expect assess([drive], records, waiver.until - 1us)
    == :judged(Findings { blockers: [], waived: [waived] })
  expect assess([drive], records, waiver.until) == blocked_by(:overdue(oil))

  other = each(
    Waiver { ..waiver, position_id: PositionId(2) },
    Waiver { ..waiver, about: Target { job_id: JobId(1) } },
    Waiver { ..waiver, status: :voided },
  )
  expect assess([drive], Records { ..records, waivers: [other] }, midnight)
    == blocked_by(:overdue(oil))
}

// ## Until a time

const dusk = midnight - 5h
const late_oil = Blocker { position_id: drive.id, cause: :overdue(oil) }

test "what falls due or expires at exactly `until` doesn't count" {
  calibration = calibration_of(2, midnight)
  (records, cause) = each(
    (Records { ..nothing, calibrations: [calibration] }, Cause.calibration_expired(calibration)),
    (
      Records { ..nothing, schedules: [oil], calibrations: [calibration_of(2, none)] },
      Cause.overdue(oil),
    ),
  )
  expect assess_until([drive], records, dusk, none) == all_clear
  expect assess_until([drive], records, dusk, midnight) == all_clear
  expect assess_until([drive], records, dusk, midnight + 1us) == blocked_by(cause)

  // What blocks now counts, even if `until` has just passed.
  until: Moment? = each(none, some(midnight - 1us), some(midnight), some(midnight + 1us))
  expect assess_until([drive], records, midnight, until) == blocked_by(cause)
}

test "a waiver has to last up to `until`" {
  records = Records {
    ..nothing,
    schedules: [oil],
    calibrations: [calibration_of(2, none)],
    waivers: [oil_waiver],
  }

  now = each(dusk, midnight)
  expect assess_until([drive], records, now, oil_waiver.until) == :judged(Findings {
    blockers: [],
    waived: [Waived { blocker: late_oil, waiver: oil_waiver }],
  })

  expect assess_until([drive], records, now, oil_waiver.until + 1us) == blocked_by(:overdue(oil))
}

fn start_of(blocker: Blocker, waivers: [Waiver], now: Moment) -> Moment? {
  blocker.blocks_from(WaiverEnds(waivers, now), now)
}

test "a blocker starts once it's due and its waiver has ended" {
  expect start_of(late_oil, [], midnight - 1us) == midnight
  expect start_of(late_oil, [], midnight) is none
  expect start_of(late_oil, [oil_waiver], each(dusk, oil_waiver.until - 1us)) == oil_waiver.until
  expect start_of(late_oil, [oil_waiver], oil_waiver.until) is none
  expect start_of(Blocker { ..late_oil, cause: :not_calibrated }, [oil_waiver], dusk) is none

  other = each(
    Waiver { ..oil_waiver, until: midnight - 1h },
    Waiver { ..oil_waiver, position_id: PositionId(2) },
    Waiver { ..oil_waiver, about: Target { job_id: JobId(1) } },
    Waiver { ..oil_waiver, status: :withdrawn },
  )
  expect start_of(late_oil, [other], dusk) == midnight
}
