import ./access { JobId, PositionId }
import ./samples { calibration_of, drive, dusk, late_oil, midnight, nothing, oil, oil_waiver }

const all_clear = Verdict.judged(Findings { blockers: [], waived: [] })

fn blocked_by(
  cause: Cause,
  blocks_from: Moment? = none,
  waiver_ends_at: Moment? = none,
) -> Verdict {
  blocker = Blocker { position_id: drive.id, cause }
  :judged(Findings { blockers: [Unwaived { blocker, blocks_from, waiver_ends_at }], waived: [] })
}

expect assess_until([], nothing, midnight, none) == :no_positions

test "a calibration of the same part's earlier stay doesn't count" {
  records = Records { ..nothing, calibrations: [calibration_of(1, none)] }
  expect assess_until([drive], records, midnight, none) == blocked_by(:not_calibrated)
}

test "a calibration blocks from the instant that it expires" {
  calibration = calibration_of(2, midnight)
  records = Records { ..nothing, calibrations: [calibration] }
  expect assess_until([drive], records, midnight - 1us, none) == all_clear
  expect assess_until([drive], records, midnight, none)
    == blocked_by(:calibration_expired(calibration))
}

test "a schedule blocks from the instant that it's due" {
  records = Records { ..nothing, schedules: [oil], calibrations: [calibration_of(2, none)] }
  expect assess_until([drive], records, midnight - 1us, none) == all_clear
  expect assess_until([drive], records, midnight, none) == blocked_by(:overdue(oil))
}

test "a waiver excuses its own record at its own position, up to the instant that it ends" {
  waiver = oil_waiver
  records = Records {
    ..nothing,
    schedules: [oil],
    calibrations: [calibration_of(2, none)],
    waivers: [waiver],
  }

  waived = Waived { blocker: Blocker { position_id: drive.id, cause: :overdue(oil) }, waiver }
  expect assess_until([drive], records, midnight - 1us, none) == all_clear
  expect assess_until([drive], records, waiver.until - 1us, none)
    == :judged(Findings { blockers: [], waived: [waived] })
  expect assess_until([drive], records, waiver.until, none) == blocked_by(:overdue(oil))

  other = each(
    Waiver { ..waiver, position_id: PositionId(2) },
    Waiver { ..waiver, about: Target { job_id: JobId(1) } },
    Waiver { ..waiver, status: :voided },
  )
  expect assess_until([drive], Records { ..records, waivers: [other] }, midnight, none)
    == blocked_by(:overdue(oil))
}

// ## Until a time

test "what falls due or expires at exactly `until` doesn't count" {
  calibration = calibration_of(2, midnight)
  (records, cause) = each(
    (Records { ..nothing, calibrations: [calibration] }, Cause.calibration_expired(calibration)),
    (
      Records { ..nothing, schedules: [oil], calibrations: [calibration_of(2, none)] },
      Cause.overdue(oil),
    ),
  )
  expect assess_until([drive], records, dusk, none) == all_clear
  expect assess_until([drive], records, dusk, midnight) == all_clear
  expect assess_until([drive], records, dusk, midnight + 1us) == blocked_by(cause, midnight)

  // What blocks now counts, even if `until` has just passed.
  until: Moment? = each(none, some(midnight - 1us), some(midnight), some(midnight + 1us))
  expect assess_until([drive], records, midnight, until) == blocked_by(cause)
}

test "a waiver has to last up to `until`" {
  records = Records {
    ..nothing,
    schedules: [oil],
    calibrations: [calibration_of(2, none)],
    waivers: [oil_waiver],
  }

  now = each(dusk, midnight)
  expect assess_until([drive], records, now, oil_waiver.until) == :judged(Findings {
    blockers: [],
    waived: [Waived { blocker: late_oil, waiver: oil_waiver }],
  })

  expect assess_until([drive], records, now, oil_waiver.until + 1us)
    == blocked_by(:overdue(oil), oil_waiver.until, oil_waiver.until)
}
