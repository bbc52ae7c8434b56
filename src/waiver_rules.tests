import ./access { CalibrationId, JobId }
import ./samples { calibration_of, drive, late_oil, midnight, nothing, oil, oil_waiver }

test "a schedule or a calibration can be waived only past the instant that it starts to block" {
  records = Records { ..nothing, schedules: [oil], calibrations: [calibration_of(2, midnight)] }
  target = each(Target { schedule_id: oil.id }, Target { calibration_id: CalibrationId(1) })
  expect not is_waivable(target, drive, records, midnight)
  expect is_waivable(target, drive, records, midnight + 1us)
  expect not is_waivable(Target { job_id: JobId(1) }, drive, records, midnight + 1us)
}

test "of two active waivers for one record, the one that ends last counts" {
  longer = Waiver { ..oil_waiver, until: oil_waiver.until + 1h }
  active = ActiveWaivers(each([oil_waiver, longer], [longer, oil_waiver]))
  expect active.excusing(late_oil, midnight)?.until == longer.until
  expect active.excusing(late_oil, longer.until) is none
}
