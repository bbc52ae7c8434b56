import ./access { CalibrationId, JobId }
import ./samples { calibration_of, drive, midnight, nothing, oil }

test "a schedule or a calibration can be waived only past the instant that it starts to block" {
  records = Records { ..nothing, schedules: [oil], calibrations: [calibration_of(2, midnight)] }
  target = each(Target { schedule_id: oil.id }, Target { calibration_id: CalibrationId(1) })
  expect not is_waivable(target, drive, records, midnight)
  expect is_waivable(target, drive, records, midnight + 1us)
  expect not is_waivable(Target { job_id: JobId(1) }, drive, records, midnight + 1us)
}
