// A waiver excuses one blocking record at one position for a short time, and never changes it.
import json { Json }
import sql { Row }
import ./access { CalibrationId, JobId, ScheduleId }

// The record that a waiver is about. Exactly one of these is set.
pub data Target is Json, Row {
  job_id: JobId? = none,
  schedule_id: ScheduleId? = none,
  calibration_id: CalibrationId? = none,
}
