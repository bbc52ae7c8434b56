// One position and its records, for the tests that call the rules directly.
import ./access {
  CalibrationId, InstallationId, PartId, PositionId, ScheduleId, TelescopeId, WaiverId,
}
import ./blocker_rules { Blocker, Records }
import ./calibrations { Calibration }
import ./positions { Position }
import ./schedules { Schedule }
import ./subjects { Subject }
import ./waivers { Target, Waiver }

pub const midnight = Moment.epoch()
pub const dusk = midnight - 5h
pub const nothing = Records { jobs: [], schedules: [], calibrations: [], waivers: [] }

// Part 5 is in position 1, as installation 2.
pub const drive = Position {
  id: PositionId(1),
  telescope_id: TelescopeId(1),
  name: "drive",
  accepts: ["motor"],
  checks: [],
  needs_calibration: true,
  may_be_empty: false,
  installation_id: InstallationId(2),
  part_id: PartId(5),
}

pub const oil = Schedule {
  id: ScheduleId(1),
  title: "Oil",
  about: Subject { part_id: PartId(5) },
  every_days: 30,
  due_at: midnight,
  blocks: true,
  at_position_id: drive.id,
  at_telescope_id: drive.telescope_id,
  retired_by: none,
  retired_at: none,
}

pub const late_oil = Blocker { position_id: drive.id, cause: :overdue(oil) }

pub const oil_waiver = Waiver {
  id: WaiverId(1),
  about: Target { schedule_id: oil.id },
  position_id: drive.id,
  until: midnight + 1h,
  reason: "No oil until the morning",
  status: :active,
  granted_by: 1,
  granted_at: midnight,
  ended_at: none,
  withdrawn_by: none,
}

pub fn calibration_of(installation: Int, valid_until: Moment?) -> Calibration {
  Calibration {
    id: CalibrationId(1),
    installation_id: InstallationId(installation),
    position_id: PositionId(1),
    part_id: PartId(5),
    note: "",
    valid_until,
    recorded_by: 1,
    recorded_at: midnight - 1h,
    superseded_by: none,
    voided_in_swap: none,
  }
}
