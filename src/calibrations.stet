// A calibration belongs to one installation. So it's void once the part is removed, and can't count
// again when the part comes back, since that's another installation.
import error
import format { Flat }
import json { Json }
import sql { Row }
import server/db { Page, Tx }
import server/http { Created }
import server/row
import server/verbs { Verbs }
import ./access { CalibrationId, Crew, InstallationId, PartId, PositionId, SwapId, Technician }
import ./checks
import ./inputs { Deadline, Note, Paging }
import ./installations
import ./parameters
import ./waivers { Target }

pub fn add_routes(edit router: http.Router<Text>) {
  router.read("GET /calibrations", list_calibrations)
  router.change("POST /calibrations", record_calibration)
}

pub const queries: List<parameters.Query> = [parameters.list<Filter>("/calibrations")]

pub data Calibration is Json, Row {
  id: CalibrationId,
  installation_id: InstallationId,
  position_id: PositionId,
  part_id: PartId,
  note: Text,
  valid_until: Deadline?,
  recorded_by: Int,
  recorded_at: Moment,
  superseded_by: CalibrationId?,  // the next calibration of the same installation
  voided_in_swap: SwapId?,        // the swap that removed the part
}

pub type Status = valid | expired | superseded | voided
pub Status is Json

pub fn Calibration.status(self, now: Moment) -> Status {
  // Nothing makes the calibration of a removed part count again, even a clock that's set back.
  claim (result == :voided) == (@voided_in_swap is not none)

  if @voided_in_swap is not none { return :voided }
  if @superseded_by is not none { return :superseded }
  if @valid_until is some(end) and end <= now { :expired } else { :valid }
}

// A calibration as it's shown.
pub data View is Json { calibration: Flat<Calibration>, status: Status }

pub fn Calibration.view(self, now: Moment) -> View {
  View { calibration: Flat(self), status: @status(now) }
}

fn rows() -> sql.Rows<Calibration> {
  """
    select calibration.id, installation_id, note, recorded_by, recorded_at,
      {inputs.as_deadline<Calibration>("valid_until")} as valid_until,
      installation.position_id, installation.part_id,
      installation.removed_in_swap as voided_in_swap,
      (select min(later.id) from {access.calibrations()} later
        where later.installation_id = calibration.installation_id and later.id > calibration.id)
        as superseded_by
    from {access.calibrations()}
    join {access.installations()} on installation.id = calibration.installation_id
    """
}

pub fn find(edit tx: Tx, id: CalibrationId) -> Calibration {
  tx.find<Calibration>(rows(), id) else fail error.not_found("There's no calibration {id}.")
}

// Returns the latest calibration of each of these installations that has one.
pub fn latest_of(edit tx: Tx, ids: [InstallationId]) -> List<Calibration> {
  tx.all<Calibration>("""
    select * from {rows()} found
    where id in (select max(calibration.id) from {access.calibrations()}
      where calibration.installation_id = any({ids}) group by calibration.installation_id)
    order by id
    """)
}

data Filter is http.Query { position_id: PositionId? = none, part_id: PartId? = none }

fn list_calibrations(_: Crew, filter: Filter, paging: Paging) -> Page<View> {
  var found = rows()
  if filter.position_id is some(id) { found = found.where("position_id = {id}") }
  if filter.part_id is some(id) { found = found.where("part_id = {id}") }
  page = db.page<Calibration>(found, "id", paging.page())
  now = Clock.now()
  Page { items: page.items.map(calibration => calibration.view(now)), next: page.next }
}

// This has to name the installation. Otherwise a calibration that was entered late could be counted
// for a part that had been out and back since. The position and the part only catch a wrong id.
data NewCalibration is Json {
  installation_id: InstallationId,
  position_id: PositionId? = none,
  part_id: PartId? = none,
  note: Note = "",
  valid_until: Deadline? = none,
}

fn record_calibration(technician: Technician, edit tx: Tx, new: NewCalibration) -> Created<View> {
  // It's saved only if any position or part that it names is that of its installation, as loaded.
  claim before save(_, _, saved) {
    saved == new and any installations.find_in_place(_, asked) returned found {
      asked == new.installation_id
        and (new.position_id is none or new.position_id == some(found.position_id))
        and (new.part_id is none or new.part_id == some(found.part_id))
    }
  }

  now = Clock.now()
  if new.valid_until is some(end) and end <= now {
    fail error.bad_request("valid_until has to be in the future.")
  }

  installation = installations.find_in_place(edit tx, new.installation_id)
  if new.position_id is some(id) and id != installation.position_id {
    fail error.conflict("That installation isn't at position {id}.", code: "not_there")
  }

  if new.part_id is some(id) and id != installation.part_id {
    fail error.conflict("That installation isn't of part {id}.", code: "not_there")
  }

  Created(find(edit tx, save(technician, edit tx, new)).view(now))
}

fn save(technician: Technician, edit tx: Tx, new: NewCalibration) -> CalibrationId {
  for superseded in latest_of(edit tx, [new.installation_id]) {
    waivers.resolve(technician, edit tx, Target { calibration_id: superseded.id })
  }

  id = row.required(tx.execute_one<CalibrationId>("""
    insert into {access.calibrations_for(technician)}
      (installation_id, note, valid_until, recorded_by)
    values ({new.installation_id}, {new.note}, {new.valid_until},
      {access.account_id(technician.caller)})
    returning id
    """))
  checks.finish_calibration(technician, edit tx, new.installation_id)
  id
}
