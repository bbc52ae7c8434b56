// A waiver excuses one blocking record at one position for a short time, and never changes it.
// Waivers go by the database's clock, so all copies of the server agree on when one has expired.
import error
import json { Json }
import sql { Row }
import unicode
import server/db { Page, Tx }
import server/http { Created }
import server/row
import server/verbs { Verbs }
import ./access {
  CalibrationId, Crew, JobId, PositionId, ScheduleId, Technician, TelescopeId, WaiverId, Waivers,
}
import ./blocker_rules { Records }
import ./calibrations
import ./inputs { Deadline, Note, Paging }
import ./jobs
import ./parameters
import ./positions
import ./schedules
import ./waiver_rules

pub fn add_routes(edit router: http.Router<Text>) {
  router.read("GET /waivers", list_waivers)
  router.query("GET /waivers/:id", show_waiver)
  router.change("POST /waivers", grant)
  router.change("POST /waivers/:id/withdraw", withdraw)
}

pub const queries: List<parameters.Query> = [parameters.list<Filter>("/waivers")]

// The record that a waiver is about. Exactly one of these is set.
pub data Target is Json, Row {
  job_id: JobId? = none,
  schedule_id: ScheduleId? = none,
  calibration_id: CalibrationId? = none,
}

pub type Status = active | expired | withdrawn | replaced | resolved | voided
pub Status is Json
pub Status is Row

pub data Waiver is Json, Row {
  id: WaiverId,
  about: Target,
  position_id: PositionId,
  until: Moment,
  reason: Text,
  status: Status,
  granted_by: Int,
  granted_at: Moment,
  ended_at: Moment?,
  withdrawn_by: Int?,
}

// Nothing is written at the instant that a waiver expires, so one with no ending may have expired.
fn rows() -> sql.Rows<Waiver> {
  """
    select id, job_id, schedule_id, calibration_id, position_id, until, reason,
      granted_by, granted_at, withdrawn_by,
      coalesce(ending, case when until <= statement_timestamp() then 'expired' else 'active' end)
        as status,
      coalesce(ended_at, case when until <= statement_timestamp() then until end) as ended_at
    from {access.waivers()}
    """
}

// ## Reading

data Filter is http.Query {
  status: Status? = none,
  position_id: PositionId? = none,
  telescope_id: TelescopeId? = none,
}

fn list_waivers(_: Crew, filter: Filter, paging: Paging) -> Page<Waiver> {
  var found = rows()
  if filter.status is some(status) { found = found.where("status = {status}") }
  if filter.position_id is some(id) { found = found.where("position_id = {id}") }
  if filter.telescope_id is some(id) {
    found = found.where("""
      position_id in (select position.id from {access.positions()} where position.telescope_id = {id})
      """)
  }

  db.page<Waiver>(found, "id", paging.page())
}

fn show_waiver(_: Crew, edit tx: Tx, id: WaiverId) -> Waiver { find(edit tx, id) }

fn find(edit tx: Tx, id: WaiverId) -> Waiver {
  tx.find<Waiver>(rows(), id) else fail error.not_found("There's no waiver {id}.")
}

// Returns the active waivers at these positions. Going by `status` would read the past ones too.
pub fn active_at(edit tx: Tx, position_ids: [PositionId]) -> List<Waiver> {
  tx.all<Waiver>("""
    select * from {rows()} found
    where id in (select waiver.id from {access.waivers()}
      where waiver.position_id = any({position_ids}) and waiver.ending is null
        and waiver.until > statement_timestamp())
    order by id
    """)
}

// ## Granting

fn Target.id_count(self) -> Int {
  are_set = [@job_id is not none, @schedule_id is not none, @calibration_id is not none]
  are_set.count(is_set => is_set)
}

type OneTarget = Target
  where it.id_count() == 1, "must have exactly one of job_id, schedule_id and calibration_id"

type Reason = Note where not unicode.trim(it).is_empty(), "can't be empty or only spaces"

data NewWaiver is Json {
  about: OneTarget,
  position_id: PositionId,
  until: Deadline,
  reason: Reason,
}

fn grant(technician: Technician, edit tx: Tx, new: NewWaiver) -> Created<Waiver> {
  // A waiver is saved only if its record, as it was loaded, can be waived at its position.
  claim before save(_, _, saved) { saved == new and last waiver_rules.is_waivable returned true }

  claim before waiver_rules.is_waivable(target, place, loaded, until) {
    target == new.about
      and until == new.until
      and look_up(_, new.about) returned loaded
      and positions.find(_, new.position_id) returned place
  }

  // It changes no job, schedule or calibration.
  claim access.jobs_for never called and access.jobs_for_report never called
  claim access.schedules_for never called and access.calibrations_for never called

  inputs.check_until(new.until, row.required(tx.one<Moment>("select clock_timestamp()")))
  records = look_up(edit tx, new.about)
  position = positions.find(edit tx, new.position_id)
  if not waiver_rules.is_waivable(new.about, position, records, new.until) {
    fail error.conflict("That record can't be waived at that position.", code: "not_waivable")
  }

  Created(find(edit tx, save(technician, edit tx, new)))
}

// Returns just that record, or fails with 404. That's enough to judge it by. Whether a job or a
// schedule blocks depends on no other record. A calibration also has to be its installation's
// latest, but its own `superseded_by` says whether it is.
fn look_up(edit tx: Tx, target: Target) -> Records {
  var found = Records { jobs: [], schedules: [], calibrations: [], waivers: [] }
  if target.job_id is some(id) { found.jobs.push(jobs.find(edit tx, id)) }
  if target.schedule_id is some(id) { found.schedules.push(schedules.find(edit tx, id)) }
  if target.calibration_id is some(id) { found.calibrations.push(calibrations.find(edit tx, id)) }
  found
}

// The insert can only conflict with a waiver that was saved since this transaction began. With
// `on conflict`, Postgres then has the transaction run again, so it replaces that one in its turn.
fn save(technician: Technician, edit tx: Tx, new: NewWaiver) -> WaiverId {
  _ = end(edit tx, access.waivers_for(technician).where(is_about(new.about)), :replaced)
  row.required(tx.execute_one<WaiverId>("""
    insert into {access.waivers_for(technician)}
      (job_id, schedule_id, calibration_id, position_id, until, reason, granted_by)
    values ({new.about.job_id}, {new.about.schedule_id}, {new.about.calibration_id},
      {new.position_id}, {new.until}, {new.reason}, {access.account_id(technician.caller)})
    on conflict do nothing returning id
    """))
}

fn is_about(target: Target) -> sql.Where<Waivers> {
  """
    job_id = {target.job_id} or schedule_id = {target.schedule_id}
      or calibration_id = {target.calibration_id}
    """
}

// ## Ending

fn withdraw(caller: Crew, edit tx: Tx, id: WaiverId) -> Waiver {
  // It changes no job. Any other way to write a waiver's record needs a technician or an admin.
  claim access.jobs_for_report never called

  withdrawn = tx.execute_one<WaiverId>("""
    update {access.waivers_to_withdraw(caller)}
    set ending = 'withdrawn', withdrawn_by = {access.account_id(caller)},
      ended_at = statement_timestamp()
    where id = {id} and ending is null and until > statement_timestamp() returning id
    """)
  waiver = find(edit tx, id)
  if withdrawn is none {
    fail error.conflict("That waiver has ended.", code: "not_active")
  }

  waiver
}

// Call this when a job is done, a schedule is serviced or retired, or a calibration is superseded.
pub fn resolve(technician: Technician, edit tx: Tx, target: Target) {
  _ = end(edit tx, access.waivers_for(technician).where(is_about(target)), :resolved)
}

// Voids the active waivers at a swap's positions, and returns them.
pub fn void_at(technician: Technician, edit tx: Tx, position_ids: [PositionId]) -> List<Waiver> {
  there = access.waivers_for(technician).where("position_id = any({position_ids})")
  ended = end(edit tx, there, :voided)
  if ended.is_empty() { return [] }
  tx.all<Waiver>(
    "select * from {rows()} waiver where id = any({ended}) and status = 'voided' order by id"
  )
}

// Ends those of `chosen` that have no ending yet, and returns them. One whose time has run out is
// saved as expired, so that it can't come back even if the clock is set back.
fn end(edit tx: Tx, chosen: sql.Writable<Waivers, sql.Everyone>, why: Status) -> List<WaiverId> {
  tx.execute_all<WaiverId>("""
    update {chosen}
    set ending = case when until <= statement_timestamp() then 'expired' else {why} end,
      ended_at = least(until, statement_timestamp())
    where ending is null returning id
    """)
}
