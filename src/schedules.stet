// Recurring maintenance of a part or a position, and the log of each time that it was done.
import error
import json { Json }
import sql { Row }
import server/db { Page, Tx }
import server/http { Created }
import server/row
import server/verbs { Verbs }
import ./access { Crew, PartId, PositionId, ScheduleId, ServiceId, Technician, TelescopeId }
import ./inputs { Deadline, Name, Note, Paging }
import ./installations
import ./parameters
import ./subjects { PartOrPosition, Subject }
import ./waivers { Target }

pub fn add_routes(edit router: http.Router<Text>) {
  router.read("GET /schedules", list_schedules)
  router.query("GET /schedules/:id", show_schedule)
  router.change("POST /schedules", add_schedule)
  router.change("POST /schedules/:id/retire", retire)
  router.query("GET /schedules/:id/services", list_services)
  router.change("POST /schedules/:id/services", record_service)
}

pub const queries: List<parameters.Query> = [
  parameters.list<Filter>("/schedules"),
  parameters.query<Paging>("/schedules/:id/services"),
]

pub type Days = Int where 1 <= it <= 36_500

pub data Schedule is Json, Row {
  id: ScheduleId,
  title: Text,
  about: Subject,
  every_days: Days,
  due_at: Deadline,
  blocks: Bool,
  at_position_id: PositionId?,  // none if its part is in the store
  at_telescope_id: TelescopeId?,
  retired_by: Int?,
  retired_at: Moment?,
}

fn rows() -> sql.Rows<Schedule> {
  """
    select schedule.id, title, schedule.part_id, schedule.position_id, every_days, blocks,
      {inputs.as_deadline<Schedule>("due_at")} as due_at,
      retired_by, retired_at, null::bigint as installation_id,
      position.id as at_position_id, position.telescope_id as at_telescope_id
    from {access.schedules()}
    left join {installations.current()} of_part on of_part.part_id = schedule.part_id
    left join {access.positions()}
      on position.id = coalesce(schedule.position_id, of_part.position_id)
    """
}

data Filter is http.Query {
  retired: Bool = false,
  part_id: PartId? = none,
  at_position_id: PositionId? = none,
  at_telescope_id: TelescopeId? = none,
}

fn list_schedules(_: Crew, filter: Filter, paging: Paging) -> Page<Schedule> {
  var found = rows().where("(retired_at is not null) = {filter.retired}")
  if filter.part_id is some(id) { found = found.where("part_id = {id}") }
  if filter.at_position_id is some(id) { found = found.where("at_position_id = {id}") }
  if filter.at_telescope_id is some(id) { found = found.where("at_telescope_id = {id}") }
  db.page<Schedule>(found, "id", paging.page())
}

fn show_schedule(_: Crew, edit tx: Tx, id: ScheduleId) -> Schedule { find(edit tx, id) }

pub fn find(edit tx: Tx, id: ScheduleId) -> Schedule {
  tx.find<Schedule>(rows(), id) else fail error.not_found("There's no schedule {id}.")
}

fn find_active(edit tx: Tx, id: ScheduleId) -> Schedule {
  schedule = find(edit tx, id)
  if schedule.retired_at is none { return schedule }
  fail error.conflict("That schedule has been retired.", code: "retired")
}

// Returns the schedules in force that are about any of these, oldest first.
pub fn active_about(edit tx: Tx, part_ids: [PartId], position_ids: [PositionId]) -> List<Schedule> {
  tx.all<Schedule>("""
    select * from {rows()} schedule
    where retired_at is null and (part_id = any({part_ids}) or position_id = any({position_ids}))
    order by id
    """)
}

fn days_from_now(days: Days) -> Moment { Clock.now() + 24h * days }

data NewSchedule is Json {
  about: PartOrPosition,
  title: Name,
  every_days: Days,
  due_at: Deadline? = none,
  blocks: Bool = true,
}

fn add_schedule(technician: Technician, edit tx: Tx, new: NewSchedule) -> Created<Schedule> {
  subjects.check_exists(edit tx, new.about)
  due_at: Moment = new.due_at else days_from_now(new.every_days)
  id = row.required(tx.execute_one<ScheduleId>("""
    insert into {access.schedules_for(technician)}
      (title, part_id, position_id, every_days, due_at, blocks)
    values ({new.title}, {new.about.part_id}, {new.about.position_id}, {new.every_days}, {due_at},
      {new.blocks})
    returning id
    """))
  Created(find(edit tx, id))
}

fn retire(technician: Technician, edit tx: Tx, id: ScheduleId) -> Schedule {
  _ = find_active(edit tx, id)
  tx.must_change("""
    update {access.schedules_for(technician)}
    set retired_by = {access.account_id(technician.caller)}, retired_at = clock_timestamp()
    where id = {id}
    """)
  waivers.resolve(technician, edit tx, Target { schedule_id: id })
  find(edit tx, id)
}

data Service is Json, Row { id: ServiceId, note: Text, recorded_by: Int, recorded_at: Moment }

fn list_services(_: Crew, edit tx: Tx, id: ScheduleId, paging: Paging) -> Page<Service> {
  _ = find(edit tx, id)
  tx.page<Service>(access.services().where("schedule_id = {id}"), "id", paging.page())
}

data NewService is Json { note: Note = "" }

// The next service is counted from this one, so one that's recorded twice buys no extra time.
fn record_service(
  technician: Technician,
  edit tx: Tx,
  id: ScheduleId,
  new: NewService,
) -> Created<Service> {
  due_at = days_from_now(find_active(edit tx, id).every_days)
  tx.must_change("update {access.schedules_for(technician)} set due_at = {due_at} where id = {id}")
  waivers.resolve(technician, edit tx, Target { schedule_id: id })
  Created(row.required(tx.execute_one<Service>("""
    insert into {access.services_for(technician)} (schedule_id, note, recorded_by)
    values ({id}, {new.note}, {access.account_id(technician.caller)}) returning *
    """)))
}
