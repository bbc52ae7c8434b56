// Work that has to be done: the faults that people report, and the checks that swaps create.
import error
import json { Json }
import sql { Row }
import server/db { Page, Tx }
import server/http { Created }
import server/row
import server/verbs { Verbs }
import ./access { Crew, InstallationId, JobId, Jobs, PartId, PositionId, Technician, TelescopeId }
import ./inputs { Name, Note, Paging }
import ./installations
import ./parameters
import ./subjects { PartOrPosition, Subject }
import ./waivers { Target }

pub fn add_routes(edit router: http.Router<Text>) {
  router.read("GET /jobs", list_jobs)
  router.query("GET /jobs/:id", show_job)
  router.change("POST /faults", report_fault)
  router.change("POST /jobs/:id/close", close_job)
}

pub const queries: List<parameters.Query> = [parameters.list<Filter>("/jobs")]

pub type Kind = fault | check | calibration
pub Kind is Json
pub Kind is Row

pub type State = open | done | canceled
pub State is Json
pub State is Row

pub data Job is Json, Row {
  id: JobId,
  kind: Kind,
  title: Text,
  note: Text,
  about: Subject,
  blocks: Bool,
  state: State,
  at_position_id: PositionId?,  // none if its part is in the store, or its installation has ended
  at_telescope_id: TelescopeId?,
  opened_by: Int,
  opened_at: Moment,
  closed_by: Int?,
  closed_at: Moment?,
  resolution: Text?,
}

fn rows() -> sql.Rows<Job> {
  """
    select job.*, position.id as at_position_id, position.telescope_id as at_telescope_id
    from {access.jobs()}
    left join {installations.current()} of_part on of_part.part_id = job.part_id
    left join {installations.current()} own on own.id = job.installation_id
    left join {access.positions()}
      on position.id = coalesce(job.position_id, of_part.position_id, own.position_id)
    """
}

data Filter is http.Query {
  state: State? = none,
  part_id: PartId? = none,
  at_position_id: PositionId? = none,
  at_telescope_id: TelescopeId? = none,
}

fn list_jobs(_: Crew, filter: Filter, paging: Paging) -> Page<Job> {
  var found = rows()
  if filter.state is some(state) { found = found.where("state = {state}") }
  if filter.part_id is some(id) { found = found.where(is_of_part(id)) }
  if filter.at_position_id is some(id) { found = found.where("at_position_id = {id}") }
  if filter.at_telescope_id is some(id) { found = found.where("at_telescope_id = {id}") }
  db.page<Job>(found, "id", paging.page())
}

// A part's jobs are its faults, and the checks of all of its installations. With `in (select …)` in
// place of the array, Postgres would read every job.
fn is_of_part(id: PartId) -> sql.Where<Job> {
  """
    part_id = {id} or installation_id = any(array(
      select installation.id from {access.installations()} where installation.part_id = {id}))
    """
}

fn show_job(_: Crew, edit tx: Tx, id: JobId) -> Job { find(edit tx, id) }

pub fn find(edit tx: Tx, id: JobId) -> Job {
  tx.find<Job>(rows(), id) else fail error.not_found("There's no job {id}.")
}

pub fn with_ids(edit tx: Tx, ids: [JobId]) -> List<Job> {
  tx.all<Job>("select * from {rows()} job where id = any({ids}) order by id")
}

// Returns the open jobs that are about any of these, oldest first.
pub fn open_about(
  edit tx: Tx,
  part_ids: [PartId] = [],
  position_ids: [PositionId] = [],
  installation_ids: [InstallationId] = [],
) -> List<Job> {
  tx.all<Job>("""
    select * from {rows()} job
    where state = 'open' and (part_id = any({part_ids}) or position_id = any({position_ids})
      or installation_id = any({installation_ids}))
    order by id
    """)
}

data NewFault is Json { about: PartOrPosition, title: Name, note: Note = "", blocks: Bool = true }

fn report_fault(reporter: Crew, edit tx: Tx, new: NewFault) -> Created<Job> {
  subjects.check_exists(edit tx, new.about)
  id = row.required(tx.execute_one<JobId>("""
    insert into {access.jobs_for_report(reporter)}
      (kind, title, note, part_id, position_id, blocks, opened_by)
    values ('fault', {new.title}, {new.note}, {new.about.part_id}, {new.about.position_id},
      {new.blocks}, {access.account_id(reporter)})
    returning id
    """))
  Created(find(edit tx, id))
}

// The columns that every way of closing a job sets.
pub fn closed_as(state: State, account_id: Int) -> sql.Assign<Jobs, sql.Everyone> {
  "state = {state}, closed_by = {account_id}, closed_at = clock_timestamp()"
}

data Closing is Json { resolution: Note }

fn close_job(technician: Technician, edit tx: Tx, id: JobId, closing: Closing) -> Job {
  job = find(edit tx, id)
  if job.state != :open {
    fail error.conflict("That job is {job.state}.", code: "not_open")
  }

  if job.kind == :calibration {
    fail error.conflict("Record a calibration to close that job.", code: "needs_calibration")
  }

  tx.must_change("""
    update {access.jobs_for(technician)}
    set resolution = {closing.resolution}, {closed_as(:done, access.account_id(technician.caller))}
    where id = {id}
    """)
  waivers.resolve(technician, edit tx, Target { job_id: id })
  find(edit tx, id)
}
