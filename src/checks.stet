// The checks that a swap creates. Each is about one installation, and is canceled when that ends.
// The job to calibrate also comes and goes with its position's need of a calibration.
import sql { Row }
import server/db { Tx }
import ./access { Admin, InstallationId, JobId, Jobs, Technician }
import ./calibrations
import ./jobs { Job, Kind, State }
import ./positions { Position }

const calibration_title: Str = "Calibrate"

data NewCheck is Row {
  kind: Kind,
  title: Text,
  installation_id: InstallationId,
  blocks: Bool,
  opened_by: Int,
}

pub fn create(technician: Technician, edit tx: Tx, position: Position, id: InstallationId) {
  opened_by = access.account_id(technician.caller)
  new_checks = needed_at(position).map(((kind, title)) => {
    NewCheck { kind, title, installation_id: id, blocks: true, opened_by }
  })

  _ = tx.insert_all(access.jobs_for(technician), new_checks)
}

// Returns the kind and the title of each job that a newly installed part needs.
fn needed_at(position: Position) -> List<(Kind, Text)> {
  // It gets each of the position's checks, a calibration if that's needed, and nothing else.
  claim every at, title in position.checks { result.get(at) == some((:check, title)) }
  claim result.any(job => job.0 == :calibration) == position.needs_calibration
  claim result.size == position.checks.size + if position.needs_calibration { 1 } else { 0 }

  var needed = position.checks.map(title => (Kind.check, copy title))
  if position.needs_calibration { needed.push((:calibration, calibration_title)) }
  needed
}

// Cancels the open checks of installations that have just ended, and returns them.
pub fn cancel(technician: Technician, edit tx: Tx, ended: [InstallationId]) -> List<Job> {
  canceled = tx.execute_all<JobId>("""
    update {access.jobs_for(technician)}
    set {jobs.closed_as(:canceled, access.account_id(technician.caller))}
    where installation_id = any({ended}) and state = 'open' returning id
    """)
  jobs.with_ids(edit tx, canceled)
}

// Cancels or opens the job to calibrate the part in a position that has just been changed. It goes
// by the setting as it is now, so any change mends a job that an earlier release left out of step.
pub fn follow_setting(admin: Admin, edit tx: Tx, position: Position) {
  id = position.installation_id else return
  admin_id = access.admin_account_id(admin)
  if not position.needs_calibration {
    return close_calibration_job(edit tx, access.jobs_for_setup(admin), id, :canceled, admin_id)
  }

  has_job = jobs.open_about(edit tx, installation_ids: [id]).any(job => job.kind == :calibration)
  if has_job or not calibrations.latest_of(edit tx, [id]).is_empty() { return }
  tx.insert(access.jobs_for_setup(admin), NewCheck {
    kind: :calibration,
    title: calibration_title,
    installation_id: id,
    blocks: true,
    opened_by: admin_id,
  })
}

// Closes the job that asked for this installation to be calibrated, if it's still open.
pub fn finish_calibration(technician: Technician, edit tx: Tx, id: InstallationId) {
  technician_id = access.account_id(technician.caller)
  close_calibration_job(edit tx, access.jobs_for(technician), id, :done, technician_id)
}

fn close_calibration_job(
  edit tx: Tx,
  writable: sql.Writable<Jobs, sql.Everyone>,
  id: InstallationId,
  state: State,
  account_id: Int,
) {
  tx.execute("""
    update {writable} set {jobs.closed_as(state, account_id)}
    where installation_id = {id} and kind = 'calibration' and state = 'open'
    """)
}
