// The checks that a swap creates. Each is about one installation, and is canceled when that ends.
import sql { Row }
import server/db { Tx }
import ./access { InstallationId, JobId, Technician }
import ./jobs { Job, Kind }
import ./positions { Position }

data NewCheck is Row {
  kind: Kind,
  title: Text,
  installation_id: InstallationId,
  blocks: Bool,
  opened_by: Int,
}

pub fn create(technician: Technician, edit tx: Tx, position: Position, id: InstallationId) {
  opened_by = access.account_id(technician.caller)
  needed = position.checks.map(title => {
    NewCheck { kind: :check, title, installation_id: id, blocks: true, opened_by }
  })

  _ = tx.insert_all(access.jobs_for(technician), needed)
}

// Cancels the open checks of installations that have just ended, and returns them.
pub fn cancel(technician: Technician, edit tx: Tx, ended: [InstallationId]) -> List<Job> {
  canceled = tx.execute_all<JobId>("""
    update {access.jobs_for(technician)}
    set state = 'canceled', closed_by = {access.account_id(technician.caller)}, closed_at = now()
    where installation_id = any({ended}) and state = 'open' returning id
    """)
  jobs.with_ids(edit tx, canceled)
}
