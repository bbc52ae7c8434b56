// What a job or a schedule is about. That never changes, and where the record is follows from it
// and from the current installations. So a swap has nothing to copy, and can't leave one behind.
import json { Json }
import sql { Row }
import server/db { Tx }
import ./access { InstallationId, PartId, PositionId }
import ./parts
import ./positions

// Exactly one of these is set.
pub data Subject is Json, Row {
  part_id: PartId? = none,
  position_id: PositionId? = none,
  installation_id: InstallationId? = none,
}

// What a person may attach a record to. One that was about an installation would end at a swap.
pub type PartOrPosition = Subject
  where (it.part_id is none) != (it.position_id is none) and it.installation_id is none,
    "must have either a part_id or a position_id"

// Fails with 404 if the part or the position doesn't exist.
pub fn check_exists(edit tx: Tx, subject: PartOrPosition) {
  if subject.part_id is some(id) { _ = parts.find(edit tx, id) }
  if subject.position_id is some(id) { _ = positions.find(edit tx, id) }
}
