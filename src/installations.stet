// An installation is one stay of one part in one position. A part that comes back begins a new one.
import json { Json }
import sql { Row }
import ./access { InstallationId, PartId, PositionId }

pub data Installation is Json, Row { id: InstallationId, position_id: PositionId, part_id: PartId }

// The installations whose parts are still in place.
pub fn current() -> sql.Rows<Installation> {
  "select id, position_id, part_id from {access.installations()} where removed_in_swap is null"
}
