// An installation is one stay of one part in one position. A part that comes back begins a new one.
import error
import json { Json }
import sql { Row }
import server/db { Tx }
import ./access { InstallationId, PartId, PositionId, SwapId }

pub data Installation is Json, Row { id: InstallationId, position_id: PositionId, part_id: PartId }

// The installations whose parts are still in place.
pub fn current() -> sql.Rows<Installation> {
  "select id, position_id, part_id from {access.installations()} where removed_in_swap is null"
}

// This lets one statement tell an installation that has ended from one that never was.
data MaybeEnded is Row { installation: Installation, removed_in_swap: SwapId? }

// Fails with 404 if there's no such installation, and with 409 if it has ended.
pub fn find_in_place(edit tx: Tx, id: InstallationId) -> Installation {
  found = tx.one<MaybeEnded>("select * from {access.installations()} where id = {id}")
    else fail error.not_found("There's no installation {id}.")
  if found.removed_in_swap is none { return found.installation }
  fail error.conflict("That part has since been removed.", code: "part_removed")
}
