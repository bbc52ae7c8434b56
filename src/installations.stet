// An installation is one stay of one part in one position. A part that comes back begins a new one.
import json { Json }
import sql { Row }
import ./access { PartId, PositionId }

pub data Installation is Json, Row { position_id: PositionId, part_id: PartId }
