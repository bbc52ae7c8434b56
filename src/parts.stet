// The physical parts: pumps, motors, controllers and so on. A new one starts in the spares store.
import error
import json { Json }
import sql { Row }
import server/db { Page, Tx }
import server/http { Created }
import server/verbs { Verbs }
import ./access { Crew, PartId, PositionId, Technician }
import ./inputs { Name, Paging }
import ./installations

pub fn add_routes(edit router: http.Router<Text>) {
  router.read("GET /parts", list_parts)
  router.query("GET /parts/:id", show_part)
  router.change("POST /parts", add_part)
}

// A part with no position is in the store.
pub data Part is Json, Row { id: PartId, model: Text, serial: Text, position_id: PositionId? }

fn rows() -> sql.Rows<Part> {
  """
    select part.*, installation.position_id from {access.parts()}
    left join {installations.current()} installation on installation.part_id = part.id
    """
}

data Filter is http.Query { model: Text? = none, serial: Text? = none, in_store: Bool? = none }

fn list_parts(_: Crew, filter: Filter, paging: Paging) -> Page<Part> {
  var found = rows()
  if filter.model is some(model) { found = found.where("model = {model}") }
  if filter.serial is some(serial) { found = found.where("lower(serial) = lower({serial})") }
  if filter.in_store is some(wanted) { found = found.where("(position_id is null) = {wanted}") }
  db.page<Part>(found, "id", paging.page())
}

fn show_part(_: Crew, edit tx: Tx, id: PartId) -> Part { find(edit tx, id) }

pub fn find(edit tx: Tx, id: PartId) -> Part {
  tx.find<Part>(rows(), id) else fail error.not_found("There's no part {id}.")
}

data NewPart is Json { model: Name, serial: Name }

// A part that was registered twice would leave its faults behind with its first record.
fn add_part(technician: Technician, edit tx: Tx, new: NewPart) -> Created<Part> {
  added = tx.execute_one<PartId>("""
    insert into {access.parts_for(technician)} (model, serial) values ({new.model}, {new.serial})
    on conflict do nothing returning id
    """)
  id = added else fail error.conflict("That part is already registered.", code: "serial_taken")
  Created(find(edit tx, id))
}
