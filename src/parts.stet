// The physical parts: pumps, motors, controllers and so on. A new one starts in the spares store.
import error
import json { Json }
import sql { Row }
import server/db { Page, Tx }
import server/http { Created }
import server/verbs { Verbs }
import ./access { Admin, Crew, PartId, PositionId, Technician }
import ./inputs { Name, Paging }
import ./installations
import ./parameters

pub fn add_routes(edit router: http.Router<Text>) {
  router.read("GET /parts", list_parts)
  router.query("GET /parts/:id", show_part)
  router.change("POST /parts", add_part)
  router.change("PATCH /parts/:id", correct_part)
}

pub const queries: List<parameters.Query> = [parameters.list<Filter>("/parts")]

// A part with no position is in the store.
pub data Part is Json, Row { id: PartId, model: Text, serial: Text, position_id: PositionId? }

fn rows() -> sql.Rows<Part> {
  """
    select part.*, installation.position_id from {access.parts()}
    left join {installations.current()} installation on installation.part_id = part.id
    """
}

data Filter is http.Query { model: Text? = none, serial: Text? = none, in_store: Bool? = none }

fn list_parts(_: Crew, filter: Filter, paging: Paging) -> Page<Part> {
  var found = rows()
  if filter.model is some(model) { found = found.where("model = {model}") }
  if filter.serial is some(serial) { found = found.where("name_key(serial) = name_key({serial})") }
  if filter.in_store is some(wanted) { found = found.where("(position_id is null) = {wanted}") }
  db.page<Part>(found, "id", paging.page())
}

fn show_part(_: Crew, edit tx: Tx, id: PartId) -> Part { find(edit tx, id) }

pub fn find(edit tx: Tx, id: PartId) -> Part {
  tx.find<Part>(rows(), id) else fail error.not_found("There's no part {id}.")
}

data Nameplate is Json, Row { model: Name, serial: Name }

// A part that was registered twice would leave its faults behind with its first record.
fn add_part(technician: Technician, edit tx: Tx, new: Nameplate) -> Created<Part> {
  added = tx.execute_one<PartId>("""
    insert into {access.parts_for(technician)} (model, serial) values ({new.model}, {new.serial})
    on conflict do nothing returning id
    """)
  id = added else fail error.conflict("That part is already registered.", code: "serial_taken")
  Created(find(edit tx, id))
}

data Editable is Row { id: PartId, nameplate: Nameplate }

// This is for typing mistakes. Only an admin may use it, since typing a new serial number in place
// of recording a swap would keep the old part's calibration.
fn correct_part(admin: Admin, edit tx: Tx, id: PartId, patch: http.Patch<Nameplate>) -> Part {
  parts = access.parts_to_correct(admin)
  before = error.found(tx.find<Editable>(parts, id))
  tx.save(parts, before, Editable { id, nameplate: patch.applied_to(before.nameplate) })
  find(edit tx, id)
}
