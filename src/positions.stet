// The mounting positions on each telescope, and what each asks of the part that it holds.
import error
import json { Json }
import sql { Row }
import server/db { Page, Tx }
import server/http { Created }
import server/verbs { Verbs }
import ./access { Admin, Crew, InstallationId, PartId, PositionId, TelescopeId }
import ./checks
import ./inputs { Name, Paging }
import ./installations
import ./parameters
import ./telescopes

pub fn add_routes(edit router: http.Router<Text>) {
  router.read("GET /positions", list_positions)
  router.query("GET /positions/:id", show_position)
  router.change("POST /telescopes/:telescope_id/positions", add_position)
  router.change("PATCH /positions/:id", change_position)
}

pub const queries: List<parameters.Query> = [parameters.list<Filter>("/positions")]

pub data Position is Json, Row {
  id: PositionId,
  telescope_id: TelescopeId,
  name: Text,
  accepts: List<Text>,  // the compatible models
  checks: List<Text>,   // the title of each check that a newly installed part needs
  needs_calibration: Bool,
  may_be_empty: Bool,
  installation_id: InstallationId?,
  part_id: PartId?,
}

fn rows() -> sql.Rows<Position> {
  """
    select position.*, installation.id as installation_id, installation.part_id
    from {access.positions()}
    left join {installations.current()} installation on installation.position_id = position.id
    """
}

data Filter is http.Query { telescope_id: TelescopeId? = none }

fn list_positions(_: Crew, filter: Filter, paging: Paging) -> Page<Position> {
  var found = rows()
  if filter.telescope_id is some(id) { found = found.where("telescope_id = {id}") }
  db.page<Position>(found, "id", paging.page())
}

fn show_position(_: Crew, edit tx: Tx, id: PositionId) -> Position { find(edit tx, id) }

pub fn find(edit tx: Tx, id: PositionId) -> Position {
  tx.find<Position>(rows(), id) else fail error.not_found("There's no position {id}.")
}

pub fn of_telescope(edit tx: Tx, id: TelescopeId) -> List<Position> {
  tx.all<Position>("select * from {rows()} position where telescope_id = {id} order by id")
}

type Models = List<Name> where 1 <= it.size <= 50, "must list 1 to 50 models"
type Checks = List<Name> where it.size <= 50, "must list at most 50 checks"

// What an admin decides about a position.
data Setup is Json, Row {
  name: Name,
  accepts: Models,
  checks: Checks = [],
  needs_calibration: Bool,
  may_be_empty: Bool = false,
}

fn add_position(
  admin: Admin,
  edit tx: Tx,
  telescope_id: TelescopeId,
  setup: Setup,
) -> Created<Position> {
  _ = telescopes.find(edit tx, telescope_id)
  added = tx.execute_one<PositionId>("""
    insert into {access.positions_for(admin)}
      (telescope_id, name, accepts, checks, needs_calibration, may_be_empty)
    values ({telescope_id}, {setup.name}, {setup.accepts}::text[], {setup.checks}::text[],
      {setup.needs_calibration}, {setup.may_be_empty})
    on conflict do nothing returning id
    """)
  id = added
    else fail error.conflict("That telescope has a position of that name.", code: "name_taken")
  Created(find(edit tx, id))
}

data Editable is Row { id: PositionId, setup: Setup }

fn change_position(
  admin: Admin,
  edit tx: Tx,
  id: PositionId,
  patch: http.Patch<Setup>,
) -> Position {
  positions = access.positions_for(admin)
  before = error.found(tx.find<Editable>(positions, id))
  tx.save(positions, before, Editable { id, setup: patch.applied_to(before.setup) })
  position = find(edit tx, id)
  checks.follow_setting(admin, edit tx, position)
  position
}
