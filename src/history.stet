// Who swapped what and when, oldest first.
import format { Flat }
import json { Json }
import sql { Row }
import server/db { Page }
import server/http
import server/verbs { Verbs }
import ./access { Crew, PartId, PositionId, SwapId }
import ./inputs { Paging }
import ./installations { Installation }
import ./parameters

pub fn add_routes(edit router: http.Router<Text>) {
  router.read("GET /swaps", list_swaps)
  router.read("GET /installations", list_installations)
}

pub const queries: List<parameters.Query> = [
  parameters.query<Paging>("/swaps"),
  parameters.list<Filter>("/installations"),
]

data Swap is Json, Row { id: SwapId, note: Text, recorded_by: Int, recorded_at: Moment }

fn list_swaps(_: Crew, paging: Paging) -> Page<Swap> {
  db.page<Swap>(access.swaps(), "id", paging.page())
}

// An installation as it's listed, with the swaps that began and ended it.
data Dated is Json, Row {
  installation: Flat<Installation>,
  installed_in_swap: SwapId,
  installed_at: Moment,
  removed_in_swap: SwapId?,
  removed_at: Moment?,
}

data Filter is http.Query { position_id: PositionId? = none, part_id: PartId? = none }

fn list_installations(_: Crew, filter: Filter, paging: Paging) -> Page<Dated> {
  var found: sql.Rows<Dated> = """
    select installation.*, swap_in.recorded_at as installed_at, swap_out.recorded_at as removed_at
    from {access.installations()}
    join {access.swaps()} swap_in on swap_in.id = installation.installed_in_swap
    left join {access.swaps()} swap_out on swap_out.id = installation.removed_in_swap
    """
  if filter.position_id is some(id) { found = found.where("position_id = {id}") }
  if filter.part_id is some(id) { found = found.where("part_id = {id}") }
  db.page<Dated>(found, "id", paging.page())
}
