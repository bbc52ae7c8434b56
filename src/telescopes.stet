// The observatory's telescopes.
import error
import json { Json }
import sql { Row }
import server/db { Page, Tx }
import server/http { Created }
import server/verbs { Verbs }
import ./access { Admin, Crew, TelescopeId }
import ./inputs { Name, Paging }
import ./parameters

pub fn add_routes(edit router: http.Router<Text>) {
  router.read("GET /telescopes", list_telescopes)
  router.change("POST /telescopes", add_telescope)
}

pub const queries: List<parameters.Query> = [parameters.query<Paging>("/telescopes")]

pub data Telescope is Json, Row { id: TelescopeId, name: Text }

fn list_telescopes(_: Crew, paging: Paging) -> Page<Telescope> {
  db.page<Telescope>(access.telescopes(), "id", paging.page())
}

pub fn find(edit tx: Tx, id: TelescopeId) -> Telescope {
  tx.find<Telescope>(access.telescopes(), id)
    else fail error.not_found("There's no telescope {id}.")
}

data NewTelescope is Json { name: Name }

fn add_telescope(admin: Admin, edit tx: Tx, new: NewTelescope) -> Created<Telescope> {
  added = tx.execute_one<Telescope>("""
    insert into {access.telescopes_for(admin)} (name) values ({new.name})
    on conflict do nothing returning *
    """)
  Created(added else fail error.conflict("Another telescope has that name.", code: "name_taken"))
}
