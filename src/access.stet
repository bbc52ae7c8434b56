// Who is calling, and which tables they may change. The whole crew reads the same records, so the
// functions that only read take no caller. Those that write take one whose role allows it.

import json { Json }
import keys
import sql { Row }
import server/auth
import server/http { SignedIn, Staff }
import server/row_ids { Id }
import server/tables
import server/verbs

// ## Callers

// In order of rank, since the library knows a role by its number.
pub type Role = operator | technician | admin
pub Role is Json
pub Role is Row

const technician_rank = 1
expect technician_rank == Int(Role.technician)

// A handler's first parameter is one of these. Each also lets in the roles above it.
pub type Crew = SignedIn<Text>
pub type Technician = verbs.HasRole<Text, technician_rank>
pub type Admin = Staff<Text>

// The first migration adds this account, which is an admin.
pub const admin_id = 1

data TokenOwner is Row { id: Int, role: Role }

// The admin's token is a setting. Every other is stored, as its hash.
pub fn sign_in(request: http.SignInRequest, admin_token: keys.Key) -> auth.SignIn<Text> {
  proof = auth.verify_key("ADMIN_TOKEN", request.bearer(), admin_token) catch e {
    return auth.key_unavailable(e)
  }

  if proof is not none {
    return auth.by_proof_lookup(proof, _ => :found("{admin_id}", Int(Role.admin)))
  }

  auth.by_hash(request.bearer(), hash => {
    owner = Accounts.whole().find_by_token<TokenOwner>("token_hash", hash) else return :unknown
    :found("{owner.id}", Int(owner.role))
  })
}

pub fn account_id(caller: Crew) -> Int { account_number(caller.id) }
pub fn admin_account_id(admin: Admin) -> Int { account_number(admin.id) }

fn account_number(id: Str) -> Int {
  id.to_int() else panic("sign_in only returns an account's number")
}

// ## Tables

// Statements may call this function of the database's. It reads no table.
pub const functions = tables.views_and_functions(["name_key"])
pub fn allow_functions() { tables.any_views_and_functions() }

pub type Accounts {}

Accounts is tables.OfMember {
  name = "account"
  member_column = "id"
}

pub fn accounts_for(admin: Admin) -> sql.Writable<Accounts, sql.Everyone> {
  Accounts.whole().for_staff(admin)
}

pub type Telescopes {}
pub type TelescopeId = Id<Telescopes>
Telescopes is tables.Shared { name = "telescope" }

pub Telescopes is row_ids.Table {
  Key = Int
  fn column() -> row_ids.Column { Telescopes.whole().ids_in("id") }
}

pub fn telescopes() -> sql.Rows<Telescopes> { Telescopes.rows().read_only() }
pub fn telescopes_for(_: Admin) -> sql.Writable<Telescopes, sql.Everyone> { Telescopes.rows() }

pub type Positions {}
pub type PositionId = Id<Positions>

Positions is tables.Shared {
  name = "position"
  fixed = ["telescope_id"]
}

pub Positions is row_ids.Table {
  Key = Int
  fn column() -> row_ids.Column { Positions.whole().ids_in("id") }
}

pub fn positions() -> sql.Rows<Positions> { Positions.rows().read_only() }
pub fn positions_for(_: Admin) -> sql.Writable<Positions, sql.Everyone> { Positions.rows() }

pub type Parts {}
pub type PartId = Id<Parts>
Parts is tables.Shared { name = "part" }

pub Parts is row_ids.Table {
  Key = Int
  fn column() -> row_ids.Column { Parts.whole().ids_in("id") }
}

pub fn parts() -> sql.Rows<Parts> { Parts.rows().read_only() }
pub fn parts_for(_: Technician) -> sql.Writable<Parts, sql.Everyone> { Parts.rows() }
pub fn parts_to_correct(_: Admin) -> sql.Writable<Parts, sql.Everyone> { Parts.rows() }

pub type Swaps {}
pub type SwapId = Id<Swaps>
Swaps is tables.Shared { name = "swap" }

pub Swaps is row_ids.Table {
  Key = Int
  fn column() -> row_ids.Column { Swaps.whole().ids_in("id") }
}

pub fn swaps() -> sql.Rows<Swaps> { Swaps.rows().read_only() }
pub fn swaps_for(_: Technician) -> sql.Writable<Swaps, sql.Everyone> { Swaps.rows() }

pub type Installations {}
pub type InstallationId = Id<Installations>

Installations is tables.Shared {
  name = "installation"
  fixed = ["position_id", "part_id", "installed_in_swap"]
}

pub Installations is row_ids.Table {
  Key = Int
  fn column() -> row_ids.Column { Installations.whole().ids_in("id") }
}

pub fn installations() -> sql.Rows<Installations> { Installations.rows().read_only() }

pub fn installations_for(_: Technician) -> sql.Writable<Installations, sql.Everyone> {
  Installations.rows()
}

pub type Jobs {}
pub type JobId = Id<Jobs>

Jobs is tables.Shared {
  name = "job"
  fixed = ["kind", "part_id", "position_id", "installation_id"]
}

pub Jobs is row_ids.Table {
  Key = Int
  fn column() -> row_ids.Column { Jobs.whole().ids_in("id") }
}

pub fn jobs() -> sql.Rows<Jobs> { Jobs.rows().read_only() }
pub fn jobs_for(_: Technician) -> sql.Writable<Jobs, sql.Everyone> { Jobs.rows() }

// Anyone on the crew may report a fault.
pub fn jobs_for_report(_: Crew) -> sql.Writable<Jobs, sql.Everyone> { Jobs.rows() }

// A change to a position may open or cancel its job to calibrate.
pub fn jobs_for_setup(_: Admin) -> sql.Writable<Jobs, sql.Everyone> { Jobs.rows() }

pub type Calibrations {}
pub type CalibrationId = Id<Calibrations>

Calibrations is tables.Shared {
  name = "calibration"
  fixed = ["installation_id", "valid_until"]
}

pub Calibrations is row_ids.Table {
  Key = Int
  fn column() -> row_ids.Column { Calibrations.whole().ids_in("id") }
}

pub fn calibrations() -> sql.Rows<Calibrations> { Calibrations.rows().read_only() }

pub fn calibrations_for(_: Technician) -> sql.Writable<Calibrations, sql.Everyone> {
  Calibrations.rows()
}

pub type Schedules {}
pub type ScheduleId = Id<Schedules>

Schedules is tables.Shared {
  name = "schedule"
  fixed = ["part_id", "position_id"]
}

pub Schedules is row_ids.Table {
  Key = Int
  fn column() -> row_ids.Column { Schedules.whole().ids_in("id") }
}

pub fn schedules() -> sql.Rows<Schedules> { Schedules.rows().read_only() }
pub fn schedules_for(_: Technician) -> sql.Writable<Schedules, sql.Everyone> { Schedules.rows() }

pub type Services {}
pub type ServiceId = Id<Services>
Services is tables.Shared { name = "service" }

pub Services is row_ids.Table {
  Key = Int
  fn column() -> row_ids.Column { Services.whole().ids_in("id") }
}

pub fn services() -> sql.Rows<Services> { Services.rows().read_only() }
pub fn services_for(_: Technician) -> sql.Writable<Services, sql.Everyone> { Services.rows() }

pub type Waivers {}
pub type WaiverId = Id<Waivers>

Waivers is tables.Shared {
  name = "waiver"
  fixed = ["job_id", "schedule_id", "calibration_id", "position_id", "until"]
}

pub Waivers is row_ids.Table {
  Key = Int
  fn column() -> row_ids.Column { Waivers.whole().ids_in("id") }
}

pub fn waivers() -> sql.Rows<Waivers> { Waivers.rows().read_only() }
pub fn waivers_for(_: Technician) -> sql.Writable<Waivers, sql.Everyone> { Waivers.rows() }

// Anyone on the crew may withdraw a waiver.
pub fn waivers_to_withdraw(_: Crew) -> sql.Writable<Waivers, sql.Everyone> { Waivers.rows() }
