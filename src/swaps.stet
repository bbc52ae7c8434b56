// Technicians record swaps. Each is one transaction, so it's saved whole or not at all.
import error
import json { Json }
import server/db { Tx }
import server/http { Created }
import server/row
import server/verbs { Verbs }
import ./access { PartId, PositionId, SwapId, Technician }
import ./calibrations
import ./checks
import ./inputs { Note }
import ./installations { Installation }
import ./jobs { Job }
import ./parts
import ./positions
import ./schedules { Schedule }
import ./swap_rules { Change, Refusal }
import ./waivers { Waiver }

// The largest swap reports over ten thousand checks, so it gets more CPU time than a page does.
pub fn add_routes(edit router: http.Router<Text>) {
  router.with(http.Options { cpu: 5s }, group => group.change("POST /swaps", record_swap))
}

// The technician names the part that came out, so a swap that rests on stale news is refused.
data NewChange is Json { position_id: PositionId, remove: PartId? = none, install: PartId? = none }
  where remove is not none or install is not none, "must remove a part, install one, or both"

type NewChanges = List<NewChange> where 1 <= it.size <= 100, "must list 1 to 100 changes"
data NewSwap is Json { changes: NewChanges, note: Note = "" }

// What a swap did.
data Report is Json {
  id: SwapId,
  removed: List<Installation>,
  installed: List<Installation>,
  traveled: OpenWork,  // what went with the parts, whether to a position or to the store
  stayed: OpenWork,    // what remained with the positions
  voided_calibrations: List<calibrations.View>,
  voided_waivers: List<Waiver>,
  canceled_checks: List<Job>,
  new_checks: List<Job>,
}

// Open faults, and schedules that aren't retired.
data OpenWork is Json { jobs: List<Job>, schedules: List<Schedule> }

fn record_swap(technician: Technician, edit tx: Tx, new: NewSwap) -> Created<Report> {
  // Only changes that `refusal` has accepted are saved, and a swap that succeeds has saved them.
  claim before remove_parts(_, _, _, saved) { last swap_rules.refusal(_, saved) returned none }
  claim before install_parts(_, _, _, saved) { last swap_rules.refusal(_, saved) returned none }
  claim if succeeds { remove_parts returned _ and install_parts returned _ }

  // The changes are judged against the installations that were loaded for them.
  claim before swap_rules.refusal(current, asked) { involved(_, asked) returned current }

  // A swap that succeeds has voided waivers, and reports just those.
  claim if succeeds { waivers.void_at returned result.value.voided_waivers }

  // A swap changes no schedule, and records no calibration.
  claim access.schedules_for never called
  claim access.calibrations_for never called

  var changes = List<Change>()
  for change in new.changes { changes.push(look_up(edit tx, change)) }
  if swap_rules.refusal(involved(edit tx, changes), changes) is some(reason) {
    fail explain(reason)
  }

  id = row.required(tx.execute_one<SwapId>("""
    insert into {access.swaps_for(technician)} (note, recorded_by)
    values ({new.note}, {access.account_id(technician.caller)}) returning id
    """))

  removed = remove_parts(technician, edit tx, id, changes)
  ended = removed.map(installation => installation.id)
  voided = calibrations.latest_of(edit tx, ended)
  canceled_checks = checks.cancel(technician, edit tx, ended)

  installed = install_parts(technician, edit tx, id, changes)
  begun = installed.map(installation => installation.id)

  position_ids = changes.map(change => change.position.id)
  voided_waivers = waivers.void_at(technician, edit tx, position_ids)

  moved_parts = (removed + installed).map(installation => installation.part_id)
  Created(Report {
    id,
    removed,
    installed,
    traveled: open_work_about(edit tx, moved_parts, []),
    stayed: open_work_about(edit tx, [], position_ids),
    voided_calibrations: voided.map(calibration => calibration.view(Clock.now())),
    voided_waivers,
    canceled_checks,
    new_checks: jobs.open_about(edit tx, installation_ids: begun),
  })
}

fn open_work_about(edit tx: Tx, part_ids: [PartId], position_ids: [PositionId]) -> OpenWork {
  OpenWork {
    jobs: jobs.open_about(edit tx, part_ids, position_ids),
    schedules: schedules.active_about(edit tx, part_ids, position_ids),
  }
}

fn look_up(edit tx: Tx, new: NewChange) -> Change {
  position = positions.find(edit tx, new.position_id)
  part_id = new.install else return Change { position, remove: new.remove, install: none }
  Change { position, remove: new.remove, install: parts.find(edit tx, part_id) }
}

// Returns what's now in the swap's positions, and where the parts that it installs are now.
fn involved(edit tx: Tx, changes: [Change]) -> List<Installation> {
  position_ids = changes.map(change => change.position.id)
  part_ids = changes.filter_map(change => change.install?.id)
  tx.all<Installation>("""
    select * from {installations.current()} installation
    where position_id = any({position_ids}) or part_id = any({part_ids}) order by id
    """)
}

fn explain(reason: Refusal) -> error.Error {
  match reason {
    :position_repeated(position) =>
      error.bad_request("Position {position} is listed twice.", code: "position_repeated")
    :part_repeated(part) =>
      error.bad_request("Part {part} is installed twice.", code: "part_repeated")
    :not_there(part, position) =>
      error.conflict("Part {part} isn't in position {position}.", code: "not_there")
    :occupied(position, part) =>
      error.conflict("Position {position} still holds part {part}.", code: "occupied")
    :incompatible(part, position) =>
      error.conflict("Position {position} doesn't accept part {part}.", code: "incompatible")
    :in_use(part, position) =>
      error.conflict("Part {part} is still in position {position}.", code: "in_use")
  }
}

fn remove_parts(
  technician: Technician,
  edit tx: Tx,
  swap_id: SwapId,
  changes: [Change],
) -> List<Installation> {
  emptied = changes.filter(change => change.remove is not none).map(change => change.position.id)
  removed = tx.execute_all<Installation>("""
    update {access.installations_for(technician)} set removed_in_swap = {swap_id}
    where position_id = any({emptied}) and removed_in_swap is null returning *
    """)
  removed.sorted_by(installation => installation.id.value)
}

fn install_parts(
  technician: Technician,
  edit tx: Tx,
  swap_id: SwapId,
  changes: [Change],
) -> List<Installation> {
  var installed = List<Installation>()
  for change in changes {
    part = change.install else continue
    installation = row.required(tx.execute_one<Installation>("""
      insert into {access.installations_for(technician)} (position_id, part_id, installed_in_swap)
      values ({change.position.id}, {part.id}, {swap_id}) returning *
      """))
    checks.create(technician, edit tx, change.position, installation.id)
    installed.push(installation)
  }

  installed
}
