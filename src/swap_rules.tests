import ./access { InstallationId, TelescopeId }

// Positions 1 and 2 take pumps, and hold parts 10 and 20. Position 3 is empty.
const before: List<Installation> = [
  Installation { id: InstallationId(1), position_id: PositionId(1), part_id: PartId(10) },
  Installation { id: InstallationId(2), position_id: PositionId(2), part_id: PartId(20) },
]

fn at(id: Int, remove: Int? = none, install: Int? = none, model: Str = "pump") -> Change {
  position = Position {
    id: PositionId(id),
    telescope_id: TelescopeId(1),
    name: "cooler {id}",
    accepts: ["pump"],
    checks: [],
    needs_calibration: false,
    may_be_empty: false,
    installation_id: none,
    part_id: none,
  }

  Change {
    position,
    remove: remove.map(part => PartId(part)),
    install: install.map(part => Part {
      id: PartId(part),
      model,
      serial: "{part}",
      position_id: none,
    }),
  }
}

test "a part can be replaced, moved, exchanged or put back, in any order" {
  expect refusal(before, [at(1, remove: 10, install: 30)]) is none
  expect refusal(before, [at(3, install: 10), at(1, remove: 10)]) is none
  expect refusal(before, [at(1, remove: 10, install: 20), at(2, remove: 20, install: 10)]) is none
  expect refusal(before, [at(1, remove: 10, install: 10)]) is none
}

test "a refusal names what's wrong" {
  (one, three) = (PositionId(1), PositionId(3))
  expect refusal(before, [at(1, remove: 20)]) == :not_there(PartId(20), one)
  expect refusal(before, [at(1, install: 30)]) == :occupied(one, PartId(10))
  expect refusal(before, [at(3, install: 10)]) == :in_use(PartId(10), one)
  expect refusal(before, [at(3, install: 30, model: "motor")]) == :incompatible(PartId(30), three)
  expect refusal(before, [at(1, remove: 10), at(1, install: 30)]) == :position_repeated(one)
  expect refusal([], [at(1, install: 30), at(3, install: 30)]) == :part_repeated(PartId(30))
}
