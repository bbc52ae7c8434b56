// No route should be able to make these writes, so they're sent straight to the database.
import keys
import sql
import server/scenarios { wait }
import server/test_db
import ./database
import ./main
import ./coolers { set_up_cooler }
import ./crew {
  admin, created, new_part, new_position, new_telescope, put_in, swap_parts, with_server,
}

with scenarios, Keys, keys.KeyChecks = crew.test_keys()

// Returns true if the database refuses the write because of `rule`, which is a rule's name, or part
// of its message if it has one.
fn breaks(rule: Str, statement: Sql) -> Bool {
  with db.Pool = db.new_pool(), db.Db = test_db.of_scene() {
    _ = db.execute(db.unchecked(statement)) catch e { return "{e.detail()}".contains(rule) }
  }

  false
}

fn install(position: Int, part: Int) -> Sql {
  "insert into installation (position_id, part_id, installed_in_swap) values ({position}, {part}, 1)"
}

test "the database keeps parts and positions one to one, and compatible" {
  with_server(() => {
    antu = new_telescope("Antu")
    (full, empty) = (new_position(antu, "full", "pump"), new_position(antu, "empty", "pump"))
    (fitted, spare, motor) = (new_part("pump", "A"), new_part("pump", "B"), new_part("motor", "M"))
    _ = created(swap_parts([put_in(full, fitted)]))

    expect breaks("one_part_per_position", install(full, spare))
    expect breaks("one_position_per_part", install(empty, fitted))
    expect breaks("has to accept the model", install(empty, motor))
    expect breaks("has to accept the model", "update part set model = 'fan' where id = {fitted}")
    expect breaks("installation_only_ends", "update installation set part_id = {spare}")

    _ = created(swap_parts([crew.take_out(full, fitted)]))
    expect breaks("installation_only_ends", "update installation set removed_in_swap = null")
  })
}

test "the database keeps a fault with its part" {
  with_server(() => {
    (a, b) = (new_part("pump", "A"), new_part("pump", "B"))
    _ = crew.new_fault("part_id", a)
    expect breaks("job_only_closes", "update job set part_id = {b}")
    expect breaks("job_has_one_subject", "update job set part_id = null")
    expect breaks("job_is_kept", "delete from job")
    expect breaks("fault_outlasts_swaps", "update job set state = 'canceled'")
    expect breaks("job_keeps_its_kind", "update job set kind = 'check', state = 'canceled'")
  })
}

test "the database keeps a schedule with its part or its position" {
  with_server(() => {
    antu = new_telescope("Antu")
    (here, there) = (new_position(antu, "here", "pump"), new_position(antu, "there", "pump"))
    (a, b) = (new_part("pump", "A"), new_part("pump", "B"))
    (oil, bolts) = (crew.new_schedule("part_id", a), crew.new_schedule("position_id", here))

    rule = "schedule_keeps_its_subject"
    expect breaks(rule, "update schedule set part_id = {b} where id = {oil}")
    expect breaks(rule, "update schedule set position_id = {there} where id = {bolts}")
    expect breaks(rule, "update schedule set part_id = null, position_id = {here}")
    expect breaks("schedule_has_one_subject", "update schedule set part_id = null")
    expect breaks("schedule_is_kept", "delete from schedule")
  })
}

test "the database moves a due time only with a new service of that schedule" {
  with_server(() => {
    a = new_part("pump", "A")
    (oil, bearing) = (crew.new_schedule("part_id", a), crew.new_schedule("part_id", a))
    _ = created(crew.service(bearing))
    wait(1h)

    rule = "due_time_moves_with_a_service"
    put_off: Sql = "update schedule set due_at = '2030-01-01Z' where id = {bearing}"
    expect breaks(rule, put_off)
    expect breaks(rule, """
      with logged as (insert into service (schedule_id, note, recorded_by) values ({oil}, '', 1))
      {put_off}
      """)
  })
}

test "the database keeps a position on its telescope, and every installation" {
  with_server(() => {
    (antu, yepun) = (new_telescope("Antu"), new_telescope("Yepun"))
    cooler = new_position(antu, "cooler", "pump")
    expect breaks("position_is_kept", "delete from position")
    expect breaks("position_keeps_its_telescope", "update position set telescope_id = {yepun}")

    _ = created(swap_parts([put_in(cooler, new_part("pump", "A"))]))
    expect breaks("installation_is_kept", "delete from installation")
  })
}

test "the database refuses an installation that lacks one of its position's checks" {
  with_server(() => {
    antu = new_telescope("Antu")
    drive = new_position(antu, "drive", "motor", checks: ["Slew", "Brake"], needs_calibration: true)
    motor = new_part("motor", "M")
    _ = created(swap_parts([put_in(drive, motor)]))
    _ = created(swap_parts([crew.take_out(drive, motor)]))

    // The new installation gets copies of the first one's three jobs, with one of them spoiled.
    spoiled = each(1..=3)
    (is_left_out, rule) = (each(true, false), "installation_gets_its_checks")
    expect breaks(rule, """
      with added as ({install(drive, motor)} returning id)
      insert into job (kind, title, installation_id, blocks, opened_by)
      select kind, title, added.id, job.id <> {spoiled}, 1 from job, added
      where not (job.id = {spoiled} and {is_left_out})
      """)
  })
}

test "the database won't let a check or a calibration be skipped while its part is in place" {
  with_server(() => {
    antu = new_telescope("Antu")
    moves = ["azimuth", "elevation"].map(name => {
      drive = new_position(antu, name, "motor", checks: ["Slew"], needs_calibration: true)
      put_in(drive, new_part("motor", name))
    })

    _ = created(swap_parts(moves))
    _ = created(crew.calibrate(2))
    rule = "needed_check_is_not_canceled"
    expect breaks(rule, "update job set state = 'canceled' where id = 1")
    expect breaks("calibration_job_needs_calibration", "update job set state = 'done' where id = 2")

    // A position that needs no calibration excuses neither its own check nor another's calibration.
    expect admin().patch("/positions/2", `{"needs_calibration":false}`).status() == 200
    expect breaks(rule, "update job set state = 'canceled' where id = 3")
    expect breaks(rule, "update job set state = 'canceled' where id = 2")
  })
}

test "the database won't change a position's need of a calibration and leave its job as it was" {
  with_server(() => {
    (cooler, _, spare) = set_up_cooler()
    chiller = new_position(1, "Chiller", "P-200")
    _ = created(swap_parts([put_in(chiller, spare)]))
    expect breaks(
      "calibration_job_follows_setting",
      """
        update position set needs_calibration = not needs_calibration
        where id = {each(cooler, chiller)}
        """,
    )
  })
}

test "the database keeps no open check for a part that has been removed" {
  with_server(() => {
    cooler = new_position(new_telescope("Antu"), "cooler", "pump", checks: ["Leak test"])
    _ = created(swap_parts([put_in(cooler, new_part("pump", "A"))]))
    expect breaks("open_check_is_of_current_part", "update installation set removed_in_swap = 1")
  })
}

test "the database won't move a calibration to a later installation" {
  with_server(() => {
    (drive, motor) = (new_position(new_telescope("Antu"), "drive", "motor"), new_part("motor", "M"))
    _ = created(swap_parts([put_in(drive, motor)]))
    _ = created(crew.calibrate(1))
    _ = created(swap_parts([crew.exchange(drive, motor, motor)]))
    expect breaks("calibration_is_final", "update calibration set installation_id = 2")
  })
}

test "the database won't delete a calibration, which would put the one before it back in force" {
  with_server(() => {
    drive = new_position(new_telescope("Antu"), "drive", "motor")
    _ = created(swap_parts([put_in(drive, new_part("motor", "M"))]))
    _ = created(crew.calibrate(1))
    latest = created(crew.calibrate(1, until: "2027-03-01T10:00:00Z"))
    expect breaks("calibration_is_kept", "delete from calibration where id = {latest}")
  })
}

// Runs a scene on a database that had these rows under an earlier release, and is then upgraded.
fn with_old_rows(inserts: [Sql], release: [db.Step] = first_release, scene: fn()) {
  test_db.run(main.main, release, inserts: inserts, scene)
}

test "duplicates that an earlier release let in are marked, and keep their records" {
  inserts: List<Sql> = [
    "insert into telescope (name) values ('Ñ'), ('N\u{303}'), ('N')",
    """
      insert into position (telescope_id, name, accepts, checks, needs_calibration, may_be_empty)
      select telescope_id, name, array['pump'], array['Leak test'], false, false
      from (values (1, 'a b'), (1, 'a  b'), (2, 'a  b')) given (telescope_id, name)
      """,
    """
      insert into part (model, serial)
      values ('pump', 'A'), ('pump', 'A' || repeat('\u{200b}', 99)), ('fan', 'A')
      """,
    "insert into job (title, part_id, blocks, opened_by) values ('Rattles', 2, true, 1)",
  ]

  with_old_rows(inserts, () => {
    names =
      ["/telescopes", "/positions"].map(path => crew.texts(admin().get(path), "items", "name"))
    expect names[0] == ["Ñ", "N\u{303} (duplicate 2)", "N"]
    expect names[1] == ["a b", "a  b (duplicate 2)", "a  b"]
    expect crew.ids(admin().get("/parts?serial=A"), "items") == [1, 3]
    expect crew.ids(admin().get("/parts?serial=A%20(duplicate%202)"), "items") == [2]
    expect crew.ids(admin().get("/jobs?part_id=2"), "items") == [1]
    expect admin().patch("/parts/2", `{"serial":"B"}`).status() == 200
  })
}

test "so are duplicates that differ in a dash or a sigma, even if they're in use" {
  inserts: List<Sql> = [
    "insert into telescope (name) values ('ΟΔΟΣ'), ('οδος'), ('οδοσ\u{2013}')",
    """
      insert into position (telescope_id, name, accepts, checks, needs_calibration, may_be_empty)
      select telescope_id, name, array['P-200'], array[]::text[], false, false
      from (values (1, 'a-b'), (1, 'a\u{2013}b'), (2, 'a\u{2013}b')) given (telescope_id, name)
      """,
    """
      insert into part (model, serial) values ('P-200', 'H-17'), ('fan', 'H\u{2011}17'),
        ('P-200', 'H\u{2011}17'), ('P\u{2212}200', 'H-17')
      """,
    "insert into swap (note, recorded_by) values ('', 1)",
    install(2, 3),
    "insert into job (title, part_id, blocks, opened_by) values ('Rattles', 3, true, 1)",
  ]

  with_old_rows(inserts, release: each(first_release, with_waivers), () => {
    names =
      ["/telescopes", "/positions"].map(path => crew.texts(admin().get(path), "items", "name"))
    expect names[0] == ["ΟΔΟΣ", "οδος (duplicate 2)", "οδοσ\u{2013}"]
    expect names[1] == ["a-b", "a\u{2013}b (duplicate 2)", "a\u{2013}b"]
    expect crew.texts(admin().get("/parts"), "items", "serial")
      == ["H-17", "H\u{2011}17", "H\u{2011}17 (duplicate 3)", "H-17 (duplicate 4)"]
    expect crew.ids(admin().get("/jobs?part_id=3&state=open"), "items") == [1]
    expect crew.occupant(2) == 3

    again = `{"model":"P-200","serial":"H\u201417"}`
    expect crew.is_conflict(admin().post("/parts", again), "serial_taken")
  })
}

test "an upgrade still starts if a duplicate's marked name is taken too" {
  name = "-".repeat(each(1, 68))
  names = ["{name} (duplicate 3)", copy name, name.replace("-", "\u{2013}")]
  inserts: List<Sql> = [
    "insert into telescope (name) select unnest({names}::text[])",
    "insert into part (model, serial) select 'pump', name from telescope order by id",
    """
      insert into position (telescope_id, name, accepts, checks, needs_calibration, may_be_empty)
      select 1, name, array['pump'], array[]::text[], false, false from telescope order by id
      """,
  ]

  with_old_rows(inserts, release: with_waivers, () => {
    for (path, field) in [("/telescopes", "name"), ("/positions", "name"), ("/parts", "serial")] {
      shown = crew.texts(admin().get(path), "items", field)
      expect shown[..2] == names[..2] and shown[2].ends_with(" (duplicate 3)")
    }
  })
}

test "the database keeps no token for account 1, even one that an earlier release gave it" {
  inserts: List<Sql> = [
    "insert into account (name, role) values ('ana', 'admin')",
    "update account set token_hash = int8send(id)",
  ]

  with_old_rows(inserts, () => {
    expect test_db.rows("select id from account where token_hash is not null") == [["2"]]
    expect breaks("admin_token_is_a_setting", "update account set token_hash = int8send(id)")
  })
}

test "jobs that an earlier release left out of step stay so until their position is next changed" {
  inserts: List<Sql> = [
    "insert into telescope (name) values ('Antu')",
    """
      insert into position (telescope_id, name, accepts, checks, needs_calibration, may_be_empty)
      select 1, name, array['pump'], array[]::text[], needs_calibration, false
      from (values ('cooler', true), ('chiller', false)) given (name, needs_calibration)
      """,
    "insert into part (model, serial) values ('pump', 'A'), ('pump', 'B')",
    "insert into swap (note, recorded_by) values ('', 1)",
    """
      with added as ({install(1, 1)} returning id)
      insert into job (kind, title, installation_id, blocks, opened_by)
      select 'calibration', 'Calibrate', id, true, 1 from added
      """,
    install(2, 2),
    "update position set needs_calibration = not needs_calibration",
  ]

  with_old_rows(inserts, () => {
    listed: Sql = "select installation_id, kind, state from job order by id"
    expect test_db.rows(listed) == [["1", "calibration", "open"]]

    patch = each(`{"needs_calibration":false}`, `{"name":"Cooler"}`, `{}`)
    expect admin().patch("/positions/1", patch).status() == 200
    expect test_db.rows(listed) == [["1", "calibration", "canceled"]]

    expect admin().patch("/positions/2", `{"name":"Chiller"}`).status() == 200
    expect test_db.rows(listed) == [["1", "calibration", "canceled"], ["2", "calibration", "open"]]
  })
}

test "the database keeps each waiver as it was granted, and never reopens one" {
  with_server(() => {
    (cooler, a, _) = set_up_cooler()
    fault = crew.new_fault("part_id", a)
    for _ in 0..2 { _ = created(crew.waive("job_id", fault, cooler)) }
    other = new_position(1, "Chiller", "P-200")

    expect breaks("waiver_is_kept", "delete from waiver")
    rule = "waiver_only_ends"
    expect breaks(rule, "update waiver set until = until + interval '1 hour' where id = 2")
    expect breaks(rule, "update waiver set job_id = 1 where id = 2")
    expect breaks(rule, "update waiver set position_id = {other} where id = 2")
    expect breaks(rule, "update waiver set ending = 'voided' where id = 1")

    reopen: Sql = "update waiver set ending = null, ended_at = null where id = 1"
    expect breaks("one_waiver_per_job", reopen)
    expect breaks("waiver_has_one_record", "update waiver set job_id = null")
    expect breaks("waiver_is_short", "update waiver set until = until + interval '157 hours'")
    expect breaks("waiver_ending_is_whole", "update waiver set ending = 'active' where id = 1")
  })
}

test "the database refuses a service that leaves its schedule's waiver active" {
  with_server(() => {
    (cooler, a, _) = set_up_cooler()
    oil = crew.new_schedule("part_id", a, "2027-01-01T00:00:00Z")
    _ = created(crew.waive("schedule_id", oil, cooler))
    log: Sql = "insert into service (schedule_id, note, recorded_by) values ({oil}, '', 1)"
    expect breaks("service_ends_its_waiver", log)
    wait(12h)
    expect not breaks("", log)
  })
}

test "the database refuses a swap that leaves a waiver active at its position" {
  with_server(() => {
    antu = new_telescope("Antu")
    (full, empty) = (new_position(antu, "full", "pump"), new_position(antu, "empty", "pump"))
    _ = created(swap_parts([put_in(full, new_part("pump", "A"))]))
    for position in [full, empty] {
      _ = created(crew.waive("job_id", crew.new_fault("position_id", position), position))
    }

    expect breaks("installing_voids_waivers", install(empty, new_part("pump", "B")))
    expect breaks("removing_voids_waivers", "update installation set removed_in_swap = 1")
  })
}

// A pump in Antu's cooler, with a calibration and schedules that the first release accepted.
fn old_deadlines(valid_until: Str?, due_times: [Str]) -> List<Sql> {
  [
    "insert into telescope (name) values ('Antu')",
    """
      insert into position (telescope_id, name, accepts, checks, needs_calibration, may_be_empty)
      values (1, 'Cooler', array['P-200'], array[]::text[], false, false)
      """,
    "insert into part (model, serial) values ('P-200', 'H-17')",
    "insert into swap (note, recorded_by) values ('', 1)",
    install(1, 1),
    "update position set needs_calibration = true",
    """
      insert into calibration (installation_id, note, valid_until, recorded_by)
      values (1, '', {valid_until}::text::timestamptz, 1)
      """,
    """
      insert into schedule (title, part_id, every_days, due_at, blocks)
      select 'Oil', 1, 1, unnest({due_times}::text[])::timestamptz, true
      """,
  ]
}

test "a time that the first release took from outside the calendar is shown as its nearest end" {
  (too_early, too_late) = ("0001-01-01 00:00:00+01 BC", "9999-12-31 23:59:59-03")
  (first, last) = ("0000-01-01T00:00:00.000Z", "9999-12-31T23:59:59.999999Z")
  with_old_rows(old_deadlines(too_late, [too_late, too_early]), () => {
    expect crew.texts(admin().get("/calibrations"), "items", "valid_until") == [last]
    expect crew.texts(admin().get("/schedules"), "items", "due_at") == [last, first]

    readiness = admin().get("/telescopes/1/readiness")
    expect crew.findings(readiness, "blockers") == ["overdue_schedule 2"]
    expect readiness.text_at("blockers.0.message") == "Cooler: overdue since {first}: Oil"

    report = swap_parts([crew.take_out(1, 1)])
    expect crew.texts(report, "voided_calibrations", "valid_until") == [last]
    expect crew.texts(report, "traveled.schedules", "due_at") == [last, first]
  })
}

// A time as it's stored and as it's shown, on each side of both ends of the calendar.
const stored_times: List<(Text, Text)> = [
  ("4713-01-01 00:00:00+00 BC", "0000-01-01T00:00:00.000Z"),
  ("0002-12-31 23:59:59.999999+00 BC", "0000-01-01T00:00:00.000Z"),
  ("0001-01-01 00:00:00+00 BC", "0000-01-01T00:00:00.000Z"),
  ("0001-01-01 00:00:00.000001+00 BC", "0000-01-01T00:00:00.000001Z"),
  ("2027-03-01 05:00:00-03", "2027-03-01T08:00:00.000Z"),
  ("9999-12-31 23:59:59.999998+00", "9999-12-31T23:59:59.999998Z"),
  ("9999-12-31 23:59:59.999999+00", "9999-12-31T23:59:59.999999Z"),
  ("10000-01-01 00:00:00+00", "9999-12-31T23:59:59.999999Z"),
  ("19000-01-01 00:00:00+00", "9999-12-31T23:59:59.999999Z"),
]

test "every reply shows a stored time as the nearest that's allowed, and judges it the same" {
  (stored, shown) = each(stored_times)
  with_old_rows(old_deadlines(stored, [stored]), () => {
    has_passed = shown < "2028"
    calibrations = admin().get("/calibrations")
    expect calibrations.text_at("items.0.valid_until") == shown
    expect calibrations.text_at("items.0.status") == if has_passed { "expired" } else { "valid" }
    expect admin().get("/schedules").text_at("items.0.due_at") == shown
    expect admin().get("/schedules/1").text_at("due_at") == shown

    for query in ["", "until={Clock.now() + 168h}"] {
      readiness = admin().get("/telescopes/1/readiness?{query}")
      expect readiness.int_at("blockers.size") == if has_passed { 2 } else { 0 }
      if not has_passed { continue }
      expect readiness.text_at("blockers.0.calibration.valid_until") == shown
      expect readiness.text_at("blockers.1.schedule.due_at") == shown
      expect readiness.text_at("blockers.1.message") == "Cooler: overdue since {shown}: Oil"
    }

    for record in ["calibration_id", "schedule_id"] {
      expect crew.waive(record, 1, 1).status() == if has_passed { 201 } else { 409 }
    }

    report = swap_parts([crew.take_out(1, 1)])
    expect report.text_at("voided_calibrations.0.valid_until") == shown
    expect report.text_at("traveled.schedules.0.due_at") == shown
    expect crew.retire(1).text_at("due_at") == shown
  })
}

test "a calibration that was stored with no expiry isn't given one" {
  with_old_rows(old_deadlines(none, []), () => {
    expect not admin().get("/calibrations").contains("valid_until")
    expect admin().get("/telescopes/1/readiness").json_at("ready") == "true"
  })
}
