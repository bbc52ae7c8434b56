// Starts the server on databases that earlier releases left, with rows that it would now refuse.
import keys
import sql
import server/db
import server/scenarios
import server/test_db
import ./by_hand { breaks, install }
import ./crew { admin, swap_parts }
import ./database { first_release, with_waivers }
import ./main

with scenarios, Keys, keys.KeyChecks = crew.test_keys()

// Runs a scene on a database that had these rows under an earlier release, and is then upgraded.
fn with_old_rows(inserts: [Sql], release: [db.Step] = first_release, scene: fn()) {
  test_db.run(main.main, release, inserts: inserts, scene)
}

// ## Names

test "duplicates that an earlier release let in are marked, and keep their records" {
  inserts: List<Sql> = [
    "insert into telescope (name) values ('Ñ'), ('N\u{303}'), ('N')",
    """
      insert into position (telescope_id, name, accepts, checks, needs_calibration, may_be_empty)
      select telescope_id, name, array['pump'], array['Leak test'], false, false
      from (values (1, 'a b'), (1, 'a  b'), (2, 'a  b')) given (telescope_id, name)
      """,
    """
      insert into part (model, serial)
      values ('pump', 'A'), ('pump', 'A' || repeat('\u{200b}', 99)), ('fan', 'A')
      """,
    "insert into job (title, part_id, blocks, opened_by) values ('Rattles', 2, true, 1)",
  ]

  with_old_rows(inserts, () => {
    names =
      ["/telescopes", "/positions"].map(path => crew.texts(admin().get(path), "items", "name"))
    expect names[0] == ["Ñ", "N\u{303} (duplicate 2)", "N"]
    expect names[1] == ["a b", "a  b (duplicate 2)", "a  b"]
    expect crew.ids(admin().get("/parts?serial=A"), "items") == [1, 3]
    expect crew.ids(admin().get("/parts?serial=A%20(duplicate%202)"), "items") == [2]
    expect crew.ids(admin().get("/jobs?part_id=2"), "items") == [1]
    expect admin().patch("/parts/2", `{"serial":"B"}`).status() == 200
  })
}

test "so are duplicates that differ in a dash or a sigma, even if they're in use" {
  inserts: List<Sql> = [
    "insert into telescope (name) values ('ΟΔΟΣ'), ('οδος'), ('οδοσ\u{2013}')",
    """
      insert into position (telescope_id, name, accepts, checks, needs_calibration, may_be_empty)
      select telescope_id, name, array['P-200'], array[]::text[], false, false
      from (values (1, 'a-b'), (1, 'a\u{2013}b'), (2, 'a\u{2013}b')) given (telescope_id, name)
      """,
    """
      insert into part (model, serial) values ('P-200', 'H-17'), ('fan', 'H\u{2011}17'),
        ('P-200', 'H\u{2011}17'), ('P\u{2212}200', 'H-17')
      """,
    "insert into swap (note, recorded_by) values ('', 1)",
    install(2, 3),
    "insert into job (title, part_id, blocks, opened_by) values ('Rattles', 3, true, 1)",
  ]

  with_old_rows(inserts, release: each(first_release, with_waivers), () => {
    names =
      ["/telescopes", "/positions"].map(path => crew.texts(admin().get(path), "items", "name"))
    expect names[0] == ["ΟΔΟΣ", "οδος (duplicate 2)", "οδοσ\u{2013}"]
    expect names[1] == ["a-b", "a\u{2013}b (duplicate 2)", "a\u{2013}b"]
    expect crew.texts(admin().get("/parts"), "items", "serial")
      == ["H-17", "H\u{2011}17", "H\u{2011}17 (duplicate 3)", "H-17 (duplicate 4)"]
    expect crew.ids(admin().get("/jobs?part_id=3&state=open"), "items") == [1]
    expect crew.occupant(2) == 3

    again = `{"model":"P-200","serial":"H\u201417"}`
    expect crew.is_conflict(admin().post("/parts", again), "serial_taken")
  })
}

test "an upgrade still starts if a duplicate's marked name is taken too" {
  name = "-".repeat(each(1, 68))
  names = ["{name} (duplicate 3)", copy name, name.replace("-", "\u{2013}")]
  inserts: List<Sql> = [
    "insert into telescope (name) select unnest({names}::text[])",
    "insert into part (model, serial) select 'pump', name from telescope order by id",
    """
      insert into position (telescope_id, name, accepts, checks, needs_calibration, may_be_empty)
      select 1, name, array['pump'], array[]::text[], false, false from telescope order by id
      """,
  ]

  with_old_rows(inserts, release: with_waivers, () => {
    for (path, field) in [("/telescopes", "name"), ("/positions", "name"), ("/parts", "serial")] {
      shown = crew.texts(admin().get(path), "items", field)
      expect shown[..2] == names[..2] and shown[2].ends_with(" (duplicate 3)")
    }
  })
}

// ## Tokens and jobs

test "the database keeps no token for account 1, even one that an earlier release gave it" {
  inserts: List<Sql> = [
    "insert into account (name, role) values ('ana', 'admin')",
    "update account set token_hash = int8send(id)",
  ]

  with_old_rows(inserts, () => {
    expect test_db.rows("select id from account where token_hash is not null") == [["2"]]
    expect breaks("admin_token_is_a_setting", "update account set token_hash = int8send(id)")
  })
}

test "jobs that an earlier release left out of step stay so until their position is next changed" {
  inserts: List<Sql> = [
    "insert into telescope (name) values ('Antu')",
    """
      insert into position (telescope_id, name, accepts, checks, needs_calibration, may_be_empty)
      select 1, name, array['pump'], array[]::text[], needs_calibration, false
      from (values ('cooler', true), ('chiller', false)) given (name, needs_calibration)
      """,
    "insert into part (model, serial) values ('pump', 'A'), ('pump', 'B')",
    "insert into swap (note, recorded_by) values ('', 1)",
    """
      with added as ({install(1, 1)} returning id)
      insert into job (kind, title, installation_id, blocks, opened_by)
      select 'calibration', 'Calibrate', id, true, 1 from added
      """,
    install(2, 2),
    "update position set needs_calibration = not needs_calibration",
  ]

  with_old_rows(inserts, () => {
    listed: Sql = "select installation_id, kind, state from job order by id"
    expect test_db.rows(listed) == [["1", "calibration", "open"]]

    patch = each(`{"needs_calibration":false}`, `{"name":"Cooler"}`, `{}`)
    expect admin().patch("/positions/1", patch).status() == 200
    expect test_db.rows(listed) == [["1", "calibration", "canceled"]]

    expect admin().patch("/positions/2", `{"name":"Chiller"}`).status() == 200
    expect test_db.rows(listed) == [["1", "calibration", "canceled"], ["2", "calibration", "open"]]
  })
}

// ## Times from outside the calendar

// A pump in Antu's cooler, with a calibration and schedules that the first release accepted.
fn old_deadlines(valid_until: Str?, due_times: [Str]) -> List<Sql> {
  [
    "insert into telescope (name) values ('Antu')",
    """
      insert into position (telescope_id, name, accepts, checks, needs_calibration, may_be_empty)
      values (1, 'Cooler', array['P-200'], array[]::text[], false, false)
      """,
    "insert into part (model, serial) values ('P-200', 'H-17')",
    "insert into swap (note, recorded_by) values ('', 1)",
    install(1, 1),
    "update position set needs_calibration = true",
    """
      insert into calibration (installation_id, note, valid_until, recorded_by)
      values (1, '', {valid_until}::text::timestamptz, 1)
      """,
    """
      insert into schedule (title, part_id, every_days, due_at, blocks)
      select 'Oil', 1, 1, unnest({due_times}::text[])::timestamptz, true
      """,
  ]
}

test "a time that the first release took from outside the calendar is shown as its nearest end" {
  (too_early, too_late) = ("0001-01-01 00:00:00+01 BC", "9999-12-31 23:59:59-03")
  (first, last) = ("0000-01-01T00:00:00.000Z", "9999-12-31T23:59:59.999999Z")
  with_old_rows(old_deadlines(too_late, [too_late, too_early]), () => {
    expect crew.texts(admin().get("/calibrations"), "items", "valid_until") == [last]
    expect crew.texts(admin().get("/schedules"), "items", "due_at") == [last, first]

    readiness = admin().get("/telescopes/1/readiness")
    expect crew.findings(readiness, "blockers") == ["overdue_schedule 2"]
    expect readiness.text_at("blockers.0.message") == "Cooler: overdue since {first}: Oil"

    report = swap_parts([crew.take_out(1, 1)])
    expect crew.texts(report, "voided_calibrations", "valid_until") == [last]
    expect crew.texts(report, "traveled.schedules", "due_at") == [last, first]
  })
}

// A time as it's stored and as it's shown, on each side of both ends of the calendar.
const stored_times: List<(Text, Text)> = [
  ("4713-01-01 00:00:00+00 BC", "0000-01-01T00:00:00.000Z"),
  ("0002-12-31 23:59:59.999999+00 BC", "0000-01-01T00:00:00.000Z"),
  ("0001-01-01 00:00:00+00 BC", "0000-01-01T00:00:00.000Z"),
  ("0001-01-01 00:00:00.000001+00 BC", "0000-01-01T00:00:00.000001Z"),
  ("2027-03-01 05:00:00-03", "2027-03-01T08:00:00.000Z"),
  ("9999-12-31 23:59:59.999998+00", "9999-12-31T23:59:59.999998Z"),
  ("9999-12-31 23:59:59.999999+00", "9999-12-31T23:59:59.999999Z"),
  ("10000-01-01 00:00:00+00", "9999-12-31T23:59:59.999999Z"),
  ("19000-01-01 00:00:00+00", "9999-12-31T23:59:59.999999Z"),
]

test "every reply shows a stored time as the nearest that's allowed, and judges it the same" {
  (stored, shown) = each(stored_times)
  with_old_rows(old_deadlines(stored, [stored]), () => {
    has_passed = shown < "2028"
    calibrations = admin().get("/calibrations")
    expect calibrations.text_at("items.0.valid_until") == shown
    expect calibrations.text_at("items.0.status") == if has_passed { "expired" } else { "valid" }
    expect admin().get("/schedules").text_at("items.0.due_at") == shown
    expect admin().get("/schedules/1").text_at("due_at") == shown

    for query in ["", "until={Clock.now() + 168h}"] {
      readiness = admin().get("/telescopes/1/readiness?{query}")
      expect readiness.int_at("blockers.size") == if has_passed { 2 } else { 0 }
      if not has_passed { continue }
      expect readiness.text_at("blockers.0.calibration.valid_until") == shown
      expect readiness.text_at("blockers.1.schedule.due_at") == shown
      expect readiness.text_at("blockers.1.message") == "Cooler: overdue since {shown}: Oil"
    }

    for record in ["calibration_id", "schedule_id"] {
      expect crew.waive(record, 1, 1).status() == if has_passed { 201 } else { 409 }
    }

    report = swap_parts([crew.take_out(1, 1)])
    expect report.text_at("voided_calibrations.0.valid_until") == shown
    expect report.text_at("traveled.schedules.0.due_at") == shown
    expect crew.retire(1).text_at("due_at") == shown
  })
}

test "a calibration that was stored with no expiry isn't given one" {
  with_old_rows(old_deadlines(none, []), () => {
    expect not admin().get("/calibrations").contains("valid_until")
    expect admin().get("/telescopes/1/readiness").json_at("ready") == "true"
  })
}
