import json
import keys
import server/scenarios { Reply, wait }
import ./coolers {
  antu, antu_cooler, installation_of_a, installation_of_b, kueyen, kueyen_cooler, pump_a, pump_b,
  set_up_two_coolers,
}
import ./crew {
  admin, at_once, blockers, calibrate, created, exchange, finish, is_conflict, is_error, new_part,
  new_position, new_telescope, put_in, swap_parts, take_out, with_server,
}

with scenarios, Keys, keys.KeyChecks = crew.test_keys()

// Installs a motor in a position that needs calibration. Returns their ids, and the installation's.
fn set_up() -> (Int, Int, Int) {
  drive = new_position(new_telescope("Antu"), "drive", "motor", needs_calibration: true)
  motor = new_part("motor", "M")
  (drive, motor, swap_parts([put_in(drive, motor)]).int_at("installed.0.id"))
}

fn statuses() -> List<Text> { crew.texts(admin().get("/calibrations"), "items", "status") }

test "a calibration is void once its part is removed, even if the part comes back" {
  with_server(() => {
    (drive, motor, first) = set_up()
    id = created(calibrate(first))
    expect statuses() == ["valid"]
    expect crew.ids(swap_parts([take_out(drive, motor)]), "voided_calibrations") == [id]

    second = swap_parts([put_in(drive, motor)]).int_at("installed.0.id")
    expect statuses() == ["voided"]
    expect is_conflict(calibrate(first), "part_removed")
    expect calibrate(99).status() == 404

    _ = created(calibrate(second))
    expect statuses() == ["voided", "valid"]
    _ = created(swap_parts([exchange(drive, motor, motor)]))
    expect statuses() == ["voided", "voided"]
  })
}

test "only a calibration closes the job that asks for one" {
  with_server(() => {
    (_, _, installation) = set_up()
    expect admin().get("/jobs/1").text_at("kind") == "calibration"
    expect is_conflict(finish(1), "needs_calibration")
    _ = created(calibrate(installation))
    expect admin().get("/jobs/1").text_at("state") == "done"
  })
}

test "a calibration closes neither another position's job nor its own position's checks" {
  with_server(() => {
    telescope = new_telescope("Antu")
    moves = ["azimuth", "elevation", "rotator"].map(name => {
      drive = new_position(telescope, name, "motor", checks: ["Slew test"], needs_calibration: true)
      put_in(drive, new_part("motor", name))
    })

    // Each installation has a check, and then a job to calibrate it.
    report = swap_parts(moves)
    expect crew.numbers(report, "new_checks", "about.installation_id") == [1, 1, 2, 2, 3, 3]
    _ = created(calibrate(2))
    expect crew.ids(admin().get("/jobs?state=open"), "items") == [1, 2, 3, 5, 6]
  })
}

test "the latest calibration counts, until it expires" {
  with_server(() => {
    (_, _, installation) = set_up()
    expect calibrate(installation, until: "2027-03-01T08:00:00Z").status() == 400
    _ = created(calibrate(installation, until: "9999-12-31T23:59:59Z"))
    _ = created(calibrate(installation, until: "2027-03-01T07:00:00-03:00"))
    expect statuses() == ["superseded", "valid"]
    wait(1h)
    expect statuses() == ["superseded", "expired"]
  })
}

test "a calibration that races a swap never counts for the new installation" {
  with_server(() => {
    (drive, motor, installation) = set_up()
    (calibration, report) =
      at_once(() => calibrate(installation), () => swap_parts([exchange(drive, motor, motor)]))

    voided = crew.ids(report, "voided_calibrations")
    if is_conflict(calibration, "part_removed") {
      expect voided.is_empty() and statuses().is_empty()
    } else {
      expect voided == [created(calibration)] and statuses() == ["voided"]
    }

    expect crew.ids(admin().get("/jobs?state=open"), "items") == [2]
  })
}

test "calibrations are listed by their position or their part" {
  with_server(() => {
    (drive, motor, first) = set_up()
    spare = new_part("motor", "N")
    rotator = new_position(1, "rotator", "motor")
    _ = created(calibrate(first))
    report = swap_parts([exchange(drive, motor, spare), put_in(rotator, motor)])
    for id in crew.ids(report, "installed") { _ = created(calibrate(id)) }

    for (query, expected) in [("position_id={drive}", [1, 2]), ("part_id={motor}", [1, 3])] {
      expect crew.ids(admin().get("/calibrations?{query}"), "items") == expected
    }
  })
}

// Many programs write "never" as the last second of 9999, in their own time zone.
test "a calibration can't last until a time that its reply couldn't give in RFC 3339" {
  with_server(() => {
    (_, _, installation) = set_up()
    expect calibrate(installation, until: "9999-12-31T23:59:59-03:00").status() == 400
  })
}

// ## Naming the position and the part

test "a calibration for one telescope can't make another ready" {
  with_server(() => {
    _ = set_up_two_coolers(checks: [])
    report =
      swap_parts([exchange(antu_cooler, pump_a, pump_a), exchange(kueyen_cooler, pump_b, pump_b)])
    (new_a, new_b) = (report.int_at("installed.0.id"), report.int_at("installed.1.id"))
    uncalibrated = crew.ids(report, "new_checks").map(job => ["not_calibrated", "open_check {job}"])

    expect is_conflict(calibrate(new_b, position: antu_cooler), "not_there")
    expect is_conflict(calibrate(new_b, position: kueyen_cooler, part: pump_a), "not_there")
    expect is_conflict(calibrate(new_b, position: 999), "not_there")
    expect statuses() == ["voided", "voided"]
    expect blockers(antu) == uncalibrated[0] and blockers(kueyen) == uncalibrated[1]
    expect crew.ids(admin().get("/jobs?state=open"), "items") == crew.ids(report, "new_checks")

    expect is_conflict(calibrate(installation_of_b, position: antu_cooler), "part_removed")
    expect calibrate(999, position: antu_cooler).status() == 404
    expired = `{"installation_id":4,"position_id":1,"valid_until":"2027-01-01T00:00:00Z"}`
    expect admin().post("/calibrations", expired).status() == 400

    _ = created(calibrate(new_b, position: kueyen_cooler, part: pump_b))
    expect blockers(antu) == uncalibrated[0] and blockers(kueyen).is_empty()
    _ = created(calibrate(new_a))
    expect blockers(antu).is_empty() and blockers(kueyen).is_empty()
  })
}

// Unlike `calibrate`, this sends a null for what's none.
data Naming { installation_id: Int, position_id: Int?, part_id: Int? }
Naming is json.Json { writes_null = true }

fn Naming.send(self) -> Reply { admin().post("/calibrations", json.encode(self)) }

test "a calibration is refused for its position before its part, and a null names neither" {
  with_server(() => {
    _ = set_up_two_coolers(checks: [])
    report = swap_parts([exchange(antu_cooler, pump_a, pump_a)])
    unnamed = Naming {
      installation_id: report.int_at("installed.0.id"),
      position_id: none,
      part_id: none,
    }

    for (named, message) in [
      (Naming { ..unnamed, position_id: kueyen_cooler, part_id: pump_b }, "isn't at position 2."),
      (Naming { ..unnamed, part_id: 999 }, "isn't of part 999."),
    ] {
      reply = named.send()
      expect is_conflict(reply, "not_there") and is_error(reply, 409, "That installation {message}")
    }

    saved = unnamed.send()
    expect saved.status() == 201 and blockers(antu).is_empty()
    expect saved.int_at("position_id") == antu_cooler and saved.int_at("part_id") == pump_a
  })
}

test "a calibration that names the wrong position supersedes none, and resolves no waiver" {
  with_server(() => {
    _ = set_up_two_coolers()
    brief = created(calibrate(installation_of_a, until: "{Clock.now() + 1h}"))
    _ = created(crew.waive("calibration_id", brief, antu_cooler, lasts: 10h))
    expect is_conflict(calibrate(installation_of_a, position: kueyen_cooler), "not_there")
    expect crew.waiver_statuses() == ["active"] and statuses() == ["superseded", "valid", "valid"]
  })
}
