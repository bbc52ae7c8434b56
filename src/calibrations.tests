import keys
import tasks
import server/scenarios { wait }
import ./crew {
  admin, calibrate, created, exchange, finish, is_conflict, new_part, new_position, new_telescope,
  put_in, swap_parts, take_out, with_server,
}

with scenarios, Keys, keys.KeyChecks = crew.test_keys()

// Installs a motor in a position that needs calibration. Returns their ids, and the installation's.
fn set_up() -> (Int, Int, Int) {
  drive = new_position(new_telescope("Antu"), "drive", "motor", needs_calibration: true)
  motor = new_part("motor", "M")
  (drive, motor, swap_parts([put_in(drive, motor)]).int_at("installed.0.id"))
}

fn statuses() -> List<Text> { crew.texts(admin().get("/calibrations"), "items", "status") }

test "a calibration is void once its part is removed, even if the part comes back" {
  with_server(() => {
    (drive, motor, first) = set_up()
    id = created(calibrate(first))
    expect statuses() == ["valid"]
    expect crew.ids(swap_parts([take_out(drive, motor)]), "voided_calibrations") == [id]

    second = swap_parts([put_in(drive, motor)]).int_at("installed.0.id")
    expect statuses() == ["voided"]
    expect is_conflict(calibrate(first), "part_removed")
    expect calibrate(99).status() == 404

    _ = created(calibrate(second))
    expect statuses() == ["voided", "valid"]
    _ = created(swap_parts([exchange(drive, motor, motor)]))
    expect statuses() == ["voided", "voided"]
  })
}

test "only a calibration closes the job that asks for one" {
  with_server(() => {
    (_, _, installation) = set_up()
    expect admin().get("/jobs/1").text_at("kind") == "calibration"
    expect is_conflict(finish(1), "needs_calibration")
    _ = created(calibrate(installation))
    expect admin().get("/jobs/1").text_at("state") == "done"
  })
}

test "a calibration closes neither another position's job nor its own position's checks" {
  with_server(() => {
    antu = new_telescope("Antu")
    moves = ["azimuth", "elevation", "rotator"].map(name => {
      drive = new_position(antu, name, "motor", checks: ["Slew test"], needs_calibration: true)
      put_in(drive, new_part("motor", name))
    })

    // Each installation has a check, and then a job to calibrate it.
    report = swap_parts(moves)
    expect crew.numbers(report, "new_checks", "about.installation_id") == [1, 1, 2, 2, 3, 3]
    _ = created(calibrate(2))
    expect crew.ids(admin().get("/jobs?state=open"), "items") == [1, 2, 3, 5, 6]
  })
}

test "the latest calibration counts, until it expires" {
  with_server(() => {
    (_, _, installation) = set_up()
    expect calibrate(installation, until: "2027-03-01T08:00:00Z").status() == 400
    _ = created(calibrate(installation, until: "9999-12-31T23:59:59Z"))
    _ = created(calibrate(installation, until: "2027-03-01T07:00:00-03:00"))
    expect statuses() == ["superseded", "valid"]
    wait(1h)
    expect statuses() == ["superseded", "expired"]
  })
}

test "a calibration that races a swap never counts for the new installation" {
  with_server(() => {
    (drive, motor, installation) = set_up()
    replies = simulate(only: [], () => tasks.map_index(2, i => {
      if i == 0 { calibrate(installation) } else { swap_parts([exchange(drive, motor, motor)]) }
    }))

    voided = crew.ids(replies[1], "voided_calibrations")
    if is_conflict(replies[0], "part_removed") {
      expect voided.is_empty() and statuses().is_empty()
    } else {
      expect voided == [created(replies[0])] and statuses() == ["voided"]
    }

    expect crew.ids(admin().get("/jobs?state=open"), "items") == [2]
  })
}

test "calibrations are listed by their position or their part" {
  with_server(() => {
    (drive, motor, first) = set_up()
    spare = new_part("motor", "N")
    rotator = new_position(1, "rotator", "motor")
    _ = created(calibrate(first))
    report = swap_parts([exchange(drive, motor, spare), put_in(rotator, motor)])
    for id in crew.ids(report, "installed") { _ = created(calibrate(id)) }

    for (query, expected) in [("position_id={drive}", [1, 2]), ("part_id={motor}", [1, 3])] {
      expect crew.ids(admin().get("/calibrations?{query}"), "items") == expected
    }
  })
}

// Many programs write "never" as the last second of 9999, in their own time zone.
test "a calibration can't last until a time that its reply couldn't give in RFC 3339" {
  with_server(() => {
    (_, _, installation) = set_up()
    expect calibrate(installation, until: "9999-12-31T23:59:59-03:00").status() == 400
  })
}
