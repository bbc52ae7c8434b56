// No route should be able to make these writes, so they're sent straight to the database.
import keys
import sql
import server/scenarios { wait }
import ./by_hand { breaks, install }
import ./coolers { set_up_cooler }
import ./crew {
  admin, created, new_part, new_position, new_telescope, put_in, swap_parts, with_server,
}

with scenarios, Keys, keys.KeyChecks = crew.test_keys()

test "the database keeps parts and positions one to one, and compatible" {
  with_server(() => {
    antu = new_telescope("Antu")
    (full, empty) = (new_position(antu, "full", "pump"), new_position(antu, "empty", "pump"))
    (fitted, spare, motor) = (new_part("pump", "A"), new_part("pump", "B"), new_part("motor", "M"))
    _ = created(swap_parts([put_in(full, fitted)]))

    expect breaks("one_part_per_position", install(full, spare))
    expect breaks("one_position_per_part", install(empty, fitted))
    expect breaks("has to accept the model", install(empty, motor))
    expect breaks("has to accept the model", "update part set model = 'fan' where id = {fitted}")
    expect breaks("installation_only_ends", "update installation set part_id = {spare}")

    _ = created(swap_parts([crew.take_out(full, fitted)]))
    expect breaks("installation_only_ends", "update installation set removed_in_swap = null")
  })
}

test "the database keeps a fault with its part" {
  with_server(() => {
    (a, b) = (new_part("pump", "A"), new_part("pump", "B"))
    _ = crew.new_fault("part_id", a)
    expect breaks("job_only_closes", "update job set part_id = {b}")
    expect breaks("job_has_one_subject", "update job set part_id = null")
    expect breaks("job_is_kept", "delete from job")
    expect breaks("fault_outlasts_swaps", "update job set state = 'canceled'")
    expect breaks("job_keeps_its_kind", "update job set kind = 'check', state = 'canceled'")
  })
}

test "the database keeps a schedule with its part or its position" {
  with_server(() => {
    antu = new_telescope("Antu")
    (here, there) = (new_position(antu, "here", "pump"), new_position(antu, "there", "pump"))
    (a, b) = (new_part("pump", "A"), new_part("pump", "B"))
    (oil, bolts) = (crew.new_schedule("part_id", a), crew.new_schedule("position_id", here))

    rule = "schedule_keeps_its_subject"
    expect breaks(rule, "update schedule set part_id = {b} where id = {oil}")
    expect breaks(rule, "update schedule set position_id = {there} where id = {bolts}")
    expect breaks(rule, "update schedule set part_id = null, position_id = {here}")
    expect breaks("schedule_has_one_subject", "update schedule set part_id = null")
    expect breaks("schedule_is_kept", "delete from schedule")
  })
}

test "the database moves a due time only with a new service of that schedule" {
  with_server(() => {
    a = new_part("pump", "A")
    (oil, bearing) = (crew.new_schedule("part_id", a), crew.new_schedule("part_id", a))
    _ = created(crew.service(bearing))
    wait(1h)

    rule = "due_time_moves_with_a_service"
    put_off: Sql = "update schedule set due_at = '2030-01-01Z' where id = {bearing}"
    expect breaks(rule, put_off)
    expect breaks(rule, """
      with logged as (insert into service (schedule_id, note, recorded_by) values ({oil}, '', 1))
      {put_off}
      """)
  })
}

test "the database keeps a position on its telescope, and every installation" {
  with_server(() => {
    (antu, yepun) = (new_telescope("Antu"), new_telescope("Yepun"))
    cooler = new_position(antu, "cooler", "pump")
    expect breaks("position_is_kept", "delete from position")
    expect breaks("position_keeps_its_telescope", "update position set telescope_id = {yepun}")

    _ = created(swap_parts([put_in(cooler, new_part("pump", "A"))]))
    expect breaks("installation_is_kept", "delete from installation")
  })
}

test "the database refuses an installation that lacks one of its position's checks" {
  with_server(() => {
    antu = new_telescope("Antu")
    drive = new_position(antu, "drive", "motor", checks: ["Slew", "Brake"], needs_calibration: true)
    motor = new_part("motor", "M")
    _ = created(swap_parts([put_in(drive, motor)]))
    _ = created(swap_parts([crew.take_out(drive, motor)]))

    // The new installation gets copies of the first one's three jobs, with one of them spoiled.
    spoiled = each(1..=3)
    (is_left_out, rule) = (each(true, false), "installation_gets_its_checks")
    expect breaks(rule, """
      with added as ({install(drive, motor)} returning id)
      insert into job (kind, title, installation_id, blocks, opened_by)
      select kind, title, added.id, job.id <> {spoiled}, 1 from job, added
      where not (job.id = {spoiled} and {is_left_out})
      """)
  })
}

test "the database won't let a check or a calibration be skipped while its part is in place" {
  with_server(() => {
    antu = new_telescope("Antu")
    moves = ["azimuth", "elevation"].map(name => {
      drive = new_position(antu, name, "motor", checks: ["Slew"], needs_calibration: true)
      put_in(drive, new_part("motor", name))
    })

    _ = created(swap_parts(moves))
    _ = created(crew.calibrate(2))
    rule = "needed_check_is_not_canceled"
    expect breaks(rule, "update job set state = 'canceled' where id = 1")
    expect breaks("calibration_job_needs_calibration", "update job set state = 'done' where id = 2")

    // A position that needs no calibration excuses neither its own check nor another's calibration.
    expect admin().patch("/positions/2", `{"needs_calibration":false}`).status() == 200
    expect breaks(rule, "update job set state = 'canceled' where id = 3")
    expect breaks(rule, "update job set state = 'canceled' where id = 2")
  })
}

test "the database won't change a position's need of a calibration and leave its job as it was" {
  with_server(() => {
    (cooler, _, spare) = set_up_cooler()
    chiller = new_position(1, "Chiller", "P-200")
    _ = created(swap_parts([put_in(chiller, spare)]))
    expect breaks(
      "calibration_job_follows_setting",
      """
        update position set needs_calibration = not needs_calibration
        where id = {each(cooler, chiller)}
        """,
    )
  })
}

test "the database keeps no open check for a part that has been removed" {
  with_server(() => {
    cooler = new_position(new_telescope("Antu"), "cooler", "pump", checks: ["Leak test"])
    _ = created(swap_parts([put_in(cooler, new_part("pump", "A"))]))
    expect breaks("open_check_is_of_current_part", "update installation set removed_in_swap = 1")
  })
}

test "the database won't move a calibration to a later installation" {
  with_server(() => {
    (drive, motor) = (new_position(new_telescope("Antu"), "drive", "motor"), new_part("motor", "M"))
    _ = created(swap_parts([put_in(drive, motor)]))
    _ = created(crew.calibrate(1))
    _ = created(swap_parts([crew.exchange(drive, motor, motor)]))
    expect breaks("calibration_is_final", "update calibration set installation_id = 2")
  })
}

test "the database won't delete a calibration, which would put the one before it back in force" {
  with_server(() => {
    drive = new_position(new_telescope("Antu"), "drive", "motor")
    _ = created(swap_parts([put_in(drive, new_part("motor", "M"))]))
    _ = created(crew.calibrate(1))
    latest = created(crew.calibrate(1, until: "2027-03-01T10:00:00Z"))
    expect breaks("calibration_is_kept", "delete from calibration where id = {latest}")
  })
}

test "the database keeps each waiver as it was granted, and never reopens one" {
  with_server(() => {
    (cooler, a, _) = set_up_cooler()
    fault = crew.new_fault("part_id", a)
    for _ in 0..2 { _ = created(crew.waive("job_id", fault, cooler)) }
    other = new_position(1, "Chiller", "P-200")

    expect breaks("waiver_is_kept", "delete from waiver")
    rule = "waiver_only_ends"
    expect breaks(rule, "update waiver set until = until + interval '1 hour' where id = 2")
    expect breaks(rule, "update waiver set job_id = 1 where id = 2")
    expect breaks(rule, "update waiver set position_id = {other} where id = 2")
    expect breaks(rule, "update waiver set ending = 'voided' where id = 1")

    reopen: Sql = "update waiver set ending = null, ended_at = null where id = 1"
    expect breaks("one_waiver_per_job", reopen)
    expect breaks("waiver_has_one_record", "update waiver set job_id = null")
    expect breaks("waiver_is_short", "update waiver set until = until + interval '157 hours'")
    expect breaks("waiver_ending_is_whole", "update waiver set ending = 'active' where id = 1")
  })
}

test "the database refuses a service that leaves its schedule's waiver active" {
  with_server(() => {
    (cooler, a, _) = set_up_cooler()
    oil = crew.new_schedule("part_id", a, "2027-01-01T00:00:00Z")
    _ = created(crew.waive("schedule_id", oil, cooler))
    log: Sql = "insert into service (schedule_id, note, recorded_by) values ({oil}, '', 1)"
    expect breaks("service_ends_its_waiver", log)
    wait(12h)
    expect not breaks("", log)
  })
}

test "the database refuses a swap that leaves a waiver active at its position" {
  with_server(() => {
    antu = new_telescope("Antu")
    (full, empty) = (new_position(antu, "full", "pump"), new_position(antu, "empty", "pump"))
    _ = created(swap_parts([put_in(full, new_part("pump", "A"))]))
    for position in [full, empty] {
      _ = created(crew.waive("job_id", crew.new_fault("position_id", position), position))
    }

    expect breaks("installing_voids_waivers", install(empty, new_part("pump", "B")))
    expect breaks("removing_voids_waivers", "update installation set removed_in_swap = 1")
  })
}
