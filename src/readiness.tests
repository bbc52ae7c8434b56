import keys
import server/scenarios { wait }
import ./coolers { antu_cooler, pump_a, set_up_two_coolers }
import ./crew {
  admin, at_once, blockers, calibrate, created, exchange, finish, new_fault, new_part, new_position,
  new_schedule, new_telescope, put_in, readiness, swap_parts, take_out, waived, with_server,
}

with scenarios, Keys, keys.KeyChecks = crew.test_keys()

test "a telescope becomes ready one step at a time, and a swap undoes that" {
  with_server(() => {
    expect readiness(1).status() == 404
    antu = new_telescope("Antu")
    expect blockers(antu) == ["no_positions"] and waived(antu).is_empty()

    drive = new_position(antu, "drive", "motor", checks: ["Slew test"], needs_calibration: true)
    expect blockers(antu) == ["empty_position"] and waived(antu).is_empty()

    motor = new_part("motor", "M")
    _ = created(swap_parts([put_in(drive, motor)]))
    expect blockers(antu) == ["not_calibrated", "open_check 1", "open_check 2"]
      and waived(antu).is_empty()
    _ = created(calibrate(1))
    expect blockers(antu) == ["open_check 1"] and waived(antu).is_empty()
    expect finish(1).status() == 200
    expect blockers(antu).is_empty() and waived(antu).is_empty()

    _ = created(swap_parts([exchange(drive, motor, motor)]))
    expect blockers(antu) == ["not_calibrated", "open_check 3", "open_check 4"]
      and waived(antu).is_empty()
  })
}

test "the operator gets each blocking record, with its reason" {
  with_server(() => {
    antu = new_telescope("Antu")
    (drive, motor) = (new_position(antu, "drive", "motor"), new_part("motor", "M"))
    _ = created(swap_parts([put_in(drive, motor)]))
    calibration = created(calibrate(1, until: "2027-03-01T10:00:00Z"))
    expect admin().patch("/positions/{drive}", `{"needs_calibration":true}`).status() == 200
    schedule = new_schedule("part_id", motor, "2027-03-01T10:00:00Z")
    _ = new_schedule("position_id", drive, "2027-01-01T00:00:00Z", blocks: false)
    _ = new_fault("part_id", motor, blocks: false)
    expect blockers(antu).is_empty() and waived(antu).is_empty()

    (bearing, bracket) = (new_fault("part_id", motor), new_fault("position_id", drive))
    wait(1h)
    expect blockers(antu) == [
      "calibration_expired {calibration}",
      "open_fault {bearing}",
      "open_fault {bracket}",
      "overdue_schedule {schedule}",
    ]
    expect waived(antu).is_empty()

    reply = readiness(antu, client: crew.hire("olga", "operator"))
    expect crew.texts(reply, "blockers", "message") == [
      "drive: the calibration has expired",
      "drive: fault in the part: Rattles",
      "drive: fault in the position: Rattles",
      "drive: overdue since 2027-03-01T10:00:00.000Z: Service",
    ]
    expect reply.int_at("blockers.0.calibration.id") == calibration
    expect reply.int_at("blockers.1.job.id") == bearing
    expect reply.int_at("blockers.2.job.id") == bracket
    expect reply.int_at("blockers.3.schedule.id") == schedule
  })
}

fn messages(telescope: Int) -> List<Text> {
  crew.texts(readiness(telescope), "blockers", "message")
}

test "the operator is told in words of a missing position, part, calibration or check" {
  with_server(() => {
    _ = set_up_two_coolers(checks: [])
    expect messages(new_telescope("Yepun")) == ["It has no positions yet."]
    expect admin().patch("/positions/{antu_cooler}", `{"checks":["Leak test"]}`).status() == 200
    expect blockers(coolers.antu).is_empty()

    _ = created(swap_parts([take_out(antu_cooler, pump_a)]))
    expect messages(coolers.antu) == ["Cooler: no part is installed"]
    _ = created(swap_parts([put_in(antu_cooler, pump_a)]))
    expect messages(coolers.antu) == [
      "Cooler: not calibrated since its part was installed",
      "Cooler: check not done: Leak test",
      "Cooler: check not done: Calibrate",
    ]
  })
}

test "a position that may be empty still blocks with its own faults" {
  with_server(() => {
    antu = new_telescope("Antu")
    guider = new_position(antu, "guider", "camera", needs_calibration: true)
    expect admin().patch("/positions/{guider}", `{"may_be_empty":true}`).status() == 200
    expect blockers(antu).is_empty() and waived(antu).is_empty()
    fault = new_fault("position_id", guider)
    expect blockers(antu) == ["open_fault {fault}"] and waived(antu).is_empty()
  })
}

test "a fault that's moving between a telescope's positions is never missed" {
  with_server(() => {
    antu = new_telescope("Antu")
    (left, right) = (new_position(antu, "left", "pump"), new_position(antu, "right", "pump"))
    (a, b) = (new_part("pump", "A"), new_part("pump", "B"))
    _ = created(swap_parts([put_in(left, a), put_in(right, b)]))
    _ = new_fault("part_id", a)

    (_, reply) = at_once(
      () => created(swap_parts([exchange(left, a, b), exchange(right, b, a)])),
      () => readiness(antu),
    )

    expect crew.texts(reply, "blockers", "reason") == ["open_fault"]
    expect reply.int_at("blockers.0.position_id") == reply.int_at("blockers.0.job.at_position_id")
  })
}
