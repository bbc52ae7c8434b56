import keys
import server/access_test { Customer }
import server/scenarios
import ./crew {
  admin, calibrate, created, exchange, finish, hire, new_fault, new_part, new_position,
  new_schedule, new_telescope, put_in, swap_parts, with_server,
}

with scenarios, Keys, keys.KeyChecks = crew.test_keys()

// Makes one record of each kind, so that every route has something to work on.
fn set_up_crew(name: Str) -> Customer {
  (operator, technician) = (hire("{name} at night", "operator"), hire(name, "technician"))
  drive = new_position(new_telescope(name), name, "motor", needs_calibration: true)
  motor = new_part("motor", name)
  _ = created(calibrate(swap_parts([put_in(drive, motor)]).int_at("installed.0.id")))
  _ = created(swap_parts([exchange(drive, motor, motor)]))
  _ = new_schedule("position_id", drive, "2027-01-01T00:00:00Z", blocks: false)
  _ = finish(new_fault("part_id", motor))
  _ = new_fault("position_id", drive)
  _ = created(admin().post("/schedules/{new_schedule("part_id", motor)}/services", `{}`))

  Customer {
    people: [admin(), technician, operator],
    refused: [
      (operator, "POST PUT PATCH DELETE /* except /faults"),
      (operator, "/accounts/*"),
      (technician, "POST PUT PATCH DELETE /telescopes/* /positions/*"),
      (technician, "/accounts/*"),
    ],
  }
}

// This finds each route by itself, including those that are added later.
test "each route refuses strangers, and the roles that may not use it" {
  set_time_limit(5m)
  access_test.run(with_server, set_up_crew, [:shared("/*")])
}
