import json
import keys
import server/access_test { Customer }
import server/request_search
import server/scenarios { anonymous }
import ./crew {
  admin, calibrate, created, exchange, finish, hire, new_fault, new_part, new_position,
  new_schedule, new_telescope, put_in, swap_parts, take_out, with_server,
}

with scenarios, Keys, keys.KeyChecks = crew.test_keys()

// Makes one record of each kind, so that every route has something to work on.
fn set_up_crew(name: Str) -> Customer {
  (operator, technician) = (hire("{name} at night", "operator"), hire(name, "technician"))
  drive = new_position(new_telescope(name), name, "motor", needs_calibration: true)
  motor = new_part("motor", name)
  _ = created(calibrate(swap_parts([put_in(drive, motor)]).int_at("installed.0.id")))
  reseat = json.object().put("changes", [exchange(drive, motor, motor)]).put("note", name)
  _ = created(technician.post("/swaps", reseat.finish()))
  _ = new_schedule("position_id", drive, "2027-01-01T00:00:00Z", blocks: false)
  _ = finish(new_fault("part_id", motor))
  _ = new_fault("position_id", drive)
  _ = created(admin().post("/schedules/{new_schedule("part_id", motor)}/services", `{}`))

  // A removal only works once. With the position left empty, the test doesn't settle on one as its
  // request for POST /swaps.
  removal = json.object().put("changes", [take_out(drive, motor)]).put("note", name)
  _ = created(technician.post("/swaps", removal.finish()))

  guider = new_position(new_telescope("{name} III"), name, "camera", needs_calibration: true)
  installation = swap_parts([put_in(guider, new_part("camera", name))]).int_at("installed.0.id")
  for (record, id) in [
    ("job_id", new_fault("position_id", guider)),
    ("schedule_id", new_schedule("position_id", guider, "2027-01-01T00:00:00Z")),
    ("calibration_id", created(calibrate(installation, until: "2027-03-01T20:00:00Z"))),
  ] {
    _ = created(crew.waive(record, id, guider, client: technician))
  }

  Customer {
    people: [admin(), technician, operator],
    refused: [
      (operator, "POST PUT PATCH DELETE /* except /faults /waivers/:id/withdraw"),
      (operator, "/accounts/*"),
      (technician, "POST PUT PATCH DELETE /telescopes/* /positions/*"),
      (technician, "PATCH /parts/*"),
      (technician, "/accounts/*"),
    ],
  }
}

// This finds each route by itself, including those that are added later.
test "each route refuses strangers, and the roles that may not use it" {
  set_time_limit(5m)
  access_test.run(with_server, set_up_crew, [:shared("/*")])
}

// The test above can't repeat a removal, so this one tries each kind of change.
test "only a technician or an admin installs, reseats or removes a part" {
  with_server(() => {
    (drive, motor) = (new_position(new_telescope("Antu"), "drive", "motor"), new_part("motor", "M"))
    (leaver, operator) = (hire("lena", "technician"), hire("olga", "operator"))
    expect admin().delete("/accounts/2/token").status() == 204
    allowed = hire("tomas", each("technician", "admin"))

    for done, move in [
      put_in(drive, motor),
      exchange(drive, motor, motor),
      take_out(drive, motor),
    ] {
      statuses = [anonymous(), leaver, operator].map(client => swap_parts([move], client).status())
      expect statuses == [401, 401, 403]
      expect admin().get("/swaps").int_at("items.size") == done
      expect swap_parts([move], allowed).status() == 201
    }
  })
}

// The search also needs a part that's in place, to calibrate.
fn set_up_with_pump(name: Str) -> Customer {
  customer = set_up_crew(name)
  cooler = new_position(new_telescope("{name} II"), name, "pump", ["Leak test"], true)
  report = swap_parts([put_in(cooler, new_part("pump", name))])
  _ = created(calibrate(report.int_at("installed.0.id"), until: "2027-03-02T00:00:00Z"))
  customer
}

test "no sequence of requests breaks one of the database's rules, or gets a 500" (
  seed: request_search.Seed,
) {
  set_time_limit(5m)
  request_search.run(with_server, seed, set_up_with_pump, requests: 100)
}
