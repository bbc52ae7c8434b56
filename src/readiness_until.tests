// Asks whether a telescope will stay ready until a time.
import json
import keys
import server/scenarios { wait }
import ./coolers {
  antu, antu_cooler, installation_of_a, kueyen, kueyen_cooler, pump_a, pump_b, set_up_two_coolers,
}
import ./crew {
  admin, blockers, calibrate, created, exchange, new_fault, new_part, new_schedule, new_telescope,
  readiness, swap_parts, waived, with_server,
}

with scenarios, Keys, keys.KeyChecks = crew.test_keys()

// Starts with both telescopes ready, and gives the scene the time at which it starts, and dawn.
fn at_dusk(scene: fn(Moment, Moment)) {
  with_server(() => {
    _ = set_up_two_coolers(checks: [])
    dusk = Clock.now()
    scene(dusk, dusk + 10h)
  })
}

fn daily(subject: Str, id: Int, due_at: Moment, blocks: Bool = true) -> Int {
  new_schedule(subject, id, "{due_at}", blocks, every_days: 1)
}

test "the reply repeats `until`, and is as of the time of asking" {
  at_dusk((_, dawn) => {
    operator = crew.hire("olga", "operator")
    asked_at = Clock.now()
    reply = readiness(antu, dawn, operator)
    expect reply.json_at("ready") == "true" and reply.json_at("blockers") == "[]"
    expect reply.text_at("until") == "{dawn}"
    expect asked_at <= json.decode<Moment>(reply.json_at("as_of")) <= Clock.now()
    expect not readiness(antu).contains("until")

    undescribed = readiness(new_telescope("Yepun"), dawn)
    expect crew.findings(undescribed, "blockers") == ["no_positions"]
    expect undescribed.text_at("until") == "{dawn}"
  })
}

test "a schedule that falls due in the night blocks from then" {
  at_dusk((dusk, dawn) => {
    due = dusk + 4h
    oil = daily("part_id", pump_a, due)
    for until in [none, some(dusk + 3h), some(due)] { expect blockers(antu, until).is_empty() }
    for until in [due + 1us, due + 1s, dawn] {
      expect blockers(antu, until) == ["overdue_schedule {oil} from {due}"]
    }

    expect readiness(antu, dawn).text_at("blockers.0.message")
      == "Cooler: falls due at {due}: Service"
    expect readiness(antu, dawn).json_at("blockers.0.schedule")
      == admin().get("/schedules/{oil}").body
    expect blockers(kueyen, dawn).is_empty()

    _ = created(crew.service(oil))
    next_due = admin().get("/schedules/{oil}").text_at("due_at")
    expect blockers(antu, dawn).is_empty()
    expect blockers(antu, dusk + 25h) == ["overdue_schedule {oil} from {next_due}"]
  })
}

test "a calibration that expires in the night blocks from then, and is still shown as valid" {
  at_dusk((dusk, dawn) => {
    end = dusk + 6h
    calibration = created(calibrate(installation_of_a, "{end}"))
    reply = readiness(antu, dawn)
    expect crew.findings(reply, "blockers") == ["calibration_expired {calibration} from {end}"]
    expect reply.text_at("blockers.0.calibration.status") == "valid"
    expect reply.text_at("blockers.0.message") == "Cooler: the calibration expires at {end}"
    expect blockers(antu, end).is_empty()

    _ = created(calibrate(installation_of_a, "{dusk + 12h}"))
    expect blockers(antu, dawn).is_empty()
  })
}

test "what blocks already is listed once, and just as it is with no `until`" {
  at_dusk((dusk, dawn) => {
    fault = new_fault("part_id", pump_a)
    (late, next) =
      (daily("position_id", antu_cooler, dusk - 1h), daily("position_id", antu_cooler, dusk + 2h))
    already = ["open_fault {fault}", "overdue_schedule {late}"]
    expect blockers(antu, dawn) == already[..] + ["overdue_schedule {next} from {dusk + 2h}"]
    expect blockers(antu) == already
    for at in 0..2 {
      expect readiness(antu, dawn).json_at("blockers.{at}")
        == readiness(antu).json_at("blockers.{at}")
    }

    _ = created(calibrate(installation_of_a, "{dusk + 1h}"))
    wait(3h)
    expect blockers(antu).size == 4
      and readiness(antu, dawn).json_at("blockers") == readiness(antu).json_at("blockers")
  })
}

test "what never blocks doesn't block the night" {
  at_dusk((dusk, dawn) => {
    _ = daily("part_id", pump_a, dusk + 1h, blocks: false)
    expect crew.retire(daily("part_id", pump_a, dusk + 1h)).status() == 200
    _ = daily("part_id", new_part("P-200", "C"), dusk + 1h)
    _ = created(calibrate(installation_of_a, "{dusk + 1h}"))
    expect admin().patch("/positions/{antu_cooler}", `{"needs_calibration":false}`).status() == 200
    expect blockers(antu, dawn).is_empty()
  })
}

test "what will block follows its part or stays at its position" {
  at_dusk((dusk, dawn) => {
    (oil, bolts) =
      (daily("part_id", pump_a, dusk + 4h), daily("position_id", antu_cooler, dusk + 5h))
    _ = created(calibrate(installation_of_a, "{dusk + 6h}"))
    crew.commission(swap_parts([
      exchange(antu_cooler, pump_a, pump_b),
      exchange(kueyen_cooler, pump_b, pump_a),
    ]))
    expect blockers(antu, dawn) == ["overdue_schedule {bolts} from {dusk + 5h}"]
    expect blockers(kueyen, dawn) == ["overdue_schedule {oil} from {dusk + 4h}"]
  })
}

test "`until` has to be a time in the next 168 hours" {
  at_dusk((dusk, dawn) => {
    for value in [
      "{dusk - 1m}",
      "{dusk}",
      "{dusk + 168h + 1m}",
      "{dusk + 169h}",
      "dawn",
      "2027-03-02",
      "",
      "2027-03-02T06:00:00",
      "2027-03-02T06:00Z",
      "{dawn.seconds()}",
      "null",
      "%20",
      "%ff",
      "{dawn}%20",
      "{dawn}&until=",
      "{dawn}&until={dusk + 1h}",
      "9999-12-31T23:59:59-03:00",
    ] {
      for telescope in [antu, 999] {
        expect admin().get("/telescopes/{telescope}/readiness?until={value}").status() == 400
      }
    }

    expect admin().get("/telescopes/{antu}/readiness?until").status() == 400
    expect readiness(antu, dusk + 167h).status() == 200
      and readiness(antu, Clock.now() + 168h).status() == 200
    expect readiness(999, dawn).status() == 404
    expect crew.is_bad_field(admin().get("/telescopes/{antu}/readiness?night=&%ff=%zz"), "night")
    expect crew.is_bad_field(admin().get("/telescopes/{antu}/readiness?%ff=%zz"), "\u{fffd}")
  })
}

test "`until` may be written with any offset" {
  at_dusk((_, _) => {
    _ = new_schedule("part_id", pump_a, "2027-03-01T18:59:59Z")
    _ = new_schedule("part_id", pump_a, "2027-03-01T19:00:00Z")
    for dawn in ["2027-03-01T19:00:00Z", "2027-03-01T16:00:00-03:00", "2027-03-02T00:30:00+05:30"] {
      reply = admin().get("/telescopes/{antu}/readiness?until={dawn.percent_encode()}")
      expect crew.findings(reply, "blockers")
        == ["overdue_schedule 1 from 2027-03-01T18:59:59.000Z"]
      expect reply.text_at("until") == "2027-03-01T19:00:00.000Z"
    }
  })
}

// ## With waivers

// Returns the id of a new waiver at Antu's cooler, and the time at which it ends.
fn waive(record: Str, id: Int, lasts: Duration) -> (Int, Moment) {
  reply = crew.waive(record, id, antu_cooler, lasts)
  (created(reply), json.decode<Moment>(reply.json_at("until")))
}

test "a record whose waiver ends in the night blocks from then, and is listed once" {
  at_dusk((_, dawn) => {
    fault = new_fault("part_id", pump_a)
    (waiver, end) = waive("job_id", fault, 5h)
    for until in [none, some(end - 1h), some(end)] {
      expect blockers(antu, until).is_empty()
        and waived(antu, until) == ["open_fault {fault} by {waiver}"]
    }

    for until in [end + 1us, dawn] {
      expect blockers(antu, until) == ["open_fault {fault} from {end}"]
        and waived(antu, until).is_empty()
    }

    expect readiness(antu, dawn).text_at("blockers.0.message")
      == "Cooler: fault in the part: Rattles (its waiver ends at {end})"

    (renewal, _) = waive("job_id", fault, 12h)
    expect blockers(antu, dawn).is_empty()
      and readiness(antu, dawn).json_at("waived") == readiness(antu).json_at("waived")
    expect crew.withdraw(renewal).status() == 200
    expect blockers(antu, dawn) == ["open_fault {fault}"] and waived(antu, dawn).is_empty()
  })
}

test "what falls due or expires under a waiver is listed, and blocks only once that ends" {
  at_dusk((dusk, dawn) => {
    (expiry, due) = (dusk + 2h, dusk + 4h)
    (calibration, oil) =
      (created(calibrate(installation_of_a, "{expiry}")), daily("part_id", pump_a, due))
    (first, first_end) = waive("calibration_id", calibration, 6h)
    (second, second_end) = waive("schedule_id", oil, 8h)
    expect blockers(antu, expiry).is_empty() and waived(antu, expiry).is_empty()

    expect blockers(antu, first_end).is_empty()
    expect waived(antu, first_end)
      == ["calibration_expired {calibration} by {first}", "overdue_schedule {oil} by {second}"]
    expect crew.texts(readiness(antu, first_end), "waived", "message")
      == ["Cooler: the calibration expires at {expiry}", "Cooler: falls due at {due}: Service"]

    both = [
      "calibration_expired {calibration} from {first_end}",
      "overdue_schedule {oil} from {second_end}",
    ]
    expect blockers(antu, dawn) == both and waived(antu, dawn).is_empty()
    expect crew.texts(readiness(antu, dawn), "blockers", "message") == [
      "Cooler: the calibration expires at {expiry} (its waiver ends at {first_end})",
      "Cooler: falls due at {due}: Service (its waiver ends at {second_end})",
    ]

    wait(5h)
    expect blockers(antu).is_empty() and blockers(antu, dawn) == both
    expect crew.texts(readiness(antu, dawn), "blockers", "message") == [
      "Cooler: the calibration has expired (its waiver ends at {first_end})",
      "Cooler: overdue since {due}: Service (its waiver ends at {second_end})",
    ]

    wait(4h)
    expect blockers(antu).size == 2
      and readiness(antu, dawn).json_at("blockers") == readiness(antu).json_at("blockers")
  })
}

fn every_record() -> List<Text> {
  ["/jobs", "/schedules", "/calibrations", "/waivers"].map(path => copy admin().get(path).body)
}

test "asking past every due time, expiry and waiver changes no record" {
  at_dusk((dusk, dawn) => {
    _ = daily("part_id", pump_a, dusk + 1h)
    _ = created(calibrate(installation_of_a, "{dusk + 1h}"))
    _ = waive("job_id", new_fault("part_id", pump_a), 1h)
    before = every_record()
    expect blockers(antu, dawn).size == 3
    expect every_record() == before and blockers(antu).is_empty()
  })
}
