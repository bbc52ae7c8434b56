import keys
import server/scenarios
import ./coolers { antu, antu_cooler, pump_a, set_up_two_coolers }
import ./crew {
  admin, at_once, created, exchange, hire, is_conflict, new_part, new_position, new_telescope,
  occupant, put_in, swap_parts, take_out, with_server,
}

with scenarios, Keys, keys.KeyChecks = crew.test_keys()

// Returns a position for a pump on each of two telescopes, and two pumps in the store.
fn set_up() -> (Int, Int, Int, Int) {
  (
    new_position(new_telescope("Antu"), "cooler", "pump"),
    new_position(new_telescope("Yepun"), "cooler", "pump"),
    new_part("pump", "A"),
    new_part("pump", "B"),
  )
}

test "parts move among telescopes and the store" {
  with_server(() => {
    (here, there, a, b) = set_up()
    _ = created(swap_parts([put_in(here, a), put_in(there, b)]))

    report = swap_parts([exchange(here, a, b), exchange(there, b, a)])
    expect crew.ids(report, "removed") == [1, 2] and crew.ids(report, "installed") == [3, 4]
    expect occupant(here) == b and occupant(there) == a

    _ = created(swap_parts([take_out(here, b)]))
    expect occupant(here) is none
    expect crew.ids(admin().get("/parts?in_store=true"), "items") == [b]
    expect admin().get("/parts/{a}").int_at("position_id") == there
  })
}

test "an impossible swap is refused whole" {
  with_server(() => {
    (here, there, a, b) = set_up()
    motor = new_part("motor", "M")
    _ = created(swap_parts([put_in(here, a)]))

    expect is_conflict(swap_parts([put_in(here, b)]), "occupied")
    expect is_conflict(swap_parts([put_in(there, a)]), "in_use")
    expect is_conflict(swap_parts([put_in(there, b), take_out(here, b)]), "not_there")
    expect is_conflict(swap_parts([take_out(here, a), put_in(there, motor)]), "incompatible")
    part_twice = swap_parts([exchange(here, a, b), put_in(there, b)])
    expect part_twice.status() == 400 and part_twice.text_at("code") == "part_repeated"
    position_twice = swap_parts([take_out(here, a), put_in(here, b)])
    expect position_twice.status() == 400 and position_twice.text_at("code") == "position_repeated"
    expect swap_parts([take_out(here, a), put_in(there, 99)]).status() == 404
    expect swap_parts([take_out(here, a), put_in(99, a)]).status() == 404
    expect swap_parts([]).status() == 400
    expect admin().post("/swaps", `{"changes":[{"position_id":1}]}`).status() == 400
    expect swap_parts([take_out(here, a)], hire("olga", "operator")).status() == 403
    expect occupant(here) == a and occupant(there) is none
  })
}

test "a position can't stop accepting the part that it holds" {
  with_server(() => {
    (here, _, a, _) = set_up()
    _ = created(swap_parts([put_in(here, a)]))
    expect admin().patch("/positions/{here}", `{"accepts":["pump II"]}`).status() == 409
    _ = created(swap_parts([take_out(here, a)]))
    expect admin().patch("/positions/{here}", `{"accepts":["pump II"]}`).status() == 200
  })
}

test "when technicians go for one part or one position at once, only one gets it" {
  with_server(() => {
    (here, there, a, b) = set_up()
    moves = each([put_in(here, a), put_in(there, a)], [put_in(here, a), put_in(here, b)])
    (one, other) = at_once(() => swap_parts([moves[0]]), () => swap_parts([moves[1]]))
    expect [one.status(), other.status()].sorted() == [201, 409]
    expect admin().get("/installations").int_at("items.size") == 1
  })
}

test "a position can't stop accepting a part just as it's put in" {
  with_server(() => {
    (here, _, a, _) = set_up()
    statuses = at_once(
      () => swap_parts([put_in(here, a)]).status(),
      () => admin().patch("/positions/{here}", `{"accepts":["pump II"]}`).status(),
    )

    expect statuses == if occupant(here) == a { (201, 409) } else { (409, 200) }
  })
}

test "a reseat that's sent again counts twice, unless it has the same idempotency key" {
  with_server(() => {
    tomas = set_up_two_coolers(checks: [])
    keyed = tomas.with_header("idempotency-key", "k")
    reseat = [exchange(antu_cooler, pump_a, pump_a)]
    first = swap_parts(reseat, keyed)
    calibration = created(crew.calibrate(first.int_at("installed.0.id")))

    retry = swap_parts(reseat, keyed)
    expect retry.status() == 201 and retry.body == first.body
    expect crew.blockers(antu).is_empty()

    second = swap_parts(reseat, tomas)
    expect second.status() == 201 and crew.ids(second, "voided_calibrations") == [calibration]
    expect crew.blockers(antu)
      == ["not_calibrated", "open_check {second.int_at("new_checks.0.id")}"]
  })
}

test "whatever fails, a swap is saved whole, and its retry isn't a second swap" {
  set_time_limit(5m)
  with_server(() => {
    (here, there, a, b) = set_up()
    _ = created(swap_parts([put_in(here, a), put_in(there, b)]))
    tomas = hire("tomas", "technician").with_header("idempotency-key", "k")
    moves = [exchange(here, a, b), exchange(there, b, a)]

    first = simulate(() => swap_parts(moves, tomas))
    held = [occupant(here), occupant(there)]
    expect held == [some(b), some(a)]
      or (held == [some(a), some(b)] and first.end is not :status(201))

    expect swap_parts(moves, tomas).status() == 201
    expect occupant(here) == b and occupant(there) == a
    expect admin().get("/swaps").int_at("items.size") == 2
  })
}

test "whatever fails, a swap's checks and calibration change with it, or not at all" {
  set_time_limit(5m)
  with_server(() => {
    cooler = new_position(new_telescope("Antu"), "cooler", "pump", checks: ["Leak test"])
    a = new_part("pump", "A")
    _ = created(swap_parts([put_in(cooler, a)]))
    _ = created(crew.calibrate(1))

    reply = simulate(() => swap_parts([exchange(cooler, a, a)]))
    checks = crew.texts(admin().get("/jobs"), "items", "state")
    if admin().get("/calibrations").text_at("items.0.status") == "voided" {
      expect checks == ["canceled", "open"]
    } else {
      expect checks == ["open"] and reply.end is not :status(201)
    }
  })
}
