import json
import keys
import server/scenarios { Reply, TestClient, wait }
import ./coolers {
  antu, antu_cooler, calibration_of_a, installation_of_a, installation_of_b, kueyen, kueyen_cooler,
  pump_a, pump_b, set_up_two_coolers,
}
import ./crew {
  admin, at_once, blockers, calibrate, created, exchange, finish, hire, is_conflict, is_error,
  new_fault, new_part, new_schedule, readiness, swap_parts, waive, waived, waiver_statuses,
  with_server,
}

with scenarios, Keys, keys.KeyChecks = crew.test_keys()

fn from_now(time: Duration) -> Text { "{Clock.now() + time}" }
fn listed(query: Str) -> List<Int> { crew.ids(admin().get("/waivers?{query}"), "items") }

// ## Granting

fn send(
  about: [(Str, Int)],
  until: Str = "2027-03-01T21:00:00Z",
  reason: Str = "Tonight only",
  client: TestClient = admin(),
) -> Reply {
  var ids = json.object()
  for (record, id) in about { ids = ids.put(record, id) }
  waiver = json.object().object("about", ids).put("position_id", antu_cooler).put("until", until)
  client.post("/waivers", waiver.put("reason", reason).finish())
}

test "a waiver shows what was sent, and leaves its record as it was" {
  with_server(() => {
    _ = set_up_two_coolers()
    fault = new_fault("part_id", pump_a)
    before = admin().get("/jobs/{fault}").body

    reply = send([("job_id", fault)], "2027-03-01T18:00:00-03:00", " Bearing ")
    expect created(reply) == 1 and reply.is_time_near("granted_at", 0s)
    expect reply.body.replace(reply.text_at("granted_at"), "now")
      == "\{\"id\":1,\"about\":\{\"job_id\":{fault}\},\"position_id\":{antu_cooler},"
        + `"until":"2027-03-01T21:00:00.000Z",`
        + `"reason":" Bearing ","status":"active","granted_by":1,"granted_at":"now"}`
    expect hire("olga", "operator").get("/waivers/1").body == reply.body
    expect admin().get("/waivers/2").status() == 404
    expect admin().get("/jobs/{fault}").body == before
  })
}

test "a waiver's `until` may have its offset in any of three forms" {
  with_server(() => {
    _ = set_up_two_coolers()
    fault = new_fault("part_id", pump_a)
    for offset in ["-03:00", "-0300", "-03"] {
      reply = send([("job_id", fault)], "2027-03-01T18:00:00{offset}")
      expect reply.text_at("until") == "2027-03-01T21:00:00.000Z"
    }
  })
}

test "a request that's malformed, or for a record that can't be waived, saves nothing" {
  with_server(() => {
    tomas = set_up_two_coolers()
    fault = new_fault("part_id", pump_a)
    for lasts in [-1s, 169h] {
      expect waive("job_id", fault, antu_cooler, lasts, tomas).status() == 400
    }

    for reason in ["", "   ", "\t\n\u{a0}\u{3000}", "x".repeat(4001)] {
      expect send([("job_id", fault)], reason: reason).status() == 400
    }

    expect send([("job_id", fault), ("calibration_id", calibration_of_a)]).status() == 400
    expect send([]).status() == 400 and send([("part_id", pump_a)]).status() == 400

    for record in ["job_id", "schedule_id", "calibration_id"] {
      expect waive(record, 999, antu_cooler).status() == 404
    }

    expect waive("job_id", fault, 999).status() == 404

    (closed, retired) =
      (new_fault("part_id", pump_a), new_schedule("part_id", pump_a, from_now(1h)))
    expect finish(closed).status() == 200 and crew.retire(retired).status() == 200
    for (record, id) in [
      ("job_id", closed),
      ("job_id", new_fault("part_id", pump_a, blocks: false)),
      ("job_id", new_fault("part_id", new_part("P-200", "C"))),
      ("job_id", new_fault("position_id", kueyen_cooler)),
      ("schedule_id", new_schedule("part_id", pump_a, from_now(13h))),
      ("schedule_id", new_schedule("part_id", pump_a, from_now(1h), blocks: false)),
      ("schedule_id", new_schedule("part_id", pump_b, from_now(1h))),
      ("schedule_id", retired),
      ("calibration_id", calibration_of_a),
    ] {
      expect is_conflict(waive(record, id, antu_cooler, client: tomas), "not_waivable")
    }

    expect listed("").is_empty()
  })
}

test "a request is checked for its time, then its ids, then its record, and replaces nothing" {
  with_server(() => {
    _ = set_up_two_coolers(checks: [])
    fault = new_fault("part_id", pump_a)
    _ = created(waive("job_id", fault, antu_cooler, 10h))

    bad_time = "until has to be in the future, by at most 168 hours."
    for lasts in [-1m, 169h] {
      expect is_error(readiness(antu, Clock.now() + lasts), 400, bad_time)
      for job in [fault, 999] {
        expect is_error(waive("job_id", job, antu_cooler, lasts), 400, bad_time)
      }
    }

    expect is_error(waive("job_id", 999, 999), 404, "There's no job 999.")
    expect is_conflict(waive("job_id", fault, kueyen_cooler), "not_waivable")
    expect waiver_statuses() == ["active"]
  })
}

test "only the latest calibration can be waived, and only where one is needed" {
  with_server(() => {
    _ = set_up_two_coolers()
    earlier = created(calibrate(installation_of_a, until: from_now(1h)))
    latest = created(calibrate(installation_of_a, until: from_now(2h)))
    expect is_conflict(waive("calibration_id", earlier, antu_cooler), "not_waivable")
    expect is_conflict(waive("calibration_id", latest, kueyen_cooler), "not_waivable")
    expect is_conflict(waive("calibration_id", latest, antu_cooler, lasts: 1h), "not_waivable")
    _ = created(waive("calibration_id", latest, antu_cooler, lasts: 168h))

    expect admin().patch("/positions/{antu_cooler}", `{"needs_calibration":false}`).status() == 200
    expect is_conflict(waive("calibration_id", latest, antu_cooler), "not_waivable")
    expect admin().patch("/positions/{antu_cooler}", `{"needs_calibration":true}`).status() == 200
    expect waiver_statuses() == ["active"]

    _ = created(swap_parts([exchange(antu_cooler, pump_a, pump_a)]))
    expect is_conflict(waive("calibration_id", latest, antu_cooler), "not_waivable")
  })
}

// ## Ending

test "a new waiver replaces its own record's, unless that has expired" {
  with_server(() => {
    _ = set_up_two_coolers()
    (fault, other) = (new_fault("part_id", pump_a), new_fault("position_id", kueyen_cooler))
    _ = created(waive("job_id", other, kueyen_cooler))
    for lasts in [12h, 1m] { _ = created(waive("job_id", fault, antu_cooler, lasts)) }
    expect waiver_statuses() == ["active", "replaced", "active"]
    expect admin().get("/waivers/2").is_time_near("ended_at", 0s)

    wait(1m)
    expired = admin().get("/waivers/3")
    expect expired.text_at("status") == "expired"
    expect expired.text_at("ended_at") == expired.text_at("until")
    expect listed("status=expired") == [3] and listed("status=active") == [1]

    _ = created(waive("job_id", fault, antu_cooler))
    expect admin().get("/waivers/3").body == expired.body
    expect listed("position_id={antu_cooler}") == [2, 3, 4]
      and listed("telescope_id={kueyen}") == [1]
    expect listed("telescope_id={antu}&status=active") == [4] and listed("limit=2") == [1, 2]
  })
}

test "an operator can't grant a waiver, but can withdraw one while it's active" {
  with_server(() => {
    (tomas, olga) = (set_up_two_coolers(), hire("olga", "operator"))
    fault = new_fault("part_id", pump_a)
    expect waive("job_id", fault, antu_cooler, client: olga).status() == 403
    waiver = created(waive("job_id", fault, antu_cooler, client: tomas))

    wait(1h)
    reply = crew.withdraw(waiver, olga)
    expect reply.status() == 200 and reply.text_at("status") == "withdrawn"
    expect reply.int_at("granted_by") == 2 and reply.int_at("withdrawn_by") == 3
    expect reply.is_time_near("ended_at", 0s) and blockers(antu) == ["open_fault {fault}"]
    expect is_conflict(crew.withdraw(waiver, olga), "not_active")
    expect listed("telescope_id={antu}") == [waiver] and listed("telescope_id={kueyen}").is_empty()
    expect listed("status=active").is_empty()

    brief = created(waive("job_id", fault, antu_cooler, lasts: 1m))
    wait(12h)
    expect is_conflict(crew.withdraw(brief), "not_active") and crew.withdraw(999).status() == 404
    expect olga.get("/waivers/{waiver}").body == reply.body
    expect waiver_statuses() == ["withdrawn", "expired"]
  })
}

// Waives a fault, two schedules and a calibration, at Antu and then at Kueyen. Returns the id of
// each of those records, by the id of its waiver.
fn waive_each_kind() -> Map<Int, Int> {
  var records = Map<Int, Int>()
  for (cooler, pump, installation) in [
    (antu_cooler, pump_a, installation_of_a),
    (kueyen_cooler, pump_b, installation_of_b),
  ] {
    for (record, id) in [
      ("job_id", new_fault("part_id", pump)),
      ("schedule_id", new_schedule("part_id", pump, from_now(1h))),
      ("schedule_id", new_schedule("position_id", cooler, from_now(1h))),
      ("calibration_id", created(calibrate(installation, until: from_now(1h)))),
    ] {
      records[created(waive(record, id, cooler))] = id
    }
  }

  records
}

// The work that each of those four waivers at Antu puts off.
table Work    | waiver: Int | record: Str {
  repair      | 1           | "job_id"
  service     | 2           | "schedule_id"
  retirement  | 3           | "schedule_id"
  calibration | 4           | "calibration_id"
}

fn Work.carry_out(self, record_id: Int) -> Reply {
  match self {
    :repair => finish(record_id)
    :service => crew.service(record_id)
    :retirement => crew.retire(record_id)
    :calibration => calibrate(installation_of_a)
  }
}

test "doing the work resolves its own waiver and no other, unless that has expired" {
  with_server(() => {
    _ = set_up_two_coolers()
    records = waive_each_kind()
    (work, is_late) = (each(Work.all), each(false, true))
    waiver = work.waiver
    wait(if is_late { 12h } else { 2h })

    var expected = List.filled(8, Text(if is_late { "expired" } else { "active" }))
    if not is_late { expected[waiver - 1] = "resolved" }
    expect work.carry_out(records[waiver]).status() is 200 | 201
    expect waiver_statuses() == expected
    expect admin().get("/waivers/{waiver}").is_time_near("ended_at", 0s)
  })
}

test "changing a position or correcting a part ends no waiver" {
  with_server(() => {
    _ = set_up_two_coolers()
    _ = waive_each_kind()
    change = `{"name":"Chiller","accepts":["P-200","P-300"],"checks":[],"needs_calibration":false}`
    expect admin().patch("/positions/{antu_cooler}", change).status() == 200
    expect admin().patch("/parts/{pump_a}", `{"model":"P-300","serial":"Z"}`).status() == 200
    expect listed("status=active").size == 8
  })
}

test "a removal or a reseat voids every active waiver at its position, and no other" {
  with_server(() => {
    _ = set_up_two_coolers()
    _ = waive_each_kind()
    _ = created(waive("job_id", new_fault("part_id", pump_a), antu_cooler, lasts: 1m))
    wait(1m)
    expect is_conflict(swap_parts([crew.take_out(antu_cooler, pump_b)]), "not_there")
    expect listed("status=active").size == 8

    report =
      swap_parts([each(crew.take_out(antu_cooler, pump_a), exchange(antu_cooler, pump_a, pump_a))])
    expect crew.ids(report, "voided_waivers") == [1, 2, 3, 4]
    expect report.json_at("voided_waivers")
      == admin().get("/waivers?status=voided").json_at("items")
    expect report.is_time_near("voided_waivers.0.ended_at", 0s)
    expect listed("status=active") == [5, 6, 7, 8] and listed("status=expired") == [9]
  })
}

test "filling an empty position voids the waiver of its own fault" {
  with_server(() => {
    _ = set_up_two_coolers()
    expect swap_parts([crew.take_out(antu_cooler, pump_a)]).json_at("voided_waivers") == "[]"
    waiver = created(waive("job_id", new_fault("position_id", antu_cooler), antu_cooler))
    expect crew.ids(swap_parts([crew.put_in(antu_cooler, pump_a)]), "voided_waivers") == [waiver]
  })
}

// ## Readiness

test "a waived fault stays open, and is shown as it was with its waiver added" {
  with_server(() => {
    tomas = set_up_two_coolers()
    f = new_fault("part_id", pump_a)
    as_blocker = readiness(antu).json_at("blockers.0")
    waiver = waive("job_id", f, antu_cooler, client: tomas)
    expect waiver.text_at("status") == "active" and waiver.int_at("granted_by") == 2
    expect admin().get("/jobs/{f}").text_at("state") == "open"
    expect blockers(antu).is_empty() and waived(antu) == ["open_fault {f} by 1"]
    expect readiness(antu).json_at("waived.0")
      == as_blocker[..as_blocker.size - 1] + `,"waiver":` + waiver.body + "\}"

    g = new_fault("part_id", pump_a)
    expect blockers(antu) == ["open_fault {g}"] and waived(antu) == ["open_fault {f} by 1"]
    expect waived(kueyen).is_empty()
  })
}

test "a reseat brings back the faults of the part and of the position, at that telescope alone" {
  with_server(() => {
    tomas = set_up_two_coolers()
    (f, g) = (new_fault("part_id", pump_a), new_fault("position_id", antu_cooler))
    h = new_fault("part_id", pump_b)
    for (fault, cooler) in [(f, antu_cooler), (g, antu_cooler), (h, kueyen_cooler)] {
      _ = created(waive("job_id", fault, cooler, client: tomas))
    }

    report = swap_parts([exchange(antu_cooler, pump_a, pump_a)])
    expect crew.numbers(report, "voided_waivers", "about.job_id") == [f, g]
    expect crew.texts(report, "voided_waivers", "status") == ["voided", "voided"]
    expect crew.ids(report, "traveled.jobs") == [f] and crew.ids(report, "stayed.jobs") == [g]
    expect waived(antu).is_empty()
    [leak_test, to_calibrate] = crew.ids(report, "new_checks") else panic("the cooler needs both")
    expect blockers(antu) == [
      "not_calibrated",
      "open_fault {f}",
      "open_fault {g}",
      "open_check {leak_test}",
      "open_check {to_calibrate}",
    ]
    expect blockers(kueyen).is_empty() and waived(kueyen) == ["open_fault {h} by 3"]
  })
}

test "a waiver doesn't travel with its part, or come back with it" {
  with_server(() => {
    tomas = set_up_two_coolers()
    f = new_fault("part_id", pump_a)
    _ = created(waive("job_id", f, antu_cooler, client: tomas))
    crew.commission(swap_parts([
      exchange(antu_cooler, pump_a, pump_b),
      exchange(kueyen_cooler, pump_b, pump_a),
    ]))
    expect blockers(antu).is_empty() and blockers(kueyen) == ["open_fault {f}"]

    crew.commission(swap_parts([
      exchange(antu_cooler, pump_b, pump_a),
      exchange(kueyen_cooler, pump_a, pump_b),
    ]))
    expect blockers(antu) == ["open_fault {f}"] and waiver_statuses() == ["voided"]
    expect is_conflict(waive("job_id", f, kueyen_cooler, client: tomas), "not_waivable")
    _ = created(waive("job_id", f, antu_cooler, client: tomas))
    expect blockers(antu).is_empty()
  })
}

test "a check can be waived, but nothing excuses an uncalibrated part" {
  with_server(() => {
    tomas = set_up_two_coolers()
    report = swap_parts([exchange(antu_cooler, pump_a, pump_a)])
    (leak_test, to_calibrate) = (report.int_at("new_checks.0.id"), report.int_at("new_checks.1.id"))
    _ = created(waive("job_id", leak_test, antu_cooler, client: tomas))
    expect is_conflict(waive("job_id", to_calibrate, antu_cooler, client: tomas), "not_waivable")
    expect is_conflict(
      waive("calibration_id", calibration_of_a, antu_cooler, client: tomas),
      "not_waivable",
    )
    expect blockers(antu) == ["not_calibrated", "open_check {to_calibrate}"]

    _ = created(calibrate(report.int_at("installed.0.id")))
    expect blockers(antu).is_empty() and waived(antu) == ["open_check {leak_test} by 1"]
    expect finish(leak_test).status() == 200
    expect waiver_statuses() == ["resolved"] and waived(antu).is_empty()
  })
}

test "work can be waived before it falls due, and the waiver doesn't cover the next time" {
  with_server(() => {
    tomas = set_up_two_coolers()
    oil = new_schedule("part_id", pump_a, from_now(1m), every_days: 1)
    calibration = created(calibrate(installation_of_a, until: from_now(1m)))
    before = ["/schedules", "/calibrations"].map(path => admin().get(path).body)
    _ = created(waive("schedule_id", oil, antu_cooler, 72h, tomas))
    _ = created(waive("calibration_id", calibration, antu_cooler, 72h, tomas))
    expect ["/schedules", "/calibrations"].map(path => admin().get(path).body) == before
    expect blockers(antu).is_empty() and waived(antu).is_empty()

    wait(2m)
    expect blockers(antu).is_empty()
    expect waived(antu) == ["calibration_expired {calibration} by 2", "overdue_schedule {oil} by 1"]

    _ = created(crew.service(oil))
    next = created(calibrate(installation_of_a, until: from_now(24h)))
    expect waiver_statuses() == ["resolved", "resolved"]
    wait(25h)
    expect blockers(antu) == ["calibration_expired {next}", "overdue_schedule {oil}"]
    expect waived(antu).is_empty()
  })
}

test "a fault blocks again when its latest waiver expires, though an earlier one was longer" {
  with_server(() => {
    tomas = set_up_two_coolers()
    f = new_fault("part_id", pump_a)
    for lasts in [12h, 1m] { _ = created(waive("job_id", f, antu_cooler, lasts, tomas)) }
    expect waiver_statuses() == ["replaced", "active"] and waived(antu) == ["open_fault {f} by 2"]

    wait(1m)
    expect blockers(antu) == ["open_fault {f}"] and waived(antu).is_empty()
    ended = admin().get("/waivers")
    expect ended.text_at("items.1.ended_at") == ended.text_at("items.1.until")
    expect finish(f).status() == 200
    expect swap_parts([exchange(antu_cooler, pump_a, pump_a)]).json_at("voided_waivers") == "[]"
    expect waiver_statuses() == ["replaced", "expired"]
      and admin().get("/waivers").body == ended.body
  })
}

test "a waiver that had expired before a swap stays ended if the clock is set back" {
  with_server(() => {
    _ = set_up_two_coolers()
    f = new_fault("part_id", pump_a)
    _ = created(waive("job_id", f, antu_cooler, lasts: 1m))
    wait(2m)
    crew.commission(swap_parts([exchange(antu_cooler, pump_a, pump_a)]))
    scenarios.move_clock(-2m)
    expect waiver_statuses() == ["expired"] and blockers(antu) == ["open_fault {f}"]
  })
}

// ## Races and crashes

test "a waiver that's granted as its part is moved is either voided or refused" {
  with_server(() => {
    _ = set_up_two_coolers()
    f = new_fault("part_id", pump_a)
    (grant, report) = at_once(
      () => waive("job_id", f, antu_cooler),
      () => swap_parts([crew.take_out(antu_cooler, pump_a)]),
    )
    voided = crew.ids(report, "voided_waivers")
    if grant.status() == 201 {
      expect voided == [created(grant)] and waiver_statuses() == ["voided"]
    } else {
      expect is_conflict(grant, "not_waivable") and voided.is_empty() and listed("").is_empty()
    }
  })
}

test "a waiver that's granted as its work is done is either resolved or refused" {
  with_server(() => {
    _ = set_up_two_coolers()
    work = each(Work.all)
    (waiver, id) = (work.waiver, waive_each_kind()[work.waiver])
    (grant, done) = at_once(() => waive(work.record, id, antu_cooler), () => work.carry_out(id))
    expect done.status() is 200 | 201
    expect listed("status=active") == [1, 2, 3, 4, 5, 6, 7, 8].filter(other => other != waiver)
    if grant.status() == 201 {
      expect listed("status=replaced") == [waiver]
      expect listed("status=resolved") == [created(grant)]
    } else {
      expect is_conflict(grant, "not_waivable") and listed("status=resolved") == [waiver]
    }
  })
}

test "of two waivers that are granted at once for one record, one replaces the other" {
  with_server(() => {
    _ = set_up_two_coolers()
    f = new_fault("part_id", pump_a)
    (one, other) =
      at_once(() => waive("job_id", f, antu_cooler), () => waive("job_id", f, antu_cooler))
    expect waiver_statuses() == ["replaced", "active"]
    expect waived(antu) == ["open_fault {f} by {max(created(one), created(other))}"]
  })
}

test "a waiver that's withdrawn during a swap ends in just one way" {
  with_server(() => {
    _ = set_up_two_coolers()
    waiver = created(waive("job_id", new_fault("position_id", antu_cooler), antu_cooler))
    (withdrawal, report) =
      at_once(() => crew.withdraw(waiver), () => swap_parts([crew.take_out(antu_cooler, pump_a)]))
    voided = crew.ids(report, "voided_waivers")
    if withdrawal.status() == 200 {
      expect waiver_statuses() == ["withdrawn"] and voided.is_empty()
    } else {
      expect is_conflict(withdrawal, "not_active")
      expect waiver_statuses() == ["voided"] and voided == [waiver]
    }
  })
}

test "the operator never sees a swap without its voiding, or the voiding without the swap" {
  with_server(() => {
    _ = set_up_two_coolers()
    f = new_fault("position_id", antu_cooler)
    _ = created(waive("job_id", f, antu_cooler))
    (reply, _) =
      at_once(() => readiness(antu), () => swap_parts([crew.take_out(antu_cooler, pump_a)]))
    seen = ["blockers", "waived"].map(list => crew.findings(reply, list).join(", "))
    expect seen == ["", "open_fault {f} by 1"] or seen == ["empty_position, open_fault {f}", ""]
  })
}

test "whatever fails, a swap is saved together with its voiding, or not at all" {
  set_time_limit(5m)
  with_server(() => {
    _ = set_up_two_coolers()
    _ = created(waive("job_id", new_fault("position_id", antu_cooler), antu_cooler))
    reply = simulate(() => swap_parts([crew.take_out(antu_cooler, pump_a)]))
    if crew.occupant(antu_cooler) is none {
      expect waiver_statuses() == ["voided"]
    } else {
      expect waiver_statuses() == ["active"] and reply.end is not :status(201)
    }
  })
}

test "a grant that's retried after its waiver was withdrawn doesn't bring it back" {
  with_server(() => {
    tomas = set_up_two_coolers().with_header("idempotency-key", "k")
    f = new_fault("part_id", pump_a)
    expect crew.withdraw(created(send([("job_id", f)], client: tomas))).status() == 200
    expect created(send([("job_id", f)], client: tomas)) == 1
    expect waiver_statuses() == ["withdrawn"] and blockers(antu) == ["open_fault {f}"]
  })
}
