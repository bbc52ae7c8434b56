import json
import keys
import server/scenarios { TestClient, wait }
import ./coolers { antu, installation_of_a, set_up_cooler }
import ./crew {
  admin, at_once, blockers, calibrate, created, exchange, finish, hire, is_conflict, new_fault,
  new_part, new_position, new_telescope, put_in, swap_parts, take_out, with_server,
}

with scenarios, Keys, keys.KeyChecks = crew.test_keys()

test "each installation gets its own checks, and those left open end with it" {
  with_server(() => {
    telescope = new_telescope("Antu")
    cooler = new_position(telescope, "cooler", "pump", checks: ["Leak test", "Flow test"])
    a = new_part("pump", "A")

    first = swap_parts([put_in(cooler, a)])
    expect crew.ids(first, "new_checks") == [1, 2]
    expect first.text_at("new_checks.1.title") == "Flow test"
    expect finish(1).status() == 200

    // A part that's put straight back needs the checks again.
    second = swap_parts([exchange(cooler, a, a)])
    expect crew.ids(second, "canceled_checks") == [2] and crew.ids(second, "new_checks") == [3, 4]
    expect admin().get("/jobs/1").text_at("state") == "done"
    expect is_conflict(finish(2), "not_open")
    expect crew.ids(admin().get("/jobs?state=open&at_telescope_id={telescope}"), "items") == [3, 4]

    last = swap_parts([take_out(cooler, a)])
    expect crew.ids(last, "canceled_checks") == [3, 4] and crew.ids(last, "new_checks").is_empty()
  })
}

test "a change to a position's checks applies to later installations" {
  with_server(() => {
    cooler = new_position(new_telescope("Antu"), "cooler", "pump")
    a = new_part("pump", "A")
    _ = created(swap_parts([put_in(cooler, a)]))
    expect admin().patch("/positions/{cooler}", `{"checks":["Leak test"]}`).status() == 200
    expect admin().get("/jobs").int_at("items.size") == 0
    expect swap_parts([exchange(cooler, a, a)]).text_at("new_checks.0.title") == "Leak test"
  })
}

test "a check that's closed during a swap is done or canceled, and never counts for the new part" {
  with_server(() => {
    cooler = new_position(new_telescope("Antu"), "cooler", "pump", checks: ["Leak test"])
    a = new_part("pump", "A")
    _ = created(swap_parts([put_in(cooler, a)]))
    (closing, report) = at_once(() => finish(1), () => swap_parts([exchange(cooler, a, a)]))
    canceled = crew.ids(report, "canceled_checks")
    states = crew.texts(admin().get("/jobs"), "items", "state")
    if is_conflict(closing, "not_open") {
      expect canceled == [1] and states == ["canceled", "open"]
    } else {
      expect closing.status() == 200 and canceled.is_empty() and states == ["done", "open"]
    }
  })
}

// ## The job to calibrate follows its position's setting

// The two jobs that `set_up_cooler` leaves open.
const leak_test = 1
const first_job = 2

fn set_calibration(position: Int, is_needed: Bool, client: TestClient = admin()) {
  patch = json.object().put("needs_calibration", is_needed).finish()
  expect client.patch("/positions/{position}", patch).status() == 200
}

fn turn_off_and_on(position: Int) {
  for is_needed in [false, true] { set_calibration(position, is_needed) }
}

fn needs_calibration(position: Int) -> Bool {
  admin().get("/positions/{position}").json_at("needs_calibration") == "true"
}

fn job_states() -> List<Text> { crew.texts(admin().get("/jobs"), "items", "state") }

test "a position that stops needing a calibration is ready without one" {
  with_server(() => {
    (cooler, _, _) = set_up_cooler()
    expect finish(leak_test).status() == 200
    wait(1h)
    set_calibration(cooler, false, hire("ana", "admin"))
    expect blockers(antu).is_empty()

    job = admin().get("/jobs/{first_job}")
    expect job.text_at("state") == "canceled" and job.int_at("closed_by") == 2
    expect job.text_at("closed_at").starts_with("2027-03-01T10:00")
    expect admin().get("/calibrations").int_at("items.size") == 0
  })
}

test "a position that needs a calibration again gets one new job, and isn't ready until it's done" {
  with_server(() => {
    (cooler, _, _) = set_up_cooler()
    expect finish(leak_test).status() == 200
    set_calibration(cooler, false)
    ana = hire("ana", "admin")
    for _ in 0..2 { set_calibration(cooler, true, ana) }
    expect job_states() == ["done", "canceled", "open"]
    expect blockers(antu) == ["not_calibrated", "open_check 3"]

    job = admin().get("/jobs/3")
    expect job.text_at("kind") == "calibration" and job.text_at("title") == "Calibrate"
    expect job.int_at("about.installation_id") == installation_of_a and job.int_at("opened_by") == 2

    _ = created(calibrate(installation_of_a))
    expect job_states() == ["done", "canceled", "done"] and blockers(antu).is_empty()
  })
}

test "turning the setting off cancels that position's job to calibrate, and nothing else" {
  with_server(() => {
    (cooler, a, b) = set_up_cooler()
    fault = new_fault("part_id", a)
    chiller = new_position(antu, "Chiller", "P-200", needs_calibration: true)
    other_job = swap_parts([put_in(chiller, b)]).int_at("new_checks.0.id")

    set_calibration(cooler, false)
    expect job_states() == ["open", "canceled", "open", "open"]
    expect blockers(antu) == [
      "open_check {leak_test}",
      "open_fault {fault}",
      "not_calibrated",
      "open_check {other_job}",
    ]
  })
}

test "a check that's only named Calibrate doesn't follow the setting" {
  with_server(() => {
    cooler = new_position(new_telescope("Antu"), "cooler", "pump", checks: ["Calibrate"])
    _ = created(swap_parts([put_in(cooler, new_part("pump", "A"))]))
    set_calibration(cooler, true)
    set_calibration(cooler, false)
    expect job_states() == ["open", "canceled"]
  })
}

test "a part that has a calibration gets no new job from the setting, even once that has expired" {
  with_server(() => {
    (cooler, _, _) = set_up_cooler()
    expect finish(leak_test).status() == 200
    brief = created(calibrate(installation_of_a, until: "{Clock.now() + 1m}"))
    turn_off_and_on(cooler)
    expect job_states() == ["done", "done"] and blockers(antu).is_empty()

    wait(1m)
    turn_off_and_on(cooler)
    expect job_states() == ["done", "done"] and blockers(antu) == ["calibration_expired {brief}"]
  })
}

test "a change that's refused leaves the job to calibrate open" {
  with_server(() => {
    (cooler, _, _) = set_up_cooler()
    _ = new_position(antu, "Chiller", "P-200")
    patch = each(
      `{"needs_calibration":false,"accepts":["M-1"]}`,
      `{"needs_calibration":false,"name":"Chiller"}`,
    )
    expect admin().patch("/positions/{cooler}", patch).status() == 409
    expect needs_calibration(cooler) and job_states() == ["open", "open"]
  })
}

test "an empty position gets no job, and the calibration of an earlier stay doesn't spare one" {
  with_server(() => {
    (cooler, a, _) = set_up_cooler()
    expect finish(leak_test).status() == 200
    _ = created(calibrate(installation_of_a))
    _ = created(swap_parts([take_out(cooler, a)]))
    turn_off_and_on(cooler)
    expect job_states() == ["done", "done"]

    set_calibration(cooler, false)
    expect crew.texts(swap_parts([put_in(cooler, a)]), "new_checks", "title") == ["Leak test"]
    set_calibration(cooler, true)
    expect job_states() == ["done", "done", "open", "open"]
    job = admin().get("/jobs/4")
    expect job.text_at("kind") == "calibration" and job.int_at("about.installation_id") == 2
  })
}

test "admins who turn the setting on at once open one job" {
  with_server(() => {
    (cooler, _, _) = set_up_cooler()
    set_calibration(cooler, false)
    _ = at_once(() => set_calibration(cooler, true), () => set_calibration(cooler, true))
    expect job_states() == ["open", "canceled", "open"]
  })
}

test "a calibration that's recorded as the setting is turned on leaves no job to calibrate" {
  with_server(() => {
    (cooler, _, _) = set_up_cooler()
    set_calibration(cooler, false)
    _ = at_once(() => set_calibration(cooler, true), () => created(calibrate(installation_of_a)))
    expect blockers(antu) == ["open_check {leak_test}"]
  })
}

test "a part that's put in as the setting changes has a job to calibrate just if it needs one" {
  with_server(() => {
    (cooler, a, b) = set_up_cooler()
    is_needed = each(true, false)
    set_calibration(cooler, not is_needed)
    _ = at_once(
      () => set_calibration(cooler, is_needed),
      () => created(swap_parts([exchange(cooler, a, b)])),
    )

    open = admin().get("/jobs?state=open")
    expect crew.texts(open, "items", "kind")
      == if is_needed { ["check", "calibration"] } else { ["check"] }
    installation = admin().get("/positions/{cooler}").int_at("installation_id")
    expect crew.numbers(open, "items", "about.installation_id").all(id => id == installation)
  })
}

test "whatever fails, the setting and its job change together, or not at all" {
  set_time_limit(5m)
  with_server(() => {
    (cooler, _, _) = set_up_cooler()
    is_needed = each(true, false)
    set_calibration(cooler, not is_needed)
    before = job_states()

    patch = json.object().put("needs_calibration", is_needed).finish()
    reply = simulate(() => admin().patch("/positions/{cooler}", patch))
    if needs_calibration(cooler) == is_needed {
      expect job_states() == if is_needed { before + ["open"] } else { ["open", "canceled"] }
    } else {
      expect job_states() == before and reply.end is not :status(200)
    }
  })
}
