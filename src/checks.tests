import json
import keys
import tasks
import server/scenarios { TestClient, wait }
import ./crew {
  admin, created, exchange, finish, hire, is_conflict, new_part, new_position, new_telescope,
  put_in, swap_parts, take_out, with_server,
}

with scenarios, Keys, keys.KeyChecks = crew.test_keys()

test "each installation gets its own checks, and those left open end with it" {
  with_server(() => {
    antu = new_telescope("Antu")
    cooler = new_position(antu, "cooler", "pump", checks: ["Leak test", "Flow test"])
    a = new_part("pump", "A")

    first = swap_parts([put_in(cooler, a)])
    expect crew.ids(first, "new_checks") == [1, 2]
    expect first.text_at("new_checks.1.title") == "Flow test"
    expect finish(1).status() == 200

    // A part that's put straight back needs the checks again.
    second = swap_parts([exchange(cooler, a, a)])
    expect crew.ids(second, "canceled_checks") == [2] and crew.ids(second, "new_checks") == [3, 4]
    expect admin().get("/jobs/1").text_at("state") == "done"
    expect is_conflict(finish(2), "not_open")
    expect crew.ids(admin().get("/jobs?state=open&at_telescope_id={antu}"), "items") == [3, 4]

    last = swap_parts([take_out(cooler, a)])
    expect crew.ids(last, "canceled_checks") == [3, 4] and crew.ids(last, "new_checks").is_empty()
  })
}

test "a change to a position's checks applies to later installations" {
  with_server(() => {
    cooler = new_position(new_telescope("Antu"), "cooler", "pump")
    a = new_part("pump", "A")
    _ = created(swap_parts([put_in(cooler, a)]))
    expect admin().patch("/positions/{cooler}", `{"checks":["Leak test"]}`).status() == 200
    expect admin().get("/jobs").int_at("items.size") == 0
    expect swap_parts([exchange(cooler, a, a)]).text_at("new_checks.0.title") == "Leak test"
  })
}

test "a check that's closed during a swap is done or canceled, and never counts for the new part" {
  with_server(() => {
    cooler = new_position(new_telescope("Antu"), "cooler", "pump", checks: ["Leak test"])
    a = new_part("pump", "A")
    _ = created(swap_parts([put_in(cooler, a)]))
    replies = simulate(only: [], () => tasks.map_index(2, i => {
      if i == 0 { finish(1) } else { swap_parts([exchange(cooler, a, a)]) }
    }))

    canceled = crew.ids(replies[1], "canceled_checks")
    states = crew.texts(admin().get("/jobs"), "items", "state")
    if is_conflict(replies[0], "not_open") {
      expect canceled == [1] and states == ["canceled", "open"]
    } else {
      expect replies[0].status() == 200 and canceled.is_empty() and states == ["done", "open"]
    }
  })
}

// ## The job to calibrate follows its position's setting

// The two jobs that `crew.set_up_cooler` leaves open.
const leak_test = 1
const first_job = 2

fn set_calibration(position: Int, is_needed: Bool, client: TestClient = admin()) {
  patch = json.object().put("needs_calibration", is_needed).finish()
  expect client.patch("/positions/{position}", patch).status() == 200
}

// Returns the reason for each blocker, with its job's id if it has one.
fn blockers() -> List<Text> {
  reply = admin().get("/telescopes/1/readiness")
  expect reply.json_at("ready") == "{reply.int_at("blockers.size") == 0}"
  List.filled_by(reply.int_at("blockers.size"), i => {
    reason = reply.text_at("blockers.{i}.reason")
    if not reason.starts_with("open_") { return reason }
    "{reason} {reply.int_at("blockers.{i}.job.id")}"
  })
}

test "a position that stops needing a calibration is ready without one" {
  with_server(() => {
    (cooler, _, _) = crew.set_up_cooler()
    expect finish(leak_test).status() == 200
    wait(1h)
    set_calibration(cooler, false, hire("ana", "admin"))
    expect blockers().is_empty()

    job = admin().get("/jobs/{first_job}")
    expect job.text_at("state") == "canceled" and job.int_at("closed_by") == 2
    expect job.text_at("closed_at").starts_with("2027-03-01T10:00")
    expect admin().get("/calibrations").int_at("items.size") == 0
  })
}
