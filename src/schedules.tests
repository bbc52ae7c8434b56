import keys
import server/scenarios { wait }
import ./crew {
  admin, at_once, created, is_conflict, new_part, new_position, new_schedule, new_telescope, put_in,
  service, swap_parts, take_out, with_server,
}

with scenarios, Keys, keys.KeyChecks = crew.test_keys()

fn listed(query: Str) -> List<Int> { crew.ids(admin().get("/schedules?{query}"), "items") }
fn due_at(id: Int) -> Text { admin().get("/schedules/{id}").text_at("due_at") }

test "a part's schedule travels with its due time, and a position's stays" {
  with_server(() => {
    (antu, yepun) = (new_telescope("Antu"), new_telescope("Yepun"))
    (here, there) = (new_position(antu, "cooler", "pump"), new_position(yepun, "cooler", "pump"))
    a = new_part("pump", "A")
    _ = created(swap_parts([put_in(here, a)]))
    (oil, bolts) = (new_schedule("part_id", a), new_schedule("position_id", here))
    before = due_at(oil)

    report = swap_parts([take_out(here, a), put_in(there, a)])
    expect crew.ids(report, "traveled.schedules") == [oil]
    expect crew.ids(report, "stayed.schedules") == [bolts]
    expect listed("at_telescope_id={yepun}") == [oil] and listed("at_position_id={here}") == [bolts]
    expect listed("at_telescope_id={antu}") == [bolts]
    expect listed("part_id={a}") == [oil] and due_at(oil) == before
  })
}

// The clock starts on 2027-03-01, and the schedule is for every 30 days.
test "a service restarts the interval, whether it's early or late" {
  with_server(() => {
    id = new_schedule(
      "part_id",
      new_part("pump", "A"),
      each("2027-01-01T00:00:00Z", "2027-03-20T00:00:00Z"),
    )
    for _ in 0..2 {
      _ = created(admin().post("/schedules/{id}/services", `{"note":"Oiled"}`))
      expect due_at(id).starts_with("2027-03-31T09:")
    }

    expect crew.texts(admin().get("/schedules/{id}/services"), "items", "note")
      == ["Oiled", "Oiled"]
  })
}

test "a schedule counts its own interval, from its creation and from each service" {
  (every_days, first, second) = each(
    (1, "2027-03-02T09:", "2027-03-02T10:"),
    (7, "2027-03-08T09:", "2027-03-08T10:"),
    (36_500, "2127-02-05T09:", "2127-02-05T10:"),
  )

  with_server(() => {
    id = new_schedule("part_id", new_part("pump", "A"), every_days: every_days)
    expect due_at(id).starts_with(first)
    wait(1h)
    _ = created(service(id))
    expect due_at(id).starts_with(second)
  })
}

test "a service clears no other schedule, even of the same part or position" {
  with_server(() => {
    antu = new_telescope("Antu")
    (cooler, a) = (new_position(antu, "cooler", "pump"), new_part("pump", "A"))
    _ = created(swap_parts([put_in(cooler, a)]))
    subjects = [("part_id", a), ("position_id", cooler), ("part_id", a), ("position_id", cooler)]
    all = subjects.map(((subject, id)) => new_schedule(subject, id, "2027-01-01T00:00:00Z"))

    serviced = each(all)
    _ = created(service(serviced))
    readiness = crew.readiness(antu)
    expect crew.numbers(readiness, "blockers", "schedule.id") == all.filter(id => id != serviced)
    for id in all {
      logged = admin().get("/schedules/{id}/services").int_at("items.size")
      expect logged == if id == serviced { 1 } else { 0 }
    }
  })
}

test "a swap doesn't report a retired schedule as having traveled or stayed" {
  with_server(() => {
    (cooler, a) = (new_position(new_telescope("Antu"), "cooler", "pump"), new_part("pump", "A"))
    (oil, bolts) = (new_schedule("part_id", a), new_schedule("position_id", cooler))
    for id in [new_schedule("part_id", a), new_schedule("position_id", cooler)] {
      expect crew.retire(id).status() == 200
    }

    report = swap_parts([put_in(cooler, a)])
    expect crew.ids(report, "traveled.schedules") == [oil]
    expect crew.ids(report, "stayed.schedules") == [bolts]
  })
}

test "a retired schedule is kept, and takes no more services" {
  with_server(() => {
    id = new_schedule("part_id", new_part("pump", "A"))
    expect due_at(id).starts_with("2027-03-31T09:")
    expect admin().post("/schedules/{id}/retire", "").int_at("retired_by") == 1
    expect is_conflict(admin().post("/schedules/{id}/retire", ""), "retired")
    expect is_conflict(admin().post("/schedules/{id}/services", `{}`), "retired")
    expect listed("").is_empty() and listed("retired=true") == [id]
  })
}

test "a service that races a retirement is logged exactly when it moves the due time" {
  with_server(() => {
    id = new_schedule("part_id", new_part("pump", "A"), "2027-01-01T00:00:00Z")
    (serviced, retired) = at_once(() => service(id), () => crew.retire(id))
    expect retired.text_at("due_at") == due_at(id)
    logged = crew.ids(admin().get("/schedules/{id}/services"), "items")
    if is_conflict(serviced, "retired") {
      expect logged.is_empty() and due_at(id).starts_with("2027-01-01")
    } else {
      expect logged == [created(serviced)] and due_at(id).starts_with("2027-03-31")
    }
  })
}

test "a due time at either end of the calendar reads back, and one beyond it is refused" {
  with_server(() => {
    a = new_part("pump", "A")
    for time in ["0000-01-01T00:00:00.000Z", "9999-12-31T23:59:59.000Z"] {
      expect due_at(new_schedule("part_id", a, time)) == time
    }

    ancient =
      `{"about":{"part_id":1},"title":"Oil","every_days":1,"due_at":"-010000-01-01T00:00:00Z"}`
    expect admin().post("/schedules", ancient).status() == 400
  })
}

test "a schedule is about one part or position that exists, and repeats in 1 to 36,500 days" {
  with_server(() => {
    _ = new_part("pump", "A")
    for (about, every_days, status) in [
      (`{}`, 1, 400),
      (`{"part_id":1,"position_id":1}`, 1, 400),
      (`{"installation_id":1}`, 1, 400),
      (`{"part_id":2}`, 1, 404),
      (`{"position_id":1}`, 1, 404),
      (`{"part_id":1}`, 0, 400),
      (`{"part_id":1}`, 36_501, 400),
    ] {
      body = "\{\"title\":\"Oil\",\"about\":{about},\"every_days\":{every_days}}"
      expect admin().post("/schedules", body).status() == status
    }

    expect service(1).status() == 404 and crew.retire(1).status() == 404
    expect listed("").is_empty()
  })
}
