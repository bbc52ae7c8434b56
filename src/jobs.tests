import json
import keys
import server/scenarios
import ./crew {
  admin, created, exchange, finish, hire, is_conflict, new_fault, new_part, new_position,
  new_telescope, put_in, swap_parts, take_out, with_server,
}

with scenarios, Keys, keys.KeyChecks = crew.test_keys()

fn open_jobs(query: Str) -> List<Int> { crew.ids(admin().get("/jobs?state=open&{query}"), "items") }

test "a part's fault follows it everywhere, and a position's stays behind" {
  with_server(() => {
    (antu, yepun) = (new_telescope("Antu"), new_telescope("Yepun"))
    (here, there) = (new_position(antu, "cooler", "pump"), new_position(yepun, "cooler", "pump"))
    (a, b) = (new_part("pump", "A"), new_part("pump", "B"))
    _ = created(swap_parts([put_in(here, a)]))
    (bearing, bracket) = (new_fault("part_id", a), new_fault("position_id", here))
    expect open_jobs("at_telescope_id={antu}") == [bearing, bracket]

    report = swap_parts([exchange(here, a, b)])
    expect crew.ids(report, "traveled.jobs") == [bearing]
    expect crew.ids(report, "stayed.jobs") == [bracket]
    expect open_jobs("at_telescope_id={antu}") == [bracket]
    expect open_jobs("part_id={a}") == [bearing]

    onward = swap_parts([take_out(here, b), put_in(there, a)])
    expect onward.int_at("traveled.jobs.0.at_position_id") == there
    expect open_jobs("at_position_id={here}") == [bracket]
    expect open_jobs("at_telescope_id={yepun}") == [bearing]
  })
}

test "an operator may report a fault, and a technician closes it once" {
  with_server(() => {
    (olga, tomas) = (hire("olga", "operator"), hire("tomas", "technician"))
    _ = new_part("pump", "A")
    id = created(olga.post("/faults", `{"about":{"part_id":1},"title":"Rattles"}`))
    expect finish(id, olga).status() == 403
    expect finish(id, tomas).text_at("state") == "done"
    expect is_conflict(finish(id), "not_open")

    job = olga.get("/jobs/{id}")
    expect job.int_at("opened_by") == 2 and job.int_at("closed_by") == 3
    expect job.json_at("blocks") == "true" and open_jobs("").is_empty()
  })
}

test "a fault is about exactly one part or position that exists" {
  with_server(() => {
    for (about, status) in [
      (`{}`, 400),
      (`{"part_id":1,"position_id":1}`, 400),
      (`{"installation_id":1}`, 400),
      (`{"part_id":1}`, 404),
      (`{"position_id":1}`, 404),
    ] {
      expect admin().post("/faults", `{"title":"Rattles","about":` + about + "}").status() == status
    }
  })
}

test "a fault past the first page is on the next, and readiness lists them all" {
  with_server(() => {
    antu = new_telescope("Antu")
    cooler = new_position(antu, "cooler", "pump")
    faults = List.filled_by(101, _ => new_fault("position_id", cooler))
    first = admin().get("/jobs?state=open")
    expect crew.ids(first, "items") == faults[..100]
    expect open_jobs("after={first.text_at("next").percent_encode()}") == faults[100..]
    expect admin().get("/telescopes/{antu}/readiness").int_at("blockers.size") == 1 + faults.size
  })
}

test "a title has 1 to 100 characters with no space at either end, and a note up to 4,000" {
  with_server(() => {
    about = json.object().put("part_id", new_part("pump", "A"))
    for (title, note, status) in [
      ("ñ".repeat(100), "ñ".repeat(4000), 201),
      ("ñ".repeat(101), "", 400),
      ("", "", 400),
      (" Rattles", "", 400),
      ("Rattles\u{a0}", "", 400),
      ("Rat\u{0}tles", "", 400),
      ("Rattles", "ñ".repeat(4001), 400),
    ] {
      fault = json.object().object("about", about).put("title", title).put("note", note)
      expect admin().post("/faults", fault.finish()).status() == status
    }
  })
}
