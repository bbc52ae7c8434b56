import json
import keys
import server/scenarios
import ./coolers { set_up_cooler }
import ./crew {
  admin, created, exchange, finish, hire, is_conflict, new_fault, new_part, new_position,
  new_telescope, put_in, swap_parts, take_out, with_server,
}

with scenarios, Keys, keys.KeyChecks = crew.test_keys()

fn open_jobs(query: Str) -> List<Int> { crew.ids(admin().get("/jobs?state=open&{query}"), "items") }

// Returns the id, the kind and the state of each job that's listed.
fn listed(query: Str) -> List<Text> {
  reply = admin().get("/jobs?{query}")
  List.filled_by(reply.int_at("items.size"), i => {
    (kind, state) = (reply.text_at("items.{i}.kind"), reply.text_at("items.{i}.state"))
    "{reply.int_at("items.{i}.id")} {kind} {state}"
  })
}

test "a part's fault follows it everywhere, and a position's stays behind" {
  with_server(() => {
    (antu, yepun) = (new_telescope("Antu"), new_telescope("Yepun"))
    (here, there) = (new_position(antu, "cooler", "pump"), new_position(yepun, "cooler", "pump"))
    (a, b) = (new_part("pump", "A"), new_part("pump", "B"))
    _ = created(swap_parts([put_in(here, a)]))
    (bearing, bracket) = (new_fault("part_id", a), new_fault("position_id", here))
    expect open_jobs("at_telescope_id={antu}") == [bearing, bracket]

    report = swap_parts([exchange(here, a, b)])
    expect crew.ids(report, "traveled.jobs") == [bearing]
    expect crew.ids(report, "stayed.jobs") == [bracket]
    expect open_jobs("at_telescope_id={antu}") == [bracket]
    expect open_jobs("part_id={a}") == [bearing]

    onward = swap_parts([take_out(here, b), put_in(there, a)])
    expect onward.int_at("traveled.jobs.0.at_position_id") == there
    expect open_jobs("at_position_id={here}") == [bracket]
    expect open_jobs("at_telescope_id={yepun}") == [bearing]
  })
}

test "an operator may report a fault, and a technician closes it once" {
  with_server(() => {
    (olga, tomas) = (hire("olga", "operator"), hire("tomas", "technician"))
    _ = new_part("pump", "A")
    id = created(olga.post("/faults", `{"about":{"part_id":1},"title":"Rattles"}`))
    expect finish(id, olga).status() == 403
    expect finish(id, tomas).text_at("state") == "done"
    expect is_conflict(finish(id), "not_open")

    job = olga.get("/jobs/{id}")
    expect job.int_at("opened_by") == 2 and job.int_at("closed_by") == 3
    expect job.json_at("blocks") == "true" and open_jobs("").is_empty()
  })
}

test "a fault is about exactly one part or position that exists" {
  with_server(() => {
    for (about, status) in [
      (`{}`, 400),
      (`{"part_id":1,"position_id":1}`, 400),
      (`{"installation_id":1}`, 400),
      (`{"part_id":1}`, 404),
      (`{"position_id":1}`, 404),
    ] {
      expect admin().post("/faults", `{"title":"Rattles","about":` + about + "}").status() == status
    }
  })
}

test "a fault past the first page is on the next, and readiness lists them all" {
  with_server(() => {
    antu = new_telescope("Antu")
    cooler = new_position(antu, "cooler", "pump")
    faults = List.filled_by(101, _ => new_fault("position_id", cooler))
    first = admin().get("/jobs?state=open")
    expect crew.ids(first, "items") == faults[..100]
    expect open_jobs("after={first.text_at("next").percent_encode()}") == faults[100..]
    expect crew.blockers(antu).size == 1 + faults.size
  })
}

test "a title has 1 to 100 characters with no space at either end, and a note up to 4,000" {
  with_server(() => {
    about = json.object().put("part_id", new_part("pump", "A"))
    for (title, note, status) in [
      ("ñ".repeat(100), "ñ".repeat(4000), 201),
      ("ñ".repeat(101), "", 400),
      ("", "", 400),
      (" Rattles", "", 400),
      ("Rattles\u{a0}", "", 400),
      ("Rat\u{0}tles", "", 400),
      ("Rattles", "ñ".repeat(4001), 400),
    ] {
      fault = json.object().object("about", about).put("title", title).put("note", note)
      expect admin().post("/faults", fault.finish()).status() == status
    }
  })
}

test "a part's jobs include the checks of each of its stays, past and present" {
  with_server(() => {
    (cooler, a, b) = set_up_cooler()
    expect admin().post("/jobs/1/close", `{"resolution":"Slight weep at the seal"}`).status() == 200
    fault = new_fault("part_id", a)
    _ = new_fault("position_id", cooler)
    expect crew.ids(swap_parts([exchange(cooler, a, b)]), "traveled.jobs") == [fault]

    expect listed("part_id={a}") == ["1 check done", "2 calibration canceled", "3 fault open"]
    expect admin().get("/jobs?part_id={a}").text_at("items.0.resolution")
      == "Slight weep at the seal"
    expect listed("part_id={a}&state=open") == ["3 fault open"]
    expect listed("part_id={a}&at_position_id={cooler}").is_empty()
    expect listed("part_id={b}") == ["5 check open", "6 calibration open"]

    _ = created(swap_parts([exchange(cooler, b, a)]))
    in_place: List<Text> = ["3 fault open", "7 check open", "8 calibration open"]
    expect listed("part_id={a}") == ["1 check done", "2 calibration canceled"] + in_place
    expect listed("part_id={a}&at_position_id={cooler}") == in_place
    expect listed("part_id={b}") == ["5 check canceled", "6 calibration canceled"]
  })
}
