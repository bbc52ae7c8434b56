import keys
import tasks
import server/scenarios
import ./crew {
  admin, created, exchange, finish, is_conflict, new_part, new_position, new_telescope, put_in,
  swap_parts, take_out, with_server,
}

with scenarios, Keys, keys.KeyChecks = crew.test_keys()

test "each installation gets its own checks, and those left open end with it" {
  with_server(() => {
    antu = new_telescope("Antu")
    cooler = new_position(antu, "cooler", "pump", checks: ["Leak test", "Flow test"])
    a = new_part("pump", "A")

    first = swap_parts([put_in(cooler, a)])
    expect crew.ids(first, "new_checks") == [1, 2]
    expect first.text_at("new_checks.1.title") == "Flow test"
    expect finish(1).status() == 200

    // A part that's put straight back needs the checks again.
    second = swap_parts([exchange(cooler, a, a)])
    expect crew.ids(second, "canceled_checks") == [2] and crew.ids(second, "new_checks") == [3, 4]
    expect admin().get("/jobs/1").text_at("state") == "done"
    expect is_conflict(finish(2), "not_open")
    expect crew.ids(admin().get("/jobs?state=open&at_telescope_id={antu}"), "items") == [3, 4]

    last = swap_parts([take_out(cooler, a)])
    expect crew.ids(last, "canceled_checks") == [3, 4] and crew.ids(last, "new_checks").is_empty()
  })
}

test "a change to a position's checks applies to later installations" {
  with_server(() => {
    cooler = new_position(new_telescope("Antu"), "cooler", "pump")
    a = new_part("pump", "A")
    _ = created(swap_parts([put_in(cooler, a)]))
    expect admin().patch("/positions/{cooler}", `{"checks":["Leak test"]}`).status() == 200
    expect admin().get("/jobs").int_at("items.size") == 0
    expect swap_parts([exchange(cooler, a, a)]).text_at("new_checks.0.title") == "Leak test"
  })
}

test "a check that's closed during a swap is done or canceled, and never counts for the new part" {
  with_server(() => {
    cooler = new_position(new_telescope("Antu"), "cooler", "pump", checks: ["Leak test"])
    a = new_part("pump", "A")
    _ = created(swap_parts([put_in(cooler, a)]))
    replies = simulate(only: [], () => tasks.map_index(2, i => {
      if i == 0 { finish(1) } else { swap_parts([exchange(cooler, a, a)]) }
    }))

    canceled = crew.ids(replies[1], "canceled_checks")
    states = crew.texts(admin().get("/jobs"), "items", "state")
    if is_conflict(replies[0], "not_open") {
      expect canceled == [1] and states == ["canceled", "open"]
    } else {
      expect replies[0].status() == 200 and canceled.is_empty() and states == ["done", "open"]
    }
  })
}
