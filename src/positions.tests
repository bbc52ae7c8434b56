import keys
import server/scenarios
import ./crew { admin, created, is_conflict, new_position, new_telescope, with_server }

with scenarios, Keys, keys.KeyChecks = crew.test_keys()

const cooler: Str = `{"name":"cooler","accepts":["pump"],"needs_calibration":false}`

test "a position's name is its own within its telescope" {
  with_server(() => {
    (antu, yepun) = (new_telescope("Antu"), new_telescope("Yepun"))
    _ = created(admin().post("/telescopes/{antu}/positions", cooler))
    expect is_conflict(admin().post("/telescopes/{antu}/positions", cooler), "name_taken")
    other = created(admin().post("/telescopes/{yepun}/positions", cooler))
    expect admin().post("/telescopes/99/positions", cooler).status() == 404

    listed = admin().get("/positions?telescope_id={yepun}")
    expect listed.int_at("items.size") == 1 and listed.int_at("items.0.id") == other

    drive = new_position(yepun, "drive", "motor")
    expect admin().patch("/positions/{drive}", `{"name":"Cooler"}`).status() == 409
  })
}

test "a change to a position keeps what it leaves out" {
  with_server(() => {
    id = new_position(new_telescope("Antu"), "cooler", "pump", checks: ["Leak test"])
    expect admin().patch("/positions/{id}", `{"accepts":["pump","pump II"]}`).status() == 200
    expect admin().patch("/positions/{id}", `{"accepts":[]}`).status() == 400
    expect admin().patch("/positions/99", `{}`).status() == 404

    position = admin().get("/positions/{id}")
    expect position.json_at("accepts") == `["pump","pump II"]`
    expect position.json_at("checks") == `["Leak test"]`
  })
}

test "a position's name is taken whichever dash it has" {
  with_server(() => {
    _ = crew.new_position(crew.new_telescope("Antu"), "Pump-1", "P-200")
    again = `{"name":"Pump\u20131","accepts":["P-200"],"needs_calibration":false}`
    expect crew.is_conflict(admin().post("/telescopes/1/positions", again), "name_taken")
  })
}
