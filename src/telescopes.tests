import keys
import server/scenarios { anonymous }
import ./crew { admin, hire, is_conflict, new_telescope, with_server }

with scenarios, Keys, keys.KeyChecks = crew.test_keys()

test "an admin adds telescopes, each with a name of its own" {
  with_server(() => {
    _ = new_telescope("Antu")
    expect is_conflict(admin().post("/telescopes", `{"name":"ANTU"}`), "name_taken")
    expect admin().post("/telescopes", `{"name":"Antu "}`).status() == 400
    expect hire("tomas", "technician").post("/telescopes", `{"name":"Yepun"}`).status() == 403
    expect anonymous().post("/telescopes", `{"name":"Yepun"}`).status() == 401

    listed = hire("olga", "operator").get("/telescopes")
    expect listed.json_at("items") == `[{"id":1,"name":"Antu"}]`
  })
}

test "a name in Greek capitals is the same as one that ends in a final sigma" {
  with_server(() => {
    _ = crew.new_telescope("ΟΔΟΣ")
    expect crew.is_conflict(admin().post("/telescopes", `{"name":"οδος"}`), "name_taken")
  })
}
