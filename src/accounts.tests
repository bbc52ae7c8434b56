import keys
import server/scenarios { anonymous }
import ./coolers { antu, antu_cooler, pump_a, set_up_two_coolers }
import ./crew { admin, hire, is_conflict, with_server }

with scenarios, Keys, keys.KeyChecks = crew.test_keys()

test "only an admin hands out tokens, and a new token ends the last one" {
  with_server(() => {
    tomas = hire("tomas", "technician")
    expect tomas.get("/telescopes").status() == 200
    expect anonymous().get("/telescopes").status() == 401
    expect tomas.post("/accounts/2/token", "").status() == 403
    expect admin().post("/accounts/2/token", "").status() == 201
    expect tomas.get("/telescopes").status() == 401
  })
}

test "a revoked token stops working, and its account stays" {
  with_server(() => {
    olga = hire("olga", "operator")
    expect admin().delete("/accounts/2/token").status() == 204
    expect olga.get("/telescopes").status() == 401
    expect admin().get("/accounts").json_at("items.1") == `{"id":2,"name":"olga","role":"operator"}`
    expect admin().delete("/accounts/3/token").status() == 404
  })
}

test "revoking a token leaves its account's waivers, and the tokens that it made for others" {
  with_server(() => {
    _ = set_up_two_coolers(checks: [])
    ana = hire("ana", "admin")
    teresa = hire("teresa", "technician", boss: ana)
    fault = crew.new_fault("part_id", pump_a)
    waiver = crew.waive("job_id", fault, antu_cooler, 10h, ana)

    expect admin().delete("/accounts/{waiver.int_at("granted_by")}/token").status() == 204
    expect ana.get("/parts").status() == 401 and teresa.get("/parts").status() == 200
    expect crew.waiver_statuses() == ["active"] and crew.blockers(antu).is_empty()
    expect crew.waived(antu) == ["open_fault {fault} by {crew.created(waiver)}"]
  })
}

test "account 1 has no token but ADMIN_TOKEN, and doesn't pretend to replace or revoke that" {
  with_server(() => {
    expect is_conflict(admin().delete("/accounts/1/token"), "token_is_a_setting")
    expect is_conflict(admin().post("/accounts/1/token", ""), "token_is_a_setting")
  })
}

test "for every account, the old token ends exactly when the reply says so, and no other does" {
  with_server(() => {
    people = [admin()] + ["operator", "technician", "admin"].map(role => hire(role, role))
    (at, is_replaced) = (each(0..people.size), each(true, false))
    path = "/accounts/{at + 1}/token"
    reply = if is_replaced { admin().post(path, "") } else { admin().delete(path) }

    for whose, person in people {
      has_ended = whose == at and reply.status() < 300
      expect person.get("/telescopes").status() == if has_ended { 401 } else { 200 }
    }
  })
}
