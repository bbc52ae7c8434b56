import json
import keys
import server/scenarios
import ./coolers { antu, antu_cooler, pump_a, pump_b, set_up_two_coolers }
import ./crew { admin, created, hire, is_conflict, new_part, with_server }

with scenarios, Keys, keys.KeyChecks = crew.test_keys()

test "a part is registered once, by a technician" {
  with_server(() => {
    (tomas, olga) = (hire("tomas", "technician"), hire("olga", "operator"))
    expect olga.post("/parts", `{"model":"pump","serial":"A-1"}`).status() == 403
    id = created(tomas.post("/parts", `{"model":"pump","serial":"A-1"}`))
    expect is_conflict(tomas.post("/parts", `{"model":"Pump","serial":"a-1"}`), "serial_taken")
    expect olga.get("/parts/{id}").text_at("serial") == "A-1"
    expect olga.get("/parts/99").status() == 404
  })
}

test "parts are found by model and serial number" {
  with_server(() => {
    for (model, serial) in [("pump", "A-1"), ("pump", "A-2"), ("motor", "A-1")] {
      _ = new_part(model, serial)
    }

    expect crew.ids(admin().get("/parts?model=pump"), "items") == [1, 2]
    expect crew.ids(admin().get("/parts?serial=a-1"), "items") == [1, 3]
  })
}

test "an admin corrects a mistyped part, unless its position would no longer accept it" {
  with_server(() => {
    cooler = crew.new_position(crew.new_telescope("Antu"), "cooler", "pump")
    (id, _) = (new_part("Pump", "A-1"), new_part("pump", "A-2"))
    expect is_conflict(crew.swap_parts([crew.put_in(cooler, id)]), "incompatible")
    expect hire("tomas", "technician").patch("/parts/{id}", `{"model":"pump"}`).status() == 403
    expect admin().patch("/parts/{id}", `{"model":"pump"}`).text_at("serial") == "A-1"
    _ = created(crew.swap_parts([crew.put_in(cooler, id)]))

    expect admin().patch("/parts/{id}", `{"model":"motor"}`).status() == 409
    expect admin().patch("/parts/{id}", `{"serial":"a-2"}`).status() == 409
    expect admin().patch("/parts/99", `{}`).status() == 404
  })
}

test "a model has to be spelled exactly, to fit a position or to be found" {
  with_server(() => {
    _ = set_up_two_coolers(checks: [])
    for (model, serial) in [("p-200", "C"), ("P\u{2011}200", "D")] {
      part = new_part(model, serial)
      reply = crew.swap_parts([crew.exchange(antu_cooler, pump_a, part)])
      expect is_conflict(reply, "incompatible")
      expect reply.text_at("error") == "Position {antu_cooler} doesn't accept part {part}."
    }

    expect crew.ids(admin().get("/parts?model=P-200"), "items") == [pump_a, pump_b]
  })
}

test "a part whose serial is corrected keeps its calibration, and isn't found by the old one" {
  with_server(() => {
    _ = set_up_two_coolers(checks: [])
    expect admin().patch("/parts/{pump_a}", `{"serial":"H-71"}`).status() == 200
    expect crew.blockers(antu).is_empty()
    expect crew.texts(admin().get("/calibrations?part_id={pump_a}"), "items", "status") == ["valid"]
    expect admin().get("/parts?serial=H-17").json_at("items") == "[]"
  })
}

// Some keyboards type an accent as a character of its own, and pasted text brings invisible ones.
test "a part isn't registered again under text that looks the same" {
  (model, serial) = each(
    ("Bomba de vaci\u{301}o", "A-17"),
    ("Bomba de vacío", "\u{feff}A-17"),
    ("Bomba\u{a0}de vacío", "A-17"),
  )

  with_server(() => {
    id = new_part("Bomba de vacío", "A-17")
    again = json.object().put("model", model).put("serial", serial).finish()
    expect is_conflict(admin().post("/parts", again), "serial_taken")
    expect crew.ids(admin().get("/parts?serial={serial.percent_encode()}"), "items") == [id]
  })
}

test "a part isn't registered again with another kind of dash" {
  with_server(() => {
    (a, b) = (new_part("P-200", "H-17"), new_part("P-200", "B"))
    for dash in "\u{2010}\u{2011}\u{2012}\u{2013}\u{2014}\u{2015}\u{2212}".chars {
      serial = "H{dash}17"
      again = json.object().put("model", "P-200").put("serial", serial).finish()
      expect is_conflict(admin().post("/parts", again), "serial_taken")
      expect crew.ids(admin().get("/parts?serial={serial.percent_encode()}"), "items") == [a]
      expect admin().patch("/parts/{b}", json.object().put("serial", serial).finish()).status()
        == 409
    }

    other_model = json.object().put("model", "P\u{2011}200").put("serial", "H-17").finish()
    expect is_conflict(admin().post("/parts", other_model), "serial_taken")
    for serial in ["H17", "H-l7", "K\u{2011}9"] {
      expect admin().get("/parts/{new_part("P-200", serial)}").text_at("serial") == serial
    }
  })
}
