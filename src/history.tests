import keys
import server/scenarios { wait }
import ./crew {
  admin, created, exchange, hire, new_part, new_position, new_telescope, put_in, swap_parts,
  with_server,
}

with scenarios, Keys, keys.KeyChecks = crew.test_keys()

test "each stay of a part is kept, with who recorded it and when" {
  with_server(() => {
    cooler = new_position(new_telescope("Antu"), "cooler", "pump")
    (a, b) = (new_part("pump", "A"), new_part("pump", "B"))
    _ = created(swap_parts([put_in(cooler, a)]))
    wait(1h)
    second = created(swap_parts([exchange(cooler, a, b)], hire("tomas", "technician")))
    _ = created(swap_parts([exchange(cooler, b, a)]))

    expect crew.ids(admin().get("/installations?position_id={cooler}"), "items") == [1, 2, 3]
    stays = admin().get("/installations?part_id={a}")
    expect crew.ids(stays, "items") == [1, 3]
    expect stays.int_at("items.0.removed_in_swap") == second
    expect stays.text_at("items.0.installed_at").starts_with("2027-03-01T09:")
    expect stays.text_at("items.0.removed_at").starts_with("2027-03-01T10:")
    expect admin().get("/swaps").int_at("items.1.recorded_by") == 2
  })
}
