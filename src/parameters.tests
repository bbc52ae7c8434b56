import keys
import server/scenarios { anonymous }
import ./crew { admin, hire, is_bad_field, set_up_two_coolers, with_server }

with scenarios, Keys, keys.KeyChecks = crew.test_keys()

const readiness: Str = "/telescopes/1/readiness"

test "a misspelled `until` is refused, and isn't answered as a question about now" {
  with_server(() => {
    _ = set_up_two_coolers()
    _ = crew.new_schedule("part_id", 1, "2027-03-01T13:00:00Z", every_days: 1)
    dawn = "2027-03-01T16:00:00"

    for name in ["untill", "Until"] {
      expect is_bad_field(admin().get("{readiness}?{name}={dawn}-03:00"), name)
    }

    expect is_bad_field(admin().get("{readiness}?until={dawn}-03:00&limit=5"), "limit")
    for offset in ["-03:00", "-0300", "-03"] {
      expect admin().get("{readiness}?until={dawn}{offset}").json_at("ready") == "false"
    }

    for query in ["", "?"] {
      expect admin().get("{readiness}{query}").json_at("ready") == "true"
    }

    expect anonymous().get("{readiness}?untill={dawn}-03:00").status() == 401
  })
}

test "a blank filter, or one that its list doesn't have, is refused" {
  with_server(() => {
    _ = set_up_two_coolers()
    for (target, name) in [
      ("/jobs?part_id=", "part_id"),
      ("/jobs?position_id=1", "position_id"),
      ("/parts?serial=", "serial"),
      ("/parts?serial", "serial"),
      ("/waivers?status=", "status"),
      ("/calibrations?installation_id=1", "installation_id"),
      ("/telescopes?name=Antu", "name"),
      ("/parts/1?after=1", "after"),
    ] {
      expect is_bad_field(admin().get(target), name)
    }

    first = admin().get("/parts?after=&limit=1")
    expect crew.ids(first, "items") == [1] and not first.text_at("next").is_empty()
    expect anonymous().get("/healthz?x=1").status() == 200
  })
}

test "a swap that's sent as a dry run is refused, and isn't recorded" {
  with_server(() => {
    (tomas, olga) = (set_up_two_coolers(), hire("olga", "operator"))
    reseat = `{"changes":[{"position_id":1,"remove":1,"install":1}]}`
    expect is_bad_field(tomas.post("/swaps?dry_run=true", reseat), "dry_run")
    expect olga.post("/swaps?dry_run=true", reseat).status() == 403
    expect crew.ids(admin().get("/swaps"), "items") == [1, 2]
    expect admin().get(readiness).json_at("ready") == "true"
  })
}
