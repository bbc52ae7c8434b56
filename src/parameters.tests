import keys
import server/scenarios { Reply, TestClient, anonymous }
import ./coolers { antu_cooler, kueyen_cooler, pump_a, set_up_two_coolers }
import ./crew { admin, hire, is_bad_field, with_server }

with scenarios, Keys, keys.KeyChecks = crew.test_keys()

const readiness: Str = "/telescopes/1/readiness"

test "a misspelled `until` is refused, and isn't answered as a question about now" {
  with_server(() => {
    _ = set_up_two_coolers()
    _ = crew.new_schedule("part_id", pump_a, "2027-03-01T13:00:00Z", every_days: 1)
    dawn = "2027-03-01T16:00:00"

    for name in ["untill", "Until"] {
      expect is_bad_field(admin().get("{readiness}?{name}={dawn}-03:00"), name)
    }

    expect is_bad_field(admin().get("{readiness}?until={dawn}-03:00&limit=5"), "limit")
    for offset in ["-03:00", "-0300", "-03"] {
      expect admin().get("{readiness}?until={dawn}{offset}").json_at("ready") == "false"
    }

    for query in ["", "?"] {
      expect admin().get("{readiness}{query}").json_at("ready") == "true"
    }

    expect anonymous().get("{readiness}?untill={dawn}-03:00").status() == 401
  })
}

test "a blank filter, or one that its list doesn't have, is refused" {
  with_server(() => {
    _ = set_up_two_coolers()
    for (target, name) in [
      ("/jobs?part_id=", "part_id"),
      ("/jobs?position_id=1", "position_id"),
      ("/parts?serial=", "serial"),
      ("/parts?serial", "serial"),
      ("/waivers?status=", "status"),
      ("/calibrations?installation_id=1", "installation_id"),
      ("/telescopes?name=Antu", "name"),
      ("/parts/1?after=1", "after"),
    ] {
      expect is_bad_field(admin().get(target), name)
    }

    first = admin().get("/parts?after=&limit=1")
    expect crew.ids(first, "items") == [1] and not first.text_at("next").is_empty()
    expect anonymous().get("/healthz?x=1").status() == 200
  })
}

test "the first unknown or blank parameter is refused ahead of a bad value, id or body" {
  with_server(() => {
    _ = set_up_two_coolers(checks: [])
    expect is_bad_field(admin().get("/jobs?state=gone&part_id=&x=1"), "part_id")
    expect is_bad_field(admin().get("/jobs/999?x=1"), "x")
    expect is_bad_field(admin().post("/jobs/999/close?x=1", `{}`), "x")
  })
}

test "a swap that's sent as a dry run is refused, and isn't recorded" {
  with_server(() => {
    (tomas, olga) = (set_up_two_coolers(), hire("olga", "operator"))
    reseat = `{"changes":[{"position_id":1,"remove":1,"install":1}]}`
    expect is_bad_field(tomas.post("/swaps?dry_run=true", reseat), "dry_run")
    expect olga.post("/swaps?dry_run=true", reseat).status() == 403
    expect crew.ids(admin().get("/swaps"), "items") == [1, 2]
    expect admin().get(readiness).json_at("ready") == "true"
  })
}

test "HEAD takes the same parameters as GET" {
  with_server(() => {
    statuses = ["serial=A", "serial=", "x=1"].map(query => {
      admin().call("HEAD", "/parts?{query}", "").status()
    })

    expect statuses == [200, 400, 400]
  })
}

// ## Every route

// The filters that README.md gives each list. They're written out, and not taken from the `Filter`
// types, so that a slip in one of those is noticed.
const lists: List<(Text, List<Text>)> = [
  ("/accounts", []),
  ("/telescopes", []),
  ("/swaps", []),
  ("/schedules/:id/services", []),
  ("/positions", ["telescope_id"]),
  ("/parts", ["model", "serial", "in_store"]),
  ("/jobs", ["state", "part_id", "at_position_id", "at_telescope_id"]),
  ("/schedules", ["retired", "part_id", "at_position_id", "at_telescope_id"]),
  ("/installations", ["position_id", "part_id"]),
  ("/calibrations", ["position_id", "part_id"]),
  ("/waivers", ["status", "position_id", "telescope_id"]),
]

data Route { method: Text, pattern: Text }

// This asks the server, so it also finds the routes that are added later.
fn routes() -> List<Route> {
  served = scenarios.served_routes().map(((method, pattern)) => Route { method, pattern })
  served.filter(route => route.pattern != "/healthz")
}

fn Route.documented(self) -> List<Text> {
  if @method != "GET" { return [] }
  if @pattern == "/telescopes/:id/readiness" { return ["until"] }
  (_, filters) = lists.first_where(list => list.0 == @pattern) else return []
  filters + ["limit", "after"]
}

// Each id in the path is 2, since account 1 is special.
fn Route.send(self, query: Str, client: TestClient = admin()) -> Reply {
  path = @pattern.replace(":id", "2").replace(":telescope_id", "2")
  client.call(@method, "{path}?{query}", if @method is "POST" | "PATCH" { "\{\}" } else { "" })
}

fn fitting_value(name: Str) -> Str {
  match name {
    "after" => ""
    "until" => "2027-03-01T19:00:00Z"
    "in_store" | "retired" => "true"
    "state" => "open"
    "status" => "active"
    else => "1"
  }
}

// Makes two records of each kind, and returns a technician and an operator.
fn set_up_records() -> (TestClient, TestClient) {
  tomas = set_up_two_coolers()
  for cooler in [antu_cooler, kueyen_cooler] {
    oil = crew.new_schedule("position_id", cooler, "2027-01-01T00:00:00Z")
    _ = crew.created(crew.waive("schedule_id", oil, cooler))
  }

  (tomas, hire("olga", "operator"))
}

test "each route refuses every parameter that isn't its own, and saves nothing" {
  set_time_limit(2m)
  with_server(() => {
    (tomas, _) = set_up_records()
    every_list = lists.map(list => Route { method: "GET", pattern: list.0 })
    before = every_list.map(list => list.send("").body)

    names = Set.of(routes().flat_map(route => route.documented()) + ["id", "dry_run"]).keys()
    for route in routes() {
      own = route.documented()
      misspelled = own.flat_map(name => [name.upper_ascii(), "{name}s", "{name}[]", "{name} "])
      right = own.map(name => "{name}={fitting_value(name)}&").join("")
      for name in names.filter(name => not own.has(name)) + misspelled {
        sent = name.percent_encode()
        expect is_bad_field(route.send(sent), name)
        expect is_bad_field(route.send("{right}{sent}={fitting_value(name)}"), name)
      }
    }

    expect every_list.map(list => list.send("").body) == before
    expect tomas.get("/parts").status() == 200
  })
}

test "each route reads its own parameters, and only `after` may be blank" {
  with_server(() => {
    _ = set_up_records()
    for route in routes() {
      for name in route.documented() {
        given = "{name}={fitting_value(name)}"
        expect route.send(given).status() == 200

        // A repeat is only noticed if the handler reads that name, however it's escaped.
        escaped = "%{Int(name.bytes[0]).hex(2)}{name[1..]}"
        expect is_bad_field(route.send("{given}&{escaped}=2"), name)

        for blank in ["{name}=", "{name}", "&{escaped}=&"] {
          reply = route.send(blank)
          if name == "after" {
            expect reply.body == route.send("").body
          } else {
            expect is_bad_field(reply, name)
          }
        }

        // A filter of only a space is refused, or matches nothing.
        spaced = route.send("{name}=%20")
        expect spaced.status() == 400 or spaced.json_at("items") == "[]"
      }
    }
  })
}

test "whoever may not use a route gets 401 or 403, whatever the parameters" {
  with_server(() => {
    (tomas, olga) = set_up_records()
    client = each(anonymous(), olga, tomas)
    for route in routes() {
      usual = route.send("", client).status()
      expect route.send("x=", client).status() == if usual is 401 | 403 { usual } else { 400 }
    }
  })
}
