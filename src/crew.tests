// Helpers for the tests that run the real server beside an empty database, on a simulated network
// and clock.
import json { Json }
import keys { FakeKeys }
import tasks
import server/db { Schema }
import server/scenarios { Reply, TestClient, as_user }
import server/test_db
import ./database
import ./main

const admin_token: Str = "the admin's token for tests"

// The test database accepts any client, so its password is empty.
pub fn test_keys() -> FakeKeys {
  FakeKeys.with_keys([("DATABASE_URL", "".bytes), ("ADMIN_TOKEN", admin_token.bytes)])
}

pub fn with_server(scene: fn()) { test_db.run(main.main, database.Migrations.steps, scene) }

type Either<A, B> = first(A) | second(B)

// Makes two calls at the same time, and returns both results. The test is run again for other
// orders of their steps, with no faults. With `tasks.all`, some of those orders would be missed.
pub fn at_once<A: Copy, B: Copy>(
  first: concurrent fn() -> A,
  second: concurrent fn() -> B,
) -> (A, B) {
  results = simulate(only: [], () => tasks.map_index(2, i => {
    if i == 0 { Either<A, B>.first(first()) } else { :second(second()) }
  }))

  [:first(a), :second(b)] = results else panic("the results are in the order of the calls")
  (a, b)
}

fn with_token(name: Str, token: Str) -> TestClient {
  as_user(name).with_header("authorization", "Bearer {token}")
}

pub fn admin() -> TestClient { with_token("admin", admin_token) }

// Adds an account, and returns a client with a token that `boss` made for it.
pub fn hire(name: Str, role: Str, boss: TestClient = admin()) -> TestClient {
  id = created(boss.post("/accounts", json.object().put("name", name).put("role", role).finish()))
  with_token(name, boss.post("/accounts/{id}/token", "").text_at("token"))
}

// Returns the id of what a request created.
pub fn created(reply: Reply) -> Int {
  expect reply.status() == 201
  reply.int_at("id")
}

// Returns the id of each record in one of a reply's lists.
pub fn ids(reply: Reply, list: Str) -> List<Int> { numbers(reply, list, "id") }

// These return one field of each record in one of a reply's lists.
pub fn numbers(reply: Reply, list: Str, field: Str) -> List<Int> {
  List.filled_by(reply.int_at("{list}.size"), i => reply.int_at("{list}.{i}.{field}"))
}

pub fn texts(reply: Reply, list: Str, field: Str) -> List<Text> {
  List.filled_by(reply.int_at("{list}.size"), i => reply.text_at("{list}.{i}.{field}"))
}

pub fn is_conflict(reply: Reply, code: Str) -> Bool {
  reply.status() == 409 and reply.text_at("code") == code
}

pub fn is_error(reply: Reply, status: Int, message: Str) -> Bool {
  reply.status() == status and reply.text_at("error") == message
}

pub fn is_bad_field(reply: Reply, field: Str) -> Bool {
  reply.status() == 400 and reply.text_at("field") == field
}

pub fn new_telescope(name: Str) -> Int {
  created(admin().post("/telescopes", json.object().put("name", name).finish()))
}

pub fn new_position(
  telescope: Int,
  name: Str,
  model: Str,
  checks: [Str] = [],
  needs_calibration: Bool = false,
) -> Int {
  setup = json.object()
    .put("name", name)
    .put("accepts", [model])
    .put("checks", checks)
    .put("needs_calibration", needs_calibration)
  created(admin().post("/telescopes/{telescope}/positions", setup.finish()))
}

pub fn new_part(model: Str, serial: Str) -> Int {
  created(admin().post("/parts", json.object().put("model", model).put("serial", serial).finish()))
}

// One of a swap's changes.
pub data Move is Json { position_id: Int, remove: Int? = none, install: Int? = none }

pub fn put_in(position_id: Int, part: Int) -> Move { Move { position_id, install: part } }
pub fn take_out(position_id: Int, part: Int) -> Move { Move { position_id, remove: part } }

pub fn exchange(position_id: Int, remove: Int, install: Int) -> Move {
  Move { position_id, remove, install }
}

pub fn swap_parts(moves: [Move], client: TestClient = admin()) -> Reply {
  client.post("/swaps", json.object().put("changes", moves).finish())
}

pub fn occupant(position: Int) -> Int? {
  json.parse(admin().get("/positions/{position}").body).at("part_id").opt_int()
}

// `subject` is "part_id" or "position_id".
pub fn new_fault(subject: Str, id: Int, blocks: Bool = true) -> Int {
  fault = json
    .object()
    .object("about", json.object().put(subject, id))
    .put("title", "Rattles")
    .put("blocks", blocks)
  created(admin().post("/faults", fault.finish()))
}

pub fn finish(job: Int, client: TestClient = admin()) -> Reply {
  client.post("/jobs/{job}/close", `{"resolution":"Done"}`)
}

pub fn calibrate(
  installation: Int,
  until: Str? = none,
  position: Int? = none,
  part: Int? = none,
) -> Reply {
  var calibration = json.object().put("installation_id", installation)
  if position is some(id) { calibration = calibration.put("position_id", id) }
  if part is some(id) { calibration = calibration.put("part_id", id) }
  if until is some(end) { calibration = calibration.put("valid_until", end) }
  admin().post("/calibrations", calibration.finish())
}

// `subject` is "part_id" or "position_id".
pub fn new_schedule(
  subject: Str,
  id: Int,
  due_at: Str? = none,
  blocks: Bool = true,
  every_days: Int = 30,
) -> Int {
  var schedule = json
    .object()
    .object("about", json.object().put(subject, id))
    .put("title", "Service")
    .put("every_days", every_days)
    .put("blocks", blocks)
  if due_at is some(first) { schedule = schedule.put("due_at", first) }
  created(admin().post("/schedules", schedule.finish()))
}

pub fn service(schedule: Int) -> Reply { admin().post("/schedules/{schedule}/services", `{}`) }
pub fn retire(schedule: Int) -> Reply { admin().post("/schedules/{schedule}/retire", "") }

// `record` is "job_id", "schedule_id" or "calibration_id".
pub fn waive(
  record: Str,
  id: Int,
  position: Int,
  lasts: Duration = 12h,
  client: TestClient = admin(),
) -> Reply {
  waiver = json
    .object()
    .object("about", json.object().put(record, id))
    .put("position_id", position)
    .put("until", Clock.now() + lasts)
    .put("reason", "Good for one more night")
  client.post("/waivers", waiver.finish())
}

pub fn withdraw(waiver: Int, client: TestClient = admin()) -> Reply {
  client.post("/waivers/{waiver}/withdraw", "")
}

pub fn waiver_statuses() -> List<Text> { texts(admin().get("/waivers"), "items", "status") }

// Closes the checks that a swap created, and calibrates the parts that it installed.
pub fn commission(report: Reply) {
  for installation in ids(report, "installed") { _ = created(calibrate(installation)) }
  for at, kind in texts(report, "new_checks", "kind") {
    if kind == "check" {
      expect finish(report.int_at("new_checks.{at}.id")).status() == 200
    }
  }
}

// ## Readiness

pub fn readiness(telescope: Int, until: Moment? = none, client: TestClient = admin()) -> Reply {
  query = until.map(time => "?until={time}") else ""
  client.get("/telescopes/{telescope}/readiness{query}")
}

// This is empty just if the telescope is ready, since `findings` checks `ready` against it.
pub fn blockers(telescope: Int, until: Moment? = none) -> List<Text> {
  findings(readiness(telescope, until), "blockers")
}

pub fn waived(telescope: Int, until: Moment? = none) -> List<Text> {
  findings(readiness(telescope, until), "waived")
}

// Returns each entry of readiness's "blockers" or "waived", as its reason and its record's id, and
// then "by" and the id of any waiver, or "from" and any `blocks_from`.
pub fn findings(reply: Reply, list: Str) -> List<Text> {
  expect reply.json_at("ready") == "{reply.int_at("blockers.size") == 0}"
  entries = json.parse(reply.json_at(list))
  List.filled_by(reply.int_at("{list}.size"), i => {
    reason = reply.text_at("{list}.{i}.reason")
    record = match reason {
      "open_fault" | "open_check" => " {reply.int_at("{list}.{i}.job.id")}"
      "overdue_schedule" => " {reply.int_at("{list}.{i}.schedule.id")}"
      "calibration_expired" => " {reply.int_at("{list}.{i}.calibration.id")}"
      else => ""
    }

    waiver = if list == "waived" { " by {reply.int_at("waived.{i}.waiver.id")}" } else { "" }
    from = entries.root().item(i).at("blocks_from").opt_text().map(time => " from {time}") else ""
    "{reason}{record}{waiver}{from}"
  })
}
