// Runs generated work on the server and on a plain model of SPEC.md and NOTES.md, and compares what
// each says. The model has no installations. It just wipes a position's slate at each removal.
import json
import keys
import time
import server/scenarios { Reply, wait }
import ./crew {
  Move, admin, calibrate, created, finish, new_fault, new_part, new_position, new_schedule,
  new_telescope, swap_parts, with_server,
}

with scenarios, Keys, keys.KeyChecks = crew.test_keys()

// ## What can happen

// These are created in order, so that each one's id is its place here.
table Place | id: Int | telescope: Int | model: Str {
  cooler    | 1       | 1              | "pump"
  drive     | 2       | 1              | "motor"
  chiller   | 3       | 2              | "pump"
}

table Piece | id: Int | model: Str {
  pump_a    | 1       | "pump"
  pump_b    | 2       | "pump"
  motor     | 3       | "motor"
}

const day_0 = time.parse("2027-03-01T09:00:00Z") else panic("it's a valid time")

// The model counts whole days. Requests take a moment too, so a deadline has passed on its day.
table Span | days: Int {
  day      | 1
  two_days | 2
  week     | 7
}

type Owner = piece(Piece) | place(Place)
type Setting = has_check | needs_calibration | may_be_empty | takes_any_model
data Edit { place: Place, remove: Piece?, install: Piece? }

// This picks one of the open jobs, the schedules, the records or the waivers, counting round.
type Pick = Int where 0 <= it < 8

type Action =
  | move(Piece, Place?)    // to a position or the store, with whatever removals that needs
  | any_swap(Edit, Edit?)  // which is seldom possible
  | reseat_all             // which leaves checks open at several positions at once
  | fault(Owner, blocks: Bool)
  | close(Pick)
  | schedule(Owner, every: Span, is_overdue: Bool, blocks: Bool)
  | service(Pick)
  | retire(Pick)
  | calibrate(Place, lasts: Span?)
  | calibrate_naming(Place, Place?, Piece?)  // which are often the wrong position or part
  | finish_work(Place)
  | change(Place, Setting, Bool)
  | waive(Pick, Place, Span)  // which is often the wrong position
  | waive_all(Place, Span)
  | withdraw(Pick)
  | wait(Span)

type Actions = List<Action> where it.size <= 24

// ## The model

// A check, or a job to calibrate, is owned by its position until the part is removed.
data Job { id: Int, kind: Text, owner: Owner, blocks: Bool = true }

fn Job.calibrates(self, place: Place) -> Bool { @kind == "calibration" and @owner == :place(place) }

data Schedule {
  id: Int,
  owner: Owner,
  every: Span,
  due_day: Int,
  blocks: Bool,
  is_retired: Bool = false,
}

data Calibration { id: Int, end_day: Int? }
data Slot { piece: Piece? = none, installation: Int = 0, calibration: Calibration? = none }

type Record = job(Int) | schedule(Int) | calibration(Int)

// A waiver ends an hour short of its last day, so it never ties with a due time or an expiry.
data Waiver { id: Int, record: Record, place: Place, end_day: Int, status: Text = "active" }

data Model {
  today: Int = 0,
  slots: List<Slot>,
  settings: Map<(Place, Setting), Bool> = Map(),
  open_jobs: List<Job> = [],
  logbooks: Map<Piece, List<Int>> = Map(),  // every job that each part has had, oldest first
  schedules: List<Schedule> = [],
  waivers: List<Waiver> = [],
}

fn Model.is_set(self, place: Place, setting: Setting) -> Bool {
  @settings.get((place, setting)) else false
}

fn Model.place_of(self, piece: Piece) -> Place? {
  Place.all.first_where(place => @slots[Int(place)].piece == piece)
}

fn Model.whereabouts(self, owner: Owner) -> Place? {
  match owner {
    :piece(piece) => @place_of(piece)
    :place(place) => place
  }
}

fn Model.fits(self, piece: Piece, place: Place) -> Bool {
  piece.model == place.model or @is_set(place, :takes_any_model)
}

// A part's logbook gets its own faults, and the checks that are opened where it's installed.
fn Model.open(edit self, job: Job) {
  @open_jobs.push(job)
  piece: Piece? = match job.owner {
    :piece(own) => own
    :place(place) => if job.kind == "fault" { none } else { @slots[Int(place)].piece }
  }

  if piece is some(logged) { @logbooks.get_or_insert(logged, []).push(job.id) }
}

fn Model.end_waivers(edit self, status: Str, is_affected: fn(Waiver) -> Bool) {
  for edit waiver in @waivers {
    if waiver.status == "active" and is_affected(waiver) { waiver.status = status }
  }
}

fn Model.resolve(edit self, record: Record) {
  @end_waivers("resolved", waiver => waiver.record == record)
}

fn Model.pass(edit self, days: Int) {
  today = @today + days
  @today = today
  @end_waivers("expired", waiver => waiver.end_day <= today)
}

// Returns the model after the swap, but for its new checks, or none if the swap is impossible.
fn Model.after(self, edits: [Edit]) -> Model? {
  var next = copy self
  for change in edits {
    if edits.count(other => other.place == change.place) > 1 { return none }
    if change.remove is none and change.install is none { return none }
    piece = change.remove else continue
    if next.place_of(piece) != change.place { return none }
    next.slots[Int(change.place)] = Slot {}
    next.open_jobs.retain(job => job.kind == "fault" or job.owner != :place(change.place))
  }

  for change in edits {
    piece = change.install else continue
    if next.place_of(piece) is not none or not @fits(piece, change.place) { return none }
    if next.slots[Int(change.place)].piece is not none { return none }
    next.slots[Int(change.place)] = Slot { piece }
  }

  next.end_waivers("voided", waiver => edits.any(change => change.place == waiver.place))
  next
}

// Returns the kinds of job that a part gets when it's put in here.
fn Model.checks_at(self, place: Place) -> List<Text> {
  var kinds = List<Text>()
  if @is_set(place, :has_check) { kinds.push("check") }
  if @is_set(place, :needs_calibration) { kinds.push("calibration") }
  kinds
}

fn Model.has_expired(self, calibration: Calibration) -> Bool {
  calibration.end_day is some(end) and end <= @today
}

// The records that someone might try to waive.
fn Model.records(self) -> List<Record> {
  @open_jobs.map(job => Record.job(job.id))
    + @slots.filter_map(slot => Record.calibration(try slot.calibration?.id))
    + @schedules.map(schedule => Record.schedule(schedule.id))
}

fn Model.may_waive(self, record: Record, place: Place, end_day: Int) -> Bool {
  match record {
    :job(id) => @open_jobs.any(job => {
      job.id == id and job.blocks and job.kind != "calibration" and @whereabouts(job.owner) == place
    })
    :schedule(id) => @schedules.any(one => {
      one.id == id
        and one.blocks
        and not one.is_retired
        and one.due_day < end_day
        and @whereabouts(one.owner) == place
    })
    :calibration(id) => @is_set(place, :needs_calibration)
      and @slots[Int(place)].calibration is some(latest)
      and latest.id == id
      and latest.end_day is some(expiry)
      and expiry < end_day
  }
}

// Returns a record's id, and then "by" and the id of its active waiver, if it has one.
fn Model.label(self, record: Record) -> Text {
  id = match record {
    :job(id) | :schedule(id) | :calibration(id) => id
  }

  waiver =
    @waivers.first_where(one => one.record == record and one.status == "active") else return "{id}"
  "{id} by {waiver.id}"
}

// Returns all that would block at this position, whether or not it's waived.
fn Model.findings(self, place: Place) -> List<Text> {
  slot = @slots[Int(place)]
  var found = List<Text>()
  if slot.piece is none {
    if not @is_set(place, :may_be_empty) { found.push("empty_position") }
  } else if @is_set(place, :needs_calibration) {
    if slot.calibration is none { found.push("not_calibrated") }
    if slot.calibration is some(latest) and @has_expired(latest) {
      found.push("calibration_expired {@label(:calibration(latest.id))}")
    }
  }

  for job in @open_jobs {
    if not job.blocks or @whereabouts(job.owner) != place { continue }
    reason = if job.kind == "fault" { "open_fault" } else { "open_check" }
    found.push("{reason} {@label(:job(job.id))}")
  }

  for schedule in @schedules {
    if not schedule.blocks or schedule.is_retired or @today < schedule.due_day { continue }
    if @whereabouts(schedule.owner) == place {
      found.push("overdue_schedule {@label(:schedule(schedule.id))}")
    }
  }

  found.map(blocker => "{place.id} {blocker}")
}

// Lives through this many days with nothing recorded. Returns all that stops the telescope on any
// of them, with the first such day unless that's today, and all else that would have but for a
// waiver.
fn Model.outlook(self, telescope: Int, days: Int) -> (List<Text>, List<Text>) {
  places = Place.all.filter(place => place.telescope == telescope)
  var later = copy self, first_days = Map<Text, Int>(), waived = Set<Text>()
  for _ in 0..days {
    for finding in places.flat_map(place => later.findings(place)) {
      if finding.contains(" by ") {
        waived.add(finding)
      } else if not first_days.has(finding) {
        first_days[finding] = later.today
      }
    }

    later.pass(1)
  }

  blockers = first_days.map((blocker, day) => {
    if day == @today { copy blocker } else { "{blocker} from day {day}" }
  })

  (blockers, waived.keys().filter(one => not first_days.has(one.cut_text(" by ").0)))
}

// ## Acting on both

fn Model.swap(edit self, edits: [Edit]) {
  reply = swap_parts(edits.map(change => {
    Move { position_id: change.place.id, remove: change.remove?.id, install: change.install?.id }
  }))

  next = @after(edits) else {
    expect reply.status() is 400 | 409
    return
  }

  _ = created(reply)
  before = replace(edit self, next)

  // Only the ids of the new records are taken from the reply.
  var installed = 0, checks = 0
  for change in edits {
    if change.install is none { continue }
    @slots[Int(change.place)].installation = reply.int_at("installed.{installed}.id")
    installed += 1
    for kind in @checks_at(change.place) {
      id = reply.int_at("new_checks.{checks}.id")
      @open(Job { id, kind, owner: :place(change.place) })
      checks += 1
    }
  }

  @compare_report(before, edits, reply)
}

fn Model.move(edit self, piece: Piece, to: Place?) {
  var edits = List<Edit>()
  if to is some(place) {
    edits.push(Edit { place, remove: @slots[Int(place)].piece, install: piece })
  }

  if @place_of(piece) is some(place) and place != to {
    edits.push(Edit { place, remove: piece, install: none })
  }

  if not edits.is_empty() { @swap(edits) }
}

fn Model.close(edit self, job: Job) {
  is_allowed = job.kind != "calibration"
  expect finish(job.id).status() == if is_allowed { 200 } else { 409 }
  if not is_allowed { return }
  @open_jobs.retain(other => other.id != job.id)
  @resolve(:job(job.id))
}

fn Model.service(edit self, at: Int) {
  edit schedule = @schedules[at]
  expect crew.service(schedule.id).status() == if schedule.is_retired { 409 } else { 201 }
  if not schedule.is_retired { schedule.due_day = @today + schedule.every.days }
  @resolve(:schedule(@schedules[at].id))
}

fn Model.retire(edit self, at: Int) {
  edit schedule = @schedules[at]
  expect crew.retire(schedule.id).status() == if schedule.is_retired { 409 } else { 200 }
  schedule.is_retired = true
  @resolve(:schedule(@schedules[at].id))
}

fn Model.calibrate(
  edit self,
  place: Place,
  lasts: Span?,
  named_place: Place? = none,
  named_piece: Piece? = none,
) {
  edit slot = @slots[Int(place)]
  if slot.piece is none { return }
  until = lasts.map(span => "{Clock.now() + 24h * span.days}")
  reply = calibrate(slot.installation, until, named_place?.id, named_piece?.id)
  if not [none, some(place)].has(named_place) or not [none, slot.piece].has(named_piece) {
    expect crew.is_conflict(reply, "not_there")
    return
  }

  id = created(reply)
  latest = Calibration { id, end_day: lasts.map(span => @today + span.days) }
  if replace(edit slot.calibration, latest) is some(earlier) { @resolve(:calibration(earlier.id)) }
  @open_jobs.retain(job => not job.calibrates(place))
}

// Does every job and service that the server lists at this position, apart from a calibration.
fn Model.finish_work(edit self, place: Place) {
  jobs = @open_jobs.filter(job => @whereabouts(job.owner) == place)
  expect crew.ids(admin().get("/jobs?state=open&at_position_id={place.id}"), "items")
    == jobs.map(job => job.id)
  for job in jobs { @close(job) }

  here = @schedules.filter(one => not one.is_retired and @whereabouts(one.owner) == place)
  ids = here.map(schedule => schedule.id)
  expect crew.ids(admin().get("/schedules?at_position_id={place.id}"), "items") == ids
  for at in 0..@schedules.size {
    if ids.has(@schedules[at].id) { @service(at) }
  }
}

fn Model.change(edit self, place: Place, setting: Setting, is_on: Bool) {
  checks: List<Str> = if is_on { ["Test"] } else { [] }
  models: List<Str> = if is_on { ["pump", "motor"] } else { [place.model] }
  patch = match setting {
    :has_check => json.object().put("checks", checks)
    :takes_any_model => json.object().put("accepts", models)
    :needs_calibration | :may_be_empty => json.object().put(setting.name, is_on)
  }

  var next = copy self
  next.settings[(place, setting)] = is_on
  is_allowed = not (@slots[Int(place)].piece is some(piece) and not next.fits(piece, place))
  status = admin().patch("/positions/{place.id}", patch.finish()).status()
  expect status == if is_allowed { 200 } else { 409 }
  if is_allowed {
    self = next
    @follow_setting(place)
  }
}

// After any change, a position has a job to calibrate just if it needs a calibration and has had
// none since its part was put in.
fn Model.follow_setting(edit self, place: Place) {
  slot = @slots[Int(place)]
  if slot.piece is none { return }
  if not @is_set(place, :needs_calibration) {
    @open_jobs.retain(job => not job.calibrates(place))
  } else if slot.calibration is none and not @open_jobs.any(job => job.calibrates(place)) {
    // Only the new job's id is taken from the server.
    id = crew.ids(admin().get("/jobs?state=open"), "items").last() else 0
    @open(Job { id, kind: "calibration", owner: :place(place) })
  }
}

fn Model.waive(edit self, record: Record, place: Place, lasts: Span) {
  (field, id) = match record {
    :job(job) => ("job_id", job)
    :schedule(schedule) => ("schedule_id", schedule)
    :calibration(calibration) => ("calibration_id", calibration)
  }

  reply = crew.waive(field, id, place.id, 24h * lasts.days - 1h)
  end_day = @today + lasts.days
  if not @may_waive(record, place, end_day) {
    expect crew.is_conflict(reply, "not_waivable")
    return
  }

  @end_waivers("replaced", waiver => waiver.record == record)
  @waivers.push(Waiver { id: created(reply), record, place, end_day })
}

fn Model.withdraw(edit self, id: Int) {
  is_active = @waivers.any(waiver => waiver.id == id and waiver.status == "active")
  expect crew.withdraw(id).status() == if is_active { 200 } else { 409 }
  @end_waivers("withdrawn", waiver => waiver.id == id)
}

fn Owner.subject(self) -> (Text, Int) {
  match self {
    :piece(piece) => ("part_id", piece.id)
    :place(place) => ("position_id", place.id)
  }
}

fn Model.act(edit self, action: Action) {
  match action {
    :move(piece, to) => @move(piece, to)
    :any_swap(first, second) => @swap([some(first), second].filter_map(change => change))
    :reseat_all => {
      edits = Piece.all.filter_map(piece => {
        Edit { place: try @place_of(piece), remove: piece, install: piece }
      })

      if not edits.is_empty() { @swap(edits) }
    }
    :fault(owner, blocks) => {
      (subject, id) = owner.subject()
      @open(Job { id: new_fault(subject, id, blocks), kind: "fault", owner, blocks })
    }
    :close(pick) => if not @open_jobs.is_empty() { @close(@open_jobs[pick % @open_jobs.size]) }
    :schedule(owner, span, is_overdue, blocks) => {
      (subject, subject_id) = owner.subject()
      due_at: Text? = if is_overdue { time.format(day_0) } else { none }
      id = new_schedule(subject, subject_id, due_at, blocks, span.days)
      due_day = if is_overdue { 0 } else { @today + span.days }
      @schedules.push(Schedule { id, owner, every: span, due_day, blocks })
    }
    :service(pick) => @service(pick % @schedules.size)
    :retire(pick) => @retire(pick % @schedules.size)
    :calibrate(place, lasts) => @calibrate(place, lasts)
    :calibrate_naming(place, named_place, named_piece) =>
      @calibrate(place, none, named_place, named_piece)
    :finish_work(place) => @finish_work(place)
    :change(place, setting, is_on) => @change(place, setting, is_on)
    :waive(pick, place, lasts) => {
      records = @records()
      @waive(records[pick % records.size], place, lasts)
    }
    :waive_all(place, lasts) => for record in @records() { @waive(record, place, lasts) }
    :withdraw(pick) => if not @waivers.is_empty() { @withdraw(@waivers[pick % @waivers.size].id) }
    :wait(span) => {
      wait(24h * span.days)
      @pass(span.days)
    }
  }
}

// ## Comparing

// Replaces any `blocks_from` with its day. A waiver ends an hour short of the day that it counts
// as.
fn in_days(finding: Str) -> Text {
  (blocker, from) = finding.cut_text(" from ")
  start = time.parse(from else return copy finding) else panic("it's a valid time")
  "{blocker} from day {(start + 1h - day_0).seconds() / 86_400}"
}

fn findings_in(reply: Reply, list: Str) -> List<Text> {
  found = crew.findings(reply, list).map(finding => in_days(finding))
  List.filled_by(found.size, i => "{reply.int_at("{list}.{i}.position_id")} {found[i]}")
}

// Returns some fields of each record in one of a reply's lists, with 0 for one that's left out.
fn rows_in(reply: Reply, list: Str, fields: [Str]) -> List<Text> {
  records = json.parse(reply.json_at(list))
  List.filled_by(reply.int_at("{list}.size"), i => {
    record = records.root().item(i)
    fields
      .map(field => record.at(field).as_text() else "{record.at(field).opt_int() else 0}")
      .join(" ")
  })
}

const job_fields: [Str] = ["id", "kind", "at_position_id", "at_telescope_id"]
const schedule_fields: [Str] = ["id", "at_position_id", "at_telescope_id"]

fn Model.location(self, owner: Owner) -> Text {
  place = @whereabouts(owner) else return "0 0"
  "{place.id} {place.telescope}"
}

fn Model.job_rows(self, is_wanted: fn(Job) -> Bool) -> List<Text> {
  @open_jobs.filter(is_wanted).map(job => "{job.id} {job.kind} {@location(job.owner)}")
}

fn Model.schedule_rows(self, is_wanted: fn(Owner) -> Bool) -> List<Text> {
  wanted = @schedules.filter(schedule => not schedule.is_retired and is_wanted(schedule.owner))
  wanted.map(schedule => "{schedule.id} {@location(schedule.owner)}")
}

// Compares all of a swap's report. `self` is the model after the swap.
fn Model.compare_report(self, before: Model, edits: [Edit], report: Reply) {
  pairing = ["position_id", "part_id"]
  expect rows_in(report, "removed", pairing).sorted()
    == edits.filter_map(one => one.remove.map(piece => "{one.place.id} {piece.id}")).sorted()
  expect rows_in(report, "installed", pairing)
    == edits.filter_map(one => one.install.map(piece => "{one.place.id} {piece.id}"))

  moved = edits.filter_map(one => one.remove) + edits.filter_map(one => one.install)
  for (list, owners) in [
    ("traveled", moved.map(piece => Owner.piece(piece))),
    ("stayed", edits.map(one => Owner.place(one.place))),
  ] {
    expect rows_in(report, "{list}.jobs", job_fields)
      == @job_rows(job => job.kind == "fault" and owners.has(job.owner))
    expect rows_in(report, "{list}.schedules", schedule_fields)
      == @schedule_rows(owner => owners.has(owner))
  }

  voided = edits.filter_map(one => before.slots[Int(one.place)].calibration?.id)
  expect rows_in(report, "voided_calibrations", ["id", "status"])
    == voided.sorted().map(id => "{id} voided")

  ended = @waivers.filter(waiver => not before.waivers.has(waiver))
  expect rows_in(report, "voided_waivers", ["id", "status"]) == ended.map(one => "{one.id} voided")

  canceled = before.open_jobs.filter(job => not @open_jobs.has(job))
  expect rows_in(report, "canceled_checks", ["id", "state"])
    == canceled.map(job => "{job.id} canceled")
  expect rows_in(report, "new_checks", job_fields)
    == @job_rows(job => not before.open_jobs.has(job))
}

// Readiness doesn't show what's in the store, or what doesn't block, so this compares the lists.
fn Model.compare_lists(self) {
  expect rows_in(admin().get("/parts"), "items", ["position_id"])
    == Piece.all.map(piece => "{@place_of(piece)?.id else 0}")
  expect rows_in(admin().get("/jobs?state=open"), "items", job_fields) == @job_rows(_ => true)

  schedules = admin().get("/schedules")
  expect rows_in(schedules, "items", schedule_fields) == @schedule_rows(_ => true)
  for i, schedule in @schedules.filter(one => not one.is_retired) {
    day = time.format(day_0 + 24h * schedule.due_day)
    expect schedules.text_at("items.{i}.due_at").starts_with(day.first_bytes(10))
  }

  calibrations = rows_in(admin().get("/calibrations"), "items", ["id", "status"])
  valid = @slots.filter_map(slot => slot.calibration).filter(one => not @has_expired(one))
  expect calibrations.filter(row => row.ends_with("valid")).sorted()
    == valid.map(one => "{one.id} valid").sorted()
}

// Reads a list in short pages, so that most need several.
fn every_id(path: Str) -> List<Int> {
  var found = List<Int>(), after = ""
  loop {
    page = admin().get("{path}&limit=3&after={after.percent_encode()}")
    found.append(crew.ids(page, "items"))
    after = json.parse(page.body).at("next").opt_text() else return found
  }
}

fn Model.compare_logbooks(self) {
  for piece in Piece.all {
    expect every_id("/jobs?part_id={piece.id}") == (@logbooks.get(piece) else [])
  }
}

fn Model.compare_waivers(self) {
  for status in ["active", "expired", "withdrawn", "replaced", "resolved", "voided"] {
    expect every_id("/waivers?status={status}")
      == @waivers.filter(waiver => waiver.status == status).map(waiver => waiver.id)
  }

  expect every_id("/waivers?telescope_id=1")
    == @waivers.filter(waiver => waiver.place.telescope == 1).map(waiver => waiver.id)
}

fn Model.compare_readiness(self) {
  for telescope in 1..=2 {
    reply = admin().get("/telescopes/{telescope}/readiness")
    places = Place.all.filter(place => place.telescope == telescope)
    all = places.flat_map(place => @findings(place))
    (waived, expected) =
      (all.filter(one => one.contains(" by ")), all.filter(one => not one.contains(" by ")))
    expect findings_in(reply, "blockers").sorted() == expected.sorted()
    expect findings_in(reply, "waived").sorted() == waived.sorted()
    expect reply.json_at("ready") == "{expected.is_empty()}"
  }
}

// Asks until two hours short of the span, which is before anything of its last day has happened.
fn Model.compare_outlook(self, span: Span) {
  for telescope in 1..=2 {
    until = Clock.now() + 24h * span.days - 2h
    reply = admin().get("/telescopes/{telescope}/readiness?until={until}")
    (blockers, waived) = @outlook(telescope, span.days)
    expect findings_in(reply, "blockers").sorted() == blockers.sorted()
    expect findings_in(reply, "waived").sorted() == waived.sorted()
  }
}

// Starts with both telescopes ready, so that every action has something to spoil.
fn set_up() -> Model {
  for name in ["Antu", "Yepun"] { _ = new_telescope(name) }
  for piece in Piece.all { _ = new_part(piece.model, piece.name) }
  for place in Place.all { _ = new_position(place.telescope, place.name, place.model) }

  var model = Model { slots: List.filled(Place.all.size, Slot {}) }
  actions: List<Action> = [
    :change(:cooler, :has_check, true),
    :change(:cooler, :needs_calibration, true),
    :change(:drive, :needs_calibration, true),
    :move(:pump_a, :cooler),
    :move(:motor, :drive),
    :move(:pump_b, :chiller),
    :calibrate(:cooler, none),
    :calibrate(:drive, :week),
    :finish_work(:cooler),
    :schedule(:piece(:pump_a), :two_days, false, true),
    :schedule(:piece(:pump_a), :week, false, true),
    :schedule(:place(:cooler), :week, false, true),
  ]

  for action in actions { model.act(action) }
  expect Place.all.all(place => model.findings(place).is_empty())
  model
}

fn compare_after_each(actions: [Action]) {
  with_server(() => {
    var model = set_up()
    for action in actions {
      model.act(action)
      model.compare_readiness()
      model.compare_outlook(:two_days)
      model.compare_outlook(:week)
    }

    model.compare_lists()
    model.compare_logbooks()
    model.compare_waivers()
  })
}

test "the server agrees with a plain model of the spec" (actions: Actions) {
  set_time_limit(5m)
  compare_after_each(actions)
}

test "it agrees whichever position and part a calibration names" {
  set_time_limit(5m)
  places: List<Place?> = Place.all.map(place => some(place)) + [none]
  pieces: List<Piece?> = Piece.all.map(piece => some(piece)) + [none]

  // The pumps change places first, so each has been in the position that's wrong for it.
  var actions: List<Action> = [:move(:pump_a, :chiller), :move(:pump_b, :cooler), :reseat_all]
  calibrated = each(Place.all)
  for place in places {
    for piece in pieces { actions.push(:calibrate_naming(calibrated, place, piece)) }
  }

  compare_after_each(actions)
}

// Actions of every kind seldom meet at one position, so these all happen at the cooler.
table Turn     | action: Action {
  turn_off     | :change(:cooler, :needs_calibration, false)
  turn_on      | :change(:cooler, :needs_calibration, true)
  change_other | :change(:cooler, :may_be_empty, true)
  put_in       | :move(:pump_a, :cooler)
  take_out     | :move(:pump_a, none)
  calibrate    | :calibrate(:cooler, :day)
  expire       | :wait(:day)
}

type Turns = List<Turn> where it.size <= 12

test "it agrees however a position's need of a calibration changes" (turns: Turns) {
  set_time_limit(5m)
  compare_after_each([Action.reseat_all] + turns.map(turn => turn.action))
}

// Likewise, these are what can happen around waivers at the cooler.
table Night      | action: Action {
  waive_briefly  | :waive_all(:cooler, :day)
  waive_for_long | :waive_all(:cooler, :week)
  withdraw       | :withdraw(1)
  fault          | :fault(:piece(:pump_a), true)
  finish_work    | :finish_work(:cooler)
  retire         | :retire(0)
  calibrate      | :calibrate(:cooler, :day)
  turn_off       | :change(:cooler, :needs_calibration, false)
  turn_on        | :change(:cooler, :needs_calibration, true)
  move_away      | :move(:pump_a, :chiller)
  put_in         | :move(:pump_a, :cooler)
  wait           | :wait(:two_days)
}

type Nights = List<Night> where it.size <= 10

test "it agrees however a position's waivers end" (nights: Nights) {
  set_time_limit(5m)
  first: List<Night> = [:fault, :calibrate, :waive_for_long]
  compare_after_each((first + nights).map(night => night.action))
}
