// Runs generated work on the server and on a plain model of SPEC.md and NOTES.md, and compares what
// each says. The model has no installations. It just wipes a position's slate at each removal.
import json
import keys
import time
import server/scenarios { Reply, wait }
import ./crew {
  Move, admin, calibrate, created, finish, new_fault, new_part, new_position, new_schedule,
  new_telescope, swap_parts, with_server,
}

with scenarios, Keys, keys.KeyChecks = crew.test_keys()

// ## What can happen

// These are created in order, so that each one's id is its place here.
table Place | id: Int | telescope: Int | model: Str {
  cooler    | 1       | 1              | "pump"
  drive     | 2       | 1              | "motor"
  chiller   | 3       | 2              | "pump"
}

table Piece | id: Int | model: Str {
  pump_a    | 1       | "pump"
  pump_b    | 2       | "pump"
  motor     | 3       | "motor"
}

const day_0 = time.parse("2027-03-01T09:00:00Z") else panic("it's a valid time")

// The model counts whole days. Requests take a moment too, so a deadline has passed on its day.
table Span | days: Int {
  day      | 1
  two_days | 2
  week     | 7
}

type Owner = piece(Piece) | place(Place)
type Setting = has_check | needs_calibration | may_be_empty | takes_any_model
data Edit { place: Place, remove: Piece?, install: Piece? }

// This picks one of the open jobs, or one of the schedules, counting round.
type Pick = Int where 0 <= it < 8

type Action =
  | move(Piece, Place?)    // to a position or the store, with whatever removals that needs
  | any_swap(Edit, Edit?)  // which is seldom possible
  | reseat_all             // which leaves checks open at several positions at once
  | fault(Owner, blocks: Bool)
  | close(Pick)
  | schedule(Owner, every: Span, is_overdue: Bool, blocks: Bool)
  | service(Pick)
  | retire(Pick)
  | calibrate(Place, lasts: Span?)
  | finish_work(Place)
  | change(Place, Setting, Bool)
  | wait(Span)

type Actions = List<Action> where it.size <= 24

// ## The model

// A check, or a job to calibrate, is owned by its position until the part is removed.
data Job { id: Int, kind: Text, owner: Owner, blocks: Bool = true }

fn Job.calibrates(self, place: Place) -> Bool { @kind == "calibration" and @owner == :place(place) }

data Schedule {
  id: Int,
  owner: Owner,
  every: Span,
  due_day: Int,
  blocks: Bool,
  is_retired: Bool = false,
}

data Calibration { id: Int, end_day: Int? }
data Slot { piece: Piece? = none, installation: Int = 0, calibration: Calibration? = none }

data Model {
  today: Int = 0,
  slots: List<Slot>,
  settings: Map<(Place, Setting), Bool> = Map(),
  open_jobs: List<Job> = [],
  logbooks: Map<Piece, List<Int>> = Map(),  // every job that each part has had, oldest first
  schedules: List<Schedule> = [],
}

fn Model.is_set(self, place: Place, setting: Setting) -> Bool {
  @settings.get((place, setting)) else false
}

fn Model.place_of(self, piece: Piece) -> Place? {
  Place.all.first_where(place => @slots[Int(place)].piece == piece)
}

fn Model.whereabouts(self, owner: Owner) -> Place? {
  match owner {
    :piece(piece) => @place_of(piece)
    :place(place) => place
  }
}

fn Model.fits(self, piece: Piece, place: Place) -> Bool {
  piece.model == place.model or @is_set(place, :takes_any_model)
}

// A part's logbook gets its own faults, and the checks that are opened where it's installed.
fn Model.open(edit self, job: Job) {
  @open_jobs.push(job)
  piece: Piece? = match job.owner {
    :piece(own) => own
    :place(place) => if job.kind == "fault" { none } else { @slots[Int(place)].piece }
  }

  if piece is some(logged) { @logbooks.get_or_insert(logged, []).push(job.id) }
}

// Returns the model after the swap, but for its new checks, or none if the swap is impossible.
fn Model.after(self, edits: [Edit]) -> Model? {
  var next = copy self
  for change in edits {
    if edits.count(other => other.place == change.place) > 1 { return none }
    if change.remove is none and change.install is none { return none }
    piece = change.remove else continue
    if next.place_of(piece) != change.place { return none }
    next.slots[Int(change.place)] = Slot {}
    next.open_jobs.retain(job => job.kind == "fault" or job.owner != :place(change.place))
  }

  for change in edits {
    piece = change.install else continue
    if next.place_of(piece) is not none or not @fits(piece, change.place) { return none }
    if next.slots[Int(change.place)].piece is not none { return none }
    next.slots[Int(change.place)] = Slot { piece }
  }

  next
}

// Returns the kinds of job that a part gets when it's put in here.
fn Model.checks_at(self, place: Place) -> List<Text> {
  var kinds = List<Text>()
  if @is_set(place, :has_check) { kinds.push("check") }
  if @is_set(place, :needs_calibration) { kinds.push("calibration") }
  kinds
}

fn Model.has_expired(self, calibration: Calibration) -> Bool {
  calibration.end_day is some(end) and end <= @today
}

fn Model.blockers(self, place: Place) -> List<Text> {
  slot = @slots[Int(place)]
  var found = List<Text>()
  if slot.piece is none {
    if not @is_set(place, :may_be_empty) { found.push("empty_position") }
  } else if @is_set(place, :needs_calibration) {
    if slot.calibration is none { found.push("not_calibrated") }
    if slot.calibration is some(latest) and @has_expired(latest) {
      found.push("calibration_expired {latest.id}")
    }
  }

  for job in @open_jobs {
    if not job.blocks or @whereabouts(job.owner) != place { continue }
    found.push(if job.kind == "fault" { "open_fault {job.id}" } else { "open_check {job.id}" })
  }

  for schedule in @schedules {
    if not schedule.blocks or schedule.is_retired or @today < schedule.due_day { continue }
    if @whereabouts(schedule.owner) == place { found.push("overdue_schedule {schedule.id}") }
  }

  found.map(blocker => "{place.id} {blocker}")
}

// ## Acting on both

fn Model.swap(edit self, edits: [Edit]) {
  reply = swap_parts(edits.map(change => {
    Move { position_id: change.place.id, remove: change.remove?.id, install: change.install?.id }
  }))

  next = @after(edits) else {
    expect reply.status() is 400 | 409
    return
  }

  _ = created(reply)
  before = replace(edit self, next)

  // Only the ids of the new records are taken from the reply.
  var installed = 0, checks = 0
  for change in edits {
    if change.install is none { continue }
    @slots[Int(change.place)].installation = reply.int_at("installed.{installed}.id")
    installed += 1
    for kind in @checks_at(change.place) {
      id = reply.int_at("new_checks.{checks}.id")
      @open(Job { id, kind, owner: :place(change.place) })
      checks += 1
    }
  }

  @compare_report(before, edits, reply)
}

fn Model.move(edit self, piece: Piece, to: Place?) {
  var edits = List<Edit>()
  if to is some(place) {
    edits.push(Edit { place, remove: @slots[Int(place)].piece, install: piece })
  }

  if @place_of(piece) is some(place) and place != to {
    edits.push(Edit { place, remove: piece, install: none })
  }

  if not edits.is_empty() { @swap(edits) }
}

fn Model.close(edit self, job: Job) {
  is_allowed = job.kind != "calibration"
  expect finish(job.id).status() == if is_allowed { 200 } else { 409 }
  if is_allowed { @open_jobs.retain(other => other.id != job.id) }
}

fn Model.service(edit self, at: Int) {
  edit schedule = @schedules[at]
  expect crew.service(schedule.id).status() == if schedule.is_retired { 409 } else { 201 }
  if not schedule.is_retired { schedule.due_day = @today + schedule.every.days }
}

fn Model.retire(edit self, at: Int) {
  edit schedule = @schedules[at]
  expect crew.retire(schedule.id).status() == if schedule.is_retired { 409 } else { 200 }
  schedule.is_retired = true
}

fn Model.calibrate(edit self, place: Place, lasts: Span?) {
  edit slot = @slots[Int(place)]
  if slot.piece is none { return }
  until = lasts.map(span => "{Clock.now() + 24h * span.days}")
  id = created(calibrate(slot.installation, until))
  slot.calibration = Calibration { id, end_day: lasts.map(span => @today + span.days) }
  @open_jobs.retain(job => not job.calibrates(place))
}

// Does every job and service that the server lists at this position, apart from a calibration.
fn Model.finish_work(edit self, place: Place) {
  jobs = @open_jobs.filter(job => @whereabouts(job.owner) == place)
  expect crew.ids(admin().get("/jobs?state=open&at_position_id={place.id}"), "items")
    == jobs.map(job => job.id)
  for job in jobs { @close(job) }

  here = @schedules.filter(one => not one.is_retired and @whereabouts(one.owner) == place)
  ids = here.map(schedule => schedule.id)
  expect crew.ids(admin().get("/schedules?at_position_id={place.id}"), "items") == ids
  for at in 0..@schedules.size {
    if ids.has(@schedules[at].id) { @service(at) }
  }
}

fn Model.change(edit self, place: Place, setting: Setting, is_on: Bool) {
  checks: List<Str> = if is_on { ["Test"] } else { [] }
  models: List<Str> = if is_on { ["pump", "motor"] } else { [place.model] }
  patch = match setting {
    :has_check => json.object().put("checks", checks)
    :takes_any_model => json.object().put("accepts", models)
    :needs_calibration | :may_be_empty => json.object().put(setting.name, is_on)
  }

  var next = copy self
  next.settings[(place, setting)] = is_on
  is_allowed = not (@slots[Int(place)].piece is some(piece) and not next.fits(piece, place))
  status = admin().patch("/positions/{place.id}", patch.finish()).status()
  expect status == if is_allowed { 200 } else { 409 }
  if is_allowed {
    self = next
    @follow_setting(place)
  }
}

// After any change, a position has a job to calibrate just if it needs a calibration and has had
// none since its part was put in.
fn Model.follow_setting(edit self, place: Place) {
  slot = @slots[Int(place)]
  if slot.piece is none { return }
  if not @is_set(place, :needs_calibration) {
    @open_jobs.retain(job => not job.calibrates(place))
  } else if slot.calibration is none and not @open_jobs.any(job => job.calibrates(place)) {
    // Only the new job's id is taken from the server.
    id = crew.ids(admin().get("/jobs?state=open"), "items").last() else 0
    @open(Job { id, kind: "calibration", owner: :place(place) })
  }
}

fn Owner.subject(self) -> (Text, Int) {
  match self {
    :piece(piece) => ("part_id", piece.id)
    :place(place) => ("position_id", place.id)
  }
}

fn Model.act(edit self, action: Action) {
  match action {
    :move(piece, to) => @move(piece, to)
    :any_swap(first, second) => @swap([some(first), second].filter_map(change => change))
    :reseat_all => {
      edits = Piece.all.filter_map(piece => {
        Edit { place: try @place_of(piece), remove: piece, install: piece }
      })

      if not edits.is_empty() { @swap(edits) }
    }
    :fault(owner, blocks) => {
      (subject, id) = owner.subject()
      @open(Job { id: new_fault(subject, id, blocks), kind: "fault", owner, blocks })
    }
    :close(pick) => if not @open_jobs.is_empty() { @close(@open_jobs[pick % @open_jobs.size]) }
    :schedule(owner, span, is_overdue, blocks) => {
      (subject, subject_id) = owner.subject()
      due_at: Text? = if is_overdue { time.format(day_0) } else { none }
      id = new_schedule(subject, subject_id, due_at, blocks, span.days)
      due_day = if is_overdue { 0 } else { @today + span.days }
      @schedules.push(Schedule { id, owner, every: span, due_day, blocks })
    }
    :service(pick) => @service(pick % @schedules.size)
    :retire(pick) => @retire(pick % @schedules.size)
    :calibrate(place, lasts) => @calibrate(place, lasts)
    :finish_work(place) => @finish_work(place)
    :change(place, setting, is_on) => @change(place, setting, is_on)
    :wait(span) => {
      wait(24h * span.days)
      @today += span.days
    }
  }
}

// ## Comparing

fn findings_in(reply: Reply, list: Str) -> List<Text> {
  found = crew.findings(reply, list)
  List.filled_by(found.size, i => "{reply.int_at("{list}.{i}.position_id")} {found[i]}")
}

// Returns some fields of each record in one of a reply's lists, with 0 for one that's left out.
fn rows_in(reply: Reply, list: Str, fields: [Str]) -> List<Text> {
  records = json.parse(reply.json_at(list))
  List.filled_by(reply.int_at("{list}.size"), i => {
    record = records.root().item(i)
    fields
      .map(field => record.at(field).as_text() else "{record.at(field).opt_int() else 0}")
      .join(" ")
  })
}

const job_fields: [Str] = ["id", "kind", "at_position_id", "at_telescope_id"]
const schedule_fields: [Str] = ["id", "at_position_id", "at_telescope_id"]

fn Model.location(self, owner: Owner) -> Text {
  place = @whereabouts(owner) else return "0 0"
  "{place.id} {place.telescope}"
}

fn Model.job_rows(self, is_wanted: fn(Job) -> Bool) -> List<Text> {
  @open_jobs.filter(is_wanted).map(job => "{job.id} {job.kind} {@location(job.owner)}")
}

fn Model.schedule_rows(self, is_wanted: fn(Owner) -> Bool) -> List<Text> {
  wanted = @schedules.filter(schedule => not schedule.is_retired and is_wanted(schedule.owner))
  wanted.map(schedule => "{schedule.id} {@location(schedule.owner)}")
}

// Compares all of a swap's report. `self` is the model after the swap.
fn Model.compare_report(self, before: Model, edits: [Edit], report: Reply) {
  pairing = ["position_id", "part_id"]
  expect rows_in(report, "removed", pairing).sorted()
    == edits.filter_map(one => one.remove.map(piece => "{one.place.id} {piece.id}")).sorted()
  expect rows_in(report, "installed", pairing)
    == edits.filter_map(one => one.install.map(piece => "{one.place.id} {piece.id}"))

  moved = edits.filter_map(one => one.remove) + edits.filter_map(one => one.install)
  for (list, owners) in [
    ("traveled", moved.map(piece => Owner.piece(piece))),
    ("stayed", edits.map(one => Owner.place(one.place))),
  ] {
    expect rows_in(report, "{list}.jobs", job_fields)
      == @job_rows(job => job.kind == "fault" and owners.has(job.owner))
    expect rows_in(report, "{list}.schedules", schedule_fields)
      == @schedule_rows(owner => owners.has(owner))
  }

  voided = edits.filter_map(one => before.slots[Int(one.place)].calibration?.id)
  expect rows_in(report, "voided_calibrations", ["id", "status"])
    == voided.sorted().map(id => "{id} voided")

  canceled = before.open_jobs.filter(job => not @open_jobs.has(job))
  expect rows_in(report, "canceled_checks", ["id", "state"])
    == canceled.map(job => "{job.id} canceled")
  expect rows_in(report, "new_checks", job_fields)
    == @job_rows(job => not before.open_jobs.has(job))
}

// Readiness doesn't show what's in the store, or what doesn't block, so this compares the lists.
fn Model.compare_lists(self) {
  expect rows_in(admin().get("/parts"), "items", ["position_id"])
    == Piece.all.map(piece => "{@place_of(piece)?.id else 0}")
  expect rows_in(admin().get("/jobs?state=open"), "items", job_fields) == @job_rows(_ => true)

  schedules = admin().get("/schedules")
  expect rows_in(schedules, "items", schedule_fields) == @schedule_rows(_ => true)
  for i, schedule in @schedules.filter(one => not one.is_retired) {
    day = time.format(day_0 + 24h * schedule.due_day)
    expect schedules.text_at("items.{i}.due_at").starts_with(day.first_bytes(10))
  }

  calibrations = rows_in(admin().get("/calibrations"), "items", ["id", "status"])
  valid = @slots.filter_map(slot => slot.calibration).filter(one => not @has_expired(one))
  expect calibrations.filter(row => row.ends_with("valid")).sorted()
    == valid.map(one => "{one.id} valid").sorted()
}

// Reads a part's jobs in short pages, so that most parts need several.
fn jobs_of(piece: Piece) -> List<Int> {
  var found = List<Int>(), after = ""
  loop {
    page = admin().get("/jobs?part_id={piece.id}&limit=3&after={after.percent_encode()}")
    found.append(crew.ids(page, "items"))
    after = json.parse(page.body).at("next").opt_text() else return found
  }
}

fn Model.compare_logbooks(self) {
  for piece in Piece.all { expect jobs_of(piece) == (@logbooks.get(piece) else []) }
}

fn Model.compare_readiness(self) {
  for telescope in 1..=2 {
    reply = admin().get("/telescopes/{telescope}/readiness")
    places = Place.all.filter(place => place.telescope == telescope)
    expected = places.flat_map(place => @blockers(place))
    expect findings_in(reply, "blockers").sorted() == expected.sorted()
    expect reply.json_at("ready") == "{expected.is_empty()}"
  }
}

// Starts with both telescopes ready, so that every action has something to spoil.
fn set_up() -> Model {
  for name in ["Antu", "Yepun"] { _ = new_telescope(name) }
  for piece in Piece.all { _ = new_part(piece.model, piece.name) }
  for place in Place.all { _ = new_position(place.telescope, place.name, place.model) }

  var model = Model { slots: List.filled(Place.all.size, Slot {}) }
  actions: List<Action> = [
    :change(:cooler, :has_check, true),
    :change(:cooler, :needs_calibration, true),
    :change(:drive, :needs_calibration, true),
    :move(:pump_a, :cooler),
    :move(:motor, :drive),
    :move(:pump_b, :chiller),
    :calibrate(:cooler, none),
    :calibrate(:drive, :week),
    :finish_work(:cooler),
    :schedule(:piece(:pump_a), :two_days, false, true),
    :schedule(:piece(:pump_a), :week, false, true),
    :schedule(:place(:cooler), :week, false, true),
  ]

  for action in actions { model.act(action) }
  expect Place.all.all(place => model.blockers(place).is_empty())
  model
}

fn compare_after_each(actions: [Action]) {
  with_server(() => {
    var model = set_up()
    for action in actions {
      model.act(action)
      model.compare_readiness()
    }

    model.compare_lists()
    model.compare_logbooks()
  })
}

test "the server agrees with a plain model of the spec" (actions: Actions) {
  set_time_limit(5m)
  compare_after_each(actions)
}

// Actions of every kind seldom meet at one position, so these all happen at the cooler.
table Turn     | action: Action {
  turn_off     | :change(:cooler, :needs_calibration, false)
  turn_on      | :change(:cooler, :needs_calibration, true)
  change_other | :change(:cooler, :may_be_empty, true)
  put_in       | :move(:pump_a, :cooler)
  take_out     | :move(:pump_a, none)
  calibrate    | :calibrate(:cooler, :day)
  expire       | :wait(:day)
}

type Turns = List<Turn> where it.size <= 12

test "it agrees however a position's need of a calibration changes" (turns: Turns) {
  set_time_limit(5m)
  compare_after_each([Action.reseat_all] + turns.map(turn => turn.action))
}
