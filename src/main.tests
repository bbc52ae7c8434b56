// Runs generated work on the server and on a plain model of SPEC.md, and compares what each tells
// the operator. The model has no installations. It just wipes a position's slate at each removal.
import keys
import server/scenarios { Reply, wait }
import ./crew {
  Move, admin, calibrate, created, finish, new_fault, new_part, new_position, new_schedule,
  new_telescope, put_in, swap_parts, with_server,
}

with scenarios, Keys, keys.KeyChecks = crew.test_keys()

// These are created in order, so that each one's id is its place here.
table Place | id: Int | telescope: Int | accepts: Str | check: Str? | is_calibrated: Bool {
  cooler    | 1       | 1              | "pump"       | "Leak test" | true
  drive     | 2       | 1              | "motor"      | none        | true
  chiller   | 3       | 2              | "pump"       | none        | false
}

table Piece | id: Int | model: Str {
  pump_a    | 1       | "pump"
  pump_b    | 2       | "pump"
  motor     | 3       | "motor"
}

type Owner = piece(Piece) | place(Place)
data Edit { place: Place, remove: Piece?, install: Piece? }

type Action =
  | move(Piece, Place?)    // to a position or the store, with whatever removals that needs
  | any_swap(Edit, Edit?)  // which is seldom possible
  | fault(Owner, Bool)
  | overdue_schedule(Owner)
  | calibrate(Place)
  | finish_work(Place)

type Actions = List<Action> where it.size <= 14

data Work { id: Int, owner: Owner, blocks: Bool }

data Slot {
  piece: Piece? = none,
  installation: Int = 0,
  has_open_check: Bool = false,
  is_calibrated: Bool = false,
}

data Model { slots: List<Slot>, faults: List<Work> = [], overdue: List<Work> = [] }

fn Model.place_of(self, piece: Piece) -> Place? {
  Place.all.first_where(place => @slots[Int(place)].piece == piece)
}

fn Model.is_at(self, work: Work, place: Place) -> Bool {
  match work.owner {
    :piece(piece) => @place_of(piece) == place
    :place(own) => own == place
  }
}

// Returns the model after the swap, or none if the swap is impossible.
fn Model.after(self, edits: [Edit]) -> Model? {
  var next = copy self
  for change in edits {
    if edits.count(other => other.place == change.place) > 1 { return none }
    if change.remove is none and change.install is none { return none }
    piece = change.remove else continue
    if next.place_of(piece) != change.place { return none }
    next.slots[Int(change.place)] = Slot {}
  }

  for change in edits {
    piece = change.install else continue
    if next.place_of(piece) is not none or piece.model != change.place.accepts { return none }
    if next.slots[Int(change.place)].piece is not none { return none }
    next.slots[Int(change.place)] = Slot { piece, has_open_check: change.place.check is not none }
  }

  next
}

fn Model.blockers(self, place: Place) -> List<Text> {
  slot = @slots[Int(place)]
  var found = List<Text>()
  if slot.piece is none {
    found.push("empty_position")
  } else if place.is_calibrated and not slot.is_calibrated {
    found.append(["not_calibrated", "open_check"])
  }

  if slot.has_open_check { found.push("open_check") }
  for work in @faults {
    if work.blocks and @is_at(work, place) { found.push("open_fault {work.id}") }
  }

  for work in @overdue {
    if @is_at(work, place) { found.push("overdue_schedule {work.id}") }
  }

  found.map(blocker => "{place.id} {blocker}")
}

fn Model.swap(edit self, edits: [Edit]) {
  reply = swap_parts(edits.map(change => {
    Move { position_id: change.place.id, remove: change.remove?.id, install: change.install?.id }
  }))

  next = @after(edits) else {
    expect reply.status() is 400 | 409
    return
  }

  _ = created(reply)
  self = next
  for i, id in crew.ids(reply, "installed") {
    @slots[reply.int_at("installed.{i}.position_id") - 1].installation = id
  }
}

fn Model.move(edit self, piece: Piece, to: Place?) {
  var edits = List<Edit>()
  if to is some(place) {
    edits.push(Edit { place, remove: @slots[Int(place)].piece, install: piece })
  }

  if @place_of(piece) is some(place) and place != to {
    edits.push(Edit { place, remove: piece, install: none })
  }

  if not edits.is_empty() { @swap(edits) }
}

// Does every job and service that the server lists at this position, apart from a calibration.
fn Model.finish_work(edit self, place: Place) {
  open = admin().get("/jobs?state=open&at_position_id={place.id}")
  for i, id in crew.ids(open, "items") {
    if open.text_at("items.{i}.kind") != "calibration" { expect finish(id).status() == 200 }
  }

  for id in crew.ids(admin().get("/schedules?at_position_id={place.id}"), "items") {
    _ = created(admin().post("/schedules/{id}/services", `{}`))
  }

  @slots[Int(place)].has_open_check = false
  @faults = @faults.filter(work => not @is_at(work, place))
  @overdue = @overdue.filter(work => not @is_at(work, place))
}

fn Owner.subject(self) -> (Text, Int) {
  match self {
    :piece(piece) => ("part_id", piece.id)
    :place(place) => ("position_id", place.id)
  }
}

fn Model.act(edit self, action: Action) {
  match action {
    :move(piece, to) => @move(piece, to)
    :any_swap(first, second) => @swap([some(first), second].filter_map(change => change))
    :fault(owner, blocks) => {
      (subject, id) = owner.subject()
      @faults.push(Work { id: new_fault(subject, id, blocks), owner, blocks })
    }
    :overdue_schedule(owner) => {
      (subject, id) = owner.subject()
      @overdue.push(Work {
        id: new_schedule(subject, id, "2027-01-01T00:00:00Z"),
        owner,
        blocks: true,
      })
    }
    :calibrate(place) => if @slots[Int(place)].piece is not none {
      _ = created(calibrate(@slots[Int(place)].installation))
      @slots[Int(place)].is_calibrated = true
    }
    :finish_work(place) => @finish_work(place)
  }
}

fn blockers_in(reply: Reply) -> List<Text> {
  List.filled_by(reply.int_at("blockers.size"), i => {
    reason = reply.text_at("blockers.{i}.reason")
    record = match reason {
      "open_fault" => " {reply.int_at("blockers.{i}.job.id")}"
      "overdue_schedule" => " {reply.int_at("blockers.{i}.schedule.id")}"
      else => ""
    }

    "{reply.int_at("blockers.{i}.position_id")} {reason}{record}"
  })
}

fn Model.compare(self) {
  for telescope in 1..=2 {
    reply = admin().get("/telescopes/{telescope}/readiness")
    places = Place.all.filter(place => place.telescope == telescope)
    expected = places.flat_map(place => @blockers(place))
    expect blockers_in(reply).sorted() == expected.sorted()
    expect reply.json_at("ready") == "{expected.is_empty()}"
  }
}

// Starts with both telescopes ready, so that every action has something to spoil.
fn set_up() -> Model {
  for name in ["Antu", "Yepun"] { _ = new_telescope(name) }
  for piece in Piece.all { _ = new_part(piece.model, piece.name) }
  for place in Place.all {
    titles: List<Str> = if place.check is some(title) { [title] } else { [] }
    _ = new_position(place.telescope, place.name, place.accepts, titles, place.is_calibrated)
  }

  var model = Model { slots: List.filled(Place.all.size, Slot {}) }
  for (piece, place) in [(Piece.pump_a, Place.cooler), (:motor, :drive), (:pump_b, :chiller)] {
    for action in [Action.move(piece, place), :calibrate(place), :finish_work(place)] {
      model.act(action)
    }
  }

  model
}

test "the server agrees with a plain model of the spec" (actions: Actions) {
  set_time_limit(5m)
  with_server(() => {
    var model = set_up()
    for action in actions {
      model.act(action)
      model.compare()
    }
  })
}
