// Decides whether a swap could have happened. All of its removals come before its installations, so
// one swap can move a part between telescopes, exchange two parts, or put one back where it was.
import ./access { PartId, PositionId }
import ./installations { Installation }
import ./parts { Part }
import ./positions { Position }

// What a swap does at one position.
pub data Change { position: Position, remove: PartId?, install: Part? }

pub type Refusal =
  | position_repeated(PositionId)
  | part_repeated(PartId)
  | not_there(PartId, PositionId)
  | occupied(PositionId, PartId)
  | incompatible(PartId, PositionId)
  | in_use(PartId, PositionId)

// Returns why the swap is impossible, or none if it's possible. `current` has to include what's now
// in each position that the swap names, and where each part that it installs is now.
pub fn refusal(current: [Installation], changes: [Change]) -> Refusal? {
  // A swap is accepted exactly when it's possible.
  claim (result is none) == is_possible(current, changes)

  // The reason for a refusal is true of the part and the position that it names.
  claim if result is some(reason) { applies(reason, current, changes) }

  // It never leaves a part in two positions, or two parts in one.
  claim if result is none and is_one_to_one(current) {
    every here: PositionId, there: PositionId, one: PartId, other: PartId {
      if holds_after(current, changes, here, one) and holds_after(current, changes, there, other) {
        (here == there) == (one == other)
      }
    }
  }

  for at, change in changes {
    if change.repeats(changes[..at]) is some(reason) { return reason }
    if change.conflicts(current, changes) is some(reason) { return reason }
  }

  none
}

fn Change.repeats(self, earlier: [Change]) -> Refusal? {
  if earlier.any(other => other.position.id == @position.id) {
    return :position_repeated(@position.id)
  }

  part = try @install
  if earlier.any(other => other.install?.id == part.id) { :part_repeated(part.id) } else { none }
}

fn Change.conflicts(self, current: [Installation], changes: [Change]) -> Refusal? {
  here = @position.id
  if @remove is some(part_id)
      and not current.any(now => now.position_id == here and now.part_id == part_id) {
    return :not_there(part_id, here)
  }

  part = try @install
  if not @position.accepts.has(part.model) { return :incompatible(part.id, here) }

  for now in current {
    if changes.any(other => other.position.id == now.position_id and other.remove == now.part_id) {
      continue
    }

    if now.position_id == here { return :occupied(here, now.part_id) }
    if now.part_id == part.id { return :in_use(part.id, now.position_id) }
  }

  none
}

// ## What the claims mean

spec fn is_one_to_one(current: [Installation]) -> Bool {
  every a in current, b in current { (a.position_id == b.position_id) == (a.part_id == b.part_id) }
}

spec fn holds(current: [Installation], position: PositionId, part: PartId) -> Bool {
  any now in current { now.position_id == position and now.part_id == part }
}

spec fn removes(changes: [Change], position: PositionId, part: PartId) -> Bool {
  any change in changes {
    change.position.id == position and change.remove == some(part)
  }
}

spec fn installs(changes: [Change], position: PositionId, part: PartId) -> Bool {
  any change in changes {
    change.position.id == position and change.install?.id == some(part)
  }
}

spec fn holds_after(
  current: [Installation],
  changes: [Change],
  position: PositionId,
  part: PartId,
) -> Bool {
  installs(changes, position, part)
    or (holds(current, position, part) and not removes(changes, position, part))
}

// No position is listed twice, no part is installed twice, and each change can be made.
spec fn is_possible(current: [Installation], changes: [Change]) -> Bool {
  every at in 0..changes.size {
    is_new(changes[at], changes[..at]) and can_be_made(changes[at], current, changes)
  }
}

spec fn is_new(change: Change, earlier: [Change]) -> Bool {
  every other in earlier {
    other.position.id != change.position.id
      and (change.install is none or other.install?.id != change.install?.id)
  }
}

// The part that comes out was there. The one that goes in is compatible, and the swap frees both it
// and its position.
spec fn can_be_made(change: Change, current: [Installation], changes: [Change]) -> Bool {
  if change.remove is some(out) and not holds(current, change.position.id, out) { return false }
  part = change.install else return true
  change.position.accepts.has(part.model) and every now in current {
    if now.position_id == change.position.id or now.part_id == part.id {
      removes(changes, now.position_id, now.part_id)
    }
  }
}

spec fn applies(reason: Refusal, current: [Installation], changes: [Change]) -> Bool {
  match reason {
    :position_repeated(position) => any later in 0..changes.size, earlier in 0..later {
      changes[earlier].position.id == position and changes[later].position.id == position
    }
    :part_repeated(part) => any later in 0..changes.size, earlier in 0..later {
      changes[earlier].install?.id == some(part) and changes[later].install?.id == some(part)
    }
    :not_there(part, position) =>
      removes(changes, position, part) and not holds(current, position, part)
    :incompatible(part, position) => any change in changes {
      change.position.id == position
        and change.install is some(new)
        and new.id == part
        and not change.position.accepts.has(new.model)
    }
    :occupied(position, part) => stays(current, changes, position, part) and any change in changes {
      change.position.id == position and change.install is not none
    }
    :in_use(part, position) => stays(current, changes, position, part) and any change in changes {
      change.install?.id == some(part) and change.position.id != position
    }
  }
}

spec fn stays(
  current: [Installation],
  changes: [Change],
  position: PositionId,
  part: PartId,
) -> Bool {
  holds(current, position, part) and not removes(changes, position, part)
}
