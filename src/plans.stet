// Works out what a planned swap would change, and carries it out.
import calls
import ./impact
import ./lookup
import ./records { Change, Fitting, Part, Place, Position, PositionId, RobotId, Run, Swap, SwapId }
import ./rules/swap_rules
import ./serials
import ./standing
import ./state { State }

// Says what one place should hold after the swap, which is none to leave it empty.
pub data Step { robot: RobotId, position: PositionId, serial: Text? }

// Whether the changes are to different places, and each takes out what its place holds now.
spec fn are_possible(db: State, changes: [Change]) -> Bool {
  changes.all_distinct(change => change.place)
    and every change in changes { change.removed == db.serial_at(change.place) }
}

// Whether any part that the change fits goes in a position that's in use.
pub spec fn fits_in_use(db: State, change: Change) -> Bool {
  change.fitted is none
    or (db.robots.has(change.place.robot)
      and db.positions.row(change.place.position)?.is_retired == false)
}

spec fn Step.asks_for(self, change: Change) -> Bool {
  change.place == Place { robot: @robot, position: @position }
    and if @serial is some(typed) {
      serials.read(typed) returns serial and change.fitted == serial
    } else {
      change.fitted is none
    }
}

// Whether the change empties a place because its part is wanted in another.
spec fn gives_up_a_part(change: Change, changes: [Change]) -> Bool {
  change.fitted is none
    and change.removed is not none
    and any other in changes { other.fitted == change.removed }
}

// Whether there's a change for each step, followed only by those that give up a part.
pub spec fn follow(changes: [Change], steps: [Step]) -> Bool {
  changes.size >= steps.size and every i in 0..changes.size {
    if i < steps.size {
      steps[i].asks_for(changes[i])
    } else {
      gives_up_a_part(changes[i], changes[..steps.size])
    }
  }
}

pub fn changes_for(db: State, steps: [Step]) -> List<Change> {
  claim if succeeds { are_possible(db, result) }
  claim if succeeds { follow(result, steps) }
  claim if succeeds {
    every change in result { fits_in_use(db, change) }
  }

  if steps.is_empty() {
    fail calls.invalid("Choose at least one part to fit or take out.")
  }

  var changes = List<Change>()
  for done, step in steps {
    invariant are_possible(db, changes)
    invariant changes.size == done and every i in 0..done { steps[i].asks_for(changes[i]) }
    invariant every it in changes { fits_in_use(db, it) }

    change = change_for(db, step)
    check_no_clash(changes, change)
    changes.push(change)
  }

  spec asked = changes
  for serial in changes.filter_map(change => change.fitted) {
    invariant are_possible(db, changes)
      and follow(changes, steps)
      and changes[..steps.size] == asked
    invariant every it in changes { fits_in_use(db, it) }

    place = db.place_of(serial) else continue
    if changes.all(change => change.place != place) {
      changes.push(Change { place, removed: serial, fitted: none })
    }
  }

  changes
}

fn change_for(db: State, step: Step) -> Change {
  (robot, position) = (lookup.robot(db, step.robot), lookup.position(db, step.position))
  place = Place { robot: step.robot, position: step.position }
  removed = db.serial_at(place)
  typed = step.serial else {
    if removed is none {
      fail calls.invalid("“{position.name}” is already empty on {robot.name}.")
    }

    return Change { place, removed, fitted: none }
  }

  if robot.is_retired {
    fail calls.invalid("{robot.name} is retired, so nothing can be fitted to it.")
  }

  serial = serials.read(typed)
  check_fits(db, serial, position)
  Change { place, removed, fitted: serial }
}

fn check_fits(db: State, serial: Str, position: Position) {
  if position.is_retired {
    fail calls.invalid("The position “{position.name}” has been retired.")
  }

  part = db.parts.get(serial) else return
  if part.is_retired {
    fail calls.invalid("{serial} has been retired, so it can't be fitted.")
  }

  if part.kind != position.kind {
    fail calls.invalid(
      "{serial} is a {part.kind.name}, but “{position.name}” takes a {position.kind.name}."
    )
  }
}

fn check_no_clash(earlier: [Change], change: Change) {
  if earlier.any(other => other.place == change.place) {
    fail calls.invalid("A swap can change each position only once.")
  }

  if change.fitted is some(serial) and earlier.any(other => other.fitted == serial) {
    fail calls.invalid("{serial} can't be fitted in two places.")
  }
}

// Logs a swap, and moves its parts.
pub fn carry_out(edit db: State, swap: Swap) -> SwapId {
  proved require are_possible(db, swap.changes)
  claim result == (old db).last_swap() + 1 and result == db.last_swap()
  claim db.swaps.row(result) == swap and db.swaps.differs_only_at(old db.swaps, result)
  claim every change in swap.changes { swap_rules.is_made(old db, db, result, change) }
  claim every place: Place {
    if swap.changes.all(change => change.place != place) {
      identical(db.places.row(place), (old db).places.row(place))
    }
  }

  // Of the runs opened so far, it disturbs just those that the preview goes by.
  claim every run: Run {
    if run.last_swap <= (old db).last_swap() {
      standing.was_disturbed(db, run)
        == (standing.was_disturbed(old db, run) or impact.would_disturb(old db, swap.changes, run))
    }
  }

  id = db.last_swap() + 1
  for done, change in swap.changes {
    invariant every i in 0..done { swap_rules.is_made(old db, db, id, swap.changes[i]) }
    invariant every place: Place {
      if swap.changes[..done].all(it => it.place != place) {
        identical(db.places.row(place), (old db).places.row(place))
      }
    }

    add_part_if_new(edit db, change)
    touch(edit db, change.place, Fitting { swap: id, serial: change.fitted })
  }

  db.swaps.insert(id, swap)
  id
}

fn add_part_if_new(edit db: State, change: Change) {
  serial = change.fitted else return
  position = db.positions.get(change.place.position) else panic("changes_for has found it")
  if not db.parts.has(serial) { db.parts.insert(serial, Part { kind: position.kind }) }
}

fn touch(edit db: State, place: Place, fitting: Fitting) {
  var history = db.history(place)
  history.fittings.push(fitting)
  db.places.put(place, history)
}
