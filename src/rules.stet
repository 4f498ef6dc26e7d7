// The conditions of the rules that state.stet puts on every change. Each compares the State before
// a change with the State after it.
import server/saved_state { Tx }
import ./records { Change, History, Place, Signature }
import ./state { State }

fn is_callers(signature: Signature, tx: Tx) -> Bool {
  signature.user_id == tx.user_id and signature.at == tx.now
}

pub fn leaves_setup_alone(before: State, after: State) -> Bool {
  after.robots.all_changes(before.robots, (_, _, _) => false)
    and after.positions.all_changes(before.positions, (_, _, _) => false)
}

pub fn leaves_record_alone(before: State, after: State) -> Bool {
  after.parts.all_changes(before.parts, (_, _, _) => false)
    and after.places.all_changes(before.places, (_, _, _) => false)
    and after.swaps.all_changes(before.swaps, (_, _, _) => false)
}

// ## Swaps

pub fn only_adds_signed_swaps(before: State, after: State, tx: Tx) -> Bool {
  after.swaps.all_changes(before.swaps, (_, old_swap, new_swap) => {
    old_swap is none and new_swap is some(swap) and is_callers(swap.signature, tx)
  })
}

pub fn only_extends_histories(before: State, after: State) -> Bool {
  after.places.all_changes(before.places, (_, old_history, new_history) => {
    was = old_history else return true
    new_history is some(history) and history.fittings.starts_with(was.fittings)
  })
}

pub fn logs_each_touch(before: State, after: State) -> Bool {
  after.places.all_changes(before.places, (place, _, new_history) => {
    history = new_history else return false
    fitting = history.fittings.last() else return false
    swap = after.swaps.get(fitting.swap) else return false
    change = Change { place, removed: before.serial_at(place), fitted: fitting.serial }
    before.last_swap() < fitting.swap <= after.last_swap() and swap.changes.has(change)
  })
}

// A mismatch could come from fitting a part, or from editing a part or a position that's in use.
pub fn keeps_kinds_matched(before: State, after: State) -> Bool {
  after.places.all_changes(before.places, (place, _, _) => holds_its_kind(after, place))
    and after.parts.all_changes(before.parts, (serial, _, _) => {
      holds_its_kind(after, after.place_of(serial) else return true)
    })
    and after.positions.all_changes(before.positions, (position, _, _) => {
      after.robots.all().keys().all(robot => holds_its_kind(after, Place { robot, position }))
    })
}

fn holds_its_kind(db: State, place: Place) -> Bool {
  serial = db.serial_at(place) else return true
  db.parts.get(serial) is some(part) and db.positions.get(place.position)?.kind == part.kind
}
