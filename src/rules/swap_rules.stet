// The rules about swaps, and the history of each place that they touch.
import server/saved_state { Tx }
import ../access
import ../records { Change, Fitting, Place, SwapId }
import ../state { State }

pub fn enforce(before: State, after: State, edit tx: Tx) {
  is_log_honest = only_adds_signed_swaps(before, after, tx)
  kept_log = tx.keeps_rule("a swap is signed by its recorder, and never changes", is_log_honest)
  proved require kept_log

  is_history_kept = only_extends_histories(before, after)
  kept_history = tx.keeps_rule("a touch is never forgotten", is_history_kept)
  proved require kept_history

  are_touches_logged = logs_each_touch(before, after)
  kept_touches = tx.keeps_rule("no part moves without a new swap", are_touches_logged)
  proved require kept_touches

  are_changes_made = makes_each_logged_change(before, after)
  kept_changes = tx.keeps_rule("a swap touches each place that it lists", are_changes_made)
  proved require kept_changes
}

fn only_adds_signed_swaps(before: State, after: State, tx: Tx) -> Bool {
  after.swaps.all_changes(before.swaps, (_, old_swap, new_swap) => {
    old_swap is none and new_swap is some(swap) and access.is_callers(swap.signature, tx)
  })
}

fn only_extends_histories(before: State, after: State) -> Bool {
  after.places.all_changes(before.places, (_, old_history, new_history) => {
    was = old_history else return true
    new_history is some(history) and history.fittings.starts_with(was.fittings)
  })
}

fn logs_each_touch(before: State, after: State) -> Bool {
  after.places.all_changes(before.places, (place, _, new_history) => {
    history = new_history else return false
    fitting = history.fittings.last() else return false
    swap = after.swaps.get(fitting.swap) else return false
    change = Change { place, removed: before.serial_at(place), fitted: fitting.serial }
    before.last_swap() < fitting.swap <= after.last_swap()
      and swap.changes.has(change)
      and is_made(before, after, fitting.swap, change)
  })
}

// Otherwise the log could show a swap that had left every pass standing.
fn makes_each_logged_change(before: State, after: State) -> Bool {
  after.swaps.all_changes(before.swaps, (id, _, new_swap) => {
    new_swap is some(swap) and swap.changes.all(change => is_made(before, after, id, change))
  })
}

// Whether the change's place has been touched once, by that swap, and just as the change says.
pub fn is_made(before: State, after: State, swap: SwapId, change: Change) -> Bool {
  (was, now) = (before.history(change.place), after.history(change.place))
  was.serial() == change.removed
    and now.fittings.size == was.fittings.size + 1
    and now.fittings.starts_with(was.fittings)
    and now.fittings.last() == Fitting { swap, serial: change.fitted }
}

// A mismatch could come from fitting a part, or from editing a part or a position that's in use.
pub fn keeps_kinds_matched(before: State, after: State) -> Bool {
  after.places.all_changes(before.places, (place, _, _) => holds_its_kind(after, place))
    and after.parts.all_changes(before.parts, (serial, _, _) => {
      holds_its_kind(after, after.place_of(serial) else return true)
    })
    and after.positions.all_changes(before.positions, (position, _, _) => {
      after.robots.all().keys().all(robot => holds_its_kind(after, Place { robot, position }))
    })
}

fn holds_its_kind(db: State, place: Place) -> Bool {
  serial = db.serial_at(place) else return true
  db.parts.get(serial) is some(part) and db.positions.get(place.position)?.kind == part.kind
}
