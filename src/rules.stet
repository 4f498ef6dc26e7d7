// The conditions of the rules that state.stet puts on every change. Each compares the State before
// a change with the State after it.
import server/saved_state { Tx }
import ../share/legibility { can_be_seen }
import ./access
import ./corrections
import ./naming
import ./records {
  Change, Fitting, Place, PositionId, Revision, Run, RunId, Signature, Swap, SwapId, TestId,
}
import ./standing
import ./state { State }

pub fn is_callers(signature: Signature, tx: Tx) -> Bool {
  signature.user_id == tx.user_id and signature.at == tx.now
}

pub fn leaves_setup_alone(before: State, after: State) -> Bool {
  after.robots.all_changes(before.robots, (_, _, _) => false)
    and after.positions.all_changes(before.positions, (_, _, _) => false)
    and after.tests.all_changes(before.tests, (_, _, _) => false)
}

pub fn leaves_record_alone(before: State, after: State) -> Bool {
  after.parts.all_changes(before.parts, (_, _, _) => false)
    and after.places.all_changes(before.places, (_, _, _) => false)
    and after.swaps.all_changes(before.swaps, (_, _, _) => false)
    and after.runs.all_changes(before.runs, (_, _, _) => false)
    and after.corrections.all_changes(before.corrections, (_, _, _) => false)
}

// A start may withdraw an invitation, and nobody is the caller then.
pub fn only_drops_unused_names(before: State, after: State, tx: Tx) -> Bool {
  after.names.all_changes(
    before.names,
    (id, _, name) => name is none and tx.members.get(id) is none,
  )
}

pub spec fn changes_no_name(before: State, after: State) -> Bool {
  every id: Text {
    if before.names.row(id) is some(was) and after.names.row(id) is some(name) { name == was }
  }
}

// This looks only at the names that a change gives, since an earlier release let some clash.
pub fn gives_no_name_twice(before: State, after: State) -> Bool {
  for_people = after.names.all_new_values(
    before.names,
    it => Text(it),
    name => appears_once(name, after.names.all().values().map(it => Text(it))),
  )
  for_robots = after.robots.all_new_values(
    before.robots,
    it => Text(it.name),
    name => appears_once(name, after.robots.all().values().map(it => Text(it.name))),
  )
  for_positions = after.positions.all_new_values(
    before.positions,
    it => Text(it.name),
    name => appears_once(name, after.positions.all().values().map(it => Text(it.name))),
  )
  for_tests = after.tests.all_new_values(
    before.tests,
    it => Text(it.name),
    name => appears_once(name, after.tests.all().values().map(it => Text(it.name))),
  )

  for_people and for_robots and for_positions and for_tests
}

fn appears_once(name: Str, names: [Text]) -> Bool { naming.count_matches(name, names) == 1 }

// This looks only at the rows that a change saves, since an earlier release asked less of them.
pub fn gives_words_that_can_be_seen(before: State, after: State) -> Bool {
  for_swaps = after.swaps.all_changes(before.swaps, (_, _, new_swap) => {
    can_be_seen((new_swap else return true).reason)
  })

  for_withdrawals = after.runs.all_changes(before.runs, (_, _, new_run) => {
    some(:withdrawn(_, withdrawal)) = new_run?.stage else return true
    can_be_seen(withdrawal.reason)
  })

  for_corrections = after.corrections.all_changes(before.corrections, (_, _, new_correction) => {
    can_be_seen((new_correction else return true).reason)
  })

  for_sign_offs = after.sign_offs.all_changes(before.sign_offs, (_, _, new_sign_off) => {
    sign_off = new_sign_off else return true
    can_be_seen(sign_off.purpose) and sign_off.waivers.all(it => can_be_seen(it.words))
  })

  for_revocations = after.lapses.all_changes(before.lapses, (_, _, new_lapse) => {
    some(:revocation(reason)) = new_lapse?.ending else return true
    can_be_seen(reason)
  })

  for_swaps and for_withdrawals and for_corrections and for_sign_offs and for_revocations
}

// ## Swaps

pub fn only_adds_signed_swaps(before: State, after: State, tx: Tx) -> Bool {
  after.swaps.all_changes(before.swaps, (_, old_swap, new_swap) => {
    old_swap is none and new_swap is some(swap) and is_callers(swap.signature, tx)
  })
}

pub fn only_extends_histories(before: State, after: State) -> Bool {
  after.places.all_changes(before.places, (_, old_history, new_history) => {
    was = old_history else return true
    new_history is some(history) and history.fittings.starts_with(was.fittings)
  })
}

pub fn logs_each_touch(before: State, after: State) -> Bool {
  after.places.all_changes(before.places, (place, _, new_history) => {
    history = new_history else return false
    fitting = history.fittings.last() else return false
    swap = after.swaps.get(fitting.swap) else return false
    change = Change { place, removed: before.serial_at(place), fitted: fitting.serial }
    before.last_swap() < fitting.swap <= after.last_swap()
      and swap.changes.has(change)
      and is_made(before, after, fitting.swap, change)
  })
}

// Otherwise the log could show a swap that had left every pass standing.
pub fn makes_each_logged_change(before: State, after: State) -> Bool {
  after.swaps.all_changes(before.swaps, (id, _, new_swap) => {
    new_swap is some(swap) and swap.changes.all(change => is_made(before, after, id, change))
  })
}

// Whether the change's place has been touched once, by that swap, and just as the change says.
pub fn is_made(before: State, after: State, swap: SwapId, change: Change) -> Bool {
  (was, now) = (before.history(change.place), after.history(change.place))
  was.serial() == change.removed
    and now.fittings.size == was.fittings.size + 1
    and now.fittings.starts_with(was.fittings)
    and now.fittings.last() == Fitting { swap, serial: change.fitted }
}

// A mismatch could come from fitting a part, or from editing a part or a position that's in use.
pub fn keeps_kinds_matched(before: State, after: State) -> Bool {
  after.places.all_changes(before.places, (place, _, _) => holds_its_kind(after, place))
    and after.parts.all_changes(before.parts, (serial, _, _) => {
      holds_its_kind(after, after.place_of(serial) else return true)
    })
    and after.positions.all_changes(before.positions, (position, _, _) => {
      after.robots.all().keys().all(robot => holds_its_kind(after, Place { robot, position }))
    })
}

fn holds_its_kind(db: State, place: Place) -> Bool {
  serial = db.serial_at(place) else return true
  db.parts.get(serial) is some(part) and db.positions.get(place.position)?.kind == part.kind
}

// ## Tests and their runs

pub fn only_adds_revisions(before: State, after: State) -> Bool {
  after.tests.all_changes(before.tests, (_, old_test, new_test) => {
    was = old_test else return true
    new_test is some(bench_test) and bench_test.revisions.starts_with(was.revisions)
  })
}

pub fn signs_new_revisions(before: State, after: State, tx: Tx) -> Bool {
  after.tests.all_changes(before.tests, (_, old_test, new_test) => {
    revisions = (new_test else return true).revisions
    kept = min(old_test?.revisions.size else 0, revisions.size)
    revisions[kept..].all(it => it.signature is some(signature) and is_callers(signature, tx))
  })
}

pub fn only_finishes_undisturbed_runs(before: State, after: State) -> Bool {
  after.runs.all_changes(before.runs, (_, _, new_run) => {
    run = new_run else return true
    run.stage is not :finished(_) or standing.is_undisturbed(after, run)
  })
}

// Whatever happens to a place disturbs each run, opened earlier, that depends on it.
pub spec fn no_run_misses_a_touch(before: State, after: State) -> Bool {
  every id: RunId {
    every position: PositionId {
      if before.runs.row(id) is some(run) and standing.depends_on(before, run, position) {
        after.history(run.place(position)) == before.history(run.place(position))
          or standing.was_disturbed(after, run)
      }
    }
  }
}

// Whatever puts a pass out of date or interrupts a run adds a swap or a revision that lists it.
pub spec fn records_each_loss(before: State, after: State) -> Bool {
  every id: RunId {
    if before.runs.row(id) is some(run) and standing.was_disturbed(after, run) {
      swap = added_swap(before, after)
      revision = added_revision(before, after, run.test)
      (if standing.pass_stands(before, id) {
        swap?.outdated.has(id) == true or revision?.outdated.has(id) == true
      })
        and if standing.is_under_way(before, id) {
          swap?.interrupted.has(id) == true or revision?.interrupted.has(id) == true
        }
    }
  }
}

spec fn added_swap(before: State, after: State) -> Swap? {
  if after.last_swap() > before.last_swap() { after.swaps.row(after.last_swap()) } else { none }
}

pub spec fn added_revision(before: State, after: State, test: TestId) -> Revision? {
  (was, now) = (try before.tests.row(test), try after.tests.row(test))
  if now.revisions.size > was.revisions.size { now.current() } else { none }
}

// The only way to a pass that stands is to finish a run, so nothing brings back an earlier one.
pub spec fn revives_no_pass(before: State, after: State) -> Bool {
  every id: RunId {
    if standing.pass_stands(after, id) {
      standing.pass_stands(before, id) or standing.is_under_way(before, id)
    }
  }
}

// No swap from before a run was opened counts against it.
pub spec fn new_runs_are_under_way(before: State, after: State) -> Bool {
  every id: RunId {
    if before.runs.row(id) is none and after.runs.row(id) is not none {
      standing.is_under_way(after, id)
    }
  }
}

pub fn opens_one_run_at_a_time(before: State, after: State) -> Bool {
  after.runs.all_changes(before.runs, (id, _, new_run) => {
    run = new_run else return true
    run.stage is not :open or is_alone(after, id, run)
  })
}

fn is_alone(db: State, id: RunId, run: Run) -> Bool {
  claim result == every other: RunId {
    if other != id and standing.is_run_of(db, other, run.robot, run.test) {
      not standing.is_under_way(db, other)
    }
  }

  open = standing.open_runs(db, run.robot, run.test)
  open.all(((other_id, other)) => other_id == id or not standing.is_undisturbed(db, other))
}

// "The latest result" and "run again since" go by run numbers, so those have to give the order in
// which the results were entered.
pub fn enters_results_in_order(before: State, after: State) -> Bool {
  after.runs.all_changes(before.runs, (id, _, new_run) => {
    run = new_run else return true
    run.stage is not :finished(_) or not standing.has_later_result(after, id, run)
  })
}

pub fn moves_runs_properly(before: State, after: State, tx: Tx) -> Bool {
  after.runs.all_changes(before.runs, (_, old_run, new_run) => {
    run = new_run else return false
    was = old_run else return is_proper_opening(before, run, tx)
    run == Run { ..was, stage: run.stage } and is_proper_step(was, run, tx)
  })
}

fn is_proper_opening(before: State, run: Run, tx: Tx) -> Bool {
  run.stage is :open
    and is_callers(run.opened, tx)
    and run.last_swap == before.last_swap()
    and before.tests.get(run.test)?.current().number == run.revision
}

fn is_proper_step(was: Run, run: Run, tx: Tx) -> Bool {
  is_opener = was.opened.user_id == tx.user_id
  may_undo = is_opener or access.is_lead(tx.role)
  match (was.stage, run.stage) {
    (:open, :finished(entry)) => is_opener and is_callers(entry.signature, tx)
    (:open, :abandoned(signature)) => may_undo and is_callers(signature, tx)
    (:finished(entry), :withdrawn(kept, withdrawal)) => {
      may_undo and kept == entry and is_callers(withdrawal.signature, tx)
    }
    else => false
  }
}

// ## Corrections

pub fn only_adds_own_corrections(before: State, after: State, tx: Tx) -> Bool {
  after.corrections.all_changes(before.corrections, (key, old_correction, new_correction) => {
    (id, number) = key
    old_correction is none
      and new_correction is some(correction)
      and number == corrections.next_number(before, id)
      and is_callers(correction.signature, tx)
      and before.runs.get(id)?.stage is some(:finished(entry))
      and entry.signature.user_id == tx.user_id
  })
}

// A correction leaves alone all that a test's standing or a sign-off's status is worked out from.
pub spec fn corrects_nothing_but_notes(before: State, after: State) -> Bool {
  identical(after.corrections, before.corrections)
    or identical(after, State { ..before, corrections: after.corrections })
}

// A sign-off lists a wording by these numbers, so this keeps its notes as they were signed too.
pub spec fn keeps_each_wording(before: State, after: State) -> Bool {
  every id: RunId {
    every correction: Int? {
      if corrections.wording(before, id, correction) is some(notes) {
        corrections.wording(after, id, correction) == notes
      }
    }
  }
}
