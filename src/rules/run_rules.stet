// The rules about runs and their results.
import server/saved_state { Tx }
import ../access
import ../invariants
import ../records { PositionId, Run, RunId, Swap }
import ../standing
import ../state { State }
import ./revision_rules

pub fn enforce(before: State, after: State, edit tx: Tx) {
  are_runs_honest = moves_runs_properly(before, after, tx)
  kept_runs = tx.keeps_rule("a run only moves forward, by the right person", are_runs_honest)
  proved require kept_runs

  are_results_fresh = only_finishes_undisturbed_runs(before, after)
  kept_results = tx.keeps_rule("no result is entered for an interrupted run", are_results_fresh)
  proved require kept_results

  opens_one = opens_one_run_at_a_time(before, after)
  kept_one_run = tx.keeps_rule("a prototype has one run of a test under way at a time", opens_one)
  proved require kept_one_run

  are_results_in_order = enters_results_in_order(before, after)
  tx.guard_rule("a new result is the latest", are_results_in_order)
  if not tx.skips_proof {
    proved require if invariants.is_valid(before) { are_results_in_order }
  }

  // These say what the rules about swaps, revisions and runs are for, without going by any swap's
  // number.
  if not tx.skips_proof {
    proved require if invariants.is_valid(before) { no_run_misses_a_touch(before, after) }
    proved require if invariants.is_valid(before) { records_each_loss(before, after) }
    proved require revives_no_pass(before, after)
    proved require if invariants.is_valid(before) { new_runs_are_under_way(before, after) }
  }
}

fn moves_runs_properly(before: State, after: State, tx: Tx) -> Bool {
  after.runs.all_changes(before.runs, (_, old_run, new_run) => {
    run = new_run else return false
    was = old_run else return is_proper_opening(before, run, tx)
    run == Run { ..was, stage: run.stage } and is_proper_step(was, run, tx)
  })
}

fn is_proper_opening(before: State, run: Run, tx: Tx) -> Bool {
  run.stage is :open
    and access.is_callers(run.opened, tx)
    and run.last_swap == before.last_swap()
    and before.tests.get(run.test)?.current().number == run.revision
}

fn is_proper_step(was: Run, run: Run, tx: Tx) -> Bool {
  is_opener = was.opened.user_id == tx.user_id
  may_undo = is_opener or access.is_lead(tx.role)
  match (was.stage, run.stage) {
    (:open, :finished(entry)) => is_opener and access.is_callers(entry.signature, tx)
    (:open, :abandoned(signature)) => may_undo and access.is_callers(signature, tx)
    (:finished(entry), :withdrawn(kept, withdrawal)) => {
      may_undo and kept == entry and access.is_callers(withdrawal.signature, tx)
    }
    else => false
  }
}

fn only_finishes_undisturbed_runs(before: State, after: State) -> Bool {
  after.runs.all_changes(before.runs, (_, _, new_run) => {
    run = new_run else return true
    run.stage is not :finished(_) or standing.is_undisturbed(after, run)
  })
}

fn opens_one_run_at_a_time(before: State, after: State) -> Bool {
  after.runs.all_changes(before.runs, (id, _, new_run) => {
    run = new_run else return true
    run.stage is not :open or is_alone(after, id, run)
  })
}

fn is_alone(db: State, id: RunId, run: Run) -> Bool {
  claim result == every other: RunId {
    if other != id and standing.is_run_of(db, other, run.robot, run.test) {
      not standing.is_under_way(db, other)
    }
  }

  open = standing.open_runs(db, run.robot, run.test)
  open.all(((other_id, other)) => other_id == id or not standing.is_undisturbed(db, other))
}

// "The latest result" and "run again since" go by run numbers, so those have to give the order in
// which the results were entered.
fn enters_results_in_order(before: State, after: State) -> Bool {
  after.runs.all_changes(before.runs, (id, _, new_run) => {
    run = new_run else return true
    run.stage is not :finished(_) or not standing.has_later_result(after, id, run)
  })
}

// Whatever happens to a place disturbs each run, opened earlier, that depends on it.
spec fn no_run_misses_a_touch(before: State, after: State) -> Bool {
  every id: RunId {
    every position: PositionId {
      if before.runs.row(id) is some(run) and standing.depends_on(before, run, position) {
        after.history(run.place(position)) == before.history(run.place(position))
          or standing.was_disturbed(after, run)
      }
    }
  }
}

// Whatever puts a pass out of date or interrupts a run adds a swap or a revision that lists it.
spec fn records_each_loss(before: State, after: State) -> Bool {
  every id: RunId {
    if before.runs.row(id) is some(run) and standing.was_disturbed(after, run) {
      swap = added_swap(before, after)
      revision = revision_rules.added_revision(before, after, run.test)
      (if standing.pass_stands(before, id) {
        swap?.outdated.has(id) == true or revision?.outdated.has(id) == true
      })
        and if standing.is_under_way(before, id) {
          swap?.interrupted.has(id) == true or revision?.interrupted.has(id) == true
        }
    }
  }
}

spec fn added_swap(before: State, after: State) -> Swap? {
  if after.last_swap() > before.last_swap() { after.swaps.row(after.last_swap()) } else { none }
}

// The only way to a pass that stands is to finish a run, so nothing brings back an earlier one.
spec fn revives_no_pass(before: State, after: State) -> Bool {
  every id: RunId {
    if standing.pass_stands(after, id) {
      standing.pass_stands(before, id) or standing.is_under_way(before, id)
    }
  }
}

// No swap from before a run was opened counts against it.
spec fn new_runs_are_under_way(before: State, after: State) -> Bool {
  every id: RunId {
    if before.runs.row(id) is none and after.runs.row(id) is not none {
      standing.is_under_way(after, id)
    }
  }
}
