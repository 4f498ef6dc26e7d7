// What's true of the saved rows as a whole. Each spec function says one thing, which every change
// is proved to keep. The function below it tests that on the rows that a new release starts with.
import ./impact
import ./records { BenchTest, Change, Fitting, Place, PositionId, Run, RunId, SwapId, TestId }
import ./standing
import ./state { State }

pub spec fn is_valid(db: State) -> Bool {
  is_numbered(db) and has_a_true_log(db) and has_grounded_runs(db) and has_runs_in_order(db)
}

pub proof fn a_new_lab_is_valid() { claim is_valid(State {}) }

// "After" and "latest" go by numbers, so the next swap, run or revision has to get the highest.
spec fn is_numbered(db: State) -> Bool {
  (every id: RunId {
    if db.runs.row(id) is not none { Int(id) <= db.runs.size() }
  })
    and (every id: SwapId {
      if db.swaps.row(id) is not none { id <= db.last_swap() }
    })
    and every id: TestId {
      if db.tests.row(id) is some(bench_test) { ends_highest(bench_test) }
    }
}

pub fn check_numbers(db: State) -> Bool {
  claim if result { is_numbered(db) }

  db.runs.all().keys().all(id => Int(id) <= db.runs.size())
    and db.swaps.all().keys().all(id => id <= db.last_swap())
    and db.tests.all().to_list().all(((_, bench_test)) => ends_highest(bench_test))
}

fn ends_highest(bench_test: BenchTest) -> Bool {
  bench_test.revisions.all(it => it.number <= bench_test.current().number)
}

// People read the log, and passes go by the places' histories, so the two have to tell one story.
spec fn has_a_true_log(db: State) -> Bool {
  (every place: Place {
    if db.places.row(place) is some(history) {
      every fitting in history.fittings { is_logged(db, place, fitting) }
    }
  })
    and every id: SwapId {
      if db.swaps.row(id) is some(swap) {
        every change in swap.changes { is_in_history(db, id, change) }
      }
    }
}

pub fn check_log(db: State) -> Bool {
  claim if result { has_a_true_log(db) }

  db.places.all()
      .to_list()
      .all(((place, history)) => history.fittings.all(it => is_logged(db, place, it)))
    and db.swaps.all()
      .to_list()
      .all(((id, swap)) => swap.changes.all(it => is_in_history(db, id, it)))
}

fn is_logged(db: State, place: Place, fitting: Fitting) -> Bool {
  db.swaps.get(fitting.swap) is some(swap)
    and swap.changes.any(it => it.place == place and it.fitted == fitting.serial)
}

fn is_in_history(db: State, id: SwapId, change: Change) -> Bool {
  db.history(change.place).fittings.has(Fitting { swap: id, serial: change.fitted })
}

// Unless a new procedure has ended it, a run is disturbed exactly when the log has a later swap of
// a position that it depends on.
pub proof fn the_log_explains_each_run(db: State, run: Run) {
  require is_valid(db)
  claim standing.was_disturbed(db, run)
    == (standing.was_overruled(db, run) or any id: SwapId {
      id > run.last_swap
        and db.swaps.row(id) is some(swap)
        and impact.would_disturb(db, swap.changes, run)
    })
}

// A run that was dated in the future would miss the next swap, or the next edit of its test.
spec fn has_grounded_runs(db: State) -> Bool {
  every id: RunId {
    if db.runs.row(id) is some(run) { is_grounded(db, run) }
  }
}

pub fn check_runs_are_grounded(db: State) -> Bool {
  claim if result { has_grounded_runs(db) }

  db.runs.all().to_list().all(((_, run)) => is_grounded(db, run))
}

fn is_grounded(db: State, run: Run) -> Bool {
  db.robots.has(run.robot)
    and run.last_swap <= db.last_swap()
    and db.tests.get(run.test) is some(bench_test)
    and run.revision <= bench_test.current().number
}

// Only a test's newest run on a prototype can be under way, leaving aside any that were abandoned.
// So there's one at a time, and results come in the order of their runs' numbers.
spec fn has_runs_in_order(db: State) -> Bool {
  every id: RunId {
    if standing.is_under_way(db, id) and db.runs.row(id) is some(run) { is_newest(db, id, run) }
  }
}

spec fn is_newest(db: State, id: RunId, run: Run) -> Bool {
  every later: RunId {
    if later > id and standing.is_run_of(db, later, run.robot, run.test) {
      db.runs.row(later)?.stage is some(:abandoned(_))
    }
  }
}

pub fn check_runs_are_in_order(db: State) -> Bool {
  claim if result { has_runs_in_order(db) }

  db.runs.all().to_list().all(((id, run)) => {
    run.stage is not :open or not standing.is_undisturbed(db, run) or check_is_newest(db, id, run)
  })
}

fn check_is_newest(db: State, id: RunId, run: Run) -> Bool {
  claim result == is_newest(db, id, run)

  standing.open_runs(db, run.robot, run.test).all(((other, _)) => other <= id)
    and not standing.has_later_result(db, id, run)
}

// A run depends on all that its test lists now. Since `standing.remembers` keeps each revision, it
// goes on depending on those positions whatever the test lists later.
pub proof fn a_run_depends_on_what_its_test_lists(db: State, id: RunId, position: PositionId) {
  require is_valid(db)
  claim if db.runs.row(id) is some(run) and db.tests.row(run.test) is some(bench_test) {
    if bench_test.current().positions.has(position) { standing.depends_on(db, run, position) }
  }
}
