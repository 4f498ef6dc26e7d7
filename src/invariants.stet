// What's true of the saved rows as a whole. Each spec function says one thing, which every change
// is proved to keep. The function below it tests that on the rows that a new release starts with.
import ./impact
import ./records {
  BenchTest, Change, Fitting, History, Place, PositionId, Run, RunId, SignOff, SignOffId, Statement,
  SwapId, TestId,
}
import ./standing
import ./state { State }
import ./statements

pub spec fn is_valid(db: State) -> Bool {
  is_numbered(db)
    and has_a_true_log(db)
    and has_grounded_runs(db)
    and has_runs_in_order(db)
    and has_parts_in_use(db)
    and has_true_sign_offs(db)
}

pub proof fn a_new_lab_is_valid() { claim is_valid(State {}) }

// "After" and "latest" go by numbers, so the next swap, run or revision has to get the highest.
spec fn is_numbered(db: State) -> Bool {
  (every id: RunId {
    if db.runs.row(id) is not none { Int(id) <= db.runs.size() }
  })
    and (every id: SwapId {
      if db.swaps.row(id) is not none { id <= db.last_swap() }
    })
    and every id: TestId {
      if db.tests.row(id) is some(bench_test) { ends_highest(bench_test) }
    }
}

pub fn check_numbers(db: State) -> Bool {
  claim if result { is_numbered(db) }

  db.runs.all().keys().all(id => Int(id) <= db.runs.size())
    and db.swaps.all().keys().all(id => id <= db.last_swap())
    and db.tests.all().to_list().all(((_, bench_test)) => ends_highest(bench_test))
}

fn ends_highest(bench_test: BenchTest) -> Bool {
  bench_test.revisions.all(it => it.number <= bench_test.current().number)
}

// People read the log, and passes go by the places' histories, so the two have to tell one story.
spec fn has_a_true_log(db: State) -> Bool {
  (every place: Place {
    if db.places.row(place) is some(history) {
      every fitting in history.fittings { is_logged(db, place, fitting) }
    }
  })
    and every id: SwapId {
      if db.swaps.row(id) is some(swap) {
        every change in swap.changes { is_in_history(db, id, change) }
      }
    }
}

pub fn check_log(db: State) -> Bool {
  claim if result { has_a_true_log(db) }

  db.places.all()
      .to_list()
      .all(((place, history)) => history.fittings.all(it => is_logged(db, place, it)))
    and db.swaps.all()
      .to_list()
      .all(((id, swap)) => swap.changes.all(it => is_in_history(db, id, it)))
}

fn is_logged(db: State, place: Place, fitting: Fitting) -> Bool {
  db.swaps.get(fitting.swap) is some(swap)
    and swap.changes.any(it => it.place == place and it.fitted == fitting.serial)
}

fn is_in_history(db: State, id: SwapId, change: Change) -> Bool {
  db.history(change.place).fittings.has(Fitting { swap: id, serial: change.fitted })
}

// Unless a new procedure has ended it, a run is disturbed exactly when the log has a later swap of
// a position that it depends on.
pub proof fn the_log_explains_each_run(db: State, run: Run) {
  require is_valid(db)
  claim standing.was_disturbed(db, run)
    == (standing.was_overruled(db, run) or any id: SwapId {
      id > run.last_swap
        and db.swaps.row(id) is some(swap)
        and impact.would_disturb(db, swap.changes, run)
    })
}

// A run that was dated in the future would miss the next swap, or the next edit of its test.
spec fn has_grounded_runs(db: State) -> Bool {
  every id: RunId {
    if db.runs.row(id) is some(run) { is_grounded(db, run) }
  }
}

pub fn check_runs_are_grounded(db: State) -> Bool {
  claim if result { has_grounded_runs(db) }

  db.runs.all().to_list().all(((_, run)) => is_grounded(db, run))
}

fn is_grounded(db: State, run: Run) -> Bool {
  db.robots.has(run.robot)
    and run.last_swap <= db.last_swap()
    and db.tests.get(run.test) is some(bench_test)
    and run.revision <= bench_test.current().number
}

// Only a test's newest run on a prototype can be under way, leaving aside any that were abandoned.
// So there's one at a time, and results come in the order of their runs' numbers.
spec fn has_runs_in_order(db: State) -> Bool {
  every id: RunId {
    if standing.is_under_way(db, id) and db.runs.row(id) is some(run) { is_newest(db, id, run) }
  }
}

spec fn is_newest(db: State, id: RunId, run: Run) -> Bool {
  every later: RunId {
    if later > id and standing.is_run_of(db, later, run.robot, run.test) {
      db.runs.row(later)?.stage is some(:abandoned(_))
    }
  }
}

pub fn check_runs_are_in_order(db: State) -> Bool {
  claim if result { has_runs_in_order(db) }

  db.runs.all().to_list().all(((id, run)) => {
    run.stage is not :open or not standing.is_undisturbed(db, run) or check_is_newest(db, id, run)
  })
}

fn check_is_newest(db: State, id: RunId, run: Run) -> Bool {
  claim result == is_newest(db, id, run)

  standing.open_runs(db, run.robot, run.test).all(((other, _)) => other <= id)
    and not standing.has_later_result(db, id, run)
}

// A run depends on all that its test lists now. Since `standing.remembers` keeps each revision, it
// goes on depending on those positions whatever the test lists later.
pub proof fn a_run_depends_on_what_its_test_lists(db: State, id: RunId, position: PositionId) {
  require is_valid(db)
  claim if db.runs.row(id) is some(run) and db.tests.row(run.test) is some(bench_test) {
    if bench_test.current().positions.has(position) { standing.depends_on(db, run, position) }
  }
}

// A draft lists only the positions in use, so it would miss a part in any other.
spec fn has_parts_in_use(db: State) -> Bool {
  every place: Place {
    if db.places.row(place) is some(history) { is_empty_or_in_use(db, place, history) }
  }
}

pub fn check_parts_are_in_use(db: State) -> Bool {
  claim if result { has_parts_in_use(db) }

  db.places.all().to_list().all(((place, history)) => is_empty_or_in_use(db, place, history))
}

fn is_empty_or_in_use(db: State, place: Place, history: History) -> Bool {
  history.serial() is none
    or (db.robots.has(place.robot) and db.positions.get(place.position)?.is_retired == false)
}

// The harm to rule out is a sign-off that says "Current" of a prototype that it doesn't describe.
spec fn has_true_sign_offs(db: State) -> Bool {
  every id: SignOffId {
    if db.sign_offs.row(id) is some(sign_off) {
      if db.lapses.row(id) is none { still_holds(db, sign_off) }
    } else {
      db.lapses.row(id) is none
    }
  }
}

spec fn still_holds(db: State, sign_off: SignOff) -> Bool {
  Statement { robot, parts, .. } = sign_off.statement
  db.robots.row(robot)?.is_retired == false
    and (every part in parts {
      db.serial_at(Place { robot, position: part.position }) == part.serial
    })
    and (every position: PositionId {
      db.serial_at(Place { robot, position }) is none
        or any part in parts { part.position == position }
    })
    and every test: TestId {
      if sign_off.lists_as_passed(test) { standing.is_passed(db, robot, test) }
    }
}

// Saving a sign-off changes nothing that it, or any other, describes.
pub proof fn signing_keeps_sign_offs_true(before: State, after: State, id: SignOffId) {
  require identical(after, State { ..before, sign_offs: after.sign_offs })
  require after.sign_offs.differs_only_at(before.sign_offs, id)
  require after.sign_offs.row(id) is some(it)
    and statements.is_true(before, it.statement)
    and statements.can_be_signed(before, it.statement)
  claim if is_valid(before) { has_true_sign_offs(after) }

  prove if is_valid(before) and after.sign_offs.row(id) is some(it) { still_holds(before, it) }
  prove every other: SignOff { still_holds(after, other) == still_holds(before, other) }
}

pub fn check_sign_offs(db: State) -> Bool {
  claim if result { has_true_sign_offs(db) }

  db.lapses.all().keys().all(id => db.sign_offs.has(id))
    and db.sign_offs.all()
      .to_list()
      .all(((id, it)) => db.lapses.has(id) or check_still_holds(db, it))
}

fn check_still_holds(db: State, sign_off: SignOff) -> Bool {
  claim if result { still_holds(db, sign_off) }

  Statement { robot, parts, tests, .. } = sign_off.statement
  db.robots.get(robot)?.is_retired == false
    and parts.all(it => db.serial_at(Place { robot, position: it.position }) == it.serial)
    and db.places.all().to_list().all(((place, history)) => {
      place.robot != robot
        or history.serial() is none
        or parts.any(it => it.position == place.position)
    })
    and tests.all(
      it => it.standing is not :stands or standing.has_standing_pass(db, robot, it.test)
    )
}
