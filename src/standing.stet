// Whether a result still counts. That's always worked out afresh, from each place's history and
// each test's revisions, so no mutation can forget to update it. A sign-off saves how each test
// stood when it was signed, but nothing here reads that.
import ./records { Place, PositionId, RobotId, Run, RunId, TestId }
import ./state { State }

// The positions that a run depends on: each that its test has listed since the run was opened. If
// only the latest list counted, dropping a position from it would revive passes.
pub fn depends_on(db: State, run: Run, position: PositionId) -> Bool {
  claim result == is_relevant(db, run, position)

  bench_test = db.tests.get(run.test) else return false
  bench_test.revisions.any(it => it.number >= run.revision and it.positions.has(position))
}

spec fn is_relevant(db: State, run: Run, position: PositionId) -> Bool {
  db.tests.row(run.test) is some(bench_test) and any revision in bench_test.revisions {
    revision.number >= run.revision and revision.positions.has(position)
  }
}

// The brief's rule, and the lead's word on a new procedure. Neither compares a serial number or a
// procedure, which is why putting one back can't help.
pub spec fn was_disturbed(db: State, run: Run) -> Bool {
  was_overruled(db, run) or any position: PositionId {
    is_relevant(db, run, position) and was_touched(db, run, position)
  }
}

pub spec fn was_overruled(db: State, run: Run) -> Bool {
  db.tests.row(run.test) is some(bench_test) and any revision in bench_test.revisions {
    revision.number > run.revision and revision.ends_earlier_passes
  }
}

spec fn was_touched(db: State, run: Run, position: PositionId) -> Bool {
  db.places.row(Place { robot: run.robot, position }) is some(history)
    and any fitting in history.fittings { fitting.swap > run.last_swap }
}

// Whether, since the run was opened, no swap has touched a position that it depends on, and no
// revision has ended earlier passes.
pub fn is_undisturbed(db: State, run: Run) -> Bool {
  claim result != was_disturbed(db, run)

  bench_test = db.tests.get(run.test) else return true
  if bench_test.revisions.any(it => it.number > run.revision and it.ends_earlier_passes) {
    return false
  }

  bench_test.revisions.all(revision => {
    revision.number < run.revision
      or revision.positions.all(position => is_untouched(db, run, position))
  })
}

pub fn is_untouched(db: State, run: Run, position: PositionId) -> Bool {
  claim result != was_touched(db, run, position)

  db.history(run.place(position)).first_after(run.last_swap) is none
}

pub table Standing | label: Str {
  stands           | "Pass stands"
  out_of_date      | "Out of date"
  failed           | "Failed"
  withdrawn        | "Withdrawn"
  not_run          | "Not run"
}

// How a test stands on a prototype, given the run that has its latest result.
pub fn judge(db: State, latest: Run) -> Standing {
  claim (result is :stands) == (has_passed(latest) and not was_disturbed(db, latest))
  claim (result is :out_of_date) == (has_passed(latest) and was_disturbed(db, latest))
  claim (result is :failed) == has_failed(latest)

  match latest.stage {
    :finished(entry) if entry.verdict is :fail => :failed
    :finished(_) => if is_undisturbed(db, latest) { :stands } else { :out_of_date }
    :withdrawn(_, _) => :withdrawn
    :open | :abandoned(_) => :not_run
  }
}

spec fn has_passed(run: Run) -> Bool { run.stage is :finished(entry) and entry.verdict is :pass }

spec fn has_failed(run: Run) -> Bool { run.stage is :finished(entry) and entry.verdict is :fail }

pub spec fn is_run_of(db: State, id: RunId, robot: RobotId, test: TestId) -> Bool {
  db.runs.row(id) is some(run) and run.robot == robot and run.test == test
}

pub spec fn is_result(db: State, id: RunId, robot: RobotId, test: TestId) -> Bool {
  is_run_of(db, id, robot, test) and db.runs.row(id)?.stage is some(:finished(_) | :withdrawn(_, _))
}

pub spec fn is_latest_result(db: State, id: RunId, robot: RobotId, test: TestId) -> Bool {
  is_result(db, id, robot, test) and every other: RunId {
    if is_result(db, other, robot, test) { other <= id }
  }
}

spec fn is_latest_pass(db: State, id: RunId) -> Bool {
  db.runs.row(id) is some(run) and has_passed(run) and is_latest_result(db, id, run.robot, run.test)
}

// What "Pass stands" means, wherever it's shown.
pub spec fn pass_stands(db: State, id: RunId) -> Bool {
  is_latest_pass(db, id) and db.runs.row(id) is some(run) and not was_disturbed(db, run)
}

// What "Out of date" means, wherever it's shown.
pub spec fn pass_is_out_of_date(db: State, id: RunId) -> Bool {
  is_latest_pass(db, id) and db.runs.row(id) is some(run) and was_disturbed(db, run)
}

// What "Failed" means, wherever it's shown. No swap or edit ends it.
pub spec fn fail_stands(db: State, id: RunId) -> Bool {
  db.runs.row(id) is some(run) and has_failed(run) and is_latest_result(db, id, run.robot, run.test)
}

pub fn latest_result(db: State, robot: RobotId, test: TestId) -> (RunId, Run)? {
  claim if result is some((id, run)) {
    db.runs.row(id) == run and is_latest_result(db, id, robot, test)
  } else {
    every id: RunId { not is_result(db, id, robot, test) }
  }

  db.runs.all_with_key(it => it.results, (robot, test)).reversed().limit(1).to_list().first()
}

pub spec fn is_passed(db: State, robot: RobotId, test: TestId) -> Bool {
  any id: RunId { is_run_of(db, id, robot, test) and pass_stands(db, id) }
}

pub fn has_standing_pass(db: State, robot: RobotId, test: TestId) -> Bool {
  claim result == is_passed(db, robot, test)

  latest_result(db, robot, test) is some((_, run)) and judge(db, run) is :stands
}

// A withdrawn result counts here, since it doesn't bring back the one before it.
pub fn has_later_result(db: State, id: RunId, run: Run) -> Bool {
  claim result == (any later: RunId { later > id and is_result(db, later, run.robot, run.test) })

  latest_result(db, run.robot, run.test) is some((latest, _)) and latest > id
}

// A repeat is a later result of the same test on the same prototype, which hasn't been withdrawn.
pub spec fn has_a_repeat(db: State, id: RunId, run: Run) -> Bool {
  any later: RunId {
    later > id
      and db.runs.row(later) is some(other)
      and (other.robot, other.test) == (run.robot, run.test)
      and other.stage is :finished(_)
  }
}

pub fn is_repeated(db: State, id: RunId, run: Run) -> Bool {
  claim result == has_a_repeat(db, id, run)

  results = db.runs.all_with_key(it => it.results, (run.robot, run.test)).keys()
  results.any(other => other > id and db.runs.get(other)?.stage is some(:finished(_)))
}

// Whether the run's test or its prototype is retired. Nobody can repeat it then, so nothing may ask
// them to.
pub fn is_retired(db: State, run: Run) -> Bool {
  claim if db.robots.row(run.robot) is some(robot) and db.tests.row(run.test) is some(bench_test) {
    result == (robot.is_retired or bench_test.is_retired)
  }

  db.robots.get(run.robot)?.is_retired == true or db.tests.get(run.test)?.is_retired == true
}

// Whether the run can still be given a result.
pub spec fn is_under_way(db: State, id: RunId) -> Bool {
  db.runs.row(id) is some(run) and run.stage is :open and not was_disturbed(db, run)
}

// A run that has been disturbed can never get a result, so it doesn't count.
pub fn run_under_way(db: State, robot: RobotId, test: TestId) -> (RunId, Run)? {
  claim if result is some((id, run)) {
    db.runs.row(id) == run and is_run_of(db, id, robot, test) and is_under_way(db, id)
  } else {
    every id: RunId {
      if is_run_of(db, id, robot, test) { not is_under_way(db, id) }
    }
  }

  open_runs(db, robot, test).first_where(((_, run)) => is_undisturbed(db, run))
}

// The runs that have neither a result nor been abandoned, oldest first.
pub fn open_runs(db: State, robot: RobotId, test: TestId) -> List<(RunId, Run)> {
  db.runs.all_with_key(it => it.open, (robot, test)).to_list()
}

// The harm to rule out is a pass that's shown for parts that it wasn't run on.
pub proof fn a_standing_pass_was_run_on_todays_parts(db: State, run: Run, position: PositionId) {
  require judge(db, run) is :stands and depends_on(db, run, position)
  claim db.serial_at(run.place(position))
    == db.history(run.place(position)).serial_as_of(run.last_swap)
}

// Whether `later` still has each touch and each revision that `earlier` had.
pub spec fn remembers(later: State, earlier: State) -> Bool {
  (every place: Place {
    if earlier.places.row(place) is some(was) {
      later.places.row(place) is some(history) and history.fittings.starts_with(was.fittings)
    }
  })
    and (every id: TestId {
      if earlier.tests.row(id) is some(was) {
        later.tests.row(id) is some(bench_test) and bench_test.revisions.starts_with(was.revisions)
      }
    })
}

// `State.rules` has every change prove what this requires, so no change revives a pass.
pub proof fn nothing_revives_a_pass(before: State, after: State, run: Run) {
  require remembers(after, before)
  claim if was_disturbed(before, run) { was_disturbed(after, run) }
}

pub proof fn nothing_drops_a_dependency(
  before: State,
  after: State,
  run: Run,
  position: PositionId,
) {
  require remembers(after, before)
  claim if depends_on(before, run, position) { depends_on(after, run, position) }
}
