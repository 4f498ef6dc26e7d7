// What a planned swap would cost in testing.
import ./records { Change, RobotId, Run, RunId, TestId }
import ./standing
import ./state { State }

// The claim on `plans.carry_out` shows that this foretells exactly what the swap does to a run.
pub fn would_disturb(db: State, changes: [Change], run: Run) -> Bool {
  changes.any(it => it.place.robot == run.robot and standing.depends_on(db, run, it.place.position))
}

// The passes that stand now, and wouldn't after these changes.
pub fn outdated_passes(db: State, changes: [Change]) -> List<RunId> {
  var found = List<RunId>()
  for (robot, test) in every_pairing(db) {
    (id, run) = standing.latest_result(db, robot, test) else continue
    if would_disturb(db, changes, run) and standing.judge(db, run) is :stands { found.push(id) }
  }

  found
}

// The runs that could get a result now, and couldn't after these changes.
pub fn interrupted_runs(db: State, changes: [Change]) -> List<RunId> {
  var found = List<RunId>()
  for (robot, test) in every_pairing(db) {
    (id, run) = standing.run_under_way(db, robot, test) else continue
    if would_disturb(db, changes, run) { found.push(id) }
  }

  found
}

// Those that are retired count too, since they may be restored.
fn every_pairing(db: State) -> List<(RobotId, TestId)> {
  tests = db.tests.all().keys()
  db.robots.all().keys().flat_map(robot => tests.map(test => (robot, test)))
}
