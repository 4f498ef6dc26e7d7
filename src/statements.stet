// What a sign-off would say of a prototype now, and whether it could be signed.
import ./account
import ./lookup
import ./records {
  Place, RobotId, RunId, StatedPart, StatedResult, StatedTest, Statement, TestId, Waiver,
}
import ./standing
import ./state { State }

pub fn of_robot(db: State, robot: RobotId) -> Statement {
  Statement {
    robot,
    name: lookup.robot(db, robot).name,
    parts: stated_parts(db, robot),
    tests: stated_tests(db, robot),
  }
}

fn stated_parts(db: State, robot: RobotId) -> List<StatedPart> {
  in_use = db.positions.all().to_list().filter(((_, it)) => not it.is_retired)
  in_use.map(((position, it)) => {
    StatedPart { position, name: it.name, serial: db.serial_at(Place { robot, position }) }
  })
}

fn stated_tests(db: State, robot: RobotId) -> List<StatedTest> {
  in_use = db.tests.all().to_list().filter(((_, it)) => not it.is_retired)
  in_use.map(((test, it)) => stated_test(db, robot, test, it.name))
}

fn stated_test(db: State, robot: RobotId, test: TestId, name: Str) -> StatedTest {
  (id, run) = standing.latest_result(db, robot, test)
    else return StatedTest { test, name, standing: :not_run, latest: none }
  signature = (run.entry() else panic("it's a result")).signature
  engineer = account.name_of(db, signature.user_id)
  latest = StatedResult { run: id, revision: run.revision, engineer, at: signature.at }
  StatedTest { test, name, standing: standing.judge(db, run), latest }
}

// The notes of each result that the statement lists.
pub fn notes_for(db: State, statement: Statement) -> Map<RunId, Text> {
  ids = statement.tests.filter_map(it => it.latest?.run)
  Map.of(ids, id => (id, Text((lookup.run(db, id).entry() else panic("results are kept")).notes)))
}

// Why nobody can sign the statement, whatever they waive.
pub fn obstacle(db: State, statement: Statement) -> Text? {
  Statement { robot, name, tests, .. } = statement
  if db.robots.get(robot)?.is_retired != false {
    return "{name} is retired, so it can't be signed off."
  }

  // A retired test's run may still finish, so those count too.
  for (test, it) in db.tests.all().to_list() {
    if standing.run_under_way(db, robot, test) is some((id, _)) {
      return "Run {id}, of “{it.name}”, is under way, so {name} can't be signed off yet."
    }
  }

  if tests.any(it => it.standing is :stands) { return none }
  "No test in use has a pass that stands, so {name} can't be signed off."
}

// Why these aren't one waiver for each test that needs it, and no others.
pub fn fault_in_waivers(statement: Statement, waivers: [Waiver]) -> Text? {
  to_waive = statement.tests.filter(it => it.standing is not :stands)
  for stated in to_waive {
    if waivers.count(it => it.test == stated.test) != 1 {
      return "“{stated.name}” has no pass that stands, so it needs one waiver of its own."
    }
  }

  if waivers.all(waiver => to_waive.any(it => it.test == waiver.test)) { return none }
  "Only a test in the draft that has no standing pass can be waived."
}
