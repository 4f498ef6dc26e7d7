// What a sign-off would say of a prototype now, and whether it could be signed.
import ./account
import ./corrections { Notes }
import ./lookup
import ./records {
  Place, PositionId, RobotId, RunId, StatedPart, StatedResult, StatedTest, Statement, TestId,
  Waiver,
}
import ./standing
import ./state { State }

// Whether it says how its prototype is now, under the names that things have now.
pub spec fn is_true(db: State, statement: Statement) -> Bool {
  db.robots.row(statement.robot)?.name == statement.name
    and lists_each_position(db, statement.robot, statement.parts)
    and lists_each_test(db, statement.robot, statement.tests)
}

spec fn lists_each_position(db: State, robot: RobotId, parts: [StatedPart]) -> Bool {
  (every part in parts {
    part.serial == db.serial_at(Place { robot, position: part.position })
      and db.positions.row(part.position)?.name == part.name
  })
    and every position: PositionId {
      (any part in parts { part.position == position })
        == (db.positions.row(position)?.is_retired == false)
    }
}

spec fn lists_each_test(db: State, robot: RobotId, tests: [StatedTest]) -> Bool {
  (every stated in tests {
    is_how_it_stands(db, robot, stated) and db.tests.row(stated.test)?.name == stated.name
  })
    and every test: TestId {
      (any stated in tests { stated.test == test }) == (db.tests.row(test)?.is_retired == false)
    }
}

spec fn is_how_it_stands(db: State, robot: RobotId, stated: StatedTest) -> Bool {
  (stated.standing is :stands) == standing.is_passed(db, robot, stated.test)
    and if stated.latest is some(latest) {
      standing.is_latest_result(db, latest.run, robot, stated.test)
        and (stated.standing is :out_of_date) == standing.pass_is_out_of_date(db, latest.run)
        and (stated.standing is :failed) == standing.fail_stands(db, latest.run)
        and db.runs.row(latest.run) is some(run)
        and run.entry() is some(entry)
        and (latest.revision, latest.at) == (run.revision, entry.signature.at)
        and corrections.is_latest(db, latest.run, latest.correction)
        and latest.engineer == account.name_of(db, entry.signature.user_id)
    } else {
      stated.standing is :not_run
        and every id: RunId { not standing.is_result(db, id, robot, stated.test) }
    }
}

pub fn of_robot(db: State, robot: RobotId) -> Statement {
  claim succeeds == db.robots.has(robot)
  claim if succeeds { result.robot == robot and is_true(db, result) }

  Statement {
    robot,
    name: lookup.robot(db, robot).name,
    parts: stated_parts(db, robot),
    tests: stated_tests(db, robot),
  }
}

fn stated_parts(db: State, robot: RobotId) -> List<StatedPart> {
  claim lists_each_position(db, robot, result)

  in_use = db.positions.all().to_list().filter(((_, it)) => not it.is_retired)
  in_use.map(((position, it)) => {
    StatedPart { position, name: it.name, serial: db.serial_at(Place { robot, position }) }
  })
}

fn stated_tests(db: State, robot: RobotId) -> List<StatedTest> {
  claim lists_each_test(db, robot, result)

  in_use = db.tests.all().to_list().filter(((_, it)) => not it.is_retired)
  in_use.map(((test, it)) => stated_test(db, robot, test, it.name))
}

fn stated_test(db: State, robot: RobotId, test: TestId, name: Str) -> StatedTest {
  claim result.test == test and result.name == name and is_how_it_stands(db, robot, result)

  (id, run) = standing.latest_result(db, robot, test)
    else return StatedTest { test, name, standing: :not_run, latest: none }
  signature = (run.entry() else panic("it's a result")).signature
  engineer = account.name_of(db, signature.user_id)
  correction = corrections.latest(db, id)
  latest = StatedResult { run: id, revision: run.revision, engineer, at: signature.at, correction }
  StatedTest { test, name, standing: standing.judge(db, run), latest }
}

pub spec fn are_its_notes(
  db: State,
  statement: Statement,
  notes: Map<StatedResult, Notes>,
) -> Bool {
  every stated in statement.tests {
    if stated.latest is some(latest) {
      notes.get(latest) is some(it) and corrections.wording(db, latest.run, latest.correction) == it
    }
  }
}

// The notes of each result that the statement lists, as they read when it was made.
pub fn notes_for(db: State, statement: Statement) -> Map<StatedResult, Notes> {
  claim if succeeds { are_its_notes(db, statement, result) }

  results = statement.tests.filter_map(it => it.latest)
  Map.of(results, it => (it, corrections.notes_as_of(db, it.run, it.correction)))
}

pub spec fn can_be_signed(db: State, statement: Statement) -> Bool {
  db.robots.row(statement.robot)?.is_retired == false
    and (any stated in statement.tests { stated.standing is :stands })
    and every id: RunId {
      if db.runs.row(id) is some(run) and run.robot == statement.robot and db.tests.has(run.test) {
        not standing.is_under_way(db, id)
      }
    }
}

// Why nobody can sign the statement, whatever they waive.
pub fn obstacle(db: State, statement: Statement) -> Text? {
  claim (result is none) == can_be_signed(db, statement)

  Statement { robot, name, tests, .. } = statement
  if db.robots.get(robot)?.is_retired != false {
    return "{name} is retired, so it can't be signed off."
  }

  // A retired test's run may still finish, so those count too.
  for (test, it) in db.tests.all().to_list() {
    if standing.run_under_way(db, robot, test) is some((id, _)) {
      return "Run {id}, of “{it.name}”, is under way, so {name} can't be signed off yet."
    }
  }

  if tests.any(it => it.standing is :stands) { return none }
  "No test in use has a pass that stands, so {name} can't be signed off."
}

// Whether there's one waiver for each test that needs it, and no others.
pub spec fn are_just_the_waivers(statement: Statement, waivers: [Waiver]) -> Bool {
  (every stated in statement.tests {
    stated.standing is :stands or waivers.count(it => it.test == stated.test) == 1
  })
    and every waiver in waivers {
      any stated in statement.tests {
        stated.test == waiver.test and stated.standing is not :stands
      }
    }
}

pub fn fault_in_waivers(statement: Statement, waivers: [Waiver]) -> Text? {
  claim (result is none) == are_just_the_waivers(statement, waivers)

  to_waive = statement.tests.filter(it => it.standing is not :stands)
  for stated in to_waive {
    if waivers.count(it => it.test == stated.test) != 1 {
      return "“{stated.name}” has no pass that stands, so it needs one waiver of its own."
    }
  }

  if waivers.all(waiver => to_waive.any(it => it.test == waiver.test)) { return none }
  "Only a test in the draft that has no standing pass can be waived."
}
