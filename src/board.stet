// How each test stands on each prototype.
import server/backend { User }
import ./account { Signed }
import ./bench_tests { ListedTest }
import ./causes { Cause }
import ./lapses
import ./lookup
import ./records { Place, RobotId, RunId, SignOffId, TestId }
import ./robots { ListedRobot, RobotDetails }
import ./standing { Standing }
import ./state { State }

pub data RunLink { id: RunId, by: Signed }

// One test on one prototype.
pub data Cell {
  robot_id: RobotId,
  robot: Text,
  test_id: TestId,
  test: Text,
  positions: List<Text>,
  standing: Standing = :not_run,
  latest: RunLink? = none,
  causes: List<Cause> = [],  // since the latest result's run was opened
  under_way: RunLink?,
  interrupted: RunId?,
  empty_positions: List<Text>,
}

// Whether the cell is for this test on this prototype, and says how its latest result stands.
spec fn Cell.is_right(self, db: State, robot: RobotId, test: TestId) -> Bool {
  (@robot_id, @test_id) == (robot, test)
    and if @latest is some(link) {
      standing.is_latest_result(db, link.id, robot, test)
        and (@standing is :stands) == standing.pass_stands(db, link.id)
        and (@standing is :out_of_date) == standing.pass_is_out_of_date(db, link.id)
        and (@standing is :failed) == standing.fail_stands(db, link.id)
    } else {
      @standing is :not_run and every id: RunId { not standing.is_result(db, id, robot, test) }
    }
}

fn Cell.new(db: State, robot: ListedRobot, test: ListedTest) -> Cell {
  claim if succeeds { result.is_right(db, robot.id, test.id) }

  under_way = standing.run_under_way(db, robot.id, test.id)
  empty = test.details.positions.filter(
    position => db.serial_at(Place { robot: robot.id, position }) is none
  )
  cell = Cell {
    robot_id: robot.id,
    robot: robot.robot.name,
    test_id: test.id,
    test: test.details.name,
    positions: test.position_names,
    under_way: under_way.map(((id, run)) => RunLink { id, by: Signed(db, run.opened) }),
    interrupted: interrupted_run(db, robot.id, test.id),
    empty_positions: empty.map(position => Text(lookup.position(db, position).name)),
  }

  (id, latest) = standing.latest_result(db, robot.id, test.id) else return cell
  Cell {
    ..cell,
    standing: standing.judge(db, latest),
    latest: latest.entry().map(entry => RunLink { id, by: Signed(db, entry.signature) }),
    causes: causes.since(db, id, latest),
  }
}

// The newest open run, if it's been interrupted and no later run has a result.
fn interrupted_run(db: State, robot: RobotId, test: TestId) -> RunId? {
  (id, run) = try standing.open_runs(db, robot, test).last()
  if standing.has_later_result(db, id, run) or standing.is_undisturbed(db, run) { return none }
  id
}

// A prototype, with a cell for each test that's in use.
pub data Column { key id: RobotId, robot: RobotDetails, cells: List<Cell>, is_signed_off: Bool }

spec fn Column.is_marked_right(self, db: State) -> Bool {
  @is_signed_off == any id: SignOffId { lapses.is_current(db, id) and lapses.is_of(db, id, @id) }
}

fn Column.new(db: State, robot: ListedRobot, tests: [ListedTest]) -> Column {
  claim if succeeds {
    result.id == robot.id
      and result.is_marked_right(db)
      and result.cells.size == tests.size
      and every i in 0..tests.size { result.cells[i].is_right(db, robot.id, tests[i].id) }
  }

  Column {
    id: robot.id,
    robot: robot.robot,
    cells: tests.map(test => Cell(db, robot, test)),
    is_signed_off: not lapses.current_on(db, [robot.id]).is_empty(),
  }
}

// With a test left out, a prototype could seem to have nothing left to run.
spec fn show_each_test(cells: [Cell], db: State, robot: RobotId) -> Bool {
  (every cell in cells { cell.is_right(db, robot, cell.test_id) }) and every test: TestId {
    (any cell in cells { cell.test_id == test }) == (db.tests.row(test)?.is_retired == false)
  }
}

pub data Board { tests: List<ListedTest>, columns: List<Column> }

export query overview(_: User, db: State) -> Board {
  claim if succeeds {
    every column in result.columns {
      show_each_test(column.cells, db, column.id) and column.is_marked_right(db)
    }
  }

  tests = bench_tests.in_use(db)
  Board { columns: robots.in_use(db).map(robot => Column(db, robot, tests)), tests }
}

export query of_robot(_: User, db: State, id: RobotId) -> List<Cell> {
  claim if succeeds { show_each_test(result, db, id) }

  Column(db, robots.with_id(db, id), bench_tests.in_use(db)).cells
}

export query of_test(_: User, db: State, id: TestId) -> List<Cell> {
  claim if succeeds {
    every cell in result { cell.is_right(db, cell.robot_id, id) }
  }

  listed = bench_tests.with_id(db, id)
  robots.in_use(db).map(robot => Cell(db, robot, listed))
}
