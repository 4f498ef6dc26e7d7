// Compares the server with a plain model of the lab, over generated days of work. The model has no
// histories or swap numbers. It crosses a pass out at the swap, as one would on a whiteboard.
import server/scenarios { TestClient }
import ./main { play }
import ./plans { Step }
import ./records { PositionId, Verdict }
import ./sample_lab {
  ada, bea, brake, build_robots, elbow, fit, reach, swap, take_out, tendon, wrist,
}
import ./swap_log
import ./swaps
import ./runs

type WhichRobot = Int where 1 <= it <= 2
type WhichTest = Int where 1 <= it <= 3
type WhichMotor = Int where 1 <= it <= 5
type HowFarBack = Int where 1 <= it <= 3

type Move =
  | fit_motor(robot: WhichRobot, is_elbow: Bool, motor: WhichMotor)
  | toggle_cable(robot: WhichRobot)
  | open(robot: WhichRobot, test: WhichTest)
  | finish(robot: WhichRobot, test: WhichTest, verdict: Verdict)
  | withdraw(back: HowFarBack)

const needs: List<List<PositionId>> = [[elbow], [wrist, tendon], [elbow, wrist]]

data Square {
  standing: Standing = :not_run,
  latest: RunId = 0,
  open: RunId? = none,
  is_interrupted: Bool = false,

  // Each pass that a swap has crossed out, with a tick for each result since.
  ticks: Map<RunId, List<RunId>> = Map(),
}

data Whiteboard {
  fitted: Map<(RobotId, PositionId), Text> = Map(),
  squares: Map<(RobotId, TestId), Square> = Map(),
  results: List<RunId> = [],  // that haven't been withdrawn
}

fn Whiteboard.new() -> Whiteboard {
  var model = Whiteboard {}
  for (robot, serials) in [(ada, ["M-1", "M-2", "C-1"]), (bea, ["M-3", "M-4", "C-2"])] {
    for i, position in [elbow, wrist, tendon] { model.fitted[(robot, position)] = serials[i] }
    for test in 1..=3 { model.squares[(robot, TestId(test))] = Square {} }
  }

  model
}

// Moves the part, and returns the places that were touched.
fn Whiteboard.move_part(edit self, step: Step) -> List<(RobotId, PositionId)> {
  place = (step.robot, step.position)
  var touched = @fitted.keys().filter(other => @fitted.get(other) == step.serial)
  touched.push(place)
  @fitted.retain((other, _) => not touched.has(other))
  if step.serial is some(serial) { @fitted[place] = serial }
  touched
}

fn Whiteboard.swap(edit self, lead: TestClient, step: Step) {
  touched = @move_part(step)
  var outdated = List<RunId>(), interrupted = List<RunId>()
  for (robot, test) in @squares.keys() {
    if not needs[Int(test) - 1].any(position => touched.has((robot, position))) { continue }
    edit square = @squares.get_or_insert((robot, test), Square {})
    if square.standing is :stands {
      outdated.push(square.latest)
      square.standing = :out_of_date
      square.ticks[square.latest] = []
    }

    if square.open is some(id) and not square.is_interrupted {
      interrupted.push(id)
      square.is_interrupted = true
    }
  }

  preview = lead.send(Server.swaps.preview([step]))
  expect preview.outdated.map(run => run.id) == outdated
  expect preview.interrupted.map(run => run.id) == interrupted
  swap(lead, [step])
}

fn Whiteboard.open(edit self, lead: TestClient, robot: RobotId, test: TestId) {
  is_complete = needs[Int(test) - 1].all(position => @fitted.has((robot, position)))
  edit square = @squares.get_or_insert((robot, test), Square {})
  if not is_complete {
    expect lead.send(Server.runs.open(robot, test)) fails e and e.message.contains("is empty")
  } else if square.open is none {
    square.open = lead.send(Server.runs.open(robot, test))
  }
}

fn Whiteboard.finish(edit self, lead: TestClient, robot: RobotId, test: TestId, verdict: Verdict) {
  @open(lead, robot, test)
  edit square = @squares.get_or_insert((robot, test), Square {})
  id = square.open.take() else return
  if replace(edit square.is_interrupted, false) {
    expect lead.send(Server.runs.finish(id, verdict, "")) fails e
      and e.message.contains("was refused")
  } else {
    lead.send(Server.runs.finish(id, verdict, ""))
    square.latest = id
    square.standing = if verdict is :pass { :stands } else { :failed }
    for _, edit ticks in square.ticks { ticks.push(id) }
    @results.push(id)
  }
}

fn Whiteboard.withdraw(edit self, lead: TestClient, back: HowFarBack) {
  if back > @results.size { return }
  id = @results.remove(@results.size - back)
  lead.send(Server.runs.withdraw(id, "Wrong rig"))
  for _, edit square in @squares {
    if square.latest == id { square.standing = :withdrawn }
    for _, edit ticks in square.ticks { ticks.retain(tick => tick != id) }
  }
}

// Each pass that has been crossed out, and whether it has a tick.
fn Whiteboard.lost_passes(self) -> List<(RunId, Bool)> {
  @squares.values()
    .flat_map(square => square.ticks.map((id, ticks) => (id, not ticks.is_empty())))
    .sorted()
}

fn Whiteboard.make(edit self, lead: TestClient, move: Move) {
  match move {
    :fit_motor(robot, is_elbow, motor) =>
      @swap(lead, fit(RobotId(robot), if is_elbow { elbow } else { wrist }, "M-{motor}"))
    :toggle_cable(robot) if @fitted.has((RobotId(robot), tendon)) =>
      @swap(lead, take_out(RobotId(robot), tendon))
    :toggle_cable(robot) => @swap(lead, fit(RobotId(robot), tendon, "C-{robot}"))
    :open(robot, test) => @open(lead, RobotId(robot), TestId(test))
    :finish(robot, test, verdict) => @finish(lead, RobotId(robot), TestId(test), verdict)
    :withdraw(back) => @withdraw(lead, back)
  }
}

test "the overview, the previews, the refusals and the log match a whiteboard" (moves: [Move; 16])
    with scenarios {
  set_time_limit(5m)
  play(() => {
    lead = build_robots()
    var model = Whiteboard()
    for (robot, test) in model.squares.keys() { model.finish(lead, robot, test, :pass) }

    // The day begins with two repeats done, so that there's soon one to withdraw.
    model.swap(lead, fit(bea, elbow, "M-3"))
    for test in [brake, reach] { model.finish(lead, bea, test, :pass) }
    for move in moves {
      model.make(lead, move)
      cells = lead.send(Server.board.overview()).columns.flat_map(column => column.cells)
      expect cells.map(cell => cell.standing)
        == model.squares.values().map(square => square.standing)

      logged = lead.send(Server.swap_log.list(none, none)).swaps.flat_map(entry => entry.outdated)
      expect logged.map(lost => (lost.run.id, lost.is_repeated)).sorted() == model.lost_passes()
    }
  })
}
