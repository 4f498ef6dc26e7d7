// The steps that scenes take, in any lab.
import calls { Edit, ExportCall, Seen }
import tasks
import test_tabs { BrowserTab }
import server/scenarios { Call, Reply, TestClient }
import ./bench_tests { TestDetails }
import ./builds
import ./costs { Cost }
import ./parts { PartDetails }
import ./plans { Step }
import ./positions { PositionDetails }
import ./records {
  NewPurpose, NewReason, NewWaiver, PositionId, Prose, RobotId, RunId, SignOffId, SwapId, TestId,
  Verdict,
}
import ./robots { RobotDetails }
import ./run_reports
import ./runs
import ./sign_offs
import ./swaps
import ./test_edits { EarlierPasses }

// ## Prototypes, positions and parts

pub fn rename_robot(lead: TestClient, id: RobotId, name: Text) {
  saved = lead.send(Server.builds.one(id)).robot
  _ = lead.send(Server.robots.update(id, Edit.of(saved, RobotDetails { ..saved, name })))
}

pub fn retire_robot(lead: TestClient, id: RobotId, is_retired: Bool = true) {
  saved = lead.send(Server.builds.one(id)).robot
  _ = lead.send(Server.robots.update(id, Edit.of(saved, RobotDetails { ..saved, is_retired })))
}

pub fn rename_position(lead: TestClient, id: PositionId, name: Text) {
  saved = lead.send(Server.positions.list())[Int(id) - 1].position
  _ = lead.send(Server.positions.update(id, Edit.of(saved, PositionDetails { ..saved, name })))
}

pub fn retire_part(client: TestClient, serial: Text) {
  saved = client.send(Server.parts.one(serial)).details
  retired = PartDetails { ..saved, is_retired: true }
  _ = client.send(Server.parts.update(serial, Edit.of(saved, retired)))
}

// ## Edits of a test

pub fn rename_test(lead: TestClient, id: TestId, name: Text) {
  saved = lead.send(Server.bench_tests.one(id)).details
  _ = lead.send(Server.test_edits.save(id, Edit.of(saved, TestDetails { ..saved, name })))
}

pub fn retire_test(lead: TestClient, id: TestId, is_retired: Bool = true) {
  saved = lead.send(Server.bench_tests.one(id)).details
  _ = lead.send(Server.test_edits.save(id, Edit.of(saved, TestDetails { ..saved, is_retired })))
}

// Previews the edit now, and returns that preview with the call that would confirm it.
pub fn revise_call(
  lead: TestClient,
  id: TestId,
  positions: List<PositionId>? = none,
  procedure: Prose? = none,
  choice: EarlierPasses? = none,
) -> (Cost, ExportCall<TestDetails>) {
  saved = lead.send(Server.bench_tests.one(id)).details
  details = TestDetails {
    ..saved,
    positions: positions else saved.positions,
    procedure: procedure else saved.procedure,
  }

  cost = lead.send(Server.test_edits.preview(id, details, choice))
  (copy cost, Server.test_edits.save(id, Edit.of(saved, details), choice, cost))
}

pub fn set_positions(lead: TestClient, id: TestId, positions: List<PositionId>) {
  _ = lead.send(revise_call(lead, id, positions: positions).1)
}

pub fn set_procedure(lead: TestClient, id: TestId, procedure: Prose, choice: EarlierPasses) {
  _ = lead.send(revise_call(lead, id, procedure: procedure, choice: choice).1)
}

pub const still_count = "Earlier passes still count"
pub const must_be_repeated = "Earlier passes must be repeated"

// On a test's screen, opens the form, fills it in and presses Save.
pub fn reword(tab: BrowserTab, procedure: Str, choice: Str) {
  tab.click("Edit")
  tab.type("Procedure", procedure)
  tab.click(choice)
  tab.click("Save")
}

// ## Swaps

pub fn fit(robot: RobotId, position: PositionId, serial: Text) -> Step {
  Step { robot, position, serial }
}

pub fn take_out(robot: RobotId, position: PositionId) -> Step {
  Step { robot, position, serial: none }
}

// Previews the swap now, and returns the call that would record it.
pub fn swap_call(client: TestClient, steps: List<Step>) -> ExportCall<SwapId> {
  Server.swaps.record(steps, Seen.of(client.send(Server.swaps.preview(steps))), "Worn")
}

pub fn swap(client: TestClient, steps: List<Step>) { _ = client.send(swap_call(client, steps)) }

// ## Runs

pub fn run_test(
  client: TestClient,
  robot: RobotId,
  test: TestId,
  verdict: Verdict = :pass,
  notes: Prose = "",
) -> RunId {
  id = client.send(Server.runs.open(robot, test))
  client.send(Server.runs.finish(id, verdict, notes))
  id
}

// Reads the notes now, and returns the call that would correct them.
pub fn correct_call(
  client: TestClient,
  id: RunId,
  notes: Prose,
  reason: NewReason = "Missed the point",
) -> ExportCall<Prose> {
  saved = client.send(Server.run_reports.one(id)).notes?.words else ""
  Server.runs.correct(id, Edit.of(saved, notes), reason)
}

pub fn correct(
  client: TestClient,
  id: RunId,
  notes: Prose,
  reason: NewReason = "Missed the point",
) {
  _ = client.send(correct_call(client, id, notes, reason: reason))
}

// ## Sign-offs

// Reads the draft now, and returns the call that would sign it.
pub fn sign_call(
  lead: TestClient,
  robot: RobotId,
  purpose: NewPurpose,
  waivers: List<NewWaiver> = [],
) -> ExportCall<SignOffId> {
  statement = lead.send(Server.sign_offs.draft(robot)).statement
  Server.sign_offs.sign(Seen.of(statement), purpose, waivers)
}

pub fn sign_off(
  lead: TestClient,
  robot: RobotId,
  purpose: NewPurpose,
  waivers: List<NewWaiver> = [],
) {
  _ = lead.send(sign_call(lead, robot, purpose, waivers: waivers))
}

// Gives `words` as the purpose, and as each waiver that's needed.
pub fn sign_off_waiving(lead: TestClient, robot: RobotId, words: Text) {
  tests = lead.send(Server.sign_offs.draft(robot)).statement.tests
  waivers =
    tests.filter(it => it.standing is not :stands).map(it => NewWaiver { test: it.test, words })
  sign_off(lead, robot, words, waivers: waivers)
}

// ## Races

// How many milliseconds late a racer starts. A scene is too long for `simulate` to try more than a
// few orders of it, but each generated input gets an order of its own.
pub type Lag = Int where 0 <= it <= 3

pub fn send_together(racers: [Call], lags: [Lag]) -> List<Reply> {
  tasks.map_index(racers.size, i => {
    scenarios.wait(1ms * lags[i])
    racers[i].send()
  })
}
