// Does each action on both the server and the model in whiteboard.tests. The two have to agree on
// each preview and draft, and on whether the action is refused.
import calls { Edit, ExportCall, Seen }
import server/scenarios { Reply, TestClient }
import ../bench_tests { TestDetails }
import ../builds
import ../costs { Cost }
import ../ids { ada, bea, brake, grip, reach }
import ../parts { PartDetails }
import ../people { invited }
import ../plans { Step }
import ../positions { PositionDetails }
import ../records {
  NewWaiver, PositionId, Prose, RobotId, RunId, SignOffId, Statement, TestId, Verdict,
}
import ../robots { RobotDetails }
import ../runs
import ../sample_lab { build_robots }
import ../sign_offs { SignOffDraft }
import ../swaps { Preview }
import ../test_edits
import ./screens { forecast_in, sheet_in, warning_in }
import ./whiteboard { Person, Rewrite, Thing, Whiteboard }

// A swap that's been previewed, and not yet sent.
pub data Planned { steps: List<Step>, preview: Preview }

pub data Day {
  model: Whiteboard,
  clients: List<TestClient>,
  planned: Planned? = none,
  drafted: (Rewrite, Cost)? = none,  // an edit that's been previewed, and not yet confirmed
  unsigned: SignOffDraft? = none,
}

// Brake, Grip and Reach have passed on Ada in runs 1 to 3, and on Bea in runs 4 to 6.
pub fn Day.new() -> Day {
  var day = Day {
    model: Whiteboard(),
    clients: [build_robots(), invited("ann").0, invited("bo").0],
  }

  for robot in [ada, bea] {
    for test in [brake, grip, reach] { day.run_test(:ann, robot, test, :pass) }
  }

  day
}

pub fn Day.client(self, person: Person) -> read TestClient { @clients[Int(person)] }

// Expects every screen to be sent what the model has.
pub fn Day.compare(self) { screens.compare(@client(:bo), @model) }

// Sends a call that the model has just made, or has refused with those words.
fn Day.send<T: Owned>(self, person: Person, call: ExportCall<T>, refusal: Text?) {
  reply = @client(person).post_call(call)
  expect is_answer(reply, refusal)
}

pub fn is_answer(reply: Reply, refusal: Text?) -> Bool {
  words = refusal else return reply.status() == 200
  400 <= reply.status() < 500 and reply.contains(words)
}

pub fn Day.plan(self, person: Person, steps: List<Step>) -> Planned? {
  if @model.objection_to(steps) is some(words) {
    @send(person, Server.swaps.preview(steps), words)
    return none
  }

  preview = @client(person).send(Server.swaps.preview(steps))
  expect forecast_in(preview) == @model.forecast(steps)
  Planned { steps, preview }
}

pub fn Day.record(edit self, person: Person, planned: Planned) {
  Planned { steps, preview } = planned
  refusal = @model.swap(person, steps, forecast_in(preview))
  @send(person, Server.swaps.record(steps, Seen.of(preview), "Worn"), refusal)
}

pub fn Day.swap(edit self, person: Person, steps: List<Step>) {
  if @plan(person, steps) is some(planned) { @record(person, planned) }
}

pub fn Day.open(edit self, person: Person, robot: RobotId, test: TestId) {
  refusal = @model.open(person, robot, test)
  @send(person, Server.runs.open(robot, test), refusal)
}

pub fn Day.finish(edit self, person: Person, id: RunId, verdict: Verdict) {
  refusal = @model.finish(person, id, verdict)
  @send(person, Server.runs.finish(id, verdict, ""), refusal)
}

pub fn Day.run_test(edit self, person: Person, robot: RobotId, test: TestId, verdict: Verdict) {
  @open(person, robot, test)
  id = (@model.under_way(robot, test) else return).id
  @finish(person, id, verdict)
}

pub fn Day.abandon(edit self, person: Person, id: RunId) {
  refusal = @model.abandon(person, id)
  @send(person, Server.runs.abandon(id), refusal)
}

pub fn Day.withdraw(edit self, person: Person, id: RunId) {
  refusal = @model.withdraw(person, id)
  @send(person, Server.runs.withdraw(id, "Wrong rig"), refusal)
}

pub fn Day.correct(edit self, person: Person, id: RunId, seen: Prose, notes: Prose) {
  refusal = @model.correct(person, id, seen, notes)
  @send(person, Server.runs.correct(id, Edit.of(seen, notes), "A slip"), refusal)
}

// The test as it's saved, and as the lead would have it.
fn Day.details_for(self, rewrite: Rewrite) -> (TestDetails, TestDetails) {
  saved = @client(:lead).send(Server.bench_tests.one(rewrite.test)).details
  procedure = rewrite.procedure else saved.procedure
  (copy saved, TestDetails { ..saved, positions: rewrite.positions, procedure })
}

pub fn Day.preview_edit(self, rewrite: Rewrite) -> Cost {
  call = Server.test_edits.preview(rewrite.test, @details_for(rewrite).1, rewrite.earlier_passes)
  if @model.objection_to_rewrite(rewrite) is some(words) {
    @send(:lead, call, words)
    return Cost {}
  }

  shown = @client(:lead).send(call)
  expect warning_in(shown) == @model.warning(rewrite)
  shown
}

pub fn Day.edit_call(self, rewrite: Rewrite, confirmed: Cost) -> ExportCall<TestDetails> {
  (saved, details) = @details_for(rewrite)
  Server.test_edits.save(rewrite.test, Edit.of(saved, details), rewrite.earlier_passes, confirmed)
}

pub fn Day.confirm_edit(edit self, rewrite: Rewrite, confirmed: Cost) {
  refusal = @model.revise(rewrite, warning_in(confirmed))
  @send(:lead, @edit_call(rewrite, confirmed), refusal)
}

pub fn Day.rewrite(edit self, rewrite: Rewrite) { @confirm_edit(rewrite, @preview_edit(rewrite)) }

pub fn Day.revise(edit self, test: TestId, positions: List<PositionId>) {
  @rewrite(Rewrite { test, positions })
}

pub fn Day.retire_or_restore(edit self, thing: Thing) {
  is_retired = not @model.is_retired(thing)
  refusal = @model.retire_or_restore(thing)
  lead = @client(:lead)
  match thing {
    :robot(id) => {
      saved = lead.send(Server.builds.one(id)).robot
      @send(
        :lead,
        Server.robots.update(id, Edit.of(saved, RobotDetails { ..saved, is_retired })),
        refusal,
      )
    }
    :test(id) => {
      saved = lead.send(Server.bench_tests.one(id)).details
      @send(
        :lead,
        Server.test_edits.save(id, Edit.of(saved, TestDetails { ..saved, is_retired })),
        refusal,
      )
    }
    :position(id) => {
      saved = lead.send(Server.positions.list())[Int(id) - 1].position
      @send(
        :lead,
        Server.positions.update(id, Edit.of(saved, PositionDetails { ..saved, is_retired })),
        refusal,
      )
    }
    :part(serial) => {
      saved = lead.send(Server.parts.one(serial)).details
      @send(
        :ann,
        Server.parts.update(serial, Edit.of(saved, PartDetails { ..saved, is_retired })),
        refusal,
      )
    }
  }
}

pub fn Day.read_draft(self, robot: RobotId) -> SignOffDraft {
  draft = @client(:lead).send(Server.sign_offs.draft(robot))
  expect sheet_in(draft.statement, draft.notes) == @model.sheet(robot)
  draft
}

pub fn signing(statement: Statement) -> ExportCall<SignOffId> {
  to_waive = statement.tests.filter(it => it.standing is not :stands)
  Server.sign_offs.sign(Seen.of(statement), "Trial", to_waive.map(it => NewWaiver {
    test: it.test,
    words: "Parked",
  }))
}

pub fn Day.sign(edit self, person: Person, draft: SignOffDraft) {
  refusal = @model.sign(person, sheet_in(draft.statement, draft.notes))
  @send(person, signing(draft.statement), refusal)
}

pub fn Day.sign_off(edit self, robot: RobotId) { @sign(:lead, @read_draft(robot)) }

pub fn Day.revoke(edit self, person: Person, id: SignOffId) {
  refusal = @model.revoke(person, id)
  @send(person, Server.sign_offs.revoke(id, "Canceled"), refusal)
}
