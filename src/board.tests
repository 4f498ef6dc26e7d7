// Plays days of work on both the server and the plain model in whiteboard.tests. After each move,
// the two have to agree on whether it was refused, and on all that the screens are sent.
import calls { Edit, ExportCall, Seen }
import extra/data_table { Query }
import server/scenarios { Reply, TestClient }
import ./bench_tests { EarlierPasses, EditCost, TestDetails }
import ./builds
import ./causes { Cause }
import ./corrections { Notes }
import ./ids { ada, bea, brake, elbow, grip, reach, shoulder, tendon }
import ./main { play }
import ./parts { PartDetails }
import ./people { invited }
import ./plans { Step }
import ./positions { PositionDetails }
import ./records {
  NewWaiver, PositionId, Prose, SignOffId, StatedResult, Statement, SwapId, Verdict,
}
import ./revision_log
import ./run_log
import ./run_reports
import ./runs
import ./sample_lab { build_robots }
import ./sign_off_reports
import ./sign_offs { SignOffDraft }
import ./steps { correct, fit, run_test, sign_off, swap, take_out }
import ./swap_log { LoggedSwap }
import ./swaps { AffectedRun, AffectedSignOff, Preview, ShownChange }
import ./whiteboard {
  Amendment, Cost, Fate, Forecast, Person, Report, Rewrite, RunLine, Sheet, Square, Thing, Warning,
  Whiteboard,
}

// A swap that's been previewed, and not yet sent.
pub data Planned { steps: List<Step>, preview: Preview }

pub data Day {
  model: Whiteboard,
  clients: List<TestClient>,
  planned: Planned? = none,
  drafted: (Rewrite, EditCost)? = none,  // an edit that's been previewed, and not yet confirmed
  unsigned: SignOffDraft? = none,
}

pub fn Day.client(self, person: Person) -> read TestClient { @clients[Int(person)] }

// Sends a call that the model has just made, or has refused with those words.
fn Day.send<T: Owned>(self, person: Person, call: ExportCall<T>, refusal: Text?) {
  reply = @client(person).post_call(call)
  expect is_answer(reply, refusal)
}

pub fn is_answer(reply: Reply, refusal: Text?) -> Bool {
  words = refusal else return reply.status() == 200
  400 <= reply.status() < 500 and reply.contains(words)
}

// ## What people do

fn Day.plan(self, person: Person, steps: List<Step>) -> Planned? {
  if @model.objection_to(steps) is some(words) {
    @send(person, Server.swaps.preview(steps), words)
    return none
  }

  preview = @client(person).send(Server.swaps.preview(steps))
  expect forecast_in(preview) == @model.forecast(steps)
  Planned { steps, preview }
}

fn Day.record(edit self, person: Person, planned: Planned) {
  Planned { steps, preview } = planned
  refusal = @model.swap(person, steps, forecast_in(preview))
  @send(person, Server.swaps.record(steps, Seen.of(preview), "Worn"), refusal)
}

fn Day.swap(edit self, person: Person, steps: List<Step>) {
  if @plan(person, steps) is some(planned) { @record(person, planned) }
}

pub fn Day.open(edit self, person: Person, robot: RobotId, test: TestId) {
  refusal = @model.open(person, robot, test)
  @send(person, Server.runs.open(robot, test), refusal)
}

fn Day.finish(edit self, person: Person, id: RunId, verdict: Verdict) {
  refusal = @model.finish(person, id, verdict)
  @send(person, Server.runs.finish(id, verdict, ""), refusal)
}

fn Day.run_test(edit self, person: Person, robot: RobotId, test: TestId, verdict: Verdict) {
  @open(person, robot, test)
  id = (@model.under_way(robot, test) else return).id
  @finish(person, id, verdict)
}

fn Day.abandon(edit self, person: Person, id: RunId) {
  refusal = @model.abandon(person, id)
  @send(person, Server.runs.abandon(id), refusal)
}

fn Day.withdraw(edit self, person: Person, id: RunId) {
  refusal = @model.withdraw(person, id)
  @send(person, Server.runs.withdraw(id, "Wrong rig"), refusal)
}

fn Day.correct(edit self, person: Person, id: RunId, seen: Prose, notes: Prose) {
  refusal = @model.correct(person, id, seen, notes)
  @send(person, Server.runs.correct(id, Edit.of(seen, notes), "A slip"), refusal)
}

// The test as it's saved, and as the lead would have it.
fn Day.details_for(self, rewrite: Rewrite) -> (TestDetails, TestDetails) {
  saved = @client(:lead).send(Server.bench_tests.one(rewrite.test)).details
  procedure = rewrite.procedure else saved.procedure
  (copy saved, TestDetails { ..saved, positions: rewrite.positions, procedure })
}

pub fn Day.preview_edit(self, rewrite: Rewrite) -> EditCost {
  call = Server.bench_tests.preview(rewrite.test, @details_for(rewrite).1, rewrite.earlier_passes)
  if @model.objection_to_rewrite(rewrite) is some(words) {
    @send(:lead, call, words)
    return EditCost {}
  }

  shown = @client(:lead).send(call)
  expect warning_in(shown) == @model.warning(rewrite)
  shown
}

pub fn Day.edit_call(self, rewrite: Rewrite, confirmed: EditCost) -> ExportCall<TestDetails> {
  (saved, details) = @details_for(rewrite)
  Server.bench_tests.update(
    rewrite.test,
    Edit.of(saved, details),
    rewrite.earlier_passes,
    confirmed,
  )
}

fn Day.confirm_edit(edit self, rewrite: Rewrite, confirmed: EditCost) {
  refusal = @model.revise(rewrite, warning_in(confirmed))
  @send(:lead, @edit_call(rewrite, confirmed), refusal)
}

fn Day.rewrite(edit self, rewrite: Rewrite) { @confirm_edit(rewrite, @preview_edit(rewrite)) }

fn Day.revise(edit self, test: TestId, positions: List<PositionId>) {
  @rewrite(Rewrite { test, positions })
}

fn Day.retire_or_restore(edit self, thing: Thing) {
  is_retired = not @model.is_retired(thing)
  refusal = @model.retire_or_restore(thing)
  lead = @client(:lead)
  match thing {
    :robot(id) => {
      saved = lead.send(Server.builds.one(id)).robot
      @send(
        :lead,
        Server.robots.update(id, Edit.of(saved, RobotDetails { ..saved, is_retired })),
        refusal,
      )
    }
    :test(id) => {
      saved = lead.send(Server.bench_tests.one(id)).details
      @send(
        :lead,
        Server.bench_tests.update(id, Edit.of(saved, TestDetails { ..saved, is_retired })),
        refusal,
      )
    }
    :position(id) => {
      saved = lead.send(Server.positions.list())[Int(id) - 1].position
      @send(
        :lead,
        Server.positions.update(id, Edit.of(saved, PositionDetails { ..saved, is_retired })),
        refusal,
      )
    }
    :part(serial) => {
      saved = lead.send(Server.parts.one(serial)).details
      @send(
        :ann,
        Server.parts.update(serial, Edit.of(saved, PartDetails { ..saved, is_retired })),
        refusal,
      )
    }
  }
}

pub fn Day.read_draft(self, robot: RobotId) -> SignOffDraft {
  draft = @client(:lead).send(Server.sign_offs.draft(robot))
  expect sheet_in(draft.statement, draft.notes) == @model.sheet(robot)
  draft
}

pub fn signing(statement: Statement) -> ExportCall<SignOffId> {
  to_waive = statement.tests.filter(it => it.standing is not :stands)
  Server.sign_offs.sign(Seen.of(statement), "Trial", to_waive.map(it => NewWaiver {
    test: it.test,
    words: "Parked",
  }))
}

fn Day.sign(edit self, person: Person, draft: SignOffDraft) {
  refusal = @model.sign(person, sheet_in(draft.statement, draft.notes))
  @send(person, signing(draft.statement), refusal)
}

pub fn Day.sign_off(edit self, robot: RobotId) { @sign(:lead, @read_draft(robot)) }

fn Day.revoke(edit self, person: Person, id: SignOffId) {
  refusal = @model.revoke(person, id)
  @send(person, Server.sign_offs.revoke(id, "Canceled"), refusal)
}

// ## What they see

fn sheet_in(statement: Statement, notes: Map<StatedResult, Notes>) -> Sheet {
  results = statement.tests.filter_map(it => it.latest)
  Sheet {
    robot: statement.robot,
    parts: statement.parts.map(it => (it.position, it.serial)),
    tests: statement.tests.map(it => (it.test, it.standing, it.latest?.run)),
    notes: results.map(it => (Text(notes.get(it)?.words else "(missing)"), it.correction else 0)),
  }
}

// The words of each correction in a run's record. The last have to be its notes.
pub fn Day.corrections(self, id: RunId) -> List<Text> {
  report = @client(:bo).send(Server.run_reports.one(id))
  found = report.events.filter(it => it.deed == "Corrected").map(it => it.words)
  expect (report.notes?.words else "") == (found.last() else "")
  expect (report.notes?.corrected_at is none) == found.is_empty()
  found
}

pub fn Day.reports(self) -> List<Report> {
  reader = @client(:bo)
  listed = [ada, bea].flat_map(robot => reader.send(Server.sign_off_reports.of_robot(robot)))
  listed.sorted_by(it => it.id).map(line => {
    report = reader.send(Server.sign_off_reports.one(line.id))
    expect line.is_current == (report.lapse is none)
    Report {
      sheet: sheet_in(report.signed.statement, report.signed.notes),
      ended: report.lapse.map(it => (it.ending, it.by.name)),
      corrected: report.corrected.map(it => (it.run, it.notes, it.by.name)),
      touches: report.touched.map(it => (it.then, it.now)),
      not_covered: report.not_covered.map(it => it.id),
    }
  })
}

fn cost(
  changes: [ShownChange],
  outdated: [AffectedRun],
  interrupted: [AffectedRun],
  lapsed: [AffectedSignOff],
) -> Cost {
  Cost {
    moves: changes.map(it => ((it.robot_id, it.position_id), it.removed, it.fitted)),
    outdated: outdated.map(run => run.id),
    interrupted: interrupted.map(run => run.id),
    lapsed: lapsed.map(it => it.id),
  }
}

fn forecast_in(preview: Preview) -> Forecast {
  Preview { changes, new_serials, lookalikes, outdated, interrupted, lapsed } = preview
  Forecast {
    cost: cost(changes, outdated, interrupted, lapsed),
    new_serials,
    lookalikes,
    retired_robots: changes.filter(it => it.is_robot_retired).map(it => it.robot_id),
    retired_runs: (outdated + interrupted).filter(run => run.is_retired).map(run => run.id),
  }
}

fn warning_in(shown: EditCost) -> Warning {
  EditCost { outdated, interrupted, lapsed } = shown
  Warning {
    outdated: outdated.map(run => run.id),
    interrupted: interrupted.map(run => run.id),
    lapsed: lapsed.map(it => it.id),
    retired_runs: (outdated + interrupted).filter(run => run.is_retired).map(run => run.id),
  }
}

pub fn Day.runs(self) -> List<RunLine> {
  listed = @client(:bo).send(Server.run_log.list(Query { page_size: 100 })).rows.reversed()
  listed.map(it => RunLine {
    id: it.id,
    robot: it.robot_id,
    test: it.test_id,
    opener: it.opened.name,
    status: it.status,
  })
}

// The model starts after the swap that built the prototypes, so this leaves that one out.
fn Day.entries(self) -> List<LoggedSwap> {
  var newest_first = List<LoggedSwap>(), before: SwapId? = none
  loop {
    page = @client(:bo).send(Server.swap_log.list(none, before))
    newest_first.extend(page.swaps)
    before = page.next else break
  }

  newest_first.reversed()[1..]
}

pub fn Day.log(self) -> List<(Text, Cost)> {
  @entries().map(
    it => (
      it.by.name,
      cost(it.changes, it.outdated.map(lost => lost.run), it.interrupted, it.lapsed),
    )
  )
}

// This leaves out the revision that listed the test.
fn Day.amendments(self, test: TestId) -> List<Amendment> {
  @client(:bo).send(Server.revision_log.list(test)).reversed()[1..].map(it => Amendment {
    test,
    added: it.added.size,
    dropped: it.dropped.size,
    choice: it.new_procedure?.earlier_passes,
    outdated: it.outdated.map(lost => lost.run.id),
    interrupted: it.interrupted.map(run => run.id),
    lapsed: it.lapsed.map(sign_off => sign_off.id),
  })
}

// The runs that the model says a swap or a revision ended. It begins with number 2 of each.
fn Day.lost_to(self, test: TestId, cause: Cause) -> List<RunId> {
  match cause {
    :touched(_, swap) => @model.log[Int(swap) - 2].1.outdated
    :added(_, number) | :new_procedure(number) =>
      @model.edits.filter(it => it.test == test)[number - 2].outdated
  }
}

fn Day.compare(self) {
  reader = @client(:bo)
  columns = reader.send(Server.board.overview()).columns
  cells = columns.flat_map(column => column.cells)
  expect cells.map(cell => Square {
    robot: cell.robot_id,
    test: cell.test_id,
    standing: cell.standing,
    latest: cell.latest?.id,
    under_way: cell.under_way?.id,
    interrupted: cell.interrupted,
  }) == @model.squares()

  for cell in cells.filter(it => it.standing is :out_of_date) {
    (some(link), some(cause)) = (cell.latest, cell.causes.first()) else panic("it has no reason")
    expect @lost_to(cell.test_id, cause).has(link.id)
  }

  expect @reports() == @model.reports()
  for column in columns {
    expect column.is_signed_off
      == @model.pledges.any(it => it.sheet.robot == column.id and it.ended is none)
  }

  expect @runs() == @model.runs()
  for card in @model.cards.filter(it => not it.corrections.is_empty()) {
    expect @corrections(card.id) == card.corrections
  }

  expect reader.send(Server.run_reports.still_open()).map(run => run.id).sorted()
    == @model.cards.filter(card => card.fate is :open).map(card => card.id)

  for build in reader.send(Server.builds.list()) {
    for slot in build.slots {
      expect slot.serial == @model.part_in((build.id, slot.position))
    }
  }

  expect [brake, reach, grip].flat_map(it => @amendments(it))
    == @model.edits.sorted_by(it => it.test)
  expect @log() == @model.log
  for lost in @entries().flat_map(entry => entry.outdated) {
    expect lost.is_repeated == @model.is_repeated(lost.run.id)
    expect lost.run.is_retired != @model.can_be_repeated(lost.run.id)
  }
}

// ## Generated days

type WhichRobot = Int where 1 <= it <= 2
type WhichPosition = Int where 1 <= it <= 3
type WhichTest = Int where 1 <= it <= 3
type WhichPart = Int where 0 <= it <= 5  // 0 is none
type HowFarBack = Int where 1 <= it <= 3

data Pick { robot: WhichRobot, position: WhichPosition, part: WhichPart }

type Picks = List<Pick> where 1 <= it.size <= 3

fn Pick.step(self) -> Step {
  position = PositionId(@position)
  serial: Text = if position == tendon { "C-{1 + @part % 3}" } else { "M-{@part}" }
  Step { robot: RobotId(@robot), position, serial: if @part == 0 { none } else { serial } }
}

// What may be typed in place of a serial number's hyphen.
const slips = ["", ".", "_", "/", "--", "-./_", "-0", "X"]

type WhichSlip = Int where 0 <= it < slips.size

fn Pick.mistyped(self, slip: WhichSlip) -> Step {
  step = @step()
  Step { ..step, serial: step.serial.map(it => it.replace("-", slips[slip])) }
}

data Form { test: WhichTest, is_listed: [Bool; 3], is_reworded: Bool, choice: EarlierPasses? }

fn Form.rewrite(self) -> Rewrite {
  positions = [elbow, shoulder, tendon].filter(position => @is_listed[Int(position) - 1])
  procedure: Text = if @is_reworded { "Twice." } else { "" }
  Rewrite { test: TestId(@test), positions, procedure, earlier_passes: @choice }
}

// A move that's by nobody is made by the run's opener, or for a sign-off by the lead.
type Move =
  | swap(by: Person, picks: Picks)
  | plan(by: Person, picks: Picks)
  | mistype(by: Person, picks: Picks, slip: WhichSlip, is_recorded: Bool)
  | record_the_plan(by: Person)
  | trade(by: Person, position: WhichPosition)
  | fill_gaps(by: Person)
  | open(by: Person, robot: WhichRobot, test: WhichTest)
  | run_test(by: Person, robot: WhichRobot, test: WhichTest, verdict: Verdict)
  | finish(by: Person?, back: HowFarBack, verdict: Verdict)
  | abandon(by: Person?, back: HowFarBack)
  | withdraw(by: Person?, back: HowFarBack)
  | correct(by: Person?, back: HowFarBack, wording: WhichWording)
  | revise(Form)
  | revise_unseen(Form)
  | preview_an_edit(Form)
  | confirm_the_edit
  | retire_or_restore(thing: WhichThing)
  | sign_off(robot: WhichRobot)
  | clear_the_bench_and_sign_off
  | read_a_draft(robot: WhichRobot)
  | sign_the_draft(by: Person?)
  | revoke(by: Person?, back: HowFarBack)

const things: List<Thing> = [
  :robot(ada),
  :robot(bea),
  :test(brake),
  :test(grip),
  :position(tendon),
  :part("M-1"),
  :part("C-1"),
]

const wordings: List<Prose> = ["", "Drift 2 mm", "Drift 0.2 mm"]

type WhichWording = Int where 0 <= it < wordings.size
type WhichThing = Int where 0 <= it < things.size

// Picks a recent run that has met one of those fates, and someone to act on it. If there are too
// few, it picks any, so that the move is refused.
fn Day.pick(self, by: Person?, back: HowFarBack, fates: [Fate]) -> (Person, RunId) {
  suitable = @model.cards.filter(card => fates.has(card.fate))
  cards = if suitable.size >= back { suitable } else { copy @model.cards }
  card = cards[cards.size - back]
  (by else card.opener, card.id)
}

fn Day.make(edit self, move: Move) {
  match move {
    :swap(by, picks) => @swap(by, picks.map(pick => pick.step()))
    :plan(by, picks) => @planned = @plan(by, picks.map(pick => pick.step()))
    :mistype(by, picks, slip, is_recorded) => {
      steps = picks.map(pick => pick.mistyped(slip))
      if is_recorded { @swap(by, steps) } else { @planned = @plan(by, steps) }
    }
    :record_the_plan(by) => if @planned.take() is some(planned) { @record(by, planned) }
    :trade(by, which) => {
      position = PositionId(which)
      @swap(by, [(ada, bea), (bea, ada)].map(((robot, donor)) => {
        Step { robot, position, serial: @model.part_in((donor, position)) }
      }))
    }
    :fill_gaps(by) => {
      spots = [ada, bea].flat_map(robot => [elbow, shoulder, tendon].map(it => (robot, it)))
      gaps = spots.filter(spot => @model.part_in(spot) is none)
      @swap(by, gaps.map(((robot, at)) => fit(robot, at, "N-{@model.log.size}-{robot}-{at}")))
    }
    :open(by, robot, test) => @open(by, RobotId(robot), TestId(test))
    :run_test(by, robot, test, verdict) => @run_test(by, RobotId(robot), TestId(test), verdict)
    :finish(by, back, verdict) => {
      (person, id) = @pick(by, back, [:open])
      @finish(person, id, verdict)
    }
    :abandon(by, back) => {
      (person, id) = @pick(by, back, [:open])
      @abandon(person, id)
    }
    :withdraw(by, back) => {
      (person, id) = @pick(by, back, [:passed, :failed])
      @withdraw(person, id)
    }
    :correct(by, back, wording) => {
      (person, id) = @pick(by, back, [:passed, :failed, :withdrawn])
      @correct(person, id, @model.card(id).notes(), wordings[wording])
    }
    :revise(it) => @rewrite(it.rewrite())
    :revise_unseen(it) => @confirm_edit(it.rewrite(), EditCost {})
    :preview_an_edit(it) => @drafted = (it.rewrite(), @preview_edit(it.rewrite()))
    :confirm_the_edit => if @drafted.take() is some((rewrite, shown)) {
      @confirm_edit(rewrite, shown)
    }
    :retire_or_restore(which) => @retire_or_restore(things[which])
    :sign_off(robot) => @sign_off(RobotId(robot))
    :clear_the_bench_and_sign_off => {
      for card in @model.cards.filter(it => it.status() is :under_way) { @abandon(:lead, card.id) }
      for robot in [ada, bea] { @sign_off(robot) }
    }
    :read_a_draft(robot) => @unsigned = @read_draft(RobotId(robot))
    :sign_the_draft(by) => if @unsigned.take() is some(draft) { @sign(by else :lead, draft) }
    :revoke(by, back) => @revoke(by else :lead, SignOffId(max(1, @model.pledges.size + 1 - back)))
  }

  @compare()
}

// Brake, Grip and Reach have passed on Ada in runs 1 to 3, and on Bea in runs 4 to 6.
pub fn Day.new() -> Day {
  var day = Day {
    model: Whiteboard(),
    clients: [build_robots(), invited("ann").0, invited("bo").0],
  }

  for robot in [ada, bea] {
    for test in [brake, grip, reach] { day.run_test(:ann, robot, test, :pass) }
  }

  day
}

test "the overview, the previews, the refusals, the log and the sign-offs match a whiteboard" (
  moves: [Move; 40],
) with scenarios {
  set_time_limit(5m)
  play(() => {
    var day = Day()

    // The day begins with two repeats done, so that there's soon one to withdraw, and with two runs
    // under way for a swap to interrupt. Both prototypes were signed off before those were opened.
    day.swap(:lead, [fit(bea, elbow, "M-3")])
    for test in [brake, reach] { day.run_test(:bo, bea, test, :pass) }
    for robot in [ada, bea] { day.sign_off(robot) }
    day.open(:ann, ada, reach)
    day.open(:bo, bea, grip)
    for move in moves { day.make(move) }
  })
}

// Generated days seldom get to these. Each also says how it ends, in case the model is wrong too.

fn Day.statuses(self, ids: [RunId]) -> List<run_reports.RunStatus> {
  @compare()
  ids.map(id => @model.card(id).status())
}

test "a position that a test lists for a while counts for each run that's older" with scenarios {
  play(() => {
    var day = Day()
    day.revise(brake, [elbow, tendon])
    day.revise(brake, [elbow])
    day.run_test(:bo, bea, brake, :pass)
    expect day.statuses([1, 7]) == [:stands, :stands]
    day.make(:trade(:bo, 3))
    expect day.statuses([1, 7]) == [:out_of_date, :stands]

    // Adding a position that's already been touched ends a pass, and interrupts a run.
    day.open(:ann, ada, reach)
    day.swap(:bo, [fit(ada, tendon, "C-2")])
    day.revise(reach, [tendon])
    day.revise(reach, [elbow, shoulder])
    day.finish(:ann, 8, :pass)
    expect day.statuses([3, 8]) == [:out_of_date, :interrupted]
  })
}

test "a new procedure ends just the passes and runs of its own test that came before it"
    with scenarios {
  play(() => {
    var day = Day()
    day.open(:ann, ada, grip)
    twice = Rewrite { test: grip, positions: [shoulder, tendon], procedure: "Twice." }
    day.rewrite(twice)
    day.rewrite(Rewrite { ..twice, procedure: none, earlier_passes: :must_be_repeated })
    expect day.statuses([2, 5, 7]) == [:stands, :stands, :under_way]

    day.rewrite(Rewrite { ..twice, earlier_passes: :must_be_repeated })
    day.run_test(:bo, bea, grip, :pass)
    day.rewrite(Rewrite { ..twice, procedure: "", earlier_passes: :still_count })
    day.finish(:ann, 7, :pass)
    expect day.statuses([1, 2, 7, 8]) == [:stands, :out_of_date, :interrupted, :stands]
  })
}

test "a run that's opened beside an interrupted one is the one that counts" with scenarios {
  play(() => {
    var day = Day()
    day.open(:ann, ada, brake)
    day.make(:trade(:bo, 1))
    day.open(:bo, ada, brake)
    day.make(:trade(:bo, 1))
    day.open(:lead, ada, brake)
    expect day.statuses([1, 7, 8, 9]) == [:out_of_date, :interrupted, :interrupted, :under_way]
    day.finish(:lead, 9, :fail)
    day.finish(:ann, 7, :pass)
    day.abandon(:lead, 8)
    expect day.statuses([1, 7, 8, 9]) == [:superseded, :interrupted, :abandoned, :failed]
  })
}

test "what's lost while a test and its position are retired stays lost" with scenarios {
  play(() => {
    var day = Day()
    day.retire_or_restore(:test(grip))
    day.swap(:ann, [take_out(ada, tendon), take_out(bea, tendon)])
    day.retire_or_restore(:position(tendon))
    day.swap(:ann, [fit(ada, tendon, "C-1")])
    day.retire_or_restore(:test(grip))
    expect day.model.is_retired(:test(grip)) and day.model.part_in((ada, tendon)) is none

    day.retire_or_restore(:position(tendon))
    day.retire_or_restore(:test(grip))
    day.swap(:ann, [fit(ada, tendon, "C-1"), fit(bea, tendon, "C-2")])
    expect day.statuses([1, 2, 5]) == [:stands, :out_of_date, :out_of_date]
  })
}

// A swap ends every sign-off that it touches, so in a generated day few live to meet the rest.
test "a sign-off meets each pair of events as the whiteboard says" with scenarios {
  set_time_limit(5m)
  strict = Form {
    test: 1,
    is_listed: [true, false, false],
    is_reworded: true,
    choice: :must_be_repeated,
  }

  events: List<Move> = [
    :run_test(:bo, 1, 1, :pass),
    :run_test(:bo, 1, 3, :pass),
    :run_test(:bo, 1, 3, :fail),
    :withdraw(none, 1),
    :withdraw(none, 2),
    :correct(none, 1, 1),
    :revise(strict),
    :revise(Form { ..strict, test: 3 }),
    :revise(Form { ..strict, is_listed: [true, false, true], choice: :still_count }),
    :retire_or_restore(2),
  ]
  play(() => {
    // Ada's Grip is out of date and so waived, and its Brake has the last result but one.
    var day = Day()
    day.run_test(:ann, ada, brake, :pass)
    day.run_test(:ann, ada, reach, :pass)
    day.swap(:ann, [fit(ada, tendon, "C-9")])
    for robot in [ada, bea] { day.sign_off(robot) }
    for _ in 0..2 { day.make(events[each(0..events.size)]) }
  })
}

// The parts are fitted, on the shelf and retired, and the day ends with several spellings of each.
test "a preview names the parts that each slip looks like, as the whiteboard says" with scenarios {
  play(() => {
    var day = Day()
    day.swap(:ann, [take_out(ada, elbow), take_out(ada, shoulder)])
    day.retire_or_restore(:part("M-1"))
    for slip in 0..slips.size {
      for part in [1, 2, 3] {
        pick = Pick { robot: 1, position: 1 + part % 2, part }
        day.swap(:bo, [pick.mistyped(slip), Pick { ..pick, position: 3 }.mistyped(slip)])
      }
    }

    day.compare()
  })
}
