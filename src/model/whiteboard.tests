// A plain model of the lab, written from NOTES.md. It has no histories or revisions, and never
// compares two numbers. Each run has a card, which is marked as things happen to it.
//
// An action returns some words from its refusal, or none if it was done.
import ../ids { ada, bea, brake, elbow, grip, reach, shoulder, tendon }
import ../parts { Location, Lookalike }
import ../plans { Step }
import ../records { Ending, PositionId, RobotId, RunId, SignOffId, SwapId, TestId, Verdict }
import ../run_reports { RunStatus }
import ../standing { Standing }
import ../test_edits { EarlierPasses }

pub type Person = lead | ann | bo

fn Person.shown(self) -> Text {
  if self is :lead { "Lab lead" } else { @name }
}

pub type Spot = (RobotId, PositionId)

pub data Card {
  id: RunId,
  robot: RobotId,
  test: TestId,
  opener: Person,
  needs: List<PositionId>,
  touched: List<PositionId> = [],
  must_be_repeated: Bool = false,
  fate: Fate = :open,
  corrections: List<Text> = [],     // A result is entered with no notes.
  results_since: List<RunId> = [],  // of the same test on the same prototype
}

pub type Fate = open | abandoned | passed | failed | withdrawn

fn Card.is_crossed_out(self) -> Bool {
  @must_be_repeated or @needs.any(position => @touched.has(position))
}

pub fn Card.notes(self) -> Text { @corrections.last() else "" }

pub fn Card.status(self) -> RunStatus {
  match @fate {
    :open => if @is_crossed_out() { :interrupted } else { :under_way }
    :abandoned => :abandoned
    :withdrawn => :withdrawn
    :passed | :failed if not @results_since.is_empty() => :superseded
    :passed => if @is_crossed_out() { :out_of_date } else { :stands }
    :failed => :failed
  }
}

pub type Thing = robot(RobotId) | test(TestId) | position(PositionId) | part(Text)

// What a swap does. Each move is a spot, with the part that comes out and the one that goes in.
pub data Cost {
  moves: List<(Spot, Text?, Text?)>,
  outdated: List<RunId>,
  interrupted: List<RunId>,
  lapsed: List<SignOffId>,
}

// What an edit did to a test. `choice` is none unless it changed the procedure.
pub data Amendment {
  test: TestId,
  added: Int,
  dropped: Int,
  choice: EarlierPasses?,
  outdated: List<RunId>,
  interrupted: List<RunId>,
  lapsed: List<SignOffId>,
}

pub data Whiteboard {
  fitted: Map<Spot, Text>,
  needs: Map<TestId, List<PositionId>>,
  procedures: Map<TestId, Text> = Map(),
  parts: Set<Text> = Set(),
  retired: Set<Thing> = Set(),
  cards: List<Card> = [],
  log: List<(Text, Cost)> = [],
  edits: List<Amendment> = [],
  pledges: List<Pledge> = [],
}

// The lab that `build_robots` sets up.
pub fn Whiteboard.new() -> Whiteboard {
  var board = Whiteboard { fitted: Map(), needs: Map() }
  for (robot, serials) in [(ada, ["M-1", "M-2", "C-1"]), (bea, ["M-3", "M-4", "C-2"])] {
    for i, position in [elbow, shoulder, tendon] { board.fitted[(robot, position)] = serials[i] }
  }

  board.parts = Set.of(board.fitted.values())
  board.procedures[brake] = "Hang 5 kg."
  board.needs[brake] = [elbow]
  board.needs[grip] = [shoulder, tendon]
  board.needs[reach] = [elbow, shoulder]
  board
}

pub fn Whiteboard.card(self, id: RunId) -> edit Card { @cards[Int(id) - 1] }

pub fn Whiteboard.part_in(self, spot: Spot) -> Text? { @fitted.get(spot) }

pub fn Whiteboard.needs_of(self, test: TestId) -> List<PositionId> {
  @needs.get(test) else panic("there are three tests")
}

// ## The lead's lists

pub fn Whiteboard.is_retired(self, thing: Thing) -> Bool { @retired.has(thing) }

pub fn Whiteboard.is_in_use(self, robot: RobotId, test: TestId) -> Bool {
  not @is_retired(:robot(robot)) and not @is_retired(:test(test))
}

// What the lead enters in a test's form. A procedure of none is left as it is.
pub data Rewrite {
  test: TestId,
  positions: List<PositionId>,
  procedure: Text? = none,
  earlier_passes: EarlierPasses? = none,
}

fn Whiteboard.is_new_procedure(self, rewrite: Rewrite) -> Bool {
  rewrite.procedure is some(text) and text != (@procedures.get(rewrite.test) else "")
}

pub fn Whiteboard.objection_to_rewrite(self, rewrite: Rewrite) -> Text? {
  Rewrite { test, positions, earlier_passes, .. } = rewrite
  if positions.is_empty() { return "at least one position" }
  if not @is_retired(:test(test)) and @has_retired(positions) { return "has been retired" }
  if @is_new_procedure(rewrite) and earlier_passes is none { return "whether earlier passes" }
  none
}

// A run keeps each position that its test has ever listed since it was opened.
fn Whiteboard.mark_cards(edit self, rewrite: Rewrite) {
  is_strict = @is_new_procedure(rewrite) and rewrite.earlier_passes == :must_be_repeated
  for edit card in @cards {
    if card.test != rewrite.test { continue }
    card.needs.extend(rewrite.positions)
    if is_strict { card.must_be_repeated = true }
  }
}

// All that an edit's preview tells the lead.
pub data Warning {
  outdated: List<RunId> = [],
  interrupted: List<RunId> = [],
  retired_runs: List<RunId> = [],
  lapsed: List<SignOffId> = [],
}

pub fn Whiteboard.warning(self, rewrite: Rewrite) -> Warning {
  var after = copy self
  after.mark_cards(rewrite)
  (outdated, interrupted) = (@lost(after, :stands), @lost(after, :under_way))
  retired_runs = (outdated + interrupted).filter(id => not @can_be_repeated(id))
  Warning { outdated, interrupted, retired_runs, lapsed: after.broken_pledges() }
}

// The runs that have this status now, and not on the other board.
fn Whiteboard.lost(self, after: Whiteboard, status: RunStatus) -> List<RunId> {
  in_order = @cards.sorted_by(card => (card.robot, card.test))
  in_order
    .filter(it => it.status() == status and after.card(it.id).status() != status)
    .map(it => it.id)
}

pub fn Whiteboard.revise(edit self, rewrite: Rewrite, seen: Warning) -> Text? {
  if @objection_to_rewrite(rewrite) is some(words) { return words }
  if seen != @warning(rewrite) { return "has changed since that preview" }
  Rewrite { test, positions, .. } = rewrite
  choice = if @is_new_procedure(rewrite) { rewrite.earlier_passes } else { none }
  if choice is not none or positions != @needs_of(test) {
    @edits.push(Amendment {
      test,
      added: positions.count(it => not @needs_of(test).has(it)),
      dropped: @needs_of(test).count(it => not positions.has(it)),
      choice,
      outdated: seen.outdated,
      interrupted: seen.interrupted,
      lapsed: seen.lapsed,
    })
  }

  @mark_cards(rewrite)
  @strike_pledges(:lead, :revision(test, @edits.count(it => it.test == test) + 1))
  @needs[test] = positions
  if rewrite.procedure is some(text) { @procedures[test] = text }
  none
}

fn Whiteboard.has_retired(self, positions: [PositionId]) -> Bool {
  positions.any(position => @is_retired(:position(position)))
}

pub fn Whiteboard.retire_or_restore(edit self, thing: Thing) -> Text? {
  match thing {
    :test(test) if @is_retired(thing) and @has_retired(@needs_of(test)) => return "has been retired"
    :part(serial) if @fitted.values().has(serial) => return "Take it out first"
    :position(position) if @fitted.keys().any(spot => spot.1 == position) =>
      return "Take it out first"
    :position(position)
      if @needs.any((test, needs) => needs.has(position) and not @is_retired(:test(test))) =>
        return "still depends on"
    else => {}
  }

  if @is_retired(thing) { _ = @retired.swap_remove(thing) } else { _ = @retired.add(thing) }
  @strike_pledges(:lead, :retirement)
  none
}

// ## Swaps

pub fn Whiteboard.objection_to(self, steps: [Step]) -> Text? {
  if steps.is_empty() { return "at least one part" }
  for i, step in steps {
    if step.serial is none and @part_in((step.robot, step.position)) is none {
      return "is already empty"
    }

    if step.serial is some(serial) {
      if @is_retired(:robot(step.robot)) { return "nothing can be fitted" }
      if @has_retired([step.position]) or @is_retired(:part(serial)) { return "has been retired" }
    }

    if steps[..i].any(it => it.robot == step.robot and it.position == step.position) {
      return "only once"
    }

    if step.serial is not none and steps[..i].any(it => it.serial == step.serial) {
      return "in two places"
    }
  }

  none
}

// Finds out what a swap costs by making it on a copy of the board, and seeing what has changed.
pub fn Whiteboard.cost_of(self, steps: [Step]) -> Cost {
  var after = copy self
  spots = after.move_parts(steps)
  Cost {
    moves: spots.map(spot => (spot, @part_in(spot), after.part_in(spot))),
    outdated: @lost(after, :stands),
    interrupted: @lost(after, :under_way),
    lapsed: after.broken_pledges(),
  }
}

// Returns the spots that were touched.
fn Whiteboard.move_parts(edit self, steps: [Step]) -> List<Spot> {
  var spots = steps.map(step => (step.robot, step.position))
  for serial in steps.filter_map(step => step.serial) {
    donor = @fitted.keys().first_where(spot => @part_in(spot) == serial) else continue
    if not spots.has(donor) { spots.push(donor) }
  }

  @fitted.retain((spot, _) => not spots.has(spot))
  for step in steps {
    serial = step.serial else continue
    @fitted[(step.robot, step.position)] = serial
    _ = @parts.add(serial)
  }

  for edit card in @cards {
    for (robot, position) in spots {
      if robot == card.robot { card.touched.push(position) }
    }
  }

  for edit pledge in @pledges {
    pledge.touched.extend(spots.filter(it => it.0 == pledge.sheet.robot).map(it => it.1))
  }

  spots
}

// All that a preview tells the person who reads it.
pub data Forecast {
  cost: Cost,
  new_serials: List<Text>,
  lookalikes: List<Lookalike>,
  retired_robots: List<RobotId>,
  retired_runs: List<RunId>,
}

pub fn Whiteboard.forecast(self, steps: [Step]) -> Forecast {
  cost = @cost_of(steps)
  new_serials = steps.filter_map(step => step.serial).filter(serial => not @parts.has(serial))
  Forecast {
    lookalikes: new_serials.flat_map(typed => @lookalikes(typed)),
    new_serials,
    retired_robots: cost.moves.map(it => it.0.0).filter(robot => @is_retired(:robot(robot))),
    retired_runs: (cost.outdated + cost.interrupted).filter(id => not @can_be_repeated(id)),
    cost,
  }
}

fn as_spoken(serial: Str) -> Text {
  serial.replace("-", "").replace(".", "").replace("_", "").replace("/", "")
}

fn Whiteboard.lookalikes(self, typed: Str) -> List<Lookalike> {
  var found = List<Lookalike>()
  for serial in @parts {
    if as_spoken(serial) != as_spoken(typed) { continue }
    location = @fitted.keys().first_where(spot => @part_in(spot) == serial).map(spot => Location {
      robot: ["Ada", "Bea"][Int(spot.0) - 1],
      position: ["Elbow", "Shoulder", "Tendon"][Int(spot.1) - 1],
    })

    found.push(Lookalike { typed, serial, location, is_retired: @is_retired(:part(serial)) })
  }

  found.sorted_by(it => it.serial[..])
}

pub fn Whiteboard.can_be_repeated(self, id: RunId) -> Bool {
  @is_in_use(@card(id).robot, @card(id).test)
}

pub fn Whiteboard.swap(edit self, person: Person, steps: [Step], seen: Forecast) -> Text? {
  if @objection_to(steps) is some(words) { return words }
  if seen != @forecast(steps) { return "has changed since that preview" }
  @log.push((person.shown(), seen.cost))
  _ = @move_parts(steps)
  @strike_pledges(person, :swap(SwapId(@log.size + 1)))
  none
}

pub fn Whiteboard.is_repeated(self, id: RunId) -> Bool {
  @card(id).results_since.any(later => @card(later).fate is not :withdrawn)
}

// ## Runs

fn Whiteboard.cards_for(self, robot: RobotId, test: TestId) -> List<Card> {
  @cards.filter(card => card.robot == robot and card.test == test)
}

pub fn Whiteboard.under_way(self, robot: RobotId, test: TestId) -> Card? {
  @cards_for(robot, test).first_where(card => card.status() is :under_way)
}

pub fn Whiteboard.open(edit self, opener: Person, robot: RobotId, test: TestId) -> Text? {
  if @under_way(robot, test) is some(card) {
    return if card.opener == opener { none } else { "is already running" }
  }

  if not @is_in_use(robot, test) { return "has been retired" }
  needs = @needs_of(test)
  if needs.any(position => @part_in((robot, position)) is none) { return "is empty" }
  @cards.push(Card { id: RunId(@cards.size + 1), robot, test, opener, needs })
  none
}

pub fn Whiteboard.finish(edit self, person: Person, id: RunId, verdict: Verdict) -> Text? {
  run = copy @card(id)
  if person != run.opener { return "Only the person who opened" }
  if run.fate is :abandoned { return "has been abandoned" }
  if run.fate is not :open { return "already has a result" }
  if run.is_crossed_out() { return "was refused" }

  for edit card in @cards {
    if card.id == id {
      card.fate = if verdict is :pass { :passed } else { :failed }
    } else if card.robot == run.robot and card.test == run.test {
      card.results_since.push(id)
    }
  }

  for edit pledge in @pledges {
    if verdict is :fail and pledge.sheet.robot == run.robot { pledge.has_seen_a_fail = true }
  }

  @strike_pledges(person, :failure(id))
  none
}

pub fn Whiteboard.abandon(edit self, person: Person, id: RunId) -> Text? {
  edit card = @card(id)
  if person != card.opener and person is not :lead { return "Only a lead, or" }
  if card.fate is :abandoned { return "has been abandoned" }
  if card.fate is not :open { return "already has a result" }
  card.fate = :abandoned
  none
}

pub fn Whiteboard.withdraw(edit self, person: Person, id: RunId) -> Text? {
  edit card = @card(id)
  if person != card.opener and person is not :lead { return "Only a lead, or" }
  if card.fate is not :passed | :failed { return "no result left" }
  card.fate = :withdrawn
  @strike_pledges(person, :withdrawal(id))
  none
}

// `seen` is what the notes said when the person began.
pub fn Whiteboard.correct(edit self, person: Person, id: RunId, seen: Str, notes: Str) -> Text? {
  edit card = @card(id)
  if card.fate is :open | :abandoned { return "has no result" }
  if person != card.opener { return "Only the person who entered" }
  if card.fate is :withdrawn { return "A withdrawn result" }
  if notes == card.notes() { return "haven't changed" }
  if seen != card.notes() { return "changed_elsewhere" }
  card.corrections.push(notes)
  for edit pledge in @pledges { pledge.corrected.push(id) }
  none
}

pub data RunLine { id: RunId, robot: RobotId, test: TestId, opener: Text, status: RunStatus }

pub fn Whiteboard.runs(self) -> List<RunLine> {
  @cards.map(it => RunLine {
    id: it.id,
    robot: it.robot,
    test: it.test,
    opener: it.opener.shown(),
    status: it.status(),
  })
}

// ## The overview

pub data Square {
  robot: RobotId,
  test: TestId,
  standing: Standing,
  latest: RunId?,
  under_way: RunId?,
  interrupted: RunId?,
}

pub fn Whiteboard.squares(self) -> List<Square> {
  all = [ada, bea].flat_map(robot => [brake, reach, grip].map(test => @square(robot, test)))
  all.filter(square => @is_in_use(square.robot, square.test))
}

fn Whiteboard.square(self, robot: RobotId, test: TestId) -> Square {
  current = @cards_for(robot, test).filter(card => card.results_since.is_empty())
  latest = current.first_where(card => card.fate is :passed | :failed | :withdrawn)
  open = current.last_where(card => card.fate is :open)
  Square {
    robot,
    test,
    standing: match latest?.status() {
      some(:stands) => :stands
      some(:out_of_date) => :out_of_date
      some(:failed) => :failed
      some(:withdrawn) => :withdrawn
      else => :not_run
    },
    latest: latest?.id,
    under_way: @under_way(robot, test)?.id,
    interrupted: if open?.status() == :interrupted { open?.id } else { none },
  }
}

// ## Sign-offs

// What a draft says.
pub data Sheet {
  robot: RobotId,
  parts: List<(PositionId, Text?)>,
  tests: List<(TestId, Standing, RunId?)>,
  notes: List<(Text, Int)>,  // of each result, with how often they've been corrected
}

// A sign-off, which is marked as things happen to its prototype.
pub data Pledge {
  id: SignOffId,
  sheet: Sheet,
  touched: List<PositionId> = [],
  corrected: List<RunId> = [],  // anywhere in the lab
  has_seen_a_fail: Bool = false,
  ended: (Ending, Text)? = none,
}

pub fn Whiteboard.sheet(self, robot: RobotId) -> Sheet {
  positions = [elbow, shoulder, tendon].filter(it => not @is_retired(:position(it)))
  squares = @tests_in_use().map(test => @square(robot, test))
  results = squares.filter_map(it => it.latest).map(id => copy @card(id))
  Sheet {
    robot,
    parts: positions.map(position => (position, @part_in((robot, position)))),
    tests: squares.map(it => (it.test, it.standing, it.latest)),
    notes: results.map(card => (card.notes(), card.corrections.size)),
  }
}

pub fn Whiteboard.tests_in_use(self) -> List<TestId> {
  [brake, reach, grip].filter(it => not @is_retired(:test(it)))
}

// The signer waives just what the sheet that they saw needs.
pub fn Whiteboard.sign(edit self, person: Person, seen: Sheet) -> Text? {
  robot = seen.robot
  if person is not :lead { return "forbidden" }
  if @is_retired(:robot(robot)) { return "is retired" }
  if @cards.any(it => it.robot == robot and it.status() is :under_way) { return "is under way" }
  if @sheet(robot).tests.all(it => it.1 is not :stands) { return "No test in use" }
  if seen != @sheet(robot) { return "The draft has changed" }
  @pledges.push(Pledge { id: SignOffId(@pledges.size + 1), sheet: seen })
  none
}

pub fn Whiteboard.revoke(edit self, person: Person, id: SignOffId) -> Text? {
  if person is not :lead { return "forbidden" }
  edit pledge = @pledges[Int(id) - 1]
  if pledge.ended is not none { return "already lapsed" }
  pledge.ended = (:revocation("Canceled"), person.shown())
  none
}

// Those that haven't been struck out, and should be.
fn Whiteboard.broken_pledges(self) -> List<SignOffId> {
  broken = @pledges.filter(pledge => {
    Sheet { robot, tests, .. } = pledge.sheet
    not pledge.touched.is_empty()
      or tests.any(it => it.1 is :stands and @square(robot, it.0).standing is not :stands)
      or pledge.has_seen_a_fail
      or @is_retired(:robot(robot))
  })

  broken.filter(it => it.ended is none).map(it => it.id)
}

// Whatever has just been done gets the blame.
fn Whiteboard.strike_pledges(edit self, person: Person, ending: Ending) {
  for id in @broken_pledges() { @pledges[Int(id) - 1].ended = (copy ending, person.shown()) }
}

// What a sign-off's screen says. Each touch is the part then, and the part now.
pub data Report {
  sheet: Sheet,
  ended: (Ending, Text)?,
  corrected: List<(RunId, Text, Text)>,  // with the notes now, and who wrote them
  touches: List<(Text?, Text?)>,
  not_covered: List<TestId>,
}

pub fn Whiteboard.reports(self) -> List<Report> {
  @pledges.map(pledge => {
    Sheet { robot, parts, tests, .. } = pledge.sheet
    touched = [elbow, shoulder, tendon].filter(it => pledge.touched.has(it))
    corrected = tests.filter_map(it => it.2).filter(id => pledge.corrected.has(id))
    Report {
      sheet: pledge.sheet,
      ended: pledge.ended,
      corrected: corrected.map(id => (id, @card(id).notes(), @card(id).opener.shown())),
      touches: touched.map(at => (parts.first_where(it => it.0 == at)?.1, @part_in((robot, at)))),
      not_covered: @tests_in_use().filter(test => tests.all(it => it.0 != test)),
    }
  })
}
