// A plain model of the lab, written from NOTES.md. It has no histories or revisions, and never
// compares two numbers. Each run has a card, which is marked as things happen to it.
//
// An action returns some words from its refusal, or none if it was done.
import ./plans { Step }
import ./records { PositionId, RobotId, RunId, TestId, Verdict }
import ./run_reports { RunStatus }
import ./sample_lab { ada, bea, brake, elbow, grip, reach, tendon, wrist }
import ./standing { Standing }

pub type Person = lead | ann | bo

pub type Spot = (RobotId, PositionId)

pub data Card {
  id: RunId,
  robot: RobotId,
  test: TestId,
  opener: Person,
  needs: List<PositionId>,
  touched: List<PositionId> = [],
  fate: Fate = :open,
  results_since: List<RunId> = [],  // of the same test on the same prototype
}

pub type Fate = open | abandoned | passed | failed | withdrawn

fn Card.is_crossed_out(self) -> Bool { @needs.any(position => @touched.has(position)) }

pub fn Card.status(self) -> RunStatus {
  match @fate {
    :open => if @is_crossed_out() { :interrupted } else { :under_way }
    :abandoned => :abandoned
    :withdrawn => :withdrawn
    :passed | :failed if not @results_since.is_empty() => :superseded
    :passed => if @is_crossed_out() { :out_of_date } else { :stands }
    :failed => :failed
  }
}

// What a swap does. Each move is a spot, with the part that comes out and the one that goes in.
pub data Cost {
  moves: List<(Spot, Text?, Text?)>,
  outdated: List<RunId>,
  interrupted: List<RunId>,
}

pub data Whiteboard {
  fitted: Map<Spot, Text>,
  needs: Map<TestId, List<PositionId>>,
  cards: List<Card> = [],
  log: List<(Person, Cost)> = [],
}

// The lab that `build_robots` sets up.
pub fn Whiteboard.new() -> Whiteboard {
  var board = Whiteboard { fitted: Map(), needs: Map() }
  for (robot, serials) in [(ada, ["M-1", "M-2", "C-1"]), (bea, ["M-3", "M-4", "C-2"])] {
    for i, position in [elbow, wrist, tendon] { board.fitted[(robot, position)] = serials[i] }
  }

  board.needs[brake] = [elbow]
  board.needs[grip] = [wrist, tendon]
  board.needs[reach] = [elbow, wrist]
  board
}

pub fn Whiteboard.card(self, id: RunId) -> edit Card { @cards[Int(id) - 1] }

pub fn Whiteboard.part_in(self, spot: Spot) -> Text? { @fitted.get(spot) }

pub fn Whiteboard.needs_of(self, test: TestId) -> List<PositionId> {
  @needs.get(test) else panic("there are three tests")
}

// ## Swaps

pub fn Whiteboard.objection_to(self, steps: [Step]) -> Text? {
  if steps.is_empty() { return "at least one part" }
  for i, step in steps {
    if step.serial is none and @part_in((step.robot, step.position)) is none {
      return "is already empty"
    }

    if steps[..i].any(it => it.robot == step.robot and it.position == step.position) {
      return "only once"
    }

    if step.serial is not none and steps[..i].any(it => it.serial == step.serial) {
      return "in two places"
    }
  }

  none
}

// Finds out what a swap costs by making it on a copy of the board, and seeing what has changed.
pub fn Whiteboard.cost_of(self, steps: [Step]) -> Cost {
  var after = copy self
  spots = after.move_parts(steps)
  in_order = @cards.sorted_by(card => (card.robot, card.test))
  changed = in_order.filter(card => after.card(card.id).status() != card.status())
  Cost {
    moves: spots.map(spot => (spot, @part_in(spot), after.part_in(spot))),
    outdated: changed.filter(card => card.status() is :stands).map(card => card.id),
    interrupted: changed.filter(card => card.status() is :under_way).map(card => card.id),
  }
}

// Returns the spots that were touched.
fn Whiteboard.move_parts(edit self, steps: [Step]) -> List<Spot> {
  var spots = steps.map(step => (step.robot, step.position))
  for serial in steps.filter_map(step => step.serial) {
    donor = @fitted.keys().first_where(spot => @part_in(spot) == serial) else continue
    if not spots.has(donor) { spots.push(donor) }
  }

  @fitted.retain((spot, _) => not spots.has(spot))
  for step in steps {
    if step.serial is some(serial) { @fitted[(step.robot, step.position)] = serial }
  }

  for edit card in @cards {
    for (robot, position) in spots {
      if robot == card.robot { card.touched.push(position) }
    }
  }

  spots
}

pub fn Whiteboard.swap(edit self, person: Person, steps: [Step]) {
  @log.push((person, @cost_of(steps)))
  _ = @move_parts(steps)
}

pub fn Whiteboard.is_repeated(self, id: RunId) -> Bool {
  @card(id).results_since.any(later => @card(later).fate is not :withdrawn)
}

// ## Runs

fn Whiteboard.cards_for(self, robot: RobotId, test: TestId) -> List<Card> {
  @cards.filter(card => card.robot == robot and card.test == test)
}

pub fn Whiteboard.under_way(self, robot: RobotId, test: TestId) -> Card? {
  @cards_for(robot, test).first_where(card => card.status() is :under_way)
}

pub fn Whiteboard.open(edit self, opener: Person, robot: RobotId, test: TestId) -> Text? {
  if @under_way(robot, test) is some(card) {
    return if card.opener == opener { none } else { "is already running" }
  }

  needs = @needs_of(test)
  if needs.any(position => @part_in((robot, position)) is none) { return "is empty" }
  @cards.push(Card { id: RunId(@cards.size + 1), robot, test, opener, needs })
  none
}

pub fn Whiteboard.finish(edit self, person: Person, id: RunId, verdict: Verdict) -> Text? {
  run = copy @card(id)
  if person != run.opener { return "Only the person who opened" }
  if run.fate is :abandoned { return "has been abandoned" }
  if run.fate is not :open { return "already has a result" }
  if run.is_crossed_out() { return "was refused" }

  for edit card in @cards {
    if card.id == id {
      card.fate = if verdict is :pass { :passed } else { :failed }
    } else if card.robot == run.robot and card.test == run.test {
      card.results_since.push(id)
    }
  }

  none
}

pub fn Whiteboard.abandon(edit self, person: Person, id: RunId) -> Text? {
  edit card = @card(id)
  if person != card.opener and person is not :lead { return "Only a lead, or" }
  if card.fate is :abandoned { return "has been abandoned" }
  if card.fate is not :open { return "already has a result" }
  card.fate = :abandoned
  none
}

pub fn Whiteboard.withdraw(edit self, person: Person, id: RunId) -> Text? {
  edit card = @card(id)
  if person != card.opener and person is not :lead { return "Only a lead, or" }
  if card.fate is not :passed | :failed { return "no result left" }
  card.fate = :withdrawn
  none
}

// ## The overview

pub data Square {
  robot: RobotId,
  test: TestId,
  standing: Standing,
  latest: RunId?,
  under_way: RunId?,
  interrupted: RunId?,
}

pub fn Whiteboard.squares(self) -> List<Square> {
  [ada, bea].flat_map(robot => [brake, grip, reach].map(test => @square(robot, test)))
}

fn Whiteboard.square(self, robot: RobotId, test: TestId) -> Square {
  current = @cards_for(robot, test).filter(card => card.results_since.is_empty())
  latest = current.first_where(card => card.fate is :passed | :failed | :withdrawn)
  open = current.last_where(card => card.fate is :open)
  Square {
    robot,
    test,
    standing: match latest?.status() {
      some(:stands) => :stands
      some(:out_of_date) => :out_of_date
      some(:failed) => :failed
      some(:withdrawn) => :withdrawn
      else => :not_run
    },
    latest: latest?.id,
    under_way: @under_way(robot, test)?.id,
    interrupted: if open?.status() == :interrupted { open?.id } else { none },
  }
}
