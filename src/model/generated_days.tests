// Plays generated days of work. After each move, the server has to agree with the model.
import server/scenarios
import ../costs { Cost }
import ../ids { ada, bea, brake, elbow, grip, reach, shoulder, tendon }
import ../main { play }
import ../plans { Step }
import ../records { PositionId, Prose, RobotId, RunId, SignOffId, TestId, Verdict }
import ../steps { fit }
import ../test_edits { EarlierPasses }
import ./day { Day }
import ./whiteboard { Fate, Person, Rewrite, Thing, Whiteboard }

type WhichRobot = Int where 1 <= it <= 2
type WhichPosition = Int where 1 <= it <= 3
type WhichTest = Int where 1 <= it <= 3
type WhichPart = Int where 0 <= it <= 5  // 0 is none
type HowFarBack = Int where 1 <= it <= 3

pub data Pick { robot: WhichRobot, position: WhichPosition, part: WhichPart }

type Picks = List<Pick> where 1 <= it.size <= 3

fn Pick.step(self) -> Step {
  position = PositionId(@position)
  serial: Text = if position == tendon { "C-{1 + @part % 3}" } else { "M-{@part}" }
  Step { robot: RobotId(@robot), position, serial: if @part == 0 { none } else { serial } }
}

// What may be typed in place of a serial number's hyphen.
pub const slips = ["", ".", "_", "/", "--", "-./_", "-0", "X"]

type WhichSlip = Int where 0 <= it < slips.size

pub fn Pick.mistyped(self, slip: WhichSlip) -> Step {
  step = @step()
  Step { ..step, serial: step.serial.map(it => it.replace("-", slips[slip])) }
}

pub data Form { test: WhichTest, is_listed: [Bool; 3], is_reworded: Bool, choice: EarlierPasses? }

fn Form.rewrite(self) -> Rewrite {
  positions = [elbow, shoulder, tendon].filter(position => @is_listed[Int(position) - 1])
  procedure: Text = if @is_reworded { "Twice." } else { "" }
  Rewrite { test: TestId(@test), positions, procedure, earlier_passes: @choice }
}

// A move that's by nobody is made by the run's opener, or for a sign-off by the lead.
pub type Move =
  | swap(by: Person, picks: Picks)
  | plan(by: Person, picks: Picks)
  | mistype(by: Person, picks: Picks, slip: WhichSlip, is_recorded: Bool)
  | record_the_plan(by: Person)
  | trade(by: Person, position: WhichPosition)
  | fill_gaps(by: Person)
  | open(by: Person, robot: WhichRobot, test: WhichTest)
  | run_test(by: Person, robot: WhichRobot, test: WhichTest, verdict: Verdict)
  | finish(by: Person?, back: HowFarBack, verdict: Verdict)
  | abandon(by: Person?, back: HowFarBack)
  | withdraw(by: Person?, back: HowFarBack)
  | correct(by: Person?, back: HowFarBack, wording: WhichWording)
  | revise(Form)
  | revise_unseen(Form)
  | preview_an_edit(Form)
  | confirm_the_edit
  | retire_or_restore(thing: WhichThing)
  | sign_off(robot: WhichRobot)
  | clear_the_bench_and_sign_off
  | read_a_draft(robot: WhichRobot)
  | sign_the_draft(by: Person?)
  | revoke(by: Person?, back: HowFarBack)

const things: List<Thing> = [
  :robot(ada),
  :robot(bea),
  :test(brake),
  :test(grip),
  :position(tendon),
  :part("M-1"),
  :part("C-1"),
]

const wordings: List<Prose> = ["", "Drift 2 mm", "Drift 0.2 mm"]

type WhichWording = Int where 0 <= it < wordings.size
type WhichThing = Int where 0 <= it < things.size

// Picks a recent run that has met one of those fates, and someone to act on it. If there are too
// few, it picks any, so that the move is refused.
fn pick_run(model: Whiteboard, by: Person?, back: HowFarBack, fates: [Fate]) -> (Person, RunId) {
  suitable = model.cards.filter(card => fates.has(card.fate))
  cards = if suitable.size >= back { suitable } else { copy model.cards }
  card = cards[cards.size - back]
  (by else card.opener, card.id)
}

pub fn make(edit day: Day, move: Move) {
  match move {
    :swap(by, picks) => day.swap(by, picks.map(pick => pick.step()))
    :plan(by, picks) => day.planned = day.plan(by, picks.map(pick => pick.step()))
    :mistype(by, picks, slip, is_recorded) => {
      steps = picks.map(pick => pick.mistyped(slip))
      if is_recorded { day.swap(by, steps) } else { day.planned = day.plan(by, steps) }
    }
    :record_the_plan(by) => if day.planned.take() is some(planned) { day.record(by, planned) }
    :trade(by, which) => {
      position = PositionId(which)
      day.swap(by, [(ada, bea), (bea, ada)].map(((robot, donor)) => {
        Step { robot, position, serial: day.model.part_in((donor, position)) }
      }))
    }
    :fill_gaps(by) => {
      spots = [ada, bea].flat_map(robot => [elbow, shoulder, tendon].map(it => (robot, it)))
      gaps = spots.filter(spot => day.model.part_in(spot) is none)
      day.swap(by, gaps.map(((robot, at)) => fit(robot, at, "N-{day.model.log.size}-{robot}-{at}")))
    }
    :open(by, robot, test) => day.open(by, RobotId(robot), TestId(test))
    :run_test(by, robot, test, verdict) => day.run_test(by, RobotId(robot), TestId(test), verdict)
    :finish(by, back, verdict) => {
      (person, id) = pick_run(day.model, by, back, [:open])
      day.finish(person, id, verdict)
    }
    :abandon(by, back) => {
      (person, id) = pick_run(day.model, by, back, [:open])
      day.abandon(person, id)
    }
    :withdraw(by, back) => {
      (person, id) = pick_run(day.model, by, back, [:passed, :failed])
      day.withdraw(person, id)
    }
    :correct(by, back, wording) => {
      (person, id) = pick_run(day.model, by, back, [:passed, :failed, :withdrawn])
      day.correct(person, id, day.model.card(id).notes(), wordings[wording])
    }
    :revise(it) => day.rewrite(it.rewrite())
    :revise_unseen(it) => day.confirm_edit(it.rewrite(), Cost {})
    :preview_an_edit(it) => day.drafted = (it.rewrite(), day.preview_edit(it.rewrite()))
    :confirm_the_edit => if day.drafted.take() is some((rewrite, shown)) {
      day.confirm_edit(rewrite, shown)
    }
    :retire_or_restore(which) => day.retire_or_restore(things[which])
    :sign_off(robot) => day.sign_off(RobotId(robot))
    :clear_the_bench_and_sign_off => {
      for card in day.model.cards.filter(it => it.status() is :under_way) {
        day.abandon(:lead, card.id)
      }

      for robot in [ada, bea] { day.sign_off(robot) }
    }
    :read_a_draft(robot) => day.unsigned = day.read_draft(RobotId(robot))
    :sign_the_draft(by) => if day.unsigned.take() is some(draft) { day.sign(by else :lead, draft) }
    :revoke(by, back) =>
      day.revoke(by else :lead, SignOffId(max(1, day.model.pledges.size + 1 - back)))
  }

  day.compare()
}

test "the overview, the previews, the refusals, the log and the sign-offs match a whiteboard" (
  moves: [Move; 40],
) with scenarios {
  set_time_limit(5m)
  play(() => {
    var day = Day()

    // The day begins with two repeats done, so that there's soon one to withdraw, and with two runs
    // under way for a swap to interrupt. Both prototypes were signed off before those were opened.
    day.swap(:lead, [fit(bea, elbow, "M-3")])
    for test in [brake, reach] { day.run_test(:bo, bea, test, :pass) }
    for robot in [ada, bea] { day.sign_off(robot) }
    day.open(:ann, ada, reach)
    day.open(:bo, bea, grip)
    for move in moves { make(edit day, move) }
  })
}
