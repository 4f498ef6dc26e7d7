// The rows that the server saves. A form shows the message that follows each `where`.
import ../share/legibility { can_be_seen }
import ./standing { Standing }

// Rows are numbered from 1, and none is ever deleted. Each kind of number has its own type, so
// that one can't be passed for another.
pub type RobotId = distinct Int
pub type PositionId = distinct Int
pub type SwapId = distinct Int
pub type TestId = distinct Int
pub type RunId = distinct Int
pub type SignOffId = distinct Int

pub type Name = Text
  where not it.is_blank() and it.char_count() <= 60, "Enter a name of up to 60 characters."

pub type Remark = Text where it.char_count() <= 200, "Keep this to 200 characters."

pub type Prose = Text where it.char_count() <= 4_000, "Keep this to 4,000 characters."

// An earlier release saved reasons, purposes and waivers with nothing to see, and those still have
// to be read. So a mutation takes the stricter type of each, whose name begins with `New`.
pub type Reason = Text where not it.is_blank() and it.char_count() <= 200

pub type NewReason = Text
  where can_be_seen(it) and it.char_count() <= 200, "Give a reason of up to 200 characters."

// Who did something, and when. The time is only shown, since a clock can be set back. The order of
// events comes from their numbers.
pub data Signature { user_id: Text, at: Moment }

// What a swap or a revision ends: the passes that it puts out of date, the runs that it interrupts
// and the sign-offs that lapse. Each saves these as three fields of its own.
pub data Losses {
  outdated: List<RunId> = [],
  interrupted: List<RunId> = [],
  lapsed: List<SignOffId> = [],
}

// ## The robots

// A prototype.
pub data Robot { name: Name, description: Remark, is_retired: Bool = false }

pub table Kind | label: Str {
  motor        | "Motor"
  cable        | "Cable"
  board        | "Board"
  sensor       | "Sensor"
  mechanism    | "Mechanism"
}

// Somewhere in the robot's design that holds one part. Every prototype has every position.
pub data Position { name: Name, kind: Kind, is_retired: Bool = false }

pub data Part { kind: Kind, description: Remark = "", is_retired: Bool = false }

// One position in one prototype.
pub data Place { robot: RobotId, position: PositionId }

pub Place is Ordered

// What a swap left in a place, which is none if it left it empty.
pub data Fitting { swap: SwapId, serial: Text? }

// Each time that a place has been touched, oldest first. What's fitted now is read from this too,
// so a part can't change without leaving a trace.
pub data History { fittings: List<Fitting> = [] }

pub fn History.serial(self) -> Text? { (try @fittings.last()).serial }

pub fn History.serial_as_of(self, swap: SwapId) -> Text? {
  (try @fittings.last_where(fitting => fitting.swap <= swap)).serial
}

pub fn History.first_after(self, swap: SwapId) -> SwapId? {
  @fittings.first_where(fitting => fitting.swap > swap)?.swap
}

// ## Swaps

// If `removed` and `fitted` are the same, the part was taken out and put back.
pub data Change { place: Place, removed: Text?, fitted: Text? }

pub data Swap {
  signature: Signature,
  reason: Reason,
  changes: List<Change>,

  // What the swap cost when it was recorded. These are for the log, and decide nothing.
  outdated: List<RunId> = [],
  interrupted: List<RunId> = [],
  lapsed: List<SignOffId> = [],
}

pub fn Swap.losses(self) -> Losses {
  Losses { outdated: @outdated, interrupted: @interrupted, lapsed: @lapsed }
}

// ## Bench tests

pub data Revision {
  number: Int,
  procedure: Prose,
  positions: List<PositionId>,
  ends_earlier_passes: Bool = false,  // The lead said that its new procedure needs them repeated.
  signature: Signature? = none,       // An earlier release saved none, and no costs either.

  // What the revision cost when it was made. These are for its entry, and decide nothing.
  outdated: List<RunId> = [],
  interrupted: List<RunId> = [],
  lapsed: List<SignOffId> = [],
}

pub fn Revision.losses(self) -> Losses {
  Losses { outdated: @outdated, interrupted: @interrupted, lapsed: @lapsed }
}

// Editing a test adds a revision, so each run keeps the procedure that it followed.
pub data BenchTest { name: Name, revisions: List<Revision>, is_retired: Bool = false }
  where revisions.size > 0

pub fn BenchTest.current(self) -> Revision { @revisions[@revisions.size - 1] }

pub table Verdict | label: Str {
  pass            | "Pass"
  fail            | "Fail"
}

// A test's result, as an engineer entered it.
pub data Entry { signature: Signature, verdict: Verdict, notes: Prose }

// New notes for a result. Its entry keeps the first ones.
pub data Correction { signature: Signature, notes: Prose, reason: Reason }

pub data Withdrawal { signature: Signature, reason: Reason }

pub type Stage = open | abandoned(Signature) | finished(Entry) | withdrawn(Entry, Withdrawal)

// One attempt at a test on one prototype.
pub data Run {
  robot: RobotId,
  test: TestId,
  opened: Signature,
  revision: Int,      // the test's newest when the run was opened
  last_swap: SwapId,  // the lab's newest when the run was opened
  stage: Stage = :open,
}

pub fn Run.place(self, position: PositionId) -> Place { Place { robot: @robot, position } }

pub fn Run.entry(self) -> Entry? {
  match @stage {
    :finished(entry) | :withdrawn(entry, _) => entry
    :open | :abandoned(_) => none
  }
}

// ## Sign-offs

pub type Purpose = Text where not it.is_blank() and it.char_count() <= 200

pub type NewPurpose = Text
  where can_be_seen(it) and it.char_count() <= 200, "Give a purpose of up to 200 characters."

pub type WaiverText = Text where not it.is_blank() and it.char_count() <= 200

pub type NewWaiverText = Text
  where can_be_seen(it) and it.char_count() <= 200, "Write a waiver of up to 200 characters."

pub data StatedPart { key position: PositionId, name: Text, serial: Text? }

// Neither a result nor a correction is ever edited, so their numbers stand for the notes, which may
// be long.
pub data StatedResult {
  run: RunId,
  revision: Int,
  engineer: Text,
  at: Moment,
  correction: Int? = none,  // the run's latest then
}

pub data StatedTest { key test: TestId, name: Text, standing: Standing, latest: StatedResult? }

// What a lead vouches for. Unlike the other rows, it has its own copy of each name.
pub data Statement { robot: RobotId, name: Text, parts: List<StatedPart>, tests: List<StatedTest> }

pub data Waiver { test: TestId, words: WaiverText }

pub data NewWaiver { test: TestId, words: NewWaiverText }

pub data SignOff {
  statement: Statement,
  purpose: Purpose,
  waivers: List<Waiver>,
  signature: Signature,
  signer: Text,       // their name when they signed
  last_swap: SwapId,  // the lab's newest then
}

pub fn SignOff.robot(self) -> RobotId { @statement.robot }

pub fn SignOff.lists_as_passed(self, test: TestId) -> Bool {
  @statement.tests.any(it => it.test == test and it.standing is :stands)
}

pub type Ending =
  | swap(SwapId)
  | revision(test: TestId, number: Int)
  | failure(RunId)
  | withdrawal(RunId)
  | retirement
  | revocation(Reason)

// The one event that ended a sign-off.
pub data Lapse { ending: Ending, signature: Signature }
