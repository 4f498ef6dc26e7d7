// The rows that the server saves. A form shows the message that follows each `where`.

// Rows are numbered from 1, and none is ever deleted. Each kind of number has its own type, so
// that one can't be passed for another.
pub type RobotId = distinct Int
pub type PositionId = distinct Int
pub type SwapId = distinct Int

pub type Name = Text
  where not it.is_blank() and it.char_count() <= 60, "Enter a name of up to 60 characters."

pub type Remark = Text where it.char_count() <= 200, "Keep this to 200 characters."

pub type Reason = Text
  where not it.is_blank() and it.char_count() <= 200, "Give a reason of up to 200 characters."

// Who did something, and when. The time is only shown, since a clock can be set back. The order of
// events comes from their numbers.
pub data Signature { user_id: Text, at: Moment }

// ## The robots

// A prototype.
pub data Robot { name: Name, description: Remark, is_retired: Bool = false }

pub table Kind | label: Str {
  motor        | "Motor"
  cable        | "Cable"
  board        | "Board"
  sensor       | "Sensor"
  mechanism    | "Mechanism"
}

// Somewhere in the robot's design that holds one part. Every prototype has every position.
pub data Position { name: Name, kind: Kind, is_retired: Bool = false }

pub data Part { kind: Kind, description: Remark = "", is_retired: Bool = false }

// One position in one prototype.
pub data Place { robot: RobotId, position: PositionId }

pub Place is Ordered

// What a swap left in a place, which is none if it left it empty.
pub data Fitting { swap: SwapId, serial: Text? }

// Each time that a place has been touched, oldest first. What's fitted now is read from this too,
// so a part can't change without leaving a trace.
pub data History { fittings: List<Fitting> = [] }

pub fn History.serial(self) -> Text? { (try @fittings.last()).serial }

// ## Swaps

// If `removed` and `fitted` are the same, the part was taken out and put back.
pub data Change { place: Place, removed: Text?, fitted: Text? }

pub data Swap { signature: Signature, reason: Reason, changes: List<Change> }
