// The rows that the server saves. A form shows the message that follows each `where`.

// Rows are numbered from 1, and none is ever deleted. Each kind of number has its own type, so
// that one can't be passed for another.
pub type RobotId = distinct Int

pub type Name = Text
  where not it.is_blank() and it.char_count() <= 60, "Enter a name of up to 60 characters."

pub type Remark = Text where it.char_count() <= 200, "Keep this to 200 characters."

// A prototype.
pub data Robot { name: Name, description: Remark, is_retired: Bool = false }
