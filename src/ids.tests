// Every lab adds its prototypes, positions and tests in this order, and a small one just stops
// sooner. So each of these means the same in every scene.
import ./records { PositionId, RobotId, TestId }

pub const p1 = RobotId(1)
pub const p2 = RobotId(2)

// The sample lab's names for them.
pub const ada = p1
pub const bea = p2

pub const elbow = PositionId(1)
pub const shoulder = PositionId(2)
pub const tendon = PositionId(3)
pub const supervisor = PositionId(4)

pub const brake = TestId(1)
pub const reach = TestId(2)
pub const grip = TestId(3)
pub const watchdog = TestId(4)
