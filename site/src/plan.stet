// A swap that someone is planning, and hasn't recorded. It's kept only in the address, where each
// step is written as "ROBOT:POSITION:SERIAL", or with no serial to take a part out.
import ../../src/plans { Step }
import ../../src/records { PositionId, RobotId }
import ../../src/swaps { ShownChange }

pub data Plan { steps: List<Step> }

// Anyone can edit an address, so this leaves out what it can't read.
pub fn Plan.read(written: [Text]) -> Plan { Plan { steps: written.filter_map(read_step) } }

fn read_step(text: Text) -> Step? {
  (robot, some(rest)) = text.cut(':') else return none
  (position, some(serial)) = rest.cut(':') else return none
  Step {
    robot: RobotId(try robot.to_int()),
    position: PositionId(try position.to_int()),
    serial: if serial.is_empty() { none } else { Text(serial) },
  }
}

pub fn Plan.step_at(self, robot: RobotId, position: PositionId) -> Step? {
  @steps.first_where(step => step.robot == robot and step.position == position)
}

pub fn leave_alone(edit written: List<Text>, robot: RobotId, position: PositionId) {
  written.retain(text => {
    read_step(text) is some(step) and (step.robot != robot or step.position != position)
  })
}

// A `serial` of none takes the part out.
pub fn set(edit written: List<Text>, robot: RobotId, position: PositionId, serial: Text?) {
  leave_alone(edit written, robot, position)
  written.push("{robot}:{position}:{serial else ""}")
}

// A displaced part, and the place that its replacement was taken from.
pub data Trade { key serial: Text, gap: ShownChange }

// Returns the trades that would fill the gaps which this plan leaves by taking fitted parts. A
// retired prototype can't be given one.
pub fn Plan.trades(self, changes: [ShownChange]) -> List<Trade> {
  gaps = changes.filter(
    change => not change.is_robot_retired and @step_at(change.robot_id, change.position_id) is none
  )
  gaps.filter_map(gap => {
    taker = try changes.first_where(change => change.fitted == gap.removed)
    serial = try taker.removed
    if changes.any(change => change.fitted == serial) { none } else { Trade { serial, gap } }
  })
}
