// The small lab that most scenes start from, and the steps that they take in it.
import server/scenarios { TestClient }
import ./account { signed_in }
import ./positions { PositionDetails }
import ./records { PositionId, RobotId }
import ./robots { RobotDetails }

pub const ada = RobotId(1)
pub const bea = RobotId(2)

pub const elbow = PositionId(1)
pub const wrist = PositionId(2)
pub const tendon = PositionId(3)

// Lists the prototypes and their positions, and returns the lead.
pub fn list_robots() -> TestClient {
  lead = signed_in("lead")
  for name in ["Ada", "Bea"] { lead.send(Server.robots.add(RobotDetails { name })) }
  lead.send(Server.positions.add(PositionDetails { name: "Elbow", kind: :motor }))
  lead.send(Server.positions.add(PositionDetails { name: "Wrist", kind: :motor }))
  lead.send(Server.positions.add(PositionDetails { name: "Tendon", kind: :cable }))
  lead
}
