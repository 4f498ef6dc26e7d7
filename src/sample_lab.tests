// The small lab that most scenes start from, and the steps that they take in it.
import server/scenarios { TestClient }
import ./account { signed_in }
import ./bench_tests { TestDetails }
import ./positions { PositionDetails }
import ./records { PositionId, RobotId, TestId }
import ./robots { RobotDetails }

pub const ada = RobotId(1)
pub const bea = RobotId(2)

pub const elbow = PositionId(1)
pub const wrist = PositionId(2)
pub const tendon = PositionId(3)

pub const brake = TestId(1)
pub const grip = TestId(2)
pub const reach = TestId(3)

// Lists the prototypes and their positions, and returns the lead.
pub fn list_robots() -> TestClient {
  lead = signed_in("lead")
  for name in ["Ada", "Bea"] { lead.send(Server.robots.add(RobotDetails { name })) }
  lead.send(Server.positions.add(PositionDetails { name: "Elbow", kind: :motor }))
  lead.send(Server.positions.add(PositionDetails { name: "Wrist", kind: :motor }))
  lead.send(Server.positions.add(PositionDetails { name: "Tendon", kind: :cable }))
  lead
}

// Lists three tests as well, and returns the lead.
pub fn list_tests() -> TestClient {
  lead = list_robots()
  lead.send(Server.bench_tests.add(TestDetails {
    name: "Brake",
    positions: [elbow],
    procedure: "Hang 5 kg.",
  }))

  lead.send(Server.bench_tests.add(TestDetails { name: "Grip", positions: [wrist, tendon] }))
  lead.send(Server.bench_tests.add(TestDetails { name: "Reach", positions: [elbow, wrist] }))
  lead
}
