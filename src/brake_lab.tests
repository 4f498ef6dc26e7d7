// A lab with one test, for the scenes in which the lead edits it.
import server/scenarios { TestClient }
import ./account { signed_in }
import ./bench_tests { TestDetails }
import ./people { invited }
import ./positions { PositionDetails }
import ./records { PositionId, RobotId, RunId, TestId }
import ./robots { RobotDetails }
import ./runs
import ./steps { fit, run_test, swap }

pub const shoulder = PositionId(1)
pub const elbow = PositionId(2)
pub const brake = TestId(1)
pub const anns_run = RunId(4)

// Returns the lead and Ann Lee. P1 to P4 were built in swap 1. Brake has passed on P1 and P2 and
// failed on P3, in runs 1 to 3, and Ann's run on P4 is under way.
pub fn brake_lab() -> (TestClient, TestClient) {
  (lead, (ann, _)) = (signed_in("lead"), invited("ann", full_name: "Ann Lee"))
  prototypes = List.filled_by(4, index => RobotId(index + 1))
  for robot in prototypes {
    lead.send(Server.robots.add(RobotDetails { name: "P{robot}" }))
  }

  for name in ["Shoulder motor", "Elbow motor"] {
    lead.send(Server.positions.add(PositionDetails { name, kind: :motor }))
  }

  details = TestDetails { name: "Brake", positions: [elbow], procedure: "Hang 5 kg" }
  lead.send(Server.bench_tests.add(details))
  swap(lead, prototypes.flat_map(it => [fit(it, shoulder, "S-{it}"), fit(it, elbow, "E-{it}")]))
  for robot in prototypes[..2] { _ = run_test(lead, robot, brake) }
  _ = run_test(lead, 3, brake, :fail)
  _ = ann.send(Server.runs.open(4, brake))
  (lead, ann)
}
