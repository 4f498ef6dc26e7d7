// The lab that the scenes about corrections start from.
import server/scenarios { TestClient }
import ./bench_tests { TestDetails }
import ./people { invited }
import ./positions { PositionDetails }
import ./robots { RobotDetails }
import ./steps { fit, run_test, swap }
import ./trial_lab { brake, elbow, p1, reach, shoulder }

// Kim is a lead, and Ann and Bo are engineers.
pub data Crew { kim: TestClient, ann: TestClient, bo: TestClient }

// P1 holds S-1 and E-1. Ann has passed Brake there in run 1, with the notes "Drift 2 mm", and Reach
// in run 2, with none.
pub fn drift_lab() -> Crew {
  (kim, _) = invited("kim", :lead, full_name: "Kim")
  ((ann, _), (bo, _)) = (invited("ann", full_name: "Ann"), invited("bo", full_name: "Bo"))
  kim.send(Server.robots.add(RobotDetails { name: "P1" }))
  for name in ["Shoulder motor", "Elbow motor"] {
    kim.send(Server.positions.add(PositionDetails { name, kind: :motor }))
  }

  kim.send(Server.bench_tests.add(TestDetails { name: "Brake", positions: [elbow] }))
  kim.send(Server.bench_tests.add(TestDetails { name: "Reach", positions: [shoulder] }))
  swap(kim, [fit(p1, shoulder, "S-1"), fit(p1, elbow, "E-1")])
  _ = run_test(ann, p1, brake, notes: "Drift 2 mm")
  _ = run_test(ann, p1, reach)
  Crew { kim, ann, bo }
}
