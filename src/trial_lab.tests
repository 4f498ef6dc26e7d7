// The lab that the scenes about sign-offs start from.
import server/scenarios { TestClient }
import ./account { signed_in }
import ./bench_tests { TestDetails }
import ./people { invited }
import ./positions { PositionDetails }
import ./records { NewWaiver, PositionId, RobotId, TestId }
import ./robots { RobotDetails }
import ./steps { fit, run_test, sign_off, swap }

pub const p1 = RobotId(1)
pub const p2 = RobotId(2)

pub const shoulder = PositionId(1)
pub const elbow = PositionId(2)
pub const cover = PositionId(3)

pub const brake = TestId(1)
pub const reach = TestId(2)

pub const parked: List<NewWaiver> = [NewWaiver { test: reach, words: "Arm stays parked" }]

// Kim is a second lead, and Ann Lee is an engineer.
pub data Team { lead: TestClient, kim: TestClient, ann: TestClient }

// P1 and P2 were built in swap 1. Ann has passed Brake and Reach on P1, and Brake on P2, in runs 1
// to 3.
pub fn trial_lab() -> Team {
  lead = signed_in("lead")
  (kim, _) = invited("kim", :lead, full_name: "Kim")
  (ann, _) = invited("ann", full_name: "Ann Lee")
  for name in ["P1", "P2"] { lead.send(Server.robots.add(RobotDetails { name })) }
  for name in ["Shoulder motor", "Elbow motor"] {
    lead.send(Server.positions.add(PositionDetails { name, kind: :motor }))
  }

  lead.send(Server.positions.add(PositionDetails { name: "Cover cable", kind: :cable }))
  lead.send(Server.bench_tests.add(TestDetails { name: "Brake", positions: [elbow] }))
  lead.send(Server.bench_tests.add(TestDetails { name: "Reach", positions: [shoulder] }))
  swap(lead, [p1, p2].flat_map(it => {
    [fit(it, shoulder, "S-{it}"), fit(it, elbow, "E-{it}"), fit(it, cover, "C-{it}")]
  }))

  _ = run_test(ann, p1, brake, notes: "Drift 0.2 mm")
  _ = run_test(ann, p1, reach)
  _ = run_test(ann, p2, brake)
  Team { lead, kim, ann }
}

// Kim has signed off P1 as well, in sign-off 1.
pub fn signed_lab() -> Team {
  team = trial_lab()
  sign_off(team.kim, p1, "Cadaver lab")
  team
}
