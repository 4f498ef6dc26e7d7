// A lab with several people in it, for the scenes about edits, corrections and sign-offs.
import server/scenarios { TestClient }
import ./account { signed_in }
import ./bench_tests { TestDetails }
import ./ids { brake, elbow, p1, p2, reach, shoulder, tendon }
import ./people { invited }
import ./positions { PositionDetails }
import ./records { NewWaiver, RobotId, RunId }
import ./robots { RobotDetails }
import ./runs
import ./steps { fit, run_test, sign_off, swap }

// Kim is a second lead, and Ann and Bo are engineers.
pub data Team { lead: TestClient, kim: TestClient, ann: TestClient, bo: TestClient }

// Swap 1 built P1 with E-1, S-1 and C-1, P2 with E-2, S-2 and C-2, and so on. Brake depends on the
// elbow, Reach on the shoulder, and no test on the tendon. On P1, Ann has passed Brake in run 1
// with the notes "Drift 2 mm", and Reach in run 2 with none.
pub fn team_lab(prototypes: Int = 2) -> Team {
  (lead, (kim, _)) = (signed_in("lead"), invited("kim", :lead, full_name: "Kim"))
  ((ann, _), (bo, _)) = (invited("ann", full_name: "Ann"), invited("bo", full_name: "Bo"))
  all_robots = List.filled_by(prototypes, index => RobotId(index + 1))
  for robot in all_robots {
    lead.send(Server.robots.add(RobotDetails { name: "P{robot}" }))
  }

  for name in ["Elbow motor", "Shoulder motor"] {
    lead.send(Server.positions.add(PositionDetails { name, kind: :motor }))
  }

  lead.send(Server.positions.add(PositionDetails { name: "Grip tendon", kind: :cable }))
  braking = TestDetails { name: "Brake", positions: [elbow], procedure: "Hang 5 kg" }
  lead.send(Server.bench_tests.add(braking))
  lead.send(Server.bench_tests.add(TestDetails { name: "Reach", positions: [shoulder] }))
  swap(lead, all_robots.flat_map(it => {
    [fit(it, elbow, "E-{it}"), fit(it, shoulder, "S-{it}"), fit(it, tendon, "C-{it}")]
  }))

  _ = run_test(ann, p1, brake, notes: "Drift 2 mm")
  _ = run_test(ann, p1, reach)
  Team { lead, kim, ann, bo }
}

// Ann has passed Brake on P2 as well, in run 3. So P1 can be signed off, and P2 with `parked`.
pub fn ready_to_sign() -> Team {
  team = team_lab()
  _ = run_test(team.ann, p2, brake)
  team
}

pub const parked: List<NewWaiver> = [NewWaiver { test: reach, words: "Arm stays parked" }]

// Kim has then signed off P1, in sign-off 1.
pub fn with_a_sign_off() -> Team {
  team = ready_to_sign()
  sign_off(team.kim, p1, "Cadaver lab")
  team
}

// Brake has passed on P1 and P2 and failed on P3, and `anns_run` of it is under way on P4.
pub fn with_brake_runs() -> Team {
  team = team_lab(prototypes: 4)
  _ = run_test(team.lead, p2, brake)
  _ = run_test(team.lead, 3, brake, :fail)
  _ = team.ann.send(Server.runs.open(4, brake))
  team
}

pub const anns_run = RunId(5)
