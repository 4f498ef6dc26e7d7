// The lab that the scenes about sign-offs start from, and the steps that they take in it.
import calls { ExportCall, Seen }
import server/scenarios { TestClient }
import ./account { signed_in }
import ./bench_tests { TestDetails }
import ./people { invited }
import ./positions { PositionDetails }
import ./records { NewPurpose, NewWaiver, PositionId, Prose, RobotId, RunId, SignOffId, TestId }
import ./robots { RobotDetails }
import ./runs
import ./sample_lab { fit, run_test, swap }
import ./sign_offs

pub const p1 = RobotId(1)
pub const p2 = RobotId(2)

pub const shoulder = PositionId(1)
pub const elbow = PositionId(2)
pub const cover = PositionId(3)

pub const brake = TestId(1)
pub const reach = TestId(2)

pub const parked: List<NewWaiver> = [NewWaiver { test: reach, words: "Arm stays parked" }]

// Kim is a second lead, and Ann Lee is an engineer.
pub data Team { lead: TestClient, kim: TestClient, ann: TestClient }

// P1 and P2 were built in swap 1. Ann has passed Brake and Reach on P1, and Brake on P2, in runs 1
// to 3.
pub fn trial_lab() -> Team {
  lead = signed_in("lead")
  (kim, _) = invited("kim", :lead, full_name: "Kim")
  (ann, _) = invited("ann", full_name: "Ann Lee")
  for name in ["P1", "P2"] { lead.send(Server.robots.add(RobotDetails { name })) }
  for name in ["Shoulder motor", "Elbow motor"] {
    lead.send(Server.positions.add(PositionDetails { name, kind: :motor }))
  }

  lead.send(Server.positions.add(PositionDetails { name: "Cover cable", kind: :cable }))
  lead.send(Server.bench_tests.add(TestDetails { name: "Brake", positions: [elbow] }))
  lead.send(Server.bench_tests.add(TestDetails { name: "Reach", positions: [shoulder] }))
  swap(lead, [p1, p2].flat_map(it => {
    [fit(it, shoulder, "S-{it}"), fit(it, elbow, "E-{it}"), fit(it, cover, "C-{it}")]
  }))

  pass_brake(ann, "Drift 0.2 mm")
  _ = run_test(ann, p1, reach)
  _ = run_test(ann, p2, brake)
  Team { lead, kim, ann }
}

// Kim has signed off P1 as well, in sign-off 1.
pub fn signed_lab() -> Team {
  team = trial_lab()
  sign_off(team.kim, p1, "Cadaver lab")
  team
}

pub fn pass_brake(client: TestClient, notes: Prose) {
  client.send(Server.runs.finish(client.send(Server.runs.open(p1, brake)), :pass, notes))
}

// Reads the draft now, and returns the call that would sign it.
pub fn sign_call(
  lead: TestClient,
  robot: RobotId,
  purpose: NewPurpose,
  waivers: List<NewWaiver> = [],
) -> ExportCall<SignOffId> {
  statement = lead.send(Server.sign_offs.draft(robot)).statement
  Server.sign_offs.sign(Seen.of(statement), purpose, waivers)
}

pub fn sign_off(
  lead: TestClient,
  robot: RobotId,
  purpose: NewPurpose,
  waivers: List<NewWaiver> = [],
) {
  _ = lead.send(sign_call(lead, robot, purpose, waivers: waivers))
}

// Gives `words` as the purpose, and as each waiver that's needed.
pub fn sign_off_waiving(lead: TestClient, robot: RobotId, words: Text) {
  tests = lead.send(Server.sign_offs.draft(robot)).statement.tests
  waivers =
    tests.filter(it => it.standing is not :stands).map(it => NewWaiver { test: it.test, words })
  sign_off(lead, robot, words, waivers: waivers)
}
