// The lab that the scenes about corrections start from, and the steps that they take in it.
import calls { Edit, ExportCall }
import server/scenarios { TestClient }
import ./bench_tests { TestDetails }
import ./people { invited }
import ./positions { PositionDetails }
import ./records { NewReason, Prose, RunId }
import ./robots { RobotDetails }
import ./run_reports
import ./runs
import ./sample_lab { fit, run_test, swap }
import ./trial_lab { elbow, p1, pass_brake, reach, shoulder }

// Kim is a lead, and Ann and Bo are engineers.
pub data Crew { kim: TestClient, ann: TestClient, bo: TestClient }

// P1 holds S-1 and E-1. Ann has passed Brake there in run 1, with the notes "Drift 2 mm", and Reach
// in run 2, with none.
pub fn drift_lab() -> Crew {
  (kim, _) = invited("kim", :lead, full_name: "Kim")
  ((ann, _), (bo, _)) = (invited("ann", full_name: "Ann"), invited("bo", full_name: "Bo"))
  kim.send(Server.robots.add(RobotDetails { name: "P1" }))
  for name in ["Shoulder motor", "Elbow motor"] {
    kim.send(Server.positions.add(PositionDetails { name, kind: :motor }))
  }

  kim.send(Server.bench_tests.add(TestDetails { name: "Brake", positions: [elbow] }))
  kim.send(Server.bench_tests.add(TestDetails { name: "Reach", positions: [shoulder] }))
  swap(kim, [fit(p1, shoulder, "S-1"), fit(p1, elbow, "E-1")])
  pass_brake(ann, "Drift 2 mm")
  _ = run_test(ann, p1, reach)
  Crew { kim, ann, bo }
}

// Reads the notes now, and returns the call that would correct them.
pub fn correct_call(
  client: TestClient,
  id: RunId,
  notes: Prose,
  reason: NewReason = "Missed the point",
) -> ExportCall<Prose> {
  saved = client.send(Server.run_reports.one(id)).notes?.words else ""
  Server.runs.correct(id, Edit.of(saved, notes), reason)
}

pub fn correct(
  client: TestClient,
  id: RunId,
  notes: Prose,
  reason: NewReason = "Missed the point",
) {
  _ = client.send(correct_call(client, id, notes, reason: reason))
}
