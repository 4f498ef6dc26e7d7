// The small lab that most scenes start from.
import server/scenarios { TestClient }
import ./account { signed_in }
import ./bench_tests { TestDetails }
import ./ids { ada, bea, brake, elbow, grip, reach, shoulder, tendon }
import ./positions { PositionDetails }
import ./robots { RobotDetails }
import ./runs
import ./steps { fit, run_test, swap }

// Lists the prototypes and their positions, and returns the lead.
pub fn list_robots() -> TestClient {
  lead = signed_in("lead")
  for name in ["Ada", "Bea"] { lead.send(Server.robots.add(RobotDetails { name })) }
  lead.send(Server.positions.add(PositionDetails { name: "Elbow", kind: :motor }))
  lead.send(Server.positions.add(PositionDetails { name: "Shoulder", kind: :motor }))
  lead.send(Server.positions.add(PositionDetails { name: "Tendon", kind: :cable }))
  lead
}

// Lists three tests as well, and returns the lead.
pub fn list_tests() -> TestClient {
  lead = list_robots()
  lead.send(Server.bench_tests.add(TestDetails {
    name: "Brake",
    positions: [elbow],
    procedure: "Hang 5 kg.",
  }))

  lead.send(Server.bench_tests.add(TestDetails { name: "Reach", positions: [elbow, shoulder] }))
  lead.send(Server.bench_tests.add(TestDetails { name: "Grip", positions: [shoulder, tendon] }))
  lead
}

// Fills every position as well, in swap 1, and returns the lead.
pub fn build_robots() -> TestClient {
  lead = list_tests()
  swap(lead, [
    fit(ada, elbow, "M-1"), fit(ada, shoulder, "M-2"), fit(ada, tendon, "C-1"),
    fit(bea, elbow, "M-3"), fit(bea, shoulder, "M-4"), fit(bea, tendon, "C-2"),
  ])
  lead
}

// A lab with a test in each standing. Ada has taken Bea's elbow motor, in swap 2.
pub fn busy_lab() -> TestClient {
  lead = build_robots()
  for (robot, test) in [(ada, brake), (ada, grip), (ada, reach), (bea, brake), (bea, grip)] {
    _ = run_test(lead, robot, test)
  }

  _ = run_test(lead, ada, reach, :fail)
  lead.send(Server.runs.withdraw(run_test(lead, bea, grip, :fail), "Wrong rig"))
  swap(lead, [fit(ada, elbow, "M-3")])
  lead
}
