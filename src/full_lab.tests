// A lab of ordinary size, whose names are as long as real ones.
import server/scenarios { TestClient }
import ./account { signed_in }
import ./bench_tests { TestDetails }
import ./ids { brake, elbow, grip, reach, shoulder, supervisor, tendon }
import ./positions { PositionDetails }
import ./records { Kind, PositionId, RobotId }
import ./robots { RobotDetails }
import ./steps { fit, run_test, swap }

const design: List<(Text, Kind)> = [
  ("Elbow motor", :motor),
  ("Shoulder pitch motor", :motor),
  ("Grip tendon", :cable),
  ("Safety supervisor", :board),
]

const test_plan: List<TestDetails> = [
  TestDetails { name: "Brake holding torque", positions: [shoulder, elbow] },
  TestDetails { name: "Reach positioning accuracy", positions: [elbow, tendon] },
  TestDetails { name: "Grip force limit", positions: [tendon] },
  TestDetails { name: "Watchdog trip time", positions: [supervisor] },
]

// The serial number of the part that a prototype was built with.
pub fn first_part(robot: RobotId, position: PositionId) -> Text { "SN-{robot}-{position}" }

// Builds the prototypes P1, P2 and so on in swap 1, and returns the lead. Each has passed every
// test but the watchdog's, which has never been run. Names are padded to `name_size` with wide
// letters, which have no space to break a line at.
pub fn full_lab(prototypes: Int = 5, name_size: Size = 0) -> TestClient {
  lead = signed_in("lead")
  all_robots = List.filled_by(prototypes, index => RobotId(index + 1))
  for robot in all_robots {
    lead.send(Server.robots.add(RobotDetails { name: "P{robot}".pad_end(name_size, 'W') }))
  }

  for (name, kind) in design {
    lead.send(Server.positions.add(PositionDetails { name: name.pad_end(name_size, 'W'), kind }))
  }

  for details in test_plan {
    name = details.name.pad_end(name_size, 'W')
    lead.send(Server.bench_tests.add(TestDetails { ..details, name }))
  }

  swap(lead, all_robots.flat_map(robot => {
    [elbow, shoulder, tendon, supervisor].map(it => fit(robot, it, first_part(robot, it)))
  }))

  for robot in all_robots {
    for test in [brake, reach, grip] { _ = run_test(lead, robot, test) }
  }

  lead
}
