// The lab's list of prototypes, which a lead keeps.
import calls { Edit }
import server/backend { Staff, Tx, User }
import ./access
import ./lapses
import ./lookup
import ./naming
import ./records { Lapse, Name, Remark, Robot, RobotId }
import ./state { State }

pub data RobotDetails { name: Name, description: Remark = "", is_retired: Bool = false }
pub data ListedRobot { key id: RobotId, robot: RobotDetails }

fn RobotDetails.new(robot: Robot) -> RobotDetails {
  RobotDetails { name: robot.name, description: robot.description, is_retired: robot.is_retired }
}

fn RobotDetails.to_row(self) -> Robot {
  Robot { name: @name, description: @description, is_retired: @is_retired }
}

pub fn listed(db: State) -> List<ListedRobot> {
  db.robots.all().map(row => ListedRobot { id: row.key(), robot: RobotDetails(row.value()) })
}

pub fn in_use(db: State) -> List<ListedRobot> { listed(db).filter(it => not it.robot.is_retired) }

pub fn with_id(db: State, id: RobotId) -> ListedRobot {
  ListedRobot { id, robot: RobotDetails(lookup.robot(db, id)) }
}

export query list(_: User, db: State) -> List<ListedRobot> { listed(db) }

export mutation add(_: Staff, edit db: State, robot: RobotDetails) {
  id = RobotId(db.robots.size() + 1)
  check_name(db, id, robot.name)
  db.robots.insert(id, robot.to_row())
}

export mutation update(
  _: Staff,
  edit db: State,
  edit tx: Tx,
  id: RobotId,
  change: Edit<RobotDetails>,
) -> RobotDetails {
  robot = change.over(RobotDetails(lookup.robot(db, id)))
  check_name(db, id, robot.name)
  db.robots.put(id, robot.to_row())
  if robot.is_retired {
    lapse = Lapse { ending: :retirement, signature: access.callers_signature(tx) }
    lapses.record(edit db, lapses.current_on(db, [id]), lapse)
  }

  robot
}

fn check_name(db: State, id: RobotId, name: Str) {
  naming.check(name, listed(db).filter(it => it.id != id).map(it => Text(it.robot.name)))
}
