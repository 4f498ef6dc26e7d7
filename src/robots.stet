// The lab's prototypes.
import server/backend { User }
import ./records { RobotId }
import ./state { State }

pub data ListedRobot { key id: RobotId, name: Text }

export query list(_: User, db: State) -> List<ListedRobot> {
  db.robots.all().map(row => ListedRobot { id: row.key(), name: row.value().name })
}
