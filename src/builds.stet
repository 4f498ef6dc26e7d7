// The parts that each prototype has now.
import server/backend { User }
import ./positions
import ./records { Kind, Place, PositionId, RobotId, SwapId }
import ./robots { ListedRobot, RobotDetails }
import ./state { State }

pub data Slot {
  key position: PositionId,
  name: Text,
  kind: Kind,
  serial: Text?,
  last_touched_in: SwapId?,
}

pub data Build { key id: RobotId, robot: RobotDetails, slots: List<Slot> }

fn Build.new(db: State, listed: ListedRobot) -> Build {
  in_use = positions.listed(db).filter(it => not it.position.is_retired)
  slots = in_use.map(it => {
    history = db.history(Place { robot: listed.id, position: it.id })
    Slot {
      position: it.id,
      name: it.position.name,
      kind: it.position.kind,
      serial: history.serial(),
      last_touched_in: history.fittings.last()?.swap,
    }
  })

  Build { id: listed.id, robot: listed.robot, slots }
}

export query list(_: User, db: State) -> List<Build> { robots.listed(db).map(it => Build(db, it)) }

export query one(_: User, db: State, id: RobotId) -> Build { Build(db, robots.with_id(db, id)) }
