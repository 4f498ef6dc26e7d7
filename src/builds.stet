// The parts that each prototype has now, and those that it had.
import server/backend { User }
import ./positions { ListedPosition }
import ./records { Kind, Place, PositionId, RobotId, SwapId }
import ./robots { ListedRobot, RobotDetails }
import ./state { State }

pub data Slot {
  key position: PositionId,
  name: Text,
  kind: Kind,
  serial: Text?,
  last_touched_in: SwapId?,
}

pub data Build { key id: RobotId, robot: RobotDetails, slots: List<Slot> }

fn Build.new(db: State, listed: ListedRobot) -> Build {
  in_use = positions.listed(db).filter(it => not it.position.is_retired)
  slots = in_use.map(it => {
    history = db.history(Place { robot: listed.id, position: it.id })
    Slot {
      position: it.id,
      name: it.position.name,
      kind: it.position.kind,
      serial: history.serial(),
      last_touched_in: history.fittings.last()?.swap,
    }
  })

  Build { id: listed.id, robot: listed.robot, slots }
}

export query list(_: User, db: State) -> List<Build> { robots.listed(db).map(it => Build(db, it)) }

export query one(_: User, db: State, id: RobotId) -> Build { Build(db, robots.with_id(db, id)) }

// What a position held when a run was opened or a sign-off was signed, and what it holds now.
// `touched_in` is the first swap to touch it since.
pub data ThenAndNow { key position: Text, then: Text?, now: Text?, touched_in: SwapId? }

// `last_swap` is the lab's newest then.
pub fn ThenAndNow.new(
  db: State,
  robot: RobotId,
  listed: ListedPosition,
  last_swap: SwapId,
) -> ThenAndNow {
  history = db.history(Place { robot, position: listed.id })
  ThenAndNow {
    position: listed.position.name,
    then: history.serial_as_of(last_swap),
    now: history.serial(),
    touched_in: history.first_after(last_swap),
  }
}
