// Previewing a swap, and recording it.
import calls { Seen }
import server/backend { Tx, User }
import ./access
import ./lookup
import ./plans { Step }
import ./records { Change, PositionId, Reason, RobotId, Swap, SwapId }
import ./state { State }

pub data ShownChange {
  robot_id: RobotId,
  robot: Text,
  position_id: PositionId,
  position: Text,
  removed: Text?,
  fitted: Text?,
}

pub fn ShownChange.new(db: State, change: Change) -> ShownChange {
  Change { place, removed, fitted } = change
  ShownChange {
    robot_id: place.robot,
    robot: lookup.robot(db, place.robot).name,
    position_id: place.position,
    position: lookup.position(db, place.position).name,
    removed,
    fitted,
  }
}

pub data Preview { changes: List<ShownChange>, new_serials: List<Text> }

fn Preview.new(db: State, changes: [Change]) -> Preview {
  Preview {
    changes: changes.map(change => ShownChange(db, change)),
    new_serials: changes.filter_map(change => change.fitted).filter(it => not db.parts.has(it)),
  }
}

export query preview(_: User, db: State, steps: List<Step>) -> Preview {
  Preview(db, plans.changes_for(db, steps))
}

// `seen` is the preview that the engineer went by.
export mutation record(
  edit db: State,
  edit tx: Tx,
  steps: List<Step>,
  seen: Seen<Preview>,
  reason: Reason,
) -> SwapId {
  signature = access.sign(tx)
  changes = plans.changes_for(db, steps)
  seen.check_unchanged(
    Preview(db, changes),
    message: "The lab has changed since that preview, so nothing was recorded. Check the new preview, and try again.",
  )
  plans.carry_out(edit db, Swap { signature, reason, changes })
}
