// Previewing a swap, and recording it.
import calls { Seen }
import server/backend { Tx, User }
import ./access
import ./costs { Cost }
import ./impact
import ./invariants
import ./lapses
import ./lookup
import ./parts { Lookalike }
import ./plans { Step }
import ./records { Change, Lapse, Losses, NewReason, PositionId, RobotId, Swap, SwapId }
import ./state { State }

pub data ShownChange {
  robot_id: RobotId,
  robot: Text,
  is_robot_retired: Bool,
  position_id: PositionId,
  position: Text,
  removed: Text?,
  fitted: Text?,
}

pub fn ShownChange.new(db: State, change: Change) -> ShownChange {
  Change { place, removed, fitted } = change
  robot = lookup.robot(db, place.robot)
  ShownChange {
    robot_id: place.robot,
    robot: robot.name,
    is_robot_retired: robot.is_retired,
    position_id: place.position,
    position: lookup.position(db, place.position).name,
    removed,
    fitted,
  }
}

pub data Preview {
  changes: List<ShownChange>,
  new_serials: List<Text>,
  lookalikes: List<Lookalike>,
  cost: Cost,
}

fn Preview.new(db: State, changes: [Change], losses: Losses) -> Preview {
  claim if succeeds { result.cost.shows(losses) }

  new_serials = changes.filter_map(change => change.fitted).filter(it => not db.parts.has(it))
  Preview {
    changes: changes.map(change => ShownChange(db, change)),
    lookalikes: new_serials.flat_map(typed => parts.lookalikes(db, typed)),
    new_serials,
    cost: Cost(db, losses),
  }
}

export query preview(_: User, db: State, steps: List<Step>) -> Preview {
  claim if succeeds {
    plans.changes_for(db, steps) returns planned
      and result.cost.foretells_lapses(db, :swap(planned))
      and if invariants.is_valid(db) { result.cost.foretells_runs(db, :swap(planned)) }
  }

  changes = plans.changes_for(db, steps)
  Preview(db, changes, impact.losses(db, :swap(changes)))
}

// `seen` is the preview that the engineer went by.
export mutation record(
  edit db: State,
  edit tx: Tx,
  steps: List<Step>,
  seen: Seen<Preview>,
  reason: NewReason,
) -> SwapId {
  claim if succeeds {
    db.swaps.row(result) is some(swap)
      and swap.reason == reason
      and plans.follow(swap.changes, steps)
  }

  // The preview that was seen, and the entry in the log, list just what the swap has cost.
  claim if succeeds and invariants.is_valid(old db) { seen.value.cost.has_passes_lost(old db, db) }
  claim if succeeds and invariants.is_valid(old db) { seen.value.cost.has_runs_lost(old db, db) }
  claim if succeeds { seen.value.cost.has_sign_offs_lost(old db, db) }
  claim if succeeds {
    db.swaps.row(result) is some(swap) and seen.value.cost.shows(swap.losses())
  }

  // `State.invariants` asks this of every change, and needs it said of this one.
  claim if succeeds and invariants.is_valid(old db) { invariants.is_valid(db) }

  signature = access.callers_signature(tx)
  changes = plans.changes_for(db, steps)
  losses = impact.losses(db, :swap(changes))
  seen.check_unchanged(
    Preview(db, changes, losses),
    message: "The lab has changed since that preview, so nothing was recorded. Check the new preview, and try again.",
  )

  Losses { outdated, interrupted, lapsed } = losses
  id = plans.carry_out(edit db, Swap { signature, reason, changes, outdated, interrupted, lapsed })
  lapses.record(edit db, lapsed, Lapse { ending: :swap(id), signature })
  id
}
