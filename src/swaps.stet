// Previewing a swap, and recording it.
import calls { Seen }
import server/backend { Tx, User }
import ./access
import ./account
import ./impact
import ./invariants
import ./lapses
import ./lookup
import ./parts { Lookalike }
import ./plans { Step }
import ./records { Change, Lapse, NewReason, PositionId, RobotId, RunId, SignOffId, Swap, SwapId }
import ./standing
import ./state { State }

pub data ShownChange {
  robot_id: RobotId,
  robot: Text,
  is_robot_retired: Bool,
  position_id: PositionId,
  position: Text,
  removed: Text?,
  fitted: Text?,
}

pub fn ShownChange.new(db: State, change: Change) -> ShownChange {
  Change { place, removed, fitted } = change
  robot = lookup.robot(db, place.robot)
  ShownChange {
    robot_id: place.robot,
    robot: robot.name,
    is_robot_retired: robot.is_retired,
    position_id: place.position,
    position: lookup.position(db, place.position).name,
    removed,
    fitted,
  }
}

// A pass that a swap or a revision puts out of date, or a run that it interrupts.
pub data AffectedRun { key id: RunId, robot: Text, test: Text, engineer: Text, is_retired: Bool }

pub fn AffectedRun.new(db: State, id: RunId) -> AffectedRun {
  claim if succeeds {
    result.id == id
      and db.runs.row(id) is some(it)
      and result.is_retired == standing.is_retired(db, it)
  }

  run = lookup.run(db, id)
  (robot, bench_test) = (lookup.robot(db, run.robot), lookup.bench_test(db, run.test))
  AffectedRun {
    id,
    robot: robot.name,
    test: bench_test.name,
    engineer: account.name_of(db, run.opened.user_id),
    is_retired: standing.is_retired(db, run),
  }
}

// A sign-off that a swap or a revision ends.
pub data AffectedSignOff { key id: SignOffId, robot: Text, purpose: Text }

pub fn AffectedSignOff.new(db: State, id: SignOffId) -> AffectedSignOff {
  claim if succeeds {
    result.id == id and db.sign_offs.row(id)?.purpose == result.purpose
  }

  sign_off = lookup.sign_off(db, id)
  AffectedSignOff { id, robot: lookup.robot(db, sign_off.robot()).name, purpose: sign_off.purpose }
}

pub data Preview {
  changes: List<ShownChange>,
  new_serials: List<Text>,
  lookalikes: List<Lookalike>,
  outdated: List<AffectedRun>,
  interrupted: List<AffectedRun>,
  lapsed: List<AffectedSignOff>,
}

pub spec fn lists(runs: [AffectedRun], id: RunId) -> Bool {
  any run in runs { run.id == id }
}

pub spec fn lists_sign_off(sign_offs: [AffectedSignOff], id: SignOffId) -> Bool {
  any sign_off in sign_offs { sign_off.id == id }
}

spec fn Preview.warns(self, db: State, changes: [Change]) -> Bool {
  every id: SignOffId {
    lists_sign_off(@lapsed, id)
      == (lapses.is_current(db, id)
        and any change in changes { lapses.is_of(db, id, change.place.robot) })
  }
}

spec fn Preview.foretells(self, db: State, changes: [Change]) -> Bool {
  every id: RunId {
    is_hit = impact.is_hit(db, :swap(changes), id)
    lists(@outdated, id) == (standing.pass_stands(db, id) and is_hit)
      and lists(@interrupted, id) == (standing.is_under_way(db, id) and is_hit)
  }
}

fn Preview.new(db: State, changes: [Change]) -> Preview {
  claim if succeeds and invariants.is_valid(db) { result.foretells(db, changes) }
  claim if succeeds { result.warns(db, changes) }

  touched = changes.map(change => change.place.robot)
  new_serials = changes.filter_map(change => change.fitted).filter(it => not db.parts.has(it))
  Preview {
    changes: changes.map(change => ShownChange(db, change)),
    lookalikes: new_serials.flat_map(typed => parts.lookalikes(db, typed)),
    new_serials,
    outdated: impact.outdated_passes(db, :swap(changes)).map(id => AffectedRun(db, id)),
    interrupted: impact.interrupted_runs(db, :swap(changes)).map(id => AffectedRun(db, id)),
    lapsed: lapses.current_on(db, touched).map(id => AffectedSignOff(db, id)),
  }
}

export query preview(_: User, db: State, steps: List<Step>) -> Preview {
  claim if succeeds and invariants.is_valid(db) {
    plans.changes_for(db, steps) returns changes
      and result.foretells(db, changes)
      and result.warns(db, changes)
  }

  Preview(db, plans.changes_for(db, steps))
}

// `seen` is the preview that the engineer went by.
export mutation record(
  edit db: State,
  edit tx: Tx,
  steps: List<Step>,
  seen: Seen<Preview>,
  reason: NewReason,
) -> SwapId {
  claim if succeeds {
    db.swaps.row(result) is some(swap)
      and swap.reason == reason
      and plans.follow(swap.changes, steps)
  }

  // The preview that was seen, and the entry in the log, list just what the swap has cost.
  claim if succeeds and invariants.is_valid(old db) {
    every id: RunId {
      lists(seen.value.outdated, id)
        == (standing.pass_stands(old db, id) and not standing.pass_stands(db, id))
    }
  }

  claim if succeeds and invariants.is_valid(old db) {
    every id: RunId {
      lists(seen.value.interrupted, id)
        == (standing.is_under_way(old db, id) and not standing.is_under_way(db, id))
    }
  }

  claim if succeeds {
    every id: SignOffId {
      lists_sign_off(seen.value.lapsed, id)
        == (lapses.is_current(old db, id) and not lapses.is_current(db, id))
    }
  }

  claim if succeeds {
    db.swaps.row(result) is some(swap)
      and swap.lapsed == seen.value.lapsed.map(sign_off => sign_off.id)
      and swap.outdated == seen.value.outdated.map(run => run.id)
      and swap.interrupted == seen.value.interrupted.map(run => run.id)
  }

  // `State.invariants` asks this of every change, and needs it said of this one.
  claim if succeeds and invariants.is_valid(old db) { invariants.is_valid(db) }

  signature = access.sign(tx)
  changes = plans.changes_for(db, steps)
  current = Preview(db, changes)
  seen.check_unchanged(
    current,
    message: "The lab has changed since that preview, so nothing was recorded. Check the new preview, and try again.",
  )

  outdated = current.outdated.map(run => run.id)
  interrupted = current.interrupted.map(run => run.id)
  lapsed = current.lapsed.map(sign_off => sign_off.id)
  id = plans.carry_out(edit db, Swap { signature, reason, changes, outdated, interrupted, lapsed })
  lapses.record(edit db, lapsed, Lapse { ending: :swap(id), signature })
  id
}
