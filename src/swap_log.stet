// The swaps that have been recorded, with what each one cost.
import server/backend { User }
import ./account { Signed }
import ./lookup
import ./records { RobotId, RunId, SignOffId, Swap, SwapId }
import ./serials
import ./standing
import ./state { State }
import ./swaps { AffectedRun, AffectedSignOff, ShownChange }

const page_size = 20

pub data LostPass { run: AffectedRun, is_repeated: Bool }

spec fn LostPass.is_right(self, db: State, id: RunId) -> Bool {
  @run.id == id
    and db.runs.row(id) is some(lost)
    and @is_repeated == standing.has_a_repeat(db, id, lost)
}

pub fn LostPass.new(db: State, id: RunId) -> LostPass {
  claim if succeeds { result.is_right(db, id) }

  is_repeated = standing.is_repeated(db, id, lookup.run(db, id))
  LostPass { run: AffectedRun(db, id), is_repeated }
}

pub spec fn are_lost_passes(shown: [LostPass], db: State, ids: [RunId]) -> Bool {
  shown.size == ids.size and every i in 0..ids.size { shown[i].is_right(db, ids[i]) }
}

pub spec fn are_runs(shown: [AffectedRun], ids: [RunId]) -> Bool {
  shown.size == ids.size and every i in 0..ids.size { shown[i].id == ids[i] }
}

pub spec fn are_sign_offs(shown: [AffectedSignOff], ids: [SignOffId]) -> Bool {
  shown.size == ids.size and every i in 0..ids.size { shown[i].id == ids[i] }
}

pub data LoggedSwap {
  key id: SwapId,
  by: Signed,
  reason: Text,
  changes: List<ShownChange>,
  outdated: List<LostPass>,
  interrupted: List<AffectedRun>,
  lapsed: List<AffectedSignOff>,
}

// Whether the entry lists just the passes, the runs and the sign-offs that its swap was saved with.
spec fn LoggedSwap.is_right(self, db: State) -> Bool {
  db.swaps.row(@id) is some(swap)
    and are_lost_passes(@outdated, db, swap.outdated)
    and are_runs(@interrupted, swap.interrupted)
    and are_sign_offs(@lapsed, swap.lapsed)
}

fn LoggedSwap.new(db: State, id: SwapId) -> LoggedSwap {
  claim if succeeds { result.id == id and result.is_right(db) }

  swap = lookup.swap(db, id)
  LoggedSwap {
    id,
    by: Signed(db, swap.signature),
    reason: swap.reason,
    changes: swap.changes.map(change => ShownChange(db, change)),
    outdated: swap.outdated.map(run => LostPass(db, run)),
    interrupted: swap.interrupted.map(run => AffectedRun(db, run)),
    lapsed: swap.lapsed.map(sign_off => AffectedSignOff(db, sign_off)),
  }
}

export query one(_: User, db: State, id: SwapId) -> LoggedSwap {
  claim if succeeds { result.id == id and result.is_right(db) }

  LoggedSwap(db, id)
}

// `next` is what to pass as `before` for the following page, if there is one.
pub data SwapPage { swaps: List<LoggedSwap>, next: SwapId? }

spec fn SwapPage.is_right(self, db: State) -> Bool {
  every entry in @swaps { entry.is_right(db) }
}

fn SwapPage.new(db: State, oldest_first: [SwapId], before: SwapId?) -> SwapPage {
  claim if succeeds { result.is_right(db) }

  remaining = oldest_first.filter(id => before is not some(limit) or id < limit).reversed()
  shown = remaining[..min(page_size, remaining.size)]
  SwapPage {
    swaps: shown.map(id => LoggedSwap(db, id)),
    next: if remaining.size > shown.size { shown.last() } else { none },
  }
}

// Gives the newest swaps first, of one prototype or of them all.
export query list(_: User, db: State, robot: RobotId?, before: SwapId?) -> SwapPage {
  claim if succeeds { result.is_right(db) }

  id = robot else return SwapPage(db, db.swaps.all().keys(), before)
  SwapPage(db, db.swaps.all_with_key(it => it.robot, id).keys(), before)
}

export query of_part(_: User, db: State, serial: Text, before: SwapId?) -> SwapPage {
  claim if succeeds { result.is_right(db) }

  SwapPage(db, db.swaps.all_with_key(it => it.serial, serials.read(serial)).keys(), before)
}
