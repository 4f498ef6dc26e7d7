// The swaps that have been recorded, with what each one cost.
import server/backend { User }
import ./account { Signed }
import ./costs { LoggedCost }
import ./lookup
import ./records { RobotId, SwapId }
import ./serials
import ./state { State }
import ./swaps { ShownChange }

const page_size = 20

pub data LoggedSwap {
  key id: SwapId,
  by: Signed,
  reason: Text,
  changes: List<ShownChange>,
  lost: LoggedCost,
}

// Whether the entry lists just the passes, the runs and the sign-offs that its swap was saved with.
spec fn LoggedSwap.is_right(self, db: State) -> Bool {
  db.swaps.row(@id) is some(swap) and @lost.is_right(db, swap.losses())
}

fn LoggedSwap.new(db: State, id: SwapId) -> LoggedSwap {
  claim if succeeds { result.id == id and result.is_right(db) }

  swap = lookup.swap(db, id)
  LoggedSwap {
    id,
    by: Signed(db, swap.signature),
    reason: swap.reason,
    changes: swap.changes.map(change => ShownChange(db, change)),
    lost: LoggedCost(db, swap.losses()),
  }
}

export query one(_: User, db: State, id: SwapId) -> LoggedSwap {
  claim if succeeds { result.id == id and result.is_right(db) }

  LoggedSwap(db, id)
}

// `next` is what to pass as `before` for the following page, if there is one.
pub data SwapPage { swaps: List<LoggedSwap>, next: SwapId? }

spec fn SwapPage.is_right(self, db: State) -> Bool {
  every entry in @swaps { entry.is_right(db) }
}

fn SwapPage.new(db: State, oldest_first: [SwapId], before: SwapId?) -> SwapPage {
  claim if succeeds { result.is_right(db) }

  remaining = oldest_first.filter(id => before is not some(limit) or id < limit).reversed()
  shown = remaining[..min(page_size, remaining.size)]
  SwapPage {
    swaps: shown.map(id => LoggedSwap(db, id)),
    next: if remaining.size > shown.size { shown.last() } else { none },
  }
}

// Gives the newest swaps first, of one prototype or of them all.
export query list(_: User, db: State, robot: RobotId?, before: SwapId?) -> SwapPage {
  claim if succeeds { result.is_right(db) }

  id = robot else return SwapPage(db, db.swaps.all().keys(), before)
  SwapPage(db, db.swaps.all_with_key(it => it.robot, id).keys(), before)
}

export query of_part(_: User, db: State, serial: Text, before: SwapId?) -> SwapPage {
  claim if succeeds { result.is_right(db) }

  SwapPage(db, db.swaps.all_with_key(it => it.serial, serials.read(serial)).keys(), before)
}
