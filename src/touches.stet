// Explains why a run no longer describes its prototype. standing.stet decides whether it does.
import ./positions
import ./records { Run, SwapId }
import ./standing
import ./state { State }

pub data Touch { position: Text, swap: SwapId }

// Returns the first touch of each position that the run depends on, earliest first.
pub fn since(db: State, run: Run) -> List<Touch> {
  var found = List<Touch>()
  for listed in positions.listed(db) {
    if not standing.depends_on(db, run, listed.id) { continue }
    swap = db.history(run.place(listed.id)).first_after(run.last_swap) else continue
    found.push(Touch { position: listed.position.name, swap })
  }

  found.sorted_by(touch => touch.swap)
}
