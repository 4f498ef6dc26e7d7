// Explains why a run no longer counts. standing.stet decides whether it does.
import ./lookup
import ./positions
import ./records { Run, RunId, SwapId }
import ./standing
import ./state { State }

pub type Cause = touched(position: Text, swap: SwapId) | new_procedure(revision: Int)

// Returns all that would have ended the run since it was opened, beginning with what did. For each
// position, that's only its first touch.
pub fn since(db: State, id: RunId, run: Run) -> List<Cause> {
  var touches = List<(SwapId, Text)>()
  for listed in positions.listed(db) {
    if not standing.depends_on(db, run, listed.id) { continue }
    swap = db.history(run.place(listed.id)).first_after(run.last_swap) else continue
    touches.push((swap, listed.position.name))
  }

  var found = List<Cause>()
  for revision in lookup.bench_test(db, run.test).revisions {
    if revision.number > run.revision and revision.ends_earlier_passes {
      found.push(:new_procedure(revision.number))
    }
  }

  for (swap, position) in touches.sorted_by(it => it.0) { found.push(:touched(position, swap)) }
  found.sorted_by(cause => not lists(db, cause, id))
}

// Whether the cause's entry in the record has the run among what it cost.
fn lists(db: State, cause: Cause, id: RunId) -> Bool {
  :touched(_, swap) = cause else return false
  db.swaps.read(swap, it => it.outdated.has(id) or it.interrupted.has(id)) == true
}
