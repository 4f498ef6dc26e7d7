// Explains why a run no longer counts. standing.stet decides whether it does.
import ./lookup
import ./positions
import ./records { Revision, Run, RunId, SwapId }
import ./state { State }

pub type Cause =
  | touched(position: Text, swap: SwapId)
  | added(position: Text, revision: Int)  // which has been touched since the run was opened
  | new_procedure(revision: Int)

// Returns all that would have ended the run since it was opened, beginning with what did. There's
// one for each position that's been touched, however often.
pub fn since(db: State, id: RunId, run: Run) -> List<Cause> {
  revisions = lookup.bench_test(db, run.test).revisions
  var found = List<Cause>()
  for revision in revisions {
    if revision.number > run.revision and revision.ends_earlier_passes {
      found.push(:new_procedure(revision.number))
    }
  }

  for listed in positions.listed(db) {
    first = revisions.first_where(it => it.number >= run.revision and it.positions.has(listed.id))
      else continue
    swap = db.history(run.place(listed.id)).first_after(run.last_swap) else continue
    if first.number == run.revision or swap_lists(db, swap, id) {
      found.push(:touched(listed.position.name, swap))
    } else {
      found.push(:added(listed.position.name, first.number))
    }
  }

  // What ended the run lists it, unless that's a revision from before their costs were saved. So
  // of the rest, revisions come first.
  found.sorted_by(cause => match cause {
    :touched(_, swap) => (not swap_lists(db, swap, id), 1, Int(swap))
    :added(_, number) | :new_procedure(number) =>
      (not revision_lists(revisions, number, id), 0, number)
  })
}

fn swap_lists(db: State, swap: SwapId, id: RunId) -> Bool {
  db.swaps.read(swap, it => it.outdated.has(id) or it.interrupted.has(id)) == true
}

fn revision_lists(revisions: [Revision], number: Int, id: RunId) -> Bool {
  revisions.any(it => it.number == number and (it.outdated.has(id) or it.interrupted.has(id)))
}
