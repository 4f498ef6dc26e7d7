// A test's revisions, with what each one changed and cost.
import server/backend { User }
import ./account { Signed }
import ./costs { LoggedCost }
import ./lookup
import ./records { PositionId, Revision, TestId }
import ./state { State }
import ./test_edits { EarlierPasses }

pub data NewProcedure { was: Text, earlier_passes: EarlierPasses }

pub data LoggedRevision {
  key number: Int,
  by: Signed?,  // An earlier release didn't save this, or what the revision cost.
  added: List<Text>,
  dropped: List<Text>,
  procedure: Text,
  new_procedure: NewProcedure?,
  lost: LoggedCost,
}

spec fn LoggedRevision.is_right(self, db: State, saved: Revision) -> Bool {
  @number == saved.number and @lost.is_right(db, saved.losses())
}

fn LoggedRevision.new(db: State, revision: Revision, previous: Revision?) -> LoggedRevision {
  claim if succeeds { result.is_right(db, revision) }

  listed_before = previous?.positions else []
  LoggedRevision {
    number: revision.number,
    by: revision.signature.map(signature => Signed(db, signature)),
    added: names_only_in(db, revision.positions, listed_before),
    dropped: names_only_in(db, listed_before, revision.positions),
    procedure: revision.procedure,
    new_procedure: new_procedure(revision, previous),
    lost: LoggedCost(db, revision.losses()),
  }
}

fn names_only_in(db: State, positions: [PositionId], others: [PositionId]) -> List<Text> {
  positions.filter(it => not others.has(it)).map(it => Text(lookup.position(db, it).name))
}

fn new_procedure(revision: Revision, previous: Revision?) -> NewProcedure? {
  was = (try previous).procedure
  if was == revision.procedure { return none }
  NewProcedure {
    was,
    earlier_passes: if revision.ends_earlier_passes { :must_be_repeated } else { :still_count },
  }
}

// Gives the newest first.
export query list(_: User, db: State, test: TestId) -> List<LoggedRevision> {
  claim if succeeds {
    db.tests.row(test) is some(saved)
      and result.size == saved.revisions.size
      and every i in 0..result.size { result[i].is_right(db, saved.revisions[result.size - 1 - i]) }
  }

  revisions = lookup.bench_test(db, test).revisions
  revisions.reversed().map(revision => {
    LoggedRevision(db, revision, revisions.last_where(it => it.number < revision.number))
  })
}
