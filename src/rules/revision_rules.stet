// The rules about a test's revisions.
import server/saved_state { Tx }
import ../access
import ../records { Revision, TestId }
import ../state { State }

pub fn enforce(before: State, after: State, edit tx: Tx) {
  are_revisions_kept = only_adds_revisions(before, after)
  kept_revisions = tx.keeps_rule("a test keeps its earlier revisions", are_revisions_kept)
  proved require kept_revisions

  are_signed = signs_new_revisions(before, after, tx)
  kept_signed = tx.keeps_rule("a revision is signed by its author", are_signed)
  proved require kept_signed
}

fn only_adds_revisions(before: State, after: State) -> Bool {
  after.tests.all_changes(before.tests, (_, old_test, new_test) => {
    was = old_test else return true
    new_test is some(bench_test) and bench_test.revisions.starts_with(was.revisions)
  })
}

fn signs_new_revisions(before: State, after: State, tx: Tx) -> Bool {
  after.tests.all_changes(before.tests, (_, old_test, new_test) => {
    revisions = (new_test else return true).revisions
    kept = min(old_test?.revisions.size else 0, revisions.size)
    revisions[kept..].all(
      it => it.signature is some(signature) and access.is_callers(signature, tx)
    )
  })
}

pub spec fn added_revision(before: State, after: State, test: TestId) -> Revision? {
  (was, now) = (try before.tests.row(test), try after.tests.row(test))
  if now.revisions.size > was.revisions.size { now.current() } else { none }
}
