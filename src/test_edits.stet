// Previewing a lead's edit of a test, and saving it.
import calls { Edit }
import server/backend { Staff, Tx }
import ./access
import ./bench_tests { TestDetails }
import ./costs { Cost }
import ./impact
import ./invariants
import ./lapses
import ./lookup
import ./records { BenchTest, Lapse, Losses, Prose, Revision, RunId, SignOffId, TestId }
import ./rules/revision_rules
import ./standing
import ./state { State }

// What the lead says of a new procedure.
pub table EarlierPasses | label: Str {
  still_count           | "Earlier passes still count"
  must_be_repeated      | "Earlier passes must be repeated"
}

// This is none if the edit leaves the procedure and the positions as they are.
fn next_revision(
  saved: BenchTest,
  details: TestDetails,
  earlier_passes: EarlierPasses?,
) -> Revision? {
  TestDetails { positions, procedure, .. } = details
  current = saved.current()
  is_new_procedure = procedure != current.procedure
  if not is_new_procedure and positions == current.positions { return none }
  if is_new_procedure and earlier_passes is none {
    fail calls.invalid("Choose whether earlier passes still count.", field: "earlier_passes")
  }

  ends_earlier_passes = is_new_procedure and earlier_passes == :must_be_repeated
  Revision { number: current.number + 1, procedure, positions, ends_earlier_passes }
}

// An edit that adds no revision ends nothing.
fn losses_to(db: State, test: TestId, next: Revision?) -> Losses {
  impact.losses(db, :revision(test, next else return Losses {}))
}

export query preview(
  _: Staff,
  db: State,
  id: TestId,
  details: TestDetails,
  earlier_passes: EarlierPasses?,
) -> Cost {
  claim if succeeds {
    db.tests.row(id) is some(was)
      and next_revision(was, details, earlier_passes) returns next
      and if next is some(revision) {
        result.foretells_lapses(db, :revision(id, revision))
          and if invariants.is_valid(db) { result.foretells_runs(db, :revision(id, revision)) }
      } else {
        result == Cost {}
      }
  }

  saved = lookup.bench_test(db, id)
  bench_tests.check_details(db, id, details)
  losses = losses_to(db, id, next_revision(saved, details, earlier_passes))
  Cost(db, losses, is_test_retired: details.is_retired)
}

spec fn procedure_of(db: State, id: TestId) -> Prose? { db.tests.row(id)?.current().procedure }

spec fn has_nothing_standing(db: State, test: TestId) -> Bool {
  every id: RunId {
    if db.runs.row(id)?.test == test {
      not standing.pass_stands(db, id) and not standing.is_under_way(db, id)
    }
  }
}

// `confirmed` is the preview that the lead went by. An edit that costs nothing needs none.
export mutation save(
  _: Staff,
  edit db: State,
  edit tx: Tx,
  id: TestId,
  change: Edit<TestDetails>,
  earlier_passes: EarlierPasses? = none,
  confirmed: Cost = Cost {},
) -> TestDetails {
  claim if succeeds {
    bench_tests.has_positions(db, id, result.positions) and procedure_of(db, id) == result.procedure
  }

  // Nothing from before a new procedure counts under it, unless the lead has said that it may.
  claim if succeeds and invariants.is_valid(old db) {
    procedure_of(db, id) == procedure_of(old db, id)
      or earlier_passes == :still_count
      or (earlier_passes == :must_be_repeated and has_nothing_standing(db, id))
  }

  // It ends exactly the passes, the runs and the sign-offs that the lead has been shown.
  claim if succeeds and invariants.is_valid(old db) { confirmed.has_passes_lost(old db, db) }
  claim if succeeds and invariants.is_valid(old db) { confirmed.has_runs_lost(old db, db) }
  claim if succeeds { confirmed.has_sign_offs_lost(old db, db) }

  // Its revision keeps the lead's choice, and that list.
  claim if succeeds and revision_rules.added_revision(old db, db, id) is some(revision) {
    revision.ends_earlier_passes
        == (earlier_passes == :must_be_repeated and procedure_of(old db, id) != result.procedure)
      and confirmed.shows(revision.losses())
  }

  // `State.invariants` asks this of every change, and needs it said of this one.
  claim if succeeds and invariants.is_valid(old db) { invariants.is_valid(db) }

  saved = lookup.bench_test(db, id)
  details = change.over(TestDetails(saved))
  bench_tests.check_details(db, id, details)

  next = next_revision(saved, details, earlier_passes)
  losses = losses_to(db, id, next)
  if confirmed != Cost(db, losses, is_test_retired: details.is_retired) {
    fail calls.invalid(
      "The lab has changed since that preview, so nothing was saved. Check the new list, and confirm again."
    ).with_code("unconfirmed-cost")
  }

  var revisions = saved.revisions
  if next is some(revision) {
    signature = access.callers_signature(tx)
    Losses { outdated, interrupted, lapsed } = losses
    revisions.push(Revision { ..revision, signature, outdated, interrupted, lapsed })
    lapses.record(edit db, lapsed, Lapse { ending: :revision(id, revision.number), signature })
  }

  db.tests.put(id, BenchTest { name: details.name, revisions, is_retired: details.is_retired })

  // Of the runs opened so far, it disturbs just those that the preview goes by.
  prove if invariants.is_valid(old db) {
    every run_id: RunId {
      if db.runs.row(run_id) is some(run) {
        is_hit = next is some(revision) and impact.is_hit(old db, :revision(id, revision), run_id)
        standing.was_disturbed(db, run) == (standing.was_disturbed(old db, run) or is_hit)
      }
    }
  }

  // So each pass that a current sign-off rests on still stands.
  prove if invariants.is_valid(old db) {
    every sign_off: SignOffId {
      every run: RunId {
        if lapses.is_current(db, sign_off) and db.sign_offs.row(sign_off) is some(it) {
          if lapses.rests_on(old db, it, run) and standing.pass_stands(old db, run) {
            standing.pass_stands(db, run)
          }
        }
      }
    }
  }

  details
}
