// The bench tests, and the positions that each depends on. A lead lists them.
import calls { Edit }
import server/backend { Staff, Tx, User }
import ./access
import ./costs { Cost }
import ./impact
import ./invariants
import ./lapses
import ./lookup
import ./naming
import ./records {
  BenchTest, Lapse, Losses, Name, PositionId, Prose, Revision, RunId, SignOffId, TestId,
}
import ./rules
import ./standing
import ./state { State }

pub data TestDetails {
  name: Name,
  positions: List<PositionId>,
  procedure: Prose = "",
  is_retired: Bool = false,
}

// What the lead says of a new procedure.
pub table EarlierPasses | label: Str {
  still_count           | "Earlier passes still count"
  must_be_repeated      | "Earlier passes must be repeated"
}

pub data ListedTest {
  key id: TestId,
  details: TestDetails,
  revision: Int,
  position_names: List<Text>,
}

fn TestDetails.new(saved: BenchTest) -> TestDetails {
  Revision { positions, procedure, .. } = saved.current()
  TestDetails { name: saved.name, positions, procedure, is_retired: saved.is_retired }
}

fn describe(db: State, id: TestId, saved: BenchTest) -> ListedTest {
  ListedTest {
    id,
    details: TestDetails(saved),
    revision: saved.current().number,
    position_names: saved.current().positions.map(it => Text(lookup.position(db, it).name)),
  }
}

pub fn listed(db: State) -> List<ListedTest> {
  claim if succeeds {
    (every it in result { db.tests.row(it.id)?.is_retired == it.details.is_retired })
      and every id: TestId {
        if db.tests.row(id) is not none {
          any it in result { it.id == id }
        }
      }
  }

  db.tests.all().to_list().map(((id, saved)) => describe(db, id, saved))
}

pub fn in_use(db: State) -> List<ListedTest> {
  claim if succeeds {
    every id: TestId {
      (any it in result { it.id == id }) == (db.tests.row(id)?.is_retired == false)
    }
  }

  listed(db).filter(it => not it.details.is_retired)
}

pub fn with_id(db: State, id: TestId) -> ListedTest { describe(db, id, lookup.bench_test(db, id)) }

export query list(_: User, db: State) -> List<ListedTest> { listed(db) }

export query one(_: User, db: State, id: TestId) -> ListedTest { with_id(db, id) }

// A position that the lead chose and the server lost would leave passes standing after its swap.
spec fn lists(db: State, id: TestId, positions: [PositionId]) -> Bool {
  positions.size > 0 and db.tests.row(id) is some(saved) and saved.current().positions == positions
}

export mutation add(_: Staff, edit db: State, edit tx: Tx, details: TestDetails) {
  claim if succeeds { lists(db, TestId(db.tests.size()), details.positions) }

  id = TestId(db.tests.size() + 1)
  check_details(db, id, details)
  TestDetails { name, positions, procedure, is_retired } = details
  first = Revision { number: 1, procedure, positions, signature: access.sign(tx) }
  db.tests.insert(id, BenchTest { name, revisions: [first], is_retired })
}

spec fn procedure_of(db: State, id: TestId) -> Prose? { db.tests.row(id)?.current().procedure }

spec fn has_nothing_standing(db: State, test: TestId) -> Bool {
  every id: RunId {
    if db.runs.row(id)?.test == test {
      not standing.pass_stands(db, id) and not standing.is_under_way(db, id)
    }
  }
}

// An edit that adds no revision ends nothing.
fn losses_to(db: State, test: TestId, next: Revision?) -> Losses {
  impact.losses(db, :revision(test, next else return Losses {}))
}

export query preview(
  _: Staff,
  db: State,
  id: TestId,
  details: TestDetails,
  earlier_passes: EarlierPasses?,
) -> Cost {
  claim if succeeds {
    db.tests.row(id) is some(was)
      and next_revision(was, details, earlier_passes) returns next
      and if next is some(revision) {
        result.foretells_lapses(db, :revision(id, revision))
          and if invariants.is_valid(db) { result.foretells_runs(db, :revision(id, revision)) }
      } else {
        result == Cost {}
      }
  }

  saved = lookup.bench_test(db, id)
  check_details(db, id, details)
  losses = losses_to(db, id, next_revision(saved, details, earlier_passes))
  Cost(db, losses, is_test_retired: details.is_retired)
}

// `confirmed` is the preview that the lead went by. An edit that costs nothing needs none.
export mutation update(
  _: Staff,
  edit db: State,
  edit tx: Tx,
  id: TestId,
  change: Edit<TestDetails>,
  earlier_passes: EarlierPasses? = none,
  confirmed: Cost = Cost {},
) -> TestDetails {
  claim if succeeds {
    lists(db, id, result.positions) and procedure_of(db, id) == result.procedure
  }

  // Nothing from before a new procedure counts under it, unless the lead has said that it may.
  claim if succeeds and invariants.is_valid(old db) {
    procedure_of(db, id) == procedure_of(old db, id)
      or earlier_passes == :still_count
      or (earlier_passes == :must_be_repeated and has_nothing_standing(db, id))
  }

  // It ends exactly the passes, the runs and the sign-offs that the lead has been shown.
  claim if succeeds and invariants.is_valid(old db) { confirmed.has_passes_lost(old db, db) }
  claim if succeeds and invariants.is_valid(old db) { confirmed.has_runs_lost(old db, db) }
  claim if succeeds { confirmed.has_sign_offs_lost(old db, db) }

  // Its revision keeps the lead's choice, and that list.
  claim if succeeds and rules.added_revision(old db, db, id) is some(revision) {
    revision.ends_earlier_passes
        == (earlier_passes == :must_be_repeated and procedure_of(old db, id) != result.procedure)
      and confirmed.shows(revision.losses())
  }

  // `State.invariants` asks this of every change, and needs it said of this one.
  claim if succeeds and invariants.is_valid(old db) { invariants.is_valid(db) }

  saved = lookup.bench_test(db, id)
  details = change.over(TestDetails(saved))
  check_details(db, id, details)

  next = next_revision(saved, details, earlier_passes)
  losses = losses_to(db, id, next)
  if confirmed != Cost(db, losses, is_test_retired: details.is_retired) {
    fail calls.invalid(
      "The lab has changed since that preview, so nothing was saved. Check the new list, and confirm again."
    ).with_code("unconfirmed-cost")
  }

  var revisions = saved.revisions
  if next is some(revision) {
    signature = access.sign(tx)
    Losses { outdated, interrupted, lapsed } = losses
    revisions.push(Revision { ..revision, signature, outdated, interrupted, lapsed })
    lapses.record(edit db, lapsed, Lapse { ending: :revision(id, revision.number), signature })
  }

  db.tests.put(id, BenchTest { name: details.name, revisions, is_retired: details.is_retired })

  // Of the runs opened so far, it disturbs just those that the preview goes by.
  prove if invariants.is_valid(old db) {
    every run_id: RunId {
      if db.runs.row(run_id) is some(run) {
        is_hit = next is some(revision) and impact.is_hit(old db, :revision(id, revision), run_id)
        standing.was_disturbed(db, run) == (standing.was_disturbed(old db, run) or is_hit)
      }
    }
  }

  // So each pass that a current sign-off rests on still stands.
  prove if invariants.is_valid(old db) {
    every sign_off: SignOffId {
      every run: RunId {
        if lapses.is_current(db, sign_off) and db.sign_offs.row(sign_off) is some(it) {
          if lapses.rests_on(old db, it, run) and standing.pass_stands(old db, run) {
            standing.pass_stands(db, run)
          }
        }
      }
    }
  }

  details
}

// This is none if the edit leaves the procedure and the positions as they are.
fn next_revision(
  saved: BenchTest,
  details: TestDetails,
  earlier_passes: EarlierPasses?,
) -> Revision? {
  TestDetails { positions, procedure, .. } = details
  current = saved.current()
  is_new_procedure = procedure != current.procedure
  if not is_new_procedure and positions == current.positions { return none }
  if is_new_procedure and earlier_passes is none {
    fail calls.invalid("Choose whether earlier passes still count.", field: "earlier_passes")
  }

  ends_earlier_passes = is_new_procedure and earlier_passes == :must_be_repeated
  Revision { number: current.number + 1, procedure, positions, ends_earlier_passes }
}

fn check_details(db: State, id: TestId, details: TestDetails) {
  others = listed(db).filter(it => it.id != id)
  naming.check(details.name, others.map(it => Text(it.details.name)))

  // No swap could ever put such a test's pass out of date.
  if details.positions.is_empty() {
    fail calls.invalid("Choose at least one position.", field: "positions")
  }

  if Set.of(details.positions).size != details.positions.size {
    fail calls.invalid("Choose each position only once.", field: "positions")
  }

  for position in details.positions.map(it => lookup.position(db, it)) {
    if position.is_retired and not details.is_retired {
      fail calls.invalid("The position “{position.name}” has been retired.", field: "positions")
    }
  }
}
