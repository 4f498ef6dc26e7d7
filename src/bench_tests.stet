// The bench tests, and the positions that each depends on. A lead adds them here, and edits them
// with test_edits.stet.
import calls
import server/backend { Staff, Tx, User }
import ./access
import ./lookup
import ./naming
import ./records { BenchTest, Name, PositionId, Prose, Revision, TestId }
import ./state { State }

pub data TestDetails {
  name: Name,
  positions: List<PositionId>,
  procedure: Prose = "",
  is_retired: Bool = false,
}

pub data ListedTest {
  key id: TestId,
  details: TestDetails,
  revision: Int,
  position_names: List<Text>,
}

pub fn TestDetails.new(saved: BenchTest) -> TestDetails {
  Revision { positions, procedure, .. } = saved.current()
  TestDetails { name: saved.name, positions, procedure, is_retired: saved.is_retired }
}

fn describe(db: State, id: TestId, saved: BenchTest) -> ListedTest {
  ListedTest {
    id,
    details: TestDetails(saved),
    revision: saved.current().number,
    position_names: saved.current().positions.map(it => Text(lookup.position(db, it).name)),
  }
}

pub fn listed(db: State) -> List<ListedTest> {
  claim if succeeds {
    (every it in result { db.tests.row(it.id)?.is_retired == it.details.is_retired })
      and every id: TestId {
        if db.tests.row(id) is not none {
          any it in result { it.id == id }
        }
      }
  }

  db.tests.all().to_list().map(((id, saved)) => describe(db, id, saved))
}

pub fn in_use(db: State) -> List<ListedTest> {
  claim if succeeds {
    every id: TestId {
      (any it in result { it.id == id }) == (db.tests.row(id)?.is_retired == false)
    }
  }

  listed(db).filter(it => not it.details.is_retired)
}

pub fn with_id(db: State, id: TestId) -> ListedTest { describe(db, id, lookup.bench_test(db, id)) }

export query list(_: User, db: State) -> List<ListedTest> { listed(db) }

export query one(_: User, db: State, id: TestId) -> ListedTest { with_id(db, id) }

// A position that the lead chose and the server lost would leave passes standing after its swap.
pub spec fn has_positions(db: State, id: TestId, positions: [PositionId]) -> Bool {
  positions.size > 0 and db.tests.row(id) is some(saved) and saved.current().positions == positions
}

export mutation add(_: Staff, edit db: State, edit tx: Tx, details: TestDetails) {
  claim if succeeds {
    has_positions(db, TestId(db.tests.size()), details.positions)
  }

  id = TestId(db.tests.size() + 1)
  check_details(db, id, details)
  TestDetails { name, positions, procedure, is_retired } = details
  first = Revision { number: 1, procedure, positions, signature: access.callers_signature(tx) }
  db.tests.insert(id, BenchTest { name, revisions: [first], is_retired })
}

pub fn check_details(db: State, id: TestId, details: TestDetails) {
  others = listed(db).filter(it => it.id != id)
  naming.check(details.name, others.map(it => Text(it.details.name)))

  // No swap could ever put such a test's pass out of date.
  if details.positions.is_empty() {
    fail calls.invalid("Choose at least one position.", field: "positions")
  }

  if Set.of(details.positions).size != details.positions.size {
    fail calls.invalid("Choose each position only once.", field: "positions")
  }

  for position in details.positions.map(it => lookup.position(db, it)) {
    if position.is_retired and not details.is_retired {
      fail calls.invalid("The position “{position.name}” has been retired.", field: "positions")
    }
  }
}
