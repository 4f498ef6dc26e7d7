// Finds the rows that a call names, or tells the caller that there's none.
import calls
import ./records {
  BenchTest, Part, Position, PositionId, Revision, Robot, RobotId, Run, RunId, SignOff, SignOffId,
  Swap, SwapId, TestId,
}
import ./state { State }

pub fn robot(db: State, id: RobotId) -> Robot {
  db.robots.get(id) else fail calls.not_found("There's no such prototype.")
}

pub fn position(db: State, id: PositionId) -> Position {
  db.positions.get(id) else fail calls.not_found("There's no such position.")
}

pub fn bench_test(db: State, id: TestId) -> BenchTest {
  db.tests.get(id) else fail calls.not_found("There's no such test.")
}

pub fn part(db: State, serial: Str) -> Part {
  db.parts.get(serial) else fail calls.not_found("No part has that serial number.")
}

pub fn swap(db: State, id: SwapId) -> Swap {
  db.swaps.get(id) else fail calls.not_found("There's no such swap.")
}

pub fn run(db: State, id: RunId) -> Run {
  db.runs.get(id) else fail calls.not_found("There's no such run.")
}

pub fn sign_off(db: State, id: SignOffId) -> SignOff {
  db.sign_offs.get(id) else fail calls.not_found("There's no such sign-off.")
}

pub fn revision(db: State, test: TestId, number: Int) -> Revision {
  revisions = bench_test(db, test).revisions
  revisions.first_where(it => it.number == number) else panic("revisions are kept")
}
