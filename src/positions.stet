// The positions in the robot's design, which a lead lists.
import calls { Edit }
import server/backend { Staff, User }
import ./lookup
import ./naming
import ./records { Kind, Name, Place, Position, PositionId, RobotId }
import ./state { State }

pub data PositionDetails { name: Name, kind: Kind, is_retired: Bool = false }
pub data ListedPosition { key id: PositionId, position: PositionDetails }

fn PositionDetails.new(position: Position) -> PositionDetails {
  PositionDetails { name: position.name, kind: position.kind, is_retired: position.is_retired }
}

fn PositionDetails.to_row(self) -> Position {
  Position { name: @name, kind: @kind, is_retired: @is_retired }
}

pub fn listed(db: State) -> List<ListedPosition> {
  db.positions.all()
    .map(row => ListedPosition { id: row.key(), position: PositionDetails(row.value()) })
}

export query list(_: User, db: State) -> List<ListedPosition> { listed(db) }

export mutation add(_: Staff, edit db: State, position: PositionDetails) {
  id = PositionId(db.positions.size() + 1)
  check_name(db, id, position.name)
  db.positions.insert(id, position.to_row())
}

export mutation update(
  _: Staff,
  edit db: State,
  id: PositionId,
  change: Edit<PositionDetails>,
) -> PositionDetails {
  saved = lookup.position(db, id)
  position = change.over(PositionDetails(saved))
  check_name(db, id, position.name)
  if position.is_retired or position.kind != saved.kind { check_empty_everywhere(db, id) }
  if position.is_retired { check_no_test_needs(db, id) }
  db.positions.put(id, position.to_row())
  position
}

fn check_name(db: State, id: PositionId, name: Str) {
  naming.check(name, listed(db).filter(it => it.id != id).map(it => Text(it.position.name)))
}

fn check_empty_everywhere(db: State, position: PositionId) {
  claim if succeeds {
    every robot: RobotId {
      if db.robots.has(robot) { db.serial_at(Place { robot, position }) is none }
    }
  }

  for (robot, holder) in db.robots.all().to_list() {
    serial = db.serial_at(Place { robot, position }) else continue
    fail calls.invalid("{holder.name} still has {serial} in this position. Take it out first.")
  }
}

fn check_no_test_needs(db: State, position: PositionId) {
  for bench_test in db.tests.all().values() {
    if not bench_test.is_retired and bench_test.current().positions.has(position) {
      fail calls.invalid("The test “{bench_test.name}” still depends on this position.")
    }
  }
}
