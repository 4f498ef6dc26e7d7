// Which sign-offs are current, and which an event would end. A lapse is saved by the change that
// causes it, since a later pass or a restored prototype would hide that it had happened.
import ./records { Lapse, RobotId, RunId, SignOff, SignOffId }
import ./state { State }

pub spec fn is_current(db: State, id: SignOffId) -> Bool {
  db.sign_offs.row(id) is not none and db.lapses.row(id) is none
}

pub spec fn is_of(db: State, id: SignOffId, robot: RobotId) -> Bool {
  db.sign_offs.row(id)?.robot() == robot
}

// Gives the oldest first.
fn current(db: State) -> List<SignOffId> {
  claim every id: SignOffId { result.has(id) == is_current(db, id) }

  db.sign_offs.all().keys().filter(id => not db.lapses.has(id))
}

pub fn current_on(db: State, robots: [RobotId]) -> List<SignOffId> {
  claim every id: SignOffId {
    result.has(id)
      == (is_current(db, id) and db.sign_offs.row(id) is some(it) and robots.has(it.robot()))
  }

  current(db).filter(id => db.sign_offs.read(id, it => robots.has(it.robot())) == true)
}

// The current sign-offs that list as passed the test of any of these runs, on its prototype. It
// needn't be the run that they list, since a later pass takes its place.
pub fn resting_on(db: State, passes: [RunId]) -> List<SignOffId> {
  claim every id: SignOffId {
    result.has(id)
      == (is_current(db, id)
        and db.sign_offs.row(id) is some(it)
        and any pass in passes { rests_on(db, it, pass) })
  }

  current(db).filter(id => {
    db.sign_offs.read(id, it => passes.any(pass => rests_on(db, it, pass))) == true
  })
}

pub fn rests_on(db: State, sign_off: SignOff, id: RunId) -> Bool {
  db.runs.get(id) is some(run)
    and run.robot == sign_off.robot()
    and sign_off.lists_as_passed(run.test)
}

pub fn record(edit db: State, ids: [SignOffId], lapse: Lapse) {
  claim every id: SignOffId {
    db.lapses.row(id) == if ids.has(id) { some(lapse) } else { (old db).lapses.row(id) }
  }

  for id in ids { db.lapses.put(id, lapse) }
}
