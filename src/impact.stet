// What a planned swap, or an edit of a test, would cost in testing.
import ./invariants
import ./lapses
import ./records { Change, Losses, Revision, RobotId, Run, RunId, SignOffId, TestId }
import ./standing
import ./state { State }

// The claim on `plans.carry_out` shows that this foretells exactly what the swap does to a run.
pub fn would_disturb(db: State, changes: [Change], run: Run) -> Bool {
  changes.any(it => it.place.robot == run.robot and standing.depends_on(db, run, it.place.position))
}

pub type Proposal = swap(changes: [Change]) | revision(test: TestId, revision: Revision)

fn Proposal.hits(self, db: State, run: Run) -> Bool {
  match self {
    :swap(changes) => would_disturb(db, changes, run)
    :revision(test, revision) => run.test == test
      and (revision.ends_earlier_passes
        or revision.positions.any(it => not standing.is_untouched(db, run, it)))
  }
}

pub spec fn is_hit(db: State, proposal: Proposal, id: RunId) -> Bool {
  db.runs.row(id) is some(run) and proposal.hits(db, run)
}

// A swap ends a sign-off by touching its prototype, and a revision by way of a pass that it ends.
pub spec fn is_sign_off_hit(
  db: State,
  proposal: Proposal,
  outdated: [RunId],
  id: SignOffId,
) -> Bool {
  match proposal {
    :swap(changes) => any change in changes { lapses.is_of(db, id, change.place.robot) }
    :revision(_, _) => db.sign_offs.row(id) is some(sign_off)
      and any pass in outdated { lapses.rests_on(db, sign_off, pass) }
  }
}

spec fn is_among(db: State, id: RunId, pairings: [(RobotId, TestId)]) -> Bool {
  db.runs.row(id) is some(run) and pairings.has((run.robot, run.test))
}

pub fn losses(db: State, proposal: Proposal) -> Losses {
  claim if invariants.is_valid(db) {
    every id: RunId {
      result.outdated.has(id) == (standing.pass_stands(db, id) and is_hit(db, proposal, id))
        and result.interrupted.has(id)
          == (standing.is_under_way(db, id) and is_hit(db, proposal, id))
    }
  }

  claim every id: SignOffId {
    result.lapsed.has(id)
      == (lapses.is_current(db, id) and is_sign_off_hit(db, proposal, result.outdated, id))
  }

  outdated = outdated_passes(db, proposal)
  lapsed = match proposal {
    :swap(changes) => lapses.current_on(db, changes.map(change => change.place.robot))
    :revision(_, _) => lapses.resting_on(db, outdated)
  }

  Losses { outdated, interrupted: interrupted_runs(db, proposal), lapsed }
}

// The passes that stand now, and wouldn't if the proposal were carried out.
fn outdated_passes(db: State, proposal: Proposal) -> List<RunId> {
  claim if invariants.is_valid(db) {
    every id: RunId {
      result.has(id) == (standing.pass_stands(db, id) and is_hit(db, proposal, id))
    }
  }

  var found = List<RunId>()
  pairings = every_pairing(db)
  for done, (robot, test) in pairings {
    invariant every id: RunId {
      found.has(id)
        == (standing.pass_stands(db, id)
          and is_hit(db, proposal, id)
          and is_among(db, id, pairings[..done]))
    }

    (id, run) = standing.latest_result(db, robot, test) else continue
    if proposal.hits(db, run) and standing.judge(db, run) is :stands { found.push(id) }
  }

  found
}

// The runs that could get a result now, and couldn't if the proposal were carried out.
fn interrupted_runs(db: State, proposal: Proposal) -> List<RunId> {
  claim if invariants.is_valid(db) {
    every id: RunId {
      result.has(id) == (standing.is_under_way(db, id) and is_hit(db, proposal, id))
    }
  }

  var found = List<RunId>()
  pairings = every_pairing(db)
  for done, (robot, test) in pairings {
    invariant if invariants.is_valid(db) {
      every id: RunId {
        found.has(id)
          == (standing.is_under_way(db, id)
            and is_hit(db, proposal, id)
            and is_among(db, id, pairings[..done]))
      }
    }

    (id, run) = standing.run_under_way(db, robot, test) else continue
    if proposal.hits(db, run) { found.push(id) }
  }

  found
}

// Those that are retired count too, since they may be restored.
fn every_pairing(db: State) -> List<(RobotId, TestId)> {
  claim every robot: RobotId {
    every test: TestId {
      if db.robots.has(robot) and db.tests.has(test) { result.has((robot, test)) }
    }
  }

  tests = db.tests.all().keys()
  db.robots.all().keys().flat_map(robot => tests.map(test => (robot, test)))
}
