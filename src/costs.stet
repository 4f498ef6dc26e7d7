// What a swap or an edit of a test costs, as its preview and its entry show it.
import ./account
import ./impact { Proposal }
import ./lapses
import ./lookup
import ./records { Losses, RunId, SignOffId }
import ./standing
import ./state { State }

// A pass that's put out of date, or a run that's interrupted. It's retired if its test or its
// prototype is.
pub data AffectedRun { key id: RunId, robot: Text, test: Text, engineer: Text, is_retired: Bool }

fn AffectedRun.new(db: State, id: RunId, is_test_retired: Bool?) -> AffectedRun {
  claim if succeeds {
    result.id == id
      and db.runs.row(id) is some(it)
      and result.is_retired
        == if is_test_retired is some(as_edited) {
          as_edited or db.robots.row(it.robot)?.is_retired == true
        } else {
          standing.is_retired(db, it)
        }
  }

  run = lookup.run(db, id)
  (robot, bench_test) = (lookup.robot(db, run.robot), lookup.bench_test(db, run.test))
  AffectedRun {
    id,
    robot: robot.name,
    test: bench_test.name,
    engineer: account.name_of(db, run.opened.user_id),
    is_retired: robot.is_retired or (is_test_retired else bench_test.is_retired),
  }
}

// A sign-off that's ended.
pub data AffectedSignOff { key id: SignOffId, robot: Text, purpose: Text }

fn AffectedSignOff.new(db: State, id: SignOffId) -> AffectedSignOff {
  claim if succeeds {
    result.id == id and db.sign_offs.row(id)?.purpose == result.purpose
  }

  sign_off = lookup.sign_off(db, id)
  AffectedSignOff { id, robot: lookup.robot(db, sign_off.robot()).name, purpose: sign_off.purpose }
}

pub data Cost {
  outdated: List<AffectedRun> = [],
  interrupted: List<AffectedRun> = [],
  lapsed: List<AffectedSignOff> = [],
}

// Whether it has just those passes, runs and sign-offs, in their order.
pub spec fn Cost.shows(self, losses: Losses) -> Bool {
  losses.outdated == @outdated.map(run => run.id)
    and losses.interrupted == @interrupted.map(run => run.id)
    and losses.lapsed == @lapsed.map(sign_off => sign_off.id)
}

// An edit may retire or restore its test, so its preview passes how it would leave it.
pub fn Cost.new(db: State, losses: Losses, is_test_retired: Bool? = none) -> Cost {
  claim if succeeds { result.shows(losses) }

  Cost {
    outdated: losses.outdated.map(id => AffectedRun(db, id, is_test_retired)),
    interrupted: losses.interrupted.map(id => AffectedRun(db, id, is_test_retired)),
    lapsed: losses.lapsed.map(id => AffectedSignOff(db, id)),
  }
}

// ## In an entry

// `repeated` has those of the lost passes whose tests have been run again since.
pub data LoggedCost { cost: Cost, repeated: Set<RunId> }

pub spec fn LoggedCost.is_right(self, db: State, saved: Losses) -> Bool {
  @cost.shows(saved) and every id in saved.outdated {
    db.runs.has(id) and @repeated.has(id) == has_a_repeat(db, id)
  }
}

spec fn has_a_repeat(db: State, id: RunId) -> Bool {
  db.runs.row(id) is some(lost) and standing.has_a_repeat(db, id, lost)
}

pub fn LoggedCost.new(db: State, saved: Losses) -> LoggedCost {
  claim if succeeds { result.is_right(db, saved) }

  var repeated = Set<RunId>()
  for done, id in saved.outdated {
    invariant every it in repeated { has_a_repeat(db, it) }
    invariant every it in saved.outdated[..done] {
      db.runs.has(it) and repeated.has(it) == has_a_repeat(db, it)
    }

    if standing.is_repeated(db, id, lookup.run(db, id)) { _ = repeated.add(id) }
  }

  LoggedCost { cost: Cost(db, saved), repeated }
}

// ## What's claimed of a preview

spec fn lists(runs: [AffectedRun], id: RunId) -> Bool {
  any run in runs { run.id == id }
}

spec fn lists_sign_off(sign_offs: [AffectedSignOff], id: SignOffId) -> Bool {
  any sign_off in sign_offs { sign_off.id == id }
}

// Whether it lists just the passes and the runs that the proposal would end.
pub spec fn Cost.foretells_runs(self, db: State, proposal: Proposal) -> Bool {
  every id: RunId {
    is_hit = impact.is_hit(db, proposal, id)
    lists(@outdated, id) == (standing.pass_stands(db, id) and is_hit)
      and lists(@interrupted, id) == (standing.is_under_way(db, id) and is_hit)
  }
}

pub spec fn Cost.foretells_lapses(self, db: State, proposal: Proposal) -> Bool {
  every id: SignOffId {
    is_hit = impact.is_sign_off_hit(db, proposal, @outdated.map(run => run.id), id)
    lists_sign_off(@lapsed, id) == (lapses.is_current(db, id) and is_hit)
  }
}

// These three say whether it lists just what a change did end, without going by any proposal.
pub spec fn Cost.has_passes_lost(self, before: State, after: State) -> Bool {
  every id: RunId {
    lists(@outdated, id)
      == (standing.pass_stands(before, id) and not standing.pass_stands(after, id))
  }
}

pub spec fn Cost.has_runs_lost(self, before: State, after: State) -> Bool {
  every id: RunId {
    lists(@interrupted, id)
      == (standing.is_under_way(before, id) and not standing.is_under_way(after, id))
  }
}

pub spec fn Cost.has_sign_offs_lost(self, before: State, after: State) -> Bool {
  every id: SignOffId {
    lists_sign_off(@lapsed, id)
      == (lapses.is_current(before, id) and not lapses.is_current(after, id))
  }
}
