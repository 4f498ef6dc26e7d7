// The rules about sign-offs and their lapses.
import server/saved_state { Tx }
import ../access
import ../account
import ../invariants
import ../lapses
import ../records { Ending, Place, PositionId, RobotId, Run, RunId, SignOff, SignOffId, TestId }
import ../standing
import ../state { State }
import ../statements

pub fn enforce(before: State, after: State, edit tx: Tx) {
  are_sign_offs_kept = only_adds_signed_sign_offs(before, after, tx)
  kept_sign_offs =
    tx.keeps_rule("a sign-off is signed by a lead, and never changes", are_sign_offs_kept)
  proved require kept_sign_offs

  are_sign_offs_fair = only_adds_fair_sign_offs(before, after)
  tx.guard_rule("a sign-off is true, and waives what hasn't passed", are_sign_offs_fair)
  if not tx.skips_proof {
    proved require new_sign_offs_are_true(before, after)
  }

  are_lapses_kept = only_adds_signed_lapses(before, after, tx)
  kept_lapses =
    tx.keeps_rule("a lapse is signed by whoever caused it, and is for good", are_lapses_kept)
  proved require kept_lapses

  are_lapses_caused = gives_each_lapse_its_cause(before, after, tx)
  tx.guard_rule("a sign-off lapses only for an event that ends it", are_lapses_caused)
  if not tx.skips_proof {
    proved require if invariants.is_valid(before) { are_lapses_caused }
    proved require misses_no_lapse(before, after)
  }
}

fn only_adds_signed_sign_offs(before: State, after: State, tx: Tx) -> Bool {
  after.sign_offs.all_changes(before.sign_offs, (id, old_sign_off, new_sign_off) => {
    old_sign_off is none
      and new_sign_off is some(sign_off)
      and Int(id) == before.sign_offs.size() + 1
      and access.is_lead(tx.role)
      and access.is_callers(sign_off.signature, tx)
      and sign_off.signer == account.name_of(before, tx.user_id)
      and sign_off.last_swap == before.last_swap()
  })
}

fn only_adds_fair_sign_offs(before: State, after: State) -> Bool {
  after.sign_offs.all_changes(before.sign_offs, (_, _, new_sign_off) => {
    sign_off = new_sign_off else return true
    statement = statements.of_robot(after, sign_off.statement.robot) catch _ { return false }
    sign_off.statement == statement
      and statements.obstacle(after, statement) is none
      and statements.fault_in_waivers(statement, sign_off.waivers) is none
  })
}

// This says what the rule above is for, without going by the code that writes a draft.
spec fn new_sign_offs_are_true(before: State, after: State) -> Bool {
  every id: SignOffId {
    if before.sign_offs.row(id) is none and after.sign_offs.row(id) is some(sign_off) {
      statements.is_true(before, sign_off.statement)
        and statements.can_be_signed(before, sign_off.statement)
        and statements.are_just_the_waivers(sign_off.statement, sign_off.waivers)
    }
  }
}

fn only_adds_signed_lapses(before: State, after: State, tx: Tx) -> Bool {
  after.lapses.all_changes(before.lapses, (id, old_lapse, new_lapse) => {
    old_lapse is none
      and new_lapse is some(lapse)
      and before.sign_offs.has(id)
      and access.is_callers(lapse.signature, tx)
  })
}

fn gives_each_lapse_its_cause(before: State, after: State, tx: Tx) -> Bool {
  after.lapses.all_changes(before.lapses, (id, _, new_lapse) => {
    (some(lapse), some(sign_off)) = (new_lapse, before.sign_offs.get(id)) else return true
    is_ended_by(before, after, tx, sign_off, lapse.ending)
  })
}

// Whether the event is part of this change, and is one that ends the sign-off.
fn is_ended_by(before: State, after: State, tx: Tx, sign_off: SignOff, ending: Ending) -> Bool {
  robot = sign_off.robot()
  match ending {
    :swap(id) => not before.swaps.has(id)
      and after.swaps.get(id) is some(swap)
      and swap.changes.any(it => it.place.robot == robot)
    :revision(test, number) => before.tests.get(test)?.current().number != number
      and after.tests.get(test)?.current().number == number
      and has_lost_pass(after, sign_off, test)
    :failure(id) => moved_run(before, after, id) is some(run)
      and run.robot == robot
      and run.stage is :finished(entry)
      and entry.verdict is :fail
    :withdrawal(id) => moved_run(before, after, id) is some(run)
      and run.robot == robot
      and run.stage is :withdrawn(_, _)
      and has_lost_pass(after, sign_off, run.test)
    :retirement => after.robots.get(robot)?.is_retired == true
    :revocation(_) => access.is_lead(tx.role)
  }
}

fn moved_run(before: State, after: State, id: RunId) -> Run? {
  run = try after.runs.get(id)
  if before.runs.get(id)?.stage == run.stage { none } else { run }
}

fn has_lost_pass(db: State, sign_off: SignOff, test: TestId) -> Bool {
  sign_off.lists_as_passed(test) and not standing.has_standing_pass(db, sign_off.robot(), test)
}

// No sign-off outlasts a touch or a fail. `invariants.is_valid` says that none outlasts a pass that
// it lists, or its prototype's retirement.
spec fn misses_no_lapse(before: State, after: State) -> Bool {
  every id: SignOffId {
    if lapses.is_current(after, id) and before.sign_offs.row(id) is some(sign_off) {
      is_untouched(before, after, sign_off.robot())
        and has_no_new_fail(before, after, sign_off.robot())
    }
  }
}

spec fn is_untouched(before: State, after: State, robot: RobotId) -> Bool {
  every position: PositionId {
    after.history(Place { robot, position }) == before.history(Place { robot, position })
  }
}

spec fn has_no_new_fail(before: State, after: State, robot: RobotId) -> Bool {
  every id: RunId {
    if after.runs.row(id) is some(run) and run.robot == robot and run.entry()?.verdict == :fail {
      before.runs.row(id)?.entry() == run.entry()
    }
  }
}
