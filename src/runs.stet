// Opening a run of a test, ending it, and correcting its notes.
import calls { Edit }
import server/backend { Tx }
import ./access
import ./account
import ./causes
import ./corrections { Notes }
import ./invariants
import ./lapses
import ./lookup
import ./records {
  Correction, Entry, Lapse, NewReason, Place, Prose, RobotId, Run, RunId, TestId, Verdict,
  Withdrawal,
}
import ./standing
import ./state { State }

// The server notes the newest swap itself, so a caller can't claim to have opened the test later.
export mutation open(edit db: State, edit tx: Tx, robot: RobotId, test: TestId) -> RunId {
  claim if succeeds {
    standing.is_run_of(db, result, robot, test)
      and db.runs.row(result)?.opened.user_id == tx.user_id
  }

  opened = access.callers_signature(tx)
  if standing.run_under_way(db, robot, test) is some((id, run)) {
    if run.opened.user_id == tx.user_id { return id }
    fail calls.invalid(
      "{account.name_of(db, run.opened.user_id)} is already running this test on this prototype."
    )
  }

  check_can_run(db, robot, test)
  revision = lookup.bench_test(db, test).current().number
  id = RunId(db.runs.size() + 1)
  db.runs.insert(id, Run { robot, test, opened, revision, last_swap: db.last_swap() })
  id
}

fn check_can_run(db: State, robot_id: RobotId, test_id: TestId) {
  claim if succeeds { db.robots.has(robot_id) }

  (robot, bench_test) = (lookup.robot(db, robot_id), lookup.bench_test(db, test_id))
  if robot.is_retired { fail calls.invalid("{robot.name} has been retired.") }
  if bench_test.is_retired { fail calls.invalid("This test has been retired.") }

  for position in bench_test.current().positions {
    if db.serial_at(Place { robot: robot_id, position }) is none {
      name = lookup.position(db, position).name
      fail calls.invalid("This test depends on “{name}”, which is empty on {robot.name}.")
    }
  }
}

export mutation finish(edit db: State, edit tx: Tx, id: RunId, verdict: Verdict, notes: Prose) {
  spec is_callers =
    old (db.runs.row(id)?.opened.user_id == tx.user_id and access.may_record(tx.role))
  claim succeeds == (is_callers and standing.is_under_way(old db, id))
  claim if succeeds {
    db.runs.row(id)?.stage is some(:finished(entry))
      and entry.verdict == verdict
      and entry.notes == notes
  }

  // Otherwise the overview could go on showing an earlier pass after a fail.
  claim if succeeds and invariants.is_valid(old db) {
    db.runs.row(id) is some(it)
      and standing.is_latest_result(db, id, it.robot, it.test)
      and standing.pass_stands(db, id) == (verdict is :pass)
  }

  signature = access.callers_signature(tx)
  run = access.run_to_finish(db, tx, id)
  check_takes_a_result(db, id, run)
  db.runs.put(id, Run { ..run, stage: :finished(Entry { signature, verdict, notes }) })
  if verdict is :fail {
    lapses.record(edit db, lapses.current_on(db, [run.robot]), Lapse {
      ending: :failure(id),
      signature,
    })
  }
}

// The rules would hold if every result were refused, so this claims exactly when one is taken.
fn check_takes_a_result(db: State, id: RunId, run: Run) {
  claim succeeds == (run.stage is :open and not standing.was_disturbed(db, run))

  check_is_open(run)
  if not standing.is_undisturbed(db, run) { fail calls.invalid(explain_refusal(db, id, run)) }
}

fn explain_refusal(db: State, id: RunId, run: Run) -> Text {
  cause = causes.since(db, id, run).first() else panic("a disturbed run has a cause")
  deed = match cause {
    :touched(position, swap) => {
      name = account.name_of(db, lookup.swap(db, swap).signature.user_id)
      "{name} touched “{position}” in swap {swap}"
    }
    :added(position, number) =>
      "{author(db, run, number)} added “{position}” in revision {number}, and that was touched"
    :new_procedure(number) => "{author(db, run, number)} changed the procedure in revision {number}"
  }

  advice = if standing.is_retired(db, run) { "" } else { " Run it again." }
  "This result was refused, because {deed} after you opened the test.{advice}"
}

fn author(db: State, run: Run, revision: Int) -> Text {
  signature = lookup.revision(db, run.test, revision).signature else return "a lead"
  account.name_of(db, signature.user_id)
}

fn check_is_open(run: Run) {
  if run.stage is :abandoned(_) { fail calls.invalid("This run has been abandoned.") }
  if run.stage is not :open { fail calls.invalid("This run already has a result.") }
}

export mutation abandon(edit db: State, edit tx: Tx, id: RunId) {
  signature = access.callers_signature(tx)
  run = access.run_to_undo(db, tx, id)
  check_is_open(run)
  db.runs.put(id, Run { ..run, stage: :abandoned(signature) })
}

export mutation withdraw(edit db: State, edit tx: Tx, id: RunId, reason: NewReason) {
  claim if succeeds { db.runs.row(id)?.stage is some(:withdrawn(_, _)) }

  signature = access.callers_signature(tx)
  run = access.run_to_undo(db, tx, id)
  :finished(entry) = run.stage else fail calls.invalid("This run has no result left to withdraw.")
  db.runs.put(id, Run { ..run, stage: :withdrawn(entry, Withdrawal { signature, reason }) })
  if not standing.has_later_result(db, id, run) {
    lapses.record(edit db, lapses.resting_on(db, [id]), Lapse {
      ending: :withdrawal(id),
      signature,
    })
  }
}

export mutation correct(
  edit db: State,
  edit tx: Tx,
  id: RunId,
  change: Edit<Prose>,
  reason: NewReason,
) -> Prose {
  claim if succeeds {
    corrections.are_current(db, id, Notes { words: result, corrected_at: some(tx.now) })
  }

  signature = access.callers_signature(tx)
  run = access.run_to_correct(db, tx, id)
  if run.stage is :withdrawn(_, _) { fail calls.invalid("A withdrawn result can't be corrected.") }

  saved = corrections.notes_now(db, id).words
  notes = change.over(saved)
  if notes == saved { fail calls.invalid("The notes haven't changed.") }
  number = corrections.next_number(db, id)
  db.corrections.insert((id, number), Correction { signature, notes, reason })
  prove corrections.is_latest(db, id, number)
  notes
}
