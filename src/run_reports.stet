// Runs, as the page shows them.
import fields
import server/backend { User }
import ./access
import ./account { Signed }
import ./builds { ThenAndNow }
import ./causes { Cause }
import ./corrections { Notes }
import ./lookup
import ./positions
import ./records { RobotId, Run, RunId, TestId, Verdict }
import ./standing
import ./state { State }

pub table RunStatus | label: Str {
  under_way         | "Under way"
  interrupted       | "Interrupted"
  abandoned         | "Abandoned"
  stands            | "Pass stands"
  out_of_date       | "Out of date"
  failed            | "Failed"
  superseded        | "Superseded"
  withdrawn         | "Withdrawn"
}

pub spec fn RunStatus.is_right(self, db: State, id: RunId) -> Bool {
  (self is :stands) == standing.pass_stands(db, id)
    and (self is :out_of_date) == standing.pass_is_out_of_date(db, id)
    and (self is :failed) == standing.fail_stands(db, id)
    and (self is :under_way) == standing.is_under_way(db, id)
}

fn status_of(db: State, id: RunId, run: Run) -> RunStatus {
  claim if db.runs.row(id) == run { result.is_right(db, id) }

  match run.stage {
    :open => if standing.is_undisturbed(db, run) { :under_way } else { :interrupted }
    :abandoned(_) => :abandoned
    :withdrawn(_, _) => :withdrawn
    :finished(_) if standing.has_later_result(db, id, run) => :superseded
    :finished(entry) if entry.verdict is :fail => :failed
    :finished(_) => if standing.judge(db, run) is :stands { :stands } else { :out_of_date }
  }
}

fn tested_parts(db: State, run: Run) -> List<ThenAndNow> {
  relevant = positions.listed(db).filter(it => standing.depends_on(db, run, it.id))
  relevant.map(it => ThenAndNow(db, run.robot, it, run.last_swap))
}

// Something that a person did to a run, with what they wrote about it.
pub type Deed =
  | opened
  | finished(verdict: Verdict, notes: Text)
  | corrected(notes: Text, reason: Text)
  | abandoned
  | withdrawn(reason: Text)

pub data Event { deed: Deed, by: Signed }

spec fn has_each_wording(db: State, id: RunId, record: [Event]) -> Bool {
  (if db.runs.row(id)?.entry() is some(entry) {
    any event in record {
      event.deed is :finished(_, notes)
        and notes == entry.notes
        and event.by.at == entry.signature.at
    }
  })
    and every number: Int {
      if db.corrections.row((id, number)) is some(it) {
        any event in record {
          event.deed is :corrected(notes, reason)
            and (notes, reason, event.by.at) == (it.notes, it.reason, it.signature.at)
        }
      }
    }
}

fn events(db: State, id: RunId, run: Run) -> List<Event> {
  claim if db.runs.row(id) == run { has_each_wording(db, id, result) }

  var found: List<Event> = [Event { deed: :opened, by: Signed(db, run.opened) }]
  if run.entry() is some(it) {
    found.push(Event { deed: :finished(it.verdict, it.notes), by: Signed(db, it.signature) })
  }

  found.extend(corrections.of_run(db, id).map(it => {
    Event { deed: :corrected(it.notes, it.reason), by: Signed(db, it.signature) }
  }))

  match run.stage {
    :abandoned(signature) => found.push(Event { deed: :abandoned, by: Signed(db, signature) })
    :withdrawn(_, it) =>
      found.push(Event { deed: :withdrawn(it.reason), by: Signed(db, it.signature) })
    :open | :finished(_) => {}
  }

  found
}

pub data ListedRun {
  key id: RunId,
  robot_id: RobotId,
  robot: Text,
  test_id: TestId,
  test: Text,
  opened: Signed,
  verdict: Verdict?,
  status: RunStatus,
}

pub ListedRun is fields.Fields

pub fn ListedRun.new(db: State, id: RunId, run: Run) -> ListedRun {
  claim if succeeds and db.runs.row(id) == run {
    result.id == id and result.status.is_right(db, id)
  }

  ListedRun {
    id,
    robot_id: run.robot,
    robot: lookup.robot(db, run.robot).name,
    test_id: run.test,
    test: lookup.bench_test(db, run.test).name,
    opened: Signed(db, run.opened),
    verdict: run.entry()?.verdict,
    status: status_of(db, id, run),
  }
}

pub data RunReport {
  run: ListedRun,
  revision: Int,
  procedure: Text,
  parts: List<ThenAndNow>,
  causes: List<Cause>,
  notes: Notes?,  // as they now read, if it has a result
  events: List<Event>,
  is_retired: Bool,  // its test or its prototype
  may_finish: Bool,
  may_abandon: Bool,
  may_withdraw: Bool,
  may_correct: Bool,
}

export query one(user: User, db: State, id: RunId) -> RunReport {
  claim if succeeds { result.run.id == id and result.run.status.is_right(db, id) }
  claim if succeeds {
    has_each_wording(db, id, result.events)
      and if result.notes is some(notes) {
        corrections.are_current(db, id, notes)
      } else {
        db.runs.row(id)?.entry() is none
      }
  }

  run = lookup.run(db, id)
  may_undo = access.may_undo(user.id, user.role, run)
  RunReport {
    run: ListedRun(db, id, run),
    revision: run.revision,
    procedure: lookup.revision(db, run.test, run.revision).procedure,
    parts: tested_parts(db, run),
    causes: causes.since(db, id, run),
    notes: if run.entry() is not none { corrections.notes_now(db, id) } else { none },
    events: events(db, id, run),
    is_retired: standing.is_retired(db, run),
    may_finish: run.stage is :open and access.may_finish(user.id, user.role, run),
    may_abandon: run.stage is :open and may_undo,
    may_withdraw: run.stage is :finished(_) and may_undo,
    may_correct: run.stage is :finished(_) and access.may_correct(user.id, user.role, run),
  }
}

// The runs that have neither a result nor been abandoned, including those that were interrupted.
export query still_open(_: User, db: State) -> List<ListedRun> {
  claim if succeeds {
    every run in result { run.status.is_right(db, run.id) }
  }

  db.runs.all_by(it => it.open).to_list().map(((id, run)) => ListedRun(db, id, run))
}
