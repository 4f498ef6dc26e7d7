// What a result's notes say, after any corrections.
import ./lookup
import ./records { Correction, Prose, RunId }
import ./state { State }

// One wording of a result's notes. The first has no `corrected_at`.
pub data Notes { words: Prose, corrected_at: Moment? = none }

// The first notes have no correction's number.
pub spec fn wording(db: State, run: RunId, correction: Int?) -> Notes? {
  number = correction else return Notes { words: (try db.runs.row(run)?.entry()).notes }
  found = try db.corrections.row((run, number))
  Notes { words: found.notes, corrected_at: found.signature.at }
}

pub spec fn is_latest(db: State, run: RunId, correction: Int?) -> Bool {
  (if correction is some(number) { db.corrections.row((run, number)) is not none })
    and every other: Int {
      if db.corrections.row((run, other)) is not none {
        correction is some(number) and other <= number
      }
    }
}

// The number of the run's latest correction.
pub fn latest(db: State, run: RunId) -> Int? {
  claim is_latest(db, run, result)

  (try db.corrections.all().under(run).reversed().limit(1).keys().first()).1
}

pub fn next_number(db: State, run: RunId) -> Int { (latest(db, run) else 0) + 1 }

pub fn numbered(db: State, run: RunId, number: Int) -> Correction {
  db.corrections.get((run, number)) else panic("corrections are kept")
}

// The notes as that correction left them, or with none as they were entered.
pub fn notes_as_of(db: State, run: RunId, correction: Int?) -> Notes {
  claim if succeeds { wording(db, run, correction) == result }

  number = correction
    else return Notes { words: (lookup.run(db, run).entry() else panic("results are kept")).notes }
  found = numbered(db, run, number)
  Notes { words: found.notes, corrected_at: found.signature.at }
}

pub spec fn are_current(db: State, run: RunId, notes: Notes) -> Bool {
  any correction: Int? {
    is_latest(db, run, correction) and wording(db, run, correction) == notes
  }
}

pub fn notes_now(db: State, run: RunId) -> Notes {
  claim if succeeds { are_current(db, run, result) }

  notes_as_of(db, run, latest(db, run))
}

// Gives the oldest first.
pub fn of_run(db: State, run: RunId) -> List<Correction> {
  claim every number: Int {
    if db.corrections.row((run, number)) is some(correction) { result.has(correction) }
  }

  db.corrections.all().under(run).values()
}
