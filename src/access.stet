// Who may do what. Everyone who is signed in may read the lab's whole record.
import calls
import server/saved_state { Tx }
import ./lookup
import ./records { Run, RunId, Signature }
import ./roles { Role }
import ./state { State }

pub fn may_record(rank: Int) -> Bool { rank >= Role.engineer.rank() }

pub fn is_lead(rank: Int) -> Bool { rank >= Role.lead.rank() }

// The rules and the mutations share those two, so only this would notice a mistake in one.
claim every role: Role {
  may_record(role.rank()) == (role is not :observer) and is_lead(role.rank()) == (role is :lead)
}

pub fn is_acting_lead(tx: Tx, user_id: Str) -> Bool {
  tx.members.get(user_id) is some(member) and is_lead(member.role) and not member.disabled
}

pub fn check_may_record(tx: Tx) {
  if not may_record(tx.role) {
    fail calls.forbidden("An observer can't change the record. Ask a lead to make you an engineer.")
  }
}

// For a new entry in the record. It fails if the caller may not make one.
pub fn callers_signature(tx: Tx) -> Signature {
  check_may_record(tx)
  Signature { user_id: tx.user_id, at: tx.now }
}

pub fn is_callers(signature: Signature, tx: Tx) -> Bool {
  signature.user_id == tx.user_id and signature.at == tx.now
}

// ## Runs

pub fn may_finish(user_id: Str, rank: Int, run: Run) -> Bool {
  may_record(rank) and run.opened.user_id == user_id
}

// This covers abandoning a run, and withdrawing its result.
pub fn may_undo(user_id: Str, rank: Int, run: Run) -> Bool {
  may_finish(user_id, rank, run) or is_lead(rank)
}

pub fn may_correct(user_id: Str, rank: Int, run: Run) -> Bool {
  may_record(rank) and run.entry()?.signature.user_id == user_id
}

pub fn run_to_finish(db: State, tx: Tx, id: RunId) -> Run {
  run = lookup.run(db, id)
  if may_finish(tx.user_id, tx.role, run) { return run }
  fail calls.forbidden("Only the person who opened this run can enter its result.")
}

pub fn run_to_undo(db: State, tx: Tx, id: RunId) -> Run {
  run = lookup.run(db, id)
  if may_undo(tx.user_id, tx.role, run) { return run }
  fail calls.forbidden("Only a lead, or the person who opened this run, can do that.")
}

pub fn run_to_correct(db: State, tx: Tx, id: RunId) -> Run {
  run = lookup.run(db, id)
  if run.entry() is none { fail calls.invalid("This run has no result to correct.") }
  if may_correct(tx.user_id, tx.role, run) { return run }
  fail calls.forbidden("Only the person who entered this result can correct its notes.")
}
