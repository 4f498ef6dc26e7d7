// Who may do what. Everyone who is signed in may read the lab's whole record.
import calls
import server/saved_state { Tx }
import ./records { Signature }
import ./roles { Role }

pub fn may_record(rank: Int) -> Bool { rank >= Role.engineer.rank() }

pub fn is_lead(rank: Int) -> Bool { rank >= Role.lead.rank() }

pub fn check_may_record(tx: Tx) {
  if not may_record(tx.role) {
    fail calls.forbidden("An observer can't change the record. Ask a lead to make you an engineer.")
  }
}

// Returns the caller's signature for a new entry in the record, if they may make one.
pub fn sign(tx: Tx) -> Signature {
  check_may_record(tx)
  Signature { user_id: tx.user_id, at: tx.now }
}
