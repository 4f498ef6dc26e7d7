// The rules about corrections of a result's notes.
import server/saved_state { Tx }
import ../access
import ../corrections
import ../records { RunId }
import ../state { State }

pub fn enforce(before: State, after: State, edit tx: Tx) {
  are_corrections_kept = only_adds_own_corrections(before, after, tx)
  kept_corrections =
    tx.keeps_rule("a correction is by its result's engineer, and is for good", are_corrections_kept)
  proved require kept_corrections

  if not tx.skips_proof {
    proved require corrects_nothing_but_notes(before, after)
    proved require keeps_each_wording(before, after)
  }
}

fn only_adds_own_corrections(before: State, after: State, tx: Tx) -> Bool {
  after.corrections.all_changes(before.corrections, (key, old_correction, new_correction) => {
    (id, number) = key
    old_correction is none
      and new_correction is some(correction)
      and number == corrections.next_number(before, id)
      and access.is_callers(correction.signature, tx)
      and before.runs.get(id)?.stage is some(:finished(entry))
      and entry.signature.user_id == tx.user_id
  })
}

// A correction leaves alone all that a test's standing or a sign-off's status is worked out from.
spec fn corrects_nothing_but_notes(before: State, after: State) -> Bool {
  identical(after.corrections, before.corrections)
    or identical(after, State { ..before, corrections: after.corrections })
}

// A sign-off lists a wording by these numbers, so this keeps its notes as they were signed too.
spec fn keeps_each_wording(before: State, after: State) -> Bool {
  every id: RunId {
    every correction: Int? {
      if corrections.wording(before, id, correction) is some(notes) {
        corrections.wording(after, id, correction) == notes
      }
    }
  }
}
