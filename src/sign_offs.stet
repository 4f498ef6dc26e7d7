// A lead reads a draft of a prototype's sign-off, and signs it. Any lead may revoke it.
import calls { Seen }
import server/backend { Staff, Tx }
import ../share/legibility { can_be_seen }
import ./access
import ./account
import ./corrections { Notes }
import ./invariants
import ./lapses
import ./lookup
import ./records {
  Lapse, NewPurpose, NewReason, NewWaiver, RobotId, SignOff, SignOffId, StatedResult, Statement,
  Waiver,
}
import ./state { State }
import ./statements

// One that can't be signed is still sent, so that the page keeps what the lead has typed.
pub data SignOffDraft { statement: Statement, notes: Map<StatedResult, Notes>, obstacle: Text? }

export query draft(_: Staff, db: State, robot: RobotId) -> SignOffDraft {
  claim if succeeds {
    result.statement.robot == robot
      and statements.is_true(db, result.statement)
      and statements.are_its_notes(db, result.statement, result.notes)
  }

  statement = statements.of_robot(db, robot)
  SignOffDraft {
    notes: statements.notes_for(db, statement),
    obstacle: statements.obstacle(db, statement),
    statement,
  }
}

// `seen` is the draft that the lead has read.
export mutation sign(
  _: Staff,
  edit db: State,
  edit tx: Tx,
  seen: Seen<Statement>,
  purpose: NewPurpose,
  waivers: List<NewWaiver>,
) -> SignOffId {
  // What's saved is what the lead read and wrote.
  claim if succeeds {
    db.sign_offs.row(result) is some(saved)
      and saved.statement == seen.value
      and saved.purpose == purpose
      and saved.waivers.size == waivers.size
      and every i, it in saved.waivers {
        it.test == waivers[i].test and it.words == waivers[i].words
      }
  }

  claim if succeeds and invariants.is_valid(old db) { lapses.is_current(db, result) }

  signature = access.callers_signature(tx)
  statement = statements.of_robot(db, seen.value.robot)
  if statements.obstacle(db, statement) is some(why) { fail calls.invalid(why) }
  seen.check_unchanged(
    statement,
    message: "The draft has changed since you read it, so nothing was saved. Check the new draft, and sign again.",
  )

  waived = waivers.map(it => Waiver { test: it.test, words: it.words })
  prove every it in waived { can_be_seen(it.words) }
  if statements.fault_in_waivers(statement, waived) is some(why) { fail calls.invalid(why) }

  id = SignOffId(db.sign_offs.size() + 1)
  signer = account.name_of(db, signature.user_id)
  sign_off = SignOff {
    statement,
    purpose,
    waivers: waived,
    signature,
    signer,
    last_swap: db.last_swap(),
  }

  db.sign_offs.insert(id, sign_off)
  proof invariants.signing_keeps_sign_offs_true(old db, db, id)
  id
}

export mutation revoke(_: Staff, edit db: State, edit tx: Tx, id: SignOffId, reason: NewReason) {
  claim if succeeds {
    lapses.is_current(old db, id)
      and db.lapses.row(id)?.ending == :revocation(reason)
      and every other: SignOffId {
        other == id or db.lapses.row(other) == (old db).lapses.row(other)
      }
  }

  signature = access.callers_signature(tx)
  _ = lookup.sign_off(db, id)
  if db.lapses.has(id) { fail calls.invalid("This sign-off has already lapsed.") }
  lapses.record(edit db, [id], Lapse { ending: :revocation(reason), signature })
}
