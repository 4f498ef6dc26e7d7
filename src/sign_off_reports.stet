// Sign-offs, as the page shows them.
import server/backend { User }
import ./account { Signed }
import ./lookup
import ./records { RunId, SignOff, SignOffId, Statement, Waiver }
import ./state { State }
import ./statements

// All that was signed, which never changes.
pub data SignedCopy {
  purpose: Text,
  by: Signed,
  statement: Statement,
  notes: Map<RunId, Text>,
  waivers: List<Waiver>,
}

fn SignedCopy.new(db: State, sign_off: SignOff) -> SignedCopy {
  SignOff { purpose, statement, waivers, .. } = sign_off
  notes = statements.notes_for(db, statement)
  SignedCopy { purpose, by: as_signed(sign_off), statement, notes, waivers }
}

fn as_signed(sign_off: SignOff) -> Signed {
  Signed { name: sign_off.signer, at: sign_off.signature.at }
}

pub data SignOffReport { signed: SignedCopy }

export query one(_: User, db: State, id: SignOffId) -> SignOffReport {
  SignOffReport { signed: SignedCopy(db, lookup.sign_off(db, id)) }
}
