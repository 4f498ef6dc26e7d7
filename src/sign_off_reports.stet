// Sign-offs, as the page shows them.
import server/backend { Now, User }
import ./account { Signed }
import ./lookup
import ./records { Ending, Lapse, RunId, SignOff, SignOffId, Statement, Waiver }
import ./state { State }
import ./statements

// All that was signed, which never changes.
pub data SignedCopy {
  purpose: Text,
  by: Signed,
  statement: Statement,
  notes: Map<RunId, Text>,
  waivers: List<Waiver>,
}

fn SignedCopy.new(db: State, sign_off: SignOff) -> SignedCopy {
  SignOff { purpose, statement, waivers, .. } = sign_off
  notes = statements.notes_for(db, statement)
  SignedCopy { purpose, by: as_signed(sign_off), statement, notes, waivers }
}

fn as_signed(sign_off: SignOff) -> Signed {
  Signed { name: sign_off.signer, at: sign_off.signature.at }
}

// `test` names the test that the event was about, if it was about one.
pub data ShownLapse { ending: Ending, test: Text, by: Signed }

fn ShownLapse.new(db: State, lapse: Lapse) -> ShownLapse {
  test: Text = match lapse.ending {
    :revision(id, _) => lookup.bench_test(db, id).name
    :failure(id) | :withdrawal(id) => lookup.bench_test(db, lookup.run(db, id).test).name
    :swap(_) | :retirement | :revocation(_) => ""
  }

  ShownLapse { ending: lapse.ending, test, by: Signed(db, lapse.signature) }
}

pub data SignOffReport { signed: SignedCopy, lapse: ShownLapse?, as_of: Moment }

export query one(_: User, db: State, now: Now, id: SignOffId) -> SignOffReport {
  SignOffReport {
    signed: SignedCopy(db, lookup.sign_off(db, id)),
    lapse: db.lapses.get(id).map(lapse => ShownLapse(db, lapse)),
    as_of: now,
  }
}
