// Sign-offs, as the page shows them.
import server/backend { Now, User }
import ./account { Signed }
import ./bench_tests
import ./builds { ThenAndNow }
import ./corrections { Notes }
import ./lapses
import ./lookup
import ./positions
import ./records {
  Correction, Ending, Lapse, Reason, RobotId, RunId, SignOff, SignOffId, StatedResult, Statement,
  SwapId, TestId, Waiver,
}
import ./state { State }
import ./statements

// All that was signed, which never changes.
pub data SignedCopy {
  purpose: Text,
  by: Signed,
  statement: Statement,
  notes: Map<StatedResult, Notes>,
  waivers: List<Waiver>,
}

spec fn SignedCopy.is_of(self, db: State, saved: SignOff) -> Bool {
  (@statement, @waivers) == (saved.statement, saved.waivers)
    and @purpose == saved.purpose
    and (@by.name, @by.at) == (saved.signer, saved.signature.at)
    and statements.are_its_notes(db, @statement, @notes)
}

fn SignedCopy.new(db: State, sign_off: SignOff) -> SignedCopy {
  claim if succeeds { result.is_of(db, sign_off) }

  SignOff { purpose, statement, waivers, .. } = sign_off
  notes = statements.notes_for(db, statement)
  SignedCopy { purpose, by: as_signed(sign_off), statement, notes, waivers }
}

fn as_signed(sign_off: SignOff) -> Signed {
  Signed { name: sign_off.signer, at: sign_off.signature.at }
}

// The signer's name today, unless it's the one that they signed with.
fn renamed_signer(db: State, sign_off: SignOff) -> Text? {
  today = account.name_of(db, sign_off.signature.user_id)
  if today == sign_off.signer { none } else { Text(today) }
}

// Whether a reader is given the name that the signer's account has today, and not told that it's
// new when it isn't.
spec fn names_the_signer(db: State, id: SignOffId, signed: Str, renamed: Text?) -> Bool {
  db.sign_offs.row(id) is some(saved)
    and signed == saved.signer
    and if db.names.row(saved.signature.user_id) is some(today) {
      if renamed is some(name) { name == today and name != signed } else { signed == today }
    }
}

// An `Ending`, with the name of its test if it has one.
pub type ShownEnding =
  | swap(SwapId)
  | revision(test: TestId, number: Int, name: Text)
  | failure(run: RunId, name: Text)
  | withdrawal(run: RunId, name: Text)
  | retirement
  | revocation(Reason)

// This is only for the claims and the tests, and isn't a spec function since a test can't call one.
pub fn ShownEnding.as_saved(self) -> Ending {
  match self {
    :swap(id) => :swap(id)
    :revision(test, number, _) => :revision(test, number)
    :failure(run, _) => :failure(run)
    :withdrawal(run, _) => :withdrawal(run)
    :retirement => :retirement
    :revocation(reason) => :revocation(reason)
  }
}

pub data ShownLapse { ending: ShownEnding, by: Signed }

fn ShownLapse.new(db: State, lapse: Lapse) -> ShownLapse {
  claim if succeeds {
    result.ending.as_saved() == lapse.ending and result.by.at == lapse.signature.at
  }

  ending: ShownEnding = match lapse.ending {
    :swap(id) => :swap(id)
    :revision(test, number) => :revision(test, number, lookup.bench_test(db, test).name)
    :failure(run) => :failure(run, name_of_test_in(db, run))
    :withdrawal(run) => :withdrawal(run, name_of_test_in(db, run))
    :retirement => :retirement
    :revocation(reason) => :revocation(reason)
  }

  ShownLapse { ending, by: Signed(db, lapse.signature) }
}

fn name_of_test_in(db: State, run: RunId) -> Text {
  lookup.bench_test(db, lookup.run(db, run).test).name
}

// This includes positions that have been added or retired since.
fn touched_since(db: State, sign_off: SignOff) -> List<ThenAndNow> {
  every_position =
    positions.listed(db).map(it => ThenAndNow(db, sign_off.robot(), it, sign_off.last_swap))
  every_position.filter(it => it.touched_in is not none)
}

pub data UncoveredTest { key id: TestId, name: Text }

fn not_covered(db: State, statement: Statement) -> List<UncoveredTest> {
  unlisted =
    bench_tests.in_use(db).filter(listed => statement.tests.all(it => it.test != listed.id))
  unlisted.map(it => UncoveredTest { id: it.id, name: it.details.name })
}

// A result's notes as they now read, with its latest correction's reason and signature.
pub data CorrectedResult { key run: RunId, test: Text, notes: Text, reason: Text, by: Signed }

spec fn CorrectedResult.is_up_to_date(self, db: State) -> Bool {
  any number: Int {
    corrections.is_latest(db, @run, number)
      and db.corrections.row((@run, number)) is some(it)
      and (@notes, @reason, @by.at) == (it.notes, it.reason, it.signature.at)
  }
}

spec fn has_later_wording(db: State, signed: StatedResult) -> Bool {
  any number: Int {
    db.corrections.row((signed.run, number)) is not none
      and if signed.correction is some(was) { number > was }
  }
}

spec fn are_corrected_since(db: State, statement: Statement, listed: [CorrectedResult]) -> Bool {
  (every it in listed { it.is_up_to_date(db) }) and every id: RunId {
    (any it in listed { it.run == id }) == any stated in statement.tests {
      stated.latest is some(signed) and signed.run == id and has_later_wording(db, signed)
    }
  }
}

// This goes by the corrections' numbers, since notes can be changed back, and so can a clock.
fn corrected_since(db: State, statement: Statement) -> List<CorrectedResult> {
  claim if succeeds { are_corrected_since(db, statement, result) }

  statement.tests.filter_map(stated => {
    signed = try stated.latest
    number = try corrections.latest(db, signed.run)
    if signed.correction is some(was) and number <= was { return none }
    Correction { notes, reason, signature } = corrections.numbered(db, signed.run, number)
    test = lookup.bench_test(db, stated.test).name
    CorrectedResult { run: signed.run, test, notes, reason, by: Signed(db, signature) }
  })
}

// All but `signed` is as of that time, and has today's names.
pub data SignOffReport {
  signed: SignedCopy,
  as_of: Moment,
  lapse: ShownLapse?,
  renamed_signer: Text?,
  corrected: List<CorrectedResult>,
  touched: List<ThenAndNow>,
  not_covered: List<UncoveredTest>,
}

export query one(_: User, db: State, now: Now, id: SignOffId) -> SignOffReport {
  claim if succeeds {
    db.sign_offs.row(id) is some(saved)
      and result.signed.is_of(db, saved)
      and result.lapse?.ending.as_saved() == db.lapses.row(id)?.ending
  }

  claim if succeeds {
    are_corrected_since(db, result.signed.statement, result.corrected)
  }

  claim if succeeds {
    names_the_signer(db, id, result.signed.by.name, result.renamed_signer)
  }

  sign_off = lookup.sign_off(db, id)
  SignOffReport {
    signed: SignedCopy(db, sign_off),
    as_of: now,
    lapse: db.lapses.get(id).map(lapse => ShownLapse(db, lapse)),
    renamed_signer: renamed_signer(db, sign_off),
    corrected: corrected_since(db, sign_off.statement),
    touched: touched_since(db, sign_off),
    not_covered: not_covered(db, sign_off.statement),
  }
}

pub data ListedSignOff {
  key id: SignOffId,
  purpose: Text,
  by: Signed,
  renamed_signer: Text?,
  is_current: Bool,
}

fn ListedSignOff.new(db: State, id: SignOffId) -> ListedSignOff {
  claim if succeeds {
    result.id == id and result.is_current == lapses.is_current(db, id)
  }

  claim if succeeds {
    names_the_signer(db, id, result.by.name, result.renamed_signer)
  }

  sign_off = lookup.sign_off(db, id)
  ListedSignOff {
    id,
    purpose: sign_off.purpose,
    by: as_signed(sign_off),
    renamed_signer: renamed_signer(db, sign_off),
    is_current: not db.lapses.has(id),
  }
}

// Gives the newest first.
export query of_robot(_: User, db: State, robot: RobotId) -> List<ListedSignOff> {
  claim if succeeds {
    (every it in result { it.is_current == lapses.is_current(db, it.id) }) and every id: SignOffId {
      (any it in result { it.id == id }) == lapses.is_of(db, id, robot)
    }
  }

  claim if succeeds {
    every it in result { names_the_signer(db, it.id, it.by.name, it.renamed_signer) }
  }

  ids = db.sign_offs.all().keys().filter(id => db.sign_offs.read(id, it => it.robot()) == robot)
  ids.reversed().map(id => ListedSignOff(db, id))
}
