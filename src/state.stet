// What the server saves, and the rules that it follows. Rows are held in memory, and each change is
// synced to a log on disk before the reply is sent.
import server/members
import server/saved_state
import server/store
import ./invariants
import ./records {
  BenchTest, Correction, History, Lapse, Part, Place, Position, PositionId, Robot, RobotId, Run,
  RunId, SignOff, SignOffId, Swap, SwapId, TestId,
}
import ./roles { Role }
import ./rules/correction_rules
import ./rules/revision_rules
import ./rules/role_rules
import ./rules/run_rules
import ./rules/sign_off_rules
import ./rules/swap_rules
import ./rules/text_rules
import ./serials
import ./standing

// A form shows the message that follows each `where`.
pub type UserName = Text
  where not it.is_blank() and it.char_count() <= 100, "Enter a name of up to 100 characters."

// Every user may see all of these rows.
pub type State {
  // By user id. Show these to others, and not email addresses.
  pub names: store.Table<Text, UserName> = store.Table(),
  // Who last sent each invitation that's waiting, by the invited user's id. An earlier release
  // didn't save this.
  pub inviters: store.Table<Text, Text> = store.Table(),
  pub robots: store.Table<RobotId, Robot> = store.Table(),
  pub positions: store.Table<PositionId, Position> = store.Table(),
  // by serial number
  pub parts: store.Table<Text, Part, store.InMemory, PartIndexes> = store.Table(),
  pub places: store.Table<Place, History, store.InMemory, PlaceIndexes> = store.Table(),
  pub swaps: store.Table<SwapId, Swap, store.InMemory, SwapIndexes> = store.Table(),
  pub tests: store.Table<TestId, BenchTest> = store.Table(),
  pub runs: store.Table<RunId, Run, store.InMemory, RunIndexes> = store.Table(),
  // By run, and then numbered from 1. They're apart from the runs, which decide how tests stand.
  pub corrections: store.Table<(RunId, Int), Correction> = store.Table(),
  pub sign_offs: store.Table<SignOffId, SignOff> = store.Table(),
  pub lapses: store.Table<SignOffId, Lapse> = store.Table(),  // A current sign-off has none.
}

pub State is store.Tables

pub data PartIndexes { without_punctuation: store.Index<Text> }

pub PartIndexes is store.Indexes<Text, Part> {
  fn add_keys(edit self, serial: Text, _part: Part) {
    @without_punctuation.add(serials.without_punctuation(serial))
  }
}

pub data PlaceIndexes { serial: store.Index<Text> }

pub PlaceIndexes is store.Indexes<Place, History> {
  // The store refuses any change that would leave a part in two places.
  fn add_keys(edit self, _place: Place, history: History) {
    if history.serial() is some(serial) { @serial.add_unique(serial) }
  }
}

pub data SwapIndexes { robot: store.Index<RobotId>, serial: store.Index<Text> }

pub SwapIndexes is store.Indexes<SwapId, Swap> {
  fn add_keys(edit self, _id: SwapId, swap: Swap) {
    for change in swap.changes {
      @robot.add(change.place.robot)
      if change.removed is some(serial) { @serial.add(serial) }
      if change.fitted is some(serial) { @serial.add(serial) }
    }
  }
}

pub data RunIndexes {
  open: store.Index<(RobotId, TestId)>,
  results: store.Index<(RobotId, TestId)>,
}

pub RunIndexes is store.Indexes<RunId, Run> {
  fn add_keys(edit self, _id: RunId, run: Run) {
    if run.stage is :open { @open.add((run.robot, run.test)) }
    if run.entry() is not none { @results.add((run.robot, run.test)) }
  }
}

pub fn State.history(self, place: Place) -> History { @places.get(place) else History {} }

pub fn State.serial_at(self, place: Place) -> Text? { @history(place).serial() }

pub fn State.place_of(self, serial: Str) -> Place? { (try @places.find(it => it.serial, serial)).0 }

// This is 0 until the first swap.
pub fn State.last_swap(self) -> SwapId { SwapId(@swaps.size()) }

pub const database = saved_state.Database<State>.new()

// Users sign in with an email address that they've shown is theirs. Their session is in a cookie.
pub const store_options: saved_state.Options = saved_state.Options {
  members: members.Options {
    token_transport: :cookie,
    names: :confirmed_emails,
    // So that a lead who leaves can be removed by another.
    top_role: Role.lead.rank(),
  },
}

pub State is saved_state.Stored {
  keeps_members = true
  keeps_jobs = true
  staff_role = Role.lead.rank()  // The lowest rank for an export that takes `Staff`.

  // This runs after every change, whichever mutation, job or sign-up made it. Each subject has a
  // file in rules/, whose `enforce` gives each of its rules in one of these forms:
  //
  // - `tx.keeps_rule`, with a `proved require` of its answer. The rule is checked on every change,
  //   which saves nothing if it's broken, and it's proved that no change does break it. Try this
  //   first for a new rule.
  // - `tx.guard_rule`. The rule is checked in the same way, but isn't proved. Use this if the
  //   prover can't show it, and add as much as it can show in the next form.
  // - `proved require`, under `if not tx.skips_proof`. The rule is proved, and never runs. Use this
  //   if it needs a spec function, or rests on `invariants.is_valid`. The `if` is only there to
  //   leave out state.tests, which breaks rules on purpose. package.stet lets nothing else skip a
  //   proof.
  fn rules(before: State, after: State, edit tx: saved_state.Tx) {
    // A new table won't compile until it's listed here, as a reminder to give it rules.
    State {
      names: _,
      inviters: _,
      robots: _,
      positions: _,
      parts: _,
      places: _,
      swaps: _,
      tests: _,
      runs: _,
      corrections: _,
      sign_offs: _,
      lapses: _,
    } = after

    role_rules.enforce(before, after, edit tx)
    swap_rules.enforce(before, after, edit tx)
    revision_rules.enforce(before, after, edit tx)
    run_rules.enforce(before, after, edit tx)
    correction_rules.enforce(before, after, edit tx)
    sign_off_rules.enforce(before, after, edit tx)
    text_rules.enforce(before, after, edit tx)

    // This is the two rules that keep touches and revisions, in the form that
    // `nothing_revives_a_pass` needs. Leave it here, since a function passes on the
    // `proved require` lines of those that it calls only if it has one of its own.
    if not tx.skips_proof {
      proved require standing.remembers(after, before)
    }
  }

  // These are about how the rows agree with each other. They run after every change too, and also
  // on all the rows that a new release starts with.
  fn invariants(before: State, after: State, edit checks: saved_state.Checks) {
    checks.guard_rule(
      "a position holds its own kind",
      swap_rules.keeps_kinds_matched(before, after),
    )

    // These read every row, so they're skipped once the lab has a prototype, except at a start,
    // when `before` is empty. In their place, the last line proves that each change keeps them.
    is_running = before.robots.size() > 0
    is_numbered = is_running or invariants.check_numbers(after)
    checks.guard_rule("the next number is the highest", is_numbered)
    is_log_true = is_running or invariants.check_log(after)
    checks.guard_rule("the log agrees with the places' histories", is_log_true)
    are_grounded = is_running or invariants.check_runs_are_grounded(after)
    checks.guard_rule("a run refers to what exists", are_grounded)
    are_in_order = is_running or invariants.check_runs_are_in_order(after)
    checks.guard_rule("only the newest run is under way", are_in_order)
    are_in_use = is_running or invariants.check_parts_are_in_use(after)
    checks.guard_rule("a part is only in a position that's in use", are_in_use)
    do_sign_offs_hold = is_running or invariants.check_sign_offs(after)
    checks.guard_rule("a current sign-off describes its prototype", do_sign_offs_hold)

    // The prover doesn't learn these from `have_passed`, so each guard above is named here too.
    is_accepted = checks.have_passed()
      and is_numbered
      and is_log_true
      and are_grounded
      and are_in_order
      and are_in_use
      and do_sign_offs_hold
    proved require if invariants.is_valid(before) and is_accepted { invariants.is_valid(after) }
  }
}
