// What the server saves, and the rules that it follows. Rows are held in memory, and each change is
// synced to a log on disk before the reply is sent.
import server/members
import server/saved_state
import server/store
import ./access
import ./invariants
import ./records {
  BenchTest, Correction, History, Lapse, Part, Place, Position, PositionId, Robot, RobotId, Run,
  RunId, SignOff, SignOffId, Swap, SwapId, TestId,
}
import ./roles { Role }
import ./rules
import ./serials
import ./sign_off_rules
import ./standing

// A form shows the message that follows each `where`.
pub type UserName = Text
  where not it.is_blank() and it.char_count() <= 100, "Enter a name of up to 100 characters."

// Every user may see all of these rows.
pub type State {
  // By user id. Show these to others, and not email addresses.
  pub names: store.Table<Text, UserName> = store.Table(),
  // Who last sent each invitation that's waiting, by the invited user's id. An earlier release
  // didn't save this.
  pub inviters: store.Table<Text, Text> = store.Table(),
  pub robots: store.Table<RobotId, Robot> = store.Table(),
  pub positions: store.Table<PositionId, Position> = store.Table(),
  // by serial number
  pub parts: store.Table<Text, Part, store.InMemory, PartIndexes> = store.Table(),
  pub places: store.Table<Place, History, store.InMemory, PlaceIndexes> = store.Table(),
  pub swaps: store.Table<SwapId, Swap, store.InMemory, SwapIndexes> = store.Table(),
  pub tests: store.Table<TestId, BenchTest> = store.Table(),
  pub runs: store.Table<RunId, Run, store.InMemory, RunIndexes> = store.Table(),
  // By run, and then numbered from 1. They're apart from the runs, which decide how tests stand.
  pub corrections: store.Table<(RunId, Int), Correction> = store.Table(),
  pub sign_offs: store.Table<SignOffId, SignOff> = store.Table(),
  pub lapses: store.Table<SignOffId, Lapse> = store.Table(),  // A current sign-off has none.
}

pub State is store.Tables

pub data PartIndexes { without_punctuation: store.Index<Text> }

pub PartIndexes is store.Indexes<Text, Part> {
  fn add_keys(edit self, serial: Text, _part: Part) {
    @without_punctuation.add(serials.without_punctuation(serial))
  }
}

pub data PlaceIndexes { serial: store.Index<Text> }

pub PlaceIndexes is store.Indexes<Place, History> {
  // The store refuses any change that would leave a part in two places.
  fn add_keys(edit self, _place: Place, history: History) {
    if history.serial() is some(serial) { @serial.add_unique(serial) }
  }
}

pub data SwapIndexes { robot: store.Index<RobotId>, serial: store.Index<Text> }

pub SwapIndexes is store.Indexes<SwapId, Swap> {
  fn add_keys(edit self, _id: SwapId, swap: Swap) {
    for change in swap.changes {
      @robot.add(change.place.robot)
      if change.removed is some(serial) { @serial.add(serial) }
      if change.fitted is some(serial) { @serial.add(serial) }
    }
  }
}

pub data RunIndexes {
  open: store.Index<(RobotId, TestId)>,
  results: store.Index<(RobotId, TestId)>,
}

pub RunIndexes is store.Indexes<RunId, Run> {
  fn add_keys(edit self, _id: RunId, run: Run) {
    if run.stage is :open { @open.add((run.robot, run.test)) }
    if run.entry() is not none { @results.add((run.robot, run.test)) }
  }
}

pub fn State.history(self, place: Place) -> History { @places.get(place) else History {} }

pub fn State.serial_at(self, place: Place) -> Text? { @history(place).serial() }

pub fn State.place_of(self, serial: Str) -> Place? { (try @places.find(it => it.serial, serial)).0 }

// This is 0 until the first swap.
pub fn State.last_swap(self) -> SwapId { SwapId(@swaps.size()) }

pub const database = saved_state.Database<State>.new()

// Users sign in with an email address that they've shown is theirs. Their session is in a cookie.
pub const store_options: saved_state.Options = saved_state.Options {
  members: members.Options {
    token_transport: :cookie,
    names: :confirmed_emails,
    // So that a lead who leaves can be removed by another.
    top_role: Role.lead.rank(),
  },
}

pub State is saved_state.Stored {
  keeps_members = true
  keeps_jobs = true
  staff_role = Role.lead.rank()  // The lowest rank for an export that takes `Staff`.

  // This runs after every change, whichever mutation, job or sign-up made it. If a rule is broken,
  // nothing is saved.
  fn rules(before: State, after: State, edit tx: saved_state.Tx) {
    // A new table won't compile until it's listed here, as a reminder to give it rules.
    State {
      names: _,
      inviters,
      robots: _,
      positions: _,
      parts: _,
      places: _,
      swaps: _,
      tests: _,
      runs: _,
      corrections: _,
      sign_offs: _,
      lapses: _,
    } = after

    is_lead = access.is_lead(tx.role)

    are_from_leads = inviters.all().values().all(sender => access.is_acting_lead(tx, sender))
    tx.guard_rule("an invitation lasts only while its sender is a lead", are_from_leads)

    may_name = is_lead or rules.only_drops_unused_names(before, after, tx)
    tx.guard_rule("only a lead gives or changes a name", may_name)

    // The prover doesn't know that a start adds its lead as a lead, so this leaves out new names.
    if not tx.skips_proof {
      proved require is_lead or rules.changes_no_name(before, after)
    }

    tx.guard_rule("no name is given twice", rules.gives_no_name_twice(before, after))

    may_set_up = is_lead or rules.leaves_setup_alone(before, after)
    kept_setup = tx.keeps_rule("only a lead sets up the lab", may_set_up)
    proved require kept_setup

    may_record = access.may_record(tx.role) or rules.leaves_record_alone(before, after)
    kept_record = tx.keeps_rule("an observer changes nothing in the record", may_record)
    proved require kept_record

    is_log_honest = rules.only_adds_signed_swaps(before, after, tx)
    kept_log = tx.keeps_rule("a swap is signed by its recorder, and never changes", is_log_honest)
    proved require kept_log

    is_history_kept = rules.only_extends_histories(before, after)
    kept_history = tx.keeps_rule("a touch is never forgotten", is_history_kept)
    proved require kept_history

    are_revisions_kept = rules.only_adds_revisions(before, after)
    kept_revisions = tx.keeps_rule("a test keeps its earlier revisions", are_revisions_kept)
    proved require kept_revisions

    are_signed = rules.signs_new_revisions(before, after, tx)
    kept_signed = tx.keeps_rule("a revision is signed by its author", are_signed)
    proved require kept_signed

    // This is the two rules about keeping the past, in the form that `nothing_revives_a_pass`
    // needs.
    if not tx.skips_proof {
      proved require standing.remembers(after, before)
    }

    are_touches_logged = rules.logs_each_touch(before, after)
    kept_touches = tx.keeps_rule("no part moves without a new swap", are_touches_logged)
    proved require kept_touches

    are_changes_made = rules.makes_each_logged_change(before, after)
    kept_changes = tx.keeps_rule("a swap touches each place that it lists", are_changes_made)
    proved require kept_changes

    are_runs_honest = rules.moves_runs_properly(before, after, tx)
    kept_runs = tx.keeps_rule("a run only moves forward, by the right person", are_runs_honest)
    proved require kept_runs

    are_results_fresh = rules.only_finishes_undisturbed_runs(before, after)
    kept_results = tx.keeps_rule("no result is entered for an interrupted run", are_results_fresh)
    proved require kept_results

    opens_one = rules.opens_one_run_at_a_time(before, after)
    kept_one_run = tx.keeps_rule("a prototype has one run of a test under way at a time", opens_one)
    proved require kept_one_run

    are_corrections_kept = rules.only_adds_own_corrections(before, after, tx)
    kept_corrections = tx.keeps_rule(
      "a correction is by its result's engineer, and is for good",
      are_corrections_kept,
    )
    proved require kept_corrections

    are_sign_offs_kept = sign_off_rules.only_adds_signed_sign_offs(before, after, tx)
    kept_sign_offs =
      tx.keeps_rule("a sign-off is signed by a lead, and never changes", are_sign_offs_kept)
    proved require kept_sign_offs

    are_sign_offs_fair = sign_off_rules.only_adds_fair_sign_offs(before, after)
    tx.guard_rule("a sign-off is true, and waives what hasn't passed", are_sign_offs_fair)

    are_lapses_kept = sign_off_rules.only_adds_signed_lapses(before, after, tx)
    kept_lapses =
      tx.keeps_rule("a lapse is signed by whoever caused it, and is for good", are_lapses_kept)
    proved require kept_lapses

    are_lapses_caused = sign_off_rules.gives_each_lapse_its_cause(before, after, tx)
    tx.guard_rule("a sign-off lapses only for an event that ends it", are_lapses_caused)

    are_words_seen = rules.gives_words_that_can_be_seen(before, after)
    kept_words = tx.keeps_rule("a new purpose, waiver or reason can be seen", are_words_seen)
    proved require kept_words

    are_results_in_order = rules.enters_results_in_order(before, after)
    tx.guard_rule("a new result is the latest", are_results_in_order)
    if not tx.skips_proof {
      proved require if invariants.is_valid(before) { are_results_in_order }

      // These say what the rules above are for, without going by any swap's number.
      proved require if invariants.is_valid(before) { rules.no_run_misses_a_touch(before, after) }
      proved require if invariants.is_valid(before) { rules.records_each_loss(before, after) }
      proved require rules.revives_no_pass(before, after)
      proved require if invariants.is_valid(before) { rules.new_runs_are_under_way(before, after) }

      proved require rules.corrects_nothing_but_notes(before, after)
      proved require rules.keeps_each_wording(before, after)

      proved require sign_off_rules.new_sign_offs_are_true(before, after)
      proved require sign_off_rules.misses_no_lapse(before, after)
      proved require if invariants.is_valid(before) { are_lapses_caused }
    }
  }

  fn invariants(before: State, after: State, edit checks: saved_state.Checks) {
    checks.guard_rule("a position holds its own kind", rules.keeps_kinds_matched(before, after))

    // These read every row, so they're skipped once the lab has a prototype, except at a start,
    // when `before` is empty. In their place, the last line proves that each change keeps them.
    is_running = before.robots.size() > 0
    is_numbered = is_running or invariants.check_numbers(after)
    checks.guard_rule("the next number is the highest", is_numbered)
    is_log_true = is_running or invariants.check_log(after)
    checks.guard_rule("the log agrees with the places' histories", is_log_true)
    are_grounded = is_running or invariants.check_runs_are_grounded(after)
    checks.guard_rule("a run refers to what exists", are_grounded)
    are_in_order = is_running or invariants.check_runs_are_in_order(after)
    checks.guard_rule("only the newest run is under way", are_in_order)
    are_in_use = is_running or invariants.check_parts_are_in_use(after)
    checks.guard_rule("a part is only in a position that's in use", are_in_use)
    do_sign_offs_hold = is_running or invariants.check_sign_offs(after)
    checks.guard_rule("a current sign-off describes its prototype", do_sign_offs_hold)

    // The prover doesn't learn these from `have_passed`, so each guard above is named here too.
    is_accepted = checks.have_passed()
      and is_numbered
      and is_log_true
      and are_grounded
      and are_in_order
      and are_in_use
      and do_sign_offs_hold
    proved require if invariants.is_valid(before) and is_accepted { invariants.is_valid(after) }
  }
}
