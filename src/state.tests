// These tests break each rule on purpose. The mutations never do, so nothing else would notice if
// one were weakened.
import ./naming { Gap, Unseen }
import ./records { Change, Ending, Entry, Fitting, Revision, Signature, Stage, Waiver, Withdrawal }
import ./standing
import ./statements

const elbow = Place { robot: RobotId(1), position: PositionId(1) }

fn signed(user_id: Str) -> Signature { Signature { user_id, at: Moment.epoch() } }

// Ada has the motor M-1 in its elbow. The motor M-2 and the cable C-1 are on the shelf. Ann has
// opened the first of two tests that depend on the elbow.
fn sample_lab() -> State {
  var lab = State {}
  lab.robots.insert(elbow.robot, Robot { name: "Ada", description: "" })
  lab.positions.insert(elbow.position, Position { name: "Elbow", kind: :motor })
  for serial in ["M-1", "M-2"] { lab.parts.insert(serial, Part { kind: :motor }) }
  lab.parts.insert("C-1", Part { kind: :cable })
  force_swap(edit lab, "ann", "M-1")
  first = Revision { number: 1, procedure: "", positions: [elbow.position] }
  lab.tests.insert(1, BenchTest { name: "Brake", revisions: [first] })
  lab.tests.insert(2, BenchTest { name: "Reach", revisions: [first] })
  lab.runs.insert(1, run_by("ann"))
  lab
}

fn run_by(user_id: Str) -> Run {
  Run { robot: elbow.robot, test: 1, opened: signed(user_id), revision: 1, last_swap: 1 }
}

fn other_run_by(user_id: Str) -> Run { Run { ..run_by(user_id), test: 2 } }

fn pass_by(user_id: Str) -> Entry {
  Entry { signature: signed(user_id), verdict: :pass, notes: "" }
}

fn set_stage(edit lab: State, stage: Stage) { lab.runs.put(1, Run { ..run_by("ann"), stage }) }

const without_the_elbow = Revision { number: 2, procedure: "", positions: [] }

fn drop_the_elbow(edit lab: State, signature: Signature? = signed("ann")) {
  revision = Revision { ..without_the_elbow, signature }
  _ = lab.tests.update(1, bench_test => bench_test.revisions.push(revision))
}

// Fits a part in the elbow and logs the swap, with none of a mutation's checks.
fn force_swap(edit lab: State, user_id: Str, serial: Text) {
  change = Change { place: elbow, removed: lab.serial_at(elbow), fitted: serial }
  id = lab.last_swap() + 1
  lab.swaps.insert(id, Swap { signature: signed(user_id), reason: "Worn", changes: [change] })
  force_fitting(edit lab, id, serial)
}

fn force_fitting(edit lab: State, swap: SwapId, serial: Text) {
  var history = lab.history(elbow)
  history.fittings.push(Fitting { swap, serial })
  lab.places.put(elbow, history)
}

fn is_allowed(user_id: Str, role: Role, make_edit: fn(edit State)) -> Bool {
  is_allowed_in(sample_lab(), user_id, role, make_edit)
}

fn is_allowed_in(before: State, user_id: Str, role: Role, make_edit: fn(edit State)) -> Bool {
  rule_broken_in(before, user_id, role, make_edit) is none
}

fn rule_broken_in(before: State, user_id: Str, role: Role, make_edit: fn(edit State)) -> Text? {
  var after = copy before, tx = saved_state.fake_tx(user_id, Moment.epoch(), role.rank())
  make_edit(edit after)
  saved_state.run_rules(before, after, edit tx)
  tx.broken_rule.map(it => Text(it.text()))
}

test "only a lead gives or changes a name" {
  var lab = sample_lab()
  lab.names.put("ann", "Ann")
  (role, named) = (each(Role.observer, Role.engineer, Role.lead), each("ann", "bo"))
  expect is_allowed_in(lab, each("ann", "bo"), role, it => it.names.put(named, "Cy"))
    == (role is :lead)
}

test "an invitation lasts only while its sender is a lead" {
  expect rule_broken_in(sample_lab(), "ann", :lead, lab => lab.inviters.put("kay", "gone"))
    == "an invitation lasts only while its sender is a lead"
}

test "no name is given twice" {
  var lab = sample_lab()
  lab.names.put("ann", "Ann Lee")
  (robot, position) =
    (Robot { name: "ADA", description: "" }, Position { name: "Elbow ", kind: :cable })
  broken = [
    rule_broken_in(lab, "bo", :lead, it => it.names.put("bo", "Ann  Lee")),
    rule_broken_in(lab, "bo", :lead, it => it.robots.put(2, robot)),
    rule_broken_in(lab, "bo", :lead, it => it.positions.put(2, position)),
    rule_broken_in(lab, "bo", :lead, it => rename_test(edit it, 2, "brake")),
  ]
  expect broken.all(rule => rule == "no name is given twice")
  expect is_allowed_in(lab, "bo", :lead, it => rename_test(edit it, 1, "brake"))
}

fn rename_test(edit lab: State, id: TestId, name: Text) {
  _ = lab.tests.update(id, bench_test => { bench_test.name = name })
}

test "names that an earlier release let clash don't hold up other changes" {
  var lab = sample_lab()
  for user_id in ["ann", "bo"] { lab.names.put(user_id, "Lab lead") }
  expect is_allowed_in(lab, "cy", :lead, it => it.names.put("cy", "Cy"))
  expect is_allowed_in(lab, "bo", :lead, it => it.names.put("bo", "Bo"))
}

test "only a lead sets up the lab" {
  role = each(Role.observer, Role.engineer, Role.lead)
  (robot, position) =
    (Robot { name: "Bea", description: "" }, Position { name: "Wrist", kind: :motor })
  expect is_allowed("ann", role, lab => lab.robots.put(2, robot)) == (role is :lead)
  expect is_allowed("ann", role, lab => lab.positions.put(2, position)) == (role is :lead)
  expect is_allowed("ann", role, lab => drop_the_elbow(edit lab)) == (role is :lead)
}

test "an observer changes nothing in the record" {
  role = each(Role.observer, Role.engineer, Role.lead)
  may = role is not :observer
  expect is_allowed("ann", role, lab => lab.parts.put("M-3", Part { kind: :motor })) == may
  expect is_allowed("ann", role, lab => force_swap(edit lab, "ann", "M-2")) == may
  expect is_allowed("ann", role, lab => lab.runs.put(2, other_run_by("ann"))) == may
  expect is_allowed("ann", role, lab => set_stage(edit lab, :finished(pass_by("ann")))) == may
}

test "a swap is signed by its recorder, and never changes" {
  broken = "a swap is signed by its recorder, and never changes"
  expect rule_broken_in(sample_lab(), "bo", :lead, lab => force_swap(edit lab, "ann", "M-2"))
    == broken
  expect rule_broken_in(sample_lab(), "ann", :lead, lab => lab.swaps.remove(1)) == broken
  expect rule_broken_in(sample_lab(), "ann", :lead, lab => {
    _ = lab.swaps.update(1, swap => { swap.reason = "Bent" })
  }) == broken
}

test "a touch is never forgotten" {
  broken = "a touch is never forgotten"
  expect rule_broken_in(sample_lab(), "ann", :lead, lab => lab.places.remove(elbow)) == broken
  expect rule_broken_in(sample_lab(), "ann", :lead, lab => {
    force_swap(edit lab, "ann", "M-2")
    _ = lab.places.update(elbow, history => { _ = history.fittings.remove(0) })
  }) == broken
}

test "no part moves without a new swap" {
  expect not is_allowed("ann", :lead, lab => force_fitting(edit lab, SwapId(each(1, 2)), "M-2"))
  expect not is_allowed("ann", :lead, lab => {
    force_swap(edit lab, "ann", "M-1")
    force_fitting(edit lab, 2, "M-2")
  })
}

test "a fitting can't be slipped in ahead of one that's logged" {
  broken = rule_broken_in(sample_lab(), "ann", :lead, lab => {
    force_fitting(edit lab, SwapId(each(1, 2)), "M-1")
    force_swap(edit lab, "ann", "M-2")
  })

  expect broken == "no part moves without a new swap"
}

const empty_elbow = Change { place: elbow, removed: "M-1", fitted: none }

test "a swap touches each place that it lists" {
  broken = "a swap touches each place that it lists"
  on_paper = Swap { signature: signed("ann"), reason: "Worn", changes: [empty_elbow] }
  expect rule_broken_in(sample_lab(), "ann", :lead, lab => lab.swaps.insert(2, on_paper)) == broken

  // The swap's first change is made, and its second isn't.
  other_elbow = Place { ..elbow, robot: 2 }
  unmade = each(Change { place: other_elbow, removed: none, fitted: "M-1" }, empty_elbow, Change {
    place: elbow,
    removed: none,
    fitted: "M-2",
  })

  expect rule_broken_in(sample_lab(), "ann", :lead, lab => {
    force_swap(edit lab, "ann", "M-2")
    _ = lab.swaps.update(2, swap => swap.changes.push(unmade))
  }) == broken
}

test "a part is in one place at a time" {
  holding = History { fittings: [Fitting { swap: 1, serial: each("M-1", "M-2") }] }
  is_fitted = holding.serial() == "M-1"
  expect sample_lab().places.has_conflict(Place { ..elbow, robot: 2 }, holding) == is_fitted
}

test "a position holds its own kind" {
  expect not is_allowed("ann", :lead, lab => force_swap(edit lab, "ann", each("C-1", "unknown")))
  expect not is_allowed("ann", :lead, lab => lab.parts.put("M-1", Part { kind: :cable }))
  for_cables = Position { name: "Elbow", kind: :cable }
  expect not is_allowed("ann", :lead, lab => lab.positions.put(elbow.position, for_cables))
}

test "a test keeps its earlier revisions" {
  rewritten = BenchTest { name: "Brake", revisions: [without_the_elbow] }
  expect not is_allowed("ann", :lead, lab => lab.tests.put(1, rewritten))
  expect not is_allowed("ann", :lead, lab => lab.tests.remove(1))
}

test "a revision is signed by its author" {
  forged =
    each(none, some(signed("bo")), some(Signature { user_id: "ann", at: Moment.epoch() + 1h }))
  expect rule_broken_in(
    sample_lab(),
    "ann",
    :lead,
    lab => drop_the_elbow(edit lab, signature: forged),
  ) == "a revision is signed by its author"
}

test "a run is opened in the caller's name, on the lab as it is" {
  forged = each(
    other_run_by("bo"),
    Run { ..other_run_by("ann"), last_swap: 9 },
    Run { ..other_run_by("ann"), revision: 9 },
    Run { ..other_run_by("ann"), stage: :finished(pass_by("ann")) },
  )
  expect not is_allowed("ann", :lead, lab => lab.runs.put(2, forged))
}

test "a second run is opened only once the first has ended or been interrupted" {
  var before = sample_lab()
  expect rule_broken_in(before, "bo", :lead, lab => lab.runs.put(2, run_by("bo")))
    == "a prototype has one run of a test under way at a time"

  match each("abandoned", "finished", "interrupted") {
    "abandoned" => set_stage(edit before, :abandoned(signed("ann")))
    "finished" => set_stage(edit before, :finished(pass_by("ann")))
    else => force_swap(edit before, "ann", "M-2")
  }

  second = Run { ..run_by("bo"), last_swap: before.last_swap() }
  expect is_allowed_in(before, "bo", :lead, lab => lab.runs.put(2, second))
}

test "a result can't be entered behind a later one" {
  var before = sample_lab()
  before.runs.insert(2, Run { ..run_by("bo"), stage: :finished(pass_by("bo")) })
  expect rule_broken_in(before, "ann", :lead, lab => set_stage(edit lab, :finished(pass_by("ann"))))
    == "a new result is the latest"
}

test "only its opener finishes a run, though a lead may abandon it" {
  entry = pass_by(each("ann", "bo"))
  expect not is_allowed("bo", :lead, lab => set_stage(edit lab, :finished(entry)))
  expect not is_allowed("bo", :engineer, lab => set_stage(edit lab, :abandoned(signed("bo"))))
  expect is_allowed("bo", :lead, lab => set_stage(edit lab, :abandoned(signed("bo"))))
}

test "a result can be withdrawn, but not edited, reopened or deleted" {
  var before = sample_lab()
  set_stage(edit before, :finished(pass_by("ann")))
  withdrawal = Withdrawal { signature: signed("bo"), reason: "Wrong rig" }
  withdrawn = Stage.withdrawn(pass_by("ann"), withdrawal)
  expect is_allowed_in(before, "bo", :lead, lab => set_stage(edit lab, withdrawn))
  expect not is_allowed_in(before, "bo", :engineer, lab => set_stage(edit lab, withdrawn))

  edited = Entry { ..pass_by("ann"), verdict: :fail }
  stage = each(Stage.open, Stage.finished(edited), Stage.withdrawn(edited, withdrawal))
  expect not is_allowed_in(before, each("ann", "bo"), :lead, lab => set_stage(edit lab, stage))
  expect not is_allowed_in(before, "ann", :lead, lab => lab.runs.remove(1))
}

test "no result is entered after a relevant swap, even if the run is redated" {
  var before = sample_lab()
  force_swap(edit before, "bo", each("M-1", "M-2"))
  finished = Run {
    ..run_by("ann"),
    last_swap: SwapId(each(1, 2)),
    stage: :finished(pass_by("ann")),
  }

  expect not is_allowed_in(before, "ann", :lead, lab => lab.runs.put(1, finished))
}

test "neither refitting the old part nor dropping its position revives a pass" {
  var lab = sample_lab()
  passed = Run { ..run_by("ann"), stage: :finished(pass_by("ann")) }
  expect standing.judge(lab, passed) is :stands
  force_swap(edit lab, "bo", "M-2")
  force_swap(edit lab, "bo", "M-1")
  expect standing.judge(lab, passed) is :out_of_date
  drop_the_elbow(edit lab)
  expect standing.judge(lab, passed) is :out_of_date
}

// Ann's run has passed, and the second test hasn't been run.
fn passed_lab() -> State {
  var lab = sample_lab()
  lab.names.put("kim", "Kim")
  set_stage(edit lab, :finished(pass_by("ann")))
  lab
}

fn correction_by(user_id: Str) -> Correction {
  Correction { signature: signed(user_id), notes: "Drift 0.2 mm", reason: "Missed the point" }
}

test "a correction is by its result's engineer, and is for good" {
  (passed, anns) = (passed_lab(), correction_by("ann"))
  role = each(Role.observer, Role.engineer, Role.lead)
  expect is_allowed_in(passed, "ann", role, lab => lab.corrections.put((1, 1), anns))
    == (role is not :observer)

  var corrected = passed_lab(), withdrawn = passed_lab()
  corrected.corrections.insert((1, 1), anns)
  withdrawal = Withdrawal { signature: signed("ann"), reason: "Wrong rig" }
  set_stage(edit withdrawn, :withdrawn(pass_by("ann"), withdrawal))
  backdated = Correction {
    ..anns,
    signature: Signature { user_id: "ann", at: Moment.epoch() - 1h },
  }

  reworded = Correction { ..anns, notes: "" }
  expect [
    rule_broken_in(passed, "bo", :lead, lab => lab.corrections.put((1, 1), correction_by("bo"))),
    rule_broken_in(passed, "bo", :lead, lab => lab.corrections.put((1, 1), anns)),
    rule_broken_in(passed, "ann", :lead, lab => lab.corrections.put((1, 1), backdated)),
    rule_broken_in(passed, "ann", :lead, lab => lab.corrections.put((2, 1), anns)),
    rule_broken_in(sample_lab(), "ann", :lead, lab => lab.corrections.put((1, 1), anns)),
    rule_broken_in(withdrawn, "ann", :lead, lab => lab.corrections.put((1, 1), anns)),
    rule_broken_in(corrected, "ann", :lead, lab => lab.corrections.put((1, 0), anns)),
    rule_broken_in(corrected, "ann", :lead, lab => lab.corrections.put((1, 1), reworded)),
    rule_broken_in(corrected, "ann", :lead, lab => lab.corrections.remove((1, 1))),
  ].all(rule => rule == "a correction is by its result's engineer, and is for good")
}

fn kims_sign_off(lab: State) -> SignOff {
  SignOff {
    statement: statements.of_robot(lab, elbow.robot),
    purpose: "Trial",
    waivers: [Waiver { test: 2, words: "Parked" }],
    signature: signed("kim"),
    signer: "Kim",
    last_swap: 1,
  }
}

fn signed_lab() -> State {
  var lab = passed_lab()
  lab.sign_offs.insert(1, kims_sign_off(lab))
  lab
}

test "a sign-off is signed by a lead, and never changes" {
  broken = "a sign-off is signed by a lead, and never changes"
  fair = kims_sign_off(passed_lab())
  expect is_allowed_in(passed_lab(), "kim", :lead, lab => lab.sign_offs.insert(1, fair))
  forged = each(
    SignOff { ..fair, signature: signed("bo") },
    SignOff { ..fair, signer: "Bo" },
    SignOff { ..fair, last_swap: 2 },
  )
  expect [
    rule_broken_in(passed_lab(), "kim", :engineer, lab => lab.sign_offs.insert(1, fair)),
    rule_broken_in(passed_lab(), "kim", :lead, lab => lab.sign_offs.insert(2, fair)),
    rule_broken_in(passed_lab(), "kim", :lead, lab => lab.sign_offs.insert(1, forged)),
    rule_broken_in(signed_lab(), "kim", :lead, lab => lab.sign_offs.put(1, SignOff {
      ..fair,
      purpose: "Sale",
    })),
    rule_broken_in(signed_lab(), "kim", :lead, lab => lab.sign_offs.remove(1)),
  ].all(rule => rule == broken)
}

test "a sign-off is true, and waives what hasn't passed" {
  var before = passed_lab()
  var unfair = kims_sign_off(before)
  match each("part", "test", "waiver", "run") {
    "part" => unfair.statement.parts[0].serial = "M-2"
    "test" => _ = unfair.statement.tests.pop()
    "waiver" => unfair.waivers = []
    else => before.runs.insert(2, other_run_by("ann"))
  }

  expect rule_broken_in(before, "kim", :lead, lab => lab.sign_offs.insert(1, unfair))
    == "a sign-off is true, and waives what hasn't passed"
}

fn lapse(edit lab: State, id: SignOffId, ending: Ending, user_id: Str = "kim") {
  lab.lapses.put(id, Lapse { ending, signature: signed(user_id) })
}

test "a lapse is signed by whoever caused it, and is for good" {
  var revoked = signed_lab()
  lapse(edit revoked, 1, :revocation("Canceled"))
  expect is_allowed_in(
    signed_lab(),
    "kim",
    :lead,
    lab => lapse(edit lab, 1, :revocation("Canceled")),
  )
  expect [
    rule_broken_in(signed_lab(), "bo", :lead, lab => lapse(edit lab, 1, :revocation("Canceled"))),
    rule_broken_in(signed_lab(), "kim", :lead, lab => lapse(edit lab, 2, :revocation("Canceled"))),
    rule_broken_in(revoked, "kim", :lead, lab => lapse(edit lab, 1, :revocation("Mistake"))),
    rule_broken_in(revoked, "kim", :lead, lab => lab.lapses.remove(1)),
  ].all(rule => rule == "a lapse is signed by whoever caused it, and is for good")
}

test "a sign-off lapses only for an event that ends it" {
  ending: Ending = each(
    :swap(1),
    :revision(1, 1),
    :failure(1),
    :withdrawal(1),
    :retirement,
    :revocation("Canceled"),
  )
  expect rule_broken_in(
    signed_lab(),
    "ann",
    :engineer,
    lab => lapse(edit lab, 1, ending, user_id: "ann"),
  ) == "a sign-off lapses only for an event that ends it"
}

test "nor does one lapse for a revision that leaves its pass standing" {
  expect rule_broken_in(signed_lab(), "ann", :lead, lab => {
    drop_the_elbow(edit lab)
    lapse(edit lab, 1, :revision(1, 2), user_id: "ann")
  }) == "a sign-off lapses only for an event that ends it"
}

// The rule that each way of saving those words breaks.
fn rules_broken_by(words: Text) -> List<Text?> {
  (signature, fair) = (signed("ann"), kims_sign_off(passed_lab()))
  waivers: List<Waiver> = [Waiver { test: 2, words }]
  [
    rule_broken_in(sample_lab(), "ann", :engineer, lab => {
      force_swap(edit lab, "ann", "M-2")
      _ = lab.swaps.update(2, swap => { swap.reason = words })
    }),
    rule_broken_in(passed_lab(), "ann", :engineer, lab => {
      set_stage(edit lab, :withdrawn(pass_by("ann"), Withdrawal { signature, reason: words }))
    }),
    rule_broken_in(passed_lab(), "ann", :engineer, lab => {
      lab.corrections.insert((1, 1), Correction { signature, notes: "2 mm", reason: words })
    }),
    rule_broken_in(passed_lab(), "kim", :lead, lab => {
      lab.sign_offs.insert(1, SignOff { ..fair, purpose: words })
    }),
    rule_broken_in(passed_lab(), "kim", :lead, lab => {
      lab.sign_offs.insert(1, SignOff { ..fair, waivers })
    }),
    rule_broken_in(signed_lab(), "kim", :lead, lab => lapse(edit lab, 1, :revocation(words))),
  ]
}

test "a new purpose, waiver or reason can be seen" (pieces: [(Unseen, Gap?); 3]) {
  unseen = pieces.map(((hidden, gap)) => "{hidden.written}{gap?.written else ""}").join("")
  if not unseen.is_blank() {
    expect rules_broken_by(unseen).all(it => it == "a new purpose, waiver or reason can be seen")
  }

  expect rules_broken_by("{unseen}{each("a", ".", "א", "👍", "⠁")}{unseen}").all(it => it is none)
}

// Tests every row of an edited lab, as a start does. So does the change that adds a first
// prototype.
fn reason_not_to_start(make_edit: fn(edit State)) -> Text? {
  var saved = sample_lab()
  make_edit(edit saved)
  ada = saved.robots.get(elbow.robot) else panic("the sample has it")
  saved.robots.remove(elbow.robot)
  rule_broken_in(saved, "ann", :lead, lab => lab.robots.insert(elbow.robot, ada))
}

test "a release doesn't start if the next swap, run or revision wouldn't be the last" {
  broken = "the next number is the highest"
  expect reason_not_to_start(lab => lab.runs.put(2, other_run_by("ann"))) is none
  expect reason_not_to_start(lab => lab.runs.put(3, other_run_by("ann"))) == broken
  empty_swap = Swap { signature: signed("ann"), reason: "Worn", changes: [] }
  expect reason_not_to_start(lab => lab.swaps.put(3, empty_swap)) == broken
  backward = [without_the_elbow, Revision { ..without_the_elbow, number: 1 }]
  expect reason_not_to_start(lab => lab.tests.put(2, BenchTest {
    name: "Reach",
    revisions: backward,
  })) == broken
}

test "a release doesn't start if the log and a place's history disagree" {
  broken = "the log agrees with the places' histories"
  expect reason_not_to_start(lab => force_swap(edit lab, "ann", "M-2")) is none
  expect reason_not_to_start(lab => force_fitting(edit lab, SwapId(each(1, 2)), "M-2")) == broken
  on_paper = Swap { signature: signed("ann"), reason: "Worn", changes: [empty_elbow] }
  expect reason_not_to_start(lab => lab.swaps.insert(2, on_paper)) == broken
}

test "a release doesn't start with a run that refers to what doesn't exist" {
  run = run_by("ann")
  stray = each(
    Run { ..run, robot: 2 },
    Run { ..run, test: 3 },
    Run { ..run, last_swap: 2 },
    Run { ..run, revision: 2 },
  )
  expect reason_not_to_start(lab => lab.runs.put(1, stray)) == "a run refers to what exists"
}

test "a release doesn't start with a run under way behind a newer one" {
  newer = Run { ..run_by("bo"), stage: each(Stage.open, Stage.finished(pass_by("bo"))) }
  expect reason_not_to_start(lab => lab.runs.put(2, newer)) == "only the newest run is under way"
  expect reason_not_to_start(lab => {
    force_swap(edit lab, "bo", "M-2")
    lab.runs.put(2, Run { ..newer, last_swap: 2 })
  }) is none
}

test "a release doesn't start with a part in a retired position" {
  retired = Position { name: "Elbow", kind: :motor, is_retired: true }
  expect reason_not_to_start(lab => lab.positions.put(elbow.position, retired))
    == "a part is only in a position that's in use"
}

test "a release doesn't start with a current sign-off that no longer describes its prototype" {
  expect reason_not_to_start(lab => { lab = signed_lab() }) is none
  harm = each("swapped", "unlisted", "withdrawn", "retired", "stray lapse")
  broken = reason_not_to_start(lab => {
    lab = signed_lab()
    match harm {
      "swapped" => _ = lab.sign_offs.update(1, it => { it.statement.parts[0].serial = "M-2" })
      "unlisted" => _ = lab.sign_offs.update(1, it => it.statement.parts.clear())
      "withdrawn" => set_stage(edit lab, :withdrawn(pass_by("ann"), Withdrawal {
        signature: signed("ann"),
        reason: "Wrong rig",
      }))
      "retired" => _ = lab.robots.update(elbow.robot, it => { it.is_retired = true })
      else => lapse(edit lab, 2, :retirement)
    }
  })

  expect broken == "a current sign-off describes its prototype"
}
