// Generated days seldom get to these. Most also say how they end, in case the model is wrong too.
import server/scenarios
import ../ids { ada, bea, brake, elbow, grip, reach, shoulder, tendon }
import ../main { play }
import ../records { RunId }
import ../run_reports
import ../steps { fit, take_out }
import ./day { Day }
import ./generated_days { Form, Move, Pick, make, slips }
import ./whiteboard { Rewrite }

fn statuses(day: Day, ids: [RunId]) -> List<run_reports.RunStatus> {
  day.compare()
  ids.map(id => day.model.card(id).status())
}

test "a position that a test lists for a while counts for each run that's older" with scenarios {
  play(() => {
    var day = Day()
    day.revise(brake, [elbow, tendon])
    day.revise(brake, [elbow])
    day.run_test(:bo, bea, brake, :pass)
    expect statuses(day, [1, 7]) == [:stands, :stands]
    make(edit day, :trade(:bo, 3))
    expect statuses(day, [1, 7]) == [:out_of_date, :stands]

    // Adding a position that's already been touched ends a pass, and interrupts a run.
    day.open(:ann, ada, reach)
    day.swap(:bo, [fit(ada, tendon, "C-2")])
    day.revise(reach, [tendon])
    day.revise(reach, [elbow, shoulder])
    day.finish(:ann, 8, :pass)
    expect statuses(day, [3, 8]) == [:out_of_date, :interrupted]
  })
}

test "a new procedure ends just the passes and runs of its own test that came before it"
    with scenarios {
  play(() => {
    var day = Day()
    day.open(:ann, ada, grip)
    twice = Rewrite { test: grip, positions: [shoulder, tendon], procedure: "Twice." }
    day.rewrite(twice)
    day.rewrite(Rewrite { ..twice, procedure: none, earlier_passes: :must_be_repeated })
    expect statuses(day, [2, 5, 7]) == [:stands, :stands, :under_way]

    day.rewrite(Rewrite { ..twice, earlier_passes: :must_be_repeated })
    day.run_test(:bo, bea, grip, :pass)
    day.rewrite(Rewrite { ..twice, procedure: "", earlier_passes: :still_count })
    day.finish(:ann, 7, :pass)
    expect statuses(day, [1, 2, 7, 8]) == [:stands, :out_of_date, :interrupted, :stands]
  })
}

test "a run that's opened beside an interrupted one is the one that counts" with scenarios {
  play(() => {
    var day = Day()
    day.open(:ann, ada, brake)
    make(edit day, :trade(:bo, 1))
    day.open(:bo, ada, brake)
    make(edit day, :trade(:bo, 1))
    day.open(:lead, ada, brake)
    expect statuses(day, [1, 7, 8, 9]) == [:out_of_date, :interrupted, :interrupted, :under_way]
    day.finish(:lead, 9, :fail)
    day.finish(:ann, 7, :pass)
    day.abandon(:lead, 8)
    expect statuses(day, [1, 7, 8, 9]) == [:superseded, :interrupted, :abandoned, :failed]
  })
}

test "what's lost while a test and its position are retired stays lost" with scenarios {
  play(() => {
    var day = Day()
    day.retire_or_restore(:test(grip))
    day.swap(:ann, [take_out(ada, tendon), take_out(bea, tendon)])
    day.retire_or_restore(:position(tendon))
    day.swap(:ann, [fit(ada, tendon, "C-1")])
    day.retire_or_restore(:test(grip))
    expect day.model.is_retired(:test(grip)) and day.model.part_in((ada, tendon)) is none

    day.retire_or_restore(:position(tendon))
    day.retire_or_restore(:test(grip))
    day.swap(:ann, [fit(ada, tendon, "C-1"), fit(bea, tendon, "C-2")])
    expect statuses(day, [1, 2, 5]) == [:stands, :out_of_date, :out_of_date]
  })
}

// A swap ends every sign-off that it touches, so in a generated day few live to meet the rest.
test "a sign-off meets each pair of events as the whiteboard says" with scenarios {
  set_time_limit(5m)
  strict = Form {
    test: 1,
    is_listed: [true, false, false],
    is_reworded: true,
    choice: :must_be_repeated,
  }

  events: List<Move> = [
    :run_test(:bo, 1, 1, :pass),
    :run_test(:bo, 1, 3, :pass),
    :run_test(:bo, 1, 3, :fail),
    :withdraw(none, 1),
    :withdraw(none, 2),
    :correct(none, 1, 1),
    :revise(strict),
    :revise(Form { ..strict, test: 3 }),
    :revise(Form { ..strict, is_listed: [true, false, true], choice: :still_count }),
    :retire_or_restore(2),
  ]
  play(() => {
    // Ada's Grip is out of date and so waived, and its Brake has the last result but one.
    var day = Day()
    day.run_test(:ann, ada, brake, :pass)
    day.run_test(:ann, ada, reach, :pass)
    day.swap(:ann, [fit(ada, tendon, "C-9")])
    for robot in [ada, bea] { day.sign_off(robot) }
    for _ in 0..2 { make(edit day, events[each(0..events.size)]) }
  })
}

// The parts are fitted, on the shelf and retired, and the day ends with several spellings of each.
test "a preview names the parts that each slip looks like, as the whiteboard says" with scenarios {
  play(() => {
    var day = Day()
    day.swap(:ann, [take_out(ada, elbow), take_out(ada, shoulder)])
    day.retire_or_restore(:part("M-1"))
    for slip in 0..slips.size {
      for part in [1, 2, 3] {
        pick = Pick { robot: 1, position: 1 + part % 2, part }
        day.swap(:bo, [pick.mistyped(slip), Pick { ..pick, position: 3 }.mistyped(slip)])
      }
    }

    day.compare()
  })
}
