// Which swap or revision gets the blame for a pass that's out of date, or an interrupted run.
import test_tabs { css }
import server/scenarios
import ./ids { brake, elbow, shoulder }
import ./main { play }
import ./records { BenchTest, Fitting, History, Position, Robot, Signature }
import ./runs
import ./standing
import ./steps { fit, must_be_repeated, reword, swap }
import ./swap_log
import ./team_lab { Team, anns_run, with_brake_runs }
import ./test_edits { entry, interrupts, previewed }

test "a pass is put down to whichever came first of a swap and a new procedure"
    with scenarios, test_tabs {
  play(() => {
    lead = with_brake_runs().lead
    tab = lead.open_tab("/tests/{brake}")
    swap(lead, [fit(1, elbow, "E-8")])
    reword(tab, "Hang 50 kg", must_be_repeated)
    tab.click("Confirm")
    swap(lead, [fit(2, elbow, "E-9")])
    tab.reload()
    expect tab.texts(css(".reason"))[..2]
      == ["Elbow motor, swap 2, and 1 more", "New procedure, revision 2, and 1 more"]
    expect lead.send(Server.swap_log.one(3)).lost.cost.outdated.is_empty()
  })
}

test "a run's screen names the revision that ended it" with scenarios, test_tabs {
  play(() => {
    Team { lead, ann, .. } = with_brake_runs()
    office = lead.open_tab("/tests/{brake}")
    reword(office, "Hang 50 kg", must_be_repeated)
    office.click("Confirm")
    cause = "The procedure was changed in revision 2, and earlier runs no longer count."
    tab = ann.open_tab("/runs/1")
    expect tab.texts(css(".alert"))
      == ["{cause} The test has to be repeated, even if that edit is undone."]
    tab.visit("/runs/{anns_run}")
    expect tab.texts(css(".alert"))
      == ["{cause} It can't take a result, so run the test again from the start."]
    tab.click("Run it again")
    expect tab.is_visible("Hang 50 kg")
  })
}

test "a run that a new position interrupts names the revision, unless the swap came later"
    with scenarios, test_tabs {
  play(() => {
    Team { lead, ann, .. } = with_brake_runs()
    swap(lead, [fit(4, shoulder, "S-8")])
    tab = lead.open_tab("/tests/{brake}")
    tab.click("Edit")
    tab.click(css("label", text: "Shoulder motor"))
    tab.click("Save")
    expect previewed(tab) == ["No pass would go out of date", interrupts, "Brake on P4"]
    tab.click("Confirm")
    expect ann.send(Server.runs.finish(anns_run, :pass, "")) fails e
      and e.message.contains("Lab lead added “Shoulder motor” in revision 2, and that was touched")

    swap(lead, [fit(1, shoulder, "S-9")])
    tab.reload()
    expect tab.texts(css(".reason"))[0] == "Shoulder motor, swap 3"
    tab.visit("/runs/{anns_run}")
    expect tab.has_text(css(".alert"), "Shoulder motor was added to the test in revision 2.")
    tab.click("revision 2")
    expect entry(tab, 2)[2..]
      == ["Passes put out of date", "None", "Runs interrupted", "Brake on P4"]
  })
}

// ## An earlier release's revisions

// That release saved only a procedure and positions. Brake was reworded, and then given the
// shoulder.
fn with_earlier_revisions() -> State {
  var lab = State {}
  lab.robots.insert(1, Robot { name: "P1", description: "" })
  lab.positions.insert(shoulder, Position { name: "Shoulder motor", kind: :motor })
  lab.positions.insert(elbow, Position { name: "Elbow motor", kind: :motor })
  lab.tests.insert(brake, BenchTest {
    name: "Brake",
    revisions: [
      Revision { number: 1, procedure: "Hang 5 kg", positions: [elbow] },
      Revision { number: 2, procedure: "Hang 50 kg", positions: [elbow] },
      Revision { number: 3, procedure: "Hang 50 kg", positions: [elbow, shoulder] },
    ],
  })

  lab
}

test "an earlier release's procedure leaves passes standing, and its wrong tick gets the blame" {
  var lab = with_earlier_revisions()
  opened = Signature { user_id: "ann", at: Moment.epoch() }
  run = Run { robot: 1, test: brake, opened, revision: 1, last_swap: 0 }
  expect standing.is_undisturbed(lab, run)

  for (position, swap) in [(shoulder, SwapId(1)), (elbow, SwapId(2))] {
    lab.places.put(run.place(position), History { fittings: [Fitting { swap, serial: none }] })
  }

  expect since(lab, 1, run) == [:added("Shoulder motor", 3), :touched("Elbow motor", 2)]
}
