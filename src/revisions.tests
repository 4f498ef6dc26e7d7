// The preview of an edit to a test, and the entry that the edit leaves.
import test_tabs { BrowserTab, css }
import server/scenarios { TestClient }
import ./bench_tests
import ./causes
import ./ids { brake, elbow, shoulder }
import ./main { play }
import ./people { invited }
import ./records { BenchTest, Fitting, History, Position, Revision, Robot, Run, Signature, SwapId }
import ./runs
import ./standing
import ./state { State }
import ./steps { fit, must_be_repeated, retire_robot, retire_test, reword, still_count, swap }
import ./team_lab { Team, anns_run, with_brake_runs }

// The preview's headings and runs, from the top.
fn preview(tab: BrowserTab) -> List<Text> {
  tab.texts(css("dialog .effects :is(h2, h4, li > span)"))
}

const interrupts = "Runs that it would interrupt"

fn revision(lead: TestClient) -> Int { lead.send(Server.bench_tests.one(brake)).revision }

fn entry(tab: BrowserTab, number: Int) -> List<Text> {
  tab.texts(css("#revision-{number} :is(h4, p, .changes li, li > span:first-child)"))
}

// Who made each revision and on which day, from the top.
fn bylines(tab: BrowserTab) -> List<Text> {
  tab.texts(css(".revision h3 + small")).map(it => Text(it.cut(',').0))
}

test "a wrong tick is previewed, can be canceled, and is blamed on its revision"
    with scenarios, test_tabs {
  play(() => {
    lead = with_brake_runs().lead
    swap(lead, [fit(1, shoulder, "S-9")])
    tab = lead.open_tab("/tests/{brake}")
    for is_confirmed in [false, true] {
      expect tab.texts(css(".standing"))[..2] == ["Pass stands", "Pass stands"]
      tab.click("Edit")
      tab.click(css("label", text: "Shoulder motor"))
      expect not tab.is_visible(still_count)
      tab.click("Save")
      expect revision(lead) == 1
      expect preview(tab) == ["1 test would have to be repeated", "Brake on P1"]
      if is_confirmed { break }
      tab.click("Go back")
      tab.click("Cancel")
    }

    tab.click("Confirm")
    reader = invited("olu", :observer).0.open_tab("/tests/{brake}")
    expect reader.texts(css(".cell .badge"))
      == ["Out of date", "Pass stands", "Failed", "Not run", "Under way"]
    expect reader.texts(css(".reason"))[0] == "Shoulder motor, added in revision 2"
    expect reader.texts(css(".revision h3")) == ["Revision 2", "Revision 1"]
    expect bylines(reader) == ["Lab lead · Mar 1", "Lab lead · Mar 1"]
    expect entry(reader, 2)
      == ["What changed", "Added Shoulder motor", "Passes put out of date", "Brake on P1"]
  })
}

test "an edit that costs nothing has no preview, but has an entry" with scenarios, test_tabs {
  play(() => {
    kim = with_brake_runs().kim
    scenarios.move_clock(24h)
    tab = kim.open_tab("/tests/{brake}")
    reword(tab, "Hang 50 kg", still_count)
    expect bylines(tab) == ["Kim · Mar 2", "Lab lead · Mar 1"]
    expect entry(tab, 2) == [
      "What changed", "Changed the procedure", "From", "Hang 5 kg", "To", "Hang 50 kg", still_count,
      "Passes put out of date", "None",
    ]
  })
}

test "nothing is saved if the list has changed since the preview" with scenarios, test_tabs {
  play(() => {
    Team { lead, ann, .. } = with_brake_runs()
    tab = lead.open_tab("/tests/{brake}")
    reword(tab, "Hang 50 kg", must_be_repeated)
    expect preview(tab) == [
      "2 tests would have to be repeated",
      "Brake on P1",
      "Brake on P2",
      interrupts,
      "Brake on P4",
    ]

    ann.send(Server.runs.finish(anns_run, :pass, ""))
    scenarios.wait(each(0s, 5s))
    tab.click("Confirm")
    expect revision(lead) == 1 and tab.has_text(css("dialog"), "so nothing was saved")
    expect preview(tab)
      == ["3 tests would have to be repeated", "Brake on P1", "Brake on P2", "Brake on P4"]

    tab.click("Confirm")
    expect entry(tab, 2)[6..]
      == [must_be_repeated, "Passes put out of date", "Brake on P1", "Brake on P2", "Brake on P4"]
  })
}

test "a retired prototype's pass is set apart, and is still lost" with scenarios, test_tabs {
  play(() => {
    lead = with_brake_runs().lead
    retire_robot(lead, 2)
    tab = lead.open_tab("/tests/{brake}")
    reword(tab, "Hang 50 kg", must_be_repeated)
    expect preview(tab) == [
      "1 test would have to be repeated",
      "Brake on P1",
      "Retired, but would still go out of date",
      "Brake on P2 Retired",
      interrupts,
      "Brake on P4",
    ]

    tab.click("Confirm")
    retire_robot(lead, 2, is_retired: false)
    tab.reload()
    expect tab.texts(css(".standing"))[..2] == ["Out of date", "Out of date"]
    expect entry(tab, 2)[7..]
      == ["Passes put out of date", "Brake on P1", "Brake on P2", "Runs interrupted", "Brake on P4"]
  })
}

test "a preview goes by whether the edit leaves the test retired" with scenarios, test_tabs {
  play(() => {
    lead = with_brake_runs().lead
    is_retiring = each(true, false)
    retire_test(lead, brake, is_retired: not is_retiring)
    tab = lead.open_tab("/tests/{brake}")
    tab.click("Edit")
    tab.click(css("label", text: "Retired"))
    tab.type("Procedure", "Hang 50 kg")
    tab.click(must_be_repeated)
    tab.click("Save")
    expect preview(tab)[0]
      == if is_retiring {
        "No test would have to be repeated"
      } else {
        "2 tests would have to be repeated"
      }
  })
}

test "going back keeps what was entered, and the next preview is for the new edit"
    with scenarios, test_tabs {
  play(() => {
    lead = with_brake_runs().lead
    swap(lead, [fit(1, shoulder, "S-9")])
    tab = lead.open_tab("/tests/{brake}")
    reword(tab, "Hang 50 kg", must_be_repeated)
    expect tab.is_focused("Go back") and not tab.is_visible(still_count)
    tab.click("Go back")
    expect tab.value("Procedure") == "Hang 50 kg" and tab.is_checked(must_be_repeated)
    tab.click(still_count)
    tab.click(css("label", text: "Shoulder motor"))
    tab.click("Save")
    expect preview(tab) == ["1 test would have to be repeated", "Brake on P1"]

    tab.set_network(:lost_reply(1))
    tab.click("Confirm")
    scenarios.wait(45s)
    expect revision(lead) == 2 and tab.count(css("dialog")) == 0
    tab.click("Edit")
    tab.type("Procedure", "Hang 60 kg")
    expect not tab.is_checked(still_count) and not tab.is_checked(must_be_repeated)
  })
}

test "a lead who confirms after another lead's edit is asked about it first"
    with scenarios, test_tabs {
  play(() => {
    Team { lead, kim, .. } = with_brake_runs()
    tab = lead.open_tab("/tests/{brake}")
    reword(tab, "Hang 50 kg", must_be_repeated)
    reword(kim.open_tab("/tests/{brake}"), "Hang 7 kg", still_count)
    scenarios.wait(5s)
    tab.click("Confirm")
    expect revision(lead) == 2
    tab.click("Keep mine")
    tab.click("Confirm")
    expect entry(tab, 3)[2..7] == ["From", "Hang 7 kg", "To", "Hang 50 kg", must_be_repeated]
  })
}

test "a run that a new position interrupts names the revision, unless the swap came later"
    with scenarios, test_tabs {
  play(() => {
    Team { lead, ann, .. } = with_brake_runs()
    swap(lead, [fit(4, shoulder, "S-8")])
    tab = lead.open_tab("/tests/{brake}")
    tab.click("Edit")
    tab.click(css("label", text: "Shoulder motor"))
    tab.click("Save")
    expect preview(tab) == ["No pass would go out of date", interrupts, "Brake on P4"]
    tab.click("Confirm")
    expect ann.send(Server.runs.finish(anns_run, :pass, "")) fails e
      and e.message.contains("Lab lead added “Shoulder motor” in revision 2, and that was touched")

    swap(lead, [fit(1, shoulder, "S-9")])
    tab.reload()
    expect tab.texts(css(".reason"))[0] == "Shoulder motor, swap 3"
    tab.visit("/runs/{anns_run}")
    expect tab.has_text(css(".alert"), "Shoulder motor was added to the test in revision 2.")
    tab.click("revision 2")
    expect entry(tab, 2)[2..]
      == ["Passes put out of date", "None", "Runs interrupted", "Brake on P4"]
  })
}

// ## An earlier release's revisions

// That release saved only a procedure and positions. Brake was reworded, and then given the
// shoulder.
fn with_earlier_revisions() -> State {
  var lab = State {}
  lab.robots.insert(1, Robot { name: "P1", description: "" })
  lab.positions.insert(shoulder, Position { name: "Shoulder motor", kind: :motor })
  lab.positions.insert(elbow, Position { name: "Elbow motor", kind: :motor })
  lab.tests.insert(brake, BenchTest {
    name: "Brake",
    revisions: [
      Revision { number: 1, procedure: "Hang 5 kg", positions: [elbow] },
      Revision { number: 2, procedure: "Hang 50 kg", positions: [elbow] },
      Revision { number: 3, procedure: "Hang 50 kg", positions: [elbow, shoulder] },
    ],
  })

  lab
}

test "an earlier release's procedure leaves passes standing, and its wrong tick gets the blame" {
  var lab = with_earlier_revisions()
  opened = Signature { user_id: "ann", at: Moment.epoch() }
  run = Run { robot: 1, test: brake, opened, revision: 1, last_swap: 0 }
  expect standing.is_undisturbed(lab, run)

  for (position, swap) in [(shoulder, SwapId(1)), (elbow, SwapId(2))] {
    lab.places.put(run.place(position), History { fittings: [Fitting { swap, serial: none }] })
  }

  expect causes.since(lab, 1, run) == [:added("Shoulder motor", 3), :touched("Elbow motor", 2)]
}
