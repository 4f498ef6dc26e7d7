// A lead edits a test: what the preview says, what happens to its passes, and the entry it leaves.
import test_tabs { BrowserTab, css }
import server/scenarios { TestClient, kill, start }
import ./bench_tests
import ./ids { brake, elbow, grip, p1, p2, shoulder, tendon }
import ./main { play }
import ./people { invited }
import ./runs
import ./sample_lab { busy_lab }
import ./steps {
  fit, must_be_repeated, retire_robot, retire_test, reword, run_test, set_positions, sign_off,
  still_count, swap,
}
import ./team_lab { Team, anns_run, team_lab, with_brake_runs }

// The preview's headings and runs, from the top.
pub fn previewed(tab: BrowserTab) -> List<Text> {
  tab.texts(css("dialog .effects :is(h2, h4, li > span)"))
}

pub const interrupts = "Runs that it would interrupt"

fn revision(lead: TestClient) -> Int { lead.send(Server.bench_tests.one(brake)).revision }

pub fn entry(tab: BrowserTab, number: Int) -> List<Text> {
  tab.texts(css("#revision-{number} :is(h4, p, .changes li, li > span:first-child)"))
}

// Who made each revision and on which day, from the top.
fn bylines(tab: BrowserTab) -> List<Text> {
  tab.texts(css(".revision h3 + small")).map(it => Text(it.cut(',').0))
}

// What's shown for P1 to P4.
fn badges(tab: BrowserTab) -> List<Text> { tab.texts(css(".cell .badge")) }

// ## New positions

test "a wrong tick is previewed, can be canceled, and is blamed on its revision"
    with scenarios, test_tabs {
  play(() => {
    lead = with_brake_runs().lead
    swap(lead, [fit(1, shoulder, "S-9")])
    tab = lead.open_tab("/tests/{brake}")
    for is_confirmed in [false, true] {
      expect tab.texts(css(".standing"))[..2] == ["Pass stands", "Pass stands"]
      tab.click("Edit")
      tab.click(css("label", text: "Shoulder motor"))
      expect not tab.is_visible(still_count)
      tab.click("Save")
      expect revision(lead) == 1
      expect previewed(tab) == ["1 test would have to be repeated", "Brake on P1"]
      if is_confirmed { break }
      tab.click("Go back")
      tab.click("Cancel")
    }

    tab.click("Confirm")
    reader = invited("olu", :observer).0.open_tab("/tests/{brake}")
    expect reader.texts(css(".cell .badge"))
      == ["Out of date", "Pass stands", "Failed", "Not run", "Under way"]
    expect reader.texts(css(".reason"))[0] == "Shoulder motor, added in revision 2"
    expect reader.texts(css(".revision h3")) == ["Revision 2", "Revision 1"]
    expect bylines(reader) == ["Lab lead · Mar 1", "Lab lead · Mar 1"]
    expect entry(reader, 2)
      == ["What changed", "Added Shoulder motor", "Passes put out of date", "Brake on P1"]
  })
}

test "adding a touched position to a test puts its pass out of date for good"
    with scenarios, test_tabs {
  play(() => {
    lead = busy_lab()
    set_positions(lead, grip, [shoulder])
    set_positions(lead, grip, [shoulder, tendon])
    tab = lead.open_tab("/tests/{grip}")
    expect tab.texts(css(".standing")) == ["Pass stands", "Withdrawn"]

    set_positions(lead, grip, [shoulder, tendon, elbow])
    set_positions(lead, grip, [shoulder, tendon])
    tab.reload()
    expect tab.texts(css(".standing")) == ["Out of date", "Withdrawn"]
    expect tab.is_visible("Elbow, added in revision 4")
    tab.click("Its results")
    expect tab.texts(css("tbody .badge")) == ["Withdrawn", "Superseded", "Out of date"]
  })
}

// ## New procedures

test "a new procedure needs a choice, and earlier passes may still count"
    with scenarios, test_tabs {
  play(() => {
    Team { lead, ann, .. } = with_brake_runs()
    tab = lead.open_tab("/tests/{brake}")
    tab.click("Edit")
    tab.type("Procedure", "Hang 50 kg")
    tab.click("Save")
    expect tab.is_visible("Choose whether earlier passes still count.")
    expect lead.send(Server.bench_tests.one(brake)).revision == 1
    expect not tab.is_checked(still_count) and not tab.is_checked(must_be_repeated)

    tab.click(still_count)
    tab.click("Save")
    expect tab.is_visible("Bench test, revision 2") and tab.count(css("dialog")) == 0
    ann.send(Server.runs.finish(anns_run, :pass, ""))
    tab.reload()
    expect badges(tab) == ["Pass stands", "Pass stands", "Failed", "Pass stands"]
  })
}

test "passes that must be repeated stay out of date, whatever is edited later"
    with scenarios, test_tabs {
  play(() => {
    Team { lead, ann, .. } = with_brake_runs()
    tab = lead.open_tab("/tests/{brake}")
    reword(tab, "Hang 50 kg", must_be_repeated)
    tab.click("Confirm")
    for is_put_back in [false, true] {
      if is_put_back {
        reword(tab, "Hang 5 kg", still_count)
        kill()
        start([])
        tab.reload()
      }

      expect badges(tab) == ["Out of date", "Out of date", "Failed", "Not run", "Interrupted"]
      expect tab.texts(css(".reason"))
        == ["New procedure, revision 2", "New procedure, revision 2", "Lab lead · Mar 1, 2027"]
      expect ann.send(Server.runs.finish(anns_run, :pass, "")) fails e
        and e.message.contains("Lab lead changed the procedure in revision 2 after you opened")
    }

    expect lead.open_tab("/plan?steps=2:{elbow}:E-9").is_visible("No pass would go out of date")
    _ = run_test(ann, 1, brake)
    tab.reload()
    expect badges(tab)[..2] == ["Pass stands", "Out of date"]
  })
}

// ## The preview

test "an edit that costs nothing has no preview, but has an entry" with scenarios, test_tabs {
  play(() => {
    kim = with_brake_runs().kim
    scenarios.move_clock(24h)
    tab = kim.open_tab("/tests/{brake}")
    reword(tab, "Hang 50 kg", still_count)
    expect bylines(tab) == ["Kim · Mar 2", "Lab lead · Mar 1"]
    expect entry(tab, 2) == [
      "What changed", "Changed the procedure", "From", "Hang 5 kg", "To", "Hang 50 kg", still_count,
      "Passes put out of date", "None",
    ]
  })
}

test "nothing is saved if the list has changed since the preview" with scenarios, test_tabs {
  play(() => {
    Team { lead, ann, .. } = with_brake_runs()
    tab = lead.open_tab("/tests/{brake}")
    reword(tab, "Hang 50 kg", must_be_repeated)
    expect previewed(tab) == [
      "2 tests would have to be repeated",
      "Brake on P1",
      "Brake on P2",
      interrupts,
      "Brake on P4",
    ]

    ann.send(Server.runs.finish(anns_run, :pass, ""))
    scenarios.wait(each(0s, 5s))
    tab.click("Confirm")
    expect revision(lead) == 1 and tab.has_text(css("dialog"), "so nothing was saved")
    expect previewed(tab)
      == ["3 tests would have to be repeated", "Brake on P1", "Brake on P2", "Brake on P4"]

    tab.click("Confirm")
    expect entry(tab, 2)[6..]
      == [must_be_repeated, "Passes put out of date", "Brake on P1", "Brake on P2", "Brake on P4"]
  })
}

test "a retired prototype's pass is set apart, and is still lost" with scenarios, test_tabs {
  play(() => {
    lead = with_brake_runs().lead
    retire_robot(lead, 2)
    tab = lead.open_tab("/tests/{brake}")
    reword(tab, "Hang 50 kg", must_be_repeated)
    expect previewed(tab) == [
      "1 test would have to be repeated",
      "Brake on P1",
      "Retired, but would still go out of date",
      "Brake on P2 Retired",
      interrupts,
      "Brake on P4",
    ]

    tab.click("Confirm")
    retire_robot(lead, 2, is_retired: false)
    tab.reload()
    expect tab.texts(css(".standing"))[..2] == ["Out of date", "Out of date"]
    expect entry(tab, 2)[7..]
      == ["Passes put out of date", "Brake on P1", "Brake on P2", "Runs interrupted", "Brake on P4"]
  })
}

test "a preview goes by whether the edit leaves the test retired" with scenarios, test_tabs {
  play(() => {
    lead = with_brake_runs().lead
    is_retiring = each(true, false)
    retire_test(lead, brake, is_retired: not is_retiring)
    tab = lead.open_tab("/tests/{brake}")
    tab.click("Edit")
    tab.click(css("label", text: "Retired"))
    tab.type("Procedure", "Hang 50 kg")
    tab.click(must_be_repeated)
    tab.click("Save")
    expect previewed(tab)[0]
      == if is_retiring {
        "No test would have to be repeated"
      } else {
        "2 tests would have to be repeated"
      }
  })
}

test "going back keeps what was entered, and the next preview is for the new edit"
    with scenarios, test_tabs {
  play(() => {
    lead = with_brake_runs().lead
    swap(lead, [fit(1, shoulder, "S-9")])
    tab = lead.open_tab("/tests/{brake}")
    reword(tab, "Hang 50 kg", must_be_repeated)
    expect tab.is_focused("Go back") and not tab.is_visible(still_count)
    tab.click("Go back")
    expect tab.value("Procedure") == "Hang 50 kg" and tab.is_checked(must_be_repeated)
    tab.click(still_count)
    tab.click(css("label", text: "Shoulder motor"))
    tab.click("Save")
    expect previewed(tab) == ["1 test would have to be repeated", "Brake on P1"]

    tab.set_network(:lost_reply(1))
    tab.click("Confirm")
    scenarios.wait(45s)
    expect revision(lead) == 2 and tab.count(css("dialog")) == 0
    tab.click("Edit")
    tab.type("Procedure", "Hang 60 kg")
    expect not tab.is_checked(still_count) and not tab.is_checked(must_be_repeated)
  })
}

test "a lead who confirms after another lead's edit is asked about it first"
    with scenarios, test_tabs {
  play(() => {
    Team { lead, kim, .. } = with_brake_runs()
    tab = lead.open_tab("/tests/{brake}")
    reword(tab, "Hang 50 kg", must_be_repeated)
    reword(kim.open_tab("/tests/{brake}"), "Hang 7 kg", still_count)
    scenarios.wait(5s)
    tab.click("Confirm")
    expect revision(lead) == 2
    tab.click("Keep mine")
    tab.click("Confirm")
    expect entry(tab, 3)[2..7] == ["From", "Hang 7 kg", "To", "Hang 50 kg", must_be_repeated]
  })
}

test "an edit that retires its test marks what it costs as retired, until the test is restored"
    with scenarios, test_tabs {
  play(() => {
    Team { kim, bo, .. } = team_lab()
    sign_off(kim, p1, "Cadaver lab")
    _ = bo.send(Server.runs.open(p2, brake))
    tab = kim.open_tab("/tests/{brake}")
    tab.click("Edit")
    tab.click(css("label", text: "Retired"))
    tab.type("Procedure", "Hang 50 kg")
    tab.click(must_be_repeated)
    tab.click("Save")
    (interrupted, lapsed) = ("Brake on P2 Retired Bo", "Sign-off 1 of P1 Cadaver lab")
    expect tab.texts(css("dialog .effects li")) == ["Brake on P1 Retired Ann", interrupted, lapsed]

    tab.click("Confirm")
    listed = css("#revision-2 :is(.outdated, .interrupted, .lapsed) li")
    expect tab.texts(listed) == ["Brake on P1 Retired", interrupted, lapsed]

    retire_test(kim, brake, is_retired: false)
    tab.reload()
    expect revision(kim) == 2
    expect tab.texts(listed) == ["Brake on P1 To repeat", "Brake on P2 Bo", lapsed]
    tab.click("Sign-off 1 of P1")
    expect tab.texts(css(".ending"))
      == ["It lapsed when revision 2 of Brake put its pass out of date."]
  })
}
