import test_tabs { BrowserTab, css }
import server/scenarios { TestClient, kill, start, wait }
import ./board
import ./ids { brake, elbow, p1 }
import ./main { play }
import ./people { id_of, invited }
import ./run_reports { RunStatus }
import ./runs
import ./sign_off_reports
import ./steps {
  Lag, correct, correct_call, fit, retire_robot, retire_test, run_test, send_together, sign_call,
  sign_off, swap,
}
import ./team_lab { Team, team_lab }

// All that was done to the run after it was opened.
fn record(reader: TestClient, id: RunId) -> List<Text> {
  reader.send(Server.run_reports.one(id)).events[1..].map(it => match it.deed {
    :finished(:pass, notes) => "Passed: {notes}"
    :finished(:fail, notes) => "Failed: {notes}"
    :corrected(notes, _) => "Corrected: {notes}"
    :withdrawn(reason) => "Withdrawn: {reason}"
    :opened | :abandoned => panic("the run has a result")
  })
}

fn status(reader: TestClient, id: RunId) -> RunStatus {
  reader.send(Server.run_reports.one(id)).run.status
}

test "only the person who entered a result corrects it, while they're an engineer or a lead"
    with scenarios {
  play(() => {
    Team { kim, ann, bo, .. } = team_lab()
    anns_id = id_of(kim, "ann")
    kim.send(Server.people.set_role(anns_id, :observer))
    for other in [bo, kim, invited("olu", :observer).0, ann] {
      expect not other.send(Server.run_reports.one(1)).may_correct
      expect correct(other, 1, "Drift 0.2 mm") fails e and e.kind is :forbidden
    }

    kim.send(Server.people.set_role(anns_id, each(:engineer, :lead)))
    expect ann.send(Server.run_reports.one(1)).may_correct
    correct(ann, 1, "Drift 0.2 mm")
    expect record(bo, 1) == ["Passed: Drift 2 mm", "Corrected: Drift 0.2 mm"]
  })
}

test "a result that no longer counts can be corrected, and stands as it did" with scenarios {
  play(() => {
    Team { kim, ann, bo, .. } = team_lab()
    swap(bo, [fit(p1, elbow, "E-9")])
    correct(ann, 1, "Drift 0.2 mm")
    expect status(bo, 1) is :out_of_date
    expect bo.send(Server.run_reports.one(1)).causes == [:touched("Elbow motor", 2)]

    expect run_test(ann, p1, brake, :fail) == 3
    correct(ann, 3, "Slipped")
    correct(ann, 1, "Drift 0.3 mm")
    cell = bo.send(Server.board.overview()).columns[0].cells[0]
    expect cell.standing is :failed and cell.latest?.id == 3 and status(bo, 1) is :superseded

    retire_test(kim, brake)
    correct(ann, 3, "Slipped twice")
    retire_robot(kim, p1)
    correct(ann, 3, "Slipped once")
    expect record(bo, 3)
      == ["Failed: ", "Corrected: Slipped", "Corrected: Slipped twice", "Corrected: Slipped once"]
  })
}

test "a withdrawn result can't be corrected, and nor can a run with no result" with scenarios {
  play(() => {
    ann = team_lab().ann
    correct(ann, 1, "Drift 0.2 mm")
    ann.send(Server.runs.withdraw(1, "Wrong rig"))
    expect correct(ann, 1, "Drift 0.3 mm") fails e and e.message.starts_with("A withdrawn result")
    expect record(ann, 1)
      == ["Passed: Drift 2 mm", "Corrected: Drift 0.2 mm", "Withdrawn: Wrong rig"]

    expect ann.send(Server.runs.open(p1, brake)) == 3
    for is_abandoned in [false, true] {
      if is_abandoned { ann.send(Server.runs.abandon(3)) }
      expect correct(ann, 3, "Drift 0.3 mm") fails e and e.message.contains("has no result")
      expect [1, 3].all(id => not ann.send(Server.run_reports.one(RunId(id))).may_correct)
    }
  })
}

test "a correction is refused if it changes nothing, or began from older notes" with scenarios {
  play(() => {
    ann = team_lab().ann
    late = correct_call(ann, 1, "Drift 2 mm, cold")
    correct(ann, 1, "Drift 0.2 mm")
    expect correct(ann, 1, "Drift 0.2 mm") fails e and e.message == "The notes haven't changed."
    expect ann.send(late) fails e and e.code == "changed_elsewhere"
    expect record(ann, 1) == ["Passed: Drift 2 mm", "Corrected: Drift 0.2 mm"]
  })
}

test "of two corrections that race a withdrawal, at most one is saved, and before it" (
  lags: [Lag; 3],
) with scenarios {
  set_time_limit(5m)
  play(() => {
    Team { kim, ann, .. } = team_lab()
    wordings: List<Prose> = ["Drift 0.2 mm", "Drift 0.3 mm"]
    racers = wordings.map(it => ann.new_call(correct_call(ann, 1, it)))
      + [kim.new_call(Server.runs.withdraw(1, "Wrong rig"))]
    replies = simulate(only: [], () => send_together(racers, lags))
    saved = [0, 1].filter(i => replies[i].status() == 200).map(i => "Corrected: {wordings[i]}")
    expect saved.size <= 1
    expect record(ann, 1) == ["Passed: Drift 2 mm"] + saved + ["Withdrawn: Wrong rig"]
  })
}

// ## The run's screen

// This pastes the notes, since Chromium takes seconds to type the longest.
fn fill_in(tab: BrowserTab, notes: Str, reason: Str) {
  tab.type("Readings and notes", "")
  tab.paste("Readings and notes", notes)
  tab.type("Reason", reason)
}

fn correct_by_form(tab: BrowserTab, offered: Str, notes: Str, reason: Str) {
  tab.click("Correct the notes")
  expect tab.value("Readings and notes") == offered and tab.value("Reason") == ""
  fill_in(tab, notes, reason)
  tab.click("Save")
  expect tab.count(css("dialog form")) == 0
}

fn shown_notes(tab: BrowserTab) -> List<Text> { tab.texts(css(".current-notes p")) }

test "an engineer corrects a slip once, and everyone sees both wordings, even after a restart"
    with scenarios, test_tabs {
  play(() => {
    (ann, (olu, _)) = (team_lab().ann, invited("olu", :observer))
    wait(1h)
    tab = ann.open_tab("/runs/1")
    expect not tab.is_visible("Corrected")
    tab.click("Correct the notes")
    expect tab.value("Readings and notes") == "Drift 2 mm"
    fill_in(tab, "Drift 0.2 mm", "Missed the point")
    tab.set_network(each(:ok, :lost_reply(1), :repeat(5s)))
    tab.click("Save")
    wait(45s)
    expect tab.count(css("dialog form")) == 0
    before_restart = olu.open_tab("/runs/1")
    kill()
    start([])
    for reader in [tab, before_restart, olu.open_tab("/runs/1")] {
      expect shown_notes(reader) == ["Drift 0.2 mm", "Corrected Mar 1, 2027, 10:00 AM"]
      expect reader.texts(css("h1 .badge")) == ["Pass stands"]
      expect reader.texts(css(".events li")) == [
        "Opened Ann · Mar 1, 2027, 9:00 AM",
        "Passed Ann · Mar 1, 2027, 9:00 AM Drift 2 mm",
        "Corrected Ann · Mar 1, 2027, 10:00 AM Drift 0.2 mm Reason: Missed the point",
      ]
    }

    expect olu.send(Server.run_reports.one(3)) fails e and e.kind is :not_found
  })
}

test "notes can be emptied, put back and added, and the record has each correction in order"
    with scenarios, test_tabs {
  play(() => {
    tab = team_lab().ann.open_tab("/runs/1")
    correct_by_form(tab, "Drift 2 mm", "Drift 0.2 mm", "First")
    wait(1h)
    correct_by_form(tab, "Drift 0.2 mm", "", "Second")
    expect shown_notes(tab) == ["No notes", "Corrected Mar 1, 2027, 10:00 AM"]

    // The latest is the one that was made last, whatever the clock says.
    scenarios.move_clock(-24h)
    correct_by_form(tab, "", "Drift 2 mm", "Third")
    expect shown_notes(tab) == ["Drift 2 mm", "Corrected Feb 28, 2027, 10:00 AM"]
    expect tab.texts(css(".events :is(p, .reason)")) == [
      "Drift 2 mm",
      "Drift 0.2 mm", "Reason: First",
      "No notes", "Reason: Second",
      "Drift 2 mm", "Reason: Third",
    ]

    tab.visit("/runs/2")
    correct_by_form(tab, "", "Reach 612 mm", "Left out")
    expect shown_notes(tab)[0] == "Reach 612 mm"
    expect tab.texts(css(".events strong")) == ["Opened", "Passed", "Corrected"]
  })
}

test "a refused correction keeps what was typed, and the longest fits a phone"
    with scenarios, test_tabs {
  set_time_limit(5m)
  play(() => {
    ann = team_lab().ann
    tab = ann.open_tab("/runs/1")
    tab.resize(390, 800)
    tab.click("Correct the notes")
    refused: List<(Text, Text, Text)> = [
      ("Drift 2 mm", "Missed the point", "The notes haven't changed."),
      ("W".repeat(4_001), "Missed the point", "Keep this to 4,000 characters."),
      ("Drift 0.2 mm", "  ", "Give a reason of up to 200 characters."),
      ("Drift 0.2 mm", "W".repeat(201), "Give a reason of up to 200 characters."),
      ("Drift 2 mm", "Put back", "The notes haven't changed."),
    ]
    for (notes, reason, message) in refused {
      fill_in(tab, notes, reason)
      tab.click("Save")
      expect tab.texts(css("dialog :is(.field-error, .form-error)")) == [copy message]
      expect tab.value("Readings and notes") == notes and tab.value("Reason") == reason
      expect record(ann, 1) == ["Passed: Drift 2 mm"]
    }

    fill_in(tab, "W".repeat(4_000), "W".repeat(200))
    expect not tab.overflows_horizontally(css("html, dialog"))
    tab.click("Save")
    expect shown_notes(tab)[0] == "W".repeat(4_000)
    expect tab.texts(css(".events .reason")) == ["Reason: " + "W".repeat(200)]
    expect not tab.overflows_horizontally(css("html, main, main :is(ol, li, p, small, button)"))
  })
}

test "a form that's open doesn't silently undo a correction from another window"
    with scenarios, test_tabs {
  play(() => {
    ann = team_lab().ann
    tab = ann.open_tab("/runs/1")
    tab.click("Correct the notes")
    fill_in(tab, "Drift 2 mm, cold", "Left out")
    correct(ann, 1, "Drift 0.2 mm")
    wait(5s)
    tab.click("Save")
    expect tab.has_text(css("dialog"), "Drift 0.2 mm")
    expect tab.value("Readings and notes") == "Drift 2 mm, cold"
    expect record(ann, 1) == ["Passed: Drift 2 mm", "Corrected: Drift 0.2 mm"]
  })
}

// ## Sign-offs

fn stated_tests(tab: BrowserTab) -> List<Text> { tab.texts(css(".stated-tests li")) }

const stated_brake = "Brake Pass stands Run 1 · Revision 1 · Ann · Mar 1, 2027, 9:00 AM"
const stated_reach = "Reach Pass stands Run 2 · Revision 1 · Ann · Mar 1, 2027, 9:00 AM"

test "a draft has the corrected notes, and its sign-off reads the same" with scenarios, test_tabs {
  play(() => {
    Team { kim, ann, .. } = team_lab()
    wait(1h)
    correct(ann, 1, "Drift 0.2 mm")
    wait(1h)
    tab = kim.open_tab("/robots/1/sign-off")
    expected: List<Text> = [
      "{stated_brake} Drift 0.2 mm Corrected Mar 1, 2027, 10:00 AM",
      stated_reach,
    ]
    expect stated_tests(tab) == expected
    tab.type("Purpose", "Cadaver lab")
    tab.click("Sign")
    expect tab.address() == "/sign-offs/1" and stated_tests(tab) == expected
    expect tab.texts(css("dd"))[1..3] == ["Cadaver lab", "2 passed"]
  })
}

test "a sign-off keeps the notes that were signed, and stays current" with scenarios, test_tabs {
  play(() => {
    Team { kim, ann, bo, .. } = team_lab()
    for notes in ["Drift 0.2 mm", "", "Drift 9 mm"] {
      sign_off(kim, p1, "Cadaver lab")
      wait(1h)
      correct(ann, 1, notes)
    }

    kill()
    start([])
    for i, signed in [
      "Drift 2 mm",
      "Drift 0.2 mm Corrected Mar 1, 2027, 10:00 AM",
      "Corrected Mar 1, 2027, 11:00 AM",
    ] {
      tab = bo.open_tab("/sign-offs/{i + 1}")
      expect stated_tests(tab) == ["{stated_brake} {signed}", stated_reach]
      expect sign_off_reports.status(tab) == ["Current"]
    }
  })
}

// If the correction comes while the signature is on its way, it's the server that notices.
test "a lead doesn't sign notes that were corrected after they read them"
    with scenarios, test_tabs {
  play(() => {
    Team { kim, ann, .. } = team_lab()
    tab = kim.open_tab("/robots/1/sign-off")
    tab.type("Purpose", "Cadaver lab")
    is_on_its_way = each(false, true)
    if is_on_its_way {
      tab.set_network(:late_request(3s))
      tab.click("Sign")
    }

    correct(ann, 1, "Drift 0.2 mm")
    wait(5s)
    if not is_on_its_way { tab.click("Sign") }
    expect kim.send(Server.sign_off_reports.of_robot(p1)).is_empty()
    expect tab.has_text(css("body"), "changed") and tab.value("Purpose") == "Cadaver lab"

    tab.set_network(:ok)
    tab.click("Sign")
    expect tab.address() == "/sign-offs/1" and tab.texts(css(".notes")) == ["Drift 0.2 mm"]
  })
}

test "only a correction of a result that a draft lists changes it, even one that's put back"
    with scenarios {
  play(() => {
    Team { kim, ann, .. } = team_lab()
    stale = sign_call(kim, p1, "Demo")
    for notes in ["Drift 0.2 mm", "Drift 2 mm"] { correct(ann, 1, notes) }
    expect kim.send(stale) fails e and e.message.starts_with("The draft has changed")

    _ = run_test(ann, p1, brake)
    fresh = sign_call(kim, p1, "Demo")
    correct(ann, 1, "Drift 0.3 mm")
    expect kim.send(fresh) == 1
  })
}
