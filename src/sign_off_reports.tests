import test_tabs { BrowserTab, css }
import server/scenarios { becomes_true, wait }
import ./bench_tests { TestDetails }
import ./ids { brake, elbow, p1, p2, reach, tendon }
import ./main { play }
import ./people { id_of, invited, rename_person }
import ./positions { PositionDetails }
import ./runs
import ./sign_offs
import ./steps {
  fit, rename_position, rename_robot, rename_test, retire_robot, retire_test, run_test, sign_off,
  sign_off_waiving, swap,
}
import ./team_lab { Team, parked, team_lab, with_a_sign_off }

pub fn status(tab: BrowserTab) -> List<Text> {
  tab.texts(css(".sign-off-status :is(.badge, .ending, small)"))
}

fn what_was_signed(tab: BrowserTab) -> List<Text> { tab.texts(css(".signed :is(dd, li)")) }

const first_sign_off: List<Text> = [
  "P1",
  "Cadaver lab",
  "2 passed",
  "Kim",
  "Mar 1, 2027, 9:00:00 AM UTC",
  "Brake Pass stands Run 1 · Revision 1 · Ann · Mar 1, 2027, 9:00 AM Drift 2 mm",
  "Reach Pass stands Run 2 · Revision 1 · Ann · Mar 1, 2027, 9:00 AM",
  "Elbow motor E-1",
  "Shoulder motor S-1",
  "Grip tendon C-1",
]

test "anyone can read a sign-off, and only a lead is offered Revoke" with scenarios, test_tabs {
  play(() => {
    team = with_a_sign_off()
    for reader in [copy team.ann, invited("olu", :observer).0] {
      tab = reader.open_tab("/sign-offs/1")
      expect tab.title() == "Sign-off 1 of P1" and status(tab) == ["Current"]
      expect what_was_signed(tab) == first_sign_off
      expect not tab.is_visible("Revoke") and tab.count(css(".since")) == 0
      tab.visit("/sign-offs/2")
      expect tab.is_visible("There's no such sign-off.")
    }
  })
}

test "what was signed keeps its names, and what has changed since is shown apart"
    with scenarios, test_tabs {
  play(() => {
    Team { lead, ann, .. } = with_a_sign_off()
    rename_robot(lead, p1, "Mark I")
    rename_position(lead, elbow, "J3")
    rename_test(lead, brake, "Hold")
    rename_person(lead, "ann", "Ann Roe")
    rename_person(lead, "kim", "Kimberly")
    lead.send(Server.people.set_disabled(id_of(lead, "kim"), true))
    lead.send(Server.positions.add(PositionDetails { name: "Wrist motor", kind: :motor }))
    for name in ["Leakage", "Soak"] {
      lead.send(Server.bench_tests.add(TestDetails { name, positions: [tendon] }))
    }

    retire_test(lead, 4)

    tab = lead.open_tab("/sign-offs/1")
    expect status(tab) == ["Current"] and what_was_signed(tab) == first_sign_off
    expect tab.texts(css(".since li"))
      == ["The signer is now called Kimberly", "Leakage Not covered"]

    swap(ann, [fit(p1, 4, "W-1")])
    tab.reload()
    expect status(tab) == [
      "Lapsed",
      "It lapsed when swap 2 touched this prototype.",
      "Ann Roe · Mar 1, 2027, 9:00 AM",
    ]
    expect tab.texts(css(".touched")) == ["Wrist motor, touched in swap 2 empty then, W-1 now"]
    expect what_was_signed(tab) == first_sign_off
  })
}

test "a waived test stays waived when it passes, and its fail ends the sign-off"
    with scenarios, test_tabs {
  play(() => {
    Team { kim, ann, .. } = with_a_sign_off()
    sign_off(kim, p2, "Demo", waivers: parked)
    _ = run_test(ann, p2, reach)
    tab = ann.open_tab("/sign-offs/2")
    expect status(tab) == ["Current"]
    expect tab.texts(css(".stated-tests li"))[1] == "Reach Waived Not run Waiver: Arm stays parked"

    _ = run_test(ann, p2, reach, :fail)
    expect becomes_true(5s, () => status(tab)[0] == "Lapsed")
    expect status(tab)[1] == "It lapsed when Reach failed in run 5."
  })
}

test "a sign-off counts its passes, its waivers and the fails among those, as they were signed"
    with scenarios, test_tabs {
  play(() => {
    Team { kim, ann, .. } = team_lab()
    for name in ["Grip", "Leakage"] {
      kim.send(Server.bench_tests.add(TestDetails { name, positions: [elbow] }))
    }

    failed = run_test(ann, p1, 3, :fail)
    sign_off_waiving(kim, p1, "Demo")
    ann.send(Server.runs.withdraw(failed, "Wrong rig"))
    sign_off_waiving(kim, p1, "Demo")

    // The swap puts Brake's pass out of date, and leaves the fails as fails.
    for test in [3, 4] { _ = run_test(ann, p1, TestId(test), :fail) }
    swap(ann, [fit(p1, elbow, "E-9")])
    sign_off_waiving(kim, p1, "Demo")
    for i, count in [
      "2 passed, 2 waived (1 of them failed)",
      "2 passed, 2 waived",
      "1 passed, 3 waived (2 of them failed)",
    ] {
      expect ann.open_tab("/sign-offs/{i + 1}").texts(css("dd"))[1..3] == ["Demo", count]
    }
  })
}

test "a lapse says what ended it, with who and when" with scenarios, test_tabs {
  play(() => {
    Team { lead, ann, .. } = with_a_sign_off()
    wait(1h)
    tab = lead.open_tab("/sign-offs/1")
    (ending, name) = match each("withdrawn", "retired", "revoked") {
      "withdrawn" => {
        ann.send(Server.runs.withdraw(run_test(ann, p1, brake), "Wrong rig"))
        ("the pass of Brake in run 4 was withdrawn.", "Ann")
      }
      "retired" => {
        for is_retired in [true, false] { retire_robot(lead, p1, is_retired: is_retired) }
        ("this prototype was retired.", "Lab lead")
      }
      else => {
        tab.click("Revoke")
        tab.type("Reason", "Trial canceled")
        tab.click("Revoke it")
        ("it was revoked: Trial canceled", "Lab lead")
      }
    }

    wait(1h)
    tab.reload()
    expect status(tab) == ["Lapsed", "It lapsed when {ending}", "{name} · Mar 1, 2027, 10:00 AM"]
    expect tab.has_text(css(".as-of"), "as of Mar 1, 2027, 11:00:") and not tab.is_visible("Revoke")
  })
}

test "the overview marks a prototype while it has a current sign-off, and its screen lists its own"
    with scenarios, test_tabs {
  play(() => {
    Team { lead, kim, ann, .. } = with_a_sign_off()
    tab = ann.open_tab("/")
    expect tab.texts(css(".robot-cards h2")) == ["P1 Signed off", "P2"]
    expect tab.texts(css(".robot-heading:has(.signed-off) a")) == ["P1"]

    sign_off(kim, p2, "Demo", waivers: parked)
    sign_off(lead, p1, "Design review")
    for id in [2, 3] { lead.send(Server.sign_offs.revoke(SignOffId(id), "Mistake")) }
    rename_person(lead, "kim", "Kimberly")
    tab.reload()
    expect tab.texts(css(".robot-cards h2")) == ["P1 Signed off", "P2"]
    tab.click(css(".robot-heading a", text: "P1"))
    expect tab.texts(css(".sign-offs li")) == [
      "Sign-off 3 · Design review Lab lead · Mar 1, 2027, 9:00 AM Lapsed",
      "Sign-off 1 · Cadaver lab Kim · Mar 1, 2027, 9:00 AM The signer is now called Kimberly Current",
    ]
    tab.click("Sign-off 1")
    expect tab.title() == "Sign-off 1 of P1"
  })
}

test "the overview still marks a prototype once every test is retired" with scenarios, test_tabs {
  play(() => {
    lead = with_a_sign_off().lead
    for test in [brake, reach] { retire_test(lead, test) }
    expect lead.open_tab("/").texts(css(".robot-cards a")) == ["P1 Signed off", "P2"]
  })
}
