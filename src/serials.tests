// A slip in a serial number makes a borrowed part look new, and its lender look untouched.
import calls { Edit }
import test_tabs { BrowserTab, css }
import server/scenarios
import ./builds
import ./ids { elbow, p1, p2 }
import ./main { play }
import ./parts { PartDetails }
import ./steps { fit, retire_part, sign_off, swap_call }
import ./team_lab { Team, parked, ready_to_sign }

// P2 has passed Brake, and is signed off.
fn lab_with_a_lender() -> Team {
  team = ready_to_sign()
  sign_off(team.kim, p2, "Demo", waivers: parked)
  team
}

fn warnings_for(tab: BrowserTab, position: Str, typed: Str) -> List<Text> {
  tab.type("Serial number for {position}", typed)
  tab.texts(css(".preview :is(p.alert, .alert p)"))
}

fn is_new(serial: Str) -> Text { "New to the lab: {serial}. Check the spelling." }

test "a preview names the known part that a new serial number looks like"
    with scenarios, test_tabs {
  play(() => {
    tab = lab_with_a_lender().bo.open_tab("/plan?robot={p1}")
    for typed in ["E2", "e.2", "E--2", "E_/2."] {
      serial = typed.upper_ascii()
      expect warnings_for(tab, "Elbow motor", typed)
        == [is_new(serial), "{serial} looks like E-2, which is in Elbow motor on P2."]
      expect tab.texts(css(".outdated a, .lapsed a")) == ["Brake on P1"]
    }

    for typed in ["E-3", "E22"] {
      expect warnings_for(tab, "Elbow motor", typed) == [is_new(typed)]
    }

    expect warnings_for(tab, "Elbow motor", "E-2") == []
    expect tab.texts(css(".outdated a, .lapsed a"))
      == ["Brake on P1", "Brake on P2", "Sign-off 1 of P2"]
  })
}

test "the swap can be recorded as typed, and each part is then named wherever it is"
    with scenarios, test_tabs {
  play(() => {
    bo = lab_with_a_lender().bo
    tab = bo.open_tab("/plan?robot={p1}")
    expect warnings_for(tab, "Elbow motor", "E2").size == 2
    tab.press("escape")
    tab.type("Reason", "Worn")
    tab.click("Record the swap")
    expect [p1, p2].map(id => bo.send(Server.builds.one(id)).slots[0].serial else "")
      == ["E2", "E-2"]

    tab.visit("/plan?robot={p1}")
    expect warnings_for(tab, "Shoulder motor", "E/2")[1..] == [
      "E/2 looks like E-2, which is in Elbow motor on P2.",
      "E/2 looks like E2, which is in Elbow motor on P1.",
    ]
    expect warnings_for(tab, "Shoulder motor", "E2") == []
    expect warnings_for(tab, "Shoulder motor", "E1")[1..]
      == ["E1 looks like E-1, which is not fitted."]

    // It's named whatever its kind, and where it is before this swap takes it out.
    bo.send(Server.parts.add("S.1", :cable, ""))
    expect warnings_for(tab, "Shoulder motor", "S1")[1..] == [
      "S1 looks like S-1, which is in Shoulder motor on P1.",
      "S1 looks like S.1, which is not fitted.",
    ]

    retire_part(bo, "E-1")
    expect warnings_for(tab, "Shoulder motor", "E1")[1..]
      == ["E1 looks like E-1, which is retired."]
  })
}

test "a preview stays good when a part that it names is only given a description" with scenarios {
  play(() => {
    bo = lab_with_a_lender().bo
    planned = swap_call(bo, [fit(p1, elbow, "E2")])
    saved = PartDetails { kind: :motor }
    noisy = PartDetails { ..saved, description: "Noisy" }
    _ = bo.send(Server.parts.update("E-2", Edit.of(saved, noisy)))
    expect bo.send(planned) == 2
  })
}
