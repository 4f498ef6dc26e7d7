// What a sign-off tells its reader of the changes that don't end it.
import test_tabs { BrowserTab, css }
import server/scenarios { kill, start, wait }
import ./ids { brake, p1, reach }
import ./main { play }
import ./people { invited, rename_person }
import ./records { Verdict }
import ./sign_off_reports { status }
import ./sign_offs
import ./steps { correct, rename_test, run_test, set_procedure, sign_off }
import ./team_lab { Team, parked, team_lab }

fn since(tab: BrowserTab) -> List<Text> { tab.texts(css(".since li")) }

fn signed_notes(tab: BrowserTab) -> List<Text> { tab.texts(css(".signed :is(.notes, .corrected)")) }

// ## Corrections

test "a sign-off lists a later correction once, apart from what was signed"
    with scenarios, test_tabs {
  set_time_limit(2m)
  play(() => {
    Team { kim, ann, bo, .. } = team_lab()
    sign_off(kim, p1, "Cadaver lab")
    wait(1h)
    correct(ann, 1, "Drift 20 mm, over the limit", reason: "Misread the gauge")
    kill()
    start([])
    tab = bo.open_tab("/sign-offs/1")
    for is_printing in [true, false] {
      tab.set_printing(is_printing)
      expect status(tab) == ["Current"] and signed_notes(tab) == ["Drift 2 mm"]
      expect since(tab) == [
        "Brake, notes corrected in run 1 Drift 20 mm, over the limit Reason: Misread the gauge Ann · Mar 1, 2027, 10:00 AM",
      ]
    }

    expect tab.attribute(css(".since a"), "href") == "/runs/1"

    sign_off(kim, p1, "Design review")
    tab.visit("/sign-offs/2")
    expect signed_notes(tab)[0] == "Drift 20 mm, over the limit"
    expect not tab.is_visible("Since it was signed")

    wait(1h)
    correct(ann, 1, "Drift 2 mm", reason: "It was right")
    for id in [1, 2] {
      tab.visit("/sign-offs/{id}")
      expect status(tab) == ["Current"]
      expect since(tab) == [
        "Brake, notes corrected in run 1 Drift 2 mm Reason: It was right Ann · Mar 1, 2027, 11:00 AM",
      ]
    }
  })
}

test "it lists just its own results, waived or not, in its tests' order, even once it has lapsed"
    with scenarios, test_tabs {
  play(() => {
    Team { kim, ann, bo, .. } = team_lab()
    _ = run_test(ann, p1, reach, :fail, notes: "Short by 9 mm")
    sign_off(kim, p1, "Cadaver lab", waivers: parked)
    correct(ann, 2, "Reach 612 mm")
    tab = bo.open_tab("/sign-offs/1")
    expect not tab.is_visible("Since it was signed")

    correct(ann, 3, "", reason: "Wrong run")
    wait(5s)
    emptied: Text =
      "Reach, notes corrected in run 3 No notes Reason: Wrong run Ann · Mar 1, 2027, 9:00 AM"
    expect since(tab) == [copy emptied]

    kim.send(Server.sign_offs.revoke(1, "Trial canceled"))
    longest = "W".repeat(4_000)
    correct(ann, 1, longest, reason: "In full")
    tab.reload()
    expect status(tab)[0] == "Lapsed"
      and since(tab) == [
        "Brake, notes corrected in run 1 {longest} Reason: In full Ann · Mar 1, 2027, 9:00 AM",
        emptied,
      ]

    // These are a phone's width, and A4's inside its margins.
    for (width, is_printing) in [(390, false), (642, true)] {
      tab.resize(width, 800)
      tab.set_printing(is_printing)
      expect tab.texts(css(".since .written")) == [copy longest]
      expect not tab.overflows_horizontally(css("html, main, main :is(ul, li, p, small)"))
    }
  })
}

// ## The signer's name

test "a sign-off gives its signer's name today, where that isn't the one that they signed with"
    with scenarios, test_tabs {
  play(() => {
    Team { kim, bo, .. } = team_lab()
    (lee, _) = invited("lee", :lead, full_name: "Lee")
    rename_person(kim, "lee", "x")
    rename_person(kim, "kim", "Lee")
    sign_off(kim, p1, "Cadaver lab")
    rename_person(kim, "kim", "Kim")
    rename_person(kim, "lee", "Lee")
    tab = bo.open_tab("/sign-offs/1")
    for is_printing in [true, false] {
      tab.set_printing(is_printing)
      expect status(tab) == ["Current"] and tab.texts(css(".signed dd"))[3] == "Lee"
      expect since(tab) == ["The signer is now called Kim"]
    }

    sign_off(kim, p1, "Design review")
    tab.visit("/sign-offs/2")
    expect not tab.is_visible("Since it was signed")
    tab.visit("/robots/1")
    expect tab.texts(css(".sign-offs li")) == [
      "Sign-off 2 · Design review Kim · Mar 1, 2027, 9:00 AM Current",
      "Sign-off 1 · Cadaver lab Lee · Mar 1, 2027, 9:00 AM The signer is now called Kim Current",
    ]

    rename_person(lee, "kim", "Kim Sato")
    for id in [1, 2] {
      tab.visit("/sign-offs/{id}")
      expect status(tab) == ["Current"] and since(tab) == ["The signer is now called Kim Sato"]
    }
  })
}

// ## Other changes

test "a correction is listed under today's names, and what was signed keeps its own"
    with scenarios, test_tabs {
  play(() => {
    Team { kim, ann, .. } = team_lab()
    sign_off(kim, p1, "Cadaver lab")
    correct(ann, 1, "Drift 20 mm", reason: "Misread")
    rename_test(kim, brake, "Hold")
    rename_person(kim, "ann", "Ann Roe")
    tab = kim.open_tab("/sign-offs/1")
    expect status(tab) == ["Current"]
    expect since(tab) == [
      "Hold, notes corrected in run 1 Drift 20 mm Reason: Misread Ann Roe · Mar 1, 2027, 9:00 AM",
    ]
    expect tab.texts(css(".stated-tests li"))[0]
      == "Brake Pass stands Run 1 · Revision 1 · Ann · Mar 1, 2027, 9:00 AM Drift 2 mm"
  })
}

test "a sign-off doesn't mention a superseded fail, or an edit that lets its pass stand"
    with scenarios, test_tabs {
  play(() => {
    Team { kim, ann, .. } = team_lab()
    for verdict in [Verdict.fail, :pass] { _ = run_test(ann, p1, reach, verdict) }
    sign_off(kim, p1, "Cadaver lab")
    set_procedure(kim, brake, "Hang 50 kg", :still_count)
    tab = kim.open_tab("/sign-offs/1")
    expect status(tab) == ["Current"] and tab.texts(css("dd"))[2] == "2 passed"
    expect tab.texts(css(".stated-tests small")) == [
      "Run 1 · Revision 1 · Ann · Mar 1, 2027, 9:00 AM",
      "Run 4 · Revision 1 · Ann · Mar 1, 2027, 9:00 AM",
    ]
    expect not tab.is_visible("Since it was signed")
  })
}
