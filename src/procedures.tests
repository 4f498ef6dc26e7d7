// What a new procedure does to a test's earlier passes.
import test_tabs { BrowserTab, css }
import server/scenarios { kill, start }
import ./bench_tests
import ./ids { brake, elbow }
import ./main { play }
import ./runs
import ./steps { fit, must_be_repeated, reword, run_test, still_count, swap }
import ./swap_log
import ./team_lab { Team, anns_run, with_brake_runs }

// What's shown for P1 to P4.
fn badges(tab: BrowserTab) -> List<Text> { tab.texts(css(".cell .badge")) }

test "a new procedure needs a choice, and earlier passes may still count"
    with scenarios, test_tabs {
  play(() => {
    Team { lead, ann, .. } = with_brake_runs()
    tab = lead.open_tab("/tests/{brake}")
    tab.click("Edit")
    tab.type("Procedure", "Hang 50 kg")
    tab.click("Save")
    expect tab.is_visible("Choose whether earlier passes still count.")
    expect lead.send(Server.bench_tests.one(brake)).revision == 1
    expect not tab.is_checked(still_count) and not tab.is_checked(must_be_repeated)

    tab.click(still_count)
    tab.click("Save")
    expect tab.is_visible("Bench test, revision 2") and tab.count(css("dialog")) == 0
    ann.send(Server.runs.finish(anns_run, :pass, ""))
    tab.reload()
    expect badges(tab) == ["Pass stands", "Pass stands", "Failed", "Pass stands"]
  })
}

test "passes that must be repeated stay out of date, whatever is edited later"
    with scenarios, test_tabs {
  play(() => {
    Team { lead, ann, .. } = with_brake_runs()
    tab = lead.open_tab("/tests/{brake}")
    reword(tab, "Hang 50 kg", must_be_repeated)
    tab.click("Confirm")
    for is_put_back in [false, true] {
      if is_put_back {
        reword(tab, "Hang 5 kg", still_count)
        kill()
        start([])
        tab.reload()
      }

      expect badges(tab) == ["Out of date", "Out of date", "Failed", "Not run", "Interrupted"]
      expect tab.texts(css(".reason"))
        == ["New procedure, revision 2", "New procedure, revision 2", "Lab lead · Mar 1, 2027"]
      expect ann.send(Server.runs.finish(anns_run, :pass, "")) fails e
        and e.message.contains("Lab lead changed the procedure in revision 2 after you opened")
    }

    expect lead.open_tab("/plan?steps=2:{elbow}:E-9").is_visible("No pass would go out of date")
    _ = run_test(ann, 1, brake)
    tab.reload()
    expect badges(tab)[..2] == ["Pass stands", "Out of date"]
  })
}

test "a pass is put down to whichever came first of a swap and a new procedure"
    with scenarios, test_tabs {
  play(() => {
    lead = with_brake_runs().lead
    tab = lead.open_tab("/tests/{brake}")
    swap(lead, [fit(1, elbow, "E-8")])
    reword(tab, "Hang 50 kg", must_be_repeated)
    tab.click("Confirm")
    swap(lead, [fit(2, elbow, "E-9")])
    tab.reload()
    expect tab.texts(css(".reason"))[..2]
      == ["Elbow motor, swap 2, and 1 more", "New procedure, revision 2, and 1 more"]
    expect lead.send(Server.swap_log.one(3)).outdated.is_empty()
  })
}

test "a run's screen names the revision that ended it" with scenarios, test_tabs {
  play(() => {
    Team { lead, ann, .. } = with_brake_runs()
    office = lead.open_tab("/tests/{brake}")
    reword(office, "Hang 50 kg", must_be_repeated)
    office.click("Confirm")
    cause = "The procedure was changed in revision 2, and earlier runs no longer count."
    tab = ann.open_tab("/runs/1")
    expect tab.texts(css(".alert"))
      == ["{cause} The test has to be repeated, even if that edit is undone."]
    tab.visit("/runs/{anns_run}")
    expect tab.texts(css(".alert"))
      == ["{cause} It can't take a result, so run the test again from the start."]
    tab.click("Run it again")
    expect tab.is_visible("Hang 50 kg")
  })
}
