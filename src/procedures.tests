// What a new procedure does to a test's earlier passes.
import test_tabs { BrowserTab, css }
import server/scenarios { kill, start }
import ./brake_lab { anns_run, brake, brake_lab, elbow, must_be_repeated, reword, still_count }
import ./main { play }
import ./runs
import ./sample_lab { run_test }
import ./bench_tests

// What's shown for P1 to P4.
fn badges(tab: BrowserTab) -> List<Text> { tab.texts(css(".cell .badge")) }

test "a new procedure needs a choice, and earlier passes may still count"
    with scenarios, test_tabs {
  play(() => {
    (lead, ann) = brake_lab()
    tab = lead.open_tab("/tests/{brake}")
    tab.click("Edit")
    tab.type("Procedure", "Hang 50 kg")
    tab.click("Save")
    expect lead.send(Server.bench_tests.one(brake)).revision == 1
    expect not tab.is_checked(still_count) and not tab.is_checked(must_be_repeated)

    tab.click(still_count)
    tab.click("Save")
    expect tab.is_visible("Bench test, revision 2") and tab.count(css("dialog")) == 0
    ann.send(Server.runs.finish(anns_run, :pass, ""))
    tab.reload()
    expect badges(tab) == ["Pass stands", "Pass stands", "Failed", "Pass stands"]
  })
}

test "passes that must be repeated stay out of date, whatever is edited later"
    with scenarios, test_tabs {
  play(() => {
    (lead, ann) = brake_lab()
    tab = lead.open_tab("/tests/{brake}")
    reword(tab, "Hang 50 kg", must_be_repeated)
    for is_put_back in [false, true] {
      if is_put_back {
        reword(tab, "Hang 5 kg", still_count)
        kill()
        start([])
        tab.reload()
      }

      expect badges(tab) == ["Out of date", "Out of date", "Failed", "Not run", "Interrupted"]
      expect tab.texts(css(".reason"))
        == ["New procedure, revision 2", "New procedure, revision 2", "Lab lead · Mar 1, 2027"]
      expect ann.send(Server.runs.finish(anns_run, :pass, "")) fails e
        and e.message.contains("Lab lead changed the procedure in revision 2 after you opened")
    }

    expect lead.open_tab("/plan?steps=2:{elbow}:E-9").is_visible("No pass would go out of date")
    _ = run_test(ann, 1, brake)
    tab.reload()
    expect badges(tab)[..2] == ["Pass stands", "Out of date"]
  })
}
