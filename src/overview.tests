import test_tabs { css }
import server/scenarios { becomes_true }
import ./account { signed_in }
import ./ids { ada, bea, brake, elbow, grip, reach, shoulder, tendon }
import ./main { play }
import ./people { invited }
import ./runs
import ./sample_lab { build_robots, busy_lab }
import ./steps { fit, retire_robot, retire_test, run_test, swap, take_out }

test "a new lab tells its lead where to begin" with scenarios, test_tabs {
  play(() => {
    expect signed_in("lead").open_tab("/").is_visible("Set up the lab")
    expect invited("ann").0.open_tab("/").has_text(css("main"), "The lead hasn't listed")
  })
}

test "the overview counts and explains how each test stands" with scenarios, test_tabs {
  play(() => {
    tab = busy_lab().open_tab("/")
    expect tab.texts(css(".tally strong")) == ["1 of 3", "0 of 3"]
    expect tab.texts(css(".robot-heading > *")) == ["Ada", "1 of 3 stand", "Bea", "0 of 3 stand"]
    expect tab.texts(css(".tally small"))
      == ["1 out of date · 1 failed", "1 out of date · 1 withdrawn · 1 not run"]
    expect tab.count(css(".segments span")) == 6 and tab.count(css(".segments .is-stands")) == 1
    expect tab.texts(css(".matrix .standing"))
      == ["Out of date", "Out of date", "Failed", "Not run", "Pass stands", "Withdrawn"]
    expect tab.texts(css(".matrix .reason")) == [
      "Elbow, swap 2",
      "Elbow, swap 2",
      "Parts swapped since",
      "Lab lead · Mar 1, 2027",
      "Lab lead · Mar 1, 2027",
    ]
    expect tab.texts(css(".matrix .missing")) == ["No part in Elbow", "No part in Elbow"]
    expect tab.count(css(".cell button")) == 3
    expect invited("olu", :observer).0.open_tab("/").count(css(".cell button")) == 0
  })
}

test "an engineer who comes back from the bench sees that their run was interrupted"
    with scenarios, test_tabs {
  play(() => {
    (lead, (ann, _)) = (build_robots(), invited("ann"))
    tab = ann.open_tab("/")
    tab.click("Run Brake on Bea")
    expect tab.title() == "Brake on Bea"
    tab.click("Overview")
    expect tab.texts(css(".open-runs .badge")) == ["Under way"]

    swap(lead, [fit(bea, elbow, "M-9")])
    expect becomes_true(5s, () => tab.texts(css(".open-runs .badge")) == ["Interrupted"])
    expect tab.has_text(css(".matrix"), "Interrupted") and not tab.is_visible("Run Brake on Bea")
  })
}

test "what's retired leaves the overview, though its passes can still be lost"
    with scenarios, test_tabs {
  play(() => {
    lead = busy_lab()
    retire_test(lead, grip)
    retire_robot(lead, bea)

    tab = lead.open_tab("/")
    expect tab.texts(css(".tally strong")) == ["0 of 2"]
    tab.click("Plan a swap")
    tab.click("Take out Tendon")
    expect tab.texts(css(".outdated li > span")) == ["Grip on Ada Retired"]
  })
}

test "a pass that several swaps have touched is put down to the first" with scenarios, test_tabs {
  play(() => {
    lead = build_robots()
    _ = run_test(lead, ada, grip)
    for position in [tendon, shoulder] { swap(lead, [take_out(ada, position)]) }
    tab = lead.open_tab("/")
    expect tab.texts(css(".matrix .reason")) == ["Tendon, swap 2, and 1 more"]
    expect tab.texts(css(".matrix .missing")) == ["No part in Shoulder", "2 parts missing"]
  })
}

test "with no test or no prototype in use, open runs are listed only under Results"
    with scenarios, test_tabs {
  play(() => {
    lead = build_robots()
    _ = lead.send(Server.runs.open(ada, brake))
    if each(true, false) {
      for test in [brake, reach, grip] { retire_test(lead, test) }
    } else {
      for robot in [ada, bea] { retire_robot(lead, robot) }
    }

    tab = lead.open_tab("/")
    expect not tab.is_visible("On the bench")
    tab.click("Results")
    expect tab.texts(css("tbody .badge")) == ["Under way"]
  })
}
