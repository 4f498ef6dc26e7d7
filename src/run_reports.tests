import test_tabs { BrowserTab, css }
import server/scenarios { becomes_true }
import ./ids { ada, brake, elbow, grip, shoulder, tendon }
import ./main { play }
import ./people { invited }
import ./runs
import ./sample_lab { build_robots }
import ./steps { correct, fit, run_test, set_positions, set_procedure, swap }
import ./team_lab { Team, team_lab }

fn status() -> Text { css("h1 .badge") }

test "an engineer enters a pass, and then withdraws it" with scenarios, test_tabs {
  play(() => {
    (_, (ann, _)) = (build_robots(), invited("ann"))
    tab = ann.open_tab("/runs/{ann.send(Server.runs.open(ada, brake))}")
    expect tab.is_visible("Hang 5 kg.") and tab.texts(status()) == ["Under way"]
    tab.click("Pass")
    tab.type("Readings and notes", "No slip.")
    tab.click("Enter the result")
    expect tab.texts(status()) == ["Pass stands"]

    tab.click("Withdraw")
    tab.type("Reason", "Wrong weight.")
    tab.click("Withdraw it")
    expect tab.texts(status()) == ["Withdrawn"]
    expect tab.texts(css(".events strong")) == ["Opened", "Passed", "Withdrawn"]
    expect tab.texts(css(".events p")) == ["No slip.", "Wrong weight."]
  })
}

test "a pass shows the parts that it was run on, and which have been touched"
    with scenarios, test_tabs {
  play(() => {
    (lead, (olu, _)) = (build_robots(), invited("olu", :observer))
    id = run_test(lead, ada, grip)
    swap(lead, [fit(ada, shoulder, "M-9")])
    tab = olu.open_tab("/runs/{id}")
    expect tab.texts(css(".tested-parts small")) == ["M-2, now M-9", "C-1"]

    swap(lead, [fit(ada, shoulder, "M-2")])
    expect becomes_true(5s, () => tab.is_visible("M-2, since refitted"))
    expect tab.texts(css(".tested-parts .status")) == ["Touched in swap 2", "Untouched"]
    expect tab.texts(status()) == ["Out of date"] and tab.count(css("main button")) == 0

    _ = run_test(lead, ada, grip)
    expect becomes_true(5s, () => tab.texts(status()) == ["Superseded"])
  })
}

test "a swap overtakes a result, which is refused, and the engineer starts again"
    with scenarios, test_tabs {
  play(() => {
    (_, (ann, _), (bo, _)) = (build_robots(), invited("ann"), invited("bo"))
    tab = ann.open_tab("/runs/{ann.send(Server.runs.open(ada, brake))}")
    tab.click("Pass")
    tab.type("Readings and notes", "No slip.")
    tab.set_network(:late_request(2s))
    tab.click("Enter the result")
    swap(bo, [fit(ada, elbow, "M-9")])
    expect becomes_true(10s, () => tab.has_text(css("main"), "refused, because bo touched “Elbow”"))
    expect tab.texts(status()) == ["Interrupted"] and tab.is_disabled("Enter the result")
    expect tab.value("Readings and notes") == "No slip."

    tab.set_network(:ok)
    tab.click("Run it again")
    tab.click("Fail")
    tab.click("Enter the result")
    expect tab.texts(status()) == ["Failed"] and tab.texts(css(".tested-parts small")) == ["M-9"]
    expect tab.texts(css(".events strong")) == ["Opened", "Failed"]
    expect ann.send(Server.run_reports.one(1)).run.status is :abandoned
  })
}

test "a result whose reply is lost is entered once" with scenarios, test_tabs {
  play(() => {
    lead = build_robots()
    tab = lead.open_tab("/runs/{lead.send(Server.runs.open(ada, brake))}")
    tab.click("Pass")
    tab.set_network(:lost_reply(1))
    tab.click("Enter the result")
    scenarios.wait(45s)
    expect tab.texts(status()) == ["Pass stands"] and not tab.screen().contains("already has")
  })
}

test "each run keeps the procedure that it was opened with" with scenarios, test_tabs {
  play(() => {
    lead = build_robots()
    earlier = run_test(lead, ada, brake)
    set_procedure(lead, brake, "Hang 8 kg.", :still_count)
    expect lead.open_tab("/runs/{run_test(lead, ada, brake)}").is_visible("Hang 8 kg.")
    expect lead.open_tab("/runs/{earlier}").is_visible("Hang 5 kg.")
  })
}

test "a pass is explained by a position that its test no longer lists" with scenarios, test_tabs {
  play(() => {
    lead = build_robots()
    id = run_test(lead, ada, grip)
    set_positions(lead, grip, [shoulder])
    swap(lead, [fit(ada, tendon, "C-9")])
    tab = lead.open_tab("/runs/{id}")
    expect tab.texts(status()) == ["Out of date"]
    expect tab.texts(css(".tested-parts small")) == ["M-2", "C-1, now C-9"]
    tab.click("Overview")
    expect tab.texts(css(".matrix .reason")) == ["Tendon, swap 2"]
  })
}

test "a run's screen offers each person only what they may do to it" with scenarios, test_tabs {
  play(() => {
    (lead, (ann, _), (bo, _)) = (build_robots(), invited("ann"), invited("bo"))
    (finished, open) = (run_test(ann, ada, grip), ann.send(Server.runs.open(ada, brake)))
    for (client, while_open, once_finished) in [
      (ann, "Abandon, Enter the result", "Correct the notes, Withdraw, Run it again"),
      (lead, "Abandon", "Withdraw, Run it again"),
      (bo, "", "Run it again"),
      (invited("olu", :observer).0, "", ""),
    ] {
      tab = client.open_tab("/runs/{open}")
      expect tab.texts(css("main button")).join(", ") == while_open
      tab.visit("/runs/{finished}")
      expect tab.texts(css("main button")).join(", ") == once_finished
    }
  })
}

test "each entry on a run is shown with its own signer and date" with scenarios, test_tabs {
  play(() => {
    (lead, (ann, _)) = (build_robots(), invited("ann"))
    (passed, dropped) =
      (ann.send(Server.runs.open(ada, grip)), ann.send(Server.runs.open(ada, brake)))
    scenarios.move_clock(24h)
    ann.send(Server.runs.finish(passed, :pass, ""))
    scenarios.move_clock(24h)
    lead.send(Server.runs.abandon(dropped))
    tab = lead.open_tab("/")
    expect tab.texts(css(".matrix .reason")) == ["ann · Mar 2, 2027"]

    lead.send(Server.runs.withdraw(passed, "Wrong rig"))
    tab.reload()
    tab.click(css(".matrix a.standing"))
    expect signatures(tab) == ["ann · Mar 1", "ann · Mar 2", "Lab lead · Mar 3"]
    tab.visit("/runs/{dropped}")
    expect signatures(tab) == ["ann · Mar 1", "Lab lead · Mar 3"]
  })
}

fn signatures(tab: BrowserTab) -> List<Text> {
  tab.texts(css(".events small")).map(it => Text(it.cut(',').0))
}

test "each kind of entry in a run's record has its own words" with scenarios, test_tabs {
  play(() => {
    Team { kim, ann, .. } = team_lab()
    correct(ann, 2, "Reach 612 mm", reason: "Left out")
    correct(ann, 2, "", reason: "Wrong run")
    kim.send(Server.runs.withdraw(2, "Wrong rig"))
    expect ann.open_tab("/runs/2").texts(css(".events li")) == [
      "Opened Ann · Mar 1, 2027, 9:00 AM",
      "Passed Ann · Mar 1, 2027, 9:00 AM",
      "Corrected Ann · Mar 1, 2027, 9:00 AM Reach 612 mm Reason: Left out",
      "Corrected Ann · Mar 1, 2027, 9:00 AM No notes Reason: Wrong run",
      "Withdrawn Kim · Mar 1, 2027, 9:00 AM Wrong rig",
    ]
  })
}

test "an engineer is asked before a run is abandoned, and it then leaves the bench"
    with scenarios, test_tabs {
  play(() => {
    tab = team_lab().ann.open_tab("/")
    tab.click("Run Brake on P2")
    for (answer, outcome) in [("Cancel", "Under way"), ("Abandon it", "Abandoned")] {
      tab.click("Abandon")
      expect tab.is_visible("Abandon this run?")
      tab.click(answer)
      expect tab.texts(status()) == [outcome]
    }

    expect tab.texts(css(".events strong")) == ["Opened", "Abandoned"]
    tab.click("Overview")
    expect not tab.is_visible("On the bench") and tab.is_visible("Run Brake on P2")
  })
}
