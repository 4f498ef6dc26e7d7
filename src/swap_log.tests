import test_tabs { css }
import server/scenarios
import ./ids { ada, bea, brake, elbow, grip, p1, p2, reach, shoulder, tendon }
import ./main { play }
import ./runs
import ./sample_lab { build_robots, busy_lab, list_robots }
import ./steps { fit, retire_robot, run_test, swap, take_out }
import ./team_lab { Team, with_a_sign_off }

test "the log says what each swap moved and cost, and what's left to repeat"
    with scenarios, test_tabs {
  play(() => {
    lead = busy_lab()
    _ = run_test(lead, ada, brake)
    _ = lead.send(Server.runs.open(bea, grip))
    swap(lead, [fit(bea, tendon, "C-2")])

    tab = lead.open_tab("/swaps")
    expect tab.texts(css(".swap h3 a")) == ["Swap 3", "Swap 2", "Swap 1"]
    expect tab.texts(css(".interrupted a")) == ["Grip on Bea"] and tab.is_visible("C-2, refitted")
    tab.click("Ada")
    expect tab.texts(css(".swap h3 a")) == ["Swap 2", "Swap 1"]

    tab.click("Swap 2")
    expect tab.texts(css(".changes li > span"))
      == ["Elbow on Ada", "M-1 → M-3", "Elbow on Bea", "M-3 → empty"]
    expect tab.texts(css(".outdated li > span"))
      == ["Brake on Ada", "Run again since", "Brake on Bea", "To repeat"]
  })
}

test "the log's second page starts where its first ends" with scenarios, test_tabs {
  play(() => {
    lead = list_robots()
    expect lead.open_tab("/swaps").is_visible("No swaps have been recorded.")
    for number in 1..=23 {
      swap(lead, [fit(if number == 2 { bea } else { ada }, tendon, "C-{number}")])
    }

    tab = lead.open_tab("/swaps?robot=1")
    expect tab.count(css(".swap")) == 20 and tab.texts(css(".swap h3 a")).last() == "Swap 4"
    tab.click("Older swaps")
    expect tab.texts(css(".swap h3 a")) == ["Swap 3", "Swap 1"]
      and not tab.is_visible("Older swaps")
  })
}

test "a prototype's log has the swaps that only took parts from it" with scenarios, test_tabs {
  play(() => {
    lead = build_robots()
    swap(lead, [fit(ada, tendon, "C-2")])
    swap(lead, [take_out(ada, tendon)])
    expect lead.open_tab("/swaps?robot=2").texts(css(".swap h3 a")) == ["Swap 2", "Swap 1"]
  })
}

test "a swap's preview and its entry list the same passes, run and sign-off"
    with scenarios, test_tabs {
  play(() => {
    Team { kim, ann, bo, .. } = with_a_sign_off()
    _ = bo.send(Server.runs.open(p2, reach))
    retire_robot(kim, p2)
    tab = bo.open_tab("/plan?robot={p1}&steps={p1}:{elbow}:E-2&steps={p1}:{shoulder}:S-2")
    expect tab.texts(css(".effects :is(h2, h4, ul:not(.changes) li)")) == [
      "2 tests would have to be repeated",
      "Brake on P1 Ann",
      "Reach on P1 Ann",
      "Retired, but would still go out of date",
      "Brake on P2 Retired Ann",
      "Runs that it would interrupt",
      "Reach on P2 Retired Bo",
      "Sign-offs that it would end",
      "Sign-off 1 of P1 Cadaver lab",
      "Parts",
    ]

    tab.type("Reason", "Worn")
    tab.click("Record the swap")
    _ = run_test(ann, p1, brake, :fail)
    tab.reload()
    expect tab.texts(css(".effects :is(h4, ul:not(.changes) li)")) == [
      "Parts",
      "Passes put out of date", "Brake on P1 Run again since", "Reach on P1 To repeat",
      "Brake on P2 Retired",
      "Runs interrupted", "Reach on P2 Retired Bo",
      "Sign-offs ended", "Sign-off 1 of P1 Cadaver lab",
    ]
  })
}
