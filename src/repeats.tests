// Which tests the app says are left to repeat.
import test_tabs { BrowserTab, css }
import server/scenarios { TestClient }
import ./full_lab { first_part, full_lab }
import ./ids { brake, elbow, grip, reach, tendon }
import ./main { play }
import ./people { invited }
import ./records { RobotId }
import ./runs
import ./steps { fit, retire_robot, retire_test, run_test, swap }

// The preview's headings and passes, from the top.
fn cost(tab: BrowserTab) -> List<Text> {
  tab.texts(css(".preview :is(h2, h4:has(+ .outdated), .outdated li > span)"))
}

const retired_heading = "Retired, but would still go out of date"

fn offers(tab: BrowserTab) -> List<Text> { tab.texts(css(".preview button", showing: "in return")) }

// Each pass in a swap's entry, followed by whatever is said beside it.
fn lost_passes(tab: BrowserTab) -> List<Text> { tab.texts(css(".outdated li > span")) }

test "taking a retired prototype's motor only costs the other's tests" with scenarios, test_tabs {
  play(() => {
    lead = full_lab()
    retire_robot(lead, 4)
    tab = lead.open_tab("/plan?robot=5")
    tab.type("Serial number for Elbow motor", first_part(4, elbow))
    expect cost(tab) == [
      "2 tests would have to be repeated",
      "Brake holding torque on P5",
      "Reach positioning accuracy on P5",
      retired_heading,
      "Brake holding torque on P4 Retired",
      "Reach positioning accuracy on P4 Retired",
    ]
    expect offers(tab).is_empty()

    retire_robot(lead, 4, is_retired: false)
    tab.reload()
    expect cost(tab) == [
      "4 tests would have to be repeated",
      "Brake holding torque on P4",
      "Reach positioning accuracy on P4",
      "Brake holding torque on P5",
      "Reach positioning accuracy on P5",
    ]
    expect offers(tab) == ["Give {first_part(5, elbow)} to P4 in return"]
  })
}

test "stripping a retired prototype leaves nothing to repeat" with scenarios, test_tabs {
  play(() => {
    lead = full_lab()
    retire_robot(lead, 4)
    tab = lead.open_tab("/plan?robot=4")
    tab.click("Take out Elbow motor")
    expect cost(tab) == [
      "No test would have to be repeated",
      retired_heading,
      "Brake holding torque on P4 Retired",
      "Reach positioning accuracy on P4 Retired",
    ]

    tab.click("Start over")
    tab.click("Take out Safety supervisor")
    expect cost(tab) == ["No pass would go out of date"]
  })
}

test "a retired test isn't one to repeat until it's restored" with scenarios, test_tabs {
  play(() => {
    lead = full_lab()
    retire_test(lead, grip)
    tab = lead.open_tab("/plan?robot=3")
    tab.type("Serial number for Grip tendon", "NEW")
    expect cost(tab) == [
      "1 test would have to be repeated",
      "Reach positioning accuracy on P3",
      retired_heading,
      "Grip force limit on P3 Retired",
    ]

    tab.type("Reason", "Frayed")
    tab.click("Record the swap")
    expect lost_passes(tab)
      == ["Reach positioning accuracy on P3", "To repeat", "Grip force limit on P3 Retired"]

    retire_test(lead, grip, is_retired: false)
    tab.reload()
    expect lost_passes(tab)
      == ["Reach positioning accuracy on P3", "To repeat", "Grip force limit on P3", "To repeat"]
    tab.click("Overview")
    expect tab.texts(css(".matrix td:nth-child(4) .standing"))
      == ["Pass stands", "Out of date", "Out of date", "Not run"]
  })
}

test "a preview lists every pass, and counts those in use, whatever is retired"
    with scenarios, test_tabs {
  play(() => {
    lead = full_lab(prototypes: 3)
    robots_in_use = [1, 2].filter(_ => each(true, false))
    tests_in_use = [brake, reach].filter(_ => each(true, false))
    for robot in [1, 2] {
      retire_robot(lead, RobotId(robot), is_retired: not robots_in_use.has(robot))
    }

    for test in [brake, reach] {
      retire_test(lead, test, is_retired: not tests_in_use.has(test))
    }

    // P1's elbow motor goes on the shelf, and P2's goes to P3, so each loses two passes.
    tab = lead.open_tab("/plan?steps=1:{elbow}:&steps=3:{elbow}:{first_part(2, elbow)}")
    count = (robots_in_use.size + 1) * tests_in_use.size
    heading = if count == 0 { "No test" } else { count.with_noun("test", "tests") }
    expect cost(tab).first() == "{heading} would have to be repeated"
    expect lost_passes(tab).map(pass => pass.ends_with("Retired"))
      == List.filled_by(6, i => i >= count)
    expect Set.of(tab.texts(css(".outdated a"))).size == 6
    expect offers(tab).size == robots_in_use.count(robot => robot == 2)
  })
}

// This goes by words that any request would use, so that it also finds one that's added later.
fn asks_for_a_repeat(words: Str) -> Bool {
  ["repeat", "again"].any(word => words.lower_ascii().contains(word))
}

fn screens_that_ask(lead: TestClient, addresses: [Text]) -> List<Text> {
  tab = lead.open_tab("/")
  addresses.filter(address => {
    tab.visit(address)
    asks_for_a_repeat(tab.screen()) or tab.is_visible("Run Brake holding torque on P1")
  })
}

test "no screen or refusal asks for a repeat until its test and prototype are both in use"
    with scenarios, test_tabs {
  set_time_limit(2m)
  play(() => {
    lead = full_lab(prototypes: 1)
    interrupted = lead.send(Server.runs.open(1, reach))
    swap(lead, [fit(1, elbow, "NEW")])
    addresses: List<Text> = [
      "/",
      "/robots/1",
      "/tests/{brake}",
      "/swaps",
      "/swaps/2",
      "/parts/NEW",
      "/runs/1",
      "/runs/{interrupted}",
    ]

    for (is_robot_retired, are_tests_retired) in [
      (true, false), (true, true), (false, true), (false, false),
    ] {
      retire_robot(lead, 1, is_retired: is_robot_retired)
      for test in [brake, reach] { retire_test(lead, test, is_retired: are_tests_retired) }
      is_in_use = not is_robot_retired and not are_tests_retired
      expect screens_that_ask(lead, addresses) == addresses.filter(_ => is_in_use)
      expect lead.send(Server.runs.finish(interrupted, :pass, "")) fails e
        and e.message.contains("was refused")
        and asks_for_a_repeat(e.message) == is_in_use
    }
  })
}

fn beside_reach_and_grip(client: TestClient) -> List<Text> {
  client.open_tab("/swaps/2").texts(css(".outdated .status"))
}

test "a repeat that's withdrawn is still to do, and one that fails is done"
    with scenarios, test_tabs {
  play(() => {
    (lead, (ann, _)) = (full_lab(), invited("ann"))
    swap(lead, [fit(3, tendon, "NEW")])
    mistaken = run_test(ann, 3, reach)
    expect beside_reach_and_grip(ann) == ["Run again since", "To repeat"]
    ann.send(Server.runs.withdraw(mistaken, "Wrong prototype"))
    expect beside_reach_and_grip(ann) == ["To repeat", "To repeat"]
    _ = run_test(ann, 3, reach, :fail)
    expect beside_reach_and_grip(ann) == ["Run again since", "To repeat"]
  })
}

test "a repeat still counts when a later one is withdrawn" with scenarios, test_tabs {
  play(() => {
    (lead, (ann, _)) = (full_lab(), invited("ann"))
    swap(lead, [fit(3, tendon, "NEW")])
    _ = run_test(ann, 3, reach)
    ann.send(Server.runs.withdraw(run_test(ann, 3, reach), "Wrong prototype"))
    expect beside_reach_and_grip(ann) == ["Run again since", "To repeat"]
    expect ann.open_tab("/").texts(css(".matrix td:nth-child(4) .standing"))
      == ["Pass stands", "Withdrawn", "Out of date", "Not run"]
  })
}
