// Which tests the app says are left to repeat.
import test_tabs { BrowserTab, css }
import server/scenarios
import ./full_lab { elbow, first_part, full_lab, grip, retire_robot, retire_test }
import ./main { play }

// The preview's headings and passes, from the top.
fn cost(tab: BrowserTab) -> List<Text> {
  tab.texts(css(".preview :is(h2, h4:has(+ .outdated), .outdated li > span)"))
}

const retired_heading = "Retired, but would still go out of date"

fn offers(tab: BrowserTab) -> List<Text> { tab.texts(css(".preview button", showing: "in return")) }

// Each pass in a swap's entry, followed by whatever is said beside it.
fn lost_passes(tab: BrowserTab) -> List<Text> { tab.texts(css(".outdated li > span")) }

test "taking a retired prototype's motor only costs the other's tests" with scenarios, test_tabs {
  play(() => {
    lead = full_lab()
    retire_robot(lead, 4)
    tab = lead.open_tab("/plan?robot=5")
    tab.type("Serial number for Elbow motor", first_part(4, elbow))
    expect cost(tab) == [
      "2 tests would have to be repeated",
      "Brake holding torque on P5",
      "Tip positioning accuracy on P5",
      retired_heading,
      "Brake holding torque on P4 Retired",
      "Tip positioning accuracy on P4 Retired",
    ]
    expect offers(tab).is_empty()

    retire_robot(lead, 4, is_retired: false)
    tab.reload()
    expect cost(tab) == [
      "4 tests would have to be repeated",
      "Brake holding torque on P4",
      "Tip positioning accuracy on P4",
      "Brake holding torque on P5",
      "Tip positioning accuracy on P5",
    ]
    expect offers(tab) == ["Give {first_part(5, elbow)} to P4 in return"]
  })
}

test "stripping a retired prototype leaves nothing to repeat" with scenarios, test_tabs {
  play(() => {
    lead = full_lab()
    retire_robot(lead, 4)
    tab = lead.open_tab("/plan?robot=4")
    tab.click("Take out Elbow motor")
    expect cost(tab) == [
      "No test would have to be repeated",
      retired_heading,
      "Brake holding torque on P4 Retired",
      "Tip positioning accuracy on P4 Retired",
    ]

    tab.click("Start over")
    tab.click("Take out Safety supervisor")
    expect cost(tab) == ["No pass would go out of date"]
  })
}

test "a retired test isn't one to repeat until it's restored" with scenarios, test_tabs {
  play(() => {
    lead = full_lab()
    retire_test(lead, grip)
    tab = lead.open_tab("/plan?robot=3")
    tab.type("Serial number for Grip tendon", "NEW")
    expect cost(tab) == [
      "1 test would have to be repeated",
      "Tip positioning accuracy on P3",
      retired_heading,
      "Grip force limit on P3 Retired",
    ]

    tab.type("Reason", "Frayed")
    tab.click("Record the swap")
    expect lost_passes(tab)
      == ["Tip positioning accuracy on P3", "To repeat", "Grip force limit on P3 Retired"]

    retire_test(lead, grip, is_retired: false)
    tab.reload()
    expect lost_passes(tab)
      == ["Tip positioning accuracy on P3", "To repeat", "Grip force limit on P3", "To repeat"]
    tab.click("Overview")
    expect tab.texts(css(".matrix td:nth-child(4) .standing"))
      == ["Pass stands", "Out of date", "Out of date", "Not run"]
  })
}
