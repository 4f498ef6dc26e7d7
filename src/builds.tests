import test_tabs { css }
import server/scenarios
import ./main { play }
import ./sample_lab { busy_lab, elbow, grip, tendon, wrist }
import ./steps { set_positions }

test "a prototype shows its own parts, and what has been touched under each test"
    with scenarios, test_tabs {
  play(() => {
    tab = busy_lab().open_tab("/robots/1")
    expect tab.texts(css(".fitted > :last-child")) == ["M-3", "M-2", "C-1"]
    expect tab.texts(css(".slots small")) == ["Since swap 2", "Since swap 1", "Since swap 1"]
    expect tab.texts(css(".standing")) == ["Out of date", "Pass stands", "Failed"]
    expect tab.texts(css(".chips li"))
      == ["Elbow, touched", "Wrist", "Tendon", "Elbow, touched", "Wrist"]

    tab.visit("/robots/2")
    expect tab.texts(css(".fitted > :last-child")) == ["empty", "M-4", "C-2"]
    expect tab.texts(css(".standing")) == ["Out of date", "Withdrawn", "Not run"]
    tab.visit("/robots/3")
    expect tab.is_visible("There's no such prototype.")
  })
}

test "adding a touched position to a test puts its pass out of date for good"
    with scenarios, test_tabs {
  play(() => {
    lead = busy_lab()
    set_positions(lead, grip, [wrist])
    set_positions(lead, grip, [wrist, tendon])
    tab = lead.open_tab("/tests/{grip}")
    expect tab.texts(css(".standing")) == ["Pass stands", "Withdrawn"]

    set_positions(lead, grip, [wrist, tendon, elbow])
    set_positions(lead, grip, [wrist, tendon])
    tab.reload()
    expect tab.texts(css(".standing")) == ["Out of date", "Withdrawn"]
    expect tab.is_visible("Elbow, added in revision 4")
    tab.click("Its results")
    expect tab.texts(css("tbody .badge")) == ["Withdrawn", "Superseded", "Out of date"]
  })
}
