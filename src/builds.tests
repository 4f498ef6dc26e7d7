import test_tabs { css }
import server/scenarios
import ./ids { elbow, grip, shoulder, tendon }
import ./main { play }
import ./sample_lab { busy_lab }
import ./steps { set_positions }

test "a prototype shows its own parts, and what has been touched under each test"
    with scenarios, test_tabs {
  play(() => {
    tab = busy_lab().open_tab("/robots/1")
    expect tab.texts(css(".fitted > :last-child")) == ["M-3", "M-2", "C-1"]
    expect tab.texts(css(".slots small")) == ["Since swap 2", "Since swap 1", "Since swap 1"]
    expect tab.texts(css(".standing")) == ["Out of date", "Failed", "Pass stands"]
    expect tab.texts(css(".chips li"))
      == ["Elbow, touched", "Elbow, touched", "Shoulder", "Shoulder", "Tendon"]

    tab.visit("/robots/2")
    expect tab.texts(css(".fitted > :last-child")) == ["empty", "M-4", "C-2"]
    expect tab.texts(css(".standing")) == ["Out of date", "Not run", "Withdrawn"]
    tab.visit("/robots/3")
    expect tab.is_visible("There's no such prototype.")
  })
}

test "adding a touched position to a test puts its pass out of date for good"
    with scenarios, test_tabs {
  play(() => {
    lead = busy_lab()
    set_positions(lead, grip, [shoulder])
    set_positions(lead, grip, [shoulder, tendon])
    tab = lead.open_tab("/tests/{grip}")
    expect tab.texts(css(".standing")) == ["Pass stands", "Withdrawn"]

    set_positions(lead, grip, [shoulder, tendon, elbow])
    set_positions(lead, grip, [shoulder, tendon])
    tab.reload()
    expect tab.texts(css(".standing")) == ["Out of date", "Withdrawn"]
    expect tab.is_visible("Elbow, added in revision 4")
    tab.click("Its results")
    expect tab.texts(css("tbody .badge")) == ["Withdrawn", "Superseded", "Out of date"]
  })
}
