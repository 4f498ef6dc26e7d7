import test_tabs { css }
import server/scenarios
import ./main { play }
import ./sample_lab { busy_lab }

test "a prototype shows its own parts, and what has been touched under each test"
    with scenarios, test_tabs {
  play(() => {
    tab = busy_lab().open_tab("/robots/1")
    expect tab.texts(css(".fitted > :last-child")) == ["M-3", "M-2", "C-1"]
    expect tab.texts(css(".slots small")) == ["Since swap 2", "Since swap 1", "Since swap 1"]
    expect tab.texts(css(".standing")) == ["Out of date", "Failed", "Pass stands"]
    expect tab.texts(css(".chips li"))
      == ["Elbow, touched", "Elbow, touched", "Shoulder", "Shoulder", "Tendon"]

    tab.visit("/robots/2")
    expect tab.texts(css(".fitted > :last-child")) == ["empty", "M-4", "C-2"]
    expect tab.texts(css(".standing")) == ["Out of date", "Not run", "Withdrawn"]
    tab.visit("/robots/3")
    expect tab.is_visible("There's no such prototype.")
  })
}
