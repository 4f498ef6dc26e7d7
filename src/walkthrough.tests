// Follows the example in README.md, step by step.
import test_tabs { BrowserTab, css, open_tab }
import server/scenarios
import ./account { sign_in_by_form }
import ./main { play }

fn plan(tab: BrowserTab, serial: Str) {
  tab.click("Plan a swap")
  tab.type("Serial number for Elbow motor", serial)
  tab.press("escape")
}

fn record(tab: BrowserTab, reason: Str) {
  tab.type("Reason", reason)
  tab.click("Record the swap")
  tab.click("Overview")
}

test "a newcomer gets a first pass, previews a swap, and sees that pass go out of date"
    with scenarios, test_tabs {
  play(() => {
    tab = open_tab("/")
    sign_in_by_form(tab, "lead", "a-password")
    tab.click("Setup")
    tab.click("Add a prototype")
    tab.type("Name", "P1")
    tab.click("Save")
    tab.click("Add a position")
    tab.type("Name", "Elbow motor")
    tab.type("Kind of part", "motor")
    tab.click("Save")

    tab.click("Tests")
    tab.click("Add a test")
    tab.type("Name", "Brake")
    tab.click("Elbow motor")
    tab.click("Save")

    tab.click("Overview")
    plan(tab, "E-1")
    record(tab, "First build")

    tab.click("Run Brake on P1")
    tab.click("Pass")
    tab.click("Enter the result")
    tab.click("Overview")
    expect tab.texts(css(".standing")) == ["Pass stands"]

    plan(tab, "E-2")
    expect tab.is_visible("1 test would have to be repeated")
    expect tab.texts(css(".outdated a")) == ["Brake on P1"]

    record(tab, "Noisy")
    expect tab.texts(css(".standing, .reason")) == ["Out of date", "Elbow motor, swap 2"]
    plan(tab, "E-1")
    record(tab, "Put back")
    expect tab.texts(css(".standing, .reason")) == ["Out of date", "Elbow motor, swap 2"]
  })
}
