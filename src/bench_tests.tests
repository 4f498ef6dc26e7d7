import calls { Edit }
import test_tabs { css }
import server/scenarios
import ./ids { brake, elbow }
import ./main { play }
import ./people { invited }
import ./sample_lab { list_robots, list_tests }
import ./test_edits

test "a lead lists a test with its positions, and revises it" with scenarios, test_tabs {
  play(() => {
    tab = list_robots().open_tab("/tests")
    tab.click("Add a test")
    tab.type("Name", "Grip force")
    tab.click("Save")
    expect tab.is_visible("Choose at least one position.")
    tab.click("Shoulder")
    tab.click("Tendon")
    tab.click("Save")
    expect tab.texts(css(".chips li")) == ["Shoulder", "Tendon"]

    tab.click("Grip force")
    tab.click("Edit")
    tab.click("Shoulder")
    tab.type("Procedure", "Close on the load cell.")
    tab.click("Earlier passes still count")
    tab.click("Save")
    expect tab.texts(css("section > .chips li")) == ["Tendon"]
    expect tab.texts(css("#revision-2 .changes li"))
      == ["Dropped Shoulder", "Changed the procedure"]
    expect tab.texts(css("#revision-1 .chips li")) == ["Shoulder", "Tendon"]
    expect tab.is_visible("Bench test, revision 2") and tab.is_visible("Close on the load cell.")
  })
}

test "a test needs a lead, a name of its own and real positions" with scenarios {
  play(() => {
    (lead, (ann, _)) = (list_tests(), invited("ann"))
    drift = TestDetails { name: "Drift", positions: [elbow] }
    expect ann.send(Server.bench_tests.add(drift)) fails e and e.kind is :forbidden
    saved = lead.send(Server.bench_tests.one(brake)).details
    expect ann.send(Server.test_edits.save(brake, Edit.of(saved, drift))) fails e
      and e.kind is :forbidden

    for (details, refusal) in [
      (TestDetails { ..drift, name: "brake" }, "That name is already in use."),
      (TestDetails { ..drift, positions: [99] }, "There's no such position."),
      (TestDetails { ..drift, positions: [elbow, elbow] }, "Choose each position only once."),
    ] {
      expect lead.send(Server.bench_tests.add(details)) fails e and e.message == refusal
    }
  })
}
