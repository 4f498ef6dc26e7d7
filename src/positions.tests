import test_tabs { css }
import server/scenarios
import ./bench_tests { TestDetails }
import ./builds
import ./ids { ada, tendon }
import ./main { play }
import ./people { invited }
import ./sample_lab { build_robots, list_robots, list_tests }
import ./steps { fit, swap }

test "a lead adds a position and corrects its kind" with scenarios, test_tabs {
  play(() => {
    tab = list_robots().open_tab("/setup")
    tab.click("Add a position")
    tab.type("Name", "Controller")
    tab.type("Kind of part", "sensor")
    tab.click("Save")
    tab.click("Edit Controller")
    tab.type("Kind of part", "board")
    tab.click("Save")
    expect tab.texts(css(".positions li small")) == ["Motor", "Motor", "Cable", "Board"]
  })
}

test "an engineer can read the positions, but not change them" with scenarios, test_tabs {
  play(() => {
    (_, (ann, _)) = (list_robots(), invited("ann"))
    tab = ann.open_tab("/setup")
    expect tab.count(css(".positions li")) == 3 and tab.count(css("main button")) == 0
    adding = Server.positions.add(PositionDetails { name: "Jaw", kind: :motor })
    expect ann.send(adding) fails e and e.kind is :forbidden
  })
}

const saved_tendon = PositionDetails { name: "Tendon", kind: :cable }

test "a position isn't retired while a test depends on it" with scenarios {
  play(() => {
    retiring = Edit.of(saved_tendon, PositionDetails { ..saved_tendon, is_retired: true })
    expect list_tests().send(Server.positions.update(tendon, retiring)) fails e
      and e.message == "The test “Grip” still depends on this position."
  })
}

test "a position that holds a part keeps its kind, and isn't retired" with scenarios {
  play(() => {
    lead = build_robots()
    for edited in [
      PositionDetails { ..saved_tendon, kind: :board },
      PositionDetails { ..saved_tendon, is_retired: true },
    ] {
      expect lead.send(Server.positions.update(tendon, Edit.of(saved_tendon, edited))) fails e
        and e.message == "Ada still has C-1 in this position. Take it out first."
    }
  })
}

test "a retired position takes no part, and no test can depend on it" with scenarios {
  play(() => {
    lead = list_robots()
    retiring = Edit.of(saved_tendon, PositionDetails { ..saved_tendon, is_retired: true })
    _ = lead.send(Server.positions.update(tendon, retiring))
    refusal = "The position “Tendon” has been retired."
    expect swap(lead, [fit(ada, tendon, "C-1")]) fails e and e.message == refusal
    adding = Server.bench_tests.add(TestDetails { name: "Grip", positions: [tendon] })
    expect lead.send(adding) fails e and e.message == refusal
    expect lead.send(Server.builds.one(ada)).slots.map(slot => slot.name) == ["Elbow", "Shoulder"]
  })
}
