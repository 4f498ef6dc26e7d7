import test_tabs { css }
import server/scenarios { anonymous }
import ./account { signed_in }
import ./ids { ada }
import ./main { play }
import ./people { invited }
import ./sample_lab { list_robots }

test "a new lab has no prototypes, and a visitor can't ask" with scenarios, test_tabs {
  play(() => {
    expect invited("ann").0.open_tab("/setup").is_visible("There are no prototypes yet.")
    expect anonymous().send(Server.robots.list()) fails e and e.kind is :signed_out
  })
}

test "a lead adds prototypes with different names, and retires one" with scenarios, test_tabs {
  play(() => {
    tab = signed_in("lead").open_tab("/setup")
    for name in ["Ada", " ADA"] {
      tab.click("Add a prototype")
      tab.type("Name", name)
      tab.click("Save")
    }

    expect tab.is_visible("That name is already in use.")
    tab.type("Name", "Bea")
    tab.click("Save")
    tab.click("Edit Ada")
    tab.click("Retired")
    tab.click("Save")
    expect tab.texts(css(".robots li > div")) == ["Ada Retired", "Bea"]
  })
}

test "only a lead changes a prototype, and not from a form that's out of date" with scenarios {
  play(() => {
    (lead, (ann, _)) = (list_robots(), invited("ann"))
    saved = RobotDetails { name: "Ada" }
    renaming = Server.robots.update(ada, Edit.of(saved, RobotDetails { ..saved, name: "Ava" }))
    expect ann.send(renaming) fails e and e.kind is :forbidden
    expect ann.send(Server.robots.add(RobotDetails { ..saved, name: "Cy" })) fails e
      and e.kind is :forbidden

    _ = lead.send(Server.robots.update(ada, Edit.of(saved, RobotDetails { ..saved, name: "Amy" })))
    expect lead.send(renaming) fails e and e.code == "changed_elsewhere"
  })
}
