import test_tabs { BrowserTab, css }
import server/scenarios { TestClient, becomes_true, wait }
import ./ids { ada, bea, brake, grip, reach }
import ./main { play }
import ./parts
import ./people { invited }
import ./runs
import ./sample_lab { build_robots }
import ./steps { retire_part, retire_robot, run_test }
import ./swap_log
import ./team_lab { team_lab }

fn swap_count(client: TestClient) -> Int {
  client.send(Server.swap_log.list(none, none)).swaps.size
}

test "an engineer previews taking another prototype's motor, and records a trade"
    with scenarios, test_tabs {
  play(() => {
    (lead, (ann, _)) = (build_robots(), invited("ann"))
    for (robot, test) in [(ada, brake), (ada, grip), (bea, reach)] {
      _ = run_test(lead, robot, test)
    }

    _ = lead.send(Server.runs.open(bea, brake))

    tab = ann.open_tab("/robots/1")
    tab.click("Plan a swap")
    tab.type("Serial number for Shoulder", "M-2")
    expect tab.texts(css(".outdated a")) == ["Grip on Ada"]
    tab.type("Serial number for Elbow", "m-3")
    tab.click(css("[role=option]", showing: "Elbow on Bea"))
    tab.type("Serial number for Shoulder", "")
    expect tab.is_visible("2 tests would have to be repeated")
    expect tab.texts(css(".outdated a")) == ["Brake on Ada", "Reach on Bea"]
    expect tab.texts(css(".interrupted a")) == ["Brake on Bea"]
    expect tab.texts(css(".move")) == ["M-1 → M-3", "M-3 → empty"]

    tab.click("Give M-1 to Bea in return")
    expect swap_count(ann) == 1
    tab.type("Reason", "Chasing a noise")
    tab.click("Record the swap")
    expect tab.address() == "/swaps/2" and tab.texts(css(".move")) == ["M-1 → M-3", "M-3 → M-1"]
    expect tab.texts(css(".outdated a")) == ["Brake on Ada", "Reach on Bea"]
  })
}

test "a preview points out a wrong or unknown part, and an observer can't record it"
    with scenarios, test_tabs {
  play(() => {
    (_, (olu, _)) = (build_robots(), invited("olu", :observer))
    tab = olu.open_tab("/plan")
    tab.click("Bea")
    tab.type("Serial number for Tendon", "M-1")
    expect tab.is_visible("M-1 is a motor, but “Tendon” takes a cable.")
    tab.type("Serial number for Tendon", "c-9")
    tab.click("Take out Shoulder")
    expect tab.texts(css(".move")) == ["C-2 → C-9", "M-4 → empty"]
    expect tab.is_visible("New to the lab: C-9. Check the spelling.")
    expect tab.is_visible("No pass would go out of date") and tab.count(css(".preview button")) == 0
  })
}

test "a pass that's entered while a swap is being planned stops it once" with scenarios, test_tabs {
  play(() => {
    (lead, (ann, _)) = (build_robots(), invited("ann"))
    tab = ann.open_tab("/plan")
    tab.click("Take out Elbow")
    tab.type("Reason", "Worn")
    _ = run_test(lead, ada, brake)
    expect becomes_true(5s, () => tab.is_visible("1 test would have to be repeated"))
    wait(1s)
    tab.click("Record the swap")
    expect swap_count(ann) == 1 and tab.has_text(css("body"), "has changed since")
    tab.click("Record the swap")
    expect swap_count(ann) == 2
  })
}

test "a swap is recorded once, whatever the network does" with scenarios, test_tabs {
  play(() => {
    lead = build_robots()
    tab = lead.open_tab("/plan")
    if each(true, false) {
      tab.click("Take out Elbow")
    } else {
      tab.type("Serial number for Elbow", "M-1")
    }

    tab.type("Reason", "Loose")
    tab.set_network(each(:ok, :lost_request(1), :lost_reply(1), :repeat(5s)))
    tab.click("Record the swap")
    wait(45s)
    expect swap_count(lead) == 2 and tab.address() == "/swaps/2"
  })
}

test "a plan lasts through a visit to a pass, and can be sent to a colleague"
    with scenarios, test_tabs {
  play(() => {
    (lead, (olu, _)) = (build_robots(), invited("olu", :observer))
    _ = run_test(lead, ada, brake)
    tab = lead.open_tab("/plan")
    tab.type("Serial number for Tendon", "C-9/A")
    tab.click("Take out Elbow")
    tab.click("Brake on Ada")
    tab.back()
    moves: List<Text> = ["C-1 → C-9/A", "M-1 → empty"]
    expect tab.texts(css(".move")) == moves
    expect olu.open_tab(tab.address()).texts(css(".move")) == moves
    tab.click("Start over")
    expect tab.is_visible("Nothing is planned yet") and tab.address() == "/plan"
  })
}

test "the planner suggests parts of the right kind, spares first" with scenarios, test_tabs {
  play(() => {
    lead = build_robots()
    lead.send(Server.parts.add("C-3", :cable, ""))
    tab = lead.open_tab("/plan")
    tab.type("Serial number for Tendon", "-")
    expect tab.texts(css("[role=option] .serial")) == ["C-3", "C-1", "C-2"]
    expect tab.texts(css("[role=option] small"))
      == ["On the shelf", "Take it out and refit it", "Tendon on Bea"]
  })
}

test "the planner suggests the first 30 parts that match" with scenarios, test_tabs {
  play(() => {
    bo = team_lab().bo
    spares = List.filled_by(35, i => "X-{i + 11}")
    for serial in spares { bo.send(Server.parts.add(serial, :motor, "")) }
    tab = bo.open_tab("/plan")
    tab.type("Serial number for Elbow motor", "x-")
    expect tab.texts(css("[role=option] .serial")) == spares[..30]
    tab.type("Serial number for Elbow motor", "x-4")
    expect tab.texts(css("[role=option] .serial")) == spares[29..]
  })
}

test "the planner leaves out the steps of an address that it can't read" with scenarios, test_tabs {
  play(() => {
    tab = team_lab().bo.open_tab("/plan?robot=1&steps=junk&steps=1:1:E-9&steps=x:2:S-9")
    expect tab.texts(css(".move")) == ["E-1 → E-9"]
    tab.visit("/plan?steps=junk")
    expect tab.is_visible("Nothing is planned yet")
  })
}

test "the planner doesn't suggest a retired part" with scenarios, test_tabs {
  play(() => {
    lead = build_robots()
    for serial in ["SPARE-1", "SPARE-2"] { lead.send(Server.parts.add(serial, :cable, "")) }
    retire_part(lead, "SPARE-1")
    tab = lead.open_tab("/plan")
    tab.type("Serial number for Tendon", "SPARE")
    expect tab.texts(css("[role=option] .serial")) == ["SPARE-2"]
  })
}

test "the planner only offers to take parts out of a retired prototype" with scenarios, test_tabs {
  play(() => {
    lead = build_robots()
    retire_robot(lead, bea)
    tab = lead.open_tab("/plan?robot={bea}")
    expect tab.count(css(".plan-rows input")) == 0
    expect tab.texts(css(".plan-rows button")) == ["Take out", "Take out", "Take out"]
    tab.click("Take out Elbow")
    expect tab.texts(css(".move")) == ["M-3 → empty"]
    tab.click("Ada")
    expect tab.count(css(".plan-rows input")) == 3
  })
}

test "a swap that costs no pass still warns of the run that it would interrupt"
    with scenarios, test_tabs {
  play(() => {
    (lead, (ann, _)) = (build_robots(), invited("ann"))
    _ = ann.send(Server.runs.open(ada, grip))
    tab = lead.open_tab("/plan")
    tab.click("Take out Tendon")
    expect tab.is_visible("No pass would go out of date")
    expect tab.texts(css(".interrupted li > *")) == ["Grip on Ada", "ann"]
  })
}

// Goes straight to the plan before or after this one, as picking it from the browser's history
// does. A tab only steps, but it skips the screen in between if that's over five minutes old and
// can't be loaded.
fn jump(tab: BrowserTab, step: fn()) {
  wait(6m)
  tab.set_network(:offline, optional: true)
  step()
  step()
  tab.set_network(:ok)
  wait(1m)
}

fn start_another_plan(tab: BrowserTab) {
  tab.click("Swaps")
  tab.click("Plan a swap")
}

test "going back to an earlier plan shows that plan" with scenarios, test_tabs {
  play(() => {
    tab = build_robots().open_tab("/plan")
    tab.click("Take out Elbow")
    start_another_plan(tab)
    tab.click("Take out Tendon")
    jump(tab, () => tab.back())
    expect tab.texts(css(".move")) == ["M-1 → empty"]
  })
}

type PlanMove = toggle_elbow | toggle_tendon | start_over | reload | jump_to_the_other

// The tab has two plans in its history. The model holds the positions that each would empty.
test "the planner and its address always hold the plan that was made there"
    with scenarios, test_tabs {
  set_time_limit(2m)
  every_pair = PlanMove.all.flat_map(first => PlanMove.all.flat_map(second => [first, second]))
  play(() => {
    lead = build_robots()
    (tab, colleague) = (lead.open_tab("/plan"), lead.open_tab("/plan"))
    tab.click("Take out Shoulder")
    start_another_plan(tab)
    var plans: List<List<Text>> = [["Shoulder"], []], shown = 1
    for move in every_pair {
      match move {
        :toggle_elbow => toggle(tab, edit plans[shown], "Elbow")
        :toggle_tendon => toggle(tab, edit plans[shown], "Tendon")
        :start_over => {
          if not plans[shown].is_empty() { tab.click("Start over") }
          plans[shown].clear()
        }
        :reload => tab.reload()
        :jump_to_the_other => {
          jump(tab, () => if shown == 1 { tab.back() } else { tab.forward() })
          shown = 1 - shown
        }
      }

      colleague.visit(tab.address())
      for viewer in [tab, colleague] {
        expect viewer.texts(css(".changes li > :first-child"))
          == plans[shown].map(it => "{it} on Ada")
      }
    }
  })
}

fn toggle(tab: BrowserTab, edit emptied: List<Text>, position: Text) {
  tab.click("Take out {position}")
  if emptied.has(position) { emptied.retain(it => it != position) } else { emptied.push(position) }
}
