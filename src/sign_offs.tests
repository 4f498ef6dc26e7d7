import test_tabs { css }
import server/scenarios { TestClient, becomes_true, wait }
import ./ids { brake, elbow, p1, p2, reach, tendon }
import ./main { play }
import ./people { invited, rename_person }
import ./records { NewWaiverText }
import ./robots { RobotDetails }
import ./runs
import ./sign_off_reports
import ./steps {
  fit, rename_robot, retire_robot, retire_test, run_test, sign_call, sign_off, swap, take_out,
}
import ./team_lab { Team, parked, ready_to_sign, with_a_sign_off }

test "a sign-off lists the parts and the latest results, and anyone can read it" with scenarios {
  play(() => {
    (_, (olu, _)) = (with_a_sign_off(), invited("olu", :observer))
    signed = olu.send(Server.sign_off_reports.one(1)).signed
    expect (signed.purpose, signed.by.name, signed.statement.name) == ("Cadaver lab", "Kim", "P1")
    expect signed.statement.parts.map(it => it.serial else "") == ["E-1", "S-1", "C-1"]
    results = signed.statement.tests.filter_map(it => it.latest)
    expect results.map(it => "{it.run} {it.revision} {it.engineer}") == ["1 1 Ann", "2 1 Ann"]
    expect signed.notes.get(results[0])?.words == "Drift 2 mm"
  })
}

test "only a lead signs" with scenarios {
  play(() => {
    team = ready_to_sign()
    (other, _) = invited("cy", each(:engineer, :observer))
    expect other.send(sign_call(team.kim, p1, "Demo")) fails e and e.kind is :forbidden
    expect team.kim.send(sign_call(team.kim, p1, "Demo")) == 1
  })
}

test "each test without a standing pass needs one waiver, and no other may have one"
    with scenarios {
  play(() => {
    kim = ready_to_sign().kim
    for waivers in [[], parked + parked, [NewWaiver { test: brake, words: "No need" }]] {
      expect sign_off(kim, p2, "Demo", waivers: waivers) fails e
        and e.message.starts_with("“Reach” has no pass")
    }

    expect sign_off(kim, p1, "Demo", waivers: parked) fails e
      and e.message.starts_with("Only a test")
    expect kim.send(sign_call(kim, p2, "Demo", waivers: parked)) == 1
  })
}

test "a purpose and a waiver have 1 to 200 characters, and aren't blank" {
  (text, is_valid) =
    each(("", false), (" \u{a0}", false), ("é".repeat(200), true), ("a".repeat(201), false))
  expect (NewPurpose.of(copy text) is not none) == is_valid
  expect (NewWaiverText.of(text) is not none) == is_valid
}

test "a prototype that's retired, or has no standing pass in use, can't be signed off"
    with scenarios {
  play(() => {
    lead = ready_to_sign().lead
    lead.send(Server.robots.add(RobotDetails { name: "P3" }))
    both = parked + [NewWaiver { test: brake, words: "Not fitted" }]
    expect sign_off(lead, 3, "Demo", waivers: both) fails e
      and e.message.starts_with("No test in use")
    retire_test(lead, brake)
    expect sign_off(lead, p2, "Demo", waivers: parked) fails e
      and e.message.starts_with("No test in use")
    retire_robot(lead, p1)
    expect sign_off(lead, p1, "Demo") fails e and e.message.starts_with("P1 is retired")
  })
}

test "a run under way stops a sign-off, even of a retired test, until it's interrupted"
    with scenarios {
  play(() => {
    Team { lead, ann, .. } = ready_to_sign()
    _ = ann.send(Server.runs.open(p1, brake))
    retire_test(lead, brake)
    expect sign_off(lead, p1, "Demo") fails e
      and e.message == "Run 4, of “Brake”, is under way, so P1 can't be signed off yet."
    swap(ann, [take_out(p1, elbow)])
    expect lead.send(sign_call(lead, p1, "Demo")) == 1
  })
}

test "a draft that has changed isn't signed, though another prototype may change" with scenarios {
  play(() => {
    Team { lead, kim, ann, .. } = ready_to_sign()
    stale = sign_call(kim, p1, "Demo")
    match each("result", "part", "prototype", "engineer", "tests") {
      "result" => _ = run_test(ann, p1, brake)
      "part" => swap(ann, [take_out(p1, tendon)])
      "prototype" => rename_robot(lead, p1, "Mark I")
      "engineer" => rename_person(lead, "ann", "Ann Roe")
      else => retire_test(lead, reach)
    }

    expect kim.send(stale) fails e and e.message.starts_with("The draft has changed")
    fresh = sign_call(kim, p1, "Demo")
    swap(ann, [fit(p2, elbow, "E-9")])
    expect kim.send(fresh) == 1
  })
}

fn has_none(reader: TestClient) -> Bool {
  _ = reader.send(Server.sign_off_reports.one(1)) catch e { return e.kind is :not_found }
  false
}

test "a lead reads a draft and signs it once, whatever the network does" with scenarios, test_tabs {
  play(() => {
    kim = ready_to_sign().kim
    tab = kim.open_tab("/robots/1")
    tab.click("Sign off")
    listed = tab.texts(css("main li"))
    expect listed.size == 5 and listed[0].ends_with("Drift 2 mm")
    tab.type("Purpose", "Cadaver lab")
    tab.set_network(each(:ok, :lost_reply(1), :repeat(5s)))
    tab.click("Sign")
    wait(45s)
    expect tab.address() == "/sign-offs/1" and tab.texts(css("main li")) == listed
    expect kim.send(Server.sign_off_reports.one(2)) fails e and e.kind is :not_found
  })
}

test "nobody but a lead is offered a draft" with scenarios, test_tabs {
  play(() => {
    _ = ready_to_sign()
    tab = invited("cy", each(:engineer, :observer)).0.open_tab("/robots/1")
    expect not tab.is_visible("Sign off")
    tab.visit("/robots/1/sign-off")
    expect tab.count(css("form")) == 0
  })
}

test "the draft asks for each waiver, and keeps it while the test's standing changes"
    with scenarios, test_tabs {
  play(() => {
    Team { kim, ann, .. } = ready_to_sign()
    tab = kim.open_tab("/robots/2/sign-off")
    tab.type("Purpose", "Demo")
    for blank in ["", "  "] {
      tab.type("Waiver for Reach", blank)
      tab.click("Sign")
      expect has_none(kim) and tab.count(css(".stated-tests .field-error")) == 1
    }

    tab.type("Waiver for Reach", "Arm stays parked")
    passed = run_test(ann, p2, reach)
    expect becomes_true(5s, () => tab.count(css(".stated-tests input")) == 0)
    ann.send(Server.runs.withdraw(passed, "Wrong rig"))
    wait(5s)
    expect tab.value("Waiver for Reach") == "Arm stays parked"
    tab.click("Sign")
    expect has_none(kim)
    tab.click("Sign")
    expect tab.texts(css(".stated-tests .badge")) == ["Pass stands", "Waived", "Withdrawn"]
    expect tab.texts(css(".waiver")) == ["Waiver: Arm stays parked"]
  })
}

// If the change comes while the signature is on its way, it's the server that notices.
test "a lead whose draft has changed sees the new one, and keeps what they typed"
    with scenarios, test_tabs {
  play(() => {
    Team { kim, ann, .. } = ready_to_sign()
    tab = kim.open_tab("/robots/1/sign-off")
    tab.type("Purpose", "Cadaver lab")
    id = ann.send(Server.runs.open(p1, brake))
    wait(5s)
    expect tab.has_text(css(".alert"), "Run 4, of “Brake”, is under way")
    tab.click("Sign")
    expect has_none(kim) and tab.has_text(css("form"), "is under way")

    is_on_its_way = each(false, true)
    if is_on_its_way {
      tab.set_network(:late_request(3s))
      tab.click("Sign")
    }

    ann.send(Server.runs.finish(id, :pass, ""))
    wait(5s)
    if not is_on_its_way { tab.click("Sign") }
    expect has_none(kim) and tab.has_text(css("body"), "changed")
    expect tab.texts(css(".stated-tests a")) == ["Run 4", "Run 2"]
    expect tab.value("Purpose") == "Cadaver lab"

    swap(ann, [fit(p2, elbow, "E-9")])
    wait(5s)
    tab.click("Sign")
    expect tab.address() == "/sign-offs/1"
      and tab.texts(css(".stated-tests a")) == ["Run 4", "Run 2"]
  })
}
