import server/scenarios
import ./full_lab { rename_robot, retire_robot, retire_test }
import ./main { play }
import ./people { invited, rename_person }
import ./records { WaiverText }
import ./robots { RobotDetails }
import ./runs
import ./sample_lab { fit, run_test, swap, take_out }
import ./sign_off_reports
import ./trial_lab {
  Team, brake, cover, elbow, p1, p2, parked, reach, sign_call, sign_off, signed_lab, trial_lab,
}

test "a sign-off lists the parts and the latest results, and anyone can read it" with scenarios {
  play(() => {
    (_, (olu, _)) = (signed_lab(), invited("olu", :observer))
    signed = olu.send(Server.sign_off_reports.one(1)).signed
    expect (signed.purpose, signed.by.name, signed.statement.name) == ("Cadaver lab", "Kim", "P1")
    expect signed.statement.parts.map(it => it.serial else "") == ["S-1", "E-1", "C-1"]
    results = signed.statement.tests.filter_map(it => it.latest)
    expect results.map(it => "{it.run} {it.revision} {it.engineer}")
      == ["1 1 Ann Lee", "2 1 Ann Lee"]
    expect signed.notes.get(1) == "Drift 0.2 mm"
  })
}

test "only a lead signs" with scenarios {
  play(() => {
    team = trial_lab()
    (other, _) = invited("bo", each(:engineer, :observer))
    expect other.send(sign_call(team.kim, p1, "Demo")) fails e and e.kind is :forbidden
    expect team.kim.send(sign_call(team.kim, p1, "Demo")) == 1
  })
}

test "each test without a standing pass needs one waiver, and no other may have one"
    with scenarios {
  play(() => {
    kim = trial_lab().kim
    for waivers in [[], parked + parked, [Waiver { test: brake, words: "No need" }]] {
      expect sign_off(kim, p2, "Demo", waivers: waivers) fails e
        and e.message.starts_with("“Reach” has no pass")
    }

    expect sign_off(kim, p1, "Demo", waivers: parked) fails e
      and e.message.starts_with("Only a test")
    expect kim.send(sign_call(kim, p2, "Demo", waivers: parked)) == 1
  })
}

test "a purpose and a waiver have 1 to 200 characters, and aren't blank" {
  (text, is_valid) =
    each(("", false), (" \u{a0}", false), ("é".repeat(200), true), ("a".repeat(201), false))
  expect (Purpose.of(copy text) is not none) == is_valid
  expect (WaiverText.of(text) is not none) == is_valid
}

test "a prototype that's retired, or has no standing pass in use, can't be signed off"
    with scenarios {
  play(() => {
    lead = trial_lab().lead
    lead.send(Server.robots.add(RobotDetails { name: "P3" }))
    both = parked + [Waiver { test: brake, words: "Not fitted" }]
    expect sign_off(lead, 3, "Demo", waivers: both) fails e
      and e.message.starts_with("No test in use")
    retire_test(lead, brake)
    expect sign_off(lead, p2, "Demo", waivers: parked) fails e
      and e.message.starts_with("No test in use")
    retire_robot(lead, p1)
    expect sign_off(lead, p1, "Demo") fails e and e.message.starts_with("P1 is retired")
  })
}

test "a run under way stops a sign-off, even of a retired test, until it's interrupted"
    with scenarios {
  play(() => {
    Team { lead, ann, .. } = trial_lab()
    _ = ann.send(Server.runs.open(p1, brake))
    retire_test(lead, brake)
    expect sign_off(lead, p1, "Demo") fails e
      and e.message == "Run 4, of “Brake”, is under way, so P1 can't be signed off yet."
    swap(ann, [take_out(p1, elbow)])
    expect lead.send(sign_call(lead, p1, "Demo")) == 1
  })
}

test "a draft that has changed isn't signed, though another prototype may change" with scenarios {
  play(() => {
    Team { lead, kim, ann } = trial_lab()
    stale = sign_call(kim, p1, "Demo")
    match each("result", "part", "prototype", "engineer", "tests") {
      "result" => _ = run_test(ann, p1, brake)
      "part" => swap(ann, [take_out(p1, cover)])
      "prototype" => rename_robot(lead, p1, "Mark I")
      "engineer" => rename_person(lead, "ann", "Ann Roe")
      else => retire_test(lead, reach)
    }

    expect kim.send(stale) fails e and e.message.starts_with("The draft has changed")
    fresh = sign_call(kim, p1, "Demo")
    swap(ann, [fit(p2, elbow, "E-9")])
    expect kim.send(fresh) == 1
  })
}
