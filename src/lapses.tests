import server/scenarios { TestClient, kill, start }
import ./full_lab { retire_robot, retire_test }
import ./main { play }
import ./people { invited }
import ./records { Ending }
import ./runs
import ./sample_lab { run_test }
import ./sign_off_reports
import ./sign_offs
import ./trial_lab { Team, brake, p1, p2, parked, reach, sign_off, signed_lab }

// What ended the sign-off and who did that, or none while it's current.
pub fn end_of(reader: TestClient, id: SignOffId) -> (Ending, Text)? {
  lapse = try reader.send(Server.sign_off_reports.one(id)).lapse
  (lapse.ending, lapse.by.name)
}

test "a sign-off lasts until the pass that stands is withdrawn, and nothing brings it back"
    with scenarios {
  play(() => {
    Team { lead, ann, .. } = signed_lab()
    _ = run_test(ann, p1, brake)
    ann.send(Server.runs.withdraw(1, "Wrong rig"))
    expect end_of(ann, 1) is none
    expect ann.send(Server.sign_off_reports.one(1)).signed.statement.tests[0].latest?.run == 1

    is_retired = each(false, true)
    retire_test(lead, brake, is_retired: is_retired)
    ann.send(Server.runs.withdraw(4, "Wrong rig"))
    expect end_of(ann, 1) == (:withdrawal(4), "Ann Lee")
    retire_test(lead, brake, is_retired: false)
    _ = run_test(ann, p1, brake)
    kill()
    start([])
    expect end_of(ann, 1) == (:withdrawal(4), "Ann Lee")
  })
}

test "only a fail of a waived test ends a sign-off, and only on that prototype" with scenarios {
  play(() => {
    Team { kim, ann, .. } = signed_lab()
    sign_off(kim, p2, "Demo", waivers: parked)
    ann.send(Server.runs.withdraw(run_test(ann, p2, reach), "Wrong rig"))
    expect end_of(ann, 2) is none
    ann.send(Server.runs.withdraw(run_test(ann, p2, reach, :fail), "Wrong rig"))
    expect end_of(ann, 2) == (:failure(5), "Ann Lee") and end_of(ann, 1) is none
  })
}

test "retiring a prototype ends its sign-offs, though it's restored" with scenarios {
  play(() => {
    Team { lead, kim, .. } = signed_lab()
    sign_off(kim, p1, "Design review")
    retire_robot(lead, p2)
    expect end_of(lead, 1) is none
    retire_robot(lead, p1)
    retire_robot(lead, p1, is_retired: false)
    for id in 1..=2 {
      expect end_of(lead, SignOffId(id)) == (:retirement, "Lab lead")
    }
  })
}

test "only a lead revokes a sign-off, and only once" with scenarios {
  play(() => {
    Team { lead, kim, ann } = signed_lab()
    sign_off(kim, p1, "Design review")
    revoking = Server.sign_offs.revoke(1, "Trial canceled")
    for other in [copy ann, invited("olu", :observer).0] {
      expect other.send(revoking) fails e and e.kind is :forbidden
    }

    lead.send(revoking)
    expect kim.send(revoking) fails e and e.message == "This sign-off has already lapsed."
    expect kim.send(Server.sign_offs.revoke(3, "Mistake")) fails e and e.kind is :not_found
    _ = run_test(ann, p1, brake, :fail)
    expect end_of(ann, 1) == (:revocation("Trial canceled"), "Lab lead")
    expect end_of(ann, 2) == (:failure(4), "Ann Lee")
  })
}
