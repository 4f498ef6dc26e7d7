import test_tabs { css }
import server/scenarios { TestClient, kill, start, wait }
import ./ids { brake, elbow, p1, p2, reach, tendon }
import ./main { play }
import ./people { invited }
import ./records { Ending }
import ./revision_log
import ./runs
import ./sign_off_reports { status }
import ./sign_offs
import ./steps {
  fit, must_be_repeated, retire_robot, retire_test, revise_call, reword, run_test, sign_off,
  still_count, swap, swap_call, take_out,
}
import ./swap_log
import ./swaps
import ./team_lab { Team, parked, with_a_sign_off }

// What ended the sign-off and who did that, or none while it's current.
fn end_of(reader: TestClient, id: SignOffId) -> (Ending, Text)? {
  lapse = try reader.send(Server.sign_off_reports.one(id)).lapse
  (lapse.ending.as_saved(), lapse.by.name)
}

test "a sign-off lasts until the pass that stands is withdrawn, and nothing brings it back"
    with scenarios {
  play(() => {
    Team { lead, ann, .. } = with_a_sign_off()
    _ = run_test(ann, p1, brake)
    ann.send(Server.runs.withdraw(1, "Wrong rig"))
    expect end_of(ann, 1) is none
    expect ann.send(Server.sign_off_reports.one(1)).signed.statement.tests[0].latest?.run == 1

    is_retired = each(false, true)
    retire_test(lead, brake, is_retired: is_retired)
    ann.send(Server.runs.withdraw(4, "Wrong rig"))
    expect end_of(ann, 1) == (:withdrawal(4), "Ann")
    retire_test(lead, brake, is_retired: false)
    _ = run_test(ann, p1, brake)
    kill()
    start([])
    expect end_of(ann, 1) == (:withdrawal(4), "Ann")
  })
}

test "only a fail of a waived test ends a sign-off, and only on that prototype" with scenarios {
  play(() => {
    Team { kim, ann, .. } = with_a_sign_off()
    sign_off(kim, p2, "Demo", waivers: parked)
    ann.send(Server.runs.withdraw(run_test(ann, p2, reach), "Wrong rig"))
    expect end_of(ann, 2) is none
    ann.send(Server.runs.withdraw(run_test(ann, p2, reach, :fail), "Wrong rig"))
    expect end_of(ann, 2) == (:failure(5), "Ann") and end_of(ann, 1) is none
  })
}

test "retiring a prototype ends its sign-offs, though it's restored" with scenarios {
  play(() => {
    Team { lead, kim, .. } = with_a_sign_off()
    sign_off(kim, p1, "Design review")
    retire_robot(lead, p2)
    expect end_of(lead, 1) is none
    retire_robot(lead, p1)
    retire_robot(lead, p1, is_retired: false)
    for id in 1..=2 {
      expect end_of(lead, SignOffId(id)) == (:retirement, "Lab lead")
    }
  })
}

test "only a lead revokes a sign-off, and only once" with scenarios {
  play(() => {
    Team { lead, kim, ann, .. } = with_a_sign_off()
    sign_off(kim, p1, "Design review")
    revoking = Server.sign_offs.revoke(1, "Trial canceled")
    for other in [copy ann, invited("olu", :observer).0] {
      expect other.send(revoking) fails e and e.kind is :forbidden
    }

    lead.send(revoking)
    expect kim.send(revoking) fails e and e.message == "This sign-off has already lapsed."
    expect kim.send(Server.sign_offs.revoke(3, "Mistake")) fails e and e.kind is :not_found
    _ = run_test(ann, p1, brake, :fail)
    expect end_of(ann, 1) == (:revocation("Trial canceled"), "Lab lead")
    expect end_of(ann, 2) == (:failure(4), "Ann")
  })
}

test "a swap ends the sign-offs of each prototype that it touches, as its preview said"
    with scenarios {
  play(() => {
    Team { kim, ann, .. } = with_a_sign_off()
    sign_off(kim, p2, "Demo", waivers: parked)
    (step, ended) =
      each((fit(p1, tendon, "C-1"), 1), (take_out(p1, tendon), 1), (fit(p2, tendon, "C-1"), 2))
    listed = ann.send(Server.swaps.preview([step])).cost.lapsed
    both: List<Text> = ["1 P1 Cadaver lab", "2 P2 Demo"]
    expect listed.map(it => "{it.id} {it.robot} {it.purpose}") == both[..ended]
    swap(ann, [step])
    expect ann.send(Server.swap_log.one(2)).lost.cost.lapsed == listed
    expect end_of(ann, 1) == (:swap(2), "Ann") and (end_of(ann, 2) is none) == (ended == 1)
  })
}

test "a swap isn't recorded if a sign-off has been signed or revoked since its preview"
    with scenarios {
  play(() => {
    Team { kim, ann, .. } = with_a_sign_off()
    stale = swap_call(ann, [take_out(p1, tendon)])
    if each(true, false) {
      sign_off(kim, p1, "Design review")
    } else {
      kim.send(Server.sign_offs.revoke(1, "Trial canceled"))
    }

    expect ann.send(stale) fails e and e.message.starts_with("The lab has changed")
  })
}

test "listing a touched position ends a sign-off, unless the test has been passed since"
    with scenarios {
  play(() => {
    Team { lead, kim, ann, .. } = with_a_sign_off()
    swap(ann, [fit(p1, tendon, "C-9")])
    sign_off(kim, p1, "Design review")
    is_passed_since = each(false, true)
    if is_passed_since { _ = run_test(ann, p1, brake) }

    (cost, confirming) = revise_call(lead, brake, positions: [elbow, tendon])
    _ = lead.send(confirming)
    expect lead.send(Server.revision_log.list(brake))[0].lost.cost.lapsed == cost.lapsed
    if is_passed_since {
      expect cost.lapsed.is_empty() and end_of(ann, 2) is none
    } else {
      expect cost.lapsed.map(it => it.id) == [2]
        and end_of(ann, 2) == (:revision(brake, 2), "Lab lead")
    }
  })
}

test "an edit isn't saved if its sign-offs have changed, and spares one that waives the test"
    with scenarios {
  play(() => {
    Team { lead, kim, ann, .. } = with_a_sign_off()
    sign_off(kim, p2, "Demo", waivers: parked)
    _ = run_test(ann, p2, reach)
    (stale, too_late) = revise_call(lead, reach, procedure: "Twice.", choice: :must_be_repeated)
    sign_off(kim, p1, "Design review")
    expect lead.send(too_late) fails e and e.code == "unconfirmed-cost"

    (fresh, in_time) = revise_call(lead, reach, procedure: "Twice.", choice: :must_be_repeated)
    expect fresh.outdated == stale.outdated and fresh.lapsed.map(it => it.id) == [1, 3]
    _ = lead.send(in_time)
    expect end_of(ann, 2) is none and end_of(ann, 3) == (:revision(reach, 2), "Lab lead")
  })
}

// ## What the page says of the sign-offs that a swap or an edit ends

test "a swap that costs no pass warns of the sign-offs that it would end, and lists them"
    with scenarios, test_tabs {
  play(() => {
    Team { kim, ann, .. } = with_a_sign_off()
    tab = ann.open_tab("/plan?robot=2")
    tab.type("Serial number for Grip tendon", "C-1")
    tab.type("Reason", "Borrowed")
    expect tab.is_visible("No pass would go out of date")
    expect tab.texts(css(".lapsed li")) == ["Sign-off 1 of P1 Cadaver lab"]

    sign_off(kim, p1, "Design review")
    wait(5s)
    tab.click("Record the swap")
    both: List<Text> = ["Sign-off 1 of P1 Cadaver lab", "Sign-off 2 of P1 Design review"]
    expect end_of(ann, 1) is none
      and end_of(ann, 2) is none
      and tab.texts(css(".lapsed li")) == both
    tab.click("Record the swap")
    expect tab.address() == "/swaps/2" and tab.texts(css(".lapsed li")) == both
    tab.click("Sign-off 2 of P1")
    expect tab.texts(css(".touched")) == ["Grip tendon, touched in swap 2 C-1 then, empty now"]

    tab.visit("/plan?robot=1")
    tab.type("Serial number for Grip tendon", "C-1")
    tab.type("Reason", "Returned")
    expect tab.count(css(".move")) == 2 and tab.count(css(".lapsed")) == 0
    tab.click("Record the swap")
    expect tab.address() == "/swaps/3" and tab.count(css(".lapsed")) == 0
    for id in 1..=2 {
      tab.visit("/sign-offs/{id}")
      expect status(tab)[1] == "It lapsed when swap 2 touched this prototype."
      expect tab.texts(css(".touched")) == ["Grip tendon, touched in swap 2 C-1 then, C-1 now"]
      expect tab.texts(css(".stated-parts li"))[2] == "Grip tendon C-1"
    }
  })
}

test "an edit warns of the sign-offs that it would end, even if its test is retired"
    with scenarios, test_tabs {
  play(() => {
    Team { lead, kim, .. } = with_a_sign_off()
    tab = lead.open_tab("/tests/{brake}")
    reword(tab, "Hang 6 kg", still_count)
    expect tab.count(css("dialog")) == 0
    sign_off(kim, p1, "Design review")
    retire_test(lead, brake)
    expect end_of(lead, 1) is none

    tab.reload()
    reword(tab, "Hang 50 kg", must_be_repeated)
    first: List<Text> = ["Sign-off 1 of P1 Cadaver lab"]
    expect tab.texts(css("dialog .lapsed li")) == first + ["Sign-off 2 of P1 Design review"]
    kim.send(Server.sign_offs.revoke(2, "Mistake"))
    tab.click("Confirm")
    expect end_of(lead, 1) is none and tab.texts(css("dialog .lapsed li")) == first
    tab.click("Confirm")
    expect tab.texts(css("#revision-3 .lapsed li")) == first

    tab.click("Sign-off 1 of P1")
    expect status(tab)[1] == "It lapsed when revision 3 of Brake put its pass out of date."
    expect tab.has_text(css(".stated-tests li:first-child"), "Run 1 · Revision 1")
  })
}
