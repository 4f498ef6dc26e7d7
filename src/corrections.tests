import server/scenarios { TestClient }
import ./board
import ./drift_lab { Crew, correct, correct_call, drift_lab }
import ./full_lab { retire_robot, retire_test }
import ./main { play }
import ./people { id_of, invited }
import ./run_reports { RunStatus }
import ./runs
import ./sample_lab { fit, run_test, swap }
import ./trial_lab { brake, elbow, p1 }

fn record(reader: TestClient, id: RunId) -> List<Text> {
  reader.send(Server.run_reports.one(id)).events[1..].map(it => "{it.deed}: {it.words}")
}

fn status(reader: TestClient, id: RunId) -> RunStatus {
  reader.send(Server.run_reports.one(id)).run.status
}

test "only the person who entered a result corrects it, while they're an engineer or a lead"
    with scenarios {
  play(() => {
    Crew { kim, ann, bo } = drift_lab()
    anns_id = id_of(kim, "ann")
    kim.send(Server.people.set_role(anns_id, :observer))
    for other in [bo, kim, invited("olu", :observer).0, ann] {
      expect not other.send(Server.run_reports.one(1)).may_correct
      expect correct(other, 1, "Drift 0.2 mm") fails e and e.kind is :forbidden
    }

    kim.send(Server.people.set_role(anns_id, each(:engineer, :lead)))
    expect ann.send(Server.run_reports.one(1)).may_correct
    correct(ann, 1, "Drift 0.2 mm")
    expect record(bo, 1) == ["Passed: Drift 2 mm", "Corrected: Drift 0.2 mm"]
  })
}

test "a result that no longer counts can be corrected, and stands as it did" with scenarios {
  play(() => {
    Crew { kim, ann, bo } = drift_lab()
    swap(bo, [fit(p1, elbow, "E-2")])
    correct(ann, 1, "Drift 0.2 mm")
    expect status(bo, 1) is :out_of_date
    expect bo.send(Server.run_reports.one(1)).causes == [:touched("Elbow motor", 2)]

    expect run_test(ann, p1, brake, :fail) == 3
    correct(ann, 3, "Slipped")
    correct(ann, 1, "Drift 0.3 mm")
    cell = bo.send(Server.board.overview()).columns[0].cells[0]
    expect cell.standing is :failed and cell.latest?.id == 3 and status(bo, 1) is :superseded

    retire_test(kim, brake)
    correct(ann, 3, "Slipped twice")
    retire_robot(kim, p1)
    correct(ann, 3, "Slipped once")
    expect record(bo, 3)
      == ["Failed: ", "Corrected: Slipped", "Corrected: Slipped twice", "Corrected: Slipped once"]
  })
}

test "a withdrawn result can't be corrected, and nor can a run with no result" with scenarios {
  play(() => {
    ann = drift_lab().ann
    correct(ann, 1, "Drift 0.2 mm")
    ann.send(Server.runs.withdraw(1, "Wrong rig"))
    expect correct(ann, 1, "Drift 0.3 mm") fails e and e.message.starts_with("A withdrawn result")
    expect record(ann, 1)
      == ["Passed: Drift 2 mm", "Corrected: Drift 0.2 mm", "Withdrawn: Wrong rig"]

    expect ann.send(Server.runs.open(p1, brake)) == 3
    for is_abandoned in [false, true] {
      if is_abandoned { ann.send(Server.runs.abandon(3)) }
      expect correct(ann, 3, "Drift 0.3 mm") fails e and e.message.contains("has no result")
      expect [1, 3].all(id => not ann.send(Server.run_reports.one(RunId(id))).may_correct)
    }
  })
}

test "a correction is refused if it changes nothing, or began from older notes" with scenarios {
  play(() => {
    ann = drift_lab().ann
    late = correct_call(ann, 1, "Drift 2 mm, cold")
    correct(ann, 1, "Drift 0.2 mm")
    expect correct(ann, 1, "Drift 0.2 mm") fails e and e.message == "The notes haven't changed."
    expect ann.send(late) fails e and e.code == "changed_elsewhere"
    expect record(ann, 1) == ["Passed: Drift 2 mm", "Corrected: Drift 0.2 mm"]
  })
}
