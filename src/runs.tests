import server/scenarios { kill, move_clock, start }
import ./ids { ada, bea, brake, elbow, grip, shoulder }
import ./main { play }
import ./people { invited }
import ./run_reports
import ./sample_lab { build_robots }
import ./steps {
  Lag, fit, retire_robot, retire_test, run_test, send_together, swap, swap_call, take_out,
}

test "a result is refused after a relevant swap, even if the part was put back" with scenarios {
  play(() => {
    (_, (ann, _), (bo, _)) = (build_robots(), invited("ann"), invited("bo"))
    id = ann.send(Server.runs.open(ada, brake))
    swap(bo, [fit(bea, elbow, "M-1")])
    swap(bo, [fit(ada, elbow, "M-1")])
    for verdict in Verdict.all {
      expect ann.send(Server.runs.finish(id, verdict, "")) fails e
        and e.message.contains("bo touched “Elbow” in swap 2 after you opened the test")
    }

    expect run_test(bo, ada, brake) == 2
  })
}

test "a result is taken after swaps of other positions and other prototypes" with scenarios {
  play(() => {
    lead = build_robots()
    id = lead.send(Server.runs.open(ada, brake))
    swap(lead, [fit(ada, shoulder, "M-8"), fit(bea, elbow, "M-9")])
    lead.send(Server.runs.finish(id, :pass, ""))
    expect lead.send(Server.runs.finish(id, :fail, "")) fails e
      and e.message == "This run already has a result."
  })
}

test "neither a restart nor a clock that's set back lets a late result in" with scenarios {
  play(() => {
    lead = build_robots()
    id = lead.send(Server.runs.open(ada, brake))
    move_clock(-2h)
    swap(lead, [fit(ada, elbow, "M-1")])
    kill()
    start([])
    expect lead.send(Server.runs.finish(id, :pass, "")) fails e and e.message.contains("swap 2")
  })
}

test "a run is its opener's, though a lead can abandon it" with scenarios {
  play(() => {
    (lead, (ann, _), (bo, _)) = (build_robots(), invited("ann"), invited("bo"))
    id = ann.send(Server.runs.open(ada, brake))
    expect ann.send(Server.runs.open(ada, brake)) == id
    expect bo.send(Server.runs.open(ada, brake)) fails e
      and e.message.starts_with("ann is already running")
    expect lead.send(Server.runs.finish(id, :pass, "")) fails e and e.kind is :forbidden
    expect bo.send(Server.runs.abandon(id)) fails e and e.kind is :forbidden

    lead.send(Server.runs.abandon(id))
    expect ann.send(Server.runs.finish(id, :pass, "")) fails e
      and e.message == "This run has been abandoned."
    finished = run_test(bo, ada, brake)
    expect ann.send(Server.runs.withdraw(finished, "Wrong rig")) fails e and e.kind is :forbidden
    bo.send(Server.runs.withdraw(finished, "Wrong rig"))
    expect lead.send(Server.runs.withdraw(finished, "Again")) fails e and e.kind is :invalid
  })
}

test "an engineer who is made an observer can't go on testing" with scenarios {
  play(() => {
    (lead, (ann, ann_id)) = (build_robots(), invited("ann"))
    (finished, opened) = (run_test(ann, ada, grip), ann.send(Server.runs.open(ada, brake)))
    lead.send(Server.people.set_role(ann_id, :observer))
    expect ann.send(Server.runs.open(bea, brake)) fails e and e.kind is :forbidden
    expect ann.send(Server.runs.finish(opened, :pass, "")) fails e and e.kind is :forbidden
    expect ann.send(Server.runs.abandon(opened)) fails e and e.kind is :forbidden
    expect ann.send(Server.runs.withdraw(finished, "Oops")) fails e and e.kind is :forbidden
  })
}

test "a test isn't opened with a part missing, or once it or its prototype is retired"
    with scenarios {
  play(() => {
    lead = build_robots()
    opening = Server.runs.open(ada, brake)
    swap(lead, [take_out(ada, elbow)])
    expect lead.send(opening) fails e
      and e.message == "This test depends on “Elbow”, which is empty on Ada."

    retire_test(lead, brake)
    expect lead.send(opening) fails e and e.message == "This test has been retired."

    retire_robot(lead, ada)
    expect lead.send(opening) fails e and e.message == "Ada has been retired."
    expect swap(lead, [fit(ada, elbow, "M-1")]) fails e and e.message.starts_with("Ada is retired")
    swap(lead, [fit(bea, shoulder, "M-2")])
  })
}

test "a result that races a swap is either refused or listed in its preview" (lags: [Lag; 2])
    with scenarios {
  set_time_limit(5m)
  play(() => {
    (lead, (ann, _)) = (build_robots(), invited("ann"))
    id = ann.send(Server.runs.open(ada, brake))
    racers = [
      ann.new_call(Server.runs.finish(id, :pass, "")),
      lead.new_call(swap_call(lead, [fit(ada, elbow, "M-9")])),
    ]
    first = each(0, 1)
    simulate(only: [], () => {
      replies = send_together([racers[first], racers[1 - first]], lags)
      expect replies.count(reply => reply.status() == 200) == 1
      status = ann.send(Server.run_reports.one(id)).run.status
      expect status == if replies[first].status() == 200 { :stands } else { :interrupted }
    })
  })
}

test "of three engineers who open the same test at once, one gets it" (lags: [Lag; 3])
    with scenarios {
  set_time_limit(5m)
  play(() => {
    _ = build_robots()
    engineers = ["ann", "bo", "cy"].map(name => invited(name).0)
    racers = engineers.map(engineer => engineer.new_call(Server.runs.open(ada, brake)))
    simulate(only: [], () => {
      replies = send_together(racers, lags)
      expect replies.count(reply => reply.status() == 200) == 1
    })
  })
}
