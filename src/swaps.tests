import server/scenarios { TestClient, kill, start }
import ./ids { ada, bea, brake, elbow, shoulder, tendon }
import ./main { play }
import ./people { invited }
import ./sample_lab { build_robots }
import ./steps { Lag, fit, run_test, send_together, swap, swap_call, take_out }

fn changes_of(client: TestClient, steps: List<Step>) -> List<Text> {
  changes = client.send(Server.swaps.preview(steps)).changes
  changes.map(
    it => "{it.robot} {it.position}: {it.removed else "empty"} > {it.fitted else "empty"}"
  )
}

test "taking a part from another prototype empties its place there" with scenarios {
  play(() => {
    lead = build_robots()
    expect changes_of(lead, [fit(ada, elbow, " m-3 ")])
      == ["Ada Elbow: M-1 > M-3", "Bea Elbow: M-3 > empty"]
    swap(lead, [fit(ada, elbow, "m-3")])
    expect changes_of(lead, [fit(bea, elbow, "M-1")]) == ["Bea Elbow: empty > M-1"]
    expect changes_of(lead, [take_out(bea, elbow)]) fails e
      and e.message == "“Elbow” is already empty on Bea."
  })
}

test "two prototypes trade parts in one swap" with scenarios {
  play(() => {
    lead = build_robots()
    swap(lead, [fit(ada, elbow, "M-3"), fit(bea, elbow, "M-1")])
    expect changes_of(lead, [take_out(ada, elbow), take_out(bea, elbow)])
      == ["Ada Elbow: M-3 > empty", "Bea Elbow: M-1 > empty"]
  })
}

test "a plan that can't be carried out says why" with scenarios {
  play(() => {
    lead = build_robots()
    cases: List<(List<Step>, Text)> = [
      ([], "Choose at least one part to fit or take out."),
      ([fit(ada, tendon, "M-3")], "M-3 is a motor, but “Tendon” takes a cable."),
      ([fit(ada, elbow, "M-9"), fit(bea, shoulder, "m-9")], "M-9 can't be fitted in two places."),
      (
        [fit(ada, elbow, "M-9"), take_out(ada, elbow)],
        "A swap can change each position only once.",
      ),
      ([fit(99, elbow, "M-9")], "There's no such prototype."),
    ]
    for (steps, refusal) in cases {
      expect changes_of(lead, steps) fails e and e.message == refusal
    }
  })
}

test "an observer can preview a swap, but not record it" with scenarios {
  play(() => {
    (_, (olu, _)) = (build_robots(), invited("olu", :observer))
    recording = swap_call(olu, [fit(ada, elbow, "M-9")])
    expect olu.send(recording) fails e and e.kind is :forbidden
  })
}

test "of three engineers who reach for the same motor at once, one gets it" (lags: [Lag; 3])
    with scenarios {
  set_time_limit(5m)
  play(() => {
    _ = build_robots()
    engineers = ["ann", "bo", "cy"].map(name => invited(name).0)
    steps = [fit(ada, elbow, "M-4"), fit(ada, shoulder, "M-4"), fit(bea, elbow, "M-4")]
    racers = List.filled_by(3, i => engineers[i].new_call(swap_call(engineers[0], [steps[i]])))
    simulate(only: [], () => {
      replies = send_together(racers, lags)
      expect replies.count(reply => reply.status() == 200) == 1
      expect replies.count(reply => reply.contains("has changed since that preview")) == 2
    })
  })
}

test "a swap is recorded once, even if the server crashes or its disk fails" with scenarios {
  play(() => {
    lead = build_robots()
    recording = swap_call(lead, [fit(ada, elbow, "M-1")])
    same_call = lead.with_header("idempotency-key", "reseating")
    _ = simulate(() => same_call.post_call(recording))
    expect same_call.send(recording) == 2
    kill()
    start([])
    expect lead.send(swap_call(lead, [take_out(ada, elbow)])) == 3
  })
}

test "a swap isn't recorded if it would cost a pass that its preview didn't list" with scenarios {
  play(() => {
    (lead, (ann, _)) = (build_robots(), invited("ann"))
    planned = swap_call(ann, [fit(ada, elbow, "M-9")])
    _ = run_test(lead, ada, brake)
    expect ann.send(planned) fails e and e.code == "changed_elsewhere"
  })
}
