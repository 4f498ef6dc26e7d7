import server/access_test { Customer }
import server/scenarios { anonymous }
import server/two_worlds
import ./account { signed_in }
import ./bench_tests { TestDetails }
import ./main { play }
import ./people { invited }
import ./sample_lab { ada, build_robots, elbow, fit, run_test, swap, tendon, wrist }
import ./runs

// The lab shares one record, so this is about roles. It finds each export by itself, and fails if
// one works for a visitor, for someone who has left, or for a role that may not use it.
test "each route refuses those who may not use it" with scenarios {
  set_time_limit(5m)
  access_test.run(play_with_robots, set_up_users, [:shared("/*")])
}

// The test above lets a `:shared` route send anything. This one plays a scene twice, changing only
// a secret, and fails if any route then sends an outsider something different.
test "only a lead can tell what a member's email address is" with scenarios {
  set_time_limit(5m)
  two_worlds.run(play, worlds => {
    (lead, (bo, _)) = (signed_in("lead"), invited("bo"))
    _ = worlds.secretly_either(
      owner: lead,
      outsiders: [bo, anonymous()],
      () => lead.post_call(Server.people.invite("Ann", "ann@example.com", :engineer)),
      () => lead.post_call(Server.people.invite("Ann", "amy@example.com", :engineer)),
    )
  })
}

// Each list names what's allowed after `except`, so a route that's added later is refused too.
const only_for_leads = """
  /_calls/people/* /_calls/robots/* /_calls/positions/* /_calls/bench_tests/*
  except /_calls/robots/list /_calls/positions/list /_calls/bench_tests/list /_calls/bench_tests/one
  """

const not_for_observers = """
  /_calls/swaps/* /_calls/runs/* /_calls/parts/*
  except /_calls/swaps/preview /_calls/parts/list /_calls/parts/one
  """

fn play_with_robots(scene: fn()) {
  play(() => {
    _ = build_robots()
    scene()
  })
}

// This is called for each of two users, on one server.
fn set_up_users(name: Str) -> Customer {
  (engineer, signed_out, lead) = (invited(name).0, invited("old-{name}").0, signed_in("lead"))
  swap(engineer, [fit(ada, wrist, name)])
  lead.send(Server.bench_tests.add(TestDetails { name, positions: [elbow, tendon] }))
  own_test = (lead.send(Server.bench_tests.list()).last() else panic("it was just added")).id
  _ = run_test(engineer, ada, own_test)
  _ = engineer.send(Server.runs.open(ada, own_test))

  expect signed_out.post("/_calls/sign_out", "").status() == 204
  (observer, _) = invited("observer-{name}", :observer)
  (leaver, leaver_id) = invited("left-{name}", :lead)
  Customer {
    people: [engineer, copy observer],
    staff: [copy lead],
    staff_only: [only_for_leads],
    refused: [(signed_out, "/_calls/account/me"), (observer, not_for_observers)],
    leavers: [(leaver, lead.new_call(Server.people.set_disabled(leaver_id, true)))],
  }
}
