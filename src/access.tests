import calls { Edit }
import server/access_test { Customer }
import server/scenarios { Reply, TestClient, anonymous, checkpoint }
import server/two_worlds
import ./account { mailed_code, signed_in }
import ./bench_tests { TestDetails }
import ./ids { ada, bea, brake, elbow, grip, reach, shoulder, tendon }
import ./main { play }
import ./parts { PartDetails }
import ./people { invited }
import ./positions { PositionDetails }
import ./records { Kind, TestId }
import ./reset
import ./runs
import ./sample_lab { build_robots }
import ./steps { correct, fit, run_test, set_procedure, sign_off_waiving, swap }

// The lab shares one record, so this is about roles. It finds each export by itself, and fails if
// one works for a visitor, for someone who has left, or for a role that may not use it.
test "each route refuses those who may not use it" with scenarios {
  set_time_limit(5m)
  access_test.run(play_with_robots, set_up_users, [:shared("/*")])
}

// The test above lets a `:shared` route send anything. This one plays a scene twice, changing only
// a secret, and fails if any route then sends an outsider something different.
test "only a lead can tell what a member's email address is" with scenarios {
  set_time_limit(5m)
  two_worlds.run(play, worlds => {
    (lead, (bo, _)) = (signed_in("lead"), invited("bo"))
    _ = worlds.secretly_either(
      owner: lead,
      outsiders: [bo, anonymous()],
      () => lead.post_call(Server.people.invite("Ann", "ann@example.com", :engineer)),
      () => lead.post_call(Server.people.invite("Ann", "amy@example.com", :engineer)),
    )

    try_to_add_a_test([bo, anonymous()])
  })
}

// This leaves out signing in, which the test would try with Ann's own password.
test "nothing in the record gives away the address of whoever signed it" with scenarios {
  set_time_limit(5m)
  two_worlds.run(
    play,
    worlds => {
      (lead, (bo, _)) = (build_robots(), invited("bo"))
      _ = worlds.secretly_either(
        owner: lead,
        outsiders: [bo],
        () => ann_works_as("ann", lead),
        () => ann_works_as("amy", lead),
      )

      try_to_add_a_test([bo])
    },
    except: ["POST /_calls/account/sign_in"],
  )
}

// `two_worlds` can't make up this call's arguments.
fn try_to_add_a_test(outsiders: [TestClient]) {
  for outsider in outsiders {
    _ = outsider.post_call(Server.bench_tests.add(TestDetails { name: "Ann", positions: [elbow] }))
  }
}

// Ann joins with that mailbox, and leaves her name on every kind of entry and refusal.
fn ann_works_as(mailbox: Str, lead: TestClient) -> Reply {
  since = checkpoint()
  invitation = lead.post_call(Server.people.invite("Ann", "{mailbox}@example.com", :engineer))
  anonymous().send(Server.reset.set_password(mailed_code(mailbox, since), "a-password"))
  ann = signed_in(mailbox)
  correct(ann, run_test(ann, ada, brake), "Drift 0.2 mm")
  ann.send(Server.runs.withdraw(run_test(ann, ada, grip), "Wrong rig"))
  ann.send(Server.runs.abandon(ann.send(Server.runs.open(ada, grip))))
  sign_off_waiving(lead, ada, "Trial")
  _ = ann.send(Server.runs.open(ada, reach))
  swap(ann, [fit(ada, elbow, "M-9")])
  _ = ann.send(Server.runs.open(ada, brake))
  invitation
}

// Each list names what's allowed after `except`, so a route that's added later is refused too.
const only_for_leads = """
  /_calls/people/* /_calls/robots/* /_calls/positions/* /_calls/bench_tests/* /_calls/test_edits/*
  /_calls/sign_offs/*
  except /_calls/robots/list /_calls/positions/list /_calls/bench_tests/list /_calls/bench_tests/one
  """

const not_for_observers = """
  /_calls/swaps/* /_calls/runs/* /_calls/parts/*
  except /_calls/swaps/preview /_calls/parts/list /_calls/parts/one
  """

const needs_an_account = """
  /_calls/*
  except /_calls/account/sign_in /_calls/reset/* /_calls/sign_out
  """

fn play_with_robots(scene: fn()) {
  play(() => {
    lead = build_robots()
    _ = run_test(lead, bea, brake)
    sign_off_waiving(lead, bea, "Trial")
    scene()
  })
}

// This is called for each of two users, on one server.
fn set_up_users(name: Str) -> Customer {
  (engineer, signed_out, lead) = (invited(name).0, invited("old-{name}").0, signed_in("lead"))
  add_spare_position(lead, name)
  add_spare_part(engineer, "SPARE-{name}")
  swap(engineer, [fit(ada, shoulder, name)])
  lead.send(Server.bench_tests.add(TestDetails { name, positions: [elbow, tendon] }))
  own_test = (lead.send(Server.bench_tests.list()).last() else panic("it was just added")).id
  confirm_a_costly_edit(lead, own_test)
  _ = run_test(engineer, ada, own_test)
  _ = engineer.send(Server.runs.open(ada, own_test))

  expect signed_out.post("/_calls/sign_out", "").status() == 204
  (observer, _) = invited("observer-{name}", :observer)
  (leaver, leaver_id) = invited("left-{name}", :lead)
  _ = leaver.send(Server.runs.open(bea, own_test))
  lead.send(Server.people.set_disabled(leaver_id, true))
  Customer {
    people: [engineer, copy observer],
    staff: [copy lead],
    staff_only: [only_for_leads],
    refused: [
      (anonymous(), needs_an_account),
      (signed_out, needs_an_account),
      (leaver, needs_an_account),
      (observer, not_for_observers),
    ],
  }
}

// The test can't make up a preview that lists a pass and a run.
fn confirm_a_costly_edit(lead: TestClient, id: TestId) {
  _ = run_test(lead, ada, id)
  _ = lead.send(Server.runs.open(ada, id))
  set_procedure(lead, id, "Twice.", :must_be_repeated)
}

// Only an empty position can change its kind.
fn add_spare_position(lead: TestClient, name: Str) {
  var saved = PositionDetails { name: "Spare {name}", kind: :motor }
  lead.send(Server.positions.add(saved))
  id = (lead.send(Server.positions.list()).last() else panic("it was just added")).id
  for kind in Kind.all {
    saved =
      lead.send(Server.positions.update(id, Edit.of(saved, PositionDetails { ..saved, kind })))
  }
}

// Only a part that's on the shelf can change its kind.
fn add_spare_part(engineer: TestClient, serial: Text) {
  var saved = PartDetails { kind: :motor }
  engineer.send(Server.parts.add(serial, saved.kind, ""))
  for kind in Kind.all {
    saved = engineer.send(Server.parts.update(serial, Edit.of(saved, PartDetails { kind })))
  }
}
