// Three people act on one prototype at once. Their replies, and the record afterward, have to be
// what the whiteboard gives for some order of their deeds.
import calls { Edit }
import server/scenarios { Call }
import ../ids { ada, brake, elbow, reach, shoulder, tendon }
import ../main { play }
import ../plans { Step }
import ../records { RunId, Verdict }
import ../runs
import ../sign_offs
import ../steps { Lag, fit, send_together, swap_call }
import ./day { Day, is_answer, signing }
import ./screens { corrections_of, run_lines, sign_off_screens, swap_costs }
import ./whiteboard { Person, Rewrite, Whiteboard }

// Ann has opened run 7, of Reach on Ada. Her pass of it before that is run 3, on which sign-off 1
// rests.
const under_way = RunId(7)
const earlier_pass = RunId(3)

type Deed =
  | open(is_reach: Bool)
  | finish(Verdict)
  | abandon
  | withdraw
  | correct
  | swap(Fit)
  | revise(is_strict: Bool)
  | sign
  | revoke

// Adds the tendon to Reach, or else has its passes repeated.
fn rewrite(is_strict: Bool) -> Rewrite {
  if not is_strict {
    return Rewrite { test: reach, positions: [elbow, shoulder, tendon] }
  }

  Rewrite {
    test: reach,
    positions: [elbow, shoulder],
    procedure: "Twice.",
    earlier_passes: :must_be_repeated,
  }
}

type Fit = new_elbow | borrowed_shoulder | same_tendon

table Fit.step(self) -> Step {
  :new_elbow         => fit(ada, elbow, "M-9")
  :borrowed_shoulder => fit(ada, shoulder, "M-4")
  :same_tendon       => fit(ada, tendon, "C-1")
}

fn Deed.call(self, day: Day, person: Person) -> Call {
  client = day.client(person)
  match self {
    :open(is_reach) => client.new_call(Server.runs.open(ada, if is_reach { reach } else { brake }))
    :finish(verdict) => client.new_call(Server.runs.finish(under_way, verdict, ""))
    :abandon => client.new_call(Server.runs.abandon(under_way))
    :withdraw => client.new_call(Server.runs.withdraw(earlier_pass, "Wrong rig"))
    :correct =>
      client.new_call(Server.runs.correct(earlier_pass, Edit.of("", "612 mm"), "Left out"))
    :swap(which) => client.new_call(swap_call(client, [which.step()]))
    :revise(is_strict) =>
      client.new_call(day.edit_call(rewrite(is_strict), day.preview_edit(rewrite(is_strict))))
    :sign => client.new_call(signing(day.read_draft(ada).statement))
    :revoke => client.new_call(Server.sign_offs.revoke(1, "Canceled"))
  }
}

// Returns the model's refusal. Each preview and draft was read at the `start`.
fn Deed.apply(self, edit model: Whiteboard, start: Whiteboard, person: Person) -> Text? {
  match self {
    :open(is_reach) => model.open(person, ada, if is_reach { reach } else { brake })
    :finish(verdict) => model.finish(person, under_way, verdict)
    :abandon => model.abandon(person, under_way)
    :withdraw => model.withdraw(person, earlier_pass)
    :correct => model.correct(person, earlier_pass, "", "612 mm")
    :swap(which) => model.swap(person, [which.step()], start.forecast([which.step()]))
    :revise(_) if person is not :lead => "forbidden"
    :revise(is_strict) => model.revise(rewrite(is_strict), start.warning(rewrite(is_strict)))
    :sign => model.sign(person, start.sheet(ada))
    :revoke => model.revoke(person, 1)
  }
}

const orders = [[0, 1, 2], [0, 2, 1], [1, 0, 2], [1, 2, 0], [2, 0, 1], [2, 1, 0]]

fn race(edit day: Day, deeds: [Deed], lags: [Lag]) {
  racers = List.filled_by(3, i => deeds[i].call(day, Person.all[i]))
  replies = simulate(only: [], () => send_together(racers, lags))
  reader = day.client(:bo)
  (listed, logged, reports) = (run_lines(reader), swap_costs(reader), sign_off_screens(reader))
  corrections = corrections_of(reader, earlier_pass)
  expect orders.any(order => {
    var model = copy day.model
    for i in order {
      refusal = deeds[i].apply(edit model, day.model, Person.all[i])
      if not is_answer(replies[i], refusal) { return false }
    }

    model.runs() == listed
      and model.log == logged
      and model.reports() == reports
      and model.card(earlier_pass).corrections == corrections
  })
}

test "what three people do at once comes out as if they'd taken turns" (
  deeds: [Deed; 3],
  lags: [Lag; 3],
) with scenarios {
  set_time_limit(5m)
  play(() => {
    var day = Day()
    day.sign_off(ada)
    day.open(:ann, ada, reach)
    race(edit day, deeds, lags)
  })
}

// What Ann or Bo may do to Ada while nothing is under way there.
const hazards: List<Deed> = [
  :open(true), :withdraw, :correct, :swap(:new_elbow), :swap(:same_tendon),
]

type WhichHazard = Int where 0 <= it < hazards.size

test "a sign-off that races with other work is refused, or ended, or true" (
  anns: WhichHazard,
  bos: WhichHazard,
  lags: [Lag; 3],
) with scenarios {
  set_time_limit(5m)
  play(() => {
    var day = Day()
    race(edit day, [:sign, hazards[anns], hazards[bos]], lags)
  })
}
