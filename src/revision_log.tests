import ./costs { Cost }
import ./records { Position }

test "an earlier release's revision shows what changed, and that earlier passes still count" {
  var lab = State {}
  lab.positions.insert(1, Position { name: "Shoulder", kind: :motor })
  lab.positions.insert(2, Position { name: "Elbow", kind: :motor })
  first = Revision { number: 1, procedure: "Hang 5 kg", positions: [2] }
  second = Revision { number: 2, procedure: "Hang 50 kg", positions: [1] }
  expect LoggedRevision(lab, second, first) == LoggedRevision {
    number: 2,
    by: none,
    added: ["Shoulder"],
    dropped: ["Elbow"],
    procedure: "Hang 50 kg",
    new_procedure: NewProcedure { was: "Hang 5 kg", earlier_passes: :still_count },
    lost: LoggedCost { cost: Cost {}, repeated: Set() },
  }
}
