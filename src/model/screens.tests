// Reads what the server sends to each screen, in the terms of the model in whiteboard.tests.
import extra/data_table { Query }
import server/scenarios { TestClient }
import ../board
import ../builds
import ../causes { Cause }
import ../corrections { Notes }
import ../costs { Cost }
import ../ids { ada, bea, brake, grip, reach }
import ../records { RunId, StatedResult, Statement, SwapId, TestId }
import ../revision_log
import ../run_log
import ../run_reports
import ../sign_off_reports
import ../swap_log { LoggedSwap }
import ../swaps { Preview, ShownChange }
import ./whiteboard { Amendment, Forecast, Report, RunLine, Sheet, Square, Warning, Whiteboard }

pub fn sheet_in(statement: Statement, notes: Map<StatedResult, Notes>) -> Sheet {
  results = statement.tests.filter_map(it => it.latest)
  Sheet {
    robot: statement.robot,
    parts: statement.parts.map(it => (it.position, it.serial)),
    tests: statement.tests.map(it => (it.test, it.standing, it.latest?.run)),
    notes: results.map(it => (Text(notes.get(it)?.words else "(missing)"), it.correction else 0)),
  }
}

// The words of each correction in a run's record. The last have to be its notes.
pub fn corrections_of(reader: TestClient, id: RunId) -> List<Text> {
  report = reader.send(Server.run_reports.one(id))
  found = report.events.filter_map(it => if it.deed is :corrected(notes, _) {
    some(copy notes)
  } else {
    none
  })

  expect (report.notes?.words else "") == (found.last() else "")
  expect (report.notes?.corrected_at is none) == found.is_empty()
  found
}

pub fn sign_off_screens(reader: TestClient) -> List<Report> {
  listed = [ada, bea].flat_map(robot => reader.send(Server.sign_off_reports.of_robot(robot)))
  listed.sorted_by(it => it.id).map(line => {
    report = reader.send(Server.sign_off_reports.one(line.id))
    expect line.is_current == (report.lapse is none)
    Report {
      sheet: sheet_in(report.signed.statement, report.signed.notes),
      ended: report.lapse.map(it => (it.ending.as_saved(), it.by.name)),
      corrected: report.corrected.map(it => (it.run, it.notes, it.by.name)),
      touches: report.touched.map(it => (it.then, it.now)),
      not_covered: report.not_covered.map(it => it.id),
    }
  })
}

fn cost_in(changes: [ShownChange], cost: Cost) -> whiteboard.Cost {
  Cost { outdated, interrupted, lapsed } = cost
  whiteboard.Cost {
    moves: changes.map(it => ((it.robot_id, it.position_id), it.removed, it.fitted)),
    outdated: outdated.map(run => run.id),
    interrupted: interrupted.map(run => run.id),
    lapsed: lapsed.map(it => it.id),
  }
}

fn retired_runs_in(cost: Cost) -> List<RunId> {
  (cost.outdated + cost.interrupted).filter(run => run.is_retired).map(run => run.id)
}

pub fn forecast_in(preview: Preview) -> Forecast {
  Preview { changes, new_serials, lookalikes, cost } = preview
  Forecast {
    cost: cost_in(changes, cost),
    new_serials,
    lookalikes,
    retired_robots: changes.filter(it => it.is_robot_retired).map(it => it.robot_id),
    retired_runs: retired_runs_in(cost),
  }
}

pub fn warning_in(cost: Cost) -> Warning {
  Cost { outdated, interrupted, lapsed } = cost
  Warning {
    outdated: outdated.map(run => run.id),
    interrupted: interrupted.map(run => run.id),
    lapsed: lapsed.map(it => it.id),
    retired_runs: retired_runs_in(cost),
  }
}

pub fn run_lines(reader: TestClient) -> List<RunLine> {
  listed = reader.send(Server.run_log.list(Query { page_size: 100 })).rows.reversed()
  listed.map(it => RunLine {
    id: it.id,
    robot: it.robot_id,
    test: it.test_id,
    opener: it.opened.name,
    status: it.status,
  })
}

// The model starts after the swap that built the prototypes, so this leaves that one out.
fn swap_entries(reader: TestClient) -> List<LoggedSwap> {
  var newest_first = List<LoggedSwap>(), before: SwapId? = none
  loop {
    page = reader.send(Server.swap_log.list(none, before))
    newest_first.extend(page.swaps)
    before = page.next else break
  }

  newest_first.reversed()[1..]
}

pub fn swap_costs(reader: TestClient) -> List<(Text, whiteboard.Cost)> {
  swap_entries(reader).map(it => (it.by.name, cost_in(it.changes, it.lost.cost)))
}

// This leaves out the revision that listed the test.
fn amendments(reader: TestClient, test: TestId) -> List<Amendment> {
  reader.send(Server.revision_log.list(test)).reversed()[1..].map(it => Amendment {
    test,
    added: it.added.size,
    dropped: it.dropped.size,
    choice: it.new_procedure?.earlier_passes,
    outdated: it.lost.cost.outdated.map(run => run.id),
    interrupted: it.lost.cost.interrupted.map(run => run.id),
    lapsed: it.lost.cost.lapsed.map(sign_off => sign_off.id),
  })
}

// The runs that the model says a swap or a revision ended. It begins with number 2 of each.
fn lost_to(model: Whiteboard, test: TestId, cause: Cause) -> List<RunId> {
  match cause {
    :touched(_, swap) => model.log[Int(swap) - 2].1.outdated
    :added(_, number) | :new_procedure(number) =>
      model.edits.filter(it => it.test == test)[number - 2].outdated
  }
}

pub fn compare(reader: TestClient, model: Whiteboard) {
  columns = reader.send(Server.board.overview()).columns
  cells = columns.flat_map(column => column.cells)
  expect cells.map(cell => Square {
    robot: cell.robot_id,
    test: cell.test_id,
    standing: cell.standing,
    latest: cell.latest?.id,
    under_way: cell.under_way?.id,
    interrupted: cell.interrupted,
  }) == model.squares()

  for cell in cells.filter(it => it.standing is :out_of_date) {
    (some(link), some(cause)) = (cell.latest, cell.causes.first()) else panic("it has no reason")
    expect lost_to(model, cell.test_id, cause).has(link.id)
  }

  expect sign_off_screens(reader) == model.reports()
  for column in columns {
    expect column.is_signed_off
      == model.pledges.any(it => it.sheet.robot == column.id and it.ended is none)
  }

  expect run_lines(reader) == model.runs()
  for card in model.cards.filter(it => not it.corrections.is_empty()) {
    expect corrections_of(reader, card.id) == card.corrections
  }

  expect reader.send(Server.run_reports.still_open()).map(run => run.id).sorted()
    == model.cards.filter(card => card.fate is :open).map(card => card.id)

  for build in reader.send(Server.builds.list()) {
    for slot in build.slots {
      expect slot.serial == model.part_in((build.id, slot.position))
    }
  }

  expect [brake, reach, grip].flat_map(it => amendments(reader, it))
    == model.edits.sorted_by(it => it.test)
  expect swap_costs(reader) == model.log
  for lost in swap_entries(reader).map(entry => entry.lost) {
    for run in lost.cost.outdated {
      expect lost.repeated.has(run.id) == model.is_repeated(run.id)
      expect run.is_retired != model.can_be_repeated(run.id)
    }
  }
}
