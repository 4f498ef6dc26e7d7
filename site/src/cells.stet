// How one test stands on one prototype, and what to do about it.
import icons { Icon }
import locale
import router
import ../../src/board { Cell }
import ../../src/runs
import ../../src/standing { Standing }
import ./labels { RevisionLink, StatusBadge, SwapLink }
import ./text_direction { Isolated }

pub view CellSummary(cell: Cell, may_record: Bool) {
  <div class="cell">
    <div><CellBadge cell={cell}/><CellReason cell={cell}/></div>
    <CellAction cell={cell} may_record={may_record}/>
  </div>
}

view CellBadge(cell: Cell) {
  if cell.latest is some(run) {
    <a class="standing" href="/runs/{run.id}"><StandingBadge standing={cell.standing}/></a>
  } else {
    <span class="standing"><StandingBadge standing={cell.standing}/></span>
  }
}

pub view StandingBadge(standing: Standing) {
  match standing {
    :stands => <StatusBadge status={:stands}/>
    :out_of_date => <StatusBadge status={:out_of_date}/>
    :failed => <StatusBadge status={:failed}/>
    :withdrawn | :not_run => <span class="badge">{standing.label}</span>
  }
}

// Those that have been touched since the latest result's run was opened.
pub fn touched_positions(cell: Cell) -> List<Text> {
  cell.causes.filter_map(cause => match cause {
    :touched(position, _) | :added(position, _) => some(copy position)
    :new_procedure(_) => none
  })
}

view CellReason(cell: Cell) {
  run = cell.latest else return

  <small class="reason muted">
    if cell.standing is :out_of_date and cell.causes.first() is some(cause) {
      match cause {
        :touched(position, swap) => { "{position}, " <SwapLink id={swap}/> }
        :added(position, number) => {
          "{position}, added in " <RevisionLink test={cell.test_id} number={number}/>
        }
        :new_procedure(number) => {
          "New procedure, " <RevisionLink test={cell.test_id} number={number}/>
        }
      }
      if cell.causes.size > 1 { ", and {cell.causes.size - 1} more" }
    } else if cell.standing is :failed and not touched_positions(cell).is_empty() {
      "Parts swapped since"
    } else {
      <Isolated name={run.by.name}/> " · {locale.moment_date(run.by.at)}"
    }
  </small>
}

view CellAction(cell: Cell, may_record: Bool) {
  if cell.under_way is some(run) {
    <a href="/runs/{run.id}"><StatusBadge status={:under_way}/></a>
  } else if cell.interrupted is some(id) {
    // With a button here, an engineer could open a new run and enter what they measured in the old.
    <a href="/runs/{id}"><StatusBadge status={:interrupted}/></a>
  } else if not cell.empty_positions.is_empty() {
    <a class="missing" href="/plan?robot={cell.robot_id}">
      if cell.empty_positions is [only] {
        "No part in {only}"
      } else {
        "{cell.empty_positions.size} parts missing"
      }
    </a>
  } else if may_record and cell.standing is not :stands {
    <button
      class="small"
      aria-label="Run {cell.test} on {cell.robot}"
      on.click={
        id = await Server.runs.open(cell.robot_id, cell.test_id)
        router.push("/runs/{id}")
      }
    >
      <Icon name={icons.play}/>"Run"
    </button>
  }
}

// How many of a prototype's tests have a pass that stands, with a segment for each test.
pub view Tally(cells: [Cell]) {
  live passes = cells.count(cell => cell.standing is :stands)

  <div class="tally">
    <p><strong>"{@passes} of {cells.size}"</strong> " tests have a pass that stands"</p>
    <div class="segments" aria-hidden="true">
      for cell in cells.sorted_by(it => Int(it.standing)) key cell.test_id {
        <span class="is-{cell.standing.name}"></span>
      }
    </div>
    <small class="muted">{what_is_left(cells)}</small>
  </div>
}

fn what_is_left(cells: [Cell]) -> Text {
  var counts = List<Text>()
  for standing in Standing.all.filter(it => it is not :stands) {
    count = cells.count(cell => cell.standing == standing)
    if count > 0 { counts.push("{count} {standing.label.lower_ascii()}") }
  }

  if counts.is_empty() { "Nothing to run" } else { counts.join(" · ") }
}
