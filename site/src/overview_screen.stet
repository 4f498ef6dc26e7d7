// The first screen: how every test stands on every prototype.
import browser
import fields
import icons { Icon }
import extra/data_table
import widgets/relative_time { RelativeTime }
import ../../src/account
import ../../src/board { Board, Column }
import ../../src/run_reports { ListedRun }
import ./cells { CellSummary, Tally }
import ./labels { PlanLink, SignedOffMark, StatusBadge }
import ./layout { Shell }
import ./text_direction { Isolated }

view OverviewScreen() at "/" in Shell {
  live me = await Server.account.me()
  live overview = await Server.board.overview()
  live open_runs = await Server.run_reports.still_open()

  <title>"Overview"</title>
  <header>
    <hgroup>
      <h1>"Overview"</h1>
      <p>"Which passes still stand, with the parts and the tests as they are now."</p>
    </hgroup>
    <PlanLink/>
  </header>
  if @overview.columns.is_empty() or @overview.tests.is_empty() {
    <GettingStarted is_lead={@me.is_lead}/>

    // A sign-off stays current though all of its tests are retired.
    if @overview.columns.any(it => it.is_signed_off) { <RobotCards columns={@overview.columns}/> }
  } else {
    // The table is first, since enough names or open runs above it would push it out of sight.
    <div class="overview">
      <section>
        <h2>"Every test on every prototype"</h2>
        <Matrix overview={@overview} may_record={@me.may_record}/>
      </section>
      <RobotCards columns={@overview.columns}/>
      if not @open_runs.is_empty() { <OpenRuns runs={@open_runs}/> }
    </div>
  }
}

view GettingStarted(is_lead: Bool) {
  if is_lead {
    <div class="card stack">
      <h2>"Set up the lab"</h2>
      <ol class="steps">
        <li><a href="/people">"Give your name"</a> ", which goes on all that you record."</li>
        <li>
          <a href="/setup">"List the prototypes"</a> ", and the positions that hold their parts."
        </li>
        <li>
          <a href="/tests">"List the bench tests"</a> ", and the positions that each depends on."
        </li>
        <li><a href="/people">"Invite the engineers"</a> ", who record swaps and results."</li>
      </ol>
    </div>
  } else {
    <p class="empty">"The lead hasn't listed the prototypes and their tests yet."</p>
  }
}

view RobotCards(columns: [Column]) {
  <div class="robot-cards">
    for column in columns { <RobotCard column={column}/> }
  </div>
}

view RobotCard(column: Column) {
  <a class="card stack" href="/robots/{column.id}">
    <hgroup>
      <h2>
        {column.robot.name} if column.is_signed_off { " " <SignedOffMark/> }
      </h2>
      <p>{column.robot.description}</p>
    </hgroup>
    if not column.cells.is_empty() { <Tally cells={column.cells}/> }
  </a>
}

view OpenRuns(runs: [ListedRun]) {
  <section>
    <h2>"On the bench"</h2>
    <ul class="list open-runs">
      for run in runs {
        <li>
          <div>
            <a href="/runs/{run.id}">"{run.test} on {run.robot}"</a>
            <small>
              <Isolated name={run.opened.name}/> ", "
              <RelativeTime at={run.opened.at} is_past={true}/>
            </small>
          </div>
          <StatusBadge status={run.status}/>
        </li>
      }
    </ul>
  </section>
}

data MatrixRow { id: Int, name: Text }

MatrixRow is fields.Fields

// Each prototype's column has its id in place of a field's name.
view Matrix(overview: Board, may_record: Bool) {
  live rows = overview.tests.map(it => MatrixRow { id: Int(it.id), name: it.details.name })
  live columns = [data_table.column("name", "Test", cell_class: "wrap")] + overview.columns.map(
    it => data_table.column("{it.id}", it.robot.name, cell_class: "wrap", has_data: false)
  )
  live table = data_table.table(@rows, row => "{row.id}", @columns, is_paged: false)
  var is_too_wide = false

  // The frame changes with the window, and the table inside it with the list of prototypes.
  fn watch_width(frame: HTMLElement) {
    observer = ResizeObserver(_ => @is_too_wide = frame.scroll_width > frame.client_width)
    observer.observe(frame)
    if frame.query_selector("table") is some(inside) { observer.observe(inside) }
  }

  // A tablet shows no scrollbar until it's scrolled.
  if @is_too_wide {
    <p class="scroll-hint">
      <Icon name={icons.move_horizontal}/>"Scroll sideways to see every prototype."
    </p>
  }
  <data_table.Table
    table={@table}
    label="Tests by prototype"
    class="matrix pin-first"
    on.mount={watch_width(element)}
  >
    view header(index, heading) {
      if overview.columns.first_where(it => "{it.id}" == heading.field) is some(column) {
        <RobotHeading column={column}/>
      } else {
        <data_table.Header table={@table} index={index} column={heading}/>
      }
    }
    view cell(row, field) {
      if overview.columns.first_where(it => "{it.id}" == field) is some(column) {
        if column.cells.first_where(it => Int(it.test_id) == row.id) is some(found) {
          <CellSummary cell={found} may_record={may_record}/>
        }
      } else {
        <a href="/tests/{row.id}">{row.name}</a>
      }
    }
  </data_table.Table>
}

// A long table leaves the cards far below, so this has the gist of one.
view RobotHeading(column: Column) {
  live passes = column.cells.count(cell => cell.standing is :stands)

  <th scope="col" class="robot-heading">
    <a href="/robots/{column.id}">{column.robot.name}</a>
    <small>"{@passes} of {column.cells.size} stand"</small>
    if column.is_signed_off { <SignedOffMark/> }
  </th>
}
