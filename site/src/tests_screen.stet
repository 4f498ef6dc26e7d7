// The list of bench tests, and the screen for one of them.
import fields
import icons { Icon }
import extra/data_table { column }
import ../../src/account
import ../../src/bench_tests { ListedTest }
import ../../src/board
import ../../src/records { TestId }
import ../../src/revision_log
import ./cells { CellSummary }
import ./labels { Chips, Procedure, RetiredBadge }
import ./layout { Shell }
import ./revision_entry { RevisionEntry }
import ./test_dialog { TestDialog }

data TestRow { id: TestId, name: Text, positions: List<Text>, revision: Int, is_retired: Bool }

TestRow is fields.Fields

fn TestRow.new(listed: ListedTest) -> TestRow {
  ListedTest { id, details, revision, position_names } = listed
  TestRow {
    id,
    name: details.name,
    positions: position_names,
    revision,
    is_retired: details.is_retired,
  }
}

view TestsScreen() at "/tests" in Shell {
  live me = await Server.account.me()
  live all_tests = await Server.bench_tests.list()
  live rows = @all_tests.map(listed => TestRow(listed))
  live columns = [
    column("name", "Test", cell_class: "wrap name"),
    column("positions", "Depends on", sortable: false, cell_class: "wrap"),
    column("revision", "Revision", searchable: false),
  ]
  live table = data_table.table(@rows, row => "{row.id}", @columns)
  var is_adding = false

  <title>"Bench tests"</title>
  <header>
    <hgroup>
      <h1>"Bench tests"</h1>
      <p>
        "A pass stands until a swap touches a position that its test depends on, or an edit of the test ends it."
      </p>
    </hgroup>
    if @me.is_lead {
      <button class="primary" on.click={@is_adding = true}>
        <Icon name={icons.plus}/>"Add a test"
      </button>
    }
  </header>
  <data_table.DataTable
    table={@table}
    label="Bench tests"
    empty="The lead hasn't listed any tests yet."
  >
    view cell(row, field) {
      match field {
        "name" => {
          <a class="row-link" href="/tests/{row.id}">{row.name}</a>
          if row.is_retired { <RetiredBadge/> }
        }
        "positions" => <Chips names={row.positions}/>
        else => "{@table.cell_text(row, field)}"
      }
    }
  </data_table.DataTable>
  if @is_adding { <TestDialog saved={none} on.close={@is_adding = false}/> }
}

view TestScreen(id: TestId) at "/tests/{id}" in Shell {
  live me = await Server.account.me()
  live listed = await Server.bench_tests.one(id)
  live standings = await Server.board.of_test(id)
  live revisions = await Server.revision_log.list(id)
  live details = @listed.details
  var is_editing = false

  <title>{@details.name}</title>
  <header>
    <hgroup>
      <h1>
        {@details.name}
        if @details.is_retired { <RetiredBadge/> }
      </h1>
      <p>"Bench test, revision {@listed.revision}"</p>
    </hgroup>
    <a class="button ghost" href="/runs?filter=test:{id}">
      <Icon name={icons.history}/>"Its results"
    </a>
    if @me.is_lead {
      <button on.click={@is_editing = true}><Icon name={icons.pencil}/>"Edit"</button>
    }
  </header>
  <div class="columns">
    <section class="wide"><h2>"Procedure"</h2><Procedure text={@details.procedure}/></section>
    <section><h2>"Depends on"</h2><Chips names={@listed.position_names}/></section>
  </div>
  <section>
    <h2>"On each prototype"</h2>
    if @standings.is_empty() {
      <p class="empty">"The lead hasn't listed any prototypes yet."</p>
    }
    <ul class="list cell-rows">
      for cell in @standings key cell.robot_id {
        <li>
          <div><a href="/robots/{cell.robot_id}">{cell.robot}</a></div>
          <CellSummary cell={cell} may_record={@me.may_record and not @details.is_retired}/>
        </li>
      }
    </ul>
  </section>
  <section>
    <h2>"Revisions"</h2>
    <div class="stack">
      for revision in @revisions { <RevisionEntry revision={revision}/> }
    </div>
  </section>
  if @is_editing {
    <TestDialog saved={@listed} on.close={@is_editing = false}/>
  }
}
