// Every run, including those whose results no longer count.
import locale
import extra/data_table { FilterOption, Query, column }
import ../../src/bench_tests
import ../../src/robots
import ../../src/run_log
import ./labels { StatusBadge }
import ./layout { Shell }

view RunsScreen(
  edit filter: Text = "",
  edit page: Int = 1,
  edit page_size: Int = 25,
) at "/runs" in Shell {
  live all_robots = await Server.robots.list()
  live all_tests = await Server.bench_tests.list()
  live found =
    await Server.run_log.list(Query { filter: @filter, page: @page, page_size: @page_size })
  live query = Query { filter: @filter, page: @page, page_size: @page_size }
  live robot_options =
    @all_robots.map(it => FilterOption { value: "{it.id}", label: it.robot.name })
  live test_options =
    @all_tests.map(it => FilterOption { value: "{it.id}", label: it.details.name })
  live columns = [
    column("test", "Test", sortable: false, options: @test_options, cell_class: "wrap"),
    column("robot", "Prototype", sortable: false, options: @robot_options, cell_class: "wrap name"),
    column("verdict", "Result", sortable: false),
    column("status", "Now", sortable: false),
    column("opened.name", "Engineer", sortable: false, cell_class: "wrap name"),
    column("opened.at", "Opened", sortable: false),
  ]
  live table = data_table.table(
    @found.rows,
    run => "{run.id}",
    @columns,
    @query,
    server_total: @found.total,
    is_loading: @found.query != @query,
    on.query: (@filter, @page, @page_size) = (value.filter, value.page, value.page_size),
  )

  <title>"Results"</title>
  <header>
    <hgroup>
      <h1>"Results"</h1><p>"Every run, newest first, including those that no longer count."</p>
    </hgroup>
  </header>
  <div class="stack">
    <div class="row">
      <data_table.Filter table={@table} field="robot"/>
      <data_table.Filter table={@table} field="test"/>
    </div>
    <data_table.Table table={@table} label="Runs" empty="Nobody has run a test yet.">
      view cell(run, field) {
        match field {
          "test" => <a class="row-link" href="/runs/{run.id}">{run.test}</a>
          "verdict" => "{run.verdict?.label else ""}"
          "status" => <StatusBadge status={run.status}/>
          "opened.at" => "{locale.date_time(run.opened.at)}"
          else => "{@table.cell_text(run, field)}"
        }
      }
    </data_table.Table>
    <data_table.Footer table={@table}/>
  </div>
}
