// Every run that has been opened, a page at a time.
import extra/data_table { Query, ServerPage }
import server/backend { User }
import ./lookup
import ./run_reports { ListedRun }
import ./state { State }

// Gives the newest first. The filters hold the ids of prototypes and of tests.
export query list(_: User, db: State, query: Query) -> ServerPage<ListedRun> {
  claim if succeeds {
    every run in result.rows { run.status.is_right(db, run.id) }
  }

  (robots, tests) = (query.filter_values("robot"), query.filter_values("test"))
  matching = db.runs.all().reversed().keys().filter(id => {
    db.runs.read(id, run => passes(robots, "{run.robot}") and passes(tests, "{run.test}")) == true
  })

  page = query.page_of(matching)
  rows = page.rows.map(id => ListedRun(db, id, lookup.run(db, id)))
  ServerPage { rows, total: page.total, query: page.query }
}

fn passes(checked: [Text], value: Str) -> Bool { checked.is_empty() or checked.has(value) }
