// The server's routes.
import server/backend
import server/http
import ./account
import ./account_mail
import ./bench_tests
import ./board
import ./builds
import ./parts
import ./people
import ./positions
import ./reset
import ./revision_log
import ./robots
import ./run_log
import ./run_reports
import ./runs
import ./sign_off_reports
import ./sign_offs
import ./state { database }
import ./swap_log
import ./swaps
import ./test_edits

pub fn config() -> http.Config {
  http.Config {
    logged_params: ["id"],  // The log shows each mutation's id, so it mustn't be a secret.
  }
}

// A file's add_routes serves its queries and mutations.
pub fn add(edit router: backend.Router) {
  account.add_routes(edit router)
  bench_tests.add_routes(edit router)
  board.add_routes(edit router)
  builds.add_routes(edit router)
  parts.add_routes(edit router)
  people.add_routes(edit router)
  positions.add_routes(edit router)
  reset.add_routes(edit router)
  revision_log.add_routes(edit router)
  robots.add_routes(edit router)
  run_log.add_routes(edit router)
  run_reports.add_routes(edit router)
  runs.add_routes(edit router)
  sign_off_reports.add_routes(edit router)
  sign_offs.add_routes(edit router)
  swap_log.add_routes(edit router)
  swaps.add_routes(edit router)
  test_edits.add_routes(edit router)
  backend.add_sign_out(edit router, database)
  router.background(() => account_mail.send_links(database))
}

// Says who sent each request.
pub fn identify(request: backend.Credentials) -> backend.Identity {
  backend.identify(request, database.members())
}
