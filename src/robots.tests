import test_tabs
import server/scenarios { anonymous }
import ./main { play }
import ./people { invited }

test "a new lab has no prototypes, and a visitor can't ask" with scenarios, test_tabs {
  play(() => {
    expect invited("ann").0.open_tab("/").is_visible("There are no prototypes yet.")
    expect anonymous().send(Server.robots.list()) fails e and e.kind is :signed_out
  })
}
