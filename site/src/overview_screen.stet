// The first screen.
import ../../src/robots
import ./layout { Shell }

view OverviewScreen() at "/" in Shell {
  live all_robots = await Server.robots.list()

  <header>
    <h1>"Overview"</h1>
  </header>
  if @all_robots.is_empty() { <p class="empty">"There are no prototypes yet."</p> }
  <ul class="list">
    for listed in @all_robots { <li>{listed.robot.name}</li> }
  </ul>
}
