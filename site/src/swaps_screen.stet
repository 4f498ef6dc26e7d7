// The log of swaps, and the screen for one of them.
import ../../src/records { RobotId, SwapId }
import ../../src/robots
import ../../src/swap_log
import ./labels { Byline, PlanLink }
import ./layout { Shell }
import ./swap_entry { SwapEffects, SwapEntry }

view SwapsScreen(robot: RobotId? = none, before: SwapId? = none) at "/swaps" in Shell {
  live all_robots = await Server.robots.list()
  live page = await Server.swap_log.list(robot, before)

  <title>"Swaps"</title>
  <header>
    <hgroup>
      <h1>"Swaps"</h1><p>"Every part that went in or came out, and the tests that it cost."</p>
    </hgroup>
    <PlanLink robot={robot}/>
  </header>
  <nav class="row filters" aria-label="Prototype">
    <a class="button small" href="/swaps" aria-current={if robot is none { "page" }}>
      "All prototypes"
    </a>
    for listed in @all_robots {
      <a
        class="button small"
        href="/swaps?robot={listed.id}"
        aria-current={if robot == listed.id { "page" }}
      >
        {listed.robot.name}
      </a>
    }
  </nav>
  if @page.swaps.is_empty() { <p class="empty">"No swaps have been recorded."</p> }
  <div class="stack">
    for swap in @page.swaps { <SwapEntry swap={swap}/> }
  </div>
  if @page.next is some(next) {
    older: Href = if robot is some(id) {
      "/swaps?robot={id}&before={next}"
    } else {
      "/swaps?before={next}"
    }
    <p><a href={older}>"Older swaps"</a></p>
  }
}

view SwapScreen(id: SwapId) at "/swaps/{id}" in Shell {
  live swap = await Server.swap_log.one(id)

  <title>"Swap {id}"</title>
  <header>
    <hgroup><h1>"Swap {id}"</h1><p><Byline by={@swap.by}/></p></hgroup>
  </header>
  <div class="card stack swap">
    <h2>{@swap.reason}</h2>
    <SwapEffects swap={@swap}/>
  </div>
}
