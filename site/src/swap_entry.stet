// One swap in the log, and the list of changes that a preview shares with it.
import ../../src/swap_log { LoggedSwap }
import ../../src/swaps { ShownChange }
import ./cost_lists { CostEntry }
import ./labels { Byline, Serial }

pub view SwapEntry(swap: LoggedSwap) {
  <article class="card stack swap">
    <div>
      <h3><a href="/swaps/{swap.id}">"Swap {swap.id}"</a> " · {swap.reason}"</h3>
      <Byline by={swap.by}/>
    </div>
    <SwapEffects swap={swap}/>
  </article>
}

pub view SwapEffects(swap: LoggedSwap) {
  <div class="columns effects">
    <div><h4>"Parts"</h4><ChangeList changes={swap.changes}/></div>
    <CostEntry lost={swap.lost}/>
  </div>
}

// A part in `new_serials` has no screen to link to yet.
pub view ChangeList(changes: [ShownChange], new_serials: [Text] = []) {
  <ul class="lines changes">
    for change in changes key "{change.robot_id} {change.position_id}" {
      <li>
        <span>"{change.position} on {change.robot}"</span>
        <span class="move">
          <Serial serial={change.removed}/>
          if change.fitted == change.removed {
            ", refitted"
          } else if change.fitted is some(serial) and new_serials.has(serial) {
            " → " <span class="serial">{serial}</span>
          } else {
            " → " <Serial serial={change.fitted}/>
          }
        </span>
      </li>
    }
  </ul>
}
