// One swap in the log, and the list of changes that a preview shares with it.
import ../../src/swap_log { LoggedSwap }
import ../../src/swaps { ShownChange }
import ./costs { RunList, RunName }
import ./labels { Byline, Serial }

pub view SwapEntry(swap: LoggedSwap) {
  <article class="card stack swap">
    <div>
      <h3><a href="/swaps/{swap.id}">"Swap {swap.id}"</a> " · {swap.reason}"</h3>
      <Byline by={swap.by}/>
    </div>
    <SwapEffects swap={swap}/>
  </article>
}

pub view SwapEffects(swap: LoggedSwap) {
  <div class="columns effects">
    <div><h4>"Parts"</h4><ChangeList changes={swap.changes}/></div>
    <div>
      <h4>"Passes put out of date"</h4>
      if swap.outdated.is_empty() { <p class="muted">"None"</p> }
      <ul class="lines outdated">
        for lost in swap.outdated key lost.run.id {
          <li>
            <RunName run={lost.run}/>
            if lost.is_repeated {
              <span class="status">"Run again since"</span>
            } else if not lost.run.is_retired {
              <span class="status warning">"To repeat"</span>
            }
          </li>
        }
      </ul>
      if not swap.interrupted.is_empty() {
        <h4>"Runs interrupted"</h4>
        <RunList runs={swap.interrupted} class="interrupted"/>
      }
    </div>
  </div>
}

// A part in `new_serials` has no screen to link to yet.
pub view ChangeList(changes: [ShownChange], new_serials: [Text] = []) {
  <ul class="lines changes">
    for change in changes key "{change.robot_id} {change.position_id}" {
      <li>
        <span>"{change.position} on {change.robot}"</span>
        <span class="move">
          <Serial serial={change.removed}/>
          if change.fitted == change.removed {
            ", refitted"
          } else if change.fitted is some(serial) and new_serials.has(serial) {
            " → " <span class="serial">{serial}</span>
          } else {
            " → " <Serial serial={change.fitted}/>
          }
        </span>
      </li>
    }
  </ul>
}
