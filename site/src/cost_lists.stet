// The passes, the runs and the sign-offs that a swap or an edit of a test ends.
import ../../src/costs { AffectedRun, AffectedSignOff, Cost, LoggedCost }
import ./labels { RetiredBadge }

// What a swap or an edit of a test would cost.
pub view CostPreview(cost: Cost) {
  live to_repeat = cost.outdated.filter(run => not run.is_retired)
  live retired = cost.outdated.filter(run => run.is_retired)

  <h2 aria-live="polite" class.warning={not @to_repeat.is_empty()}>
    if cost.outdated.is_empty() {
      "No pass would go out of date"
    } else if @to_repeat.is_empty() {
      "No test would have to be repeated"
    } else {
      "{@to_repeat.size.with_noun("test", "tests")} would have to be repeated"
    }
  </h2>
  if not @to_repeat.is_empty() { <RunList runs={@to_repeat} class="outdated"/> }
  if not @retired.is_empty() {
    <div>
      <h4>"Retired, but would still go out of date"</h4>
      <RunList runs={@retired} class="outdated"/>
    </div>
  }
  if not cost.interrupted.is_empty() {
    <div>
      <h4>"Runs that it would interrupt"</h4>
      <RunList runs={cost.interrupted} class="interrupted"/>
    </div>
  }
  if not cost.lapsed.is_empty() {
    <div class="lapse-warning">
      <h4>"Sign-offs that it would end"</h4>
      <SignOffList sign_offs={cost.lapsed}/>
    </div>
  }
}

// What one did cost, in its entry.
pub view CostEntry(lost: LoggedCost) {
  live cost = lost.cost

  <div>
    <h4>"Passes put out of date"</h4>
    if @cost.outdated.is_empty() { <p class="muted">"None"</p> }
    <ul class="lines outdated">
      for run in @cost.outdated {
        <li>
          <RunName run={run}/>
          if lost.repeated.has(run.id) {
            <span class="status">"Run again since"</span>
          } else if not run.is_retired {
            <span class="status warning">"To repeat"</span>
          }
        </li>
      }
    </ul>
    if not @cost.interrupted.is_empty() {
      <h4>"Runs interrupted"</h4>
      <RunList runs={@cost.interrupted} class="interrupted"/>
    }
    if not @cost.lapsed.is_empty() {
      <h4>"Sign-offs ended"</h4>
      <SignOffList sign_offs={@cost.lapsed}/>
    }
  </div>
}

view SignOffList(sign_offs: [AffectedSignOff]) {
  <ul class="lines lapsed">
    for sign_off in sign_offs {
      <li>
        <a href="/sign-offs/{sign_off.id}">"Sign-off {sign_off.id} of {sign_off.robot}"</a>
        <span>{sign_off.purpose}</span>
      </li>
    }
  </ul>
}

view RunList(runs: [AffectedRun], ...ul) {
  <ul class="lines" ...>
    for run in runs {
      <li><RunName run={run}/><small class="muted">{run.engineer}</small></li>
    }
  </ul>
}

view RunName(run: AffectedRun) {
  <span>
    <a href="/runs/{run.id}">"{run.test} on {run.robot}"</a>
    if run.is_retired { <RetiredBadge/> }
  </span>
}
