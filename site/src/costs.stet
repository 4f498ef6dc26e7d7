// The passes, the runs and the sign-offs that a swap or an edit of a test ends.
import ../../src/swap_log { LostPass }
import ../../src/swaps { AffectedRun, AffectedSignOff }
import ./labels { RetiredBadge }

// What a swap or an edit of a test would cost.
pub view Cost(outdated: [AffectedRun], interrupted: [AffectedRun], lapsed: [AffectedSignOff]) {
  live to_repeat = outdated.filter(run => not run.is_retired)
  live retired = outdated.filter(run => run.is_retired)

  <h2 aria-live="polite" class.warning={not @to_repeat.is_empty()}>
    if outdated.is_empty() {
      "No pass would go out of date"
    } else if @to_repeat.is_empty() {
      "No test would have to be repeated"
    } else {
      "{@to_repeat.size.with_noun("test", "tests")} would have to be repeated"
    }
  </h2>
  if not @to_repeat.is_empty() { <RunList runs={@to_repeat} class="outdated"/> }
  if not @retired.is_empty() {
    <div>
      <h4>"Retired, but would still go out of date"</h4>
      <RunList runs={@retired} class="outdated"/>
    </div>
  }
  if not interrupted.is_empty() {
    <div>
      <h4>"Runs that it would interrupt"</h4>
      <RunList runs={interrupted} class="interrupted"/>
    </div>
  }
  if not lapsed.is_empty() {
    <div class="lapse-warning">
      <h4>"Sign-offs that it would end"</h4>
      <SignOffList sign_offs={lapsed}/>
    </div>
  }
}

// What one did cost, in its entry.
pub view Losses(outdated: [LostPass], interrupted: [AffectedRun], lapsed: [AffectedSignOff]) {
  <div>
    <h4>"Passes put out of date"</h4>
    if outdated.is_empty() { <p class="muted">"None"</p> }
    <ul class="lines outdated">
      for lost in outdated key lost.run.id {
        <li>
          <RunName run={lost.run}/>
          if lost.is_repeated {
            <span class="status">"Run again since"</span>
          } else if not lost.run.is_retired {
            <span class="status warning">"To repeat"</span>
          }
        </li>
      }
    </ul>
    if not interrupted.is_empty() {
      <h4>"Runs interrupted"</h4>
      <RunList runs={interrupted} class="interrupted"/>
    }
    if not lapsed.is_empty() {
      <h4>"Sign-offs ended"</h4>
      <SignOffList sign_offs={lapsed}/>
    }
  </div>
}

view SignOffList(sign_offs: [AffectedSignOff]) {
  <ul class="lines lapsed">
    for sign_off in sign_offs {
      <li>
        <a href="/sign-offs/{sign_off.id}">"Sign-off {sign_off.id} of {sign_off.robot}"</a>
        <span>{sign_off.purpose}</span>
      </li>
    }
  </ul>
}

view RunList(runs: [AffectedRun], ...ul) {
  <ul class="lines" ...>
    for run in runs {
      <li><RunName run={run}/><small class="muted">{run.engineer}</small></li>
    }
  </ul>
}

view RunName(run: AffectedRun) {
  <span>
    <a href="/runs/{run.id}">"{run.test} on {run.robot}"</a>
    if run.is_retired { <RetiredBadge/> }
  </span>
}
