// One revision on its test's screen.
import ../../src/revision_log { LoggedRevision }
import ./cost_lists { CostEntry }
import ./labels { Byline, Chips, Procedure }

pub view RevisionEntry(revision: LoggedRevision) {
  <article class="card stack revision" id="revision-{revision.number}">
    <div>
      <h3>"Revision {revision.number}"</h3>
      if revision.by is some(by) {
        <Byline by={by}/>
      } else {
        <small class="muted">"Who made it and when weren't recorded."</small>
      }
    </div>
    <div class="columns effects">
      if revision.number == 1 {
        <div><h4>"First procedure"</h4><Procedure text={revision.procedure}/></div>
        <div><h4>"First positions"</h4><Chips names={revision.added}/></div>
      } else {
        <Changes revision={revision}/>

        // Before costs were saved, only adding a position could have one.
        if revision.by is none and not revision.added.is_empty() {
          <div><h4>"Passes and runs that it cost"</h4><p class="muted">"Not recorded"</p></div>
        } else {
          <CostEntry lost={revision.lost}/>
        }
      }
    </div>
  </article>
}

view Changes(revision: LoggedRevision) {
  <div>
    <h4>"What changed"</h4>
    <ul class="lines changes">
      for name in revision.added { <li>"Added {name}"</li> }
      for name in revision.dropped { <li>"Dropped {name}"</li> }
      if revision.new_procedure is not none {
        <li>"Changed the procedure"</li>
      } else if revision.added.is_empty() and revision.dropped.is_empty() {
        <li>"Put its positions in another order"</li>
      }
    </ul>
    if revision.new_procedure is some(change) {
      <h4>"From"</h4>
      <Procedure text={change.was}/>
      <h4>"To"</h4>
      <Procedure text={revision.procedure}/>
      <p><strong>{change.earlier_passes.label}</strong></p>
    }
  </div>
}
