// What a planned swap would do, and the form that records it.
import calls
import icons { Icon }
import locale
import router
import ../../src/parts { Lookalike }
import ../../src/plans { Step }
import ../../src/swaps { Preview }
import ./cost_lists { CostPreview }
import ./forms { Field }
import ./labels { Serial }
import ./plan { Plan }
import ./swap_entry { ChangeList }

pub view PreviewPanel(edit steps: List<Text>, may_record: Bool) {
  <aside class="card stack preview" aria-label="Preview">
    if Plan.read(@steps).steps.is_empty() {
      <h2>"Nothing is planned yet"</h2>
      <p class="muted">
        "Enter the serial number of a spare, a new part or one from another prototype. Nothing changes until the swap is recorded."
      </p>
    } else {
      <LivePreview steps={edit @steps} may_record={may_record}/>
    }
  </aside>
}

view LivePreview(edit steps: List<Text>, may_record: Bool) {
  live planned = Plan.read(@steps)
  live latest = Server.swaps.preview(@planned.steps)
  live shown = calls.keep_previous(@latest)
  var reason = ""

  if @latest.failure is some(refusal) {
    <p class="alert danger" role="alert">{refusal.message}</p>
  } else if @shown.value is some(preview) {
    <div class="stack effects" aria-busy={@shown.is_stale}>
      <CostPreview cost={preview.cost}/>
      <div>
        <h4>"Parts"</h4><ChangeList changes={preview.changes} new_serials={preview.new_serials}/>
      </div>
      for trade in @planned.trades(preview.changes) {
        <button
          disabled={@shown.is_stale}
          on.click={plan.set(edit @steps, trade.gap.robot_id, trade.gap.position_id, trade.serial)}
        >
          <Icon name={icons.arrow_left_right}/>"Give {trade.serial} to {trade.gap.robot} in return"
        </button>
      }
      if not preview.new_serials.is_empty() {
        <p class="alert">
          "New to the lab: {locale.list(preview.new_serials)}. Check the spelling."
        </p>
      }
      for part in preview.lookalikes key "{part.typed} {part.serial}" {
        <LookalikeWarning part={part}/>
      }
    </div>
    if may_record {
      <RecordForm
        steps={@planned.steps}
        preview={preview}
        is_stale={@shown.is_stale}
        reason={edit @reason}
      />
    }
  } else {
    <p class="muted">"Working it out…"</p>
  }
}

view LookalikeWarning(part: Lookalike) {
  <div class="alert warning" role="alert">
    <Icon name={icons.triangle_alert}/>
    <p>
      <span class="serial">{part.typed}</span> " looks like " <Serial serial={part.serial}/>
      if part.location is some(location) {
        ", which is in {location.position} on {location.robot}."
      } else if part.is_retired {
        ", which is retired."
      } else {
        ", which is not fitted."
      }
    </p>
  </div>
}

view RecordForm(steps: List<Step>, preview: Preview, is_stale: Bool, edit reason: Text) {
  live decision = calls.deciding_on(preview)

  <form
    on.submit={
      id = await Server.swaps.record(steps, @decision.seen, form)

      // Otherwise Back would offer the same swap again.
      router.replace("/swaps/{id}")
    }
  >
    <Field label="Reason" name="reason" value={edit @reason} required autocomplete="off"/>
    <button class="primary" disabled={is_stale}>"Record the swap"</button>
    <small class="muted">"This can't be undone. Putting a part back doesn't revive a pass."</small>
  </form>
}
