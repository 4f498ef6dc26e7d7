// What an engineer can do to a run.
import editing { Draft }
import icons { Icon }
import router
import widgets/dialog
import ../../src/records { Prose, RunId }
import ../../src/run_reports { RunReport }
import ../../src/runs
import ./forms { Field, FormButtons, FormDialog }

// This stays after an interruption, so that the engineer can still copy their notes.
pub view ResultForm(id: RunId, is_interrupted: Bool) {
  <form class="card" key={id} on.submit={await Server.runs.finish(id, form)}>
    <fieldset name="verdict" class="verdicts">
      <legend>"Result"</legend>
      <label><input type="radio" name="verdict" value="pass" required/> "Pass"</label>
      <label><input type="radio" name="verdict" value="fail" required/> "Fail"</label>
    </fieldset>
    <div><label>"Readings and notes" <textarea name="notes" rows="3"></textarea></label></div>
    <footer><button class="primary" disabled={is_interrupted}>"Enter the result"</button></footer>
  </form>
}

pub view RerunButton(report: RunReport) {
  <button
    on.click={
      id = await Server.runs.open(report.run.robot_id, report.run.test_id)

      // The engineer has now seen that their run was interrupted, so it needn't stay open.
      if report.may_finish { await Server.runs.abandon(report.run.id) }
      router.push("/runs/{id}")
    }
  >
    <Icon name={icons.rotate_cw}/>"Run it again"
  </button>
}

pub view AbandonButton(id: RunId) {
  <button
    class="ghost"
    on.click={
      detail = "It stays in the record, and can't be given a result."
      if await dialog.confirm(
        "Abandon this run?",
        detail,
        accept: "Abandon it",
        is_destructive: true,
      ) {
        await Server.runs.abandon(id)
      }
    }
  >
    "Abandon"
  </button>
}

pub view WithdrawButton(id: RunId) {
  var is_asking = false

  <button class="ghost" on.click={@is_asking = true}>"Withdraw"</button>
  if @is_asking {
    <FormDialog title="Withdraw this result?" on.close={@is_asking = false}>
      <form on.submit={await Server.runs.withdraw(id, form)}>
        <p>
          "It stays in the record, but no longer counts. The result before it doesn't come back."
        </p>
        <Field label="Reason" name="reason" required autofocus/>
        <FormButtons accept="Withdraw it" on.cancel={@is_asking = false}/>
      </form>
    </FormDialog>
  }
}

pub view CorrectButton(id: RunId, notes: Prose) {
  var is_asking = false

  <button class="ghost" on.click={@is_asking = true}>"Correct the notes"</button>
  if @is_asking {
    <CorrectionDialog id={id} notes={notes} on.close={@is_asking = false}/>
  }
}

view CorrectionDialog(id: RunId, notes: Prose, on.close) {
  var draft = Draft.of(notes)

  <FormDialog title="Correct the notes" on.close={on.close()}>
    <form
      edits={edit @draft}
      key={id}
      on.submit={
        await Server.runs.correct(id, form)
        on.close()
      }
    >
      <p>"The result stays as it is, and the record keeps the earlier notes."</p>
      <div>
        <label>
          "Readings and notes" <textarea rows="5" value={edit @draft} autofocus></textarea>
        </label>
      </div>
      <Field label="Reason" name="reason" required autocomplete="off"/>
      <FormButtons accept="Save" on.cancel={on.close()}/>
    </form>
  </FormDialog>
}
