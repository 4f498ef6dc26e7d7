// The form for a bench test, which adds one if `saved` is none.
import calls { Edit }
import editing { Draft }
import ../../src/bench_tests { EarlierPasses, ListedTest, TestDetails }
import ../../src/positions
import ../../src/records { PositionId, TestId }
import ./forms { Field, FormButtons, FormDialog, RetiredField }

pub view TestDialog(saved: ListedTest?, on.close) {
  var draft = Draft.of(copy saved?.details)

  fn update(id: TestId, change: Edit<TestDetails>, earlier_passes: EarlierPasses?) {
    await Server.bench_tests.update(id, change, earlier_passes)
  }

  <FormDialog
    title={if saved is none { "New bench test" } else { "Edit bench test" }}
    on.close={on.close()}
  >
    <form
      edits={edit @draft}
      key={saved?.id else 0}
      on.submit={
        if saved is some(listed) {
          await update(listed.id, form)
        } else {
          await Server.bench_tests.add(form)
        }
        on.close()
      }
    >
      <Field label="Name" value={edit @draft.name} required autofocus/>
      <div>
        <label>
          "Procedure"
          <textarea
            rows="4"
            placeholder="The steps, and what counts as a pass"
            value={edit @draft.procedure}
          ></textarea>
        </label>
      </div>
      if saved is some(listed) and @draft.procedure.text() != listed.details.procedure {
        <EarlierPassesField/>
      }
      <PositionBoxes chosen={edit @draft.positions} saved={saved?.details.positions else []}/>
      if saved is not none {
        <small class="muted">
          "Adding a position puts a pass out of date if that position has been touched since. Dropping one only affects later runs."
        </small>
        <RetiredField
          is_retired={edit @draft.is_retired}
          hint="It leaves the overview, and keeps its results."
        />
      }
      <FormButtons accept="Save" on.cancel={on.close()}/>
    </form>
  </FormDialog>
}

// Neither is chosen to begin with, since either mistake is costly.
view EarlierPassesField() {
  <fieldset name="earlier_passes">
    <legend>"The procedure has changed"</legend>
    for choice in EarlierPasses.all key choice {
      <label><input type="radio" name="earlier_passes" value={choice.name}/> {choice.label}</label>
    }
  </fieldset>
}

// Every position is in view at once, since the costly mistake is to leave one out.
view PositionBoxes(edit chosen: Draft<List<PositionId>>, saved: [PositionId]) {
  live loaded = Server.positions.list()

  <fieldset name="positions" class="position-boxes">
    <legend>"Depends on"</legend>
    if @loaded is some(all_positions) {
      offered = all_positions.filter(it => not it.position.is_retired or saved.has(it.id))
      if offered.is_empty() { <a href="/setup">"List the robot's positions first."</a> }
      for listed in offered {
        <label>
          <input type="checkbox" value={listed.id} checked={edit @chosen}/> {listed.position.name}
        </label>
      }
    }
  </fieldset>
}
