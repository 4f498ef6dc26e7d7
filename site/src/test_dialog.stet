// The form for a bench test, which adds one if `saved` is none.
import calls { Edit }
import editing { Draft }
import form_state
import ../../src/bench_tests { ListedTest, TestDetails }
import ../../src/costs { Cost }
import ../../src/positions
import ../../src/records { PositionId, TestId }
import ../../src/test_edits { EarlierPasses }
import ./cost_lists { CostPreview }
import ./forms { Field, FormButtons, FormDialog, RetiredField }

pub view TestDialog(saved: ListedTest?, on.close) {
  var draft = Draft.of(copy saved?.details)

  // This doesn't follow the lab, so that the lead confirms just the list that they've read.
  var previewed: Cost? = none

  fn update(id: TestId, change: Edit<TestDetails>, earlier_passes: EarlierPasses?) {
    confirmed = copy @previewed
    await Server.test_edits.save(id, change, earlier_passes, confirmed else Cost {}) catch e {
      if e.code != "unconfirmed-cost" { fail e }
      @previewed = await Server.test_edits.preview(id, form_state.typed(change), earlier_passes)
      if confirmed is none { return }
      fail e
    }

    on.close()
  }

  <FormDialog
    title={if saved is none { "New bench test" } else { "Edit bench test" }}
    on.close={on.close()}
  >
    <form
      edits={edit @draft}
      key={saved?.id else 0}
      on.submit={
        if saved is some(listed) {
          await update(listed.id, form)
        } else {
          await Server.bench_tests.add(form)
          on.close()
        }
      }
    >
      <div class="stack" hidden={@previewed is not none}>
        <TestFields draft={edit @draft} saved={saved}/>
      </div>
      if @previewed is some(cost) {
        <EditPreview cost={cost} on.back={@previewed = none}/>
      } else {
        <FormButtons accept="Save" on.cancel={on.close()}/>
      }
    </form>
  </FormDialog>
}

// The focus goes to "Go back", so that a second Enter can't confirm what hasn't been read.
view EditPreview(cost: Cost, on.back) {
  <div class="stack effects">
    <CostPreview cost={cost}/>
    <small class="muted">
      "This can't be undone. Editing the test back doesn't revive a pass."
    </small>
  </div>
  <footer>
    <button type="button" autofocus on.click={on.back()}>"Go back"</button>
    <button class="primary">"Confirm"</button>
  </footer>
}

view TestFields(edit draft: Draft<TestDetails?>, saved: ListedTest?) {
  <Field label="Name" value={edit @draft.name} required autofocus/>
  <div>
    <label>
      "Procedure"
      <textarea
        rows="4"
        placeholder="The steps, and what counts as a pass"
        value={edit @draft.procedure}
      ></textarea>
    </label>
  </div>
  if saved is some(listed) and @draft.procedure.text() != listed.details.procedure {
    <EarlierPassesField/>
  }
  <PositionBoxes chosen={edit @draft.positions} saved={saved?.details.positions else []}/>
  if saved is not none {
    <small class="muted">
      "Adding a position puts a pass out of date if that position has been touched since. Dropping one only affects later runs."
    </small>
    <RetiredField
      is_retired={edit @draft.is_retired}
      hint="It leaves the overview, and keeps its results."
    />
  }
}

// Neither is chosen to begin with, since either mistake is costly.
view EarlierPassesField() {
  <fieldset name="earlier_passes">
    <legend>"The procedure has changed"</legend>
    for choice in EarlierPasses.all key choice {
      <label><input type="radio" name="earlier_passes" value={choice.name}/> {choice.label}</label>
    }
  </fieldset>
}

// Every position is in view at once, since the costly mistake is to leave one out.
view PositionBoxes(edit chosen: Draft<List<PositionId>>, saved: [PositionId]) {
  live loaded = Server.positions.list()

  <fieldset name="positions" class="position-boxes">
    <legend>"Depends on"</legend>
    if @loaded is some(all_positions) {
      offered = all_positions.filter(it => not it.position.is_retired or saved.has(it.id))
      if offered.is_empty() { <a href="/setup">"List the robot's positions first."</a> }
      for listed in offered {
        <label>
          <input type="checkbox" value={listed.id} checked={edit @chosen}/> {listed.position.name}
        </label>
      }
    }
  </fieldset>
}
