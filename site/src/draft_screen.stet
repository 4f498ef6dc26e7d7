// Where a lead reads what a sign-off would say, and signs it.
import calls
import icons { Icon }
import router
import ../../src/records { RobotId, StatedTest }
import ../../src/sign_offs
import ./forms { Field, FormButtons }
import ./layout { Shell }
import ./statement_lists { StatementLists }

view DraftScreen(id: RobotId) at "/robots/{id}/sign-off" in Shell {
  live draft = await Server.sign_offs.draft(id)
  live decision = calls.deciding_on(@draft.statement)

  <title>"Sign off {@draft.statement.name}"</title>
  <header>
    <hgroup>
      <h1>"Sign off {@draft.statement.name}"</h1>
      <p>"This is a draft. Each test without a standing pass needs a waiver."</p>
    </hgroup>
  </header>
  if @draft.obstacle is some(why) {
    <div class="alert warning" role="alert"><Icon name={icons.triangle_alert}/><p>{why}</p></div>
  }
  <form
    key={id}
    on.submit={
      signed = await Server.sign_offs.sign(@decision.seen, form)

      // Otherwise Back would offer the same sign-off again.
      router.replace("/sign-offs/{signed}")
    }
  >
    <StatementLists statement={@draft.statement} notes={@draft.notes} is_signed={false}>
      view waiver(stated) { <WaiverField stated={stated}/> }
    </StatementLists>
    <Field
      label="Purpose"
      name="purpose"
      placeholder="Such as the trial that it's for"
      required
      autocomplete="off"
    />
    <small class="muted">
      "What you sign can't be changed or deleted, though a lead can revoke it."
    </small>
    <FormButtons accept="Sign" on.cancel={router.push("/robots/{id}")}/>
  </form>
}

view WaiverField(stated: StatedTest) {
  var words = ""

  if stated.standing is not :stands {
    <input type="hidden" name="waivers[{stated.test}].test" value={stated.test}/>
    <Field
      label="Waiver for {stated.name}"
      name="waivers[{stated.test}].words"
      value={edit @words}
      required
      autocomplete="off"
    />
  }
}
