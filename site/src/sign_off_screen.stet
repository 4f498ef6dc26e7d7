// One sign-off: whether it's current, what has changed since, and what was signed.
import icons { Icon }
import locale
import ../../src/account
import ../../src/records { SignOffId, StatedTest }
import ../../src/sign_off_reports { CorrectedResult, ShownEnding, SignOffReport, SignedCopy }
import ../../src/sign_offs
import ./forms { Field, FormButtons, FormDialog }
import ./labels {
  Byline, CorrectedNotes, RenamedSigner, RevisionLink, Serial, SignOffBadge, SwapLink,
}
import ./layout { Shell }
import ./statement_lists { StatementLists }

view SignOffScreen(id: SignOffId) at "/sign-offs/{id}" in Shell {
  live me = await Server.account.me()
  live report = await Server.sign_off_reports.one(id)
  live heading = "Sign-off {id} of {@report.signed.statement.name}"

  <title>{@heading}</title>
  <header class="sign-off">
    <h1>{@heading}</h1>
    if @me.is_lead and @report.lapse is none { <RevokeButton id={id}/> }
    <button on.click={Window.print()}><Icon name={icons.printer}/>"Print"</button>
  </header>
  <div class="card stack sign-off-status" role="status">
    <p class="as-of">
      <SignOffBadge is_current={@report.lapse is none}/>
      " Status as of {locale.date_time(@report.as_of, time_style: :long)}"
    </p>
    if @report.lapse is some(lapse) {
      <div><p class="ending"><Ending ending={lapse.ending}/></p><Byline by={lapse.by}/></div>
    }
  </div>
  <ChangesSince report={@report}/>
  <WhatWasSigned signed={@report.signed}/>
}

view Ending(ending: ShownEnding) {
  match ending {
    :swap(id) => {
      "It lapsed when " <SwapLink id={id}/> " touched this prototype."
    }
    :revision(test, number, name) => {
      "It lapsed when " <RevisionLink test={test} number={number}/>
      " of {name} put its pass out of date."
    }
    :failure(id, name) => {
      "It lapsed when {name} failed in " <a href="/runs/{id}">"run {id}"</a> "."
    }
    :withdrawal(id, name) => {
      "It lapsed when the pass of {name} in " <a href="/runs/{id}">"run {id}"</a>
      " was withdrawn."
    }
    :retirement => "It lapsed when this prototype was retired."
    :revocation(reason) => "It lapsed when it was revoked: {reason}"
  }
}

view ChangesSince(report: SignOffReport) {
  live is_unchanged = report.renamed_signer is none
    and report.corrected.is_empty()
    and report.touched.is_empty()
    and report.not_covered.is_empty()

  if @is_unchanged { return }
  <section class="since">
    <h2>"Since it was signed"</h2>
    <ul class="lines">
      if report.renamed_signer is some(name) { <li><RenamedSigner name={name}/></li> }
      for corrected in report.corrected { <CorrectionRow corrected={corrected}/> }
      for part in report.touched {
        swap = part.touched_in else continue
        <li class="touched">
          <span>"{part.position}, touched in " <SwapLink id={swap}/></span>
          <span><Serial serial={part.then}/> " then, " <Serial serial={part.now}/> " now"</span>
        </li>
      }
      for uncovered in report.not_covered {
        <li class="not-covered">
          <a href="/tests/{uncovered.id}">{uncovered.name}</a>
          <span class="badge warning">"Not covered"</span>
        </li>
      }
    </ul>
  </section>
}

view CorrectionRow(corrected: CorrectedResult) {
  <li class="correction">
    <p>
      <strong>{corrected.test}</strong> ", notes corrected in "
      <a href="/runs/{corrected.run}">"run {corrected.run}"</a>
    </p>
    <CorrectedNotes words={corrected.notes}/>
    <footer><small>"Reason: {corrected.reason}"</small><Byline by={corrected.by}/></footer>
  </li>
}

view WhatWasSigned(signed: SignedCopy) {
  <section class="signed">
    <h2>"What was signed"</h2>
    <dl class="particulars">
      <dt>"Prototype"</dt>
      <dd><a href="/robots/{signed.statement.robot}">{signed.statement.name}</a></dd>
      <dt>"Purpose"</dt>
      <dd>{signed.purpose}</dd>
      <dt>"Tests"</dt>
      <dd>{count_of(signed.statement.tests)}</dd>
      <dt>"Signed by"</dt>
      <dd>{signed.by.name}</dd>
      <dt>"Signed at"</dt>
      <dd>{locale.date_time(signed.by.at, time_style: :long)}</dd>
    </dl>
    <StatementLists statement={signed.statement} notes={signed.notes} is_signed={true}>
      view waiver(stated) {
        if signed.waivers.first_where(it => it.test == stated.test) is some(found) {
          <p class="waiver">"Waiver: {found.words}"</p>
        }
      }
    </StatementLists>
  </section>
}

// A sign-off always has a pass, and has waived each test that had none.
fn count_of(tests: [StatedTest]) -> Text {
  passed = tests.count(it => it.standing is :stands)
  failed = tests.count(it => it.standing is :failed)
  var words: Text = "{passed} passed"
  if passed < tests.size { words += ", {tests.size - passed} waived" }
  if failed > 0 { words += " ({failed} of them failed)" }
  words
}

view RevokeButton(id: SignOffId) {
  var is_asking = false

  <button class="ghost" on.click={@is_asking = true}>"Revoke"</button>
  if @is_asking {
    <FormDialog title="Revoke this sign-off?" on.close={@is_asking = false}>
      <form on.submit={await Server.sign_offs.revoke(id, form)}>
        <p>"It stays in the record, but lapses for good."</p>
        <Field label="Reason" name="reason" required autofocus/>
        <FormButtons accept="Revoke it" on.cancel={@is_asking = false}/>
      </form>
    </FormDialog>
  }
}
