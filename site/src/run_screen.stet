// One run of a test: the parts that it's about, and its result or the form for one.
import icons { Icon }
import locale
import ../../src/account
import ../../src/builds { ThenAndNow }
import ../../src/causes { Cause }
import ../../src/records { RunId, TestId }
import ../../src/run_reports { Deed, Event, RunReport }
import ./labels {
  Byline, CorrectedMark, CorrectedNotes, Procedure, RevisionLink, Serial, StatusBadge, SwapLink,
}
import ./layout { Shell }
import ./run_forms { AbandonButton, CorrectButton, RerunButton, ResultForm, WithdrawButton }
import ./text_direction { isolated }

view RunScreen(id: RunId) at "/runs/{id}" in Shell {
  live me = await Server.account.me()
  live report = await Server.run_reports.one(id)
  live run = @report.run

  <title>"{isolated(@run.test)} on {@run.robot}"</title>
  <header>
    <hgroup>
      <h1>"{@run.test} on {@run.robot} " <StatusBadge status={@run.status}/></h1>
      <p>
        "Run {id} · "
        <a href="/robots/{@run.robot_id}">{@run.robot}</a>
        " · Revision {@report.revision} of "
        <a href="/tests/{@run.test_id}">"the test"</a>
      </p>
    </hgroup>
    if @report.may_abandon { <AbandonButton id={id}/> }
    if @report.may_correct and @report.notes is some(notes) {
      <CorrectButton id={id} notes={notes.words}/>
    }
    if @report.may_withdraw { <WithdrawButton id={id}/> }
    if @me.may_record and @run.status is not :under_way and not @report.is_retired {
      <RerunButton report={@report}/>
    }
  </header>
  if @run.status is :interrupted | :out_of_date { <CauseAlert report={@report}/> }
  <div class="columns">
    <section>
      <h2>"Procedure"</h2>
      <Procedure text={@report.procedure}/>
      if @report.may_finish {
        <ResultForm id={id} is_interrupted={@run.status is :interrupted}/>
      }
      // Until there's a correction, the record has just one wording.
      if @report.notes is some(notes) and notes.corrected_at is some(at) {
        <h2>"Notes"</h2>
        <div class="current-notes">
          <CorrectedNotes words={notes.words}/>
          <CorrectedMark at={at}/>
        </div>
      }
      <h2>"Record"</h2>
      <ol class="list events">
        for i, entry in @report.events key i { <EventRow entry={entry}/> }
      </ol>
    </section>
    <section>
      <h2>"Parts under test"</h2>
      <ul class="list tested-parts">
        for part in @report.parts { <PartRow part={part}/> }
      </ul>
    </section>
  </div>
}

view CauseAlert(report: RunReport) {
  live touched = report.parts.filter(part => part.touched_in is not none)
  live names = locale.list(@touched.map(part => isolated(part.position)))

  <div class="alert warning" role="alert">
    <Icon name={icons.triangle_alert}/>
    <p>
      for i, cause in report.causes key i {
        <RevisionCause cause={cause} test={report.run.test_id}/>
      }
      if not @touched.is_empty() { "Since this run was opened, someone has touched {@names}. " }
      if report.is_retired {
        if report.run.status is :interrupted { "It can't take a result. " }
        "Its test or its prototype is retired, so no new run can be opened."
      } else if report.run.status is :interrupted {
        "It can't take a result, so run the test again from the start."
      } else if report.causes.first() is some(:touched(_, _)) {
        "The test has to be repeated, even if the same parts are put back."
      } else {
        "The test has to be repeated, even if that edit is undone."
      }
    </p>
  </div>
}

view RevisionCause(cause: Cause, test: TestId) {
  match cause {
    :touched(_, _) => {}
    :added(position, number) => {
      "{position} was added to the test in " <RevisionLink test={test} number={number}/> ". "
    }
    :new_procedure(number) => {
      "The procedure was changed in " <RevisionLink test={test} number={number}/>
      ", and earlier runs no longer count. "
    }
  }
}

view PartRow(part: ThenAndNow) {
  <li>
    <div>
      {part.position}
      <small>
        <Serial serial={part.then}/>
        if part.now != part.then {
          ", now " <Serial serial={part.now}/>
        } else if part.touched_in is not none and part.now is not none {
          ", since refitted"
        }
      </small>
    </div>
    if part.touched_in is some(swap) {
      <span class="status warning"><span>"Touched in " <SwapLink id={swap}/></span></span>
    } else {
      <span class="status success">"Untouched"</span>
    }
  </li>
}

view EventRow(entry: Event) {
  <li>
    <div>
      <strong>{heading(entry.deed)}</strong>
      <Byline by={entry.by}/>
      match entry.deed {
        :opened | :abandoned => {}
        :finished(_, notes) => if not notes.is_blank() { <p class="written">{notes}</p> }
        :corrected(notes, reason) => {
          <CorrectedNotes words={notes}/>
          <small class="reason">"Reason: {reason}"</small>
        }
        :withdrawn(reason) => <p class="written">{reason}</p>
      }
    </div>
  </li>
}

table heading(deed: Deed) -> Str {
  :opened             => "Opened"
  :finished(:pass, _) => "Passed"
  :finished(:fail, _) => "Failed"
  :corrected(_, _)    => "Corrected"
  :abandoned          => "Abandoned"
  :withdrawn(_)       => "Withdrawn"
}
