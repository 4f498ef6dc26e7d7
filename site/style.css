@import "stet/look";

/* The app is blue, which leaves green, amber and red to say how a test stands. */
@palette { color: #1f5fbf; gray: cool }

/* A name may be one long word. In a table, give its column the classes "wrap name". */
body { overflow-wrap: anywhere }
@media (min-width: 48rem) { td.name { min-width: 6.5rem } }
.list small { white-space: normal }
.chips .badge, .cell .badge, .filters .button, .effects > button { max-width: 100%; height: auto; white-space: normal }

/* A name may hold the end of a paragraph, which cuts its isolation short. This mark still holds. */
bdi::after { content: "\200e" }

/* Accounts */
.sign-in { width: min(24rem, 100% - 2rem); margin: 14vh auto 2rem }
.sign-in-again .sign-in { width: 100%; margin: 0 }
.signed-out { visibility: hidden }
.sign-in-again { width: 26rem; border: 0; background: none; box-shadow: none }
.sign-in-again[open] { display: grid; gap: 1rem }
.sign-in-again > .row { order: -1 }
.sign-in-again::backdrop { background: var(--background) }
.sign-in .logo { width: 2.5rem; height: 2.5rem; color: var(--primary-text) }

.me { display: flex; align-items: center; gap: .6rem; color: inherit; text-decoration: none; line-height: 1.25; white-space: normal }
.me small { display: block; color: var(--muted-foreground) }

/* Labels and forms */
.chips { display: flex; flex-wrap: wrap; gap: .3rem; margin: 0; padding: 0; list-style: none }
.written { white-space: pre-wrap; max-width: 70ch }
.corrected small { display: inline }
.current-notes p { margin-block: 0 .35rem }
.position-boxes { display: grid; grid-template-columns: repeat(auto-fill, minmax(11rem, 1fr)); gap: .4rem 1rem }
.serial { font-family: ui-monospace, monospace; font-size: .92em }
a.serial { color: inherit }
:is(h1, h2) .badge { vertical-align: middle; letter-spacing: normal; margin-inline-start: .4rem }

.verdicts { display: grid; grid-template-columns: 1fr 1fr; gap: .6rem }
.verdicts label { padding: .8rem 1rem; border: 1px solid var(--input); border-radius: var(--radius); font-weight: 600; cursor: pointer }
.verdicts label:has(:checked) { border-color: var(--primary); background: color-mix(in srgb, var(--primary) 10%, transparent) }

/* The overview */
.steps { display: grid; gap: .5rem; margin: 0 }
.overview { display: grid; grid-template-columns: minmax(0, 1fr); gap: 2.5rem }
.overview > section { border-top: 2px solid var(--foreground); padding-top: .75rem }
@media (width < 48rem) { .overview > :first-child { order: 1 } }
.robot-cards { display: grid; grid-template-columns: repeat(auto-fit, minmax(min(16rem, 100%), 1fr)); gap: 1rem }
.robot-cards > .card { justify-content: space-between; color: inherit; text-decoration: none }
.robot-cards > .card:hover { border-color: var(--primary) }

/* How tests stand */
.tally { display: grid; gap: .45rem }
.tally p { margin: 0; color: var(--muted-foreground) }
.tally strong { font-size: 1.6em; color: var(--foreground); font-variant-numeric: tabular-nums }
.segments { display: flex; gap: 2px; height: .6rem; border-radius: 1rem; overflow: hidden; print-color-adjust: exact }
.segments span { flex: 1; background: var(--accent) }
.segments .is-stands { background: var(--success-mark) }
.segments .is-out_of_date { background: var(--warning-mark) }
.segments .is-failed { background: var(--destructive) }

/* A table's cell hides what doesn't fit in it, so a cell's pieces wrap. */
.cell { display: flex; flex-wrap: wrap; align-items: center; justify-content: space-between; gap: .35rem .75rem; padding-block: .2rem }
.cell > :first-child { flex: 1 1 7rem }
.cell .reason { display: block; margin-top: .15rem; white-space: normal }
.cell .reason a { white-space: nowrap }
.cell .missing { max-width: 6.5rem; font-size: .9em; color: var(--muted-foreground) }
.cell-rows > li { flex-wrap: wrap; align-items: center }
.cell-rows > li > :first-child { flex: 99 1 14rem }
.cell-rows > li > .cell { flex: 1 0 17rem }
.cell-rows .chips { margin-top: .35rem }
.fitted { display: flex; flex-wrap: wrap; align-items: baseline; justify-content: space-between; column-gap: .75rem }
.cell a:has(.badge) { text-decoration: none }

/* The overview's table, whose rows are cards below 48rem. */
.matrix th, .matrix th *, .matrix td::before { white-space: normal }
.matrix .robot-heading { padding-block: .4rem; vertical-align: top }
.robot-heading a { font-weight: 600 }
.robot-heading small { display: block; font-weight: 400 }
.scroll-hint { display: flex; align-items: center; gap: .4rem; margin-block: .5rem; font-weight: 500 }
@media (min-width: 48rem) {
  /* Nothing shows to the left of the pinned names, and the focus isn't left under them. */
  .matrix { margin-inline: 0; padding-inline: 0; scroll-padding-inline-start: 8rem }
  .matrix :is(td, th) { padding-inline-end: .4rem }
  .matrix :is(td, th):nth-child(n + 2) { padding-inline-start: .4rem }
  .matrix :is(td, th):nth-child(n + 3) { border-inline-start: 1px solid var(--border) }
}

/* However many tests there are, this keeps the scrollbar and the prototypes' names in the window. */
@media screen { .scroll-hint + .matrix { max-height: calc(100dvh - 9rem) } }
@media print { .scroll-hint { display: none } }

/* Swaps and revisions */
.filters [aria-current] { background: var(--selected); color: var(--primary-text) }
:is(.swap, .revision) :is(h2, h3) { margin: 0 }
.revision { scroll-margin-top: 4.5rem } /* A link to one leaves it clear of a phone's top bar. */
.columns.effects { column-gap: 3rem }
.effects h4 { margin: 0 0 .2rem; font-size: .75rem; letter-spacing: .04em; text-transform: uppercase; color: var(--muted-foreground) }
.effects :is(.lines, p) + h4 { margin-top: 1rem }
.effects p { margin: .3rem 0 }
.effects .alert > p { margin: 0 }
.lines { margin: 0; padding: 0; list-style: none }
.lines li { display: flex; flex-wrap: wrap; align-items: baseline; justify-content: space-between; gap: 0 1rem; padding-block: .35rem }
.lines li + li { border-top: 1px solid var(--border) }

/* The planner */
.planner { display: grid; grid-template-columns: minmax(0, 1fr); gap: 2rem; align-items: start }
@media (min-width: 70rem) { .planner { grid-template-columns: minmax(0, 5fr) minmax(0, 4fr) } }
.planner [role=tablist] { flex-wrap: wrap; row-gap: 0 }
.planner [role=tab] { max-width: 100%; white-space: normal; text-align: start }
.preview { position: sticky; top: 1rem }
.plan-rows > li { flex-wrap: wrap; align-items: center; padding-inline: .6rem }
.plan-rows > li > div { flex: 9 1 9rem }
.plan-rows input { flex: 1 1 12rem; width: 12rem }
[role=option] { flex-wrap: wrap; white-space: normal }
.plan-rows [aria-pressed=true] { background: var(--primary); color: var(--primary-foreground) }
.plan-rows .is-planned { background: var(--selected) }
.preview [aria-busy=true] { opacity: .6; transition: opacity .2s .2s }

/* Sign-offs */
.sign-off-status { --gap: .6rem }
:is(.sign-off-status, .stated-tests) p { margin: 0 }
.as-of .badge { height: auto; margin-inline-end: .4rem; padding: .2rem .6rem; font-size: 1.1em; vertical-align: middle }
.particulars { display: grid; grid-template-columns: max-content minmax(0, 1fr); align-items: baseline; gap: .35rem 1.5rem; margin: 0 }
.particulars dt { color: var(--muted-foreground) }
.particulars :is(dt, dd) { margin: 0 }
.since .correction, .correction small { display: block }
.correction p { margin-block: 0 .2rem }
.signed h3 { margin-top: 1.75rem }
.stated-tests > li { display: block }
.stated-tests > li > * + * { margin-top: .35rem }
.stated-tests :is(.notes, .corrected, .waiver) { margin-top: .35rem }
.stated-tests .row { --gap: .5rem }
.stated-parts { display: grid; grid-template-columns: repeat(auto-fill, minmax(min(17rem, 100%), 1fr)); column-gap: 2.5rem; margin: 0; padding: 0; list-style: none }
.stated-parts li { align-content: start; padding-block: .35rem; border-bottom: 1px solid var(--border) }

/* This has to stand out under a heading that says no pass would be lost. */
.lapse-warning { padding: .7rem .9rem .35rem; border-radius: var(--radius); background: color-mix(in srgb, var(--warning-mark) 14%, transparent) }
.effects .lapse-warning h4 { color: var(--foreground) }
@media print {
  .shell:has(.sign-off) > header, .sign-off button { display: none }
  .sign-off-status, .stated-parts li, .since li { break-inside: avoid }
  :is(.since, .signed) :is(h2, h3) { break-after: avoid }

  /* Notes may be longer than a sheet. A test's last line mustn't hold on to the next test. */
  .stated-tests > li, .since .correction { break-inside: auto }
  .stated-tests > li > :is(.row, small):not(:last-child) { break-after: avoid }
  .stated-tests .corrected { break-before: avoid }
  .correction > :first-child { break-after: avoid }
  .correction footer { break-before: avoid; break-inside: avoid }
}
