@import "stet/look";

/* The build works out the page's colors from this one. `stet doc PAGE-PARTS.look` has the other settings, and the classes. */
@palette { color: #1f5fbf; gray: cool }

.sign-in { width: 100%; max-width: 24rem; margin-inline: auto }
.signed-out { visibility: hidden }
.sign-in-again { width: 26rem; border: 0; background: none; box-shadow: none }
.sign-in-again[open] { display: grid; gap: 1rem }
.sign-in-again > .row { order: -1 }
.sign-in-again::backdrop { background: var(--background) }
.sign-in .logo { width: 2.5rem; height: 2.5rem; color: var(--primary-text) }

.me { display: flex; align-items: center; gap: .6rem; color: inherit; text-decoration: none; line-height: 1.25 }
.me small { display: block; color: var(--muted-foreground) }

.chips { display: flex; flex-wrap: wrap; gap: .3rem; margin: 0; padding: 0; list-style: none }
.written { white-space: pre-wrap; overflow-wrap: anywhere; max-width: 70ch }
.position-boxes { display: grid; grid-template-columns: repeat(auto-fill, minmax(11rem, 1fr)); gap: .4rem 1rem }
.serial { font-family: ui-monospace, monospace; font-size: .92em; overflow-wrap: anywhere }
h1 .badge { vertical-align: middle; margin-inline-start: .4rem }

.verdicts { display: grid; grid-template-columns: 1fr 1fr; gap: .6rem }
.verdicts label { padding: .8rem 1rem; border: 1px solid var(--input); border-radius: var(--radius); font-weight: 600; cursor: pointer }
.verdicts label:has(:checked) { border-color: var(--primary); background: color-mix(in srgb, var(--primary) 10%, transparent) }
