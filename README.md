# Still the Same Robot

A test lab's record of the parts swapped in its prototype surgical robots, and of the bench tests that each swap, or each edit of a test, has put out of date.

The **lead** lists the prototypes, their positions and the bench tests, and invites and names everyone else. An edit of a test that would end passes shows them first. **Engineers** plan a swap, see which tests it would force them to repeat, and record it by serial number. They open a test before they run it, and then enter its result. They can correct a slip in its notes, and the run's record keeps every wording. **Observers** read the record.

Before a trial, a lead **signs off** a prototype from its screen: its parts, its tests' results, and a waiver for each test without a standing pass. The sign-off is current until a swap, a lost pass, a fail, the prototype's retirement or a revocation ends it, and it prints on A4. [NOTES.md](NOTES.md) has the rules.

## Starting it

    ADMIN_EMAIL=you@example.com ADMIN_PASSWORD=… stet run --watch

Open http://127.0.0.1:8081, and sign in with those details as the first lead. The first screen says what to set up. Invitations go by mail, which `stet run` prints. The server also starts with no settings, though nobody can sign in until it has a lead. `stet run --watch` and the tests need Node 22.15 or later, and the page's tests need Chromium.

    stet prove              # proves the claims
    stet test --scripts     # runs the tests
    stet accept             # records the saved types, after they change

## What's proved

For every mutation, including any that's added later:

- A part goes in or comes out only with a new swap that lists that change, and each change that a swap lists is made.
- Touching a position ends each earlier pass that depends on it, and interrupts each such run. No result is saved for an interrupted run. A swap from before a run was opened never counts against it.
- A run depends on every position that its test has listed since it was opened.
- A pass that has stopped standing never stands again, whatever is refitted, edited or withdrawn.
- A pass goes out of date, or a run is interrupted, only with a new swap or revision that lists it.
- A prototype has one run of a test under way at a time, and each new result becomes the latest. So run numbers give the order in which a test's results were entered there.
- An observer can't change parts, swaps, runs or notes, and only a lead changes prototypes, positions and tests.
- Only a lead changes the name that a person has.
- Only a run's opener enters its result, and only they or a lead abandon it or withdraw the result.
- A swap, a result or a new revision of a test is signed with its caller's account and the server's time, and is never edited or deleted.
- Only the person who entered a result adds a correction of its notes, and not once it's withdrawn. It's signed with their account and the server's time, and comes after the earlier ones. No wording of the notes is ever edited or deleted.
- A change that saves a correction changes nothing else in the record. So every test stands as it did, on every prototype, and no sign-off lapses.
- Only a lead adds a sign-off. It gets the next number, their account, their name and the server's time, and is never edited or deleted.
- A new sign-off lists just the positions and the tests in use, with their names, parts, latest results and those results' latest corrections as they are then. Each test has a standing pass or else one waiver, at least one has a pass, and the prototype is in use with no run under way.
- While a sign-off is current, it lists exactly the parts now fitted, each test that it lists as passed has a standing pass, and its prototype is in use. No touch of that prototype and no fail there leaves it current.
- A sign-off lapses only by one of those events, or by a lead's revocation. The lapse names that event, with its caller's account and the server's time, and is never changed or undone.

For today's queries and mutations:

- The overview, a prototype, a test, a run and the lists of runs are sent “Pass stands” exactly when the run is its test's latest result on that prototype, passed, hasn't been withdrawn, and since it was opened has had none of its positions touched and no procedure saved with “Earlier passes must be repeated”. Those positions then hold the parts that it was run on. “Out of date” is sent exactly when one of those has happened to such a pass, and “Failed” exactly when the latest result is a fail that hasn't been withdrawn.
- A prototype that's shown has a cell for every test in use.
- A swap is recorded only with a preview that lists exactly the passes that it ends and the runs that it interrupts, retired or not. Its entry in the log lists the same.
- A swap changes each position that its plan names, as the plan says. Otherwise it only empties a position whose part it takes. Tidying a typed serial number is only tested.
- A result is accepted exactly when its opener, still an engineer or a lead, sends it for a run that's open and hasn't been interrupted. It's saved as it was sent.
- A run's screen is sent its result's notes as the latest correction left them, with that correction's time. Its record is sent the first notes and every correction's words, reason and time. The record's order is only tested, and so is that a correction saves the words and the reason that were typed.
- A test that's added or edited lists at least one position, and just those that the lead's form says were saved.
- A new procedure is saved only with the lead's choice, which its revision keeps. After “Earlier passes must be repeated”, that test has no pass standing and no run under way, on any prototype.
- An edit of a test is saved only with a list of exactly the passes that it ends and the runs that it interrupts, retired or not. Its revision lists the same, and a test's screen is sent every revision, newest first. That the page shows the lead that list before sending it is only tested.
- The log, and a revision's entry, mark a lost pass as run again exactly when its test has a later result on that prototype that hasn't been withdrawn.
- A sign-off is saved only if the draft that comes with it is true then, and it holds that draft, its purpose and its waivers as they were sent. That the page sends the draft that it showed is only tested.
- A swap or an edit of a test is saved only with a list of exactly the sign-offs that it ends, and its entry lists the same. A revocation ends just the one that it names.
- A draft is sent each listed result's notes as they now read. A sign-off's screen is sent what was signed, those notes as they read then, and its lapse if it has one. A prototype's screen is sent just its own sign-offs, each rightly marked as current or not, and the overview marks a prototype exactly when it has a current one.

Where the proofs stop:

- They end at the server's reply, and go by ids. The names beside those, apart from the ones that were signed, and all that the page draws, are only tested.
- That the overview has every prototype, the lists of runs every run and the log every swap is only tested. So are the serial numbers that the other screens are sent, what a revision is said to have changed, and which swap or revision is given as the reason for a lost pass.
- The positions touched since a sign-off, the tests that it doesn't cover, its count of passes and waivers, and the order of a prototype's sign-offs are only tested.
- Apart from the one about accepting a result, they'd hold if every call were refused. That a fair swap, run, correction, edit, sign-off or revocation is accepted is only tested.
- Several rest on src/invariants.stet, which says that the log agrees with each position's history, that swaps, runs and revisions are numbered in order, that no part is in a retired position, and that each current sign-off describes its prototype. Every change is proved to keep that true. It's checked on the rows that another release saved, and the server won't start if it's false of them.
- They take Stet's store at its word.

## What's checked or tested

The server checks these on every change, and saves nothing if one fails: a part is in one place at a time, a position holds its own kind, each waiting invitation's sender is still a lead, only a lead gives a name, and no name is given twice. Which spellings count as the same name is only tested.

The rest is only tested. That includes signing in and invitations, who may change an account, hiding email addresses, what retiring something forbids, refusing a correction that changes nothing, and leaving what's retired out of the tests to repeat.

- src/board.tests plays generated days of work by three people against the plain model in src/whiteboard.tests. They swap and trade parts, send stale previews, run tests, abandon runs, withdraw results, correct notes, edit tests with fresh and stale previews, retire things, sign fresh and stale drafts, and revoke sign-offs.
- src/races.tests has three people act at once, and expects what the model gives for some order of their deeds. It, a race with a lead who is signing and five smaller ones each try 200 or more orders and timings in a thorough run, which is a sample and not all of them.
- src/access.tests tries every route as a visitor, as someone who has left and as each role, and looks for any reply that depends on someone's email address.
- src/invitations.tests checks every link against a model, as leads send invitations, leave and come back. It also races a lead's removal with their links.
- src/state.tests breaks each of the store's rules on purpose.
- src/naming.tests gives people, prototypes, positions and tests names that read like another's.
- src/widths.tests measures the overview in Chromium, with one to eight prototypes and twelve widths of window.
- src/long_names.tests measures every screen at three widths, with each name as long as it may be.
- src/printing.tests measures a long sign-off with the print styles, at A4's width. test/sheets.mjs prints sign-offs on A4 with the built server and Chromium, and checks that no sheet ends with a heading. No other browser is tried.
- Others cover lost replies, crashes and a clock that's set back.

Leads are trusted with names. They can rename anyone under People, which leaves no trace, and changes the name on all that person has signed, apart from in the sign-offs already made. Letters that look alike, such as the Latin and the Cyrillic “A”, aren't detected.

An invitation from before the app saved who sent each one can outlast its sender's demotion, if that came before the upgrade, since nothing records that they were a lead. It works until its week is up, or until any lead is disabled or demoted. To end one sooner, withdraw what says “Invited” under People.

The app only knows what it's told. It can't see a swap that nobody records, or a reading that was taken before its run was opened. A printed sign-off gives its status only as of the time on it.

## Reading the code

In src/, start with records.stet for the data, standing.stet for when a pass stands, and state.stet and rules.stet for what every change must keep. invariants.stet says what's true of the rows as a whole. access.stet says who may do what. No table is private, since everyone with an account may read them all. corrections.stet gives each wording of a result's notes. plans.stet works out a swap, impact.stet what a swap or an edit would cost, and causes.stet why a run no longer counts. statements.stet writes a sign-off's draft, lapses.stet finds the sign-offs that an event ends, and sign_off_rules.stet has what every change must keep about them. The screens are in site/src/.

The page uses Stet's look, data tables, icons, dialogs, toasts, tabs, menus and combobox. It leaves these parts:

- MultiSelect, for a test's positions. Checkboxes keep every position in view, and the costly mistake is to leave one out.
- A data table for the swap log and a test's revisions, since each entry holds several lists.
- A data table for a sign-off's tests and parts. They have to print whole and without buttons, and a data table has pages or else draws only the rows in view.
- The diff view, for a changed procedure or corrected notes. Its prose runs the old figure into the new, so a change from 5 kg to 50 kg reads “550 kg” without the styling, and its view of files draws only the lines near the screen. A revision shows both procedures whole, and a run's record each wording.
- Sortable, since the order of positions and tests means nothing.
- Tooltips, since the reason for each status is written beside it, where it can be read on a tablet.
- Shortcuts, since no screen has enough commands to need them.

## Putting it online

For a hosting service, run `stet release --verify --target x86_64-linux-gnu` and then `stet deploy docker`, which adds a Dockerfile and out/backup. Ship everything in out/, and give it these settings. `stet doc DEPLOY BACKUPS` has the rest.
- HOST=0.0.0.0 serves other machines, and PORT is 8080 by default. HOSTS lists the names that people call it by, separated by commas, such as notes.example.com or a router's nas.lan or nas.fritz.box. The server refuses any other, apart from an address or a local name such as localhost.
- STET_BEHIND_PROXY=https says that a proxy in front of it handles TLS. With no proxy, as on a local network, set it to `none`. Passwords and cookies then travel unencrypted.
- DATA is the folder that it saves in, which has to be on a disk that lasts. After the first start, set DATA_THERE=1, so that it won't start empty if that disk is missing. Back it up with `out/backup --from FOLDER --to NEW_FOLDER`, and never with cp.
- ADMIN_EMAIL and ADMIN_PASSWORD add the first lead. Use an address that's yours, since its mail can reset the password. Leads can demote or disable each other. If none can sign in, a new address adds another.
- SMTP is the mail relay's HOST:PORT, and SMTP_LOGIN is user:password@HOST if it needs a login. MAIL_FROM is the sender's address, and SITE_URL is where a mail's links lead.
