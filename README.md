# Still the Same Robot

A test lab's record of the parts swapped in its prototype surgical robots, and of the bench tests that each swap, or each edit of a test, has put out of date.

The **lead** lists the prototypes, their positions and the bench tests, and invites and names everyone else. An edit of a test that would end passes shows them first. **Engineers** plan a swap, see which tests it would force them to repeat, and record it by serial number. They open a test before they run it, and then enter its result. They can correct a slip in its notes, and the run's record keeps every wording. **Observers** read the record.

Before a trial, a lead **signs off** a prototype from its screen: its parts, its tests' results, and a waiver for each test without a standing pass. The sign-off is current until a swap, a lost pass, a fail, the prototype's retirement or a revocation ends it, and it prints on A4. What was signed never changes, but the sign-off lists any notes that have been corrected since, and any new name that its signer has. [NOTES.md](NOTES.md) has the rules.

## Starting it

    ADMIN_EMAIL=you@example.com ADMIN_PASSWORD=… stet run --watch

Open http://127.0.0.1:8081, and sign in with those details as the first lead. The first screen says what to set up. Invitations go by mail, which `stet run` prints. The server also starts with no settings, though nobody can sign in until it has a lead. `stet run --watch` and the tests need Node 22.15 or later, and the page's tests need Chromium.

    stet prove              # proves the claims
    stet test --scripts     # runs the tests
    stet accept             # records the saved types, after they change

## What's proved

A swap *touches* each position where it fits, takes out or refits a part. A run is *interrupted* if, before it has a result, something happens that would have put its pass out of date.

These hold for every change that the server saves, including any kind that's added later:

- A part goes in or comes out only with a new swap that lists that change, and each change that a swap lists is made.
- Touching a position ends each earlier pass that depends on it, and interrupts each such run. No result is saved for an interrupted run. A swap from before a run was opened never counts against it.
- A run depends on every position that its test has listed since it was opened.
- A pass that has stopped standing never stands again, whatever is refitted, edited or withdrawn.
- A pass goes out of date, or a run is interrupted, only with a new swap or revision of its test that lists it.
- A prototype has one run of a test under way at a time, and each new result becomes the latest.
- An observer can't change parts, swaps, runs or notes. Only a lead changes prototypes, positions and tests, or renames a person.
- Only the person who opened a run enters its result. Only they or a lead abandon it or withdraw the result.
- Only the person who entered a result corrects its notes, and not once it's withdrawn. Every earlier wording is kept.
- A correction changes nothing else in the record. So every test stands as it did, on every prototype, and no sign-off lapses.
- Only a lead adds a sign-off, and it gets the next number.
- A new sign-off lists just the positions and the tests in use, with the names, parts, latest results and notes that they have then. Each test has a standing pass or else one waiver, and at least one has a pass. The prototype is in use, with no run under way.
- A current sign-off lists exactly the parts now fitted. It lapses when a swap touches its prototype, a test fails there, a test that it lists as passed is left without a standing pass, the prototype is retired, or a lead revokes it. Nothing else ends it, and the lapse names that event.
- A new purpose, waiver or reason has something in it that can be seen.
- Each swap, result, correction, new revision, sign-off and lapse is saved with the account of whoever made it and the server's time. None is ever edited or deleted.

These hold for the calls that the server has today:

- A result is accepted exactly when its run is open and hasn't been interrupted, and it comes from the person who opened it, who is still an engineer or a lead. It's saved as it was sent.
- The overview, the lists of runs, and the screens for a prototype, a test and a run are told rightly how a result stands. Only a test's latest result on a prototype gets one of these, and not if it's been withdrawn:
  - “Pass stands”, for a pass, if since its run was opened none of its positions has been touched and no procedure has been saved with “Earlier passes must be repeated”. Those positions then hold the parts that it was run on.
  - “Out of date”, for any other pass.
  - “Failed”, for a fail.
- A prototype that's shown has a cell for every test in use.
- A swap changes each position as its plan says. The only others that it changes are those that it takes a part from, which it leaves empty.
- A swap or an edit of a test is saved only with a preview that lists exactly the passes, the runs and the sign-offs that it ends, retired or not. Its entry lists the same.
- That entry marks a lost pass as run again exactly when its test has a later result on that prototype that hasn't been withdrawn.
- A test that's added or edited has at least one position, and a new test has just those that the lead chose. A test's screen is sent every revision, newest first.
- A new procedure is saved only with the lead's choice about earlier passes, which its revision keeps. After “Earlier passes must be repeated”, that test has no pass standing and no run under way, on any prototype.
- A run's screen and a draft are sent a result's notes as they now read, with the time of any latest correction. The run's record is sent the first notes, and every correction's words, reason and time.
- A sign-off is saved only if its draft is still true. It holds that draft, its purpose and its waivers as they were sent. A revocation ends just the one that it names.
- A sign-off's screen is sent what was signed, the notes as they read then, and its lapse if it has one. It's also sent just those of its results that have been corrected since, each with its latest correction's words, reason and time.
- A sign-off's screen and its prototype's list are sent the signer's name today exactly when it differs from the signed one.
- A prototype's screen is sent just its own sign-offs, each rightly marked as current or not. The overview marks a prototype exactly when it has a current one.

The proofs end at the server's reply. These parts of the rules above are only tested:

- **The page:** all that it draws, and that the preview or the draft that it sends is the one that it showed.
- **That fair requests are accepted.** This is proved only for entering a result. The other proofs would hold if every request were refused.
- **That what was typed is what's saved,** for an edit of a test, for a correction's words and reason, and for tidying a serial number.
- **Which characters can be seen.** The proof relies on the same list as the code does, in share/legibility.stet.
- **Which tests a sign-off lists as passed,** when the server looks for the sign-offs that a lost pass ends. The proofs rely on the same code to say which those are.
- **Names.** The proofs go by accounts and numbers. Apart from a signer's name today, the names of people are only tested, even those that a sign-off was signed with. So is every other name outside a sign-off or its draft.
- **That lists are whole and in order:** the prototypes on the overview and on a test's screen, the lists of runs, the log of swaps, and the order of a run's record and of a prototype's sign-offs. So is listing each of a sign-off's corrected results once, in the order of its tests.
- **The other details that screens are sent:** a run's verdict and procedure, the statuses not named above, such as “Withdrawn”, serial numbers outside what was signed, what an entry says was changed and when, and which swap or revision is blamed for a lost pass. For a sign-off, that includes its count, the positions touched since, and the tests that it doesn't cover.

The proofs take Stet's store at its word. Several also need the saved rows to agree with each other, as src/invariants.stet sets out. Every change is proved to keep them so, and the server won't start on another release's rows if they don't.

## What's checked or tested

The server checks these on every change, and saves nothing if one fails: a part is in one place at a time, a position holds its own kind, each waiting invitation's sender is still a lead, only a lead gives a name, and no name is given twice. Which spellings count as the same name is only tested.

The rest is only tested. That includes signing in and invitations, who may change an account, hiding email addresses, what retiring something forbids, refusing a correction that changes nothing, naming the parts that a new serial number looks like, and leaving what's retired out of the tests to repeat.

- src/model/generated_days.tests plays generated days of work by three people against the plain model in src/model/whiteboard.tests. They swap and trade parts, mistype serial numbers, send stale previews, run tests, abandon runs, withdraw results, correct notes, edit tests with fresh and stale previews, retire things, sign fresh and stale drafts, and revoke sign-offs.
- src/model/races.tests has three people act at once, and expects what the model gives for some order of their deeds. It, a race with a lead who is signing and five smaller ones each try 200 or more orders and timings in a thorough run, which is a sample and not all of them.
- src/access.tests tries every route as a visitor, as someone who has left and as each role, and looks for any reply that depends on someone's email address.
- src/invitations.tests checks every link against a model, as leads send invitations, leave and come back. It also races a lead's removal with their links.
- src/state.tests breaks each of the store's rules on purpose.
- src/naming.tests gives people, prototypes, positions and tests names that read like another's.
- src/widths.tests measures the overview in Chromium, with one to eight prototypes and twelve widths of window.
- src/long_names.tests measures every screen at three widths, with each name as long as it may be.
- src/printing.tests measures a long sign-off with the print styles, at A4's width. test/sheets.mjs prints sign-offs on A4 with the built server and Chromium, and checks that no sheet ends with a heading. No other browser is tried.
- test/directions.mjs measures where Chromium draws each character, on every screen and with the print styles, with names in Hebrew, in Arabic and with hidden marks.
- test/earlier_lab.mjs opens a lab that an earlier release saved with nothing to see in its purposes, waivers and reasons.
- Others cover lost replies, crashes and a clock that's set back.

## Limits

A sign-off doesn't mention:

- a pass that it lists which was withdrawn after a newer one
- a fail from before the signing that was superseded or withdrawn, or whose test was retired
- an edit of a test that let its pass stand

A preview names a known part only if its serial number is the same as the new one once `- . _ /` are left out of both. No other slip is caught, such as a wrong, missing or swapped digit, or “O” for “0”. The warning doesn't stop the swap, and if it's recorded as typed, the prototype that lent the part still shows it.

Leads are trusted with names. They can rename anyone under People, which leaves no trace, and changes the name on all that person has signed, apart from in the sign-offs already made. Those add the signer's name today where it differs, so one that was signed in a colleague's name shows that once the names are put back. Letters that look alike, such as the Latin and the Cyrillic “A”, aren't detected.

An invitation from before the app saved who sent each one can outlast its sender's demotion, if that came before the upgrade, since nothing records that they were a lead. It works until its week is up, or until any lead is disabled or demoted. To end one sooner, withdraw what says “Invited” under People.

The app only knows what it's told. It can't see a swap that nobody records, or a reading that was taken before its run was opened. A printed sign-off gives its status only as of the time on it.

## Reading the code

In src/, start with records.stet for the data, standing.stet for when a pass stands, and state.stet and rules/ for what every change must keep. invariants.stet says what's true of the rows as a whole. access.stet says who may do what. No table is private, since everyone with an account may read them all. corrections.stet gives each wording of a result's notes. plans.stet works out a swap, impact.stet what a swap or an edit would cost, and causes.stet why a run no longer counts. statements.stet writes a sign-off's draft, lapses.stet finds the sign-offs that an event ends, and rules/sign_off_rules.stet has what every change must keep about them. share/legibility.stet says which text can be seen, for both the server and the page. The screens are in site/src/.

The page uses Stet's look, data tables, icons, dialogs, toasts, tabs, menus and combobox. It leaves these parts:

- MultiSelect, for a test's positions. Checkboxes keep every position in view, and the costly mistake is to leave one out.
- A data table for the swap log and a test's revisions, since each entry holds several lists.
- A data table for a sign-off's tests and parts. They have to print whole and without buttons, and a data table has pages or else draws only the rows in view.
- The diff view, for a changed procedure or corrected notes. Its prose runs the old figure into the new, so a change from 5 kg to 50 kg reads “550 kg” without the styling, and its view of files draws only the lines near the screen. A revision shows both procedures whole, and a run's record each wording.
- Sortable, since the order of positions and tests means nothing.
- Tooltips, since the reason for each status is written beside it, where it can be read on a tablet.
- Shortcuts, since no screen has enough commands to need them.

## Putting it online

For a hosting service, run `stet release --verify --target x86_64-linux-gnu` and then `stet deploy docker`, which adds a Dockerfile and out/backup. Ship everything in out/, and give it these settings. `stet doc DEPLOY BACKUPS` has the rest.
- HOST=0.0.0.0 serves other machines, and PORT is 8080 by default. HOSTS lists the names that people call it by, separated by commas, such as notes.example.com or a router's nas.lan or nas.fritz.box. The server refuses any other, apart from an address or a local name such as localhost.
- STET_BEHIND_PROXY=https says that a proxy in front of it handles TLS. With no proxy, as on a local network, set it to `none`. Passwords and cookies then travel unencrypted.
- DATA is the folder that it saves in, which has to be on a disk that lasts. After the first start, set DATA_THERE=1, so that it won't start empty if that disk is missing. Back it up with `out/backup --from FOLDER --to NEW_FOLDER`, and never with cp.
- ADMIN_EMAIL and ADMIN_PASSWORD add the first lead. Use an address that's yours, since its mail can reset the password. Leads can demote or disable each other. If none can sign in, a new address adds another.
- SMTP is the mail relay's HOST:PORT, and SMTP_LOGIN is user:password@HOST if it needs a login. MAIL_FROM is the sender's address, and SITE_URL is where a mail's links lead.
